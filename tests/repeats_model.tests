// Salvage on drawn repeats, against a model that knows which records each copy has. The cases that
// are worked by hand are in repeats.tests.
import random { Rng }
import rangelog { Finding }
import ./helpers/logs { Written }
import ./helpers/readers { given, lost, repeated, salvaged_in_pieces }
import ./helpers/rough

// A stream, and what salvage should make of it.
type Model {
  file: List<u8> = [],
  findings: List<Finding> = [],

  // The first epoch of the section that was last read, and the one after the last that it gave.
  section: Int? = none,
  next_epoch: Int = 0,

  // Where the bad bytes at the stream's end began.
  bad_from: Int? = none,
}

// Sends some intact records, of which the first begins a section.
fn Model.send(edit self, log: Written, from: Int, to: Int) {
  (start, is_repeat) = (@file.size, from > 0 and @section == from)
  follows = @section is none or from == 0 or from == @next_epoch
  if @bad_from.take() is some(bad_from) {
    @findings += lost(bad_from, start)
  } else if not follows and not is_repeat {
    @findings += lost(start, start)
  }

  first_new = if is_repeat { min(@next_epoch, to) } else { from }
  if is_repeat {
    @findings += repeated(start, start + log.records(from, first_new).size)
  }

  @findings += given(log.epochs[first_new..to])
  @file.extend(log.records(from, to))
  @next_epoch = if is_repeat { max(@next_epoch, to) } else { to }
  @section = from
}

fn Model.send_bad(edit self, bytes: [u8]) {
  @bad_from = @bad_from else @file.size
  @file.extend(bytes)
}

type Fate = whole | short | flipped | cut | after_noise

fn Model.send_copy(edit self, log: Written, from: Int, to: Int, edit rng: Rng) {
  fate = rng.choice(Fate.all) else panic("there are fates")
  if fate is :after_noise { @send_bad(List.filled(1 + rng.below(50), u8(255))) }
  if fate is :whole | :after_noise { return @send(log, from, to) }

  hit = from + rng.below(to - from)
  if hit > from { @send(log, from, hit) }

  // This spares the check, since a record that has lost only that can be whole by chance.
  at = rng.below(log.records(hit, hit + 1).size - 2)
  var rest = copy log.records(hit, to)
  rest[at] ^= u8(1) << rng.below(8)
  if fate is :flipped { @send_bad(rest) }
  if fate is :cut { @send_bad(log.records(hit, to)[..at + 1]) }
}

// The seeds are fixed, since the checks are allowed to miss one damaged record in 65,536.
test "whatever becomes of each copy, the findings are the model's" {
  set_time_limit(120s)
  for seed in 0..2000 {
    var rng = random.new(seed), model = Model {}
    length = 1 + rng.below(6)
    log = logs.write(rough.passage(seed, rng.below(8), 10), 10, length)
    for turn in 0..8 {
      from = length * if rng.below(8) == 0 { rng.below(8) } else { turn }
      for _ in 0..rng.below(5) { model.send_copy(log, from, from + length, edit rng) }
    }

    model.send(log, 8 * length, 9 * length)
    expect rangelog.salvage(model.file) == model.findings
    expect salvaged_in_pieces(model.file, 1 + rng.below(200)) == model.findings
  }
}
