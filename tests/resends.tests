// Salvage on drawn resends, against a model that knows which records each copy has.
import random { Rng }
import rangelog { Epoch, Finding, Salvager }
import sim
import ./helpers/logs { Written, short_log }
import ./helpers/readers { given, lost, repeated, salvaged, salvaged_in_pieces }
import ./helpers/rough

// A stream, and what the ticket says that salvage makes of it.
type Model {
  file: List<u8> = [],
  findings: List<Finding> = [],

  // The first epoch of the section that was last read, and the one after the last that it gave.
  section: Int? = none,
  next_epoch: Int = 0,

  // Where the bad bytes at the stream's end began.
  bad_from: Int? = none,
}

// Sends some intact records, of which the first begins a section.
fn Model.send(edit self, log: Written, from: Int, to: Int) {
  (start, is_repeat) = (@file.size, from > 0 and @section == from)
  follows = @section is none or from == 0 or from == @next_epoch
  if @bad_from.take() is some(bad_from) {
    @findings += lost(bad_from, start)
  } else if not follows and not is_repeat {
    @findings += lost(start, start)
  }

  first_new = if is_repeat { min(@next_epoch, to) } else { from }
  if is_repeat {
    @findings += repeated(start, start + log.records(from, first_new).size)
  }

  @findings += given(log.epochs[first_new..to])
  @file.extend(log.records(from, to))
  @next_epoch = if is_repeat { max(@next_epoch, to) } else { to }
  @section = from
}

fn Model.send_bad(edit self, bytes: [u8]) {
  @bad_from = @bad_from else @file.size
  @file.extend(bytes)
}

type Fate = whole | short | flipped | cut | after_noise

fn Model.send_copy(edit self, log: Written, from: Int, to: Int, edit rng: Rng) {
  fate = rng.choice(Fate.all) else panic("there are fates")
  if fate is :after_noise { @send_bad(List.filled(1 + rng.below(50), u8(255))) }
  if fate is :whole | :after_noise { return @send(log, from, to) }

  hit = from + rng.below(to - from)
  if hit > from { @send(log, from, hit) }

  // This spares the check, since a record that has lost only that can be whole by chance.
  at = rng.below(log.records(hit, hit + 1).size - 2)
  var rest = copy log.records(hit, to)
  rest[at] ^= u8(1) << rng.below(8)
  if fate is :flipped { @send_bad(rest) }
  if fate is :cut { @send_bad(log.records(hit, to)[..at + 1]) }
}

// The seeds are fixed, since the checks are allowed to miss one damaged record in 65,536.
test "whatever becomes of each copy, the findings are the model's" {
  set_time_limit(120s)
  for seed in 0..2000 {
    var rng = random.new(seed), model = Model {}
    length = 1 + rng.below(6)
    log = logs.write(rough.passage(seed, rng.below(8), 10), 10, length)
    for turn in 0..8 {
      from = length * if rng.below(8) == 0 { rng.below(8) } else { turn }
      for _ in 0..rng.below(5) { model.send_copy(log, from, from + length, edit rng) }
    }

    model.send(log, 8 * length, 9 * length)
    expect rangelog.salvage(model.file) == model.findings
    expect salvaged_in_pieces(model.file, 1 + rng.below(200)) == model.findings
  }
}

test "wherever a bit is flipped in either copy, each epoch comes once" {
  set_time_limit(120s)
  log = short_log()
  var file = log.records(0, 40) + log.records(20, 60)
  for bit in 8 * log.offsets[20]..8 * (log.offsets[40] + log.records(20, 40).size) {
    file[bit / 8] ^= u8(1) << (bit % 8)
    expect rangelog.salvage(file).filter(finding => finding is :epoch(_)) == given(log.epochs)
    file[bit / 8] ^= u8(1) << (bit % 8)
  }
}

test "wherever one of three copies is cut, each epoch comes once" {
  log = short_log()
  (section, cut_copy) = (log.records(20, 40), each(0..3))
  for cut in 0..section.size {
    var file = log.records(0, 20).list()
    for at in 0..3 {
      file.extend(if at == cut_copy { section[..cut] } else { section })
    }

    findings = salvaged(file + log.records(40, 60))
    expect findings.filter(finding => finding is :epoch(_)) == given(log.epochs)
  }
}

test "sections that have the same epochs aren't taken for repeats" {
  log = logs.write(List.filled(200, Epoch { time: 0, observations: [] }), 1, 1)
  stop = log.offsets[190]
  expect salvaged(log.records(0, 190) + log.records(191, 200))
    == given(log.epochs[..190]) + lost(stop, stop) + given(log.epochs[191..])
}

// A log of empty epochs, with a first section of one and a second of all the rest.
fn long_section(length: Int) -> Written {
  epochs = List.filled_by(1 + length, time => Epoch { time, observations: [] })
  logs.write(epochs, 1, Int.max_value(), asked: [1])
}

test "a very long section is given once, wherever its first copy stopped" {
  set_time_limit(120s)
  (log, stop) = (long_section(66_000), 1 + each(65_535, 65_536, 65_537, 66_000))
  (start, size) = (log.offsets[stop], log.records(1, stop).size)
  section = log.records(1, log.epochs.size)
  end = start + section.size
  expect rangelog.salvage(log.records(0, stop) + section + section)
    == given(log.epochs[..stop])
      + repeated(start, start + size)
      + given(log.epochs[stop..])
      + repeated(end, end + section.size)
}

test "memory doesn't grow with the length of a section, or of its repeat" {
  set_time_limit(120s)
  log = long_section(140_000)
  var salvager = Salvager()
  for _ in 0..2 {
    for from in [1, 70_001] {
      allocated = sim.bytes_allocated(() => {
        for at in from..from + 70_000 {
          salvager.push(log.records(at, at + 1))
          while salvager.next() is not none {}
        }
      })

      // The first half grows the buffers.
      if from > 1 { expect allocated == 0 }
    }
  }

  size = log.records(1, 140_001).size
  expect salvager.finish() == repeated(size, 2 * size)
}
