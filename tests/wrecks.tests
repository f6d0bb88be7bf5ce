// Salvage on drawn damage, and on bytes that are made to mislead it.
import random { Rng }
import rangelog { Epoch, Observation, Salvager }
import sim
import ./helpers/logs { Written, short_log }
import ./helpers/readers { given, incomplete, lost, salvaged, salvaged_in_pieces }
import ./helpers/rough
import ./plain

type Harm = intact | flipped | cut | beheaded | interrupted | missing | repeated

// Appends a harmed copy of the section, and returns the epochs that should survive.
fn add_section(
  edit file: List<u8>,
  log: Written,
  from: Int,
  to: Int,
  harm: Harm,
  edit rng: Rng,
) -> List<Epoch> {
  var bytes = copy log.records(from, to)
  hit = from + rng.below(to - from)

  // This spares the check, since a record that has lost only that can be whole by chance.
  at = log.records(from, hit).size + rng.below(log.records(hit, hit + 1).size - 2)
  var survivors = copy log.epochs[from..hit]
  match harm {
    :intact => survivors = log.epochs[from..to]
    :flipped => bytes[at] ^= u8(1) << rng.below(8)
    :cut => bytes.truncate(at)
    :beheaded => (bytes, survivors) = (bytes[at + 1..].list(), [])
    :interrupted =>
      bytes = bytes[..at] + List.filled_by(50, _ => u8.wrap(rng.next())) + bytes[at + 1..]
    :missing => (bytes, survivors) = ([], [])
    :repeated => {
      bytes = bytes + bytes
      survivors = log.epochs[from..to]
      if from == 0 { survivors += log.epochs[from..to] }
    }
  }

  file.extend(bytes)

  // Sections begin alike, so a cut one can give the next its head back.
  if harm is :beheaded and file.ends_with(log.records(from, to)) { return log.epochs[from..to] }
  survivors
}

// The seeds are fixed, since the checks are allowed to miss one damaged record in 65,536.
test "every section gives its epochs up to its own damage, whatever became of the others" {
  set_time_limit(120s)
  for seed in 0..2000 {
    var rng = random.new(seed), file = List<u8>(), survivors = List<Epoch>()
    length = 1 + rng.below(5)
    log = logs.write(rough.passage(seed, rng.below(8), 10), 10, length)
    for from in 0..12 * length by length {
      harm = try rng.choice(Harm.all)
      survivors += add_section(edit file, log, from, from + length, harm, edit rng)
    }

    findings = rangelog.salvage(file)
    expect findings.filter(finding => finding is :epoch(_)) == given(survivors)
    expect salvaged_in_pieces(file, 1 + rng.below(200)) == findings
    for at in 1..findings.size {
      expect findings[at - 1] is :epoch(_) | :repeat(_) or findings[at] is :epoch(_) | :repeat(_)
    }
  }
}

// An epoch whose record has these bytes in it, if that begins at the right bit.
//
// A new satellite's range is stored as 7 bits of width and then a code that ends with a one. This
// cuts the bytes into such codes, and returns none if they don't fall that way.
fn mimic(bytes: [u8], first_satellite: Int, lead: Int) -> Epoch? {
  var bits = List.filled_by(7 + lead, at => at == 6), observations = List<Observation>()
  bits += List.filled_by(8 * bytes.size, at => (bytes[at / 8] >> (at % 8)) % 2 == 1)
  var at = 0
  while at < bits.size {
    width = Int(number_at(bits, at, 7))
    if width > 64 { return none }
    code = number_at(bits, at + 7, width)
    if code.bit_width() != width { return none }
    range = Int.wrap((code >> 1) ^ (u64(0) -% (code & 1)))
    observations.push(Observation {
      satellite: u16(first_satellite + observations.size),
      first: range,
    })

    at += 7 + width
  }

  Epoch { time: 3, observations }
}

// Past the end, the bits are ones.
fn number_at(bits: [Bool], start: Int, count: Int) -> u64 {
  List.filled_by(count, i => u64(bits.get(start + i) else true) << i).sum()
}

// A log whose third record has another whole log in it.
fn log_with_mimic(version: Int) -> Written {
  var epochs = List.filled_by(8, t => Epoch { time: t + 1, observations: [] })
  for time in 0..100 {
    inner = plain.encode([Epoch { time, observations: [] }], 1, version)
    for attempt in 0..64 * 8 {
      // Each 16 numbers that the roster skips make it a bit longer.
      epochs[2] = mimic(inner, first_satellite: 16 * (attempt % 8), lead: attempt / 8) else continue
      log = logs.write(epochs, 1, 4)
      if log.records(2, 3).contains(inner) { return log }
    }
  }

  panic("no mimic was found")
}

test "measurements that mimic a whole section aren't taken for one, even just before damage" {
  var log = log_with_mimic(each(1, 2, 3))
  expect rangelog.decode(log.bytes) == log.epochs and salvaged(log.bytes) == given(log.epochs)

  (stop, resume) = (log.offsets[3], log.offsets[4])
  expect salvaged(log.bytes[..stop + 1]) == given(log.epochs[..3]) + incomplete(stop)
  log.bytes[stop] ^= 1
  expect salvaged(log.bytes) == given(log.epochs[..3]) + lost(stop, resume) + given(log.epochs[4..])
}

test "memory doesn't grow with the length of a bad stretch" {
  var salvager = Salvager()
  salvager.push(short_log().records(0, 25))
  while salvager.next() is not none {}
  pattern: List<u8> =
    each([0], [255], [0, 'R', 'L', 1, 1, 100, 0xff, 0xff], [0, 'R', 'L', 1, 1, 0xff, 0xff, 0x7f])
  piece = List.filled_by(4096, at => pattern[at % pattern.size])
  for round in 0..2 {
    allocated = sim.bytes_allocated(() => {
      for _ in 0..100 {
        salvager.push(piece)
        if salvager.next() is not none { panic("the loss hasn't ended") }
      }
    })

    // The first round grows the buffer.
    if round == 1 { expect allocated == 0 }
  }
}
