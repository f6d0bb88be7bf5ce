// Puts long stretches of bad or repeated bytes into a log, and salvages it with the built package.
import random
import rangelog { Epoch, Finding, Loss, Observation, Repeat, Salvager }

fn main() {
  var rng = random.new(1)
  check("zeros", 100_000_000, _ => 0)
  check("255s", 100_000_000, _ => 255)
  check("random bytes", 100_000_000, _ => u8.wrap(rng.next()))

  // Each false start claims a record of 2 MB, which has thousands of others in it.
  for header in false_headers {
    check("false starts", 20_000_000, at => header[at % header.size])
  }

  roster = endless_roster()
  check("false starts with long rosters", 20_000_000, at => roster[at % roster.size])
  check_false_sizes()
  check_repeats()
  check_byte_by_byte()
}

const false_headers: List<List<u8>> = [
  [0, 'R', 'L', 1, 1, 0xff, 0xff, 0x7f],
  [0, 0, 0, 0, 'R', 'L', 2, 3, 0xc0, 0xc0, 0xc0, 0x88],
  [0, 0, 0, 0, 'R', 'L', '3', 3, 0xc0, 0xc0, 0xc0, 0x88],
]

// Repeated, this is a header of version 1 and a roster that runs on through all the later headers.
// That takes a skip in a longer form than it needs, to swallow each header's zero byte.
fn endless_roster() -> List<u8> {
  [0, 'R', 'L', 1, 9, 0x8c, 0xb5, 0x16, 0x1f, 0x7c, 0x3c, 0xf1, 0x68, 0xca, 0xc0, 0, 0, 0, 10]
}

// Each good section is followed by a size that claims 2 MB of the others.
fn check_false_sizes() {
  section = rangelog.encode([Epoch { time: 1, observations: [] }], 1)
  piece = concat([section, [0xc0, 0xc0, 0xc0, 0x88]])
  count = 1_000_000
  findings =
    salvage_in_time("false sizes", List.filled_by(count * piece.size, at => piece[at % piece.size]))
  if findings.count(finding => finding is :epoch(_)) != count { panic("a section was lost") }
}

// The second of three sections is sent 100,000 more times.
fn check_repeats() {
  (sky, count) = (sky_of_8(), 100_000)
  log = rangelog.encode(sky, 1000, 20)
  (start, end) =
    (rangelog.encode(sky[..20], 1000, 20).size, rangelog.encode(sky[..40], 1000, 20).size)
  size = end - start
  copies = List.filled_by(count * size, at => log[start + at % size])
  repeats = List.filled_by(count, at => Finding.repeat(Repeat {
    from: end + at * size,
    to: end + (at + 1) * size,
  }))

  epochs = sky.map(epoch => Finding.epoch(epoch))
  if salvage_in_time("repeats", log[..end] + copies + log[end..])
      != epochs[..40] + repeats + epochs[40..] {
    panic("the findings were wrong")
  }
}

// A record that's slow to arrive is inspected as it does, which mustn't happen for every byte.
fn check_byte_by_byte() {
  observations = List.filled_by(65_536, s => Observation { satellite: u16(s), first: s << 40 })
  epochs = List.filled_by(2, time => Epoch { time, observations })
  log = rangelog.encode(epochs, 1, 1)
  expected = epochs.map(epoch => Finding.epoch(epoch))
  if salvage_in_time("huge records, byte by byte", log, piece_size: 1) != expected {
    panic("the findings were wrong")
  }

  for pattern in false_headers + [endless_roster(), log[..100_000].list()] {
    bad = List.filled_by(1_000_000, at => pattern[at % pattern.size])
    findings = salvage_in_time("false starts, byte by byte", concat([bad, log]), piece_size: 1)
    if findings[0] != Finding.loss(Loss { from: 0, to: bad.size }) or findings[1..] != expected {
      panic("the findings were wrong")
    }
  }
}

fn sky_of_8() -> List<Epoch> {
  List.filled_by(60, t => {
    observations = List.filled_by(8, i => {
      s = i + 1
      first = 20_000_000_000 + 100_000 * (s - 4) * t + 10 * s * t * t
      Observation { satellite: u16(s), first, second: first + 4000 + 100 * s }
    })

    Epoch { time: 1000 * t, observations }
  })
}

// The stretch goes just before epoch 25, in sections of 20.
fn check(name: Str, size: Int, byte_at: fn(Int) -> u8) {
  sky = sky_of_8()
  log = rangelog.encode(sky, 1000, 20)
  (stop, resume) =
    (rangelog.encode(sky[..25], 1000, 20).size, rangelog.encode(sky[..40], 1000, 20).size)

  var expected = (sky[..25] + sky[40..]).map(epoch => Finding.epoch(epoch))
  expected.insert(25, :loss(Loss { from: stop, to: resume + size }))
  file = log[..stop] + List.filled_by(size, byte_at) + log[stop..]
  if salvage_in_time(name, file) != expected { panic("the findings were wrong") }
}

fn salvage_in_time(name: Str, file: [u8], piece_size: Int = 65_536) -> List<Finding> {
  start = Clock.monotonic()
  var salvager = Salvager(), findings = List<Finding>()
  for piece in file.chunks(piece_size) {
    salvager.push(piece)
    while salvager.next() is some(finding) { findings.push(finding) }
  }

  findings += salvager.finish()
  elapsed = Clock.monotonic() - start
  Console.print("{name}: {file.size} bytes in {elapsed}")
  if elapsed > 10s { panic("that took over ten seconds") }
  findings
}
