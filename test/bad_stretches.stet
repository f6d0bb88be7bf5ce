// Puts long stretches of bad bytes into a log, and salvages it with the built package.
import random
import rangelog { Epoch, Finding, Loss, Observation, Salvager }

const piece_size = 65_536

fn main() {
  var rng = random.new(1)
  check("zeros", 100_000_000, _ => 0)
  check("255s", 100_000_000, _ => 255)
  check("random bytes", 100_000_000, _ => u8.wrap(rng.next()))
}

fn sky_of_8() -> List<Epoch> {
  List.filled_by(60, t => {
    observations = List.filled_by(8, i => {
      s = i + 1
      first = 20_000_000_000 + 100_000 * (s - 4) * t + 10 * s * t * t
      Observation { satellite: u16(s), first, second: first + 4000 + 100 * s }
    })

    Epoch { time: 1000 * t, observations }
  })
}

// The stretch goes just before epoch 25, in sections of 20.
fn check(name: Str, size: Int, byte_at: fn(Int) -> u8) {
  sky = sky_of_8()
  log = rangelog.encode(sky, 1000, 20)
  (stop, resume) =
    (rangelog.encode(sky[..25], 1000, 20).size, rangelog.encode(sky[..40], 1000, 20).size)

  var expected = (sky[..25] + sky[40..]).map(epoch => Finding.epoch(epoch))
  expected.insert(25, :loss(Loss { from: stop, to: resume + size }))
  file = log[..stop] + List.filled_by(size, byte_at) + log[stop..]
  if salvage_in_time(name, file) != expected { panic("the findings were wrong") }
}

fn salvage_in_time(name: Str, file: [u8]) -> List<Finding> {
  start = Clock.monotonic()
  var salvager = Salvager(), findings = List<Finding>()
  for piece in file.chunks(piece_size) {
    salvager.push(piece)
    while salvager.next() is some(finding) { findings.push(finding) }
  }

  findings += salvager.finish()
  elapsed = Clock.monotonic() - start
  Console.print("{name}: {file.size} bytes in {elapsed}")
  if elapsed > 10s { panic("that took over ten seconds") }
  findings
}
