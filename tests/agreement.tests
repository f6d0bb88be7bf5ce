// A round trip passes even if the encoder and the decoder share a mistake, so these tests also
// compare the log with the plain encoder's, byte for byte.
import rangelog { Epoch, Observation }
import ../demo/voyage { Voyage }
import ./helpers/rough
import ./plain

fn check(epochs: [Epoch], interval: rangelog.Interval, section_length: rangelog.SectionLength = 7) {
  log = rangelog.encode(epochs, interval)
  expect log == plain.encode(epochs, interval)
  expect rangelog.decode(log) == epochs
  for version in [1, 2] {
    expect rangelog.decode(plain.encode(epochs, interval, version)) == epochs
  }

  sections = rangelog.encode(epochs, interval, section_length)
  expect sections == plain.encode(epochs, interval, section_length: section_length)
  expect rangelog.decode(sections) == epochs
}

type SatelliteCount = Int where 0 <= it <= 7
type Calm = Int where 2 <= it <= 40
type SectionLength = Int where 1 <= it <= 60

test "the two encoders agree on rough passages" (
  seed: Int,
  satellite_count: SatelliteCount,
  calm: Calm,
  length: SectionLength,
) {
  check(rough.passage(seed, satellite_count, calm), 10, length)
}

test "the two encoders agree on a sky that's too crowded to find its median by counting" {
  check(rough.passage(1, 130, 40), 10)
}

test "the two encoders agree on a voyage" {
  var ship = Voyage(satellite_count: 40, noise: each(0.0, 2.0, 300.0))
  check(List.filled_by(300, _ => ship.next_epoch()), voyage.interval)
}

test "the two encoders agree at the ends of every range" {
  ends = [Int.min_value(), Int.max_value(), 0, -1, Int.max_value()]
  epochs = List.filled_by(40, t => {
    observations = [u16(0), 1, 65_535].map(satellite => {
      at = t * t / 7 + Int(satellite) * t
      Observation { satellite, first: ends[at % 5], second: ends[at / 2 % 5] }
    })

    Epoch { time: if t < 30 { t } else { ends[t % 5] }, observations }
  })

  check(epochs, each(1, Int.max_value()))
}
