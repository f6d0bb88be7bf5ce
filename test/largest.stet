// Streams the largest inputs through the built package: every satellite number at once, with the
// ranges that cost the most, and then the benchmark's days at sea.
import random
import rangelog { Decoder, Encoder, Epoch, Observation, SectionLength }
import ../demo/voyage { Voyage }

const epochs_in_a_day = 86_400

fn main() {
  largest = largest_frame(rangelog.default_section_length)
  if largest < 23 * 65_536 { panic("the worst record wasn't reached, at {largest} bytes") }
  with_preface = largest_frame(1)
  if with_preface < 72 * 65_536 {
    panic("the worst preface wasn't reached, at {with_preface} bytes")
  }

  check_day(Voyage(satellite_count: 32, noise: 2.0), old_size: 1_782_263)
  check_day(Voyage(satellite_count: 120, noise: 2.0), old_size: 5_639_297)
  check_day(Voyage(satellite_count: 120, noise: 300.0), old_size: 10_527_178)
}

fn largest_frame(section_length: SectionLength) -> Int {
  var rng = random.new(1)

  // In the last epoch, both predictors have a whole history of wild values.
  stream(15, section_length, t => {
    // The odd numbers rise late, so that each has to be put between two others.
    numbers = List.filled_by(65_536, n => u16(n)).filter(n => t > 0 or n % 2 == 0)
    observations = numbers.map(satellite => {
      // Wild ranges after calm ones need both the Rice code's escape and the widest form.
      if t < 8 { return Observation { satellite, first: 0, second: 0 } }
      Observation { satellite, first: Int.wrap(rng.next()), second: Int.wrap(rng.next()) }
    })

    Epoch { time: t * voyage.interval, observations }
  }).largest_frame
}

// A day may take 6% more than it did in version 2, which had no sections.
fn check_day(take ship: Voyage, old_size: Int) {
  total = stream(epochs_in_a_day, rangelog.default_section_length, _ => ship.next_epoch()).total
  if 100 * total > 106 * old_size { panic("a day that took {old_size} bytes now takes {total}") }
}

data Sizes { total: Int = 0, largest_frame: Int = 0 }

// Panics unless each epoch comes back exactly.
fn stream(count: Int, section_length: SectionLength, epoch_at: fn(Int) -> Epoch) -> Sizes {
  var encoder = Encoder(voyage.interval, section_length)
  var decoder = Decoder()
  var bytes = List<u8>()
  var sizes = Sizes {}
  for t in 0..count {
    epoch = epoch_at(t)
    bytes.clear()
    encoder.write(epoch, edit bytes)
    decoder.push(bytes)
    if decoder.next() != epoch { panic("epoch {t} didn't come back") }
    sizes.total += bytes.size
    sizes.largest_frame = max(sizes.largest_frame, bytes.size)
  }

  decoder.finish()
  sizes
}
