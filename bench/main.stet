// Times the encoder and the decoder on a day at sea, and checks that the day comes back exactly.
import rangelog { Decoder, Encoder, Epoch }
import ../demo/voyage { Voyage }

const epochs_in_a_day = 86_400
const rounds = 5

fn main() {
  measure("GPS phase", Voyage(satellite_count: 32, noise: 2.0))
  measure("all-system phase", Voyage(satellite_count: 120, noise: 2.0))
  measure("all-system code", Voyage(satellite_count: 120, noise: 300.0))
}

fn measure(name: Str, take ship: Voyage) {
  epochs = List.filled_by(epochs_in_a_day, _ => ship.next_epoch())
  ranges = F64(epochs.sum(epoch => voyage.count_ranges(epoch)))

  var log = List<u8>()
  encoding = best_seconds(() => {
    var encoder = Encoder(voyage.interval)
    log.clear()
    for epoch in epochs { encoder.write(epoch, edit log) }
  })

  decoding = best_seconds(() => {
    var decoder = Decoder(), count = 0
    for piece in log.chunks(65_536) {
      decoder.push(piece)
      while decoder.next() is not none { count += 1 }
    }

    if count != epochs.size { panic("some epochs didn't come back") }
  })

  if rangelog.decode(log) != epochs { panic("the day didn't come back exactly") }
  size = "{log.size} bytes, {(F64(8 * log.size) / ranges).to_fixed(2)} bits a range"
  speed = "{(encoding * 1e9 / ranges).to_fixed(1)} ns to encode one, {(decoding * 1e9 / ranges).to_fixed(1)} to decode"
  Console.print("{name}: {ranges} ranges, {size}, {speed}")
}

fn best_seconds<E>(work: fn() fails E) -> F64 fails E {
  var best = F64.infinity()
  for _ in 0..rounds {
    start = Clock.monotonic()
    work()
    best = min(best, (Clock.monotonic() - start).float_seconds())
  }

  best
}
