// Logs an hour of a made-up voyage, and reads the log back. Then it reads a copy that a power
// failure has cut short.
import rangelog { Decoder, Encoder, Epoch }
import ./voyage { Voyage }

fn main() {
  var ship = Voyage(satellite_count: 90, noise: 2.0), measured = List<Epoch>()
  var encoder = Encoder(voyage.interval), log = List<u8>()
  for _ in 0..3600 {
    epoch = ship.next_epoch()
    encoder.write(epoch, edit log)  // A real logger would now append `log` to a file, and clear it.
    measured.push(epoch)
  }

  ranges = measured.sum(epoch => voyage.count_ranges(epoch))
  bits = F64(8 * log.size) / F64(ranges)
  Console.print("{ranges} ranges took {log.size} bytes, or {bits.to_fixed(1)} bits each")
  Console.print("read back exactly: {rangelog.decode(log) == measured}")
  salvage(log[..log.size - 10])
}

fn salvage(log: [u8]) {
  var decoder = Decoder(), count = 0
  {
    for piece in log.chunks(4096) {
      decoder.push(piece)
      while decoder.next() is some(_epoch) { count += 1 }
    }

    decoder.finish()
  } catch damage {
    Console.print("after {count} good epochs, {damage}")
  }
}
