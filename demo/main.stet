// Logs an hour of a made-up voyage, and reads the log back. Then it reads a copy that a power
// failure has cut short, and salvages one that has lost its start.
import rangelog { Decoder, Encoder, Epoch }
import ./voyage { Voyage }

fn main() {
  var ship = Voyage(satellite_count: 90, noise: 2.0), measured = List<Epoch>()
  var encoder = Encoder(voyage.interval), log = List<u8>()
  for _ in 0..3600 {
    epoch = ship.next_epoch()
    encoder.write(epoch, edit log)  // A real logger would now append `log` to a file, and clear it.
    measured.push(epoch)
  }

  ranges = measured.sum(epoch => voyage.count_ranges(epoch))
  bits = F64(8 * log.size) / F64(ranges)
  Console.print("{ranges} ranges took {log.size} bytes, or {bits.to_fixed(1)} bits each")
  Console.print("read back exactly: {rangelog.decode(log) == measured}")
  read_until_damage(log[..log.size - 10])
  salvage(log[4096..])
}

fn read_until_damage(log: [u8]) {
  var decoder = Decoder(), count = 0
  {
    for piece in log.chunks(4096) {
      decoder.push(piece)
      while decoder.next() is some(_epoch) { count += 1 }
    }

    decoder.finish()
  } catch damage {
    Console.print("after {count} good epochs, {damage}")
  }
}

fn salvage(log: [u8]) {
  var count = 0
  for finding in rangelog.salvage(log) {
    match finding {
      :epoch(_) => count += 1
      :loss(loss) => Console.print("reading stopped at byte {loss.from}, and resumed at {loss.to}")
      :repeat(repeat) => Console.print("bytes {repeat.from} to {repeat.to} were sent again")
      :incomplete(offset) => Console.print("the record at byte {offset} is incomplete")
    }
  }

  Console.print("salvaged {count} epochs")
}
