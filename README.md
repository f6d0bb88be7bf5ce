# rangelog
A Stet package that compresses a ship's satellite range measurements without loss, as they arrive.

It predicts each satellite's range from its last three, subtracts the median error that the satellites share, and predicts the second frequency from the first. It finds slips and clock jumps by itself. A slip restarts one satellite's predictor, a jump is stored once, and a satellite that's been away for more than four epochs starts afresh.

## Using it
Add it to your project with `stet add PATH/TO/rangelog ship/rangelog`.

```stet
import ship/rangelog { Decoder, Encoder, Epoch, Observation }

fn main() {
  // Here times are in milliseconds, with an epoch each second, and ranges are in millimetres.
  var encoder = Encoder(interval: 1000), log = List<u8>()
  for t in 0..60 {
    observations: List<Observation> = [
      Observation { satellite: 5, first: 21_000_000_000 + 412_000 * t, second: 21_000_004_100 + 412_000 * t },
      Observation { satellite: 17, first: 24_000_000_000 - 655_000 * t },  // No second frequency.
    ]

    // Each call appends a whole record, which you can save or send at once.
    encoder.write(Epoch { time: 1000 * t, observations }, edit log)
  }

  var decoder = Decoder()
  for piece in log.chunks(100) {  // The pieces can be of any size.
    decoder.push(piece)
    while decoder.next() is some(epoch) {
      Console.print("{epoch.time}: {epoch.observations.size} satellites")
    }
  }

  decoder.finish()  // This fails if the last record was cut short.
}
```

- **Times and ranges** are any Ints, in units that you choose. Use one unit of distance for both frequencies.
- **`interval`** is the usual time between epochs. Gaps are counted by it, so a wrong one loses nothing but compresses badly.
- **Satellites** are numbered from 0 to 65,535. List each epoch's in rising order, or `write` fails with `OutOfOrder` and changes nothing. Leave out one that isn't in view, and leave a missing range as none.
- **A whole log** can be handled in one call, by `rangelog.encode(epochs, interval)` and `rangelog.decode(bytes)`.
- **Damage** makes `next` or `finish` fail with `Damaged`, which has the offset of the first bad record. You get every epoch before it, and none after, so start a new file as often as you could bear to lose one. Each record has a 16-bit check, which misses about one damaged record in 65,536. The check runs on through the log, so the next record very likely shows it. A log that's cut exactly between records just looks shorter.
- **To carry on after a restart,** cut off any incomplete record, and append a new Encoder's output to the same file.

demo/main.stet logs an hour of a made-up voyage, and reads back a copy that was cut short. Build and run it with `stet build demo/main.stet -o tmp/demo && tmp/demo`. The format is described at the top of coder/frame.stet and coder/record.stet.

## Size and speed
bench/main.stet codes a simulated day at 1 Hz, in millimetres, with heave, slips, dropouts and clock jumps. These figures are from one core of a Xeon, and the sizes include times and checks. It hasn't been tried on a real receiver's data.

| Data | Ranges | Bits a range | To encode one | To decode one |
|-|-:|-:|-:|-:|
| About 11 satellites, 2 mm of noise | 1.7 million | 8.3 | 11 ns | 7 ns |
| About 40 satellites, 2 mm of noise | 6.4 million | 7.0 | 12 ns | 6.5 ns |
| About 40 satellites, 300 mm of noise | 6.4 million | 13.0 | 12 ns | 6.5 ns |

Each end keeps about 150 bytes for each satellite in view, and buffers for one epoch.

## What's proved
- No bytes can make the decoder panic, short of running out of memory or reading 2^63 of them.
- The encoder can't overflow or index out of range. Three things that it relies on are checked on every call instead: that each listed track has an observation, that the roster's changes are in order, and that the median is one of the errors.
- `write` accepts exactly the epochs whose satellites are in rising order, and one that it refuses changes nothing.
- Five missed epochs leave a predictor just like a new one, whatever it had seen. Counting the missed epochs is only tested.
- Once a clock jump has been applied to a predictor, it cancels exactly out of the next error. Finding the jump, and that it stays out of later records, are only tested.

## What's only tested
- Every time, measurement and absence comes back exactly. That's tried on generated epochs, on rough passages with every kind of trouble, on a day at sea, and on all 65,536 satellites at once.
- The bytes match those of a slow, plain encoder (tests/plain.tests).
- A slip restarts only its own satellite, and a clock jump of a millisecond adds at most five bytes to its record, with 3, 8 or 40 satellites.
- Memory doesn't grow with the length of the voyage.
- A sample log that's cut at any byte, or has any one bit flipped, gives its good records and the place of the damage.
