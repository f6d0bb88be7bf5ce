# rangelog
A Stet package that compresses a ship's satellite range measurements without loss, as they arrive.

It predicts each satellite's range from its last three, subtracts the median error that the satellites share, and predicts the second frequency from the first. It finds slips and clock jumps by itself. A slip restarts one satellite's predictor, a jump is stored once, and a satellite that's been away for more than four epochs starts afresh.

## Using it
Add it to your project with `stet add PATH/TO/rangelog ship/rangelog`.

```stet
import ship/rangelog { Decoder, Encoder, Epoch, Observation }

fn main() {
  // Here times are in milliseconds, with an epoch each second, and ranges are in millimetres.
  var encoder = Encoder(interval: 1000), log = List<u8>()
  for t in 0..60 {
    observations: List<Observation> = [
      Observation { satellite: 5, first: 21_000_000_000 + 412_000 * t, second: 21_000_004_100 + 412_000 * t },
      Observation { satellite: 17, first: 24_000_000_000 - 655_000 * t },  // No second frequency.
    ]

    // Each call appends a whole record, which you can save or send at once.
    encoder.write(Epoch { time: 1000 * t, observations }, edit log)
  }

  var decoder = Decoder()
  for piece in log.chunks(100) {  // The pieces can be of any size.
    decoder.push(piece)
    while decoder.next() is some(epoch) {
      Console.print("{epoch.time}: {epoch.observations.size} satellites")
    }
  }

  decoder.finish()  // This fails if the last record was cut short.
}
```

- **Times and ranges** are any Ints, in units that you choose. Use one unit of distance for both frequencies, or the second is predicted badly.
- **`interval`** is the usual time between epochs. Gaps are counted by it, so a wrong one loses nothing but compresses badly.
- **Satellites** are numbered from 0 to 65,535. List each epoch's in rising order, or `write` fails with `OutOfOrder` and changes nothing. Leave out one that isn't in view, and leave a missing range as none. One that has only its second frequency is followed on that. Changing between the two restarts its predictor, but doesn't count as the clock's doing, however many change at once.
- **A whole log** can be handled in one call, by `rangelog.encode(epochs, interval)` and `rangelog.decode(bytes)`.
- **Damage** makes `next` or `finish` fail with `Damaged`, which has the offset of the first bad record. You get every epoch before it, and none after, so start a new file as often as you could bear to lose one. Each record has a 16-bit check, which misses about one damaged record in 65,536. The check runs on through the log, so the next record very likely shows it, but by then you've been given one wrong epoch. A log that's cut exactly between records just looks shorter, even if another follows it.
- **To carry on after a restart,** give a new Encoder a new file. You can append to the old one instead if it reads to its end, or once you've cut it at the offset of its damage. Keep a copy of what you cut off, since good logs may follow damage. One flipped bit never makes a record look incomplete, but worse damage to its size can, and so can one bit in a log of version 1.
- **Versions.** Logs are written in version 2. Those of version 1 still read back, and the two can follow each other in one file.

demo/main.stet logs an hour of a made-up voyage, and reads back a copy that was cut short. Build and run it with `stet build demo/main.stet -o tmp/demo && tmp/demo`. The format is described at the top of coder/frame.stet and coder/record.stet.

## Limits
None of these loses a measurement from an undamaged log.
- **A long gap** is more than 4 epochs, counted by their times.
- **Slips** are found from the numbers, and a receiver's loss-of-lock flags aren't stored. So a heavy swell can rarely pass for one, mostly in a signal's first epochs. With only two satellites, or when half slip at once, the wrong ones may restart. So may one that's hidden while all the others are starting afresh. A restart costs about ten bytes.
- **A satellite that's hidden while all the others change frequency** may restart, since nothing measures the clock's wander for the next three epochs. On drawn passages it did about one time in 25.
- **An early jump,** in the second or third epoch after a start or a long gap, has to stand out from motion. At least two satellites, and more than half, must have errors within a sixteenth of the median. So in the second epoch it has to be about 16 times the differences between their movements in an epoch. Like any jump, it must also be about ten times the clock's usual wander, which in a new log means 786,432 units. A smaller one can cost several bytes for each satellite.
- **A jump costs more** when only one satellite is in view (about 45 bytes), or when the time of measuring steps with it (57 bytes with eight satellites).
- **Logs in one file** aren't tied together, so records that are lost from the end of one aren't noticed. The reader stops at the first damage, even if a whole log follows.

## Size and speed
bench/main.stet codes a simulated day at 1 Hz, in millimetres, with heave, slips, dropouts and clock jumps. These figures are from one core of a Xeon, and the sizes include times and checks. The times were measured with version 1, and version 2 takes about 5% longer. It hasn't been tried on a real receiver's data.

| Data | Ranges | Bits a range | To encode one | To decode one |
|-|-:|-:|-:|-:|
| About 11 satellites, 2 mm of noise | 1.7 million | 8.3 | 11 ns | 7 ns |
| About 40 satellites, 2 mm of noise | 6.4 million | 7.0 | 12 ns | 6.5 ns |
| About 40 satellites, 300 mm of noise | 6.4 million | 13.1 | 12 ns | 6.5 ns |

Each end keeps about 180 bytes for each satellite in view, and buffers for one epoch.

## What's proved
These hold for every input, short of running out of memory or reading 2^63 bytes.

**The round trip** (proved.stet)
- `decode` gives back every time, measurement and absence that `encode` was given. So no record is too long for the reader, and the two ends' predictors stay in step.
- An Encoder writes those same bytes, and a Decoder reads them back however they're cut into pieces.
- A log that's cut at any byte gives just its whole records, and the offset of an incomplete one.
- Whatever follows a log's good records, you get them all, and any damage is reported past them. Noticing changed bytes is only tested, since a 16-bit check can miss them.
- What's said here of reading holds for version 1 too, as the spec functions describe it. That logs which were really saved then read back is only tested.

**Flipped bits** (rangelog.stet). Once a record of version 2 has all arrived, one flipped bit in it or in its header can't leave the reader waiting. That holds whatever log came before. That it's then reported is only tested.

**No crashes** (rangelog.stet)
- No epochs can make the encoder panic or loop forever, and no bytes can do that to the decoder.
- `write` accepts exactly the epochs whose satellites are in rising order, and one that it refuses changes nothing.
- Neither end ever has more than one track for a satellite. Dropping it once the satellite has set is only tested.

**Long gaps** (laws/gaps.stet). A range or a second frequency that returns is coded by a predictor that's just like a new one if:
- it was missing from the last five epochs, whether or not its satellite was listed;
- the last epoch was five and a half intervals ago or more;
- the times were whole intervals apart, and five epochs in a row either lacked it or never came; or
- its last value is at least seven and a half intervals old, however uneven the times were, or isn't older at all.

**Clock jumps** (laws/jumps.stet). A predictor is *settled* once it has three values. It and the clock each have a *tolerance*, which is learned, and is meant to be about ten times the usual error. The proofs take the tolerances as they find them, so that those suit real noise is only tested.
- If two or more settled satellites are measured, and all their errors are beyond the clock's tolerance, that's taken for a jump, unless the last two shared errors were beyond it too.
- If their errors are beyond 64 times that tolerance, it's taken for a jump unless the last shared error was that far out too. So lesser noise can't hide it.
- If no settled satellite is measured, but two or more that have a history are, it's taken for a jump if their errors are all beyond that tolerance and within a sixteenth of each other. That a majority is enough is only tested.
- A jump's size is stored once. Take two logs that differ only in the size of one jump, which both take for a jump and measure by the same satellite. Their records then differ only in that one number, for the rest of the voyage. The exception is a record in which a range has no history, since that range is stored whole. For a jump in the second epoch after a start, this is proved of its own record, and only tested of the later ones. For one in the third, it's proved if both logs take as much of the second for motion.

**Slips** (laws/slips.stet). These are about one epoch, and one satellite's slip in it.
- Whatever that satellite's range does, another settled one doesn't restart if three or more settled ones are measured, and the errors of the rest are within its tolerance of its own. With any number, it's enough that their errors and its own are within half its tolerance of zero.
- Of three or more, one does restart if its error is above all the others', or below them all, by more than every satellite's tolerance. That leaves out differences of about 2^63 or more.
- If only one settled satellite is measured, it doesn't restart while its error is within its own tolerance or the clock's, whatever became of the others. Beyond both it does, unless the satellites that are starting afresh all have about the same error.
- If two or more settled ones are measured, and all their errors are within one's tolerance of its own, that one carries on.
- A second frequency's predictor follows its own satellite's two ranges, whatever the others do.

**Jamming** (laws/jamming.stet). A satellite that loses or regains its first frequency from one epoch to the next doesn't count as settled in that epoch, whatever its ranges are. So it can't outvote the others, however many do that, and the laws above speak of those that are left. A change that comes through a dropout is only tested, and so is the part that these satellites play in finding a jump when fewer than two others are settled.

## What's only tested
- The bytes match those of a slow, plain encoder (tests/plain.tests), and saved logs of version 1 still read back, as do the plain encoder's. How well it compresses is only tested too.
- Slips and jumps are tried on drawn passages, with 2 to 12 satellites, heave and a wandering clock (tests/sea.tests). In 2,500 of them, a slip made another satellite restart once. A jump of a millisecond restarted none, and cost at most five bytes on average. Slips that come with a dropout are tried with two satellites, and jumps are also tried while all but one are starting afresh.
- Jumps in the second and third epochs are tried on those passages too. In 2,000 of them, one cost under four bytes on average, and five had a false slip that they wouldn't have had without it.
- On those passages, the distance between a jammed satellite's frequencies leaves no trace in any other's predictor, and a jump as jamming begins or ends is stored once.
- Memory doesn't grow with the length of the voyage.
- A sample log that has any one bit flipped, or a record in its middle lost or repeated, is reported as damaged at that record. A repeated first record isn't noticed, since it looks like a new log.
- One log can follow another in the same file, in either version.

## Changing it
Each layer's writer claims to append the bits that a spec function gives, and its reader claims to undo those. The spec functions are in spec/, coder/spec/ and coder/log.stet, so a change to the format has to be made there too. `stet doc FILE --code` prints a file without its proofs.
