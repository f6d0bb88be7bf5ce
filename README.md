# rangelog
rangelog is a Stet package that compresses a ship's satellite range measurements without loss, as they arrive. It's for makers of ship positioning systems, who keep the raw distances so that they can investigate a fault later, or send them to shore over a poor link. On simulated voyages a range takes 7 to 14 bits.

It predicts each satellite's range from its last three, subtracts the median error that the satellites share, and predicts the second frequency from the first. It finds slips and clock jumps by itself. A slip restarts one satellite's predictor, a jump is stored once, and a satellite that's been away for more than four epochs starts afresh.

An *epoch* is all that was measured at one time, and each becomes one *record* of a log. Records come in *sections*, which can each be read alone. So damage costs only the rest of its section, which is at most five minutes at 1 Hz.

The two examples below are enough to start with. After them come the [details](#details), the [limits](#limits), [size and speed](#size-and-speed), [what's proved](#whats-proved) and [what's only tested](#whats-only-tested).

## Writing and reading a log
In your project, run `stet add PATH/TO/rangelog ship/rangelog`. The examples keep their log in voyage.log, so allow that in your package.stet, by adding the second of these lines under the first:

```
limits src/main.stet
  may edit voyage.log
```

Save this as src/main.stet, and run it with `stet run`. It logs a quarter of an hour of two satellites, and reads the log back.

```stet
import io
import ship/rangelog { Decoder, Encoder, Epoch, Observation }

fn main() {
  // Here times are in milliseconds, with an epoch each second, and ranges are in millimetres.
  var encoder = Encoder(interval: 1000), log = List<u8>()
  for t in 0..900 {
    range = 21_000_000_000 + 412_000 * t
    observations: List<Observation> = [
      Observation { satellite: 5, first: range, second: range + 4100 },
      Observation { satellite: 17, first: 24_000_000_000 - 655_000 * t },  // No second frequency.
    ]

    // Each call appends a whole record, which you can save or send at once.
    encoder.write(Epoch { time: 1000 * t, observations }, edit log)
  }

  io.save("voyage.log", log)

  var decoder = Decoder(), count = 0
  for piece in io.read("voyage.log").chunks(100) {  // The pieces can be of any size.
    decoder.push(piece)
    while decoder.next() is some(epoch) { count += epoch.observations.size }
  }

  decoder.finish()  // This fails if the last record was cut short.
  Console.print("read {count} observations from {log.size} bytes")
}
```

It prints:

```text
read 1800 observations from 3816 bytes
```

If you have a whole log at once, `rangelog.encode(epochs, interval)` and `rangelog.decode(bytes)` each do the job in one call.

## Salvaging a damaged log
A Decoder stops at the first damage. Salvage tells you of it, and carries on at the next section. This example flips one bit of the log that the first one saved, and salvages the rest.

```stet
import io
import ship/rangelog

fn main() {
  var log = io.read("voyage.log"), count = 0
  log[2000] ^= 1
  for finding in rangelog.salvage(log) {
    match finding {
      :epoch(_) => count += 1
      :loss(loss) => Console.print("a loss from byte {loss.from} to byte {loss.to}")
      :repeat(repeat) => Console.print("bytes {repeat.from} to {repeat.to} were sent again")
      :incomplete(offset) => Console.print("the last record, at byte {offset}, was cut short")
    }
  }

  Console.print("salvaged {count} epochs")
}
```

It prints:

```text
a loss from byte 1997 to byte 2545
salvaged 763 epochs
```

For a longer example, demo/main.stet logs an hour of a made-up voyage, reads back a copy that was cut short, and salvages one that has lost its start. Build and run it with `stet build demo/main.stet -o tmp/demo && tmp/demo`.

## Details
### What to give an Encoder
Times and ranges are any Ints, in units that you choose. Use one unit of distance for both frequencies, or the second is predicted badly. The `interval` is the usual time between epochs. Gaps are counted by it, so a wrong one loses nothing but compresses badly.

Satellites are numbered from 0 to 65,535. List each epoch's in rising order, or `write` fails with `OutOfOrder` and changes nothing. Leave out a satellite that isn't in view, and leave a missing range as none.

A satellite that has only its second frequency is followed on that. Changing between the two restarts its predictor, but isn't taken for the clock's doing, however many change at once.

### Sections and files
A section has 300 epochs, or as many as you choose with `Encoder(interval, section_length: 60)`. `encode` takes a `section_length` too. Only epochs that are written count.

When you change files, call `encoder.begin_section()`. The next epoch then begins a section, and the count starts again there. A Decoder can begin at any section's first byte.

After a restart, give a new Encoder a new file. You can append to the old one instead if it reads to its end, or once you've cut it at the offset of its damage. Keep a copy of what you cut off, since good logs may follow damage. If you append after a cut record, only salvage reads the new log.

Logs are written in version 3. Those of versions 1 and 2 still read back, each as one section, and all three can follow each other in one file.

### When a log is damaged or cut short
At damage, `next` or `finish` fails with `Damaged`, which has the offset of the first bad record. You get every epoch before it, and none after. A Decoder also notices records that are missing just before a section, and a section that's missing or repeated. A log that's cut exactly between records just looks shorter, even if another follows it.

A last record that's cut short is called *incomplete*. If its measurements end before its stated size does, it's called damaged, whether or not the rest has arrived. Where the bytes run out before the measurements end, and show nothing impossible, they can't settle it. So a damaged record near a stream's end may still be called incomplete. From version 2 on, one flipped bit never makes a record look incomplete.

On a live stream, you needn't wait for `finish` to hear of damage. With up to 40 satellites, noise or a false size holds a reader up for 4,096 bytes at most. Once that many have followed it, a Decoder has reported the damage, and salvage has caught up with the sections that have arrived.

### What salvage reports
At damage, or if the stream begins partway through a section, salvage carries on at the next section whose first record is intact.

A *loss* has the offsets where reading stopped and where it resumed, or else where the stream ended. They're equal if records are missing but no bytes were skipped. Bad stretches with no epoch or repeat between them make one loss.

A *repeat* is the section that salvage last read, sent again from its first byte, perhaps after bad bytes. Its epochs aren't given again. Each extra copy is reported once, with the offsets where the bytes that were passed over begin and end. A copy that stops early is a shorter repeat, and damage ends one at the damaged record. If a copy gets further than the earlier ones did, the repeat ends there, and the epochs that were missing follow it.

For a live stream, or a file whose epochs won't all fit in memory, use a `Salvager()`. Give it each piece with `push`, and call `next` until that returns none. At the end, `finish` returns the findings that are left. Those can include epochs, since a cut or damaged record may claim bytes that follow it.

## Limits
None of these loses a measurement from an undamaged log.

### Gaps, slips and jumps
- **A long gap** is more than 4 epochs, counted by their times.
- **Slips** are found from the numbers, and a receiver's loss-of-lock flags aren't stored. So a heavy swell can rarely pass for one, mostly in a signal's first epochs. With only two satellites, or when half slip at once, the wrong ones may restart. So may one that's hidden while all the others are starting afresh. A restart costs about ten bytes.
- **A satellite that's hidden while all the others change frequency** may restart, since nothing measures the clock's wander for the next three epochs. On drawn passages it did about one time in 25.
- **An early jump,** in the second or third epoch after a start or a long gap, has to stand out from motion. At least two satellites, and more than half, must have errors within a sixteenth of the median. So in the second epoch it has to be about 16 times the differences between their movements in an epoch. Like any jump, it must also be about ten times the clock's usual wander, which in a new log means 786,432 units. A smaller one can cost several bytes for each satellite.
- **A jump costs more** when only one satellite is in view (about 45 bytes).
- **A jump that also steps the time of measuring** isn't stored just once, since it moves each range by that satellite's own motion. That costs bytes for each satellite, and can restart them. With 40 satellites one cost 678 bytes, and restarted 38. With eight, one cost 57 bytes.

### Damage and noise
- **One flipped bit can give a wrong epoch with no error,** in a record of over about 8,400 bytes, as 1,100 satellites can make. A 16-bit check catches any one flipped bit in a shorter record, but not in one that long. A section's first record in version 3 has a 32-bit check, and isn't affected. If another record follows, the damage is very likely reported there, after the wrong epoch has been given.
- **Bytes that are made to look like a huge record** can hold a live reader up for longer than noise does. A record that hasn't all arrived is inspected at 2,048, 4,096, 6,144 and 8,192 bytes, and then each time that doubles. So the wait can be twice as long as the bytes look like a record, and at most 8 MB.
- **With more than 40 satellites,** noise can hold a reader up for twice the length of the record that it hits, or for 48 bytes for each satellite in the last epoch read. Satellites that set in the four epochs before a section count too, since its first record still has their histories. But it takes over 40 with wild ranges to make that record longer than 4,096 bytes, or about 150 with usual ones.
- **Logs in one file** aren't tied together, so records that are lost from the end of one aren't noticed.

### Salvage
- **A log's first section** can't be told from a new log, so if it's sent again, its epochs are given again and nothing is reported. That covers the whole of a log of version 1 or 2.
- **A section that's older than the last one read** is given again too, after its loss.
- **Only a section's first 65,536 records are compared** with a copy's. If a different section agrees in all of those, salvage passes over it as a repeat, as far as the last one went.
- **Measurements that spell out a section's whole first record,** with its check, are harmless in a record that's read. In one that's cut or lost, salvage takes them for a section.

### The odds of the checks
| The odds that | are about one in |
|-|-:|
| a damaged record passes its check | 2^16 (65,536) |
| the same, for the first record of a section in version 3 | 2^32 |
| a section seems to follow the wrong record | 2^32 |
| another section's first record passes for a repeat's | 2^32 |
| random bytes pass for a section's start, at any one offset | 2^48 |

The last is for version 1, whose header and check have the fewest bits. It's 2^72 for version 2, and 2^88 for version 3. A record also has to make sense, so the real odds are better. If damage does pass, you're given a wrong epoch. The check runs on through the log, so the next record very likely shows it.

## Size and speed
bench/main.stet codes a simulated day at 1 Hz, in millimetres, with heave, slips, dropouts and clock jumps. These figures are for version 3, on one core of an AMD EPYC. The sizes include times, checks and sections of 300 epochs. The package hasn't been tried on a real receiver's data.

| Data | Ranges | Bits a range | To encode one | To decode one |
|-|-:|-:|-:|-:|
| About 11 satellites, 2 mm of noise | 1.7 million | 8.7 | 12 ns | 8 ns |
| About 40 satellites, 2 mm of noise | 6.4 million | 7.4 | 13 ns | 7 ns |
| About 40 satellites, 300 mm of noise | 6.4 million | 13.5 | 13 ns | 7 ns |

Each section after the first costs about 40 bytes, and 23 more for each satellite. That made these logs 4.6%, 5.0% and 2.8% larger than in version 2.

Each end keeps about 180 bytes for each satellite in view, and buffers for one epoch. A reader needs as much again while it inspects a record that hasn't all arrived.

Salvage's memory doesn't grow with a bad stretch. A gigabyte of false starts that each claimed 8 MB took under 1 MB. Bytes that keep looking like a record are held until they stop, up to 8 MB. To know a repeat, salvage keeps 4 bytes for each record of the last section, up to 256 KB. It skips zeros or random bytes at over 1.5 GB a second.

## What's proved
These hold for every input, short of running out of memory or reading 2^63 bytes. The claims are in laws/, which has a file for each subject, and in rangelog.stet, decoder.stet and salvage.stet. What they leave out is under the same headings in [What's only tested](#whats-only-tested).

### The round trip
What's said of reading, here and under the next heading, holds for versions 1 and 2 too, as the spec functions describe those.
- `decode` gives back every time, measurement and absence that `encode` was given, whatever the sections' length. So no record is too long for the reader, and the two ends' predictors stay in step.
- An Encoder writes those same bytes, and a Decoder reads them back however they're cut into pieces. That holds wherever sections were asked for, and from any section's first byte.
- `write` accepts exactly the epochs whose satellites are in rising order, and one that it refuses changes nothing.

### Damage and cuts
These are about a Decoder.
- A log that's cut at any byte gives just its whole records, and the offset of an incomplete one. So inspecting a record as it arrives never calls a good one damaged.
- Whatever follows a log's good records, you get them all, and any damage is reported past them.
- A later section is refused unless it's the first thing read, or is tied to the CRC of the records before.
- Once a record of version 2 or 3 has all arrived, one flipped bit in it or in its header can't leave a Decoder waiting. That holds whatever log came before.

### Salvage
These are about a Salvager, whatever the sizes of the pieces and whatever else is in the stream.
- An undamaged log gives just its epochs, whatever its measurements mimic.
- Salvage makes a finding for every byte. Each takes up where the last left off, or earlier, and together they reach the stream's end.
- A log's first section is never called a repeat.

For the rest, take any section whose first record is intact. Call its first byte a *good start*, and call the records from there to the log's end or its next damage its *run*.
- No loss goes past a good start, and no record at or before one is called incomplete.
- If the stream begins at a good start, the run's epochs come first, exactly and in order.
- If a loss ends at a good start, the run's epochs come next in the same way, unless a repeat begins there.
- If a repeat ends at a good start, the run's epochs come next in the same way, unless a loss or another repeat does.
- If a repeat begins at a good start, it passes over just those records of the run that match the ones already given from the last section. The epochs of the rest of the run follow it. Two records match if they have the same place in their section and the same CRC, or after the first 65,536, just the same place.

### Crashes and memory
- No epochs can make the encoder panic or loop forever, and no bytes can do that to the decoder or to salvage.
- Neither end ever has more than one track for a satellite. A *track* is all that's kept for it.

### Long gaps
Sections leave the encoder's predictors as they are, so this and all that follows hold wherever sections begin.

A range or a second frequency that returns is coded by a predictor that's just like a new one, in each of these cases:
- It was missing from the last five epochs, whether or not its satellite was listed.
- The last epoch was five and a half intervals ago or more.
- The times were whole intervals apart, and five epochs in a row either lacked it or never came.
- Its last value is at least seven and a half intervals old, however uneven the times were, or isn't older at all.

### Clock jumps
A predictor is *settled* once it has three values. It and the clock each have a *tolerance*, which is learned, and is meant to be about ten times the usual error. The proofs take the tolerances as they find them.
- If two or more settled satellites are measured, and all their errors are beyond the clock's tolerance, that's taken for a jump, unless the last two shared errors were beyond it too.
- If their errors are beyond 64 times that tolerance, it's taken for a jump unless the last shared error was that far out too. So lesser noise can't hide it.
- If no settled satellite is measured, but two or more that have a history are, it's taken for a jump if their errors are all beyond that tolerance and within a sixteenth of each other.
- A jump's size is stored once. Take two logs that differ only in the size of one jump, and say that both recognize it and measure it by the same satellite. Their records then differ only in that one number, for the rest of the voyage.
  - This leaves out a record in which a range has no history, since that range is stored whole.
  - It leaves out the preface that begins a section too, which has one whole range in a fixed 64 bits.
  - For a jump in the second epoch after a start, it's proved of that epoch's record alone. For a jump in the third, it's proved if both logs agree on how much of the second epoch's change was motion.

### Slips
These are about one epoch, and one satellite's slip in it.
- Whatever that satellite's range does, another settled one doesn't restart if three or more settled ones are measured, and the errors of the rest are within its tolerance of its own. With any number, it's enough that their errors and its own are within half its tolerance of zero.
- Of three or more, one does restart if its error is above all the others', or below them all, by more than every satellite's tolerance. That leaves out differences of about 2^63 or more.
- If only one settled satellite is measured, it doesn't restart while its error is within its own tolerance or the clock's, whatever became of the others. Beyond both it does, unless the satellites that are starting afresh all have about the same error.
- If two or more settled ones are measured, and all their errors are within one's tolerance of its own, that one carries on.
- A second frequency's predictor follows its own satellite's two ranges, whatever the others do.

### Jamming
A satellite that loses or regains its first frequency from one epoch to the next doesn't count as settled in that epoch, whatever its ranges are. So it can't outvote the others, however many do that, and the laws above speak of those that are left.

## What's only tested
### The round trip
- The bytes match those of a slow, plain encoder (tests/plain.tests), and three logs of version 3 keep the size and the CRC that they've always had.
- Logs that were really saved in versions 1 and 2 still read back, as do the plain encoder's.
- One log can follow another in the same file, in any version.
- Each of the benchmark's days takes at most 6% more than it did in version 2 (test/largest.stet). Nothing is proved of how well a log compresses.
- A new project can release this page's examples, which print what it shows, and programs that only encode, decode or salvage (slow/release.sh).

### Damage and cuts
- Changed bytes are noticed, though a 16-bit check can miss them. One flipped bit is reported, but not always in a record of over about 8,400 bytes (see Limits).
- Missing records change the CRC that the next section is tied to.
- A sample log that has any one bit flipped, or a record in its middle lost or repeated, is reported as damaged at that record. A repeated first record isn't noticed, since it looks like a new log.
- In drawn logs of every version, a record whose measurements end before its stated size is damaged, and one that's merely cut is incomplete, for both readers (tests/false_sizes.tests).
- Both readers have caught up 4,096 bytes after noise, in pieces of various sizes. That's tried in every version, with up to 40 satellites, on bursts at each byte of a header or a size and inside records, and on a line that's stuck at one byte (tests/noise.tests).

### Salvage
- Every finding is handed on to you, by `next`, `finish` and `rangelog.salvage`, so that no byte is skipped in silence. The last of those feeds a Salvager the whole file.
- Every copy is noticed, so that no epoch is given twice.
- A repeat stops where its copy's intact records do, so that it hides no damage and no other section.
- Missing records are reported as a loss, and a repeat brings no false one.
- Salvage goes straight on from one log into the next.
- Salvage gives the exact losses when a sample log has any one bit flipped, or is cut at any byte, whether the bytes come all at once or one at a time. In 2,000 drawn logs whose sections were flipped, cut, lost or repeated, it gave just the epochs that survived.
- In 2,000 more, each section was sent up to four times, whole, short, flipped, cut or after bad bytes, and the findings were just those of a model (tests/repeats_model.tests). A sample log gives each epoch once, whichever bit is flipped in one of two copies, and wherever one of three is cut.

### Crashes and memory
- Salvage gets through 100 MB of zeros, 255s or random bytes, 20 MB of false starts, or 100,000 copies of a section, within ten seconds. So it does with records of 65,536 satellites, or a megabyte of false starts, a byte at a time (test/bad_stretches.stet). No limit on its time is proved.
- A satellite's track is dropped once it has set.
- Memory doesn't grow with the length of the voyage, of a bad stretch or of a repeat.

### Clock jumps
Jumps, slips and jamming are tried on drawn passages, with 2 to 12 satellites, heave and a wandering clock (tests/helpers/sea.tests). Only tests show that the learned tolerances suit real noise.
- In 2,500 passages, a jump of a millisecond restarted no satellite, and cost at most five bytes on average. Jumps are also tried while all but one satellite are starting afresh.
- In 2,000 passages, a jump in the second or third epoch cost under four bytes on average. Five of them had a false slip that they wouldn't have had without it.
- If no settled satellite is measured, it's enough that a majority of the others agree on a jump.
- The size of a jump in the second epoch after a start shows in no later record.
- A larger jump doesn't make a section's preface any longer.

### Slips
- In 2,500 passages, a slip made another satellite restart once.
- Slips that come with a dropout are tried with two satellites.

### Jamming
- The distance between a jammed satellite's frequencies leaves no trace in any other's predictor, even if the change comes through a dropout.
- A jump as jamming begins or ends is stored once. When fewer than two others are settled, the jammed satellites help to find it.

## Changing it
Users call rangelog.stet, decoder.stet and salvage.stet. The layers below those are in coder/, where the format is described at the top of frame.stet, preface.stet and record.stet. The helpers that tests share are in tests/helpers/.

Each layer's writer claims to append the bits that a spec function gives, and its reader claims to undo those, as `Reader.has_read` says. The spec functions are in spec/, coder/spec/ and coder/log.stet, so a change to the format has to be made there too. `stet doc FILE --code` prints a file without its proofs.

A user's release proves the claims that it needs again, without proofs/found/. There a lemma's numbers and lists can be too large for ordinary code, so wrap a number or use a spec function. Only slow/release.sh shows a slip in that. It takes a few minutes, so `stet test --scripts` only runs it when the sources have changed since it last passed. Commit slow/released.sum, which records that.
