# Reviews

## 2027-01-08, at f3e255d: one bug
This review looked where the one at b0d65f7, below, didn't. The skies are as TICKET.md gives them.

### The bug
**A program that imports the package can't be released.**
- **Input.** Make a project with `stet new app tool`, and in it run `stet add PATH/TO/rangelog ship/rangelog`. Empty src/ and test/, save README.md's first example as src/main.stet, and run `stet release`. I used stet 20270105-b000e3838.
- **The right answer** is a release in out/main. SPEC.md asks for "a package that other programs import", these are README.md's own steps, and the program has no claim of its own.
- **What it did.** It built nothing, and ended with `release: FAILED: 2 claims aren't proved (deps/ship.rangelog/coder/bits.stet:60, deps/ship.rangelog/coder/proofs/predictor.stet:27)`. For the first of those it points to coder/proofs/median.stet:17.
- **How far it goes.** A program that only calls `encode` fails in the same way. One that only calls `decode` or `salvage` fails at coder/proofs/predictor.stet:27 and coder/record.stet:119. `stet release --fresh` and `stet prove --thorough` fail in the example's project too.
- **What passes.** That project releases once it no longer imports the package. With the import, `stet build` gives a program that works, though it isn't for shipping, and `stet prove deps` passes. In the package's own folder, `stet prove --thorough`, `stet release` and a release of the demo all pass, so the gate doesn't show this. I saw no wrong answer from the code that those claims are about, and the toolchain may have a part in it.

### What else I tried
- 10,000 drawn logs with gaps, jamming, slips, jumps and extreme numbers, written by the real encoders of 0c42287 and 7d7cec0 (version 1), 95d7d2c (version 2), f28348e and today. The Decoder and salvage read them all back exactly, and today's bytes are the same as f28348e's.
- 100,000 streams of those logs, in mixed versions, with eight kinds of damage and no repeat. Salvage gave just what it did before the ticket, and never an epoch that hadn't been written. Taking only one finding after each piece changed nothing.
- Three logs inside a tar file, and inside a zip file that wasn't compressed. Salvage gave every epoch, and called only the archive's own bytes lost.
- Intervals from 50 ms to 60 s, and units from metres to nanometres, with 8 and 24 satellites. A jump cost under 5 bytes on average, and none of 600 slips restarted another satellite. Jumps that came every 1 to 10 epochs cost under 7 bytes each, and restarted nothing.
- A year at 1 Hz through an Encoder, a Decoder and a Salvager together (63 s, under 14 MB). Memory stayed as low with one endless section, sections of 1, and all new satellites in each epoch. Time kept in proportion from 100 to 60,000 satellites, and editing a lent epoch did no harm.

### More gaps for the owner to decide
README.md or NOTES.md names each of these, so I don't count them as bugs. They only cost space.

1. **An interval that's half the real one turns prediction off, with no warning.** The sky of 8 takes 4,286 bytes with an interval of 500, and 551 with 1,000. A simulated passage grew fourfold. That's what slowing a receiver from 2 Hz to 1 Hz would do to a running logger.
2. **A jump isn't stored once if the time of measuring steps with it.** In the sky of 40, add 299,792,458 + 100·(s − 4) to both ranges from epoch 30 on. That costs 678 bytes and restarts 38 satellites, where the plain jump costs 4 and restarts none. README.md gives the cost for eight satellites, and doesn't say that it grows with their number, or that they restart.
3. **In metres, an early jump of a millisecond is stored for every satellite.** Add 299,792,458 to the sky of 40 from epoch 1 on, and divide every range by 1,000. The jump costs 718 bytes, where one at epoch 30 costs 9.
4. **At long intervals, a turn of the ship passes for a slip on nearly every satellite.** With an epoch each 30 s, a turn of about 100° in a minute at 8 m/s caused 38 restarts among 40 satellites, and cost about 500 bytes. At 1 Hz it caused less than one.

## 2027-01-08, at b0d65f7: no bug found
A, B and C are the three sections of the sky of 8, as TICKET.md gives them.

### What I tried
- Salvage on 200,000 drawn streams of one or two logs. Each section was sent up to four times: whole, short, cut, overwritten, zeroed, or with bytes dropped or added. The epochs and the number of repeats always matched those of a plain search for each record's bytes, and the sizes of the pieces never changed an answer.
- The ticket's main cases and the README's two examples, from another project that had added the package.
- Resent records of 65,536 satellites, a byte at a time (22 MB in 0.4 s), and two days' log with its later sections sent once, twice and four times (40, 66 and 119 ms).
- A jump or a slip in each of nine epochs around 17 kinds of trouble, such as gaps, jamming, flicker and a staggered start, on 200 passages each. Apart from the limits in README.md, a jump cost at most 10 bytes on average, and at most four passages in 200 had an extra restart.

### Gaps for the owner to decide
README.md or NOTES.md names each of these, so I don't count them as bugs. I saw each one, and those that are likeliest to hurt come first.

1. **Noise can silence a live salvage for most of a day.** I put the bytes C0 C0 C0 87 after epoch 99 of a 1 Hz log of about 11 satellites. Salvage gave no epoch and no loss until epoch 82,211 had arrived, 23 hours later. Of 2,000 bursts of 16 random bytes at that place, 28 silenced it for over an hour. The epochs are held, not lost. README.md gives this wait only in bytes. Is it acceptable on the link to shore?
2. **Sections lost from a log's end go unreported.** A and then a whole new log gives 80 epochs and no report, though B and C of the first are gone. That's what a link that's down while the logger restarts would leave.
3. **Two damaged bytes can pass for a cut.** Set bytes 860 and 861 of A B C to 255 and 3. Salvage gives epochs 0 to 44 and "incomplete at 860", as if only a last record were cut short, though 15 epochs are gone. With 255 and 63 at bytes 539 and 540, the ordinary reader calls byte 539 incomplete, though all of C follows it.
4. **Some resends still give epochs twice.** A A B C gives 80 epochs with no report. A B C B C gives 100, with one loss of no bytes. The ticket accepts both.
5. **After a short copy, the rest of its section is lost.** The records of epochs 0 to 29, 20 to 24 and 30 to 59 give a repeat and then a loss of epochs 30 to 39, though every record arrived intact.
6. **One flipped bit can give a wrong epoch, in a record of over 8,406 bytes.** Write the sky of 1,100, leave out epochs 5 to 14, stop after epoch 15, and flip the lowest bit of byte 24,358. `decode` returns wrong ranges and no error. If more records follow, the damage is reported one record late. That's within the stated odds, and takes about a thousand satellites.
7. **A section that differs only after 65,536 records is dropped as a repeat.** With two sections of 70,000 epochs that differed in their last 4,000, the second's 4,000 were never given. This is the open question in NOTES.md. I found no likely way for a real link to cause it.
8. **Measurements that spell out a section give a false epoch,** if their record lies in a loss. The mimic in tests/wrecks.tests does so once the record before it is damaged. It takes measurements that were made for the purpose.
