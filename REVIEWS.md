# Reviews

## 2027-01-08, at b0d65f7: no bug found
A, B and C are the three sections of the sky of 8, as TICKET.md gives them.

### What I tried
- Salvage on 200,000 drawn streams of one or two logs. Each section was sent up to four times: whole, short, cut, overwritten, zeroed, or with bytes dropped or added. The epochs and the number of repeats always matched those of a plain search for each record's bytes, and the sizes of the pieces never changed an answer.
- The ticket's main cases and the README's two examples, from another project that had added the package.
- Resent records of 65,536 satellites, a byte at a time (22 MB in 0.4 s), and two days' log with its later sections sent once, twice and four times (40, 66 and 119 ms).
- A jump or a slip in each of nine epochs around 17 kinds of trouble, such as gaps, jamming, flicker and a staggered start, on 200 passages each. Apart from the limits in README.md, a jump cost at most 10 bytes on average, and at most four passages in 200 had an extra restart.

### Gaps for the owner to decide
README.md or NOTES.md names each of these, so I don't count them as bugs. I saw each one, and those that are likeliest to hurt come first.

1. **Noise can silence a live salvage for most of a day.** I put the bytes C0 C0 C0 87 after epoch 99 of a 1 Hz log of about 11 satellites. Salvage gave no epoch and no loss until epoch 82,211 had arrived, 23 hours later. Of 2,000 bursts of 16 random bytes at that place, 28 silenced it for over an hour. The epochs are held, not lost. README.md gives this wait only in bytes. Is it acceptable on the link to shore?
2. **Sections lost from a log's end go unreported.** A and then a whole new log gives 80 epochs and no report, though B and C of the first are gone. That's what a link that's down while the logger restarts would leave.
3. **Two damaged bytes can pass for a cut.** Set bytes 860 and 861 of A B C to 255 and 3. Salvage gives epochs 0 to 44 and "incomplete at 860", as if only a last record were cut short, though 15 epochs are gone. With 255 and 63 at bytes 539 and 540, the ordinary reader calls byte 539 incomplete, though all of C follows it.
4. **Some resends still give epochs twice.** A A B C gives 80 epochs with no report. A B C B C gives 100, with one loss of no bytes. The ticket accepts both.
5. **After a short copy, the rest of its section is lost.** The records of epochs 0 to 29, 20 to 24 and 30 to 59 give a repeat and then a loss of epochs 30 to 39, though every record arrived intact.
6. **One flipped bit can give a wrong epoch, in a record of over 8,406 bytes.** Write the sky of 1,100, leave out epochs 5 to 14, stop after epoch 15, and flip the lowest bit of byte 24,358. `decode` returns wrong ranges and no error. If more records follow, the damage is reported one record late. That's within the stated odds, and takes about a thousand satellites.
7. **A section that differs only after 65,536 records is dropped as a repeat.** With two sections of 70,000 epochs that differed in their last 4,000, the second's 4,000 were never given. This is the open question in NOTES.md. I found no likely way for a real link to cause it.
8. **Measurements that spell out a section give a false epoch,** if their record lies in a loss. The mimic in tests/wrecks.tests does so once the record before it is damaged. It takes measurements that were made for the purpose.
