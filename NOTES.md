# Notes

## Open questions about the spec
None.

## Rules that must always hold
The limits that these speak of are in README.md.

1. I get back every time, every measurement and every absence exactly as I gave it, from a log of any version, whatever its sections' lengths.
2. Within the limits, a slip on one satellite restarts only that satellite's predictor. However many lose or regain their first frequency, that restarts only those.
3. Within the limits, a clock jump that all the satellites share is stored once.
4. A satellite that returns after a long gap never uses its stale history.
5. The coder keeps a fixed amount of state for each satellite, however long the voyage is.
6. If my log is cut short or damaged, I can read the records before that point, and within the limits I'm told where it is. A cut is never called damage. A record is damaged, and not cut, if its measurements end before its stated size does, whether or not the rest has arrived. In a log of version 2 or 3, one flipped bit is never called a cut.
7. Each section can be read without any byte before it. Where sections begin changes nothing about slips, jumps, jamming or gaps.
8. Within the limits and the odds of the checks, salvage gives back, exactly and in order, every section whose own bytes are intact, and a damaged section's epochs up to its damage. Apart from a log's first section, one that's sent several times in a row never has an epoch given twice.
   - Each extra copy whose first record is intact is reported once, in its place, and not as a loss. On a live stream, that's once the record after it has arrived or proved bad, or the stream has ended.
   - A copy is passed over only as far as its epochs have been given. So a good copy makes up for a damaged one, and a section that begins like the last and then differs is a repeat only as far as they agree.
   - A repeat hides no loss. One in the first copy is reported even if a later copy makes up for it. If no copy reached the section's end, there's a loss before the next section, even if it's of no bytes and an earlier copy had a loss too. After a copy that stops early, later records of the same section are a loss, since the copy lacks the ones between.
9. Salvage never skips a byte without telling me, and its memory doesn't grow with the length of a bad stretch.
10. No bytes can crash the reader, or crash or hang salvage.
11. Within the limits, and with up to 40 satellites, noise holds a live reader up for 4,096 bytes at most, wherever it falls. Once that many have followed it, salvage has caught up with the sections that have arrived, and the ordinary reader has reported the damage.
12. An undamaged log gives just its epochs, each as soon as its record has arrived.
13. The sizes of the pieces never change what either reader finds, or its order.
14. A program that uses the package as README.md shows can be released, with no edit to the package and no special option.

## Other rules that a user would notice
- A signal keeps its history through a short gap only if it was measured in the three epochs before the gap, or two for a second frequency. One that flickers faster starts afresh each time.
- A slip is an error of about ten times the signal's usual one, or more. A smaller step is coded as noise, and so is a clock jump that's small beside the clock's usual wander.
- Apart from the early jumps in README.md, a clock jump is recognized only if its epoch has two satellites that have been tracked for three epochs, or else one that has and some that are starting afresh, whose errors are all within a sixteenth of its own. Three epochs in a row can be jumps, but the third only if it's 64 times the least that counts as one. A jump that large is recognized after any smaller errors. Any other jump comes back exactly too, but costs more.
- If the clock jumps in both the second and third epochs after a start, the smaller jump is taken for motion. That costs more than one jump, but not for each satellite.
- A satellite that changes frequency helps to find a jump by what its old frequency would have read. If it has only one frequency both before and after, that isn't known, and the distance between the two counts as its error.
- With only two satellites tracked, the one whose error is nearer zero is believed. So if one slips in the very epoch that the clock jumps, or by no more than twice the clock's wander, the other may be the one that restarts. Rarely, both do when one slips in the epoch after a jump.
- While only one satellite is tracked, it measures the clock's wander. A slip of its own that's small beside that wander is then coded as wander, and an error of the clock's that's far beyond it restarts that satellite, unless it's recognized as a jump.
- A slip in a signal's first three epochs isn't noticed then, and makes its next few epochs cost more.
- The time between two epochs is rounded to whole intervals. A time that goes back, or moves on by less than half an interval, is stored exactly and restarts every predictor.
- A section that isn't its log's first can only begin a stream, or follow the section before it. Salvage also lets repeats come between the two. After any other log it's reported as damage, or as a loss of no bytes, since its own log's start is missing.
- Asking for a section where one would begin anyway, or with no epoch after it, changes no bytes.
- If a cut record's missing bytes happen to be the same as the next section's first ones, salvage gives both that record and the section. The loss between them begins and ends at the section's start. It's reported even if either is part of a repeat.
- A record that holds something impossible is damaged too, though the rest of it hasn't arrived. Its check, and its tie to the section before, only count once it's whole.
- If the stream ends partway through the first record after a bad stretch, that record is part of the loss, and isn't called incomplete.
