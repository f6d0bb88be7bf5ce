# Notes

## Open questions about the spec
- **How long is a long gap?** The spec doesn't say. Here it's more than 4 epochs in a row, counted by the epochs' times, so time that the receiver spent switched off counts too.
- **Who says that tracking slipped?** Here the coder finds slips and clock jumps from the numbers alone. A receiver's loss-of-lock flags aren't stored.
- **Is a rare false slip worth a new version of the format?** Since slips are found from the numbers, a heavy swell can pass for one, mostly in a signal's first few epochs. A real slip changes which satellite has the median error, and that can tip another into such a false slip, which bends rule 2. In simulation that's about one slip in 15,000, but up to one in 300 in a log's fourth epoch, where a clock jump can do it too. Nothing is lost but a few bytes. The cure is to learn the noise more cautiously, and old logs would then need the old decoder.
- **Must a clock jump be stored once even when too few satellites show it?** One that comes while all but one satellite are hidden restarts that one, and costs about 45 bytes. Taking that for a jump would misread that satellite's slips instead.
- **Is rule 2 needed when the numbers can't say who slipped?** With two satellites, or when half of them slip at once, the wrong ones may restart (see below). That costs about ten bytes each. The alternative is to take the receiver's loss-of-lock flags as input.
- **Does the receiver's time step when its clock does?** If it then measures a millisecond early or late, each range moves by its own amount as well. That cost 57 bytes more with eight satellites. Predicting from the exact times would need a new version of the format.
- **Should a reader carry on at the next log in a file, and should logs be tied together?** Here it stops at the first damage, even if a whole log follows. And records that are lost from the end of one log aren't noticed when another follows, nor is a repeated first record.
- **What unit are the ranges in?** Here it's any whole unit of distance, the same for both frequencies. Carrier phase that's kept in cycles comes back exactly, but its second frequency is predicted badly.

## Rules that must always hold
1. I get back every time, every measurement and every absence exactly as I gave it, from a log of either version.
2. A slip on one satellite restarts only that satellite's predictor. However many lose or regain their first frequency, that restarts only those.
3. A clock jump that all the satellites share is stored once.
4. A satellite that returns after a long gap never uses its stale history.
5. The coder keeps a fixed amount of state for each satellite, however long the voyage is.
6. If my log is cut short or damaged, I can read the records before that point, and I'm told where it is. No bytes can crash the reader.
7. In a log of version 2, a cut is never called damage, and one flipped bit is never called a cut.

## Other rules that a user would notice
- A signal keeps its history through a short gap only if it was measured in the three epochs before the gap, or two for a second frequency. One that flickers faster starts afresh each time.
- A slip is an error of about ten times the signal's usual one, or more. A smaller step is coded as noise, and so is a clock jump that's small beside the clock's usual wander.
- Apart from the early jumps in README.md, a clock jump is recognized only if its epoch has two satellites that have been tracked for three epochs, or else one that has and some that have been tracked for less, whose errors are all within a sixteenth of its own. Three epochs in a row can be jumps, but the third only if it's 64 times the least that counts as one. A jump that large is recognized after any smaller errors. Any other jump comes back exactly too, but costs more.
- If the clock moves in both the second and third epochs, the smaller step is taken for motion. So two jumps there cost more than one, but not for each satellite.
- With only two satellites tracked, the one whose error is nearer zero is believed. So if one slips in the very epoch that the clock jumps, or by no more than twice the clock's wander, the other may be the one that restarts. Rarely, both do when one slips in the epoch after a jump.
- If half or more of the satellites slip in the same epoch, that may be taken for the clock, and then the others restart.
- While only one satellite is tracked, it measures the clock's wander. A slip of its own that's small beside that wander is then coded as wander, and an error of the clock's that's far beyond it restarts that satellite, unless it's recognized as a jump.
- A slip in a signal's first three epochs isn't noticed then, and makes its next few epochs cost more.
- The time between two epochs is rounded to whole intervals. A time that goes back, or moves on by less than half an interval, is stored exactly and restarts every predictor.
