# Notes

## Open questions about the spec
None.

## Rules that always hold
1. A sound signal's delay at a receiver comes from its route there alone. A dead-end branch, a part on one, or another receiver never changes it.
2. Reordering or reversing the listed segments, or reordering the parts, never changes a report, including the place of a fault.
3. A connection that's broken or looped anywhere is reported, and passes nowhere. "short of" names exactly the receivers that aren't joined to the sender.
4. Two signals that pass in one group never arrive further apart than its tolerance at a receiver that both have. In a group that uses `receiver`, every signal has the same one.
5. Following the advice never makes a signal arrive anywhere later than the latest did there. It brings a sound signal into tolerance wherever the report doesn't say "would still be".
6. The older checker's answer is only shown. It never decides what passes.
7. A part only adds delay. It never changes "path mm", the sections, the old checker's answer, or whether a connection is broken or looped.

## Other rules that a user would notice
### Copper
- A meander is timed at its full length, even if its turns are only 0.001 mm apart.
- Copper that misses by under a nanometer isn't joined. A branch that goes up from the trace (0, 0) to (3, 1) is joined if it starts at (1, 0.333333), but from (1, 0.333334) it makes the connection broken.
- A trace with no length is ignored.
- A sender or receiver may be anywhere along a trace or via. The copper beyond it is a dead end unless it leads to another receiver, and so is the unused end of a via. A receiver that a route only passes doesn't divide that route's stretch or passage.
- The old checker counts the full height of each via as copper. "path mm" includes just the height that's traveled.

### Delays and rounding
- A passage's delay is for the layers where the signal enters and leaves a via, in either direction. A passage that only a dead end uses needs none.
- A part in a via counts on any layer that the route travels through, even one where it doesn't enter or leave.
- Each straight stretch is measured to the nanometer, rounded down, and delays are added and compared with no more rounding. A turn that falls between nanometers has its coordinates rounded down first. "early ps" and "would still be" are rounded up when they're printed, and the other columns to the nearest, with a half going up.

### Faults
- One fault is reported for each connection: a loop first, then a gap, then loose copper.
- A break has two sides: the copper that's joined to the sender, and all the copper and receivers that aren't. A *tip* is an end of a trace or via that no other copper meets, unless the sender is there. An end that's drawn twice is still a tip, and so is one that only meets a receiver. A receiver that's cut off is a tip too.
- Each tip is paired with the nearest point of the other side, which may be partway along a trace or via. That's chosen by exact distance, and then has its coordinates rounded down to nanometers. If several are exactly as near, each makes a pair.
- The report takes the pair that's closest together, counting depth, in whole nanometers rounded down. A tie goes to a pair whose tip is on the sender's side, and then to the named place with the least x, then y, then depth.
- If a receiver is cut off, "stops at" names the pair's point on the sender's side. Otherwise "the copper at" names its other point. A sender that touches no copper is named itself. "short of" has the receivers in their listed order.

### Advice
- With `receiver`, a length is advised for each layer that the route visits, and any one of them will do. If the tolerance is so fine that no whole number of micrometers fits, the advice reads "1.667 mm (just under)": the length needed is between 1.666 and 1.667 mm, and is neither.
- Sections with the most receivers are taken first, and on a tie the one whose first receiver is listed first.
- A section's layer is the one where it has the most trace, or the shallowest on a tie. Its stretches are measured as a route's are, and dead ends don't count. A section with only vias gets no advice.
- A section's length is the most whole micrometers that make none of its receivers later than the latest there, counting what's already advised. It's advised only if it's above zero, and either all its receivers are still early or it brings one into tolerance.

### What's refused
- A board with no groups is refused, as are an empty group, an unknown field, a repeated group or signal name, and two layers at one depth. So a signal is in just one group. A group of one signal is accepted, and is matched if its connection is sound.
- A signal is refused if it gives both `receiver` and `receivers`, neither, an empty list, two receivers with one name or place, a receiver at its sender's place, or a via from a layer to itself.
- A name is refused if it's blank or has control characters. Only a plain space counts as a space at its end, so a no-break space may be there.
- The delays may name layers that the board doesn't have, but not with a space at either end. In `layers_ps_per_mm`, such a name is otherwise ignored, even if it's empty.
- A layer's delay is above 0 and at most 1,000 ps/mm, and a passage or tolerance is from 0 to 1,000,000 ps. A route of over about 9.22 ms, with its parts, is refused, with a message that says "over 9 ms".
- If a file has several mistakes, only one is named, and which one may depend on the order that things are listed in.
