# Notes

## Open questions about the spec
None.

## Rules that always hold
1. A dead-end branch never adds to the path delay at any receiver, and nor does a part on one.
2. Reordering or reversing the listed segments never changes the result, including the place of a fault.
3. A connection that's broken or looped anywhere is reported, and passes nowhere.
4. Two signals that pass in one group never arrive further apart than its tolerance at a receiver that both have. In a group that uses `receiver`, every signal has the same one.
5. A sound signal's delay at a receiver is exactly what it would be if that were its only receiver.
6. In a group that uses `receiver`, adding the advised length to an early signal brings it into tolerance, and doesn't make it the late one.
7. In a group that uses `receivers`, with all the advised lengths added together, no signal arrives anywhere later than the latest did there, and each sound one is within tolerance wherever the report doesn't say "would still be".
8. The older checker's answer is only shown. It never decides what passes.
9. A part never changes "path mm", the sections, the old checker's answer, or whether a connection is broken or looped.
10. The order that parts are listed in never changes a report.
11. "short of" names exactly the receivers that aren't joined to the sender.

## Other rules that a user would notice
- Copper that's listed twice isn't a loop. Traces or vias that overlap along one line are the same copper, and count once.
- A connection is broken if some of its copper is joined to nothing, even if every receiver is reached. A loop on a dead-end branch makes it looped.
- When a signal is broken or looped, the others in its group are compared among themselves and may pass, but the group is never called matched.
- Traces have no width, so copper joins only where center lines meet exactly. Shorts and widths belong to the layout tool's own check. So two signals that cross on one layer can both pass, and a meander whose turns are 0.001 mm apart is timed at its full length.
- Copper that misses by under a nanometer isn't joined. A branch that goes up from the trace (0, 0) to (3, 1) is joined if it starts at (1, 0.333333), but from (1, 0.333334) it makes the connection broken. Splitting the trace at the branch avoids that.
- A tolerance of 0 doesn't allow for rounding, so two slanted routes of the same true length, with different turns, can fail by 0.001 ps.
- legacy/copper_check.py is the older checker. It counts the full height of each via as copper.
- A passage's delay is for the layers where the signal enters and leaves a via, in either direction. Stacked vias are one passage, and a passage is never worked out from shorter ones.
- If the route to any receiver of a sound signal uses a passage that has no delay, the exit code is 2 and there's no report, not even of faults. That includes stacked vias whose separate steps all have delays. A passage that only a dead end uses needs none.
- A sender or receiver may be anywhere along a trace or via. The copper beyond it is a dead end, unless it leads to another receiver. A receiver that a route only passes doesn't divide that route's stretch or passage.
- A part's delay counts once, unrounded, at each receiver whose route passes the part's exact place. That includes the route's two pads, the spot where a branch leaves it, and any layer of a via that it travels through. The unused end of a via is a dead end. A part on a dead end is accepted, since a terminating resistor sits past the last chip, and the report doesn't mention it.
- A signal is refused, with the part's name, if two of its parts have one name or a part's layer isn't the board's. So is a sound signal with a part that's off its center lines, by however little. A broken or looped one has its fault reported instead.
- If a file has several mistakes, only one is named, and which one may depend on the order that things are listed in.
- One fault is reported for each connection: a loop first, then a gap, then loose copper.
- For the place of a break, a tip's nearest point is chosen by exact distance, and rounded afterward. If several are exactly as near, each makes a pair. An end that's drawn twice is still a tip, and so is one that only meets a receiver.
- A trace with no length is ignored. A via from a layer to itself is refused, and so is a sender at the same place as one of its receivers.
- A board with no groups is refused, as are an empty group, an unknown field, a repeated group or signal name, and two layers at one depth. So a signal is in just one group. A group of one signal is matched if its connection is sound.
- A signal is refused if it gives both `receiver` and `receivers`, neither, an empty list, or two receivers with one name or place. A group is refused if it mixes the two forms, or if it has several signals and only one of them has some receiver's name.
- Signals are compared at each receiver name, among the sound ones that have it. A signal passes only if it passes at all its receivers.
- A space at either end of a layer's name is refused in the delays too, even if the board has no such layer. A board's name that's nothing but spaces is refused as blank. Other kinds of space, such as a no-break space, may be at either end.
- The delays may name layers that the board doesn't have. A layer's delay is above 0 and at most 1,000 ps/mm, a passage, part or tolerance is from 0 to 1,000,000 ps, and a route of over 9 ms, with its parts, is refused.
- Each straight stretch is measured to the nanometer, rounded down, and delays are compared with no more rounding. A turn that falls between nanometers has its coordinates rounded down first. "early ps" is rounded up when it's printed, and the other columns to the nearest, with a half going up. "path mm" includes the height traveled in vias.
- With `receiver`, a length is advised for each layer that the route visits, and any one of them will do. If the tolerance is so fine that no whole number of micrometers fits, the advice reads "1.667 mm (just under)": the length needed is between 1.666 and 1.667 mm, and is neither.
- With `receivers`, a signal's routes divide into sections at each receiver and wherever two of them part. Sections with the most receivers are taken first, and on a tie the one whose first receiver is listed first.
- A section's layer is the one where it has the most trace, or the shallowest on a tie. Its stretches are measured as a route's are, and dead ends don't count. A section with only vias gets no advice.
- A section's length is the most whole micrometers that make none of its receivers later than the latest there, counting what's already advised. It's advised only if it's above zero, and either all its receivers are still early or it brings one into tolerance. Each receiver that's early after all that is named, with its lead rounded up.
