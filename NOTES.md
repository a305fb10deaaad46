# Notes

## Open questions about the spec
- **Is copper that's listed twice a loop?** Here it isn't. Traces or vias that overlap along one line are the same copper, and count once.
- **Is a connection broken if the receiver is reached, but some of its copper is joined to nothing?** Here it is, since that's usually a branch that has come off. A loop on a dead-end branch makes the connection looped, too.
- **Do the other signals of a group pass when one is broken or looped?** They're compared among themselves and may pass, but the group is never called matched.
- **How wide is a trace?** The spec gives no widths, so copper joins only where center lines meet exactly. A loop that's closed only by the edges of two traces isn't seen, and nor is a short between two signals. So a meander whose turns are 0.001 mm apart is timed at its full length, and two signals that cross on one layer can both pass.
- **Should copper that misses by under a nanometer count as joined?** Here it doesn't. Most places on a slanted trace can't be written in 6 decimals. A branch that goes up from the trace (0, 0) to (3, 1) is joined if it starts at (1, 0.333333), but from (1, 0.333334) it makes the connection broken. Splitting the trace at the branch avoids that.
- **Should a tolerance of 0 allow for rounding?** Here it doesn't. Slanted stretches are each rounded down to a nanometer, so two routes of the same true length, with different turns, can fail by 0.001 ps.
- **Should a missing passage delay stop the whole report?** Here it does, with exit code 2, so broken and looped connections aren't listed until it's supplied. That includes stacked vias whose separate steps all have delays.
- **What did the older checker do?** None was supplied, so legacy/copper_check.py is written from the spec's description. It counts the full height of each via as copper.

## Rules that always hold
1. A dead-end branch never adds to the path delay.
2. Reordering or reversing the listed segments never changes the result.
3. A broken or looped connection is reported, and can never pass as matched.
4. Two signals that pass in one group never arrive further apart than its tolerance.
5. Adding the advised length to an early signal brings it into tolerance, and doesn't make it the late one.
6. The older checker's answer is only shown. It never decides what passes.

## Other rules that a user would notice
- A passage's delay is for the layers where the signal enters and leaves a via, in either direction. Stacked vias are one passage, and a passage is never worked out from shorter ones.
- If a route uses a passage that has no delay, there's no report. A passage that only a dead end uses needs none.
- A sender or receiver may be anywhere along a trace or via. The copper beyond it is a dead end.
- If a file has several mistakes, only one is named, and which one may depend on the order that things are listed in.
- One fault is reported for each connection: a loop first, then a gap, then loose copper.
- A gap is reported at the tip of the sender's copper that's nearest to the receiver, or to an end of the copper that's cut off. So if a long piece is missing, the tip of a dead end may be named. A sender that touches no copper is named itself.
- A trace with no length is ignored. A via from a layer to itself is refused, and so is a sender at the same place as its receiver.
- A board with no groups is refused, as are an empty group, an unknown field, a repeated group or signal name, and two layers at one depth. So a signal is in just one group. A group of one signal is matched if its connection is sound.
- The delays may name layers that the board doesn't have. A layer's delay is above 0 and at most 1,000 ps/mm, a passage or tolerance is at most 1,000,000 ps, and a route of over 9 ms is refused.
- Each straight stretch is measured to the nanometer, rounded down, and delays are compared with no more rounding. A turn that falls between nanometers has its coordinates rounded down first. "early ps" is rounded up when it's printed, and the other columns to the nearest, with a half going up. "path mm" includes the height traveled in vias.
- A length is advised for each layer that the route visits, and any one of them will do. If the tolerance is so fine that no whole number of micrometers fits, the advice reads "1.667 mm (just under)": the length needed is between 1.666 and 1.667 mm, and is neither.
