# Notes

## Open questions about the spec
- **Is copper that's listed twice a loop?** Here it isn't. Traces or vias that overlap along one line are the same copper, and count once.
- **Is a connection broken if the receiver is reached, but some of its copper is joined to nothing?** Here it is, since that's usually a branch that has come off. A loop on a dead-end branch makes the connection looped, too.
- **Do the other signals of a group pass when one is broken or looped?** They're compared among themselves and may pass, but the group is never called matched.
- **How wide is a trace?** The spec gives no widths, so copper joins only where center lines meet exactly. A loop that's closed only by the edges of two traces isn't seen, and nor is a short between two signals.
- **What did the older checker do?** None was supplied, so legacy/copper_check.py is written from the spec's description. It counts the full height of each via as copper.

## Rules that always hold
1. A dead-end branch never adds to the path delay.
2. Reordering or reversing the listed segments never changes the result.
3. A broken or looped connection is reported, and can never pass as matched.
4. Two signals that pass in one group never arrive further apart than its tolerance.
5. Adding the advised length to an early signal brings it into tolerance, and doesn't make it the late one.
6. The older checker's answer is only shown. It never decides what passes.
