# Notes

## Open questions
- **One ring or two?** The spec speaks of one current phase, so phases run one at a time, in the plan's order, and each movement belongs to one phase. Dual rings, overlaps, coordination and preemption aren't modelled, and the bounds don't hold for a signal that uses them.
- **Who supplies the plan?** The spec doesn't list it among what a tester sends, so the operator gives the server a file of plans, and a request names its intersection.

## Rules that must always hold
1. The earliest time never shortens a minimum green, a pedestrian crossing or a clearance interval.
2. The likely time always lies between the earliest and the latest.
3. A movement that needs a call and has none is never promised a green.
4. A movement that has a call is never left without an answer, and a signal that follows its plan never keeps it waiting past the latest time, whoever else arrives.
5. A report that the plan can't explain is refused, and never answered with a guess.
6. No datagram stops the server, or turns it into a way to flood someone else.
