# Notes

## Open questions
None.

## Rules that must always hold
1. The earliest time never shortens a minimum green, a pedestrian crossing or a clearance interval.
2. The likely time always lies between the earliest and the latest.
3. A movement that needs a call and has none is never promised a green.
4. A movement that has a call is never left without an answer, and a signal that follows its plan never keeps it waiting past the latest time, whoever else arrives.
5. A signal that has already outlasted its plan, or skipped a phase that it had to serve, is reported as that, and never given a forecast. That includes a call or a pedestrian that has waited past the plan's limit, which README.md gives, a green that's held by one walk after another, a walk that's overdue in a resting green, a `with_phase` or `recall` walk that never came, a `next=` that skips a phase on recall, or repeats the current one while another has a call, and a signal that's out of step with the pattern that the request names, as when its clock shows a green cut short or a phase on recall skipped.
6. A signal that follows its plan is never reported as overdue or as having skipped a phase, whatever traffic comes, even if the tester understates `waited=` or `pushed=`, or leaves them out.
7. No datagram stops the server, or turns it into a way to flood someone else.
8. No forecast under a pattern ends the coordinated green anywhere but at a yield point, or runs another green past its force-off.
9. A force-off never shortens a minimum green, a crossing or a clearance.
10. A signal that follows its pattern is never called faulty, and each promised green comes within its bounds, whatever traffic comes.
11. No forecast skips a phase that has a stuck detector, or leaves a stuck movement at `no_call`.
12. `stuck=` changes nothing for a request that doesn't have it, except the error that lists the fields.
13. No crosswalk is shown as green unless `walking=` lists it, or its green is just beginning.

## Other rules
- There's one ring: each movement belongs to one phase, and phases run one at a time. Dual rings, overlaps and preemption aren't modelled, and the bounds don't hold for a signal that uses them. Nor do they for a coordinated signal, unless the request names its pattern.
- Plans and patterns come from the operator's file, and never from a tester.
- A pattern's name is spelled like any other name, and a split for a phase that the plan doesn't have makes the file invalid.
- If several patterns are bad, the message names the first. A mistake that's within one of a pattern's own fields is placed by its position in the file, and not its name.
- A green phase with a crosswalk is refused unless the request has `walking=`, since the earliest time could otherwise cut a crossing short.
- If the controller chooses its next phase as the yellow starts, the tester has to send `next=` during a clearance, or a call that came just too late is promised a green a cycle early.
- A `next=` whose phase has no call is refused as a bad request, even if it also skips a phase.
- The likely time counts only the vehicles that are waiting now, so it runs short on a busy street.
- A call stays until its movement is served. It doesn't lapse if the driver turns on red.
- The maximum green counts from the first call for another phase, or from the start of the green if another phase is on recall.
- A call that comes just as the clock reads 0 is in time for that yield point. A coordinated green that began just then has passed that point too.
- A yellow that begins at the yield point may be reported with `clock=0`, as may the green that it ends.
- A stuck movement is on recall for every rule, so `next=` may name its phase, and it brings up that phase's `with_phase` movements.
- A stuck detector doesn't hold a green past its force-off, or change when a coordinated green ends. Whether a green is in step still goes by its minimum.
- Ending a green before its maximum isn't reported as a fault, even if its detector is stuck.
- A walk and its flashing clearance both finish before the yellow, even if that takes longer than the maximum green. No forecast shortens a crossing that's under way, even one that the plan shouldn't have begun.
- All the vehicle movements of the green phase are reported as `green`, with or without a call.
- An `on_call` movement with no call gets `no_call` even if its neighbor's call will bring up their phase. Use `with_phase` for one that should share that promise.
- A flashing crosswalk isn't green. If it's called, it waits for the next cycle, unless its phase is resting, when it gets another walk as soon as the crossing is over, or when the clock reads 0.1 if a pattern puts it off.
- Without a pattern, the latest time of a walk in a resting green allows for the longest cycle, though the phase's own green may end at its maximum. It's never too short, but can be too long by as much as the phase's longest crossing outlasts that maximum.
- A call may arrive at any moment, even in the same tenth of a second as the report, and ahead of a change that's due.
- In a yellow or a red, all of `pushed=` counts as a wait with no walk, since `walking=` can't list one then.
- The signal never rests in red, so a red that has outlasted its clearance is overdue.
- A count on a crosswalk's call is accepted, and adds no extension.
- If phases tie for the blame, the one that runs first gets it.
- A time in a request may be spelled with a sign or an exponent, as in `+5` or `1.5e1`, if it comes to a whole number of tenths from 0 to 1,000,000,000 seconds.
- A movement can't be named `none`.
- Anyone who can reach the port may ask. There's no sign-in, and a request changes nothing.
