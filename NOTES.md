# Notes

## Open questions
None.

## Rules that must always hold
1. Neither the earliest time nor a force-off ever shortens a minimum green, a pedestrian crossing or a clearance interval.
2. The likely time always lies between the earliest and the latest.
3. A movement that needs a call and has none is never promised a green.
4. A movement that has a call, or a stuck detector, is never left at `no_call`, and no forecast skips a phase that has a stuck detector.
5. No crosswalk is shown as green unless `walking=` lists it, or its green is just beginning.
6. No forecast under a pattern ends the coordinated green anywhere but at a yield point, or runs another green past its force-off.
7. A report that shows one of the five faults in README.md is told so, and is never given a forecast.
8. A signal that follows its plan, and its pattern if it has one, is never called faulty, and each promised green comes within its bounds. That holds whatever traffic comes, and even if the tester understates `waited=` or `pushed=`, or leaves them out.
9. No datagram stops the server, or turns it into a way to flood someone else.

## Other rules

### The plans file
- There's one ring, and each movement belongs to one phase. Dual rings, overlaps and preemption aren't modelled, and the bounds don't hold for a signal that uses them.
- A movement can't be named `none`.
- A split for a phase that the plan doesn't have makes the file invalid.
- If several patterns are bad, the message names the first. A mistake that's within one of a pattern's own fields is placed by its position in the file, and not its name.

### Requests
- Anyone who can reach the port may ask. There's no sign-in, and a tester can't supply or change a plan or a pattern.
- A request with several mistakes is told of the first, in this order: a word that isn't `KEY=VALUE` with a known key, or that repeats one; `phase=`; `interval=`; `elapsed=`; a missing `walking=`; `calls=`; `pattern=`; `clock=`; `stuck=`; `waited=`; the value of `walking=`; `pushed=`; and `next=`. In a list, it's the first item that has a mistake. Within an item, a repeated name is looked for after everything but a call's count.
- Tabs, carriage returns and newlines part words as spaces do.
- A time may be spelled with a sign or an exponent, as in `+5` or `1.5e1`, if it comes to a whole number of tenths from 0 to 1,000,000,000 seconds.
- A count on a crosswalk's call is accepted, and adds no extension.
- A `next=` whose phase has no call is refused as a bad request, even if it also skips a phase.
- A yellow that begins at the yield point may be reported with `clock=0`, as may the green that it ends.

### The controller
- The maximum green counts from the first call for another phase, or from the start of the green if another phase is on recall.
- A call may arrive at any moment, even in the same tenth of a second as the report, and ahead of a change that's due. One that comes just as the clock reads 0 is in time for that yield point. A coordinated green that began just then has passed that point too.
- A walk and its flashing clearance both finish before the yellow, even if that takes longer than the maximum green.
- The signal never rests in red.

### Forecasts and faults
- All the vehicle movements of the green phase are reported as `green`, with or without a call.
- An `on_call` movement with no call gets `no_call` even if its neighbor's call will bring up their phase. Use `with_phase` for one that should share that promise.
- A flashing crosswalk isn't green. If it's called, it waits for the next cycle, unless its phase is resting.
- In a yellow or a red, all of `pushed=` counts as a wait with no walk, since `walking=` can't list one then.
- Ending a green before its maximum isn't a fault, even if its detector is stuck, and whether that green is in step still goes by its minimum.
