# How Long Until Green

A traffic signal that responds to traffic has no fixed countdown, so a complaint about a long red is hard to check. This UDP server checks it. A technician's tester reports what the signal is doing now, and who is waiting. The server works through that intersection's timing plan, and replies with the earliest, likely and latest time until each movement turns green, and the phase that's most responsible for the wait. If the report shows that the signal has already broken its plan, the server says so instead.

A *movement* is one stream of vehicles, or one crosswalk. A *phase* is a group of movements that go together, and it has a green, a yellow and a red before the next phase starts. A *call* is a vehicle on a detector, or a push of a crosswalk's button.

## Running it
Build the server, and start it with the sample plan:

    stet build
    tmp/main --listen 127.0.0.1:7070 --plans plans.json

That plan is for the intersection elm-oak, which has three phases, named elm, turn and oak. Say that elm has been green for 10 seconds, and nobody is crossing. Three cars are waiting to turn left, and a pedestrian has pushed the button at oak-walk. Report that from bash, in another terminal:

    exec 3<>/dev/udp/127.0.0.1/7070
    printf '%-512s' 'ask 1 elm-oak phase=elm elapsed=10 walking=none calls=elm-left:3,oak-walk' >&3
    timeout 1 cat <&3

The reply is:

    ok 1
    phase elm green ends earliest=5.0 likely=5.0 latest=45.0
    movement elm-east green
    movement elm-west green
    movement elm-walk no_call
    movement elm-left waits earliest=11.0 likely=11.0 latest=51.0 because=elm
    movement oak-north no_call
    movement oak-south waits earliest=20.0 likely=26.0 latest=67.0 because=turn
    movement oak-walk waits earliest=20.0 likely=26.0 latest=67.0 because=turn

This tells the technician that elm's green will end in 5 to 45 seconds. The pedestrian at oak-walk will get a walk in 20 to 67 seconds, and probably in 26, most of which goes to the turn phase. So a wait of a minute is within the plan, but one of more than 67 seconds isn't. Nobody is waiting at elm-walk or oak-north, so neither is promised a green. The plan has oak-south turn green whenever oak does.

## Requests
A request is one datagram: `ask ID INTERSECTION` and then these fields, in any order. The reply repeats the ID, so use a new one each time. The server remembers nothing, so if no reply comes, ask again. Times are in seconds, to a tenth.

| Field | Meaning | If it's left out |
|-|-|-|
| `phase=NAME` | The current phase | refused |
| `interval=green`, `yellow` or `red` | Which part of that phase is running | green |
| `elapsed=SECONDS` | The time since that interval began | refused |
| `calls=MOVEMENT:COUNT,…` or `none` | The waiting vehicles and pedestrians. A count is 1 to 9999, and `:1` may be left out | none |
| `walking=CROSSWALK:SECONDS,…` or `none` | The walks that have begun in this green, even those that need no call, and how long ago each last began | refused if the phase is green and has a crosswalk |
| `waited=SECONDS` | How long the oldest call for another phase has waited, which tightens the latest time, and shows a call that's overdue | 0 |
| `pushed=CROSSWALK:SECONDS,…` or `none` | How long each of these pedestrians has waited with no walk, which shows a walk that's overdue. Each must be a crosswalk of the current phase that `calls=` lists, and may appear once | 0 for each |
| `next=PHASE` | In a yellow or a red, the phase that the controller has already chosen | it chooses when the red ends |
| `stuck=MOVEMENT,…` or `none` | The vehicle movements whose detectors are stuck on. Each may appear once, with no count. A crosswalk is refused | none |
| `pattern=NAME` | The pattern that a coordinated signal is running. It needs `clock=` | the signal isn't coordinated |
| `clock=SECONDS` | What that pattern's cycle clock reads, which must be below its cycle. It needs `pattern=` | the same |

**Take care over two things at a coordinated signal.** Otherwise a sound signal may be called faulty, or given wrong times.
- `clock=` and `elapsed=` must be read at the same moment, to the tenth.
- Its report needs `pattern=`. The server can't tell that it was left out.

If the controller chooses its next phase as the yellow starts, send `next=` during a clearance. Otherwise a call that came just too late is promised a green a cycle early.

A sender's address can be forged, so a reply is at most three times the size of its request. Pad requests with spaces. 512 bytes is enough for about 15 movements, and 6,000 for any plan.

## Replies
- `ok ID` is followed by a line for the current phase, which says when its interval `ends`, or that it `rests` because no other phase has a call. Then each movement has a line:
  - `green`: it's green now, or shows walk.
  - `waits`: it will turn green within this range, counted from the moment that the request describes. `because` is the phase that takes most of the likely time.
  - `no_call`: it isn't promised a green.
- `error ID MESSAGE` says what's wrong with the request, or that the signal has already broken its plan.
- `pad ID BYTES` asks for the request again, padded to at least that size.

A datagram that doesn't begin with `ask ID` is ignored.

| Time | What it assumes |
|-|-|
| earliest | Phases with no call are skipped, and the rest take only their minimum green, their crossings and their clearances. |
| likely | The same, but each vehicle in a phase's longest queue adds one extension to the minimum green, up to the maximum. It counts only the vehicles that are waiting now, so it runs short on a busy street. |
| latest | Everyone else arrives too, so no phase is skipped, and each takes its maximum green or its longest crossing. |

A crosswalk that's called while its phase rests gets its walk as soon as its last crossing is over, which is its earliest and likely time. Another phase's call may get in first, so its latest time is the longest cycle after that.

A pattern or a stuck detector changes these times, as "Coordinated signals" and "Stuck detectors" say.

## Plans
plans.json is an example. The server reads the file as it starts, and exits with 2 if it's invalid or has an unknown key.

An intersection has 2 to 16 phases, which run one at a time, in the order listed. Each has `min_green`, `extension`, `max_green`, `yellow` and `red_clearance`, of at most 3600 seconds, and 1 to 8 movements. A movement is for vehicles, unless it has a `crosswalk` with `walk` and `clearance` times. Its `service` is one of:
- `on_call`: it needs a call of its own.
- `with_phase`: it turns green whenever its phase runs, whoever called for that.
- `recall`: it always has a call, so its phase is never skipped.

A crosswalk on `recall` has to get one walk after another while its phase rests. One that gets a single walk in each green, and no more unless it's pushed, is `with_phase` and not `recall`.

Names and IDs are 1 to 32 letters, digits, dashes or underscores. NOTES.md has what's assumed of the controller.

## Coordinated signals
A coordinated signal runs a *pattern*, which gives each phase a share of a fixed cycle, called its *split*, to keep the signal in step with its neighbors. An intersection may list up to 16 `patterns`, with distinct names. This is elm-oak's:

    { "name": "am", "cycle": 100, "coordinated": "elm", "splits": { "elm": 56, "turn": 14, "oak": 30 } }

Every phase has one split, which must hold its minimum green or its longest crossing, whichever is longer, and its yellow and red. The splits must add up to the cycle, of at most 3600 seconds. The coordinated phase must have a movement on `recall`. If a pattern breaks one of these rules, the server's message says which pattern, and for a short split, which phase.

**When a request has `pattern=` and `clock=`:**
- The coordinated green ends only when the clock reads 0, the yield point, and does so if another phase has a call then. Its maximum and extension don't apply. A report of that green at `clock=0` is just ahead of the change.
- After its yellow and red, the other phases' splits lie end to end, in running order. A phase's force-off is the end of its split, less its yellow and red. In am that's 16 for turn, and 44.5 for oak.
- Those phases are skipped, extended and ended as usual, but never stay green past their force-off. Unused time goes to the next phase that runs, so the coordinated green may return early.
- For `because`, the coordinated phase's turn lasts from its return to the end of its next red.
- A resting green puts off a walk whose crossing wouldn't be over by the yield point, until the clock reads 0.1. A resting walk's latest time assumes that another phase's call gets in just as it's due, and then that everyone arrives.

Permissive windows and floating force-offs aren't modelled.

## Stuck detectors
A vehicle detector that's stuck on brings its phase up in every cycle, and holds its green for an empty lane. List its movement in `stuck=`:

    ask 1 elm-oak phase=elm elapsed=10 walking=none calls=oak-north stuck=elm-left

Oak now has to wait for all 12 seconds of turn's maximum green:

    ok 1
    phase elm green ends earliest=5.0 likely=5.0 latest=35.0
    movement elm-east green
    movement elm-west green
    movement elm-walk no_call
    movement elm-left waits earliest=11.0 likely=11.0 latest=41.0 because=elm
    movement oak-north waits earliest=27.0 likely=27.0 latest=57.0 because=turn
    movement oak-south waits earliest=27.0 likely=27.0 latest=57.0 because=turn
    movement oak-walk no_call

Each detector is taken to have been stuck since before the current phase's green began, and under a pattern since the last yield point as well, and to stay so.
- Its movement counts as being on `recall`, whatever its own service, and whether or not `calls=` lists it.
- The earliest and likely times give its phase the maximum green, in place of the minimum and the queue's extensions. A crossing may still outlast that. Under a pattern, a force-off may cut it short, and the coordinated green still ends at the yield point.
- That goes for the green that's running now, too. Its maximum counts from the first call for another phase, which may be older than `waited=` says. So the earliest time counts it from the start of the green, and the likely and latest times go by `waited=`, unless another phase is on recall. With `phase=elm elapsed=20 waited=5 walking=none calls=oak-north stuck=elm-east`, the green ends in 25 seconds at the earliest, and is likely to end in 40.
- The latest time and `because` keep their meanings, and a green still rests while no other phase has a call.

## Faulty signals
The server looks for five faults. A report that shows one gets its error, and no forecast. If several apply, it gets the first. In all five, a movement in `stuck=` counts as being on `recall`.

    error 1 phase elm green should have ended at least 55.0 seconds ago
    error 2 a call should have been served at least 486.5 seconds ago
    error 3 crosswalk elm-walk should have had its walk at least 582.0 seconds ago
    error 4 phase elm should not have been skipped
    error 5 phase oak is out of step with pattern am

**An `ok` doesn't prove that the signal is sound,** since only these faults are looked for. A skipped phase, or a green that was cut short, can go unnoticed unless `next=` or a pattern's clock shows it.

### 1. An interval is overdue
A yellow or a red is overdue once it has run past its time. A green that isn't resting is overdue once it has run past both its maximum and its crossings. The plan only repeats a walk while its phase rests, so a walk that began after the maximum started to count excuses only as much as one that began at that moment. If the green isn't overdue, the forecast still waits for the whole of that crossing.

A coordinated green has no maximum. It's overdue once it has passed a yield point while another phase had a call, as `waited=` or a recall shows. The seconds count from the first such point.

### 2. A call is overdue
A call is overdue, in any interval, if a phase other than the current one has a call, recall included, and `waited=` is over the limit on a wait. Exactly the limit isn't over it. The limit is the sum of two times.
- The first is the longest cycle, in which each phase takes its maximum green or its longest crossing, whichever is longer, and its yellow and red. Under a pattern, it's two of the pattern's cycles instead.
- The second is the longest single clearance, which is a crosswalk's flashing clearance, or a phase's yellow and red together.

For elm-oak that's 96.5 + 17 = 113.5 seconds, or 200 + 17 = 217 under am. A request doesn't say when in the cycle the call came, so the limit allows for the worst moment. **A shorter wait isn't proof that all is well.**

### 3. A walk is overdue
A crosswalk of the current phase can be overdue in three ways. If several apply, it gets the largest figure.
- Its `pushed=` is over the limit on a wait, in any interval and whatever its service. It's overdue by the excess. If it has had a walk in the current green, only the time since it last showed walk counts.
- It's `with_phase` or on `recall`, its phase is green, and `walking=` doesn't list it. It has had no walk, so it's overdue by `elapsed=`, and excuses no long green. At `elapsed=0` its walk is taken to begin now.
- It's called, its phase is resting, and its walk is past due. That walk is due at the start of this green, at the end of its last crossing in this green, or at the push of its button, whichever is latest. The push is as `pushed=` gives it, and doesn't count for a crosswalk on `recall`. A walk that a pattern puts off is only due when the clock reads 0.1.

A walk that's due just now isn't overdue. If several are, the error names the one that's most so, or the first in the plan if they tie. `waited=` plays no part, so send `pushed=` for a pedestrian who is waiting for the current phase.

### 4. A phase should not have been skipped
`next=` may not pass over a phase that has a movement on `recall`. If it names the current phase, it may not pass over any phase that has a call. The error names the first such phase to run. Otherwise, passing over a call is no fault, since that call may have come after the choice.

### 5. A phase is out of step
This fault is only looked for under a pattern. The coordinated phase is out of step if its minimum green or a crossing would outlast the next yield point, or if it's clearing and its green didn't end at one.

Any other phase is out of step if it's too late or too early.
- It's too late if its green ended after its force-off, or can't end by then, given its minimum and its crossings.
- It's too early if its green began before its soonest start in this cycle or, in a yellow or a red, ended less than its minimum after that start.

A phase's soonest start is the coordinated phase's yellow and red, plus the minimum green, yellow and red of each phase between them that has a movement on `recall`. Crossings and ordinary calls add nothing. In am that's 6 for both turn and oak, or 15 for oak if elm-left is stuck.

A signal that's changing patterns may be reported as out of step, though nothing is wrong with it.

## How it's checked
`stet prove --thorough` checks the proofs, and `stet test --thorough --scripts` runs the tests.

### Proved of the server
These hold for every datagram, and every plan that the server accepts.
- A request's fields are accepted just when they're valid for the plan that it names. The forecast is made from what they say, with the defaults under "Requests".
- An `ok` reply has the current phase's line, and then one for each of the plan's movements, in order, with that movement's own forecast.
- Working out a reply never crashes, and always ends. One reply is sent at most, and it's the full one whenever that fits.
- A movement is `green` just when it may go now. One that needs a call and has none never gets `waits`, and one that has a call never gets `no_call`.
- No crosswalk is `green` unless `walking=` lists it, or its green is just beginning.
- The earliest, likely and latest times are exactly those under "Replies", "Coordinated signals" and "Stuck detectors", for each movement and for the current interval. So the earliest shortens no minimum green, crossing or clearance.
- The likely time lies between the two bounds, and no movement's latest time is over the plan's limit on a wait.
- `because` is the phase with the largest share of that movement's likely time, or the first to run if some tie. It's always the current phase, or one that has a call.
- Under a pattern, the force-offs are where its splits put them. No forecast ends the coordinated green anywhere but at a yield point, or runs another green past its force-off. No force-off shortens a minimum green, a crossing or a clearance.
- No forecast skips a phase that has a stuck detector, or gives a stuck movement `no_call`. When that phase is still to come, it's allowed its maximum green, or under a pattern at least its minimum.
- No forecast gives the current phase a second turn while another phase on recall waits.
- A valid report gets an error, and no forecast, just when "Faulty signals" says so. The error has the fault, the seconds and the name that those rules pick. In case one of them is too lenient, src/guarantees.stet also proves limits on what a report can show and still get a forecast, such as that no number of walks excuses a long green.

A reply is at most three times the size of its request. That rule is checked on every request.

### Proved of a signal that follows its plan
These two hold whatever traffic comes, with or without a pattern.
- A movement that's told it `waits` turns green no sooner than its earliest time, and no later than its latest.
- The signal never gets one of the errors under "Faulty signals".

They rest on four assumptions.
- The report is true, lists every call and walk, and has `next=` once the controller has chosen. It may understate `waited=` and `pushed=`, or leave them out.
- The signal runs one phase at a time, isn't preempted, and keeps each call until it's served, even if the driver has turned on red.
- Each detector that `stuck=` lists stays stuck throughout.
- Any pattern has been followed, with no change, since the start of a green that was in step.

The full meaning of "follows its plan" is in src/signal_rules.stet, written from the rules here and in NOTES.md. No proof can show that a real controller does so.

### Only tested
- Reading the plans file is only tested, including which patterns it accepts and how it names a bad one.
- So is receiving datagrams, including carrying on after an empty or a huge one, and the time that a reply takes.
- So is the error for a bad request, both its wording and which of several mistakes it gives.
- It's only tested that a request whose reply doesn't fit always gets `pad`, and that 6,000 bytes is enough.
- It's only tested that the current interval really ends within its bounds, and that the bounds are no wider than they need to be.

The tests include a model controller, which runs a signal a tenth of a second at a time and reports it to the server. It runs random plans and traffic, with and without patterns and stuck detectors, and these have to hold.
- It's never called faulty, and each of its changes comes within the bounds that it was given.
- If nobody else arrives, a change comes at the earliest time. Where a stuck detector holds the current green, that's tried with another phase's call as old as that green.
- If everybody arrives, a change comes at the latest time. The exception is a walk in a resting green with no pattern, which may come sooner by as much as that phase's longest crossing outlasts its maximum green.
- If only the vehicles that are already waiting extend a green, a change comes at the likely time, and the blamed phase takes most of it.
- If it's made to hang in a resting green, the error gives just the time for which it has withheld a walk.
- Each of its steps is one that src/signal_rules.stet allows, in case those rules leave out something that a signal does.

The likely time is a rule of thumb, and hasn't been compared with real traffic.

## The code
These files in src/ are the server.

| File | What it does |
|-|-|
| main.stet | It starts the server, and receives and sends datagrams. |
| plans_file.stet, pattern_check.stet | They read the plans file, and check its patterns. |
| plan.stet, schedule.stet | They hold a timing plan, and lay a pattern out on its clock. |
| protocol.stet | It turns a datagram into its reply. |
| request.stet, snapshot.stet | They read a request's fields, and hold the report that those make. |
| faults.stet | It looks for the five faults, in the order above. |
| forecast.stet, timing.stet | They add up each movement's wait, and work out each phase's turn in it. |
| range.stet, wait.stet | They hold the three times, and pick the phase to blame. |

These are only for proofs. A term in them may look like a copy of the code that it checks. Keep the two apart, or one slip would change both.

| File | What it has |
|-|-|
| rules.stet, pattern_rules.stet, fault_rules.stet | They define the terms that claims use for a forecast, a pattern and a fault. |
| request_rules.stet, reply_rules.stet | They define the terms for the protocol. |
| guarantees.stet | It proves what must always hold of a report that gets a forecast. |
| wait_proofs.stet, pattern_proofs.stet | They have the lemmas about any wait, and about a pattern's splits. |
| signal_rules.stet | It says what a signal that follows its plan may do. |
| signal_proofs.stet, signal_pattern_proofs.stet | They prove what holds of such a signal. The second is the part that only a pattern needs. |

A module's tests are beside it, in a .tests file of the same name, and coordination.tests and stuck_detectors.tests cover those two features. The tests get their plans from samples.tests, and ask the server through tester.tests. traffic.tests runs the model controller, which is in controller.tests. test/run.stet sends the largest requests to the built server.
