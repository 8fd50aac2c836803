# How Long Until Green

A UDP server that gives the earliest, likely and latest time until each movement at a traffic signal turns green, and the phase that's most responsible for the wait. A tester sends what the signal is doing now, and the server works through that intersection's timing plan.

    stet build
    tmp/main --listen 127.0.0.1:7070 --plans plans.json

Then, from bash:

    exec 3<>/dev/udp/127.0.0.1/7070
    printf '%-512s' 'ask 1 elm-oak phase=elm elapsed=10 walking=none calls=elm-left:3,oak-walk' >&3
    timeout 1 cat <&3

The reply is:

    ok 1
    phase elm green ends earliest=5.0 likely=5.0 latest=45.0
    movement elm-east green
    movement elm-west green
    movement elm-walk no_call
    movement elm-left waits earliest=11.0 likely=11.0 latest=51.0 because=elm
    movement oak-north no_call
    movement oak-south waits earliest=20.0 likely=26.0 latest=67.0 because=turn
    movement oak-walk waits earliest=20.0 likely=26.0 latest=67.0 because=turn

## Requests
A request is one datagram: `ask ID INTERSECTION` and then these fields, in any order. The reply repeats the ID, so use a new one each time. The server remembers nothing, so if no reply comes, ask again. Times are in seconds, to a tenth.

| Field | Meaning | If it's left out |
|-|-|-|
| `phase=NAME` | The current phase | refused |
| `interval=green`, `yellow` or `red` | Which part of that phase is running | green |
| `elapsed=SECONDS` | The time since that interval began | refused |
| `calls=MOVEMENT:COUNT,…` or `none` | The waiting vehicles and pedestrians. A count is 1 to 9999, and `:1` may be left out | none |
| `walking=CROSSWALK:SECONDS,…` or `none` | The walks that have begun in this green, even those that need no call, and how long ago each last began | refused if the phase is green and has a crosswalk |
| `waited=SECONDS` | How long the oldest call for another phase has waited, which tightens the latest time, and shows a call that's overdue | 0 |
| `pushed=CROSSWALK:SECONDS,…` or `none` | How long each of these pedestrians has waited with no walk, which shows a walk that's overdue. Each must be a crosswalk of the current phase that `calls=` lists, and may appear once | 0 for each |
| `next=PHASE` | In a yellow or a red, the phase that the controller has already chosen | it chooses when the red ends |
| `stuck=MOVEMENT,…` or `none` | The vehicle movements whose detectors are stuck on. Each may appear once, with no count. A crosswalk is refused | none |
| `pattern=NAME` | The pattern that a coordinated signal is running. It needs `clock=` | the signal isn't coordinated |
| `clock=SECONDS` | What that pattern's cycle clock reads, which must be below its cycle. It needs `pattern=` | the same |

**Take care over two things at a coordinated signal.** Otherwise a sound signal may be called faulty, or given wrong times.
- `clock=` and `elapsed=` must be read at the same moment, to the tenth.
- Its report needs `pattern=`. The server can't tell that it was left out.

If the controller chooses its next phase as the yellow starts, send `next=` during a clearance. Otherwise a call that came just too late is promised a green a cycle early.

A sender's address can be forged, so a reply is at most three times the size of its request. Pad requests with spaces. 512 bytes is enough for about 15 movements, and 6,000 for any plan.

## Replies
- `ok ID` is followed by a line for the current phase, which says when its interval `ends`, or that it `rests` because no other phase has a call. Then each movement has a line:
  - `green`: it's green now, or shows walk.
  - `waits`: it will turn green within this range, counted from the moment that the request describes. `because` is the phase that takes most of the likely time.
  - `no_call`: it isn't promised a green.
- `error ID MESSAGE` says what's wrong with the request, or that the signal has already broken its plan.
- `pad ID BYTES` asks for the request again, padded to at least that size.

A datagram that doesn't begin with `ask ID` is ignored.

| Time | What it assumes |
|-|-|
| earliest | Phases with no call are skipped, and the rest take only their minimum green, their crossings and their clearances. |
| likely | The same, but each vehicle in a phase's longest queue adds one extension to the minimum green, up to the maximum. It counts only the vehicles that are waiting now, so it runs short on a busy street. |
| latest | Everyone else arrives too, so no phase is skipped, and each takes its maximum green or its longest crossing. |

A crosswalk that's called while its phase rests gets its walk as soon as its last crossing is over, which is its earliest and likely time. Another phase's call may get in first, so its latest time is the longest cycle after that.

A pattern changes these times, and the faults below, as "Coordinated signals" says. So does `stuck=`, as "Stuck detectors" says.

## Faulty signals
The server looks for five faults. A report that shows one gets its error, and no forecast. If several apply, it gets the first.

    error 1 phase elm green should have ended at least 55.0 seconds ago
    error 2 a call should have been served at least 486.5 seconds ago
    error 3 crosswalk elm-walk should have had its walk at least 582.0 seconds ago
    error 4 phase elm should not have been skipped
    error 5 phase oak is out of step with pattern am

**An interval is overdue** once a yellow or a red has run past its time, or a green that isn't resting has run past both its maximum and its crossings. The plan only repeats a walk while its phase rests, so a walk that began after the maximum started to count excuses only as much as one that began at that moment. If the green isn't overdue, the forecast still waits for the whole of that crossing.

**A call is overdue,** in any interval, if a phase other than the current one has a call, recall included, and `waited=` is over the plan's limit. Exactly the limit isn't over it. The limit is the sum of:
- the longest cycle, in which each phase takes its maximum green or its longest crossing, whichever is longer, and its yellow and red
- the longest single clearance, which is a crosswalk's flashing clearance, or a phase's yellow and red together.

For elm-oak that's 96.5 + 17 = 113.5 seconds. A request doesn't say when in the cycle the call came, so the limit allows for the worst moment. **A shorter wait isn't proof that all is well.**

**A walk is overdue** at a crosswalk of the current phase in any of these ways. If several apply, it gets the largest figure.
- Its `pushed=` is over the limit on a call's wait, in any interval and whatever its service. It's overdue by the excess. If it has had a walk in the current green, only the time since it last showed walk counts.
- It's `with_phase` or on `recall`, its phase is green, and `walking=` doesn't list it. It has had no walk, so it's overdue by `elapsed=`, and excuses no long green. At `elapsed=0` its walk is taken to begin now.
- It's called, its phase is resting, and the latest of these moments has passed:
  - the start of this green
  - the end of its last crossing in this green, walk and flashing clearance, if it has had one
  - the push of its button, as `pushed=` gives it, unless it's on `recall`.

A walk that's due just now isn't overdue. If several are, the error names the one that's most so, or the first in the plan if they tie. `waited=` plays no part, so send `pushed=` for a pedestrian who is waiting for the current phase.

**A phase should not have been skipped** if `next=` passes over it and it has a movement on `recall`. Nor should any other phase with a call, if `next=` names the current phase. The error names the first such phase to run. Otherwise, passing over a call is no fault, since that call may have come after the choice.

## Plans
plans.json is an example. The server reads the file as it starts, and exits with 2 if it's invalid or has an unknown key.

An intersection has 2 to 16 phases, which run one at a time, in the order listed. Each has `min_green`, `extension`, `max_green`, `yellow` and `red_clearance`, of at most 3600 seconds, and 1 to 8 movements. A movement is for vehicles, unless it has a `crosswalk` with `walk` and `clearance` times. Its `service` is one of:
- `on_call`: it needs a call of its own.
- `with_phase`: it turns green whenever its phase runs, whoever called for that.
- `recall`: it always has a call, so its phase is never skipped.

A crosswalk on `recall` has to get one walk after another while its phase rests. One that gets a single walk in each green, and no more unless it's pushed, is `with_phase` and not `recall`.

Names and IDs are 1 to 32 letters, digits, dashes or underscores. NOTES.md has what's assumed of the controller.

## Coordinated signals
An intersection may list up to 16 `patterns`, with distinct names. This is elm-oak's:

    { "name": "am", "cycle": 100, "coordinated": "elm", "splits": { "elm": 56, "turn": 14, "oak": 30 } }

Every phase has one split, which must hold its minimum green or its longest crossing, whichever is longer, and its yellow and red. The splits must add up to the cycle, of at most 3600 seconds. The coordinated phase must have a movement on `recall`. If a pattern breaks one of these rules, the server's message says which pattern, and for a short split, which phase.

**When a request has `pattern=` and `clock=`:**
- The coordinated green ends only when the clock reads 0, the yield point, and does so if another phase has a call then. Its maximum and extension don't apply. A report of that green at `clock=0` is just ahead of the change.
- After its yellow and red, the other phases' splits lie end to end, in running order. A phase's force-off is the end of its split, less its yellow and red. In am that's 16 for turn, and 44.5 for oak.
- Those phases are skipped, extended and ended as usual, but never stay green past their force-off. Unused time goes to the next phase that runs, so the coordinated green may return early.
- For `because`, the coordinated phase's turn lasts from its return to the end of its next red.
- A resting green puts off a walk whose crossing wouldn't be over by the yield point, until the clock reads 0.1. Only then is it due, or can it be overdue. A resting walk's latest time assumes that another phase's call gets in just as it's due, and then that everyone arrives.

**The faults** are those above, with three changes:
- The coordinated green is overdue only once it has passed a yield point while another phase had a call, as `waited=` or a recall shows. The seconds count from the first such point.
- The limit on a call's wait is two cycles and the longest single clearance. For am that's 200 + 17 = 217 seconds.
- The current phase may be out of step, which is the last error to be looked for.
  - The coordinated phase is out of step if its minimum green or a crossing would outlast the next yield point, or if it's clearing and its green didn't end at one.
  - Another phase is out of step if its green ended after its force-off, or can't end by then, given its minimum and its crossings. So it is if its green began before its soonest start in this cycle or, in a yellow or a red, ended less than its minimum after that start.
  - A phase's soonest start is the coordinated phase's yellow and red, plus the minimum green, yellow and red of each phase between them that has a movement on `recall` or in `stuck=`. Crossings and ordinary calls add nothing. In am that's 6 for both turn and oak, or 15 for oak if elm-left is stuck.

Permissive windows and floating force-offs aren't modelled. A signal that's changing patterns may be reported as out of step, though nothing is wrong with it.

## Stuck detectors
A vehicle detector that's stuck on brings its phase up in every cycle, and holds its green for an empty lane. List its movement in `stuck=`:

    ask 1 elm-oak phase=elm elapsed=10 walking=none calls=oak-north stuck=elm-left

Oak now has to wait for all 12 seconds of turn's maximum green:

    ok 1
    phase elm green ends earliest=5.0 likely=5.0 latest=35.0
    movement elm-east green
    movement elm-west green
    movement elm-walk no_call
    movement elm-left waits earliest=11.0 likely=11.0 latest=41.0 because=elm
    movement oak-north waits earliest=27.0 likely=27.0 latest=57.0 because=turn
    movement oak-south waits earliest=27.0 likely=27.0 latest=57.0 because=turn
    movement oak-walk no_call

Each detector is taken to have been stuck since before the current phase's green began, and under a pattern since the last yield point as well, and to stay so.
- Its movement counts as being on `recall`, in the forecast and the faults alike, whatever its own service, and whether or not `calls=` lists it.
- The earliest and likely times give its phase the maximum green, in place of the minimum and the queue's extensions. A crossing may still outlast that. Under a pattern, a force-off may cut it short, and the coordinated green still ends at the yield point.
- That goes for the green that's running now, too. Its maximum counts from the first call for another phase, which may be older than `waited=` says. So the earliest time counts it from the start of the green, and the likely and latest times go by `waited=`, unless another phase is on recall. With `phase=elm elapsed=20 waited=5 walking=none calls=oak-north stuck=elm-east`, the green ends in 25 seconds at the earliest, and is likely to end in 40.
- The latest time and `because` keep their meanings, and a green still rests while no other phase has a call.

## How it's checked
**Proved of the server,** for every plan and datagram.

Requests and replies:
- A request's fields are accepted just when they're valid for the plan that it names. The forecast is made from what they say, with the defaults under "Requests".
- An `ok` reply has the current phase's line, and then one for each of the plan's movements, in order, with that movement's own forecast.
- Working out a reply never panics, and always ends. One reply is sent at most, and it's the full one whenever that fits.

Forecasts:
- A movement is `green` just when it may go now. One that needs a call and has none never gets `waits`, and one that has a call never gets `no_call`.
- No crosswalk is `green` unless `walking=` lists it, or its green is just beginning.
- The earliest, likely and latest times are exactly those under "Replies", "Coordinated signals" and "Stuck detectors", for each movement and for the current interval. So the earliest shortens no minimum green, crossing or clearance.
- The likely time lies between the two bounds, and no movement's latest time is over the plan's limit on a wait.
- `because` is the phase with the largest share of that movement's likely time, or the first to run if some tie. It's always the current phase, or one that has a call.
- Under a pattern, the force-offs are where its splits put them. No forecast ends the coordinated green anywhere but at a yield point, or runs another green past its force-off. No force-off shortens a minimum green, a crossing or a clearance.
- No forecast skips a phase that has a stuck detector, or gives a stuck movement `no_call`. When that phase is still to come, it's allowed its maximum green, or under a pattern at least its minimum.
- No forecast gives the current phase a second turn while another phase on recall waits.

Faults:
- A valid report gets an error, and no forecast, just when "Faulty signals", "Coordinated signals" and "Stuck detectors" say so. If several apply, it gets the first.
- The error's seconds are exactly how far past the allowance the report is, and it names the crosswalk or the phase that those rules pick.
- Repeated walks can't excuse a long green. It gets an error once the report shows that it has kept another phase waiting for longer than both its maximum and its longest crossing. For a coordinated green, that's longer than a cycle.
- A resting green gets an error once the report shows that a pedestrian has waited for more than a whole crossing, or two under a pattern. Only the time in this green, and since that crosswalk's last walk began, is counted.
- In any interval, a report gets an error once `pushed=` is over the limit on a wait, unless that crosswalk has shown walk in this green, and within that limit.
- Once a green's `elapsed=` is over 0, it gets an error unless `walking=` lists each of its `with_phase` and `recall` crosswalks.
- Under a pattern, a phase other than the coordinated one gets an error unless the clock has had time for its soonest start, and once it's clearing, for its minimum green too.

**An `ok` doesn't prove that the signal is sound,** since only those faults are looked for. A skipped phase, or a green that was cut short, can go unnoticed unless `next=` or a pattern's clock shows it.

**Proved of any signal that follows its plan,** and its pattern if it has one, whatever traffic comes:
- A movement that's told it `waits` turns green no sooner than its earliest time, and no later than its latest.
- The signal never gets one of the errors under "Faulty signals".

Those two hold only if:
- The report is true, lists every call and walk, and has `next=` once the controller has chosen. It may understate `waited=` and `pushed=`, or leave them out.
- The signal runs one phase at a time, isn't preempted, and keeps each call until it's served, even if the driver has turned on red.
- Each detector that `stuck=` lists stays stuck throughout.
- Any pattern has been followed, with no change, since the start of a green that was in step.

The full meaning of "follows its plan" is in src/signal_rules.stet, written from the rules here and in NOTES.md. No proof can show that a real controller does so.

**Checked on every request:** the reply is at most three times its size.

**Only tested:**
- Reading the plans file, which patterns it accepts, how it names a bad one, and receiving datagrams. That includes carrying on after an empty or a huge one, and the time that a reply takes.
- The wording of an error about a bad request, that a request whose reply doesn't fit always gets `pad`, and that 6,000 bytes is enough.
- That the current interval really ends within its bounds, and that the bounds are no wider than they need to be.

For that last point, a model controller runs random plans and traffic, with and without patterns and stuck detectors, against the server's replies. It must never be called faulty, and every change has to fall within the bounds. Empty streets have to reach the earliest time, and full ones the latest. For a walk that's called while its phase rests with no pattern, they may fall short by as much as that phase's longest crossing outlasts its maximum green. If a stuck detector holds the current green, the earliest time is tried with another phase's call as old as that green. Draining the queues has to take the likely time, and the blamed phase has to take most of it. If it's made to hang in a resting green, the error has to give just the time for which it has withheld a walk. The model's steps are also checked against src/signal_rules.stet, in case those rules leave out something that a signal does. The likely time is a rule of thumb, and hasn't been compared with real traffic.

## The code
In src/, protocol.stet answers a datagram, request.stet reads it into a snapshot.stet, and forecast.stet adds up the turns from timing.stet. schedule.stet lays a pattern out on its clock. controller.tests is the model.

The rest is only for proofs. rules.stet and pattern_rules.stet have the terms for a forecast, and request_rules.stet and reply_rules.stet have those for the protocol. signal_proofs.stet proves what holds of a signal that keeps to signal_rules.stet. wait_proofs.stet, pattern_proofs.stet and signal_pattern_proofs.stet have the lemmas.
