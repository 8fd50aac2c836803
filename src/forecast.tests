// The times here are worked out by hand from the plan for elm-oak, in plans.json.
import ./plan { Crosswalk, Phase }
import ./request
import ./samples

fn forecast_for(fields: Str) -> Forecast {
  plan = samples.elm_oak()
  forecast(request.read_snapshot(plan, fields.words().list()))
}

fn Range.brief(self) -> Text { "{@earliest} {@likely} {@latest}" }

fn change(fields: Str) -> Text { forecast_for(fields).interval_left?.brief() else "rests" }

fn outlook_for(movement: Str, fields: Str) -> Outlook {
  (_, outlook) = forecast_for(fields).movements.first_where(((name, _)) => name == movement)
    else panic("the plan has that movement")
  outlook
}

fn next_green(movement: Str, fields: Str) -> Text { outlook_for(movement, fields).brief() }

fn Outlook.brief(self) -> Text {
  match self {
    :green => "green"
    :no_call => "no call"
    :waits(wait) => wait.time.brief()
  }
}

test "a green rests until another phase has a call" {
  expect change("phase=elm elapsed=3 walking=none") == "rests"
  expect change("phase=elm elapsed=86400 walking=none calls=elm-east:4") == "rests"
}

test "a green runs for at least the rest of its minimum" {
  expect change("phase=turn elapsed=0") == "5.0 5.0 12.0"
  expect change("phase=turn elapsed=4.9") == "0.1 0.1 7.1"
  expect change("phase=turn elapsed=12") == "0.0 0.0 0.0"
}

test "the longest queue is likely to extend a green, up to its maximum" {
  expect change("phase=turn elapsed=1 calls=elm-left:2") == "4.0 8.0 11.0"
  expect change("phase=turn elapsed=7 calls=elm-left:2") == "0.0 4.0 5.0"
  expect change("phase=turn elapsed=1 calls=elm-left:9999") == "4.0 11.0 11.0"
  expect change("phase=elm elapsed=20 walking=none calls=elm-east:2,elm-west:3,elm-left:9")
    == "0.0 6.0 45.0"
}

test "the maximum counts from the first call for another phase" {
  expect change("phase=elm elapsed=600 walking=none calls=elm-left") == "0.0 0.0 45.0"
  expect change("phase=elm elapsed=600 walking=none calls=elm-left waited=40") == "0.0 0.0 5.0"
  expect change("phase=elm elapsed=10 walking=none calls=elm-left waited=40") == "5.0 5.0 35.0"
}

test "a yellow or a red clearance ends at a fixed time" {
  expect change("phase=oak interval=yellow elapsed=1") == "2.5 2.5 2.5"
  expect change("phase=oak interval=red elapsed=2") == "0.0 0.0 0.0"
}

test "an interval that has outlasted the plan gets no forecast" {
  expect change("phase=turn elapsed=12.1") fails :interval(0.1)
  expect change("phase=elm elapsed=600 walking=none calls=elm-left waited=75") fails :interval(30)

  expect change("phase=oak interval=yellow elapsed=4") fails :interval(0.5)
  expect change("phase=oak interval=red elapsed=60") fails :interval(58)
}

// With this red, the cycle is 110.5 seconds, and turn's clearance is 18.
test "the limit on a wait allows for a yellow and red that outlast every flashing clearance" {
  plan = samples.with_changed_phase(samples.without_patterns(), "turn", turn => {
    turn.red_clearance = 15
  })

  expect forecast(request.read_snapshot(plan, ["phase=turn", "elapsed=1", "waited=128.5"])) succeeds
  expect forecast(request.read_snapshot(plan, [
    "phase=turn", "elapsed=1", "waited=128.6",
  ])) fails :call(0.1)
}

test "the next phase starts once the current one has cleared" {
  expect next_green("elm-left", "phase=elm elapsed=10 walking=none calls=elm-left")
    == "11.0 11.0 51.0"
  expect next_green("elm-left", "phase=elm interval=yellow elapsed=1 calls=elm-left")
    == "5.0 5.0 5.0"
  expect next_green("elm-left", "phase=elm interval=red elapsed=2 calls=elm-left") == "0.0 0.0 0.0"
}

test "a phase with no call is skipped, except at the latest" {
  expect next_green("oak-north", "phase=elm interval=red elapsed=0 calls=oak-north")
    == "2.0 2.0 18.0"
}

test "a called phase takes its minimum, is likely to serve its queue, and may reach its maximum" {
  fields = "phase=elm interval=red elapsed=0 calls=oak-north,elm-left"
  expect next_green("oak-north", "{fields}:2") == "11.0 15.0 18.0"
  expect next_green("oak-north", "{fields}:30") == "11.0 18.0 18.0"
}

test "the order wraps around, and a phase on recall is never skipped" {
  expect next_green("elm-east", "phase=oak elapsed=8 walking=none") == "5.5 5.5 17.5"
  expect next_green("elm-left", "phase=oak elapsed=8 walking=none calls=elm-left")
    == "26.5 26.5 68.5"
}

test "a vehicle that meets its own yellow waits for the whole cycle" {
  expect next_green("elm-left", "phase=turn interval=yellow elapsed=0 calls=elm-left")
    == "25.0 25.0 84.5"
}

test "a movement that needs a call isn't promised a green by its neighbor's" {
  expect next_green("oak-north", "phase=elm elapsed=20 walking=none") == "no call"
  expect next_green("oak-south", "phase=elm elapsed=20 walking=none") == "no call"
  expect next_green("oak-north", "phase=elm elapsed=20 walking=none calls=oak-south") == "no call"
  expect next_green("oak-south", "phase=elm elapsed=20 walking=none calls=oak-north")
    == "6.0 6.0 67.0"
}

fn blamed_phase(movement: Str, fields: Str) -> Text {
  :waits(wait) = outlook_for(movement, fields) else panic("that movement waits")
  wait.because
}

test "the phase that's likely to take longest gets the blame, and the first wins a tie" {
  calls = "calls=oak-north,elm-left"  // The turn is likely to take 11 seconds.
  expect blamed_phase("oak-north", "phase=elm elapsed=9.9 walking=none {calls}") == "elm"
  expect blamed_phase("oak-north", "phase=elm elapsed=10 walking=none {calls}") == "elm"
  expect blamed_phase("oak-north", "phase=elm elapsed=10.1 walking=none {calls}") == "turn"
}

test "a phase that's likely to be skipped isn't blamed" {
  expect blamed_phase("oak-north", "phase=elm interval=red elapsed=2 calls=oak-north") == "elm"
}

test "a crossing that's under way holds the green, even past its maximum" {
  expect change("phase=oak elapsed=3 walking=oak-walk:3") == "21.0 21.0 21.0"
  expect change("phase=oak elapsed=24 walking=oak-walk:24") == "0.0 0.0 0.0"
  expect change("phase=oak elapsed=25 walking=oak-walk:25") fails :interval(1)
  expect next_green("elm-east", "phase=oak elapsed=3 walking=oak-walk:3") == "26.5 26.5 26.5"
}

// Here elm has a second crosswalk, whose 60 seconds outlast its maximum green of 45.
fn change_with_long_walk(fields: Str) -> Text {
  crosswalk = Crosswalk { walk: 10, clearance: 50 }
  plan = samples.with_changed_phase(samples.without_patterns(), "elm", elm => {
    elm.movements.push(Movement { name: "long", service: :on_call, crosswalk })
  })

  report = "phase=elm elapsed=300 calls=oak-north {fields}"
  forecast(request.read_snapshot(plan, report.words().list())).interval_left?.brief() else "rests"
}

test "a walk excuses a green from when it began, or from the other phase's call if that's earlier" {
  expect change_with_long_walk("waited=50 walking=long:60") == "0.0 0.0 0.0"
  expect change_with_long_walk("waited=50 walking=long:62") fails :interval(2)
  expect change_with_long_walk("waited=60 walking=long:1") == "59.0 59.0 59.0"
  expect change_with_long_walk("waited=63 walking=long:1") fails :interval(3)
}

test "only a crosswalk that has had a walk excuses a green" {
  expect change_with_long_walk("waited=50 walking=elm-walk:1") fails :interval(5)
  expect change_with_long_walk("waited=50 walking=elm-walk:1,long:55") == "17.0 17.0 17.0"
}

test "a phase that's still to come takes as long as the crossing that's called" {
  fields = "phase=turn interval=red elapsed=1"
  expect next_green("elm-east", "{fields} calls=oak-walk") == "29.5 29.5 29.5"

  // Vehicles stop at the maximum of 20 seconds, but someone may still push the button.
  expect next_green("elm-east", "{fields} calls=oak-north:50") == "13.5 25.5 29.5"
}

test "waiting pedestrians don't extend a green as vehicles do" {
  expect change("phase=oak elapsed=1.5 walking=none calls=oak-walk:50") == "6.5 6.5 18.5"
  expect next_green("elm-left", "phase=oak interval=red elapsed=2 calls=elm-left,elm-walk:50")
    == "24.0 24.0 51.0"
}

test "a crosswalk that has missed its walk waits for the next cycle" {
  fields = "calls=oak-walk walking=oak-walk"
  expect next_green("oak-walk", "phase=oak elapsed=6.9 {fields}:6.9") == "green"
  expect next_green("oak-walk", "phase=oak elapsed=7 {fields}:7") == "43.5 43.5 89.5"
  expect next_green("oak-walk", "phase=oak elapsed=7 walking=oak-walk:7") == "no call"
}

test "a resting phase repeats a walk that's called, once the last crossing is over" {
  fields = "phase=elm elapsed=100 calls=elm-walk"
  expect next_green("elm-walk", "{fields} walking=none") == "0.0 0.0 96.5"
  expect next_green("elm-walk", "{fields} walking=elm-walk:18") == "0.0 0.0 96.5"
  expect next_green("elm-walk", "{fields} walking=elm-walk:10") == "8.0 8.0 104.5"
}

// Here elm has a second crosswalk, which goes with its phase and takes 10 seconds to cross.
fn forecast_with_two_walks(fields: Str) -> Forecast {
  crosswalk = Crosswalk { walk: 4, clearance: 6 }
  plan = samples.with_changed_phase(samples.elm_oak(), "elm", elm => {
    elm.movements.push(Movement { name: "ash", service: :with_phase, crosswalk })
  })

  forecast(request.read_snapshot(plan, "phase=elm elapsed=100 {fields}".words().list()))
}

test "the walk that's most overdue is named, and the first in the plan wins a tie" {
  fields = "walking=ash:100 calls=ash,elm-walk pushed=ash:30,elm-walk"
  expect forecast_with_two_walks("{fields}:29.9") fails :walk("ash", 30)
  expect forecast_with_two_walks("{fields}:30") fails :walk("elm-walk", 30)
  expect forecast_with_two_walks("{fields}:30.1") fails :walk("elm-walk", 30.1)
}

test "a walk that goes with its phase is only due again if it's pushed" {
  expect forecast_with_two_walks("walking=ash:100") succeeds
  expect forecast_with_two_walks("walking=ash:100 calls=ash pushed=ash:95") fails :walk("ash", 90)
}

test "a call that came after the next phase was chosen waits for a whole cycle" {
  fields = "phase=elm interval=yellow elapsed=1 calls=elm-left,oak-north"
  expect next_green("elm-left", "{fields} next=turn") == "5.0 5.0 5.0"
  expect next_green("elm-left", "{fields} next=oak") == "39.5 42.0 85.5"
  expect next_green("oak-north", "{fields} next=oak") == "5.0 5.0 5.0"
}

test "the skipped phase that's named is the first to run, around the ring from the current one" {
  fields = "phase=turn interval=red elapsed=0 next=turn calls=elm-left"
  expect forecast_for(fields) fails :skipped("elm")
  expect forecast_for("{fields},oak-north") fails :skipped("oak")
}

test "a recall is named as skipped, even if an ordinary call was passed over first" {
  var plan = samples.without_patterns()
  ash = Movement { name: "ash-north", service: :on_call, crosswalk: none }
  plan.phases.push(Phase { ..samples.phase("turn"), name: "ash", movements: [ash] })
  fields = "phase=oak interval=red elapsed=0 next=turn calls=elm-left,ash-north"
  expect forecast(request.read_snapshot(plan, fields.words().list())) fails :skipped("elm")
}

test "a phase that holds the signal twice is blamed for both turns" {
  // The turns are likely to be elm for 5 seconds, oak for 23.5, and elm again for 21.
  expect blamed_phase(
    "elm-left",
    "phase=elm interval=yellow elapsed=1 calls=elm-left,oak-north:4 next=oak",
  ) == "elm"
}

// Here oak-walk gets its walk whenever oak runs, and elm-walk is on recall.
fn next_automatic_walk(crosswalk: Str, fields: Str) -> Text {
  plan = samples.with_service(samples.elm_recall(), "oak-walk", :with_phase)
  movements = forecast(request.read_snapshot(plan, fields.words().list())).movements
  movements.filter(((name, _)) => name == crosswalk)[0].1.brief()
}

test "a walk that needs no call begins with its green, and one on recall comes again" {
  expect next_automatic_walk("oak-walk", "phase=oak elapsed=6.9 walking=oak-walk:6.9") == "green"
  expect next_automatic_walk("elm-walk", "phase=oak elapsed=10 walking=oak-walk:10")
    == "19.5 19.5 19.5"
  expect next_automatic_walk("elm-walk", "phase=elm elapsed=10 walking=elm-walk:10")
    == "8.0 8.0 104.5"
}

test "a walk that goes with its phase is only promised if that phase will start again" {
  // These vehicles are being served, so their call won't bring oak back.
  expect next_automatic_walk("oak-walk", "phase=oak elapsed=10 walking=oak-walk:10 calls=oak-north")
    == "no call"
  expect next_automatic_walk("oak-walk", "phase=oak interval=red elapsed=2 calls=oak-north")
    == "24.0 24.0 67.0"
}
