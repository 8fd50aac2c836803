// The five faults, in README.md's order. The seconds are worked out by hand from plans.json.
import ./plan { Crosswalk, Movement, Phase, Plan }
import ./samples
import ./tester { late_call, late_interval, late_walk, line_for, out_of_step, reply_to, skipped }

// 1. An interval is overdue.

test "an interval that has outlasted the plan gets no forecast" {
  expect reply_to("phase=turn elapsed=12.1") == late_interval("turn green", "0.1")
  expect reply_to("phase=elm elapsed=600 walking=none calls=elm-left waited=75")
    == late_interval("elm green", "30.0")
  expect reply_to("phase=oak interval=yellow elapsed=4") == late_interval("oak yellow", "0.5")
  expect reply_to("phase=oak interval=red elapsed=60") == late_interval("oak red", "58.0")
}

// Elm is on recall, so oak's maximum counts from the start of its green. Its crossing takes 24.
test "one walk after another doesn't excuse a green while another phase waits" {
  expect reply_to("phase=oak elapsed=300 walking=oak-walk:1") == late_interval("oak green", "276.0")
  expect reply_to("phase=oak elapsed=24.1 walking=oak-walk:1") == late_interval("oak green", "0.1")
  expect reply_to("phase=elm elapsed=300 walking=elm-walk:10 calls=oak-north waited=100")
    == late_interval("elm green", "55.0")
}

test "a green that isn't overdue waits for the whole of a crossing, however late it began" {
  expect line_for("oak", "phase=oak elapsed=24 walking=oak-walk:1") == "green ends 23.0/23.0/23.0"
  expect line_for("elm", "phase=elm elapsed=300 walking=elm-walk:10 calls=oak-north waited=4")
    == "green ends 8.0/8.0/41.0"
}

// Here elm has a second crosswalk, whose 60 seconds outlast its maximum green of 45.
fn with_long_walk() -> Plan {
  crosswalk = Crosswalk { walk: 10, clearance: 50 }
  samples.with_changed_phase(samples.without_patterns(), "elm", elm => {
    elm.movements.push(Movement { name: "long", service: :on_call, crosswalk })
  })
}

test "a walk excuses a green from when it began, or from the other phase's call if that's earlier" {
  plan = with_long_walk()
  fields = "phase=elm elapsed=300 calls=oak-north"
  expect line_for("elm", "{fields} waited=50 walking=long:60", plan) == "green ends 0.0/0.0/0.0"
  expect reply_to("{fields} waited=50 walking=long:62", plan) == late_interval("elm green", "2.0")
  expect line_for("elm", "{fields} waited=60 walking=long:1", plan) == "green ends 59.0/59.0/59.0"
  expect reply_to("{fields} waited=63 walking=long:1", plan) == late_interval("elm green", "3.0")
}

test "only a crosswalk that has had a walk excuses a green" {
  plan = with_long_walk()
  fields = "phase=elm elapsed=300 calls=oak-north waited=50 walking=elm-walk:1"
  expect reply_to(fields, plan) == late_interval("elm green", "5.0")
  expect line_for("elm", "{fields},long:55", plan) == "green ends 17.0/17.0/17.0"
}

test "a coordinated green is overdue from the first yield point that it passed during a call" {
  fields = "pattern=am phase=elm elapsed=170 walking=none calls=oak-north"
  expect reply_to("{fields} clock=20 waited=19.9").starts_with("ok 1\n")
  expect reply_to("{fields} clock=20 waited=20") == late_interval("elm green", "20.0")
  expect reply_to("{fields} clock=20 waited=125") == late_interval("elm green", "120.0")
  expect reply_to("{fields} clock=0 waited=99.9").starts_with("ok 1\n")
  expect reply_to("{fields} clock=0 waited=100") == late_interval("elm green", "100.0")
}

test "only a yield point within this green counts, and no crossing excuses passing it" {
  fields = "pattern=am phase=elm clock=60 calls=elm-left waited=150"
  expect reply_to("{fields} elapsed=59.9 walking=none").starts_with("ok 1\n")
  expect reply_to("{fields} elapsed=60 walking=none") == late_interval("elm green", "60.0")
  expect reply_to(
    "pattern=am phase=elm clock=1 elapsed=60 walking=elm-walk:5 calls=elm-left waited=2"
  ) == late_interval("elm green", "1.0")
}

test "another phase's recall shows that a coordinated green is overdue, without `waited=`" {
  fields = "pattern=am clock=20 phase=elm elapsed=170 walking=none"
  expect reply_to(fields, samples.turn_recall()) == late_interval("elm green", "120.0")
}

// 2. A call is overdue.

// The limit for elm-oak is its longest cycle, 96.5 seconds, and oak-walk's clearance of 17.
test "a call that has waited past the plan's limit is reported, with the excess" {
  fields = "phase=elm elapsed=10 walking=none calls=oak-north"
  expect reply_to("{fields} waited=600") == late_call("486.5")
  expect reply_to("{fields} waited=113.6") == late_call("0.1")
  expect line_for("oak-north", "{fields} waited=113.5") == "waits 11.0/11.0/57.0 because=elm"
}

test "a phase on recall can wait too long, in any interval" {
  interval = each("green", "yellow", "red")
  expect reply_to("phase=turn interval={interval} elapsed=1 waited=200") == late_call("86.5")
}

test "no wait is too long unless another phase has a call" {
  expect line_for("elm", "phase=elm elapsed=900 walking=none waited=600") == "green rests"
  expect line_for("elm", "phase=elm interval=yellow elapsed=1 calls=elm-walk waited=600")
    == "yellow ends 3.0/3.0/3.0"
}

// With this red, the cycle is 110.5 seconds, and turn's clearance is 18.
test "the limit on a wait allows for a yellow and red that outlast every flashing clearance" {
  plan = samples.with_changed_phase(samples.without_patterns(), "turn", turn => {
    turn.red_clearance = 15
  })

  expect reply_to("phase=turn elapsed=1 waited=128.5", plan).starts_with("ok 1\n")
  expect reply_to("phase=turn elapsed=1 waited=128.6", plan) == late_call("0.1")
}

test "under a pattern, a call may wait for two cycles and the longest clearance" {
  fields = "pattern=am clock=10 phase=oak elapsed=4 walking=none calls=elm-left"
  expect reply_to("{fields} waited=217") == reply_to(fields)
  expect reply_to("{fields} waited=217.1") == late_call("0.1")
}

// 3. A walk is overdue.

const walk_is_due = "waits 0.0/0.0/96.5 because=elm"

// A crossing of elm-walk takes 18 seconds.
test "in a resting green, a walk on recall is overdue once its last crossing is over" {
  plan = samples.elm_recall()
  fields = "phase=elm elapsed=900 walking=elm-walk"
  expect reply_to("{fields}:600", plan) == late_walk("elm-walk", "582.0")
  expect reply_to("{fields}:900", plan) == late_walk("elm-walk", "882.0")
  expect reply_to("{fields}:18.1", plan) == late_walk("elm-walk", "0.1")
  expect line_for("elm-walk", "{fields}:18", plan) == walk_is_due

  // It was due without a push, so a recent one is no excuse.
  expect reply_to("{fields}:600 calls=elm-walk pushed=elm-walk:5", plan)
    == late_walk("elm-walk", "582.0")
}

test "a first walk is overdue from the push, or from the start of the green if that's later" {
  fields = "phase=elm walking=none calls=elm-walk pushed=elm-walk:100"
  expect reply_to("{fields} elapsed=900") == late_walk("elm-walk", "100.0")
  expect reply_to("{fields} elapsed=40") == late_walk("elm-walk", "40.0")
  expect line_for("elm-walk", "{fields} elapsed=0") == walk_is_due
}

test "a push isn't taken to have waited unless `pushed=` says so" {
  field = each("pushed=elm-walk:0", "pushed=none", "waited=600")
  fields = "phase=elm elapsed=900 walking=none calls=elm-walk {field}"
  expect line_for("elm-walk", fields) == walk_is_due
}

test "another walk is overdue from the push, or from the end of the last crossing if that's later" {
  fields = "phase=elm elapsed=900 calls=elm-walk"
  expect reply_to("{fields} walking=elm-walk:30 pushed=elm-walk:20")
    == late_walk("elm-walk", "12.0")
  expect reply_to("{fields} walking=elm-walk:30 pushed=elm-walk:5") == late_walk("elm-walk", "5.0")
  expect line_for("elm-walk", "{fields} walking=elm-walk:15 pushed=elm-walk:5")
    == "waits 3.0/3.0/99.5 because=elm"
}

test "a push that's within the limit is only overdue if its phase rests" {
  fields = "phase=elm elapsed=20 calls=elm-walk,oak-north waited=5 pushed=elm-walk:15"
  (plan, walks) = each((samples.elm_oak(), "none"), (samples.elm_recall(), "elm-walk:20"))
  expect line_for("elm-walk", "{fields} walking={walks}", plan)
    == "waits 19.5/22.0/91.5 because=oak"
  expect reply_to("phase=elm interval=yellow elapsed=1 calls=elm-walk pushed=elm-walk:113.5")
    .starts_with("ok 1\n")
}

test "a pedestrian who has waited past the plan's limit is reported, with the excess" {
  fields = "phase=oak elapsed=4 walking=none calls=oak-walk"
  expect reply_to("{fields} pushed=oak-walk:900") == late_walk("oak-walk", "786.5")
  expect reply_to("{fields} pushed=oak-walk:113.6") == late_walk("oak-walk", "0.1")
  expect reply_to("{fields} pushed=oak-walk:113.5") == reply_to(fields)

  coordinated = "{fields} pattern=am clock=20"
  expect reply_to("{coordinated} pushed=oak-walk:220") == late_walk("oak-walk", "3.0")
  expect reply_to("{coordinated} pushed=oak-walk:217") == reply_to(coordinated)
  expect reply_to(each(fields, coordinated)).starts_with("ok 1\n")
}

test "a pedestrian can wait too long in any interval, whatever the crosswalk's service" {
  interval = "interval={each("yellow", "red")} elapsed={each(0, 1)}"
  fields = "phase=elm {interval} calls=elm-walk pushed=elm-walk:600"
  plan = each(samples.elm_oak(), samples.elm_recall())
  expect reply_to(fields, plan) == late_walk("elm-walk", "486.5")
}

test "a walk that's overdue in two ways gets the larger figure" {
  fields = "phase=elm pushed=elm-walk:600 walking=none calls=elm-walk"
  expect reply_to("{fields} elapsed=900") == late_walk("elm-walk", "600.0")
  expect reply_to("{fields} elapsed={each(0, 5, 40)}") == late_walk("elm-walk", "486.5")
}

test "a pedestrian's wait only counts from when the crosswalk last showed walk in this green" {
  fields = "phase=elm pushed=elm-walk:600 elapsed=900 calls=elm-walk,oak-north waited=1"
  expect reply_to("{fields} walking=none") == late_walk("elm-walk", "486.5")
  expect reply_to("{fields} walking=elm-walk:200") == late_walk("elm-walk", "79.5")
  expect reply_to("{fields} walking=elm-walk:800") == late_walk("elm-walk", "486.5")
  expect reply_to("{fields} walking=elm-walk:{each("120.5", "3")}").starts_with("ok 1\n")
}

test "a walk in this green excuses a long push, but none does once the green has ended" {
  fields = "phase=elm calls=elm-walk,oak-north pushed=elm-walk:114"
  expect reply_to("{fields} elapsed=50 waited=1 walking=elm-walk:30").starts_with("ok 1\n")
  expect reply_to("{fields} interval=yellow elapsed=1") == late_walk("elm-walk", "0.5")
}

test "a walk that goes with its phase, and hasn't begun, is overdue from the start of the green" {
  plan = samples.oak_with_phase()
  fields = "phase=oak walking=none"
  expect reply_to("{fields} elapsed=3 {each("", "pattern=am clock=9")}", plan)
    == late_walk("oak-walk", "3.0")
  expect reply_to("{fields} elapsed=0.1", plan) == late_walk("oak-walk", "0.1")
}

test "a walk on recall that hasn't begun is overdue from the start of any green, resting or not" {
  fields = "phase=elm elapsed=900 walking=none calls={each("none", "oak-north")}"
  expect reply_to(fields, samples.elm_recall()) == late_walk("elm-walk", "900.0")
}

test "a walk that never came excuses no long green, and hides no long wait" {
  plan = samples.oak_with_phase()
  fields = "phase=oak walking=none"
  expect reply_to("{fields} elapsed=23", plan) == late_interval("oak green", "3.0")

  pushed = "{fields} elapsed=3 calls=oak-walk pushed=oak-walk"
  expect reply_to("{pushed}:120", plan) == late_walk("oak-walk", "6.5")
  expect reply_to("{pushed}:{each(1, 115)}", plan) == late_walk("oak-walk", "3.0")
}

test "no walk is missed if it's listed, if its green is just beginning, or in a clearance" {
  plan = samples.oak_with_phase()
  beginning = "phase=oak elapsed=0 walking=none"
  expect line_for("oak-walk", beginning, plan) == "green"
  expect line_for("oak-walk", "{beginning} calls=oak-walk pushed=oak-walk:900", plan) == "green"
  expect line_for("oak", beginning, plan) == "green ends 24.0/24.0/24.0"
  expect line_for("oak-walk", "phase=oak elapsed=3 walking=oak-walk:3", plan) == "green"
  expect line_for("oak", "phase=oak elapsed=23 walking=oak-walk:23", plan)
    == "green ends 1.0/1.0/1.0"
  expect line_for("oak", "phase=oak interval=yellow elapsed=1", plan) == "yellow ends 2.5/2.5/2.5"
}

// Here elm has a second crosswalk, which goes with its phase and takes 10 seconds to cross.
fn with_two_walks() -> Plan {
  crosswalk = Crosswalk { walk: 4, clearance: 6 }
  samples.with_changed_phase(samples.elm_oak(), "elm", elm => {
    elm.movements.push(Movement { name: "ash", service: :with_phase, crosswalk })
  })
}

test "the walk that's most overdue is named, and the first in the plan wins a tie" {
  plan = with_two_walks()
  fields = "phase=elm elapsed=100 walking=ash:100 calls=ash,elm-walk pushed=ash:30,elm-walk"
  expect reply_to("{fields}:29.9", plan) == late_walk("ash", "30.0")
  expect reply_to("{fields}:30", plan) == late_walk("elm-walk", "30.0")
  expect reply_to("{fields}:30.1", plan) == late_walk("elm-walk", "30.1")
}

test "a walk that goes with its phase is only due again if it's pushed" {
  plan = with_two_walks()
  fields = "phase=elm elapsed=100 walking=ash:100"
  expect reply_to(fields, plan).starts_with("ok 1\n")
  expect reply_to("{fields} calls=ash pushed=ash:95", plan) == late_walk("ash", "90.0")
}

test "a walk that a pattern puts off is only overdue from when the clock reads 0.1" {
  pushed = "pattern=am phase=elm elapsed=300 walking=none calls=elm-walk pushed=elm-walk"
  expect reply_to("{pushed}:8 clock=90") == late_walk("elm-walk", "8.0")
  expect reply_to("{pushed}:10 clock=3") == late_walk("elm-walk", "2.9")
  expect reply_to("{pushed}:210 clock=3") == late_walk("elm-walk", "202.9")

  walked = "pattern=am clock=3 phase=elm elapsed=300 walking=elm-walk"
  expect reply_to("{walked}:25", samples.elm_recall()) == late_walk("elm-walk", "2.9")
  expect reply_to("{walked}:39", samples.elm_recall()) == late_walk("elm-walk", "21.0")
}

// 4. A phase should not have been skipped.

test "a choice of next phase can't pass over one that's on recall" {
  expect reply_to("phase=oak interval=yellow elapsed=1 calls=elm-left next=turn") == skipped("elm")
}

test "the current phase can't be chosen again while another has a call" {
  fields = "phase=elm interval=red elapsed=1 next=elm"
  expect reply_to("{fields} calls=oak-north") == skipped("oak")
  expect reply_to("{fields} calls=oak-north,elm-left") == skipped("turn")
  expect line_for("elm-east", "{fields} calls=none") == "waits 1.0/1.0/1.0 because=elm"
}

test "a call that's passed over is no fault, since it may have come after the choice" {
  fields = "phase=elm interval=yellow elapsed=1 calls=elm-left,oak-north next=oak"
  expect line_for("elm-left", fields) == "waits 39.5/42.0/85.5 because=elm"
}

test "the skipped phase that's named is the first to run, around the ring from the current one" {
  fields = "phase=turn interval=red elapsed=0 next=turn calls=elm-left"
  expect reply_to(fields) == skipped("elm")
  expect reply_to("{fields},oak-north") == skipped("oak")
}

test "a recall is named as skipped, even if an ordinary call was passed over first" {
  var plan = samples.without_patterns()
  ash = Movement { name: "ash-north", service: :on_call, crosswalk: none }
  plan.phases.push(Phase { ..samples.phase("turn"), name: "ash", movements: [ash] })
  fields = "phase=oak interval=red elapsed=0 next=turn calls=elm-left,ash-north"
  expect reply_to(fields, plan) == skipped("elm")
}

// 5. A phase is out of step. In am, elm yields at 0 and has cleared by 6. The force-offs are 16 for
// turn, and 44.5 for oak.

test "the coordinated phase is out of step unless its green can end at the yield point, or did" {
  fields = each(
    "clock=30 interval=yellow elapsed=1",
    "clock=0 interval=yellow elapsed=0.1",
    "clock=5.1 interval=red elapsed=1",
    "clock=90 elapsed=40 walking=elm-walk:5",
    "clock=0 elapsed=40 walking=elm-walk:17.9",
    "clock=90 elapsed=4.9 walking=none",
  )

  expect reply_to("pattern=am phase=elm {fields}") == out_of_step("elm")
}

test "another phase is out of step if it began too soon, or can't keep to its force-off" {
  fields = each(
    "clock=9 elapsed=4 walking=none",
    "clock=0 interval=red elapsed=1",
    "clock=25 elapsed=2 walking=oak-walk:2",
    "clock=38 elapsed=1.4 walking=none",
    "clock=46 interval=yellow elapsed=1",
    "clock=49.1 interval=red elapsed=1",
  )

  expect reply_to("pattern=am phase=oak {fields}") == out_of_step("oak")
  expect reply_to("pattern=am phase=turn calls=elm-left:5,oak-north:9 clock=16.1 elapsed=10.1")
    == out_of_step("turn")
}

test "a signal that only just keeps to its pattern is in step" {
  fields = each(
    "clock=90 phase=elm elapsed=5 walking=none",
    "clock=0 phase=elm elapsed=40 walking=elm-walk:18",
    "clock=0 phase=elm interval=yellow elapsed=0",
    "clock=6 phase=elm interval=red elapsed=2",
    "clock=25 phase=oak elapsed=2 walking=none",
    "clock=38 phase=oak elapsed=1.5 walking=none",
    "clock=45.5 phase=oak interval=yellow elapsed=1",
    "clock=49 phase=oak interval=red elapsed=1",
  )

  expect reply_to("pattern=am {fields}").starts_with("ok 1\n")
}

test "another phase is out of step if the clock shows that its green was cut short" {
  yellow = "phase=turn interval=yellow elapsed=0"
  expect reply_to("pattern=am {yellow} clock={each("7", "10.9")}") == out_of_step("turn")
  expect reply_to("pattern=am {yellow} clock=11").starts_with("ok 1\n")

  red = "phase=oak interval=red elapsed=1"
  expect reply_to("pattern=am {red} clock={each("7", "18.4")}") == out_of_step("oak")
  expect reply_to("pattern=am {red} clock=18.5").starts_with("ok 1\n")
}

// Turn takes 9 seconds at least, so oak can't begin before 15.
test "another phase is out of step if it left no time for one that's on recall or stuck" {
  (plan, stuck) = each((samples.elm_oak(), "stuck=elm-left"), (samples.turn_recall(), ""))
  (interval, too_soon, in_time) = each(
    ("elapsed=4 walking=none", "10", "19"),
    ("elapsed=4 walking=none", "18.9", "19"),
    ("interval=yellow elapsed=0", "22.9", "23"),
  )

  fields = "pattern=am phase=oak {interval} {stuck}"
  expect reply_to("{fields} clock={too_soon}", plan) == out_of_step("oak")
  expect reply_to("{fields} clock={in_time}", plan).starts_with("ok 1\n")
}

// Here oak runs between elm and turn, and takes 13.5 seconds, leaving its crossing aside.
test "a soonest start counts around the ring, and only a recalled crosswalk's minimum green" {
  var plan = samples.with_service(samples.elm_oak(), "oak-walk", :recall)
  plan.phases.reverse()
  fields = "pattern=am phase=turn elapsed=0"
  expect reply_to("{fields} clock=19.4", plan) == out_of_step("turn")
  expect reply_to("{fields} clock=19.5", plan).starts_with("ok 1\n")
}

test "no ordinary call, crossing or later phase puts off a phase's soonest start" {
  fields = each(
    "phase=oak elapsed=4 walking=none calls=elm-left clock=10",
    "phase=oak interval=yellow elapsed=0 calls=oak-walk clock=14",
    "phase=turn elapsed=0 stuck=elm-east,elm-left,oak-north clock=6",
  )

  expect reply_to("pattern=am {fields}").starts_with("ok 1\n")
}

// If several faults apply, a report gets the first.

test "an overdue interval is reported ahead of an overdue call" {
  expect reply_to("phase=elm elapsed=100 walking=none calls=oak-north waited=600")
    == late_interval("elm green", "55.0")
  expect reply_to("phase=turn interval=yellow elapsed=4 waited=600")
    == late_interval("turn yellow", "1.0")
}

test "a pedestrian's long wait is reported after an overdue call, and ahead of a skipped phase" {
  fields = "phase=oak interval=red elapsed=1 calls=oak-walk,elm-left pushed=oak-walk:120"
  expect reply_to("{fields} {each("", "next=turn")}") == late_walk("oak-walk", "6.5")
  expect reply_to("{fields} waited=130") == late_call("16.5")
}

test "an overdue interval or call is reported ahead of a skipped phase" {
  fields = "phase=oak interval=yellow calls=elm-left next=turn"
  expect reply_to("{fields} elapsed=5") == late_interval("oak yellow", "1.5")
  expect reply_to("{fields} elapsed=1 waited=200") == late_call("86.5")
}

test "any other fault is reported ahead of being out of step" {
  expect reply_to("pattern=am phase=turn calls=elm-left:5,oak-north:9 clock=20 elapsed=14")
    == late_interval("turn green", "2.0")

  fields = "pattern=am clock={each("45.5", "46")} phase=oak interval=yellow elapsed=1"
  expect reply_to("{fields} calls=elm-left next=turn") == skipped("elm")
}
