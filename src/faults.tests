// The five faults, in README.md's order. The seconds are worked out by hand from plans.json.
import ./plan { Crosswalk, Movement, Phase, Plan }
import ./samples
import ./tester { late_call, late_interval, late_walk, line_for, reply_to, skipped }

// 1. An interval is overdue.

test "an interval that has outlasted the plan gets no forecast" {
  expect reply_to("phase=turn elapsed=12.1") == late_interval("turn green", "0.1")
  expect reply_to("phase=elm elapsed=600 walking=none calls=elm-left waited=75")
    == late_interval("elm green", "30.0")
  expect reply_to("phase=oak interval=yellow elapsed=4") == late_interval("oak yellow", "0.5")
  expect reply_to("phase=oak interval=red elapsed=60") == late_interval("oak red", "58.0")
}

// Here elm has a second crosswalk, whose 60 seconds outlast its maximum green of 45.
fn with_long_walk() -> Plan {
  crosswalk = Crosswalk { walk: 10, clearance: 50 }
  samples.with_changed_phase(samples.without_patterns(), "elm", elm => {
    elm.movements.push(Movement { name: "long", service: :on_call, crosswalk })
  })
}

test "a walk excuses a green from when it began, or from the other phase's call if that's earlier" {
  plan = with_long_walk()
  fields = "phase=elm elapsed=300 calls=oak-north"
  expect line_for("elm", "{fields} waited=50 walking=long:60", plan) == "green ends 0.0/0.0/0.0"
  expect reply_to("{fields} waited=50 walking=long:62", plan) == late_interval("elm green", "2.0")
  expect line_for("elm", "{fields} waited=60 walking=long:1", plan) == "green ends 59.0/59.0/59.0"
  expect reply_to("{fields} waited=63 walking=long:1", plan) == late_interval("elm green", "3.0")
}

test "only a crosswalk that has had a walk excuses a green" {
  plan = with_long_walk()
  fields = "phase=elm elapsed=300 calls=oak-north waited=50 walking=elm-walk:1"
  expect reply_to(fields, plan) == late_interval("elm green", "5.0")
  expect line_for("elm", "{fields},long:55", plan) == "green ends 17.0/17.0/17.0"
}

// 2. A call is overdue.

// With this red, the cycle is 110.5 seconds, and turn's clearance is 18.
test "the limit on a wait allows for a yellow and red that outlast every flashing clearance" {
  plan = samples.with_changed_phase(samples.without_patterns(), "turn", turn => {
    turn.red_clearance = 15
  })

  expect reply_to("phase=turn elapsed=1 waited=128.5", plan).starts_with("ok 1\n")
  expect reply_to("phase=turn elapsed=1 waited=128.6", plan) == late_call("0.1")
}

// 3. A walk is overdue.

// Here elm has a second crosswalk, which goes with its phase and takes 10 seconds to cross.
fn with_two_walks() -> Plan {
  crosswalk = Crosswalk { walk: 4, clearance: 6 }
  samples.with_changed_phase(samples.elm_oak(), "elm", elm => {
    elm.movements.push(Movement { name: "ash", service: :with_phase, crosswalk })
  })
}

test "the walk that's most overdue is named, and the first in the plan wins a tie" {
  plan = with_two_walks()
  fields = "phase=elm elapsed=100 walking=ash:100 calls=ash,elm-walk pushed=ash:30,elm-walk"
  expect reply_to("{fields}:29.9", plan) == late_walk("ash", "30.0")
  expect reply_to("{fields}:30", plan) == late_walk("elm-walk", "30.0")
  expect reply_to("{fields}:30.1", plan) == late_walk("elm-walk", "30.1")
}

test "a walk that goes with its phase is only due again if it's pushed" {
  plan = with_two_walks()
  fields = "phase=elm elapsed=100 walking=ash:100"
  expect reply_to(fields, plan).starts_with("ok 1\n")
  expect reply_to("{fields} calls=ash pushed=ash:95", plan) == late_walk("ash", "90.0")
}

// 4. A phase should not have been skipped.

test "the skipped phase that's named is the first to run, around the ring from the current one" {
  fields = "phase=turn interval=red elapsed=0 next=turn calls=elm-left"
  expect reply_to(fields) == skipped("elm")
  expect reply_to("{fields},oak-north") == skipped("oak")
}

test "a recall is named as skipped, even if an ordinary call was passed over first" {
  var plan = samples.without_patterns()
  ash = Movement { name: "ash-north", service: :on_call, crosswalk: none }
  plan.phases.push(Phase { ..samples.phase("turn"), name: "ash", movements: [ash] })
  fields = "phase=oak interval=red elapsed=0 next=turn calls=elm-left,ash-north"
  expect reply_to(fields, plan) == skipped("elm")
}
