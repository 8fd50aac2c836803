// Forecasts for a signal that's running a pattern. In am, elm yields at 0 and has cleared by 6. The
// force-offs are 16 for turn, and 44.5 for oak.
import ./plan { Pattern, Phase, Plan, Timing }
import ./samples
import ./tester { late_call, late_interval, line_for, out_of_step, reply_to }

test "a coordinated green ends at the yield point, and not at its maximum" {
  fields = "phase=elm elapsed=120 walking=none calls=oak-north waited=60"
  expect reply_to("pattern=am clock=70 {fields}") == """
    ok 1
    phase elm green ends earliest=30.0 likely=30.0 latest=30.0
    movement elm-east green
    movement elm-west green
    movement elm-walk no_call
    movement elm-left no_call
    movement oak-north waits earliest=36.0 likely=36.0 latest=50.0 because=elm
    movement oak-south waits earliest=36.0 likely=36.0 latest=50.0 because=elm
    movement oak-walk no_call

    """
  expect reply_to(fields) == late_interval("elm green", "15.0")
}

test "a side street waits for the next yield point, which may be now" {
  fields = "pattern=am phase=elm elapsed=170 walking=none calls=oak-north"
  expect line_for("oak-north", "{fields} clock=20 waited=19.9")
    == "waits 86.0/86.0/100.0 because=elm"
  expect line_for("elm", "{fields} clock=0 waited=99.9") == "green ends 0.0/0.0/0.0"
  expect line_for("oak-north", "{fields} clock=0 waited=99.9") == "waits 6.0/6.0/20.0 because=elm"
}

test "no queue extends a coordinated green" {
  fields = "pattern=am clock=99 phase=elm elapsed=20 walking=none calls=elm-east:9,oak-north"
  expect line_for("elm", fields) == "green ends 1.0/1.0/1.0"
}

test "a green ends at its force-off, and unused time goes to the next phase" {
  fields = "pattern=am phase=turn calls=elm-left:5,oak-north:9"
  expect line_for("turn", "{fields} clock=12 elapsed=6") == "green ends 0.0/4.0/4.0"
  expect line_for("oak-north", "{fields} clock=12 elapsed=6") == "waits 4.0/8.0/8.0 because=turn"
  expect line_for("elm-east", "{fields} clock=12 elapsed=6") == "waits 17.5/33.5/37.5 because=oak"
  expect line_for("turn", "{fields} clock=16 elapsed=10") == "green ends 0.0/0.0/0.0"
}

test "a call that has missed its turn waits for the next cycle" {
  fields = "pattern=am clock=10 phase=oak elapsed=4 walking=none calls=elm-left"
  expect line_for("elm-east", fields) == "waits 9.5/9.5/21.5 because=oak"
  expect line_for("elm-left", fields) == "waits 96.0/96.0/96.0 because=elm"

  passed_over =
    "pattern=am clock=1 phase=elm interval=yellow elapsed=1 calls=elm-left,oak-north next=oak"
  expect line_for("elm-east", passed_over) == "waits 18.5/21.0/34.5 because=oak"
  expect line_for("elm-left", passed_over) == "waits 105.0/105.0/105.0 because=elm"
}

test "a phase in the next cycle is held to that cycle's force-off" {
  fields = "pattern=am clock=20 phase=oak interval=yellow elapsed=0 calls=elm-left:9,oak-north"
  expect line_for("oak-north", fields) == "waits 95.0/100.0/100.0 because=elm"
}

test "a coordinated green that returns as soon as it can lasts until the clock next reads 0" {
  var plan = samples.elm_oak()
  for edit phase in plan.phases { phase = Phase { ..phase, yellow: 0, red_clearance: 0 } }
  fields = "pattern=am phase=oak interval=red elapsed=0 calls=elm-left"
  expect reply_to("{fields} clock=0", plan) == out_of_step("oak")
  expect line_for("elm-left", "{fields} clock=8", plan) == "waits 92.0/92.0/92.0 because=elm"
}

// A crossing of elm-walk takes 18 seconds, and elm is away for 49.5 at most.
test "a resting green puts off a walk that wouldn't be over by the yield point" {
  fields = "pattern=am phase=elm elapsed=300 walking=none calls=elm-walk"
  expect line_for("elm-walk", "{fields} clock=82") == "waits 0.0/0.0/67.5 because=elm"
  expect line_for("elm-walk", "{fields} clock=82.1") == "waits 18.0/18.0/167.4 because=elm"
  expect line_for("elm-walk", "{fields} clock=0") == "waits 0.1/0.1/149.5 because=elm"
  expect line_for("elm-walk", "{fields} clock=90 pushed=elm-walk:5")
    == "waits 10.1/10.1/159.5 because=elm"
  expect line_for("elm-walk", "{fields} clock=0.1 pushed=elm-walk:10")
    == "waits 0.0/0.0/149.4 because=elm"
}

test "whether a walk is put off depends on when its last crossing is over" {
  fields = "pattern=am clock=75 phase=elm elapsed=300 calls=elm-walk walking=elm-walk"
  expect line_for("elm-walk", "{fields}:11") == "waits 7.0/7.0/74.5 because=elm"
  expect line_for("elm-walk", "{fields}:10.9") == "waits 25.1/25.1/174.5 because=elm"
}

// A second pattern, pm, coordinates oak, which has cleared by 5.5. Elm's force-off is 29.5, and
// turn's is 41.5.
fn with_pm() -> Plan {
  var plan = samples.with_service(samples.elm_oak(), "oak-north", :recall)
  splits: Map<Text, Timing> = Map.of_pairs([("elm", 30), ("turn", 10), ("oak", 40)])
  plan.patterns.push(Pattern { name: "pm", cycle: 80, coordinated: "oak", splits })
  plan
}

test "a plan's second pattern has its own cycle, coordinated phase and limit on a wait" {
  plan = with_pm()
  fields = "pattern=pm clock=70 phase=oak elapsed=30 walking=none calls=elm-left:3"
  expect line_for("oak", fields, plan) == "green ends 10.0/10.0/10.0"
  expect line_for("elm-left", fields, plan) == "waits 36.5/36.5/45.5 because=elm"
  expect line_for("elm-left", "{fields} stuck=elm-east", plan) == "waits 45.5/45.5/45.5 because=elm"
  expect reply_to("{fields} waited=177.1", plan) == late_call("0.1")
}

test "a plan's second pattern has its own soonest starts, force-offs and clock" {
  plan = with_pm()
  fields = "pattern=pm phase=turn elapsed=0"
  expect reply_to("{fields} clock={each("26.5", "36.5")}", plan).starts_with("ok 1\n")
  expect reply_to("{fields} clock={each("26.4", "36.6")}", plan) == out_of_step("turn", "pm")
  expect reply_to("{fields} clock=80", plan).starts_with("error 1 clock= must be")
}
