// Forecasts and faults for a request that has `stuck=`.
import ./samples
import ./tester { late_call, late_interval, line_for, reply_to, skipped }

test "a green rests while no other phase has a call, and a stuck detector is such a call" {
  fields = "phase=elm elapsed=60 walking=none"
  expect line_for("elm", fields) == "green rests"
  expect reply_to("{fields} stuck={each("elm-east", "none")}") == reply_to(fields)
  expect reply_to("{fields} stuck=oak-north") == late_interval("elm green", "15.0")
}

test "a phase with a stuck detector may be chosen next, and can't be passed over" {
  fields = "phase=elm interval=yellow elapsed=1 stuck=elm-left,oak-south"
  expect line_for("elm-left", "{fields} next=turn") == "waits 5.0/5.0/5.0 because=elm"
  expect line_for("oak-north", "{fields} next=turn") == "no_call"
  expect reply_to("{fields} next=oak") == skipped("turn")
}

test "a stuck detector's call can wait too long, or show that a yield point was passed" {
  expect reply_to("phase=elm elapsed=1 walking=none stuck=elm-left waited=200") == late_call("86.5")
  expect reply_to("pattern=am clock=20 phase=elm elapsed=170 walking=none stuck=elm-left")
    == late_interval("elm green", "120.0")
}

test "a stuck detector brings its phase back, for the movements that go with it" {
  expect line_for("oak-south", "phase=elm elapsed=10 walking=none stuck=oak-north")
    == "waits 11.0/11.0/57.0 because=elm"

  // This walk is over, and its phase is still green.
  plan = samples.oak_with_phase()
  fields = "phase=oak elapsed=10 walking=oak-walk:10"
  expect line_for("oak-walk", fields, plan) == "no_call"
  expect line_for("oak-walk", "{fields} stuck=oak-north", plan).starts_with("waits ")
}

test "a phase with a stuck detector comes up, and takes its maximum green" {
  expect reply_to("phase=elm elapsed=10 walking=none calls=oak-north stuck=elm-left") == """
    ok 1
    phase elm green ends earliest=5.0 likely=5.0 latest=35.0
    movement elm-east green
    movement elm-west green
    movement elm-walk no_call
    movement elm-left waits earliest=11.0 likely=11.0 latest=41.0 because=elm
    movement oak-north waits earliest=27.0 likely=27.0 latest=57.0 because=turn
    movement oak-south waits earliest=27.0 likely=27.0 latest=57.0 because=turn
    movement oak-walk no_call

    """

  fields = "phase=turn stuck=elm-left interval=red elapsed=0.5"
  expect line_for("elm-left", fields) == "waits 21.5/21.5/81.0 because=elm"
}

test "a stuck detector holds the current green until its maximum, and no longer" {
  fields = "phase=turn stuck=elm-left"
  expect line_for("turn", "{fields} elapsed=3") == "green ends 9.0/9.0/9.0"
  expect line_for("elm-east", "{fields} elapsed=3") == "waits 13.0/13.0/42.5 because=turn"
  expect reply_to("{fields} elapsed=3 calls={each("elm-left", "elm-left:9999")}")
    == reply_to("{fields} elapsed=3")
  expect line_for("turn", "{fields} elapsed=12") == "green ends 0.0/0.0/0.0"
  expect reply_to("{fields} elapsed=12.1") == late_interval("turn green", "0.1")
}

test "a stuck green's maximum counts from another phase's call, which may be older than it's said" {
  fields = "phase=elm walking=none calls=oak-north stuck=elm-east"
  expect line_for("elm", "{fields} elapsed=20 waited=20") == "green ends 25.0/25.0/25.0"
  expect line_for("oak-north", "{fields} elapsed=20 waited=20")
    == "waits 31.0/31.0/47.0 because=elm"

  expect line_for("elm", "{fields} elapsed=20 waited=5") == "green ends 25.0/40.0/40.0"
  expect line_for("elm", "{fields} elapsed=20") == "green ends 25.0/45.0/45.0"
  expect line_for("elm", "{fields} elapsed=600 waited=5") == "green ends 0.0/40.0/40.0"
}

test "each phase with a stuck detector adds its maximum to a wait" {
  fields = "phase=elm interval=yellow elapsed=1 stuck=elm-left,oak-south next=turn"
  expect line_for("oak-south", fields) == "waits 21.0/21.0/21.0 because=turn"
  expect line_for("elm-east", fields) == "waits 46.5/46.5/50.5 because=oak"
}

// Oak's crossing takes 24 seconds, and its maximum green is 20.
test "a crossing still outlasts a stuck detector's maximum" {
  fields = "stuck=oak-north"
  expect line_for("oak", "{fields} phase=oak elapsed=4 walking=oak-walk:4")
    == "green ends 20.0/20.0/20.0"
  expect line_for("elm-east", "{fields} phase=turn interval=red elapsed=1 calls=oak-walk")
    == "waits 29.5/29.5/29.5 because=oak"
}

test "under a pattern, a stuck detector holds a green until its maximum or its force-off" {
  oak = "pattern=am phase=oak elapsed=4 walking=none stuck=oak-north"
  expect line_for("oak", "{oak} clock=10") == "green ends 16.0/16.0/16.0"
  expect line_for("elm-east", "{oak} clock=10") == "waits 21.5/21.5/21.5 because=oak"
  expect line_for("oak", "{oak} clock=40") == "green ends 4.5/4.5/4.5"

  // Turn's force-off leaves it 10 seconds of its 12.
  fields = "pattern=am clock=6 phase=elm interval=red elapsed=2 calls=oak-north stuck=elm-left"
  expect line_for("oak-north", fields) == "waits 14.0/14.0/14.0 because=turn"
}

test "no stuck detector extends a coordinated green" {
  fields = "pattern=am clock=99 phase=elm elapsed=20 walking=none calls=oak-north"
  expect reply_to("{fields} stuck=elm-east") == reply_to(fields)
}
