// Forecasts for a signal that has no pattern and no stuck detector. The times here are worked out
// by hand from the plan for elm-oak, in plans.json.
import ./samples
import ./tester { late_interval, line_for }

test "a green rests until another phase has a call" {
  expect line_for("elm", "phase=elm elapsed=3 walking=none") == "green rests"
  expect line_for("elm", "phase=elm elapsed=86400 walking=none calls=elm-east:4") == "green rests"
}

test "a green runs for at least the rest of its minimum" {
  expect line_for("turn", "phase=turn elapsed=0") == "green ends 5.0/5.0/12.0"
  expect line_for("turn", "phase=turn elapsed=4.9") == "green ends 0.1/0.1/7.1"
  expect line_for("turn", "phase=turn elapsed=12") == "green ends 0.0/0.0/0.0"
}

test "the longest queue is likely to extend a green, up to its maximum" {
  expect line_for("turn", "phase=turn elapsed=1 calls=elm-left:2") == "green ends 4.0/8.0/11.0"
  expect line_for("turn", "phase=turn elapsed=7 calls=elm-left:2") == "green ends 0.0/4.0/5.0"
  expect line_for("turn", "phase=turn elapsed=1 calls=elm-left:9999") == "green ends 4.0/11.0/11.0"
  expect line_for("elm", "phase=elm elapsed=20 walking=none calls=elm-east:2,elm-west:3,elm-left:9")
    == "green ends 0.0/6.0/45.0"
}

test "the maximum counts from the first call for another phase" {
  expect line_for("elm", "phase=elm elapsed=600 walking=none calls=elm-left")
    == "green ends 0.0/0.0/45.0"
  expect line_for("elm", "phase=elm elapsed=600 walking=none calls=elm-left waited=40")
    == "green ends 0.0/0.0/5.0"
  expect line_for("elm", "phase=elm elapsed=10 walking=none calls=elm-left waited=40")
    == "green ends 5.0/5.0/35.0"
}

test "a yellow or a red clearance ends at a fixed time" {
  expect line_for("oak", "phase=oak interval=yellow elapsed=1") == "yellow ends 2.5/2.5/2.5"
  expect line_for("oak", "phase=oak interval=red elapsed=2") == "red ends 0.0/0.0/0.0"
}

test "the next phase starts once the current one has cleared" {
  expect line_for("elm-left", "phase=elm elapsed=10 walking=none calls=elm-left")
    == "waits 11.0/11.0/51.0 because=elm"
  expect line_for("elm-left", "phase=elm interval=yellow elapsed=1 calls=elm-left")
    == "waits 5.0/5.0/5.0 because=elm"
  expect line_for("elm-left", "phase=elm interval=red elapsed=2 calls=elm-left")
    == "waits 0.0/0.0/0.0 because=elm"
}

test "a phase with no call is skipped, except at the latest" {
  expect line_for("oak-north", "phase=elm interval=red elapsed=0 calls=oak-north")
    == "waits 2.0/2.0/18.0 because=elm"
}

test "a called phase takes its minimum, is likely to serve its queue, and may reach its maximum" {
  fields = "phase=elm interval=red elapsed=0 calls=oak-north,elm-left"
  expect line_for("oak-north", "{fields}:2") == "waits 11.0/15.0/18.0 because=turn"
  expect line_for("oak-north", "{fields}:30") == "waits 11.0/18.0/18.0 because=turn"
}

test "the order wraps around, and a phase on recall is never skipped" {
  expect line_for("elm-east", "phase=oak elapsed=8 walking=none")
    == "waits 5.5/5.5/17.5 because=oak"
  expect line_for("elm-left", "phase=oak elapsed=8 walking=none calls=elm-left")
    == "waits 26.5/26.5/68.5 because=elm"
}

test "a vehicle that meets its own yellow waits for the whole cycle" {
  expect line_for("elm-left", "phase=turn interval=yellow elapsed=0 calls=elm-left")
    == "waits 25.0/25.0/84.5 because=elm"
}

test "a movement that needs a call isn't promised a green by its neighbor's" {
  expect line_for("oak-north", "phase=elm elapsed=20 walking=none") == "no_call"
  expect line_for("oak-south", "phase=elm elapsed=20 walking=none") == "no_call"
  expect line_for("oak-north", "phase=elm elapsed=20 walking=none calls=oak-south") == "no_call"
  expect line_for("oak-south", "phase=elm elapsed=20 walking=none calls=oak-north")
    == "waits 6.0/6.0/67.0 because=elm"
}

test "the phase that's likely to take longest gets the blame, and the first wins a tie" {
  calls = "calls=oak-north,elm-left"  // The turn is likely to take 11 seconds.
  expect line_for("oak-north", "phase=elm elapsed=9.9 walking=none {calls}")
    .ends_with(" because=elm")
  expect line_for("oak-north", "phase=elm elapsed=10 walking=none {calls}")
    .ends_with(" because=elm")
  expect line_for("oak-north", "phase=elm elapsed=10.1 walking=none {calls}")
    .ends_with(" because=turn")
}

test "a phase that's likely to be skipped isn't blamed" {
  expect line_for("oak-north", "phase=elm interval=red elapsed=2 calls=oak-north")
    .ends_with(" because=elm")
}

test "a crossing that's under way holds the green, even past its maximum" {
  expect line_for("oak", "phase=oak elapsed=3 walking=oak-walk:3") == "green ends 21.0/21.0/21.0"
  expect line_for("oak", "phase=oak elapsed=24 walking=oak-walk:24") == "green ends 0.0/0.0/0.0"
  expect line_for("oak", "phase=oak elapsed=25 walking=oak-walk:25")
    == late_interval("oak green", "1.0")
  expect line_for("elm-east", "phase=oak elapsed=3 walking=oak-walk:3")
    == "waits 26.5/26.5/26.5 because=oak"
}

test "a phase that's still to come takes as long as the crossing that's called" {
  fields = "phase=turn interval=red elapsed=1"
  expect line_for("elm-east", "{fields} calls=oak-walk") == "waits 29.5/29.5/29.5 because=oak"

  // Vehicles stop at the maximum of 20 seconds, but someone may still push the button.
  expect line_for("elm-east", "{fields} calls=oak-north:50") == "waits 13.5/25.5/29.5 because=oak"
}

test "waiting pedestrians don't extend a green as vehicles do" {
  expect line_for("oak", "phase=oak elapsed=1.5 walking=none calls=oak-walk:50")
    == "green ends 6.5/6.5/18.5"
  expect line_for("elm-left", "phase=oak interval=red elapsed=2 calls=elm-left,elm-walk:50")
    == "waits 24.0/24.0/51.0 because=elm"
}

test "a crosswalk that has missed its walk waits for the next cycle" {
  fields = "calls=oak-walk walking=oak-walk"
  expect line_for("oak-walk", "phase=oak elapsed=6.9 {fields}:6.9") == "green"
  expect line_for("oak-walk", "phase=oak elapsed=7 {fields}:7")
    == "waits 43.5/43.5/89.5 because=oak"
  expect line_for("oak-walk", "phase=oak elapsed=7 walking=oak-walk:7") == "no_call"
}

test "a resting phase repeats a walk that's called, once the last crossing is over" {
  fields = "phase=elm elapsed=100 calls=elm-walk"
  expect line_for("elm-walk", "{fields} walking=none") == "waits 0.0/0.0/96.5 because=elm"
  expect line_for("elm-walk", "{fields} walking=elm-walk:18") == "waits 0.0/0.0/96.5 because=elm"
  expect line_for("elm-walk", "{fields} walking=elm-walk:10") == "waits 8.0/8.0/104.5 because=elm"
}

test "a call that came after the next phase was chosen waits for a whole cycle" {
  fields = "phase=elm interval=yellow elapsed=1 calls=elm-left,oak-north"
  expect line_for("elm-left", "{fields} next=turn") == "waits 5.0/5.0/5.0 because=elm"
  expect line_for("elm-left", "{fields} next=oak") == "waits 39.5/42.0/85.5 because=elm"
  expect line_for("oak-north", "{fields} next=oak") == "waits 5.0/5.0/5.0 because=elm"
}

test "a phase that holds the signal twice is blamed for both turns" {
  // The turns are likely to be elm for 5 seconds, oak for 23.5, and elm again for 21.
  expect line_for(
    "elm-left",
    "phase=elm interval=yellow elapsed=1 calls=elm-left,oak-north:4 next=oak",
  ).ends_with(" because=elm")
}

test "a walk that needs no call begins with its green, and one on recall comes again" {
  plan = samples.with_service(samples.elm_recall(), "oak-walk", :with_phase)
  expect line_for("oak-walk", "phase=oak elapsed=6.9 walking=oak-walk:6.9", plan) == "green"
  expect line_for("elm-walk", "phase=oak elapsed=10 walking=oak-walk:10", plan)
    == "waits 19.5/19.5/19.5 because=oak"
  expect line_for("elm-walk", "phase=elm elapsed=10 walking=elm-walk:10", plan)
    == "waits 8.0/8.0/104.5 because=elm"
}

test "a walk that goes with its phase is only promised if that phase will start again" {
  plan = samples.with_service(samples.elm_recall(), "oak-walk", :with_phase)

  // These vehicles are being served, so their call won't bring oak back.
  expect line_for("oak-walk", "phase=oak elapsed=10 walking=oak-walk:10 calls=oak-north", plan)
    == "no_call"
  expect line_for("oak-walk", "phase=oak interval=red elapsed=2 calls=oak-north", plan)
    == "waits 24.0/24.0/67.0 because=elm"
}
