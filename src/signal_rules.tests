import ./request
import ./samples

test "a signal that breaks its plan isn't taken for one that follows it" {
  (first, second) = each(
    ("phase=turn elapsed=11", "phase=turn elapsed=12.1"),
    ("phase=turn elapsed=4.9", "phase=turn interval=yellow elapsed=0"),
    ("phase=turn elapsed=1 calls=oak-north", "phase=turn elapsed=2"),
    ("phase=oak elapsed=9 walking=oak-walk:9", "phase=oak interval=yellow elapsed=0"),
    ("phase=oak elapsed=9 walking=none calls=oak-walk", "phase=oak elapsed=9 walking=oak-walk:0"),
    (
      "phase=turn interval=red elapsed=1 calls=oak-north",
      "phase=elm elapsed=0 walking=none calls=oak-north",
    ),
  )

  plan = samples.elm_oak()
  before = request.read_snapshot(plan, first.words().list())
  after = request.read_snapshot(plan, second.words().list())
  claim not may_follow(before, after)
}

test "a resting signal that lets a walk on recall lapse isn't taken for one that follows its plan" {
  plan = samples.elm_recall()
  before = request.read_snapshot(plan, ["phase=elm", "elapsed=0", "walking=none"])
  on_time = request.read_snapshot(plan, ["phase=elm", "elapsed=18", "walking=elm-walk:18"])
  late = request.read_snapshot(plan, ["phase=elm", "elapsed=18.1", "walking=elm-walk:18.1"])
  claim may_follow(before, on_time) and not may_follow(before, late)
}

test "a signal that breaks its pattern isn't taken for one that follows it" {
  elm = "phase=elm walking=none calls=oak-north"
  rest = "phase=elm elapsed=60 calls=elm-walk"
  (first, second) = each(
    ("{elm} clock=99 elapsed=60", "phase=elm interval=yellow calls=oak-north clock=99 elapsed=0"),
    ("{elm} clock=0 elapsed=60", "{elm} clock=0.1 elapsed=60.1 waited=0.1"),
    ("{elm} clock=70 elapsed=60", "{elm} clock=70 elapsed=61 waited=1"),
    ("phase=turn clock=16 elapsed=10", "phase=turn clock=16.1 elapsed=10.1"),
    ("{rest} clock=82.1 walking=none", "{rest} clock=82.1 walking=elm-walk:0"),
  )

  plan = samples.elm_oak()
  before = request.read_snapshot(plan, "pattern=am {first}".words().list())
  after = request.read_snapshot(plan, "pattern=am {second}".words().list())
  claim keeps_to_pattern(before) and not may_follow(before, after)
}

test "a stuck detector stays so, and its green only ends at the maximum" {
  plan = samples.elm_oak()
  yellow = request.read_snapshot(
    plan,
    "phase=turn interval=yellow elapsed=0 stuck=elm-left".words().list(),
  )
  early = request.read_snapshot(plan, ["phase=turn", "elapsed=11.9", "stuck=elm-left"])
  on_time = request.read_snapshot(plan, ["phase=turn", "elapsed=12", "stuck=elm-left"])
  freed = request.read_snapshot(plan, ["phase=turn", "elapsed=12"])
  claim may_follow(on_time, yellow) and not may_follow(early, yellow)
  claim may_follow(early, on_time) and not may_follow(early, freed)
}
