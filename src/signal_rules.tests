import ./request
import ./samples

test "a signal that breaks its plan isn't taken for one that follows it" {
  (first, second) = each(
    ("phase=turn elapsed=11", "phase=turn elapsed=12.1"),
    ("phase=turn elapsed=4.9", "phase=turn interval=yellow elapsed=0"),
    ("phase=turn elapsed=1 calls=oak-north", "phase=turn elapsed=2"),
    ("phase=oak elapsed=9 walking=oak-walk:9", "phase=oak interval=yellow elapsed=0"),
    ("phase=oak elapsed=9 walking=none calls=oak-walk", "phase=oak elapsed=9 walking=oak-walk:0"),
    (
      "phase=turn interval=red elapsed=1 calls=oak-north",
      "phase=elm elapsed=0 walking=none calls=oak-north",
    ),
  )

  plan = samples.elm_oak()
  before = request.read_snapshot(plan, first.words().list())
  after = request.read_snapshot(plan, second.words().list())
  claim not may_follow(before, after)
}

test "a resting signal that lets a walk on recall lapse isn't taken for one that follows its plan" {
  plan = samples.elm_recall()
  before = request.read_snapshot(plan, ["phase=elm", "elapsed=0", "walking=none"])
  on_time = request.read_snapshot(plan, ["phase=elm", "elapsed=18", "walking=none"])
  late = request.read_snapshot(plan, ["phase=elm", "elapsed=18.1", "walking=none"])
  claim may_follow(before, on_time) and not may_follow(before, late)
}
