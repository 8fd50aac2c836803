import ./request
import ./samples

test "a signal that breaks its plan isn't taken for one that follows it" {
  (first, second) = each(
    ("phase=turn elapsed=11", "phase=turn elapsed=12.1"),
    ("phase=turn elapsed=4.9", "phase=turn interval=yellow elapsed=0"),
    ("phase=turn elapsed=1 calls=oak-north", "phase=turn elapsed=2"),
    ("phase=oak elapsed=9 walking=oak-walk:9", "phase=oak interval=yellow elapsed=0"),
    ("phase=oak elapsed=9 walking=none calls=oak-walk", "phase=oak elapsed=9 walking=oak-walk:0"),
    (
      "phase=turn interval=red elapsed=1 calls=oak-north",
      "phase=elm elapsed=0 walking=none calls=oak-north",
    ),
  )

  plan = samples.elm_oak()
  before = request.read_snapshot(plan, first.words().list())
  after = request.read_snapshot(plan, second.words().list())
  claim not may_follow(before, after)
}
