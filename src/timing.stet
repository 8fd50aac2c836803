// How long one phase holds the signal.
import ./plan { Phase, Seconds }
import ./range { Range }
import ./snapshot { Snapshot }

// How far the current interval has run past the latest time that the plan allows it. This is
// negative if it still has time left.
pub fn overrun(snapshot: Snapshot) -> Seconds {
  phase = snapshot.current_phase()
  match snapshot.interval {
    :green => if snapshot.is_resting() { 0 } else { -max_green_left(snapshot) }
    :yellow => snapshot.elapsed - phase.yellow
    :red => snapshot.elapsed - phase.red_clearance
  }
}

// The time until the current green, yellow or red clearance ends, unless the phase is resting.
pub fn interval_left(snapshot: Snapshot) -> Range {
  proved require overrun(snapshot) <= 0

  phase = snapshot.current_phase()
  match snapshot.interval {
    :green => {
      minimum: Seconds = max(phase.min_green - snapshot.elapsed, 0)
      Range.of_green(minimum, minimum + extensions(snapshot, phase), max_green_left(snapshot))
    }
    :yellow => Range.exactly(phase.yellow - snapshot.elapsed)
    :red => Range.exactly(phase.red_clearance - snapshot.elapsed)
  }
}

// The maximum only starts to count once another phase has a call. A phase on recall always has one.
fn max_green_left(snapshot: Snapshot) -> Seconds {
  counted = if snapshot.has_other_recall() {
    snapshot.elapsed
  } else {
    min(snapshot.waited, snapshot.elapsed)
  }

  snapshot.current_phase().max_green - counted
}

// A phase's queues drain side by side, so only the longest one adds to its green.
fn extensions(snapshot: Snapshot, phase: Phase) -> Seconds {
  longest = phase.movements.filter_map(movement => snapshot.calls.get(movement.name)).max()
  phase.extension * (longest else 0)
}
