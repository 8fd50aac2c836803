// How long one phase holds the signal.
import ./plan { Phase, Seconds }
import ./range { Range }
import ./rules
import ./snapshot { Snapshot }

// How far the current interval has run past the latest time that the plan allows it. This is
// negative if it still has time left.
pub fn overrun(snapshot: Snapshot) -> Seconds {
  phase = snapshot.current_phase()
  match snapshot.interval {
    :green => if snapshot.is_resting() { 0 } else { -max_green_left(snapshot) }
    :yellow => snapshot.elapsed - phase.yellow
    :red => snapshot.elapsed - phase.red_clearance
  }
}

// The time until the current green, yellow or red clearance ends, unless the phase is resting.
pub fn interval_left(snapshot: Snapshot) -> Range {
  proved require overrun(snapshot) <= 0

  phase = snapshot.current_phase()
  match snapshot.interval {
    :green => {
      minimum: Seconds = max(phase.min_green - snapshot.elapsed, 0)
      Range.of_green(minimum, minimum + extensions(snapshot, phase), max_green_left(snapshot))
    }
    :yellow => Range.exactly(phase.yellow - snapshot.elapsed)
    :red => Range.exactly(phase.red_clearance - snapshot.elapsed)
  }
}

// The time until the current phase has cleared, and another can start.
pub fn rest_of_turn(snapshot: Snapshot) -> Range {
  proved require overrun(snapshot) <= 0
  claim result.earliest == rules.protected_now(snapshot)

  phase = snapshot.current_phase()
  still_to_come: Seconds = match snapshot.interval {
    :green => phase.yellow + phase.red_clearance
    :yellow => phase.red_clearance
    :red => 0
  }

  interval_left(snapshot).plus(Range.exactly(still_to_come))
}

// The time that a phase will take when it next comes up, from its green to the end of its
// clearance.
pub fn turn(snapshot: Snapshot, phase: Phase) -> Range {
  claim result.earliest == rules.protected_turn(snapshot, phase)

  clearance: Seconds = phase.yellow + phase.red_clearance

  // It's likely to be skipped, but a call may still arrive in time.
  if not snapshot.is_called(phase) { return Range.up_to(phase.max_green + clearance) }
  wanted = phase.min_green + extensions(snapshot, phase)
  Range.of_green(phase.min_green, wanted, phase.max_green).plus(Range.exactly(clearance))
}

// The maximum only starts to count once another phase has a call. A phase on recall always has one.
fn max_green_left(snapshot: Snapshot) -> Seconds {
  counted = if snapshot.has_other_recall() {
    snapshot.elapsed
  } else {
    min(snapshot.waited, snapshot.elapsed)
  }

  snapshot.current_phase().max_green - counted
}

// A phase's queues drain side by side, so only the longest one adds to its green.
fn extensions(snapshot: Snapshot, phase: Phase) -> Seconds {
  longest = phase.movements.filter_map(movement => snapshot.calls.get(movement.name)).max()
  phase.extension * (longest else 0)
}
