// How long one phase holds the signal: what's left of the current turn, and each turn that's to
// come.
import ./fault_rules
import ./pattern_proofs
import ./pattern_rules { clock_after, reading, turn_on_clock }
import ./plan { Movement, Phase, Seconds, max_phases, max_turn_time }
import ./range { Range }
import ./rules { Pace, time_at }
import ./snapshot { Snapshot }

// The time until the current green, yellow or red clearance ends, unless the phase is resting.
pub fn interval_left(snapshot: Snapshot) -> Range {
  proved require not fault_rules.interval_is_overdue(snapshot, grace: 0),
    pattern_rules.is_in_step(snapshot)
  claim result.earliest == rules.earliest_end(snapshot)
  claim result.likely == rules.likely_end(snapshot)
  claim result.latest == rules.latest_end(snapshot)
  claim if snapshot.interval is :green {
    every movement in snapshot.phases[snapshot.current].movements {
      result.earliest >= rules.crossing_left(snapshot, movement)
    }
  }

  phase = snapshot.current_phase()
  match snapshot.interval {
    :green => green_left(snapshot)
    :yellow => Range.exactly(phase.yellow - snapshot.elapsed)
    :red => Range.exactly(phase.red_clearance - snapshot.elapsed)
  }
}

fn green_left(snapshot: Snapshot) -> Range {
  proved require snapshot.interval is :green, pattern_rules.is_in_step(snapshot)

  phase = snapshot.current_phase()
  limit = max_green_left(snapshot)
  (least, wanted) = if snapshot.has_stuck_detector(phase) {
    // `waited=` may be understated, so the maximum may have been counting since the green began.
    (max(phase.max_green - snapshot.elapsed, 0), limit)
  } else {
    minimum = minimum_left(snapshot)
    (minimum, minimum + extensions(snapshot, phase))
  }

  left = Range.of_green(with_crossings(snapshot, least), wanted, limit)
  schedule = snapshot.schedule else return left
  force_off = schedule.until_force_off(snapshot.current, snapshot.clock)
  schedule.hold_to(snapshot.current, left, force_off)
}

// The time until the current phase has cleared, and another can start.
pub fn rest_of_turn(snapshot: Snapshot) -> Range {
  proved require not fault_rules.interval_is_overdue(snapshot, grace: 0),
    pattern_rules.is_in_step(snapshot)
  claim result.earliest == rules.earliest_now(snapshot)
  claim result.likely == rules.likely_now(snapshot)
  claim result.latest == rules.latest_end(snapshot) + rules.clearances_to_come(snapshot)
  spec current = snapshot.phases[snapshot.current]
  claim if not pattern_rules.is_coordinated(snapshot, snapshot.current) {
    result.latest - current.yellow - current.red_clearance
      <= if snapshot.interval is :green { rules.longest_green(current) } else { 0 }
  }

  phase = snapshot.current_phase()
  still_to_come: Seconds = match snapshot.interval {
    :green => phase.yellow_and_red()
    :yellow => phase.red_clearance
    :red => 0
  }

  interval_left(snapshot).plus(Range.exactly(still_to_come))
}

// The time until phase `at` has had its turn and cleared, if it comes up after `start`.
pub fn turn_end(snapshot: Snapshot, at: Size, start: Range) -> Range {
  require at < snapshot.phases.size
  proved require pattern_rules.is_laid_out(snapshot),
    pattern_proofs.comes_up_at(snapshot, at, start)
  proved require start.latest <= max_turn_time * (max_phases + 1)
  claim pattern_proofs.comes_up_at(snapshot, rules.following(snapshot.phases, at), result)
  claim every pace: Pace {
    clock = reading(snapshot, time_at(start, pace))
    time_at(result, pace) == time_at(start, pace) + turn_on_clock(snapshot, pace, at, clock)
      and reading(snapshot, time_at(result, pace)) == clock_after(snapshot, pace, at, clock)
  }

  // No force-off shortens a minimum green, a crossing or a clearance.
  claim every pace: Pace {
    rules.protected_turn(snapshot, snapshot.phases[at])
      <= time_at(result, pace) - time_at(start, pace)
      <= max_turn_time
  }

  // The coordinated green ends at a yield point, and no other runs past its force-off.
  claim if snapshot.schedule is some(schedule) {
    every pace: Pace {
      began = time_at(start, pace)
      green_end = time_at(result, pace) - rules.clearance(snapshot.phases[at])
      if at == schedule.coordinated {
        reading(snapshot, green_end) == 0
      } else {
        reading(snapshot, began) + (green_end - began) <= schedule.force_offs[at]
      }
    }
  }

  phase = snapshot.phases[at]
  end = start.plus(turn(snapshot, phase))
  schedule = snapshot.schedule else return end

  // A green has to have begun before it can be forced off.
  begun = start.latest + 0.1
  force_off = begun + schedule.until_force_off(at, snapshot.clock + begun)
  schedule.hold_to(at, end, force_off + phase.yellow_and_red())
}

// The time that a phase will take when it next comes up, from its green to the end of its
// clearance, if no pattern holds it or cuts it short.
fn turn(snapshot: Snapshot, phase: Phase) -> Range {
  claim result.earliest == rules.earliest_turn(snapshot, phase)
  claim result.likely == rules.likely_turn(snapshot, phase)
  claim result.latest == rules.longest_turn(phase)

  // Whoever has pushed a button gets the whole crossing, even one that outlasts the maximum green.
  claim every movement in phase.movements {
    if movement.crosswalk is some(crosswalk) and snapshot.calls.has(movement.name) {
      result.earliest >= crosswalk.walk + crosswalk.clearance + phase.yellow + phase.red_clearance
    }
  }

  // It's likely to be skipped, but a call may still arrive in time.
  if not snapshot.is_called(phase) { return Range.likely_at_earliest(0, longest_turn(phase)) }

  // A stuck detector never stops extending its green.
  least = if snapshot.has_stuck_detector(phase) { phase.max_green } else { phase.min_green }
  var required: Seconds = least
  for at, movement in phase.movements {
    // So far, it's that green or the longest crossing that's due.
    invariant required == max(
      least,
      rules.longest(phase.movements[..at].map(each => rules.crossing_due(snapshot, each))),
    )

    if movement.service is not :on_call or snapshot.has_call(movement) {
      required = max(required, movement.crossing_time())
    }
  }

  // A button that's pushed later could hold the green for longer than any vehicle can.
  wanted = min(phase.min_green + extensions(snapshot, phase), phase.max_green)
  Range.of_green(required, wanted, phase.longest_green())
    .plus(Range.exactly(phase.yellow_and_red()))
}

// The time until a called crosswalk of the resting phase gets its walk, if no other phase's call
// gets in first.
pub fn until_walk_repeats(snapshot: Snapshot, movement: Movement) -> Seconds {
  claim result == rules.until_walk(snapshot, movement)

  walk_due(snapshot, movement, ready: max(crossing_left(snapshot, movement) else 0, 0))
}

// When a resting green begins a walk that's called, and whose last crossing is over, after `ready`.
// A pattern puts off one that wouldn't be over by the yield point, until just past that point.
pub fn walk_due(snapshot: Snapshot, movement: Movement, ready: Seconds) -> Seconds {
  claim result == pattern_rules.walk_start(snapshot, movement, ready)

  schedule = snapshot.schedule else return ready
  until_yield = schedule.until_yield(snapshot.clock + ready)
  if movement.crossing_time() <= until_yield { ready } else { ready + until_yield + 0.1 }
}

pub fn longest_cycle(phases: [Phase]) -> Seconds {
  require phases.size <= max_phases
  claim result == rules.longest_cycle(phases)
  claim 0 <= result <= max_turn_time * max_phases

  phases.sum(phase => longest_turn(phase))
}

fn longest_turn(phase: Phase) -> Seconds {
  claim 0 <= result <= max_turn_time

  phase.longest_green() + phase.yellow_and_red()
}

// This is negative once the crossing is over, and none if there hasn't been one in this green.
pub fn crossing_left(snapshot: Snapshot, movement: Movement) -> Seconds? {
  movement.crossing_time() - try snapshot.walk_age(movement)
}

pub fn minimum_left(snapshot: Snapshot) -> Seconds {
  max(snapshot.current_phase().min_green - snapshot.elapsed, 0)
}

// Lengthens a time that's left in the current green, so that it covers every crossing.
pub fn with_crossings(snapshot: Snapshot, time: Seconds) -> Seconds {
  claim if time >= 0 { result == max(time, rules.crossings_left(snapshot)) }

  var longest = time
  for movement in snapshot.current_phase().movements {
    if crossing_left(snapshot, movement) is some(left) { longest = max(longest, left) }
  }

  longest
}

pub fn max_green_left(snapshot: Snapshot) -> Seconds {
  snapshot.current_phase().max_green - max_timer(snapshot)
}

// The maximum only starts to count once another phase has a call. A phase on recall always has one.
pub fn max_timer(snapshot: Snapshot) -> Seconds {
  claim result == rules.time_contested(snapshot)

  if snapshot.is_another_always_called() {
    snapshot.elapsed
  } else {
    min(snapshot.waited, snapshot.elapsed)
  }
}

// A phase's queues drain side by side, so only the longest one adds to its green.
fn extensions(snapshot: Snapshot, phase: Phase) -> Seconds {
  claim result == rules.extensions(snapshot, phase)

  // Pedestrians cross together, so however many there are, they extend nothing.
  claim if every movement in phase.movements {
    movement.crosswalk is not none or not snapshot.calls.has(movement.name)
  } {
    result == 0
  }

  vehicles = phase.movements.filter(movement => movement.crosswalk is none)
  longest = vehicles.filter_map(movement => snapshot.calls.get(movement.name)).max()
  phase.extension * (longest else 0)
}
