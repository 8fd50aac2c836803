// The terms that the claims use for the five faults, in README.md's order. Like those in
// rules.stet, they share no helper with the code that they judge.
import ./pattern_rules { force_off, is_coordinated, until_yield, walk_start }
import ./plan { Movement, Phase, Seconds }
import ./rules {
  another_is_called, clearance, crossings_left, following, has_call, is_called, is_past_wait_limit,
  is_recalled, phases_from, places_ahead, rests_in, time_contested, walk_age, whole_crossing,
}
import ./snapshot { Snapshot }

// 1. An interval is overdue.

// Whether the current interval has outlasted its plan by more than `grace`.
pub spec fn interval_is_overdue(snapshot: Snapshot, grace: Seconds) -> Bool {
  phase = snapshot.phases[snapshot.current]
  contested = time_contested(snapshot)
  match snapshot.interval {
    :green if is_coordinated(snapshot, snapshot.current) =>
      another_is_called(snapshot) and until_yield(snapshot, from: -contested) + grace < contested
    :green => another_is_called(snapshot)
      and contested > phase.max_green + grace
      and every movement in phase.movements { not excuses_green(snapshot, movement, grace) }
    :yellow => snapshot.elapsed > phase.yellow + grace
    :red => snapshot.elapsed > phase.red_clearance + grace
  }
}

pub spec fn interval_is_overdue_by(snapshot: Snapshot, by: Seconds) -> Bool {
  interval_is_overdue(snapshot, grace: by - 0.1) and not interval_is_overdue(snapshot, grace: by)
}

// Whether a crossing is under way, and still would be if it had begun while the plan allowed that.
// It's given `grace` on top of its own time.
pub spec fn excuses_green(snapshot: Snapshot, movement: Movement, grace: Seconds) -> Bool {
  age = walk_age(snapshot, movement) else return false
  allowed = whole_crossing(movement) + grace
  age <= allowed and time_contested(snapshot) <= allowed
}

// 2. A call is overdue.

// Whether another phase's call has waited past the plan's limit, by more than `grace`.
pub spec fn call_is_overdue(snapshot: Snapshot, grace: Seconds) -> Bool {
  another_is_called(snapshot) and is_past_wait_limit(snapshot, snapshot.waited - grace)
}

pub spec fn call_is_overdue_by(snapshot: Snapshot, by: Seconds) -> Bool {
  call_is_overdue(snapshot, grace: by - 0.1) and not call_is_overdue(snapshot, grace: by)
}

// 3. A walk is overdue.

pub spec fn walk_is_overdue(snapshot: Snapshot, movement: Movement, grace: Seconds) -> Bool {
  resting_walk_is_overdue(snapshot, movement, grace)
    or push_is_overdue(snapshot, movement, grace)
    or first_walk_is_overdue(snapshot, movement, grace)
}

// Whether a pedestrian of the current phase has waited past the plan's limit, by more than `grace`.
// If the crosswalk has had a walk in this green, it has to be that long since it showed walk, too.
pub spec fn push_is_overdue(snapshot: Snapshot, movement: Movement, grace: Seconds) -> Bool {
  crosswalk = movement.crosswalk else return false
  pushed = snapshot.pushed.get(movement.name) else return false
  is_past_wait_limit(snapshot, pushed - grace)
    and if snapshot.interval is :green and walk_age(snapshot, movement) is some(age) {
      is_past_wait_limit(snapshot, age - crosswalk.walk - grace)
    }
}

// Whether a `with_phase` or `recall` crosswalk has had no walk, in a green of more than `grace`.
pub spec fn first_walk_is_overdue(snapshot: Snapshot, movement: Movement, grace: Seconds) -> Bool {
  snapshot.interval is :green
    and movement.crosswalk is not none
    and movement.service is :with_phase | :recall
    and not snapshot.walking.has(movement.name)
    and snapshot.elapsed > grace
}

// Whether a crosswalk of the current phase is called while that phase rests, and its walk should
// have begun more than `grace` ago.
pub spec fn resting_walk_is_overdue(
  snapshot: Snapshot,
  movement: Movement,
  grace: Seconds,
) -> Bool {
  rests_in(snapshot, snapshot.current)
    and movement.crosswalk is not none
    and has_call(snapshot, movement)
    and walk_start(snapshot, movement, ready: -time_wanted(snapshot, movement)) < -grace
}

// How long it's been since the green began, a crosswalk's last crossing ended and its button was
// pushed, whichever came last.
pub spec fn time_wanted(snapshot: Snapshot, movement: Movement) -> Seconds {
  idle = if walk_age(snapshot, movement) is some(age) {
    min(age - whole_crossing(movement), snapshot.elapsed)
  } else {
    snapshot.elapsed
  }

  if movement.service is :recall {
    idle
  } else {
    min(idle, snapshot.pushed.get(movement.name) else 0)
  }
}

pub spec fn any_walk_is_overdue(snapshot: Snapshot) -> Bool {
  any movement in snapshot.phases[snapshot.current].movements {
    walk_is_overdue(snapshot, movement, grace: 0)
  }
}

// Whether the walk of `name` is overdue by just `by`, none is more so, and none ahead of it in the
// plan is as much.
pub spec fn is_most_overdue_walk(snapshot: Snapshot, name: Str, by: Seconds) -> Bool {
  movements = snapshot.phases[snapshot.current].movements
  by > 0
    and (every movement in movements { not walk_is_overdue(snapshot, movement, grace: by) })
    and any at, movement in movements {
      movement.name == name
        and walk_is_overdue(snapshot, movement, grace: by - 0.1)
        and every earlier in movements[..at] {
          not walk_is_overdue(snapshot, earlier, grace: by - 0.1)
        }
    }
}

// 4. A phase should not have been skipped.

// Whether the choice of next phase passes over phase `at`, though that has a movement on recall, or
// though it has any call and the choice is the current phase.
pub spec fn is_skipped(snapshot: Snapshot, at: Int) -> Bool {
  next = snapshot.next else return false
  phase = snapshot.phases.get(at) else return false
  places_ahead(snapshot, at) < places_ahead(snapshot, next)
    and (is_recalled(snapshot, phase) or (next == snapshot.current and is_called(snapshot, phase)))
}

pub spec fn any_phase_is_skipped(snapshot: Snapshot) -> Bool {
  any at in 0..snapshot.phases.size { is_skipped(snapshot, at) }
}

// Whether the phase called `name` is skipped, and none that runs before it is.
pub spec fn is_first_skipped(snapshot: Snapshot, name: Str) -> Bool {
  any at, phase in snapshot.phases {
    phase.name == name and is_skipped(snapshot, at) and every other in 0..snapshot.phases.size {
      if is_skipped(snapshot, other) { places_ahead(snapshot, at) <= places_ahead(snapshot, other) }
    }
  }
}

// 5. A phase is out of step.

pub spec fn is_out_of_step(snapshot: Snapshot) -> Bool {
  schedule = snapshot.schedule else return false
  end = green_can_end(snapshot)
  if snapshot.current != schedule.coordinated {
    soonest = soonest_start(snapshot, snapshot.current)
    is_early = if snapshot.interval is :green {
      snapshot.clock - snapshot.elapsed < soonest
    } else {
      snapshot.clock + end < soonest + snapshot.phases[snapshot.current].min_green
    }

    is_early or snapshot.clock + end > force_off(schedule, snapshot.current)
  } else if snapshot.interval is :green {
    end > until_yield(snapshot, from: 0)
  } else {
    until_yield(snapshot, from: end) != 0
  }
}

// When the current green can end, given its minimum and its crossings, or else when it did end.
// That's counted from the report, so it's 0 or less in a clearance.
pub spec fn green_can_end(snapshot: Snapshot) -> Seconds {
  phase = snapshot.phases[snapshot.current]
  match snapshot.interval {
    :green => max(phase.min_green - snapshot.elapsed, crossings_left(snapshot))
    :yellow => -snapshot.elapsed
    :red => -snapshot.elapsed - phase.yellow
  }
}

// The least that the clock can read as phase `at` turns green, unless it's the coordinated one.
pub spec fn soonest_start(snapshot: Snapshot, at: Size) -> Seconds {
  schedule = snapshot.schedule else return 0
  phases = snapshot.phases
  clearance(phases[schedule.coordinated])
    + recalled_turns(snapshot, phases_from(phases, following(phases, schedule.coordinated), at))
}

// The least time that it takes to get past these phases, whoever has a call.
pub spec fn recalled_turns(snapshot: Snapshot, phases: [Phase]) -> Seconds {
  phases.sum(phase => if is_recalled(snapshot, phase) {
    phase.min_green + clearance(phase)
  } else {
    0
  })
}
