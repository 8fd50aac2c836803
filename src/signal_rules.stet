// What a signal that follows its plan may do, whatever traffic comes. A run is a list of complete
// reports, with one at least just before and just after each change of the lights, and at each
// yield point of a pattern.
import ./pattern_rules { force_off, is_coordinated, is_in_step, until_yield }
import ./plan { Movement, Seconds }
import ./rules {
  another_is_called, crossings_left, has_call, has_stuck_detector, is_called, places_ahead,
  shows_green, time_contested, until_walk, walk_age,
}
import ./snapshot { Snapshot }

pub spec fn follows_plan(run: [Snapshot]) -> Bool {
  every at in 1..run.size { may_follow(run[at - 1], run[at]) }
}

// Whether a run begins just as a green does, with that green in step with any pattern.
pub spec fn starts_with_green(run: [Snapshot]) -> Bool {
  first = run.first() else return false
  first.interval is :green and first.elapsed == 0 and first.next is none and is_in_step(first)
}

// Whether a signal that's running a pattern is somewhere that following it could have brought it.
// That's so from the start of any green that's in step, as signal_proofs.stet shows.
pub spec fn keeps_to_pattern(snapshot: Snapshot) -> Bool {
  schedule = snapshot.schedule else return true
  is_in_step(snapshot)
    and if snapshot.interval is not :green {
      another_is_called(snapshot)
        and snapshot.next != snapshot.current
        and (snapshot.clock > 0 or snapshot.current == schedule.coordinated)
    }
}

// Whether a tester's report is true of a signal. It may understate `waited=`, or leave it out. No
// step of a run depends on `pushed=`, which `are_true_pushes` holds to the run itself.
pub spec fn describes(report: Snapshot, signal: Snapshot) -> Bool {
  report.waited <= signal.waited
    and identical(signal, Snapshot { ..report, waited: signal.waited, pushed: signal.pushed })
    and (signal.interval is not :green or signal.next is none)
}

// Whether some call has really been waiting for at least `waited` by the end of the run.
pub spec fn is_true_wait(run: [Snapshot], waited: Seconds) -> Bool {
  waited == 0 or any since in 0..run.size {
    waited <= duration(run[since..]) and any target, phase in run[since].phases {
      any movement in phase.movements { waits_throughout(run[since..], target, movement) }
    }
  }
}

// Whether each call in `pushed=` has really stood for at least that long by the end of the run,
// with no walk. If its crosswalk has had one in this green, the time may count from before that.
pub spec fn are_true_pushes(run: [Snapshot], report: Snapshot) -> Bool {
  every movement in report.phases[report.current].movements {
    pushed = report.pushed.get(movement.name) else 0
    has_walked = report.interval is :green and walk_age(report, movement) is not none
    pushed == 0 or any since in 0..run.size {
      pushed <= duration(run[since..])
        and is_called_throughout(run[since..], movement)
        and (has_walked or waits_throughout(run[since..], report.current, movement))
    }
  }
}

pub spec fn is_called_throughout(run: [Snapshot], movement: Movement) -> Bool {
  every snapshot in run { has_call(snapshot, movement) }
}

pub spec fn waits_throughout(run: [Snapshot], target: Size, movement: Movement) -> Bool {
  every snapshot in run {
    has_call(snapshot, movement) and not shows_green(snapshot, target, movement)
  }
}

pub spec fn duration(run: [Snapshot]) -> Seconds {
  if run.size < 2 { return 0 }
  duration(run[..run.size - 1]) + time_between(run[run.size - 2], run[run.size - 1])
}

// A change of the lights takes no time.
pub spec fn time_between(before: Snapshot, after: Snapshot) -> Seconds {
  if after.interval == before.interval { after.elapsed - before.elapsed } else { 0 }
}

// One step of a run. Any new calls may arrive as it ends, but no detector sticks or comes free.
pub spec fn may_follow(before: Snapshot, after: Snapshot) -> Bool {
  phase = before.phases[before.current]
  after.phases == before.phases
    and after.stuck == before.stuck
    and keeps_clock(before, after)
    and keeps_calls(before, after)
    and time_between(before, after) >= 0
    and (after.interval == before.interval or after.elapsed == 0)
    and match (before.interval, after.interval) {
      (:green, :green) => after.current == before.current
        and after.next is none
        and if another_is_called(before) { extends(before, after) } else { rests(before, after) }
      (:green, :yellow) => another_is_called(before)
        and before.elapsed >= phase.min_green
        and crossings_left(before) == 0
        and (not is_coordinated(before, before.current) or before.clock == 0)
        and (not has_stuck_detector(before, phase) or is_at_limit(before))
        and clears(before, after)
      (:yellow, :yellow) => after.elapsed <= phase.yellow and clears(before, after)
      (:yellow, :red) => before.elapsed == phase.yellow and clears(before, after)
      (:red, :red) => after.elapsed <= phase.red_clearance and clears(before, after)
      (:red, :green) => before.elapsed == phase.red_clearance and starts(before, after)
      else => false
    }
}

// The pattern doesn't change, and its clock starts again at the end of each cycle.
pub spec fn keeps_clock(before: Snapshot, after: Snapshot) -> Bool {
  schedule = before.schedule else return after.schedule is none
  clock = before.clock + time_between(before, after)
  after.schedule == before.schedule
    and after.clock == if clock == schedule.cycle { 0 } else { clock }
}

// A call stays until its movement is served.
pub spec fn keeps_calls(before: Snapshot, after: Snapshot) -> Bool {
  every at, phase in before.phases {
    every movement in phase.movements {
      if has_call(before, movement) and not has_call(after, movement) {
        shows_green(before, at, movement) or shows_green(after, at, movement)
      }
    }
  }
}

// While another phase waits, no walk begins, and only a crossing holds the green past its maximum.
// The coordinated green has none, and lasts until the yield point. No other outlasts its force-off.
pub spec fn extends(before: Snapshot, after: Snapshot) -> Bool {
  phase = before.phases[before.current]
  time = time_between(before, after)
  time_contested(after) == time_contested(before) + time
    and if is_coordinated(before, before.current) {
      time <= until_yield(before, from: 0)
    } else {
      (time_contested(after) <= phase.max_green or time <= crossings_left(before))
        and if before.schedule is some(schedule) {
          before.clock + time <= force_off(schedule, before.current)
        }
    }
    and every movement in phase.movements { walk_goes_on(before, after, movement) }
}

// Whether no vehicle can extend the current green any further.
pub spec fn is_at_limit(snapshot: Snapshot) -> Bool {
  time_contested(snapshot) >= snapshot.phases[snapshot.current].max_green
    or (snapshot.schedule is some(schedule)
      and snapshot.clock == force_off(schedule, snapshot.current))
}

// While no other phase waits, a walk that's called begins as soon as its last crossing is over,
// unless a pattern puts it off. Another phase's call may still get in first, and the maximum starts
// to count from that call.
pub spec fn rests(before: Snapshot, after: Snapshot) -> Bool {
  time = time_between(before, after)
  (not another_is_called(after) or time_contested(after) == 0)
    and every movement in before.phases[before.current].movements {
      if movement.crosswalk is not none and has_call(before, movement) {
        left = until_walk(before, movement)
        begins = left == 0 and walk_age(after, movement) == 0
        time <= left and (begins or walk_goes_on(before, after, movement))
      } else {
        walk_goes_on(before, after, movement)
      }
    }
}

// The next phase may be chosen at any time in a clearance, and that choice is kept.
pub spec fn clears(before: Snapshot, after: Snapshot) -> Bool {
  after.current == before.current
    and if after.next is some(next) { comes_next(before, next) } else { before.next is none }
}

// A green begins with each walk that's called, or that needs no call.
pub spec fn starts(before: Snapshot, after: Snapshot) -> Bool {
  comes_next(before, after.current)
    and after.next is none
    and every movement in after.phases[after.current].movements {
      is_due = has_call(before, movement) or movement.service is :with_phase
      if movement.crosswalk is not none and is_due {
        walk_age(after, movement) == 0
      } else {
        walk_age(after, movement) is none
      }
    }
}

// Unless one has been chosen already, the first phase in the ring that has a call comes next.
pub spec fn comes_next(snapshot: Snapshot, chosen: Size) -> Bool {
  if snapshot.next is some(next) { return chosen == next }
  chosen < snapshot.phases.size
    and is_called(snapshot, snapshot.phases[chosen])
    and every at, phase in snapshot.phases {
      if is_called(snapshot, phase) { places_ahead(snapshot, chosen) <= places_ahead(snapshot, at) }
    }
}

pub spec fn walk_goes_on(before: Snapshot, after: Snapshot, movement: Movement) -> Bool {
  if walk_age(before, movement) is some(age) {
    walk_age(after, movement) == age + time_between(before, after)
  } else {
    walk_age(after, movement) is none
  }
}
