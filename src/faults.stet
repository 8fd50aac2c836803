// The five faults that README.md lists, in its order. A report that shows one gets no forecast.
import ./fault_rules
import ./pattern_rules
import ./plan { Movement, Name, Phase, Seconds, max_turn_time }
import ./rules
import ./snapshot { Snapshot }
import ./timing {
  crossing_left, longest_cycle, max_green_left, max_timer, minimum_left, walk_due, with_crossings,
}

// The signal has already broken its plan, so the plan can't say when it will change.
pub type Fault =
  | interval(Seconds)    // the current interval should have ended this long ago
  | call(Seconds)        // another phase's call should have been served this long ago
  | walk(Name, Seconds)  // this crosswalk of the current phase should have had a walk this long ago
  | skipped(Name)        // the choice of next phase should not have passed over this one
  | out_of_step(Name)    // the current phase isn't where this pattern's clock says it can be

pub fn first_fault(snapshot: Snapshot) -> Fault? {
  // A report has no fault just when nothing is overdue, no phase was skipped, and it's in step. An
  // error's time is just how much more the plan would have to allow for it to go away.
  claim if fault_rules.interval_is_overdue(snapshot, grace: 0) {
    result is some(:interval(by)) and fault_rules.interval_is_overdue_by(snapshot, by)
  } else if fault_rules.call_is_overdue(snapshot, grace: 0) {
    result is some(:call(by)) and fault_rules.call_is_overdue_by(snapshot, by)
  } else if fault_rules.any_walk_is_overdue(snapshot) {
    result is some(:walk(crosswalk, by))
      and fault_rules.is_most_overdue_walk(snapshot, crosswalk, by)
  } else if fault_rules.any_phase_is_skipped(snapshot) {
    result is some(:skipped(phase)) and fault_rules.is_first_skipped(snapshot, phase)
  } else if fault_rules.is_out_of_step(snapshot) {
    result is some(:out_of_step(pattern)) and snapshot.schedule?.pattern == pattern
  } else {
    result is none
  }

  overdue_interval(snapshot)
    else overdue_call(snapshot)
    else overdue_walk(snapshot)
    else skipped_phase(snapshot)
    else phase_out_of_step(snapshot)
}

// 1. An interval is overdue once it has run past the latest time that the plan allows it.
fn overdue_interval(snapshot: Snapshot) -> Fault? {
  claim if fault_rules.interval_is_overdue(snapshot, grace: 0) {
    result is some(:interval(by)) and fault_rules.interval_is_overdue_by(snapshot, by)
  } else {
    result is none
  }

  phase = snapshot.current_phase()
  overrun = match snapshot.interval {
    :green => if snapshot.is_resting() { 0 } else { -allowed_green_left(snapshot) }
    :yellow => snapshot.elapsed - phase.yellow
    :red => snapshot.elapsed - phase.red_clearance
  }

  if overrun > 0 { :interval(overrun) } else { none }
}

// The green that the plan still allows. It starts no walk once another phase is waiting, so one
// that began later excuses only as much as one that began at that moment.
fn allowed_green_left(snapshot: Snapshot) -> Seconds {
  timer = max_timer(snapshot)

  // Nothing excuses a coordinated green past the first yield point since another phase's call.
  if snapshot.schedule is some(schedule) and schedule.coordinated == snapshot.current {
    return schedule.until_yield(snapshot.clock - timer) - timer
  }

  var longest = max_green_left(snapshot)
  for movement in snapshot.current_phase().movements {
    age = snapshot.walk_age(movement) else continue
    longest = max(longest, movement.crossing_time() - max(age, timer))
  }

  longest
}

// 2. Another phase's call is overdue once it has waited past the plan's limit.
fn overdue_call(snapshot: Snapshot) -> Fault? {
  excess = snapshot.waited - wait_limit(snapshot)
  if excess > 0 and snapshot.has_other_call() { :call(excess) } else { none }
}

// No call waits longer than this at a signal that follows its plan. One that comes just too late
// sits through a clearance, and then at most a whole cycle, or two of a pattern's.
fn wait_limit(snapshot: Snapshot) -> Seconds {
  claim every time: Seconds { (time > result) == rules.is_past_wait_limit(snapshot, time) }

  phases = snapshot.phases
  clearance =
    phases.map(phase => longest_clearance(phase)).max() else panic("there's at least one phase")
  clearance
    + if snapshot.schedule is some(schedule) { schedule.cycle * 2 } else { longest_cycle(phases) }
}

fn longest_clearance(phase: Phase) -> Seconds {
  claim 0 <= result <= max_turn_time

  flashing = phase.movements.map(movement => movement.crosswalk?.clearance else 0).max()
  max(phase.yellow_and_red(), flashing else 0)
}

// 3. A walk is overdue. This names the one that's most so, or the first if some tie.
fn overdue_walk(snapshot: Snapshot) -> Fault? {
  claim if fault_rules.any_walk_is_overdue(snapshot) {
    result is some(:walk(crosswalk, by))
      and fault_rules.is_most_overdue_walk(snapshot, crosswalk, by)
  } else {
    result is none
  }

  worst = try snapshot.current_phase().movements.max_by(each => walk_delay(snapshot, each))
  delay = walk_delay(snapshot, worst)
  if delay > 0 { :walk(worst.name, delay) } else { none }
}

// How long ago a movement of the current phase should have had a walk, or at most 0 if it's not
// overdue. One that's overdue in several ways gets the largest figure.
fn walk_delay(snapshot: Snapshot, movement: Movement) -> Seconds {
  claim every grace: Seconds {
    if grace >= 0 {
      (result > grace) == fault_rules.walk_is_overdue(snapshot, movement, grace)
    }
  }

  max(
    delay_past_limit(snapshot, movement),
    max(delay_of_first_walk(snapshot, movement), delay_in_rest(snapshot, movement)),
  )
}

// A pedestrian's wait has the same limit as any other call's, and a walk starts it again.
fn delay_past_limit(snapshot: Snapshot, movement: Movement) -> Seconds {
  crosswalk = movement.crosswalk else return 0
  var waited: Seconds = snapshot.pushed.get(movement.name) else return 0
  if snapshot.interval is :green and snapshot.walk_age(movement) is some(age) {
    waited = min(waited, age - crosswalk.walk)
  }

  waited - wait_limit(snapshot)
}

// A walk that needs no call is due as its green begins.
fn delay_of_first_walk(snapshot: Snapshot, movement: Movement) -> Seconds {
  is_owed = snapshot.interval is :green and movement.walks_with_every_green()
  if is_owed and snapshot.walk_age(movement) is none { snapshot.elapsed } else { 0 }
}

// While its phase rests, a walk is wanted once it's called and its last crossing is over.
fn delay_in_rest(snapshot: Snapshot, movement: Movement) -> Seconds {
  if movement.crosswalk is none or not snapshot.has_call(movement) { return 0 }
  if not snapshot.is_resting() { return 0 }
  var wanted: Seconds = snapshot.elapsed
  if crossing_left(snapshot, movement) is some(left) { wanted = min(wanted, -left) }
  if movement.service is not :recall {
    wanted = min(wanted, snapshot.pushed.get(movement.name) else 0)
  }

  -walk_due(snapshot, movement, ready: -wanted)
}

// 4. A phase should not have been skipped. This names the first that the controller had no right to
// pass over. An ordinary call may have come after the choice. But a green only ends for another
// phase's call, so it can't be chosen again while one waits.
fn skipped_phase(snapshot: Snapshot) -> Fault? {
  claim if fault_rules.any_phase_is_skipped(snapshot) {
    result is some(:skipped(phase)) and fault_rules.is_first_skipped(snapshot, phase)
  } else {
    result is none
  }

  is_repeat = snapshot.next == snapshot.current
  passed_over = snapshot.phases_passed_over()
  skipped = try passed_over.first_where(
    phase => snapshot.is_always_called(phase) or (is_repeat and snapshot.is_called(phase))
  )
  :skipped(skipped.name)
}

// 5. A phase is out of step if it isn't where its pattern's clock says that it can be.
fn phase_out_of_step(snapshot: Snapshot) -> Fault? {
  schedule = try snapshot.schedule
  if is_out_of_step(snapshot) { :out_of_step(schedule.pattern) } else { none }
}

fn is_out_of_step(snapshot: Snapshot) -> Bool {
  claim result == fault_rules.is_out_of_step(snapshot)

  schedule = snapshot.schedule else return false
  phase = snapshot.current_phase()

  // This is what the clock read as the green ended, or will read when it first can.
  green_end = snapshot.clock + match snapshot.interval {
    :green => with_crossings(snapshot, minimum_left(snapshot))
    :yellow => -snapshot.elapsed
    :red => -snapshot.elapsed - phase.yellow
  }

  if snapshot.current != schedule.coordinated {
    // A green that has ended must have begun in time to have its minimum.
    green_start = if snapshot.interval is :green {
      snapshot.clock - snapshot.elapsed
    } else {
      green_end - phase.min_green
    }

    green_start < soonest_start(snapshot, schedule.coordinated)
      or green_end > schedule.force_offs[snapshot.current]
  } else if snapshot.interval is :green {
    green_end > snapshot.clock + schedule.until_yield(snapshot.clock)
  } else {
    schedule.until_yield(green_end) != 0
  }
}

// The least that the clock can read as the current phase turns green. An ordinary call may have
// come too late for its phase, so only those on recall are sure to have run since the yield point.
fn soonest_start(snapshot: Snapshot, coordinated: Size) -> Seconds {
  proved require snapshot.schedule?.coordinated == coordinated
  claim result == fault_rules.soonest_start(snapshot, snapshot.current)

  between = snapshot.phases_from(coordinated + 1, snapshot.current)
  snapshot.phases[coordinated].yellow_and_red() + between.sum(phase => {
    if snapshot.is_always_called(phase) { phase.min_green + phase.yellow_and_red() } else { 0 }
  })
}
