// The lemmas of signal_proofs.stet that only a signal that's running a pattern needs.
part of signal_proofs

import ./wait_proofs

// Moments keep their readings as the signal moves on.
proof fn clock_keeps_time(before: Snapshot, after: Snapshot, time: Seconds) {
  require may_follow(before, after)
  claim reading(after, time - time_between(before, after)) == reading(before, time)
}

proof fn step_keeps_to_pattern(before: Snapshot, after: Snapshot) {
  require may_follow(before, after), keeps_to_pattern(before)
  claim keeps_to_pattern(after)

  soonest_start_stays(before, after, after.current)
  if before.schedule is not none and after.interval is :green {
    if before.interval is :red {
      green_starts_in_step(before, after)
    } else {
      green_stays_in_step(before, after)
    }
  }
}

proof fn green_starts_in_step(before: Snapshot, after: Snapshot) {
  require may_follow(before, after), keeps_to_pattern(before), before.schedule is not none
  require before.interval is :red, after.interval is :green
  claim not is_out_of_step(after)
  claim after.current != before.current
  claim if is_coordinated(after, after.current) { after.clock > 0 }

  soonest_start_stays(before, after, after.current)
  choice_is_not_early(before, after.current)
  choice_is_in_time(before, :earliest, after.current)
  prove every movement in after.phases[after.current].movements {
    crossing_left(after, movement)
      <= whole_crossing(movement)
      <= guaranteed_green(after.phases[after.current])
  }

  prove green_can_end(after) <= guaranteed_green(after.phases[after.current])
}

proof fn green_stays_in_step(before: Snapshot, after: Snapshot) {
  require may_follow(before, after), is_in_step(before), before.schedule is not none
  require before.interval is :green, after.interval is :green
  claim not is_out_of_step(after)

  soonest_start_stays(before, after, after.current)
  split_fits(before, before.current)
  if another_is_called(before) {
    crossings_count_down(before, after)
  } else {
    prove every movement in after.phases[after.current].movements {
      crossing_left(after, movement) <= until_yield(after, from: 0)
    }
  }
}

// No call changes a phase's soonest start.
proof fn soonest_start_stays(before: Snapshot, after: Snapshot, at: Size) {
  require after.phases == before.phases,
    after.schedule == before.schedule,
    after.stuck == before.stuck
  claim soonest_start(after, at) == soonest_start(before, at)
}

// No phase on recall is passed over, so the next green can't begin before its soonest start.
proof fn choice_is_not_early(snapshot: Snapshot, chosen: Size) {
  require keeps_to_pattern(snapshot), snapshot.schedule is not none, comes_next(snapshot, chosen)
  require snapshot.interval is :red,
    snapshot.elapsed == snapshot.phases[snapshot.current].red_clearance
  claim is_coordinated(snapshot, chosen) or soonest_start(snapshot, chosen) <= snapshot.clock

  spec first = following(snapshot.phases, snapshot.current)
  clears_in_time(snapshot, :earliest)
  soonest_starts_line_up(snapshot, snapshot.current)
  passing_over_adds_nothing(snapshot, first, chosen)
}

proof fn soonest_starts_line_up(snapshot: Snapshot, at: Size) {
  require snapshot.schedule is not none, at < snapshot.phases.size

  spec phase = snapshot.phases[at]
  claim soonest_start(snapshot, following(snapshot.phases, at))
    == if is_coordinated(snapshot, at) {
      clearance(phase)
    } else {
      soonest_start(snapshot, at) + recalled_turns(snapshot, [phase])
    }
}

proof fn passing_over_adds_nothing(snapshot: Snapshot, at: Size, chosen: Size) {
  require is_laid_out(snapshot), snapshot.schedule is not none
  require at < snapshot.phases.size, chosen < snapshot.phases.size
  require every other, phase in snapshot.phases {
    if is_recalled(snapshot, phase) {
      steps(snapshot.phases, at, chosen) <= steps(snapshot.phases, at, other)
    }
  }

  decreases steps(snapshot.phases, at, chosen)
  claim soonest_start(snapshot, chosen) == soonest_start(snapshot, at)

  if at != chosen {
    passing_over_adds_nothing(snapshot, following(snapshot.phases, at), chosen)
  }
}

// The coordinated phase is on recall, so the one that comes next is never beyond it.
proof fn choice_is_in_time(snapshot: Snapshot, pace: Pace, chosen: Size) {
  require is_in_step(snapshot), snapshot.schedule is not none, comes_next(snapshot, chosen)
  require latest_end(snapshot) >= 0
  claim not passes_yield(snapshot, first_to_come(snapshot), chosen)
  claim may_come_up(snapshot, chosen, clock_when_clear(snapshot, pace))

  clears_in_time(snapshot, pace)
  passing_over_is_safe(snapshot, first_to_come(snapshot), clock_when_clear(snapshot, pace), chosen)
}

// An earlier start and shorter turns never bring a later green.
proof fn turns_grow(
  short: Snapshot,
  long: Snapshot,
  pace: Pace,
  at: Size,
  early: Seconds,
  late: Seconds,
  target: Size,
) {
  require long.phases == short.phases, long.schedule == short.schedule, short.schedule is not none
  require at < short.phases.size, target < short.phases.size, early <= late
  require every phase in phases_from(short.phases, at, target) {
    turn(short, pace, phase) <= turn(long, pace, phase)
  }

  decreases steps(short.phases, at, target)
  claim early + time_to_reach(short, pace, at, early, target)
    <= late + time_to_reach(long, pace, at, late, target)

  if at != target {
    turns_grow(
      short,
      long,
      pace,
      following(short.phases, at),
      clock_after(short, pace, at, early),
      clock_after(long, pace, at, late),
      target,
    )
  }
}

// Skipping phases never makes a wait longer, and those with no call add nothing to the earliest.
proof fn skipping_saves_time(
  snapshot: Snapshot,
  pace: Pace,
  at: Size,
  start: Seconds,
  chosen: Size,
  target: Size,
) {
  require is_laid_out(snapshot), snapshot.schedule is not none, may_come_up(snapshot, at, start)
  require chosen < snapshot.phases.size, target < snapshot.phases.size
  require steps(snapshot.phases, at, chosen) <= steps(snapshot.phases, at, target)
  require not passes_yield(snapshot, at, chosen)
  require every phase in phases_from(snapshot.phases, at, chosen) { not is_called(snapshot, phase) }
  decreases steps(snapshot.phases, at, chosen)

  spec whole = time_to_reach(snapshot, pace, at, start, target)
  spec rest = time_to_reach(snapshot, pace, chosen, start, target)
  claim rest <= whole
  claim if pace is :earliest { rest == whole }

  if at != chosen {
    spec next = following(snapshot.phases, at)
    turns_grow(
      snapshot,
      snapshot,
      pace,
      next,
      start,
      clock_after(snapshot, pace, at, start),
      target,
    )
    skipping_saves_time(snapshot, pace, next, start, chosen, target)
  }
}

proof fn choice_saves_time(snapshot: Snapshot, pace: Pace, chosen: Size, target: Size) {
  require is_in_step(snapshot), snapshot.schedule is not none, comes_next(snapshot, chosen)
  require latest_end(snapshot) >= 0
  require target < snapshot.phases.size, is_called(snapshot, snapshot.phases[target])

  spec rest = time_to_reach(snapshot, pace, chosen, clock_when_clear(snapshot, pace), target)
  claim rest_of_turn(snapshot, pace) + rest <= wait(snapshot, pace, target)
  claim if pace is :earliest {
    rest_of_turn(snapshot, pace) + rest == wait(snapshot, pace, target)
  }

  choice_is_in_time(snapshot, pace, chosen)
  skips_only_uncalled(snapshot, chosen, target)  // So the earliest time gave those phases nothing.
  skipping_saves_time(
    snapshot,
    pace,
    first_to_come(snapshot),
    clock_when_clear(snapshot, pace),
    chosen,
    target,
  )
}

// Whether a wait for `target` is still to be sat through at both ends of a step under a pattern.
spec fn is_step_of_wait(before: Snapshot, after: Snapshot, target: Size) -> Bool {
  may_follow(before, after)
    and before.schedule is not none
    and keeps_to_pattern(before)
    and keeps_to_pattern(after)
    and latest_end(before) >= 0
    and latest_end(after) >= 0
    and target < before.phases.size
    and is_called(before, before.phases[target])
    and (before.interval is not :green or another_is_called(before))
    and (before.interval is not :red or after.interval is not :green or after.current != target)
}

proof fn wait_goes_on(before: Snapshot, after: Snapshot, target: Size, movement: Movement) {
  require may_follow(before, after), before.schedule is not none, not rests_in(before, target)
  require is_waiting(before, target, movement), is_waiting(after, target, movement)
  claim is_step_of_wait(before, after, target) and not rests_in(after, target)
}

// Until a new green starts, the current phase's own time only counts down.
proof fn turn_counts_down(before: Snapshot, after: Snapshot, target: Size) {
  require is_step_of_wait(before, after, target)
  require before.interval is not :red or after.interval is not :green
  claim clock_when_clear(after, :latest) <= clock_when_clear(before, :latest)
  claim clock_when_clear(after, :earliest) >= clock_when_clear(before, :earliest)
  claim every pace: Pace {
    time_between(before, after) + rest_of_turn(after, pace) - clock_when_clear(after, pace)
      == rest_of_turn(before, pace) - clock_when_clear(before, pace)
  }

  if after.interval is :green { crossings_count_down(before, after) }
}

// A green that has just started takes no more than its longest turn, and no less than it's owed.
proof fn new_turn_fits(before: Snapshot, after: Snapshot, target: Size) {
  require is_step_of_wait(before, after, target), before.interval is :red, after.interval is :green

  spec at = after.current
  claim clock_when_clear(after, :latest) <= clock_after(before, :latest, at, after.clock)
  claim clock_when_clear(after, :earliest) >= clock_after(before, :earliest, at, after.clock)
  claim every pace: Pace {
    rest_of_turn(before, pace) == 0
      and clock_when_clear(before, pace) == after.clock
      and rest_of_turn(after, pace) - clock_when_clear(after, pace)
        == turn_on_clock(before, pace, at, after.clock) - clock_after(before, pace, at, after.clock)
  }

  green_fits_in_longest(after)
  green_has_what_was_owed(before, after)
}

// These two are the cases of `latest_never_slips` and `earliest_never_jumps` in which a movement
// waits for its phase under a pattern.
proof fn pattern_wait_ends_no_later(before: Snapshot, after: Snapshot, target: Size) {
  require is_step_of_wait(before, after, target)
  claim time_between(before, after) + wait(after, :latest, target) <= wait(before, :latest, target)

  spec start = clock_when_clear(after, :latest)
  if before.interval is :red and after.interval is :green {
    new_turn_fits(before, after, target)
    choice_saves_time(before, :latest, after.current, target)
    spec end = clock_after(before, :latest, after.current, after.clock)
    turns_grow(after, before, :latest, first_to_come(after), start, end, target)
  } else {
    turn_counts_down(before, after, target)
    if after.next is some(next) { choice_saves_time(before, :latest, next, target) }
    turns_grow(
      after,
      before,
      :latest,
      first_to_come(after),
      start,
      clock_when_clear(before, :latest),
      target,
    )
  }
}

proof fn pattern_wait_ends_no_sooner(before: Snapshot, after: Snapshot, target: Size) {
  require is_step_of_wait(before, after, target)
  claim time_between(before, after) + wait(after, :earliest, target)
    >= wait(before, :earliest, target)

  spec start = clock_when_clear(after, :earliest)
  calls_only_add_time(before, after, target)
  if before.interval is :red and after.interval is :green {
    new_turn_fits(before, after, target)
    choice_saves_time(before, :earliest, after.current, target)
    spec end = clock_after(before, :earliest, after.current, after.clock)
    turns_grow(before, after, :earliest, first_to_come(after), end, start, target)
  } else {
    turn_counts_down(before, after, target)
    if after.next is some(next) { choice_saves_time(before, :earliest, next, target) }
    turns_grow(
      before,
      after,
      :earliest,
      first_to_come(after),
      clock_when_clear(before, :earliest),
      start,
      target,
    )
  }
}

// One step of a called walk's wait in a resting green, in which another phase's call may come.
proof fn resting_walk_counts_down(
  before: Snapshot,
  after: Snapshot,
  target: Size,
  movement: Movement,
) {
  require may_follow(before, after), before.schedule is not none, rests_in(before, target)
  require is_waiting(before, target, movement), is_waiting(after, target, movement)

  spec time = time_between(before, after)
  claim time + latest_green(after, target, movement) <= latest_green(before, target, movement)
  claim time + earliest_green(after, target, movement) >= earliest_green(before, target, movement)

  spec due = until_walk(before, movement)
  spec left = crossing_left(before, movement)
  prove after.interval is :green and after.current == target
  prove time <= due and crossing_left(after, movement) == max(left - time, 0)
  walk_waits_in_limit(before, movement)
  split_fits(before, target)
  spec first = following(before.phases, target)
  spec start = clock_when_clear(before, :latest)
  turns_grow(after, before, :latest, first, start, start, target)
  if rests_in(after, target) {
    walk_stays_due(before, movement, left, max(left, time))
    clock_keeps_time(before, after, max(left, time))
  } else {
    prove left <= until_yield(before, from: 0)
    clock_runs_on(before, 0, left)
    prove wait(after, :latest, target) == until_yield(after, from: 0) + longest_absence(after)
    pattern_wait_is_bounded(after, :earliest, target)
    another_takes_time(after)
  }
}
