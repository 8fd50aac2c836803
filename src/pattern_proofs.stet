// What follows from the way that a pattern's splits are laid out. The proofs about a forecast and
// those about a signal both use these.
import ./pattern_rules {
  can_start, clock_after, clock_when_clear, ends_in_time, fits, follows_last_split, force_off,
  is_in_step, is_laid_out, is_schedule_for, longest_absence, reading, split, split_end,
  time_to_reach, total_of_splits, turn_on_clock,
}
import ./plan { Movement, Pattern, Phase, Seconds }
import ./range { Range }
import ./rules {
  Pace, clearance, first_to_come, following, guaranteed_green, latest_end, phases_from,
  protected_turn, protected_wait, rest_of_turn, steps, wait,
}
import ./schedule { Schedule }
import ./snapshot { Snapshot }
import ./wait_proofs

// The splits of the first `count` phases in the plan.
spec fn splits_before(phases: [Phase], pattern: Pattern, count: Int) -> Seconds {
  if 0 <= count <= phases.size { total_of_splits(pattern, phases[..count]) } else { 0 }
}

// What a plan asks of each of its patterns' splits.
pub spec fn splits_fill_cycle(phases: [Phase], pattern: Pattern) -> Bool {
  total_of_splits(pattern, phases) == pattern.cycle and every phase in phases {
    split(pattern, phase) >= guaranteed_green(phase) + clearance(phase)
  }
}

// What the clock reads as the split of phase `at` ends, going by the pattern alone.
pub spec fn planned_split_end(
  phases: [Phase],
  pattern: Pattern,
  coordinated: Size,
  at: Int,
) -> Seconds {
  first = phases.get(coordinated) else return 0
  clearance(first)
    + splits_before(phases, pattern, at + 1)
    - splits_before(phases, pattern, coordinated + 1)
    + if at < coordinated { pattern.cycle } else { 0 }
}

pub proof fn splits_add_up(phases: [Phase], pattern: Pattern, first: Size, end: Size) {
  require first <= end <= phases.size
  claim splits_before(phases, pattern, first) <= splits_before(phases, pattern, end)
  claim splits_before(phases, pattern, end)
    == splits_before(phases, pattern, first) + total_of_splits(pattern, phases[first..end])
  claim if end == first + 1 {
    splits_before(phases, pattern, end)
      == splits_before(phases, pattern, first) + split(pattern, phases[first])
  }
}

// Each split follows the one before, and ends before the coordinated phase's begins.
pub proof fn split_lines_up(phases: [Phase], pattern: Pattern, coordinated: Size, at: Size) {
  require coordinated < phases.size, at < phases.size, splits_fill_cycle(phases, pattern)

  spec end = planned_split_end(phases, pattern, coordinated, at)
  spec before =
    planned_split_end(phases, pattern, coordinated, if at == 0 { phases.size - 1 } else { at - 1 })
  spec start = clearance(phases[coordinated])
  claim start <= end <= pattern.cycle + start - split(pattern, phases[coordinated])
  claim if at != coordinated {
    end == before + split(pattern, phases[at]) and before >= start
  }

  splits_add_up(phases, pattern, at, at + 1)
  splits_add_up(phases, pattern, coordinated, coordinated + 1)  // The rest end before this split.
  splits_add_up(phases, pattern, 0, at)
  splits_add_up(phases, pattern, 0, coordinated)
  splits_add_up(phases, pattern, coordinated + 1, phases.size)
}

// Force-offs that are worked out in that way make the pattern's schedule, and give each phase room.
pub proof fn schedule_matches_pattern(phases: [Phase], pattern: Pattern, schedule: Schedule) {
  require schedule.force_offs.size == phases.size >= 2, splits_fill_cycle(phases, pattern)
  require schedule.pattern == pattern.name, schedule.cycle == pattern.cycle
  require phases[schedule.coordinated].name == pattern.coordinated
  require any movement in phases[schedule.coordinated].movements { movement.service is :recall }
  require every at in 0..phases.size {
    split_end(phases, schedule, at) == planned_split_end(phases, pattern, schedule.coordinated, at)
  }

  claim is_schedule_for(phases, pattern, schedule)
  claim fits(phases, schedule)

  prove every at in 0..phases.size { follows_last_split(phases, pattern, schedule, at) }

  prove every at in 0..phases.size { ends_in_time(phases, schedule, at) } by {
    split_lines_up(phases, pattern, schedule.coordinated, at)
  }
}

// The clock runs on from any moment, and starts again at the end of its cycle.
pub proof fn clock_runs_on(snapshot: Snapshot, from: Seconds, time: Seconds) {
  require snapshot.schedule is not none

  spec cycle = snapshot.schedule?.cycle else 0
  spec sum = reading(snapshot, from) + time
  claim if 0 <= sum < cycle { reading(snapshot, from + time) == sum }
  claim if cycle <= sum < cycle * 2 { reading(snapshot, from + time) == sum - cycle }
  claim if -cycle <= sum < 0 { reading(snapshot, from + time) == sum + cycle }
}

pub proof fn split_fits(snapshot: Snapshot, at: Int) {
  require snapshot.schedule is not none, is_laid_out(snapshot), 0 <= at < snapshot.phases.size
  claim if snapshot.schedule is some(schedule) {
    end = split_end(snapshot.phases, schedule, at)
    can_start(snapshot.phases, schedule, following(snapshot.phases, at), end)
      and can_start(snapshot.phases, schedule, schedule.coordinated, end)
      and force_off(schedule, schedule.coordinated) == 0
      and snapshot.phases.size >= 2
      and any movement in snapshot.phases[schedule.coordinated].movements {
        movement.service is :recall
      }
  }
}

// Whether phase `at` may come up when the clock reads `start`. With no pattern, any time will do.
pub spec fn may_come_up(snapshot: Snapshot, at: Int, start: Seconds) -> Bool {
  0 <= at < snapshot.phases.size
    and if snapshot.schedule is some(schedule) { can_start(snapshot.phases, schedule, at, start) }
}

// The same for all three times of a range, which have to be in one cycle.
pub spec fn comes_up_at(snapshot: Snapshot, at: Int, start: Range) -> Bool {
  first = reading(snapshot, start.earliest)
  last = reading(snapshot, start.latest)
  may_come_up(snapshot, at, first)
    and may_come_up(snapshot, at, last)
    and (snapshot.schedule is none or last - first == start.latest - start.earliest)
}

// Whether the coordinated phase comes up from `at` on, before `target` does.
pub spec fn passes_yield(snapshot: Snapshot, at: Int, target: Int) -> Bool {
  snapshot.schedule is some(schedule)
    and steps(snapshot.phases, at, schedule.coordinated) < steps(snapshot.phases, at, target)
}

// A phase that comes up in time has room for all that it's owed, and so has the one after it.
pub proof fn turn_fits(snapshot: Snapshot, pace: Pace, at: Int, start: Seconds) {
  require is_laid_out(snapshot), may_come_up(snapshot, at, start)
  claim turn_on_clock(snapshot, pace, at, start)
    >= protected_turn(snapshot, snapshot.phases[at])
    >= 0
  claim may_come_up(
    snapshot,
    following(snapshot.phases, at),
    clock_after(snapshot, pace, at, start),
  )
}

// So has every later one.
pub proof fn later_turns_fit(
  snapshot: Snapshot,
  pace: Pace,
  at: Size,
  start: Seconds,
  target: Size,
) {
  require is_laid_out(snapshot), may_come_up(snapshot, at, start), target < snapshot.phases.size
  decreases steps(snapshot.phases, at, target)

  spec time = time_to_reach(snapshot, pace, at, start, target)
  claim time
    >= phases_from(snapshot.phases, at, target).sum(phase => protected_turn(snapshot, phase))
    >= 0
  claim if snapshot.schedule is some(schedule) {
    may_come_up(
      snapshot,
      target,
      start + time - if passes_yield(snapshot, at, target) { schedule.cycle } else { 0 },
    )
  }

  if at != target {
    turn_fits(snapshot, pace, at, start)
    later_turns_fit(
      snapshot,
      pace,
      following(snapshot.phases, at),
      clock_after(snapshot, pace, at, start),
      target,
    )
  }
}

// A phase that's passed over leaves its time to the next.
pub proof fn passing_over_is_safe(snapshot: Snapshot, at: Size, start: Seconds, chosen: Size) {
  require is_laid_out(snapshot), may_come_up(snapshot, at, start), chosen < snapshot.phases.size
  require not passes_yield(snapshot, at, chosen)
  decreases steps(snapshot.phases, at, chosen)
  claim may_come_up(snapshot, chosen, start)

  if at != chosen and snapshot.schedule is not none {
    passing_over_is_safe(snapshot, following(snapshot.phases, at), start, chosen)
  }
}

// A signal that's in step clears in time for the phase that comes next.
pub proof fn clears_in_time(snapshot: Snapshot, pace: Pace) {
  require is_in_step(snapshot), latest_end(snapshot) >= 0 or snapshot.interval is :green

  spec start = clock_when_clear(snapshot, pace)
  claim may_come_up(snapshot, first_to_come(snapshot), start)
  claim reading(snapshot, rest_of_turn(snapshot, pace)) == start

  if snapshot.schedule is some(schedule) {
    split_fits(snapshot, snapshot.current)
    passing_over_is_safe(
      snapshot,
      following(snapshot.phases, snapshot.current),
      start,
      first_to_come(snapshot),
    )
  }
}

// Under a pattern, a wait shortens nothing, and is over within two cycles.
pub proof fn pattern_wait_is_bounded(snapshot: Snapshot, pace: Pace, target: Size) {
  require is_in_step(snapshot), latest_end(snapshot) >= 0 or snapshot.interval is :green
  require target < snapshot.phases.size, snapshot.schedule is not none
  claim wait(snapshot, pace, target) - rest_of_turn(snapshot, pace)
    >= protected_wait(snapshot, target) - rest_of_turn(snapshot, :earliest)
  claim if snapshot.schedule is some(schedule) {
    0 <= wait(snapshot, pace, target) <= schedule.cycle * 2
  }

  clears_in_time(snapshot, pace)
  later_turns_fit(snapshot, pace, first_to_come(snapshot), clock_when_clear(snapshot, pace), target)
}

// The coordinated green is back in time for its minimum and its crossings.
pub proof fn absence_fits(snapshot: Snapshot) {
  require is_laid_out(snapshot)
  claim if snapshot.schedule is some(schedule) {
    0
      <= longest_absence(snapshot)
      <= schedule.cycle - guaranteed_green(snapshot.phases[schedule.coordinated])
  }

  if snapshot.schedule is some(schedule) {
    spec at = schedule.coordinated
    later_turns_fit(
      snapshot,
      :latest,
      following(snapshot.phases, at),
      split_end(snapshot.phases, schedule, at),
      at,
    )
  }
}
