// The terms that the claims use for a signal that's running a pattern. Like those in rules.stet,
// they share no helper with the code that they judge. Each also gives a neutral answer when there's
// no pattern, so that one claim can cover both kinds of signal.
import ./fault_rules { any_phase_is_skipped, is_out_of_step }
import ./plan { Movement, Pattern, Phase, PositiveTiming, Seconds }
import ./rules {
  Pace, clearance, first_to_come, following, guaranteed_green, rest_of_turn, steps, turn,
  whole_crossing,
}
import ./schedule { Schedule }
import ./snapshot { Snapshot }

pub spec fn is_coordinated(snapshot: Snapshot, phase: Int) -> Bool {
  snapshot.schedule is some(schedule) and schedule.coordinated == phase
}

// What a clock reads at `time` after it read 0.
pub spec fn within_cycle(cycle: PositiveTiming, time: Seconds) -> Seconds {
  opaque

  claim 0 <= result < cycle
  claim if 0 <= time < cycle { result == time }

  Seconds.units(time.units.floor_mod(cycle.units))
}

// What the clock reads at `time` after the report, or 0 if there's no pattern.
pub spec fn reading(snapshot: Snapshot, time: Seconds) -> Seconds {
  schedule = snapshot.schedule else return 0
  within_cycle(schedule.cycle, snapshot.clock + time)
}

// The time from a moment until the clock reads 0. That moment is `from` after the report's.
pub spec fn until_yield(snapshot: Snapshot, from: Seconds) -> Seconds {
  schedule = snapshot.schedule else return 0
  if reading(snapshot, from) == 0 { 0 } else { schedule.cycle - reading(snapshot, from) }
}

pub spec fn force_off(schedule: Schedule, phase: Int) -> Seconds {
  schedule.force_offs.get(phase) else 0
}

// Whether the clock can say what comes next, if there's a pattern.
pub spec fn is_in_step(snapshot: Snapshot) -> Bool {
  snapshot.schedule is none
    or (is_laid_out(snapshot)
      and not is_out_of_step(snapshot)
      and not any_phase_is_skipped(snapshot))
}

// What's left of the current green, if traffic alone would leave it `left`.
pub spec fn held_to_clock(snapshot: Snapshot, left: Seconds) -> Seconds {
  schedule = snapshot.schedule else return left
  if snapshot.current == schedule.coordinated { return until_yield(snapshot, from: 0) }
  min(left, force_off(schedule, snapshot.current) - snapshot.clock)
}

// What the clock reads as the split of phase `at` ends.
pub spec fn split_end(phases: [Phase], schedule: Schedule, at: Int) -> Seconds {
  phase = phases.get(at) else return 0
  force_off(schedule, at) + clearance(phase)
}

pub spec fn split(pattern: Pattern, phase: Phase) -> Seconds {
  pattern.splits.get(phase.name) else 0
}

pub spec fn total_of_splits(pattern: Pattern, phases: [Phase]) -> Seconds {
  phases.sum(phase => split(pattern, phase))
}

// Whether `schedule` is this pattern's. After the coordinated phase's yellow and red, the other
// splits lie end to end.
pub spec fn is_schedule_for(phases: [Phase], pattern: Pattern, schedule: Schedule) -> Bool {
  opaque

  schedule.pattern == pattern.name
    and schedule.cycle == pattern.cycle
    and phases.get(schedule.coordinated)?.name == pattern.coordinated
    and force_off(schedule, schedule.coordinated) == 0
    and every at in 0..phases.size { follows_last_split(phases, pattern, schedule, at) }
}

pub spec fn follows_last_split(
  phases: [Phase],
  pattern: Pattern,
  schedule: Schedule,
  at: Int,
) -> Bool {
  phase = phases.get(at) else return false
  before = if at == 0 { phases.size - 1 } else { at - 1 }
  at == schedule.coordinated
    or split_end(phases, schedule, at)
      == split_end(phases, schedule, before) + split(pattern, phase)
}

// The latest that the clock may read, within one cycle, as the green of phase `at` ends.
pub spec fn deadline(schedule: Schedule, at: Int) -> Seconds {
  if at == schedule.coordinated { schedule.cycle } else { force_off(schedule, at) }
}

// Whether a green that begins when the clock reads `start` has time for its minimum and any
// crossing.
pub spec fn can_start(phases: [Phase], schedule: Schedule, at: Int, start: Seconds) -> Bool {
  phase = phases.get(at) else return false
  coordinated = phases.get(schedule.coordinated) else return false
  clearance(coordinated) <= start and start + guaranteed_green(phase) <= deadline(schedule, at)
}

// Whether each split ends in time for the next phase, and for the coordinated one.
pub spec fn fits(phases: [Phase], schedule: Schedule) -> Bool {
  opaque

  coordinated = phases.get(schedule.coordinated) else return false
  schedule.force_offs.size == phases.size >= 2
    and force_off(schedule, schedule.coordinated) == 0
    and (any movement in coordinated.movements { movement.service is :recall })
    and every at in 0..phases.size { ends_in_time(phases, schedule, at) }
}

pub spec fn ends_in_time(phases: [Phase], schedule: Schedule, at: Int) -> Bool {
  end = split_end(phases, schedule, at)
  can_start(phases, schedule, following(phases, at), end)
    and can_start(phases, schedule, schedule.coordinated, end)
}

// This holds of every snapshot that's read from a request.
pub spec fn is_laid_out(snapshot: Snapshot) -> Bool {
  schedule = snapshot.schedule else return true
  fits(snapshot.phases, schedule) and (snapshot.next is none or snapshot.interval is not :green)
}

// What the clock reads once phase `at` has cleared, if that came up when it read `start`. The
// coordinated phase waits for the yield point, and no other runs past its split.
pub spec fn clock_after(snapshot: Snapshot, pace: Pace, at: Int, start: Seconds) -> Seconds {
  schedule = snapshot.schedule else return start
  phase = snapshot.phases.get(at) else return start
  end = split_end(snapshot.phases, schedule, at)
  if at == schedule.coordinated { end } else { min(start + turn(snapshot, pace, phase), end) }
}

// How long that turn takes. The clock starts again during the coordinated phase's.
pub spec fn turn_on_clock(snapshot: Snapshot, pace: Pace, at: Int, start: Seconds) -> Seconds {
  phase = snapshot.phases.get(at) else return 0
  schedule = snapshot.schedule else return turn(snapshot, pace, phase)
  clock_after(snapshot, pace, at, start)
    - start
    + if at == schedule.coordinated { schedule.cycle } else { 0 }
}

// The time from then until `target` comes up.
pub spec fn time_to_reach(
  snapshot: Snapshot,
  pace: Pace,
  at: Int,
  start: Seconds,
  target: Int,
) -> Seconds {
  decreases steps(snapshot.phases, at, target)

  if at == target or not (0 <= at < snapshot.phases.size and 0 <= target < snapshot.phases.size) {
    return 0
  }

  end = clock_after(snapshot, pace, at, start)
  turn_on_clock(snapshot, pace, at, start)
    + time_to_reach(snapshot, pace, following(snapshot.phases, at), end, target)
}

// How much of that time is likely to be spent on the phase called `name`.
pub spec fn share_of_turns(
  snapshot: Snapshot,
  at: Int,
  start: Seconds,
  target: Int,
  name: Str,
) -> Seconds {
  decreases steps(snapshot.phases, at, target)

  if at == target or not (0 <= at < snapshot.phases.size and 0 <= target < snapshot.phases.size) {
    return 0
  }

  end = clock_after(snapshot, :likely, at, start)
  own = if snapshot.phases[at].name == name {
    turn_on_clock(snapshot, :likely, at, start)
  } else {
    0
  }

  own + share_of_turns(snapshot, following(snapshot.phases, at), end, target, name)
}

// What the clock will read once the current phase has cleared.
pub spec fn clock_when_clear(snapshot: Snapshot, pace: Pace) -> Seconds {
  if snapshot.schedule is none { return 0 }
  if is_coordinated(snapshot, snapshot.current) {
    clearance(snapshot.phases[snapshot.current])
  } else {
    snapshot.clock + rest_of_turn(snapshot, pace)
  }
}

pub spec fn wait_on_clock(snapshot: Snapshot, pace: Pace, target: Size) -> Seconds {
  start = clock_when_clear(snapshot, pace)
  rest_of_turn(snapshot, pace)
    + time_to_reach(snapshot, pace, first_to_come(snapshot), start, target)
}

pub spec fn share_on_clock(snapshot: Snapshot, target: Size, name: Str) -> Seconds {
  share_of_turns(
    snapshot,
    first_to_come(snapshot),
    clock_when_clear(snapshot, :likely),
    target,
    name,
  )
}

// The longest time from a yield point until the coordinated green returns.
pub spec fn longest_absence(snapshot: Snapshot) -> Seconds {
  schedule = snapshot.schedule else return 0
  at = schedule.coordinated
  start = split_end(snapshot.phases, schedule, at)
  start + time_to_reach(snapshot, :latest, following(snapshot.phases, at), start, at)
}

// When a resting green begins a walk that it could begin after `ready`, but for its pattern.
pub spec fn walk_start(snapshot: Snapshot, movement: Movement, ready: Seconds) -> Seconds {
  room = until_yield(snapshot, from: ready)
  if snapshot.schedule is not none and whole_crossing(movement) > room {
    ready + room + 0.1
  } else {
    ready
  }
}
