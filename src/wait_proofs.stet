// The lemmas about a wait that hold whether or not there's a pattern.
import ./pattern_proofs { absence_fits, clock_runs_on }
import ./pattern_rules {
  clock_after, is_in_step, is_laid_out, share_of_turns, share_on_clock, time_to_reach, until_yield,
  wait_on_clock,
}
import ./plan { Movement, Phase, Seconds }
import ./rules {
  Pace, first_to_come, following, is_called, is_past_wait_limit, latest_green, likely_now,
  likely_share, likely_turn, longest_cycle, longest_turn, phases_between, phases_from, rests_in,
  shows_green, steps, turn, until_walk, wait,
}
import ./snapshot { Snapshot }

pub proof fn first_and_rest(phases: [Phase], at: Size, target: Size) {
  require at < phases.size, target < phases.size, at != target
  claim phases_from(phases, at, target)
    == [phases[at]] + phases_from(phases, following(phases, at), target)
}

// With no pattern, the turns just add up.
proof fn turns_add_up_with_no_pattern(snapshot: Snapshot, pace: Pace, at: Size, target: Size) {
  require snapshot.schedule is none, at < snapshot.phases.size, target < snapshot.phases.size
  decreases steps(snapshot.phases, at, target)
  claim time_to_reach(snapshot, pace, at, 0, target)
    == phases_from(snapshot.phases, at, target).sum(phase => turn(snapshot, pace, phase))

  if at != target {
    first_and_rest(snapshot.phases, at, target)
    turns_add_up_with_no_pattern(snapshot, pace, following(snapshot.phases, at), target)
  }
}

proof fn shares_add_up_with_no_pattern(snapshot: Snapshot, at: Size, target: Size, name: Str) {
  require snapshot.schedule is none, at < snapshot.phases.size, target < snapshot.phases.size
  decreases steps(snapshot.phases, at, target)
  claim share_of_turns(snapshot, at, 0, target, name)
    == phases_from(snapshot.phases, at, target).sum(phase => {
      if phase.name == name { likely_turn(snapshot, phase) } else { 0 }
    })

  if at != target {
    first_and_rest(snapshot.phases, at, target)
    shares_add_up_with_no_pattern(snapshot, following(snapshot.phases, at), target, name)
  }
}

pub proof fn between_starts_at_first(snapshot: Snapshot, target: Size) {
  require target < snapshot.phases.size
  claim phases_between(snapshot, target)
    == phases_from(snapshot.phases, first_to_come(snapshot), target)
}

// Either way, a wait can be worked out a turn at a time.
pub proof fn wait_goes_by_turns(snapshot: Snapshot, pace: Pace, target: Size) {
  require target < snapshot.phases.size
  claim wait(snapshot, pace, target) == wait_on_clock(snapshot, pace, target)

  between_starts_at_first(snapshot, target)
  if snapshot.schedule is none {
    turns_add_up_with_no_pattern(snapshot, pace, first_to_come(snapshot), target)
  }
}

pub proof fn share_goes_by_turns(snapshot: Snapshot, target: Size, name: Str) {
  require target < snapshot.phases.size
  claim likely_share(snapshot, target, name)
    == share_on_clock(snapshot, target, name)
      + if snapshot.phases[snapshot.current].name == name { likely_now(snapshot) } else { 0 }

  if snapshot.schedule is none {
    shares_add_up_with_no_pattern(snapshot, first_to_come(snapshot), target, name)
  }
}

// A phase with no call is likely to take no time.
pub proof fn share_needs_a_call(
  snapshot: Snapshot,
  at: Size,
  start: Seconds,
  target: Size,
  name: Str,
) {
  require is_laid_out(snapshot), at < snapshot.phases.size, target < snapshot.phases.size
  decreases steps(snapshot.phases, at, target)
  claim if share_of_turns(snapshot, at, start, target, name) > 0 {
    any phase in snapshot.phases { phase.name == name and is_called(snapshot, phase) }
  }

  if at != target {
    share_needs_a_call(
      snapshot,
      following(snapshot.phases, at),
      clock_after(snapshot, :likely, at, start),
      target,
      name,
    )
  }
}

// A walk in a resting green waits for this yield point or the next, at the latest, and then for its
// phase to return.
pub proof fn walk_waits_in_limit(snapshot: Snapshot, movement: Movement) {
  require rests_in(snapshot, snapshot.current), is_in_step(snapshot)
  require snapshot.phases[snapshot.current].movements.has(movement)

  spec due = until_walk(snapshot, movement)
  spec latest = latest_green(snapshot, snapshot.current, movement)
  claim 0 <= due <= latest
  claim if snapshot.schedule is some(schedule) {
    snapshot.current == schedule.coordinated
      and latest
        == wait(snapshot, :latest, snapshot.current)
          + if due > until_yield(snapshot, from: 0) { schedule.cycle } else { 0 }
  }

  claim if not shows_green(snapshot, snapshot.current, movement) {
    not is_past_wait_limit(snapshot, latest)
  }

  if snapshot.schedule is some(schedule) {
    absence_fits(snapshot)
    clock_runs_on(snapshot, 0, due)
  }
}

// No phase comes up twice on the way to `target`, and the current one only comes up again if the
// next has already been chosen.
pub proof fn phases_between_fit_in_cycle(snapshot: Snapshot, target: Size) {
  require target < snapshot.phases.size

  spec between = longest_cycle(phases_between(snapshot, target))
  claim between <= longest_cycle(snapshot.phases)
  claim if snapshot.next is none {
    longest_turn(snapshot.phases[snapshot.current]) + between <= longest_cycle(snapshot.phases)
  }
}
