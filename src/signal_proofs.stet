// What holds of every run of a signal that follows its plan. These tie the figures in rules.stet,
// which the forecast is proved to give, to what a driver would see.
part signal_pattern_proofs

import ./fault_rules {
  any_phase_is_skipped, call_is_overdue, first_walk_is_overdue, green_can_end, interval_is_overdue,
  is_out_of_step, push_is_overdue, recalled_turns, resting_walk_is_overdue, soonest_start,
  time_wanted,
}
import ./faults { first_fault }
import ./forecast { outlook }
import ./pattern_proofs {
  clears_in_time, clock_runs_on, may_come_up, passes_yield, passing_over_is_safe,
  pattern_wait_is_bounded, split_fits,
}
import ./pattern_rules {
  clock_after, clock_when_clear, force_off, is_coordinated, is_in_step, is_laid_out,
  longest_absence, reading, time_to_reach, turn_on_clock, until_yield, walk_start,
}
import ./plan { Movement, Phase, Seconds }
import ./rules {
  Pace, another_is_called, clearance, crossing_left, crossings_left, earliest_end, earliest_green,
  earliest_now, earliest_turn, first_to_come, following, guaranteed_green, has_call,
  has_stuck_detector, is_called, is_past_wait_limit, is_promised, is_recalled, latest_end,
  latest_green, longest_cycle, longest_green, longest_wait, phases_between, phases_from,
  protected_turn, rest_of_turn, rests_in, shows_green, steps, time_contested, turn, until_walk,
  wait, walk_age, whole_crossing,
}
import ./signal_rules {
  are_true_pushes, comes_next, describes, duration, follows_plan, is_called_throughout,
  is_true_wait, keeps_to_pattern, may_follow, starts_with_green, time_between, waits_throughout,
  walk_goes_on,
}
import ./snapshot { Snapshot }
import ./wait_proofs { walk_waits_in_limit }

// Whoever else arrives, a movement that's told to wait is green by its latest time. The run starts
// at the moment that the report describes.
pub proof fn no_wait_outlasts_latest(
  report: Snapshot,
  run: [Snapshot],
  target: Size,
  movement: Movement,
) {
  require not run.is_empty(), follows_plan(run), describes(report, run[0])
  require target < report.phases.size, report.phases[target].movements.has(movement)
  require not interval_is_overdue(report, grace: 0), keeps_to_pattern(report)
  require every snapshot in run { not shows_green(snapshot, target, movement) }
  claim if outlook(report, target, movement) is :waits(wait) { duration(run) <= wait.time.latest }

  if is_waiting(report, target, movement) {
    understating_is_safe(report, run[0], target, movement)
    latest_counts_down(run, target, movement)
    latest_fits_in_limit(run[run.size - 1], target, movement)
  }
}

// And it isn't green before its earliest time.
pub proof fn no_green_comes_early(
  report: Snapshot,
  run: [Snapshot],
  target: Size,
  movement: Movement,
) {
  require not run.is_empty(), follows_plan(run), describes(report, run[0])
  require target < report.phases.size, report.phases[target].movements.has(movement)
  require not interval_is_overdue(report, grace: 0), keeps_to_pattern(report)
  require shows_green(run[run.size - 1], target, movement)
  claim if outlook(report, target, movement) is :waits(wait) { duration(run) >= wait.time.earliest }

  if is_waiting(report, target, movement) {
    understating_is_safe(report, run[0], target, movement)
    earliest_counts_down(run, target, movement)
  }
}

// From the start of any green on, a signal that follows its plan never gets an error.
pub proof fn is_never_faulty(report: Snapshot, run: [Snapshot]) {
  require starts_with_green(run), follows_plan(run), describes(report, run[run.size - 1])
  require is_true_wait(run, report.waited), are_true_pushes(run, report)
  claim keeps_to_pattern(report) and first_fault(report) is none

  stays_on_time(run)
  soonest_start_stays(report, run[run.size - 1], report.current)
  no_interval_or_call_is_overdue(report, run)
  no_resting_walk_is_overdue(report, run)
  no_push_is_overdue(report, run)
  no_first_walk_is_overdue(run)
  no_phase_is_skipped(run)
}

// The proofs above really cover any traffic: whatever the signal is about to do, new calls may
// arrive first.
pub proof fn calls_may_come_at_any_moment(before: Snapshot, after: Snapshot) {
  require is_on_time(before), keeps_to_pattern(before)
  require identical(after, Snapshot { ..before, calls: after.calls })
  require every name: Text {
    if before.calls.has(name) { after.calls.has(name) }
  }

  require another_is_called(before) or before.waited == 0
  claim may_follow(before, after)
}

// Those four are the results. The rest of this module is the lemmas that lead to them.

// The interval isn't overdue, and no walk has begun since another phase was called.
spec fn is_on_time(snapshot: Snapshot) -> Bool {
  if snapshot.interval is not :green { return latest_end(snapshot) >= 0 }
  snapshot.next is none
    and not interval_is_overdue(snapshot, grace: 0)
    and every movement in snapshot.phases[snapshot.current].movements {
      if another_is_called(snapshot) and walk_age(snapshot, movement) is some(age) {
        age >= time_contested(snapshot)
      }
    }
}

proof fn stays_on_time(run: [Snapshot]) {
  require starts_with_green(run), follows_plan(run)

  spec last = run[run.size - 1]
  claim is_on_time(last)
  claim every snapshot in run { keeps_to_pattern(snapshot) }
  claim every snapshot in run {
    snapshot.phases == last.phases and snapshot.schedule == last.schedule
  }

  if run.size > 1 {
    stays_on_time(run[..run.size - 1])
    step_is_on_time(run[run.size - 2], last)
    step_keeps_to_pattern(run[run.size - 2], last)
  }
}

proof fn step_is_on_time(before: Snapshot, after: Snapshot) {
  require may_follow(before, after), is_on_time(before)
  claim is_on_time(after)

  // The first yield point since another phase's call is the same one at both ends of the step.
  if is_coordinated(before, before.current) and before.interval is :green {
    clock_keeps_time(before, after, -time_contested(before))
    clock_runs_on(before, -time_contested(before), time_contested(before))
  }
}

proof fn understating_is_on_time(report: Snapshot, signal: Snapshot) {
  require describes(report, signal), not interval_is_overdue(signal, grace: 0)
  claim not interval_is_overdue(report, grace: 0)
}

proof fn no_interval_or_call_is_overdue(report: Snapshot, run: [Snapshot]) {
  require starts_with_green(run), follows_plan(run), describes(report, run[run.size - 1])
  require is_true_wait(run, report.waited)
  claim not interval_is_overdue(report, grace: 0)
  claim not call_is_overdue(report, grace: 0)

  stays_on_time(run)
  understating_is_on_time(report, run[run.size - 1])
  prove every since in 0..run.size {
    every target, phase in run[since].phases {
      every movement in phase.movements {
        if waits_throughout(run[since..], target, movement) {
          not is_past_wait_limit(report, duration(run[since..]))
        }
      }
    }
  } by {
    stays_on_time(run[..since + 1])
    call_is_served_in_time(run[since..], target, movement)
  }
}

proof fn no_resting_walk_is_overdue(report: Snapshot, run: [Snapshot]) {
  require not run.is_empty(), follows_plan(run), describes(report, run[run.size - 1])
  require run[0].elapsed == 0, are_true_pushes(run, report)
  require every snapshot in run { keeps_to_pattern(snapshot) }
  claim every movement in report.phases[report.current].movements {
    not resting_walk_is_overdue(report, movement, grace: 0)
  }

  spec last = run[run.size - 1]
  prove every movement in report.phases[report.current].movements {
    not resting_walk_is_overdue(report, movement, grace: 0)
  } by {
    spec wanted = time_wanted(report, movement)
    if movement.service is :recall {
      called_walk_keeps_up(run, movement, wanted)
    } else {
      prove every since in 0..run.size {
        if is_called_throughout(run[since..], movement)
            and duration(run[since..]) >= wanted
            and is_idle_in_rest(last, movement, wanted) {
          walk_start(last, movement, ready: -wanted) >= 0
        }
      } by {
        called_walk_keeps_up(run[since..], movement, wanted)
      }
    }
  }
}

// Whether this is a crosswalk of the green phase, whose green began and whose last crossing ended
// at least `time` ago.
spec fn is_idle(snapshot: Snapshot, movement: Movement, time: Seconds) -> Bool {
  snapshot.interval is :green
    and snapshot.phases[snapshot.current].movements.has(movement)
    and movement.crosswalk is not none
    and snapshot.elapsed >= time > 0
    and if walk_age(snapshot, movement) is some(age) { age >= whole_crossing(movement) + time }
}

spec fn is_idle_in_rest(snapshot: Snapshot, movement: Movement, time: Seconds) -> Bool {
  rests_in(snapshot, snapshot.current) and is_idle(snapshot, movement, time)
}

// No time passes with a crosswalk that's both called and idle, unless its walk is put off.
proof fn called_walk_keeps_up(run: [Snapshot], movement: Movement, time: Seconds) {
  require not run.is_empty(), follows_plan(run), is_called_throughout(run, movement)
  require every snapshot in run { keeps_to_pattern(snapshot) }

  spec last = run[run.size - 1]
  claim if is_idle_in_rest(last, movement, time)
      and (time <= duration(run) or run[0].elapsed == 0) {
    walk_start(last, movement, ready: -time) >= 0
  }

  if run.size > 1 {
    spec before = run[run.size - 2]
    called_walk_keeps_up(run[..run.size - 1], movement, time - time_between(before, last))
    if is_idle_in_rest(last, movement, time) { step_keeps_walk_up(before, last, movement, time) }
  }
}

proof fn step_keeps_walk_up(before: Snapshot, after: Snapshot, movement: Movement, time: Seconds) {
  require may_follow(before, after), keeps_to_pattern(before), has_call(before, movement)
  require is_idle_in_rest(after, movement, time)

  spec ready = time_between(before, after) - time
  claim if ready < 0 { is_idle_in_rest(before, movement, -ready) }
  claim if ready >= 0 or walk_start(before, movement, ready) >= 0 {
    walk_start(after, movement, ready: -time) >= 0
  }

  walk_stays_due(before, movement, ready, 0)
}

// A walk that's put off is due at the same moment, however much later it's asked for.
proof fn walk_stays_due(snapshot: Snapshot, movement: Movement, ready: Seconds, later: Seconds) {
  require is_laid_out(snapshot), rests_in(snapshot, snapshot.current)
  require snapshot.phases[snapshot.current].movements.has(movement)
  claim if ready <= later <= walk_start(snapshot, movement, ready) {
    walk_start(snapshot, movement, later) == walk_start(snapshot, movement, ready)
  }
}

proof fn no_push_is_overdue(report: Snapshot, run: [Snapshot]) {
  require starts_with_green(run), follows_plan(run), describes(report, run[run.size - 1])
  require are_true_pushes(run, report)
  claim every movement in report.phases[report.current].movements {
    not push_is_overdue(report, movement, grace: 0)
  }

  spec last = run[run.size - 1]
  prove every movement in report.phases[report.current].movements {
    every since in 0..run.size {
      if waits_throughout(run[since..], report.current, movement) {
        not is_past_wait_limit(report, duration(run[since..]))
      }
    }
  } by {
    stays_on_time(run)
    stays_on_time(run[..since + 1])
    call_is_served_in_time(run[since..], report.current, movement)
  }

  prove every movement in report.phases[report.current].movements {
    every since in 0..run.size {
      if is_called_throughout(run[since..], movement)
          and last.interval is :green
          and movement.crosswalk is some(crosswalk)
          and walk_age(last, movement) is some(age) {
        not is_past_wait_limit(report, min(duration(run[since..]), age - crosswalk.walk))
      }
    }
  } by {
    stays_on_time(run)
    walk_returns_in_time(run[since..], movement)
  }
}

// A call that outlasts its walk sits through the flashing clearance, and then through no more than
// what's left of a green that another phase is waiting for.
proof fn walk_returns_in_time(run: [Snapshot], movement: Movement) {
  require not run.is_empty(), follows_plan(run), is_called_throughout(run, movement)
  require every snapshot in run { keeps_to_pattern(snapshot) }
  require is_on_time(run[run.size - 1])

  spec last = run[run.size - 1]
  claim if last.interval is :green
      and last.phases[last.current].movements.has(movement)
      and movement.crosswalk is some(crosswalk)
      and walk_age(last, movement) is some(age) {
    not is_past_wait_limit(last, min(duration(run), age - crosswalk.walk))
  }

  if movement.crosswalk is some(crosswalk) and walk_age(last, movement) is some(age) {
    walk_began_in_green(run, movement)
    idle_walk_gives_way(run, movement, min(duration(run), age - whole_crossing(movement)))
    if last.interval is :green and last.phases[last.current].movements.has(movement) {
      idle_fits_in_limit(last, movement)
    }
  }
}

proof fn walk_began_in_green(run: [Snapshot], movement: Movement) {
  require not run.is_empty(), follows_plan(run)

  spec last = run[run.size - 1]
  claim if last.interval is :green
      and last.phases[last.current].movements.has(movement)
      and walk_age(last, movement) is some(age) {
    min(age, duration(run)) <= last.elapsed
  }

  if run.size > 1 { walk_began_in_green(run[..run.size - 1], movement) }
}

// A crosswalk is only called and idle while another phase waits, or a pattern puts its walk off.
proof fn idle_walk_gives_way(run: [Snapshot], movement: Movement, time: Seconds) {
  require not run.is_empty(), follows_plan(run), is_called_throughout(run, movement)
  require every snapshot in run { keeps_to_pattern(snapshot) }

  spec last = run[run.size - 1]
  claim if is_idle(last, movement, time) and time <= duration(run) {
    time <= longest_idle(last, movement)
  }

  if run.size > 1 and is_idle(last, movement, time) and time <= duration(run) {
    spec before = run[run.size - 2]
    spec earlier = time - time_between(before, last)
    idle_walk_gives_way(run[..run.size - 1], movement, earlier)
    called_walk_keeps_up(run[..run.size - 1], movement, earlier)
    step_gives_way(before, last, movement, time)
  }
}

spec fn longest_idle(snapshot: Snapshot, movement: Movement) -> Seconds {
  put_off = if snapshot.schedule is none { 0 } else { whole_crossing(movement) }
  put_off + if another_is_called(snapshot) { time_contested(snapshot) } else { 0 }
}

proof fn idle_fits_in_limit(snapshot: Snapshot, movement: Movement) {
  require is_on_time(snapshot), is_in_step(snapshot), snapshot.interval is :green
  require snapshot.phases[snapshot.current].movements.has(movement)

  spec flashing = movement.crosswalk?.clearance else 0
  claim every time: Seconds {
    if time <= flashing + longest_idle(snapshot, movement) {
      not is_past_wait_limit(snapshot, time)
    }
  }

  if snapshot.schedule is some(schedule) {
    // The split before this phase's leaves it room for any crossing.
    split_fits(
      snapshot,
      if snapshot.current == 0 { snapshot.phases.size - 1 } else { snapshot.current - 1 },
    )
    prove whole_crossing(movement)
      <= guaranteed_green(snapshot.phases[snapshot.current])
      <= schedule.cycle
  }
}

proof fn step_gives_way(before: Snapshot, after: Snapshot, movement: Movement, time: Seconds) {
  require may_follow(before, after), keeps_to_pattern(before), has_call(before, movement)
  require is_idle(after, movement, time)

  spec earlier = time - time_between(before, after)
  claim if earlier > 0 { is_idle(before, movement, earlier) }
  claim if another_is_called(before) {
    longest_idle(after, movement) == longest_idle(before, movement) + time_between(before, after)
  } else if earlier <= 0 or walk_start(before, movement, ready: -earlier) >= 0 {
    time <= longest_idle(after, movement)
  }

  if not another_is_called(before) { walk_stays_due(before, movement, -earlier, 0) }
}

spec fn has_first_walks(snapshot: Snapshot) -> Bool {
  every movement in snapshot.phases[snapshot.current].movements {
    not first_walk_is_overdue(snapshot, movement, grace: 0)
  }
}

proof fn no_first_walk_is_overdue(run: [Snapshot]) {
  require not run.is_empty(), follows_plan(run), run[0].elapsed == 0
  claim has_first_walks(run[run.size - 1])

  if run.size > 1 {
    no_first_walk_is_overdue(run[..run.size - 1])
    step_keeps_first_walks(run[run.size - 2], run[run.size - 1])
  }
}

proof fn step_keeps_first_walks(before: Snapshot, after: Snapshot) {
  require may_follow(before, after), has_first_walks(before)
  claim has_first_walks(after)
}

// A green only ends for another phase's call, which is still there when the next one is chosen.
spec fn is_fair_choice(snapshot: Snapshot) -> Bool {
  if snapshot.interval is :green { return snapshot.next is none }
  another_is_called(snapshot)
    and snapshot.next != snapshot.current
    and not any_phase_is_skipped(snapshot)
}

proof fn no_phase_is_skipped(run: [Snapshot]) {
  require not run.is_empty(), follows_plan(run), run[0].interval is :green, run[0].next is none
  claim is_fair_choice(run[run.size - 1])

  if run.size > 1 {
    no_phase_is_skipped(run[..run.size - 1])
    step_is_fair(run[run.size - 2], run[run.size - 1])
  }
}

proof fn step_is_fair(before: Snapshot, after: Snapshot) {
  require may_follow(before, after), is_fair_choice(before)
  claim is_fair_choice(after)
}

proof fn call_is_served_in_time(run: [Snapshot], target: Size, movement: Movement) {
  require not run.is_empty(), follows_plan(run), is_on_time(run[0]), keeps_to_pattern(run[0])
  require target < run[0].phases.size, run[0].phases[target].movements.has(movement)
  require waits_throughout(run, target, movement)
  claim not is_past_wait_limit(run[0], duration(run))

  latest_counts_down(run, target, movement)
  latest_fits_in_limit(run[0], target, movement)
  latest_fits_in_limit(run[run.size - 1], target, movement)
}

proof fn latest_fits_in_limit(snapshot: Snapshot, target: Size, movement: Movement) {
  require is_waiting(snapshot, target, movement)
  claim latest_green(snapshot, target, movement) >= 0
  claim not is_past_wait_limit(snapshot, latest_green(snapshot, target, movement))

  if rests_in(snapshot, target) {
    walk_waits_in_limit(snapshot, movement)
  } else if snapshot.schedule is not none {
    pattern_wait_is_bounded(snapshot, :latest, target)
  } else if snapshot.interval is :green {
    wait_fits_in_cycle(snapshot, target)
  }
}

proof fn understating_is_safe(
  report: Snapshot,
  signal: Snapshot,
  target: Size,
  movement: Movement,
) {
  require describes(report, signal), is_waiting(report, target, movement)
  claim is_waiting(signal, target, movement)
  claim earliest_green(signal, target, movement) == earliest_green(report, target, movement)
  claim latest_green(signal, target, movement) <= latest_green(report, target, movement)

  if report.schedule is some(schedule) {
    soonest_start_stays(report, signal, report.current)
    split_fits(report, report.current)
    spec first = first_to_come(report)
    spec start = clock_when_clear(report, :earliest)
    prove clock_when_clear(signal, :earliest) == start
    turns_grow(report, signal, :earliest, first, start, start, target)
    turns_grow(signal, report, :earliest, first, start, start, target)
    turns_grow(
      signal,
      report,
      :latest,
      first,
      clock_when_clear(signal, :latest),
      clock_when_clear(report, :latest),
      target,
    )
  }
}

// Whether the forecast for this report says that the movement `waits`.
spec fn is_waiting(snapshot: Snapshot, target: Size, movement: Movement) -> Bool {
  target < snapshot.phases.size
    and snapshot.phases[target].movements.has(movement)
    and (snapshot.interval is not :green or snapshot.next is none)
    and latest_end(snapshot) >= 0
    and keeps_to_pattern(snapshot)
    and is_promised(snapshot, target, movement)
    and not shows_green(snapshot, target, movement)
}

proof fn latest_counts_down(run: [Snapshot], target: Size, movement: Movement) {
  require not run.is_empty(), follows_plan(run), is_waiting(run[0], target, movement)
  require every snapshot in run { not shows_green(snapshot, target, movement) }

  spec last = run[run.size - 1]
  claim is_waiting(last, target, movement)
  claim duration(run) + latest_green(last, target, movement)
    <= latest_green(run[0], target, movement)

  if run.size > 1 {
    latest_counts_down(run[..run.size - 1], target, movement)
    promise_is_kept(run[run.size - 2], last, target, movement)
    latest_never_slips(run[run.size - 2], last, target, movement)
  }
}

proof fn promise_is_kept(before: Snapshot, after: Snapshot, target: Size, movement: Movement) {
  require may_follow(before, after), is_waiting(before, target, movement)
  claim shows_green(after, target, movement) or is_waiting(after, target, movement)

  step_keeps_to_pattern(before, after)
}

proof fn latest_never_slips(before: Snapshot, after: Snapshot, target: Size, movement: Movement) {
  require may_follow(before, after)
  require is_waiting(before, target, movement), is_waiting(after, target, movement)
  claim time_between(before, after) + latest_green(after, target, movement)
    <= latest_green(before, target, movement)

  if before.schedule is not none {
    if rests_in(before, target) {
      resting_walk_counts_down(before, after, target, movement)
    } else {
      wait_goes_on(before, after, target, movement)
      pattern_wait_ends_no_later(before, after, target)
    }
  } else if before.interval is :green and after.interval is :green {
    if another_is_called(before) {
      crossings_count_down(before, after)
    } else {
      prove rests_in(before, target)
      wait_fits_in_cycle(after, target)
    }
  } else {
    if after.interval is :green {
      skips_only_uncalled(before, after.current, target)
      green_fits_in_longest(after)
      prove phases_from(before.phases, after.current, target)
        == [after.phases[after.current]] + phases_between(after, target)
    } else if after.next is some(next) {
      skips_only_uncalled(before, next, target)
    }
  }
}

// Until the earliest time has passed, the movement is still waiting.
proof fn earliest_counts_down(run: [Snapshot], target: Size, movement: Movement) {
  require not run.is_empty(), follows_plan(run), is_waiting(run[0], target, movement)

  spec last = run[run.size - 1]
  spec left = earliest_green(run[0], target, movement) - duration(run)
  claim if left > 0 {
    is_waiting(last, target, movement) and earliest_green(last, target, movement) >= left
  }

  if run.size > 1 {
    earliest_counts_down(run[..run.size - 1], target, movement)
    spec before = run[run.size - 2]
    if is_waiting(before, target, movement) {
      promise_is_kept(before, last, target, movement)
      green_comes_when_due(before, last, target, movement)
      if is_waiting(last, target, movement) { earliest_never_jumps(before, last, target, movement) }
    }
  }
}

proof fn green_comes_when_due(before: Snapshot, after: Snapshot, target: Size, movement: Movement) {
  require may_follow(before, after), is_waiting(before, target, movement)
  claim if shows_green(after, target, movement) { earliest_green(before, target, movement) == 0 }

  if before.interval is :red and after.interval is :green {
    if before.schedule is not none { choice_saves_time(before, :earliest, after.current, target) }
  }
}

proof fn earliest_never_jumps(before: Snapshot, after: Snapshot, target: Size, movement: Movement) {
  require may_follow(before, after)
  require is_waiting(before, target, movement), is_waiting(after, target, movement)
  claim time_between(before, after) + earliest_green(after, target, movement)
    >= earliest_green(before, target, movement)

  calls_only_add_time(before, after, target)
  if before.schedule is not none {
    if rests_in(before, target) {
      resting_walk_counts_down(before, after, target, movement)
    } else {
      wait_goes_on(before, after, target, movement)
      pattern_wait_ends_no_sooner(before, after, target)
    }
  } else if before.interval is :green and after.interval is :green {
    if another_is_called(before) { crossings_count_down(before, after) }
  } else {
    prove not rests_in(before, target) and not rests_in(after, target)
    if after.interval is :green {
      skips_only_uncalled(before, after.current, target)
      prove after.current != target
      green_has_what_was_owed(before, after)
      prove phases_from(before.phases, after.current, target)
        == [after.phases[after.current]] + phases_between(after, target)
    } else if after.next is some(next) {
      skips_only_uncalled(before, next, target)
      prove phases_from(before.phases, next, target) == phases_between(after, target)
    }
  }
}

spec fn least_time_for(snapshot: Snapshot, phases: [Phase]) -> Seconds {
  phases.sum(phase => earliest_turn(snapshot, phase))
}

// No call for a phase that's still to come is dropped, so none of those turns gets shorter.
proof fn calls_only_add_time(before: Snapshot, after: Snapshot, target: Size) {
  require may_follow(before, after)
  require target < before.phases.size, is_called(before, before.phases[target])
  require before.interval is not :green or before.next is none

  spec ahead = phases_between(after, target)
  claim every phase in ahead { earliest_turn(before, phase) <= earliest_turn(after, phase) }

  claim least_time_for(before, ahead) <= least_time_for(after, ahead)

  prove every phase in ahead { earliest_turn(before, phase) <= earliest_turn(after, phase) } by {
    turn_grows_with_calls(before, after, phase)
  }
}

proof fn turn_grows_with_calls(before: Snapshot, after: Snapshot, phase: Phase) {
  require after.stuck == before.stuck
  require every movement in phase.movements {
    if has_call(before, movement) { has_call(after, movement) }
  }

  claim earliest_turn(before, phase) <= earliest_turn(after, phase)
}

proof fn crossings_count_down(before: Snapshot, after: Snapshot) {
  require after.phases == before.phases, after.current == before.current
  require time_between(before, after) >= 0
  require every movement in before.phases[before.current].movements {
    walk_goes_on(before, after, movement)
  }

  claim crossings_left(after) == max(crossings_left(before) - time_between(before, after), 0)

  prove every movement in before.phases[before.current].movements {
    crossing_left(after, movement)
      == max(crossing_left(before, movement) - time_between(before, after), 0)
  }
}

proof fn green_fits_in_longest(snapshot: Snapshot) {
  require snapshot.interval is :green
  claim if not is_coordinated(snapshot, snapshot.current) {
    latest_end(snapshot) <= longest_green(snapshot.phases[snapshot.current])
  }
}

// Only a force-off can leave a new green less, and then only of a stuck detector's maximum.
proof fn green_has_what_was_owed(before: Snapshot, after: Snapshot) {
  require may_follow(before, after), before.interval is :red, after.interval is :green
  claim if not is_coordinated(after, after.current) {
    phase = after.phases[after.current]
    earliest_now(after) >= earliest_turn(before, phase)
      or (has_stuck_detector(after, phase)
        and after.schedule is some(schedule)
        and after.clock + earliest_end(after) == force_off(schedule, after.current))
  }
}

proof fn wait_fits_in_cycle(snapshot: Snapshot, target: Size) {
  require target < snapshot.phases.size, snapshot.interval is :green, snapshot.next is none
  require snapshot.schedule is none
  claim longest_wait(snapshot, target) <= longest_cycle(snapshot.phases)

  green_fits_in_longest(snapshot)
}

// The phase that comes next is never beyond one that has a call.
proof fn skips_only_uncalled(snapshot: Snapshot, chosen: Size, target: Size) {
  require target < snapshot.phases.size, is_called(snapshot, snapshot.phases[target])
  require comes_next(snapshot, chosen)

  spec skipped = phases_between(snapshot, chosen)
  claim phases_between(snapshot, target) == skipped + phases_from(snapshot.phases, chosen, target)
  claim longest_cycle(phases_between(snapshot, target))
    >= longest_cycle(phases_from(snapshot.phases, chosen, target))
  claim every phase in skipped { not is_called(snapshot, phase) }
  claim least_time_for(snapshot, skipped) == 0
  claim least_time_for(snapshot, phases_between(snapshot, target))
    == least_time_for(snapshot, phases_from(snapshot.phases, chosen, target))
}

proof fn another_takes_time(snapshot: Snapshot) {
  require another_is_called(snapshot), snapshot.next is none
  claim phases_between(snapshot, snapshot.current).sum(phase => protected_turn(snapshot, phase)) > 0
}
