// When the signal will change, and when each movement will next be green.
import ./fault_rules
import ./faults
import ./pattern_proofs
import ./pattern_rules { reading, share_of_turns, time_to_reach }
import ./plan { Movement, Name, Seconds, max_phases, max_turn_time }
import ./range { Range }
import ./rules { Pace, time_at }
import ./snapshot { Snapshot }
import ./timing
import ./wait { Turn, Wait, blame, time_held }
import ./wait_proofs

pub type Outlook =
  | green        // it's green now, or shows walk
  | waits(Wait)  // it's sure to turn green, after this long
  | no_call      // nothing that's waiting will bring it a green

pub data Forecast {
  interval_left: Range?,  // none while the green rests, since only a new call can end it
  movements: List<(Name, Outlook)>,
}

// A signal that has broken its plan has no forecast, since that plan can't say when it will change.
pub fn forecast(snapshot: Snapshot) -> Forecast {
  proved require pattern_rules.is_laid_out(snapshot), faults.first_fault(snapshot) is none

  // A green rests just when no other phase has a call. Any other interval has an end.
  claim (result.interval_left is none) == rules.rests_in(snapshot, snapshot.current)
  claim if result.interval_left is some(left) {
    left.earliest == rules.earliest_end(snapshot)
      and left.likely == rules.likely_end(snapshot)
      and left.latest == rules.latest_end(snapshot)
  }

  // The list has each of the plan's movements, in order, with its own outlook, and nothing else.
  claim result.movements.size == snapshot.phases.sum(phase => phase.movements.size)
  claim every target, phase in snapshot.phases {
    every at, movement in phase.movements {
      result.movements.get(rules.movements_before(snapshot.phases, target) + at)
        == (movement.name, outlook(snapshot, target, movement))
    }
  }

  var movements = List<(Name, Outlook)>()
  for target, phase in snapshot.phases {
    for movement in phase.movements {
      movements.push((movement.name, outlook(snapshot, target, movement)))
    }
  }

  Forecast {
    interval_left: if snapshot.is_resting() { none } else { timing.interval_left(snapshot) },
    movements,
  }
}

// `target` is the position of the movement's phase.
pub fn outlook(snapshot: Snapshot, target: Size, movement: Movement) -> Outlook {
  require target < snapshot.phases.size
  proved require snapshot.phases[target].movements.has(movement)
  proved require not fault_rules.interval_is_overdue(snapshot, grace: 0),
    pattern_rules.is_in_step(snapshot)

  // The first claims give the exact answer. It's `green` just when it may go now, and otherwise
  // `waits` just when its green is sure to come.
  claim (result is :green) == rules.shows_green(snapshot, target, movement)
  claim if result is not :green {
    (result is :waits(_)) == rules.is_promised(snapshot, target, movement)
  }

  // The earliest time is exactly what the minimum greens, crossings and clearances add up to, with
  // any wait for a yield point or for a stuck detector's maximum. A crosswalk whose phase is
  // resting only waits until its walk is due.
  claim if result is :waits(wait) {
    wait.time.earliest
      == if rules.rests_in(snapshot, target) {
        rules.until_walk(snapshot, movement)
      } else {
        rules.wait(snapshot, :earliest, target)
      }
  }

  // The likely time adds the extensions for the vehicles that are waiting now.
  claim if result is :waits(wait) {
    wait.time.likely
      == if rules.rests_in(snapshot, target) {
        rules.until_walk(snapshot, movement)
      } else {
        rules.wait(snapshot, :likely, target)
      }
  }

  // The latest time is exactly what the turns add up to if every phase takes all that it may.
  claim if result is :waits(wait) {
    wait.time.latest == rules.latest_green(snapshot, target, movement)
  }

  // The blame goes to the phase that takes most of this movement's likely time.
  claim if result is :waits(wait) {
    if rules.rests_in(snapshot, target) {
      wait.because == snapshot.phases[target].name
    } else {
      rules.is_to_blame(snapshot, target, wait.because)
    }
  }

  // The rest are rules that must always hold. Whatever the pattern, the earliest time has room for
  // every minimum green, crossing and clearance that comes first.
  claim if result is :waits(wait) and not rules.rests_in(snapshot, target) {
    wait.time.earliest >= rules.protected_wait(snapshot, target)
  }

  // And it skips no phase with a stuck detector. Only a pattern can deny one its maximum green.
  claim if result is :waits(wait) and not rules.rests_in(snapshot, target) {
    wait.time.earliest >= rules.stuck_wait(snapshot, target)
  }

  // Nobody is sent to look at a phase that isn't running and has no call.
  claim if result is :waits(wait) {
    wait.because == snapshot.phases[snapshot.current].name or any phase in snapshot.phases {
      phase.name == wait.because and rules.is_called(snapshot, phase)
    }
  }

  // A movement that needs a call and has none is never promised a green, and nor is any movement
  // of a phase that can be skipped.
  claim if result is :waits(_) {
    rules.has_call(snapshot, movement)
      or (movement.service is :with_phase and rules.is_called(snapshot, snapshot.phases[target]))
  }

  // A wait that's forecast as normal is never one that would be reported as overdue. A request
  // can't name the next phase during a green.
  claim if result is :waits(wait) and (snapshot.next is none or snapshot.interval is not :green) {
    not rules.is_past_wait_limit(snapshot, wait.time.latest)
  }

  // No call is forgotten, and nobody is told that a red light is green.
  claim if rules.has_call(snapshot, movement) { result is not :no_call }
  claim if movement.crosswalk is none and snapshot.stuck.has(movement.name) {
    result is not :no_call
  }

  claim if result is :green { target == snapshot.current and snapshot.interval is :green }

  // Nor is a walk made up. It's one that the tester has seen, or its green is just beginning.
  claim if result is :green and movement.crosswalk is not none {
    snapshot.walking.has(movement.name) or snapshot.elapsed == 0
  }

  if snapshot.is_green(target) {
    if snapshot.may_go(movement) { return :green }
    if snapshot.is_resting() and snapshot.has_call(movement) {
      return :waits(wait_for_walk(snapshot, movement))
    }
  }

  is_sure =
    snapshot.has_call(movement) or (movement.service is :with_phase and snapshot.will_start(target))
  if is_sure { :waits(wait_for_phase(snapshot, target)) } else { :no_call }
}

// A called crosswalk of the resting phase gets its walk when that's due. But another phase's call
// may get in just then, and it has to wait for its phase to come around again.
fn wait_for_walk(snapshot: Snapshot, movement: Movement) -> Wait {
  proved require rules.rests_in(snapshot, snapshot.current), pattern_rules.is_in_step(snapshot)
  proved require snapshot.phases[snapshot.current].movements.has(movement)
  claim result.time.earliest == rules.until_walk(snapshot, movement)
  claim result.time.likely == result.time.earliest
  claim result.time.latest == rules.latest_green(snapshot, snapshot.current, movement)
  claim result.because == snapshot.phases[snapshot.current].name
  claim if not rules.shows_green(snapshot, snapshot.current, movement) {
    not rules.is_past_wait_limit(snapshot, result.time.latest)
  }

  proof wait_proofs.walk_waits_in_limit(snapshot, movement)
  due = timing.until_walk_repeats(snapshot, movement)
  latest = if snapshot.schedule is some(schedule) {
    // If the walk is put off, that call misses the coming yield point.
    missed: Seconds = if due > schedule.until_yield(snapshot.clock) { schedule.cycle } else { 0 }
    missed + wait_for_phase(snapshot, snapshot.current).time.latest
  } else {
    due + timing.longest_cycle(snapshot.phases)
  }

  Wait { time: Range.likely_at_earliest(due, latest), because: snapshot.current_phase().name }
}

fn wait_for_phase(snapshot: Snapshot, target: Size) -> Wait {
  require target < snapshot.phases.size
  proved require not fault_rules.interval_is_overdue(snapshot, grace: 0),
    pattern_rules.is_in_step(snapshot)
  claim result.time.earliest == rules.wait(snapshot, :earliest, target)
  claim result.time.likely == rules.wait(snapshot, :likely, target)
  claim result.time.latest == rules.wait(snapshot, :latest, target)
  claim rules.is_to_blame(snapshot, target, result.because)
  claim result.because == snapshot.phases[snapshot.current].name or any phase in snapshot.phases {
    phase.name == result.because and rules.is_called(snapshot, phase)
  }

  claim result.time.earliest >= rules.protected_wait(snapshot, target)
  claim result.time.earliest >= rules.stuck_wait(snapshot, target)
  claim if snapshot.next is none or snapshot.interval is not :green {
    not rules.is_past_wait_limit(snapshot, result.time.latest)
  }

  (time, turns) = turns_before(snapshot, target)
  because = blame(turns)
  proof wait_proofs.phases_between_fit_in_cycle(snapshot, target)
  if snapshot.schedule is not none {
    proof pattern_proofs.pattern_wait_is_bounded(snapshot, :earliest, target)
    proof pattern_proofs.pattern_wait_is_bounded(snapshot, :latest, target)
  }

  // The turns line up with the running order, so the blame among them is the blame among phases.
  prove every at, phase in rules.running_order(snapshot, target) {
    time_held(turns, turns[at].phase) == rules.likely_share(snapshot, target, phase.name)
  }

  // A phase with no call takes none of the time, and the current one wins a tie.
  proof wait_proofs.share_goes_by_turns(snapshot, target, because)
  proof wait_proofs.share_needs_a_call(
    snapshot,
    snapshot.first_to_come(),
    pattern_rules.clock_when_clear(snapshot, :likely),
    target,
    because,
  )
  prove time_held(turns, turns[0].phase) >= 0
  Wait { time, because }
}

// The time until `target` is green, and the turns that it's spent on: the rest of the current one,
// and then each that may come first.
fn turns_before(snapshot: Snapshot, target: Size) -> (Range, List<Turn>) {
  require target < snapshot.phases.size
  proved require not fault_rules.interval_is_overdue(snapshot, grace: 0),
    pattern_rules.is_in_step(snapshot)
  claim every pace: Pace {
    time_at(result.0, pace) == rules.wait(snapshot, pace, target)
  }

  spec in_order = rules.running_order(snapshot, target)
  claim result.1.size == in_order.size
    and result.1.size <= max_phases
    and every at, turn in result.1 { turn.phase == in_order[at].name }
  claim every name: Name {
    time_held(result.1, name) == rules.likely_share(snapshot, target, name)
  }

  var time = timing.rest_of_turn(snapshot), at = snapshot.first_to_come()
  var turns: List<Turn> = [Turn { phase: snapshot.current_phase().name, time: time.likely }]
  prove every pace: Pace {
    rules.wait(snapshot, pace, target) == pattern_rules.wait_on_clock(snapshot, pace, target)
  } by {
    wait_proofs.wait_goes_by_turns(snapshot, pace, target)
  }

  proof pattern_proofs.clears_in_time(snapshot, :earliest)
  proof pattern_proofs.clears_in_time(snapshot, :latest)
  prove every name: Name {
    time_held(turns, name) + pattern_rules.share_on_clock(snapshot, target, name)
      == rules.likely_share(snapshot, target, name)
  } by {
    wait_proofs.share_goes_by_turns(snapshot, target, name)
  }

  while at != target {
    decreases rules.steps(snapshot.phases, at, target)

    // Under a pattern, each phase comes up in time for all that it's owed.
    invariant at < snapshot.phases.size and pattern_proofs.comes_up_at(snapshot, at, time)
    invariant turns.size >= 1
      and turns.size + rules.steps(snapshot.phases, at, target) == in_order.size <= max_phases
    invariant time.latest <= max_turn_time * turns.size

    // The turns so far are the start of the running order.
    invariant every done, turn in turns { turn.phase == in_order[done].name }
    invariant every pace: Pace {
      time_at(time, pace)
          + time_to_reach(snapshot, pace, at, reading(snapshot, time_at(time, pace)), target)
        == rules.wait(snapshot, pace, target)
    }

    invariant every name: Name {
      time_held(turns, name)
          + share_of_turns(snapshot, at, reading(snapshot, time.likely), target, name)
        == rules.likely_share(snapshot, target, name)
    }

    end = timing.turn_end(snapshot, at, start: time)
    turns.push(Turn { phase: snapshot.phases[at].name, time: end.likely - time.likely })
    time = end
    at = snapshot.phase_after(at)
  }

  (time, turns)
}
