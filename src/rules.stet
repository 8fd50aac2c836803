// The terms that the claims use, written from the spec. They read the plan and the tester's report
// directly, and share no helper with the code that they judge.
import ./pattern_rules {
  held_to_clock, is_coordinated, longest_absence, share_on_clock, until_yield, wait_on_clock,
  walk_start,
}
import ./plan { Movement, Phase, Seconds }
import ./range { Range }
import ./snapshot { Snapshot }

// Which of a forecast's three times is meant.
pub type Pace = earliest | likely | latest

pub spec fn time_at(range: Range, pace: Pace) -> Seconds {
  match pace {
    :earliest => range.earliest
    :likely => range.likely
    :latest => range.latest
  }
}

// Only a vehicle movement has a detector that can be stuck.
pub spec fn is_stuck(snapshot: Snapshot, movement: Movement) -> Bool {
  movement.crosswalk is none and snapshot.stuck.has(movement.name)
}

pub spec fn has_stuck_detector(snapshot: Snapshot, phase: Phase) -> Bool {
  any movement in phase.movements { is_stuck(snapshot, movement) }
}

// A stuck movement counts as being on recall.
pub spec fn is_on_recall(snapshot: Snapshot, movement: Movement) -> Bool {
  movement.service is :recall or is_stuck(snapshot, movement)
}

pub spec fn is_recalled(snapshot: Snapshot, phase: Phase) -> Bool {
  any movement in phase.movements { is_on_recall(snapshot, movement) }
}

pub spec fn has_call(snapshot: Snapshot, movement: Movement) -> Bool {
  is_on_recall(snapshot, movement) or snapshot.calls.has(movement.name)
}

pub spec fn is_called(snapshot: Snapshot, phase: Phase) -> Bool {
  any movement in phase.movements { has_call(snapshot, movement) }
}

pub spec fn another_is_called(snapshot: Snapshot) -> Bool {
  any at, phase in snapshot.phases { at != snapshot.current and is_called(snapshot, phase) }
}

// Whether `target` is green, and no other phase is asking it to end.
pub spec fn rests_in(snapshot: Snapshot, target: Size) -> Bool {
  target == snapshot.current and snapshot.interval is :green and not another_is_called(snapshot)
}

// Whether a movement of phase `target` is green, or shows walk.
pub spec fn shows_green(snapshot: Snapshot, target: Size, movement: Movement) -> Bool {
  if target != snapshot.current or snapshot.interval is not :green { return false }
  crosswalk = movement.crosswalk else return true
  crossing_left(snapshot, movement) > crosswalk.clearance
}

// Whether a movement that isn't green is sure to be: it has a call, or it goes with a phase that
// will start again. A call that's being served now won't bring its phase back.
pub spec fn is_promised(snapshot: Snapshot, target: Size, movement: Movement) -> Bool {
  if has_call(snapshot, movement) { return true }
  phase = snapshot.phases.get(target) else return false
  movement.service is :with_phase
    and not rests_in(snapshot, target)
    and any neighbor in phase.movements {
      is_on_recall(snapshot, neighbor)
        or (has_call(snapshot, neighbor) and not shows_green(snapshot, target, neighbor))
    }
}

// How many movements the plan lists ahead of phase `target`'s.
pub spec fn movements_before(phases: [Phase], target: Int) -> Int {
  phases.first_items(target).sum(phase => phase.movements.size)
}

// The phase after `at`, around the ring.
pub spec fn following(phases: [Phase], at: Int) -> Int {
  if at + 1 < phases.size { at + 1 } else { 0 }
}

// How many phases come up from `at` on, before `target` does.
pub spec fn steps(phases: [Phase], at: Int, target: Int) -> Int {
  if at <= target { target - at } else { target - at + phases.size }
}

// The phase that comes up once the current one has cleared.
pub spec fn first_to_come(snapshot: Snapshot) -> Int {
  snapshot.next else following(snapshot.phases, snapshot.current)
}

// How many places around the ring a phase comes after the current one, whose own next turn is last.
pub spec fn places_ahead(snapshot: Snapshot, phase: Int) -> Int {
  phase - snapshot.current + if phase > snapshot.current { 0 } else { snapshot.phases.size }
}

// The phases that have their chance to run before `target` next does.
pub spec fn phases_between(snapshot: Snapshot, target: Size) -> [Phase] {
  first = snapshot.next else (snapshot.current + 1)
  if target >= snapshot.phases.size { return [] }
  if first <= target { return snapshot.phases[first..target] }
  snapshot.phases[first..] + snapshot.phases[..target]
}

// The phases around the ring from `first`, up to but not including `target`.
pub spec fn phases_from(phases: [Phase], first: Size, target: Size) -> [Phase] {
  if first >= phases.size or target >= phases.size { return [] }
  if first <= target { phases[first..target] } else { phases[first..] + phases[..target] }
}

// How long ago a movement of the green phase last began a walk, if it has had one in this green.
// One that needs no call may go unlisted just as the green begins.
pub spec fn walk_age(snapshot: Snapshot, movement: Movement) -> Seconds? {
  if movement.crosswalk is none { return none }
  if snapshot.walking.get(movement.name) is some(age) { return age }
  if movement.service is :on_call or snapshot.elapsed > 0 { none } else { 0 }
}

// What's left of the crossing that a movement of the green phase has begun, if any.
pub spec fn crossing_left(snapshot: Snapshot, movement: Movement) -> Seconds {
  age = walk_age(snapshot, movement) else return 0
  max(whole_crossing(movement) - age, 0)
}

// The crossing that a movement is sure to get when its phase next runs, if any.
pub spec fn crossing_due(snapshot: Snapshot, movement: Movement) -> Seconds {
  crosswalk = movement.crosswalk else return 0
  is_skipped = movement.service is :on_call and not snapshot.calls.has(movement.name)
  if is_skipped { 0 } else { crosswalk.walk + crosswalk.clearance }
}

pub spec fn longest(times: [Seconds]) -> Seconds {
  claim result >= 0 and every time in times { time <= result }
  claim result == 0 or times.has(result)

  last = times.last() else return 0
  max(longest(times[..times.size - 1]), last)
}

// The time until everyone who is crossing in this green has finished.
pub spec fn crossings_left(snapshot: Snapshot) -> Seconds {
  movements = snapshot.phases[snapshot.current].movements
  longest(movements.map(movement => crossing_left(snapshot, movement)))
}

// The least that's left of the current interval. A stuck detector holds a green until its maximum,
// which may have been counting since that green began.
pub spec fn earliest_end(snapshot: Snapshot) -> Seconds {
  phase = snapshot.phases[snapshot.current]
  match snapshot.interval {
    :green if is_coordinated(snapshot, snapshot.current) => until_yield(snapshot, from: 0)
    :green if has_stuck_detector(snapshot, phase) =>
      held_to_clock(snapshot, max(phase.max_green - snapshot.elapsed, crossings_left(snapshot)))
    :green => max(phase.min_green - snapshot.elapsed, crossings_left(snapshot))
    :yellow => phase.yellow - snapshot.elapsed
    :red => phase.red_clearance - snapshot.elapsed
  }
}

// The least that's left of the current turn, which is that and the clearances still to come.
pub spec fn earliest_now(snapshot: Snapshot) -> Seconds {
  earliest_end(snapshot) + clearances_to_come(snapshot)
}

// The time that a phase that's still to come needs for its minimum green, its crossings and both
// clearances. It needs none if it can be skipped.
pub spec fn protected_turn(snapshot: Snapshot, phase: Phase) -> Seconds {
  if not is_called(snapshot, phase) { return 0 }
  crossings = longest(phase.movements.map(movement => crossing_due(snapshot, movement)))
  max(phase.min_green, crossings) + phase.yellow + phase.red_clearance
}

// The part of the wait for `target` that no pattern can cut short. The current turn's least time
// already allows for the clock.
pub spec fn protected_wait(snapshot: Snapshot, target: Size) -> Seconds {
  earliest_now(snapshot)
    + phases_between(snapshot, target).sum(phase => protected_turn(snapshot, phase))
}

// A stuck detector adds to a turn, by holding its green until the maximum.
pub spec fn earliest_turn(snapshot: Snapshot, phase: Phase) -> Seconds {
  if not has_stuck_detector(snapshot, phase) { return protected_turn(snapshot, phase) }
  max(phase.max_green + phase.yellow + phase.red_clearance, protected_turn(snapshot, phase))
}

// All the time that has to pass before `target` next turns green, if there's no pattern.
pub spec fn earliest_wait(snapshot: Snapshot, target: Size) -> Seconds {
  earliest_now(snapshot)
    + phases_between(snapshot, target).sum(phase => earliest_turn(snapshot, phase))
}

// The least that the phases with stuck detectors add to the wait for `target`, whoever has a call.
pub spec fn stuck_wait(snapshot: Snapshot, target: Size) -> Seconds {
  phases_between(snapshot, target).sum(phase => {
    green = if snapshot.schedule is none { phase.max_green } else { phase.min_green }
    if has_stuck_detector(snapshot, phase) { green + phase.yellow + phase.red_clearance } else { 0 }
  })
}

// In a resting phase, a walk only waits for its own last crossing, unless a pattern puts it off.
pub spec fn until_walk(snapshot: Snapshot, movement: Movement) -> Seconds {
  walk_start(snapshot, movement, ready: crossing_left(snapshot, movement))
}

// All the time that has to pass before a movement next turns green.
pub spec fn earliest_green(snapshot: Snapshot, target: Size, movement: Movement) -> Seconds {
  if rests_in(snapshot, target) {
    until_walk(snapshot, movement)
  } else {
    wait(snapshot, :earliest, target)
  }
}

pub spec fn whole_crossing(movement: Movement) -> Seconds {
  crosswalk = movement.crosswalk else return 0
  crosswalk.walk + crosswalk.clearance
}

pub spec fn clearance(phase: Phase) -> Seconds { phase.yellow + phase.red_clearance }

// A phase's minimum green or its longest crossing, whichever is longer.
pub spec fn guaranteed_green(phase: Phase) -> Seconds {
  max(phase.min_green, longest(phase.movements.map(movement => whole_crossing(movement))))
}

// A phase's maximum green or its longest crossing, whichever is longer.
pub spec fn longest_green(phase: Phase) -> Seconds {
  max(phase.max_green, longest(phase.movements.map(movement => whole_crossing(movement))))
}

pub spec fn longest_turn(phase: Phase) -> Seconds {
  claim result >= 0

  longest_green(phase) + phase.yellow + phase.red_clearance
}

pub spec fn longest_cycle(phases: [Phase]) -> Seconds { phases.sum(phase => longest_turn(phase)) }

// The most that's left of the current interval. A green may run to its maximum, and past that for
// a crossing.
pub spec fn latest_end(snapshot: Snapshot) -> Seconds {
  phase = snapshot.phases[snapshot.current]
  match snapshot.interval {
    :green => held_to_clock(
      snapshot,
      max(phase.max_green - time_contested(snapshot), crossings_left(snapshot)),
    )
    :yellow => phase.yellow - snapshot.elapsed
    :red => phase.red_clearance - snapshot.elapsed
  }
}

// The current phase's yellow and red, unless they've already begun.
pub spec fn clearances_to_come(snapshot: Snapshot) -> Seconds {
  phase = snapshot.phases[snapshot.current]
  match snapshot.interval {
    :green => phase.yellow + phase.red_clearance
    :yellow => phase.red_clearance
    :red => 0
  }
}

// The time until `target` next turns green, if no phase is skipped and each takes all that it may.
pub spec fn longest_wait(snapshot: Snapshot, target: Size) -> Seconds {
  latest_end(snapshot)
    + clearances_to_come(snapshot)
    + longest_cycle(phases_between(snapshot, target))
}

// The same for one movement. A resting phase repeats a walk when its last crossing is over, but a
// call that comes just before then puts it off until that phase comes around again.
pub spec fn latest_green(snapshot: Snapshot, target: Size, movement: Movement) -> Seconds {
  if not rests_in(snapshot, target) { return wait(snapshot, :latest, target) }
  due = until_walk(snapshot, movement)
  if snapshot.schedule is none { return due + longest_cycle(snapshot.phases) }
  due + until_yield(snapshot, from: due) + longest_absence(snapshot)
}

// The vehicles that are waiting for a movement. Pedestrians aren't a queue, however many there are.
pub spec fn queue(snapshot: Snapshot, movement: Movement) -> Int {
  if movement.crosswalk is none { snapshot.calls.get(movement.name) else 0 } else { 0 }
}

pub spec fn longest_queue(snapshot: Snapshot, movements: [Movement]) -> Int {
  claim every movement in movements { queue(snapshot, movement) <= result }
  claim result == 0 or any movement in movements { queue(snapshot, movement) == result }

  last = movements.last() else return 0
  max(longest_queue(snapshot, movements[..movements.size - 1]), queue(snapshot, last))
}

// Each vehicle in a phase's longest queue adds one extension to its minimum green.
pub spec fn extensions(snapshot: Snapshot, phase: Phase) -> Seconds {
  phase.extension * longest_queue(snapshot, phase.movements)
}

// What's likely to be left of the current interval. No queue extends a green past its maximum.
pub spec fn likely_end(snapshot: Snapshot) -> Seconds {
  if snapshot.interval is not :green { return earliest_end(snapshot) }
  phase = snapshot.phases[snapshot.current]
  if has_stuck_detector(snapshot, phase) { return latest_end(snapshot) }
  wanted = max(phase.min_green - snapshot.elapsed, 0) + extensions(snapshot, phase)
  allowed = min(wanted, phase.max_green - time_contested(snapshot))
  held_to_clock(snapshot, max(allowed, crossings_left(snapshot)))
}

pub spec fn likely_now(snapshot: Snapshot) -> Seconds {
  likely_end(snapshot) + clearances_to_come(snapshot)
}

pub spec fn likely_turn(snapshot: Snapshot, phase: Phase) -> Seconds {
  if not is_called(snapshot, phase) { return 0 }
  vehicles = min(phase.min_green + extensions(snapshot, phase), phase.max_green)
  max(vehicles + phase.yellow + phase.red_clearance, earliest_turn(snapshot, phase))
}

pub spec fn likely_wait(snapshot: Snapshot, target: Size) -> Seconds {
  likely_now(snapshot) + phases_between(snapshot, target).sum(phase => likely_turn(snapshot, phase))
}

pub spec fn rest_of_turn(snapshot: Snapshot, pace: Pace) -> Seconds {
  match pace {
    :earliest => earliest_now(snapshot)
    :likely => likely_now(snapshot)
    :latest => latest_end(snapshot) + clearances_to_come(snapshot)
  }
}

pub spec fn turn(snapshot: Snapshot, pace: Pace, phase: Phase) -> Seconds {
  match pace {
    :earliest => earliest_turn(snapshot, phase)
    :likely => likely_turn(snapshot, phase)
    :latest => longest_turn(phase)
  }
}

// The time until `target` next turns green. Without a pattern, the turns just add up.
pub spec fn wait(snapshot: Snapshot, pace: Pace, target: Size) -> Seconds {
  if snapshot.schedule is not none { return wait_on_clock(snapshot, pace, target) }
  match pace {
    :earliest => earliest_wait(snapshot, target)
    :likely => likely_wait(snapshot, target)
    :latest => longest_wait(snapshot, target)
  }
}

// The phases that a wait for `target` is spent on, in the order that they run.
pub spec fn running_order(snapshot: Snapshot, target: Size) -> [Phase] {
  [snapshot.phases[snapshot.current]] + phases_between(snapshot, target)
}

// How much of the likely wait is spent on the phase called `name`, over all of its turns.
pub spec fn likely_share(snapshot: Snapshot, target: Size, name: Str) -> Seconds {
  now = if snapshot.phases[snapshot.current].name == name { likely_now(snapshot) } else { 0 }
  if snapshot.schedule is not none { return now + share_on_clock(snapshot, target, name) }
  now + phases_between(snapshot, target).sum(phase => {
    if phase.name == name { likely_turn(snapshot, phase) } else { 0 }
  })
}

// Whether no phase takes more of the wait than `name` does, and none that runs first takes as much.
pub spec fn is_to_blame(snapshot: Snapshot, target: Size, name: Str) -> Bool {
  in_order = running_order(snapshot, target)
  share = likely_share(snapshot, target, name)
  at = in_order.find_where(phase => phase.name == name) else return false
  every position, phase in in_order {
    other = likely_share(snapshot, target, phase.name)
    if position < at { other < share } else { other <= share }
  }
}

// Whether `time` is more than the longest cycle, or two of a pattern's, and any one clearance of
// the plan put together.
pub spec fn is_past_wait_limit(snapshot: Snapshot, time: Seconds) -> Bool {
  phases = snapshot.phases
  spare = time
    - if snapshot.schedule is some(schedule) { schedule.cycle * 2 } else { longest_cycle(phases) }
  every phase in phases {
    spare > phase.yellow + phase.red_clearance
      and every movement in phase.movements { spare > (movement.crosswalk?.clearance else 0) }
  }
}

// How long the current green is known to have kept another phase waiting.
pub spec fn time_contested(snapshot: Snapshot) -> Seconds {
  another_is_recalled = any at, phase in snapshot.phases {
    at != snapshot.current and is_recalled(snapshot, phase)
  }

  if another_is_recalled { snapshot.elapsed } else { min(snapshot.waited, snapshot.elapsed) }
}
