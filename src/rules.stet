// The terms that the claims use, written from the spec. They read the plan and the tester's report
// directly, and share no helper with the code that they judge.
import ./plan { Movement, Phase, Seconds }
import ./snapshot { Snapshot }

pub spec fn has_call(snapshot: Snapshot, movement: Movement) -> Bool {
  movement.service is :recall or snapshot.calls.has(movement.name)
}

pub spec fn is_called(snapshot: Snapshot, phase: Phase) -> Bool {
  any movement in phase.movements { has_call(snapshot, movement) }
}

// The phases that have their chance to run before `target` next does.
pub spec fn phases_between(snapshot: Snapshot, target: Size) -> [Phase] {
  first = snapshot.current + 1
  if target >= snapshot.phases.size { return [] }
  if first <= target { return snapshot.phases[first..target] }
  snapshot.phases[first..] + snapshot.phases[..target]
}

// The time that the current phase still needs for its minimum green and both clearances.
pub spec fn protected_now(snapshot: Snapshot) -> Seconds {
  phase = snapshot.phases[snapshot.current]
  match snapshot.interval {
    :green => max(phase.min_green - snapshot.elapsed, 0) + phase.yellow + phase.red_clearance
    :yellow => phase.yellow - snapshot.elapsed + phase.red_clearance
    :red => phase.red_clearance - snapshot.elapsed
  }
}

// The same for a phase that's still to come. It needs none if it can be skipped.
pub spec fn protected_turn(snapshot: Snapshot, phase: Phase) -> Seconds {
  if is_called(snapshot, phase) { phase.min_green + phase.yellow + phase.red_clearance } else { 0 }
}

// All the time that has to pass before `target` next turns green.
pub spec fn protected_wait(snapshot: Snapshot, target: Size) -> Seconds {
  protected_now(snapshot)
    + phases_between(snapshot, target).sum(phase => protected_turn(snapshot, phase))
}
