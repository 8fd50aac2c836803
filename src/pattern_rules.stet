// The terms that the claims use for a signal that's running a pattern. Like those in rules.stet,
// they share no helper with the code that they judge.
import ./plan { Phase, Seconds }
import ./rules { crossings_left }
import ./schedule { Schedule }
import ./snapshot { Snapshot }

pub spec fn is_coordinated(snapshot: Snapshot, phase: Int) -> Bool {
  snapshot.schedule is some(schedule) and schedule.coordinated == phase
}

pub spec fn clearance(phase: Phase) -> Seconds { phase.yellow + phase.red_clearance }

// The time from a moment until the clock reads 0. That moment is `from` after the report's.
pub spec fn until_yield(snapshot: Snapshot, from: Seconds) -> Seconds {
  schedule = snapshot.schedule else return 0
  Seconds.units((-snapshot.clock - from).units.floor_mod(schedule.cycle.units))
}

pub spec fn force_off(schedule: Schedule, phase: Int) -> Seconds {
  schedule.force_offs.get(phase) else 0
}

// When the current green can end, given its minimum and its crossings, or else when it did end.
// That's counted from the report, so it's 0 or less in a clearance.
pub spec fn green_can_end(snapshot: Snapshot) -> Seconds {
  phase = snapshot.phases[snapshot.current]
  match snapshot.interval {
    :green => max(phase.min_green - snapshot.elapsed, crossings_left(snapshot))
    :yellow => -snapshot.elapsed
    :red => -snapshot.elapsed - phase.yellow
  }
}

pub spec fn is_out_of_step(snapshot: Snapshot) -> Bool {
  schedule = snapshot.schedule else return false
  end = green_can_end(snapshot)
  if snapshot.current != schedule.coordinated {
    snapshot.clock - snapshot.elapsed < clearance(snapshot.phases[schedule.coordinated])
      or snapshot.clock + end > force_off(schedule, snapshot.current)
  } else if snapshot.interval is :green {
    end > until_yield(snapshot, from: 0)
  } else {
    until_yield(snapshot, from: end) != 0
  }
}
