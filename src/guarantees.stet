// What must always hold of a report that gets a forecast, worded from the side of those who wait.
// The claims in faults.stet and forecast.stet give the exact answers, and these stand beside them
// in case one of those rules is itself wrong. `outlook` has those that are about one movement.
import ./fault_rules
import ./faults { first_fault }
import ./forecast { forecast }
import ./pattern_rules
import ./plan { Seconds }
import ./rules
import ./snapshot { Snapshot }

// Whatever walks it shows, a green can't pass for normal once it has kept another phase waiting
// for longer than any green in its plan, or than a cycle if it's coordinated.
pub proof fn no_long_green_passes(snapshot: Snapshot) {
  require first_fault(snapshot) is none
  claim if snapshot.interval is :green and rules.another_is_called(snapshot) {
    rules.time_contested(snapshot)
      <= if snapshot.schedule is some(schedule) and schedule.coordinated == snapshot.current {
        schedule.cycle
      } else {
        rules.longest_green(snapshot.phases[snapshot.current])
      }
  }
}

// A resting green can't pass for normal once it has kept a pedestrian waiting for more than a whole
// crossing. A pattern may put the next walk off by as much again.
pub proof fn no_withheld_walk_passes(snapshot: Snapshot) {
  require first_fault(snapshot) is none
  claim if rules.rests_in(snapshot, snapshot.current) {
    every movement in snapshot.phases[snapshot.current].movements {
      if movement.crosswalk is not none and rules.has_call(snapshot, movement) {
        since_walk = snapshot.walking.get(movement.name) else snapshot.elapsed
        pushed = snapshot.pushed.get(movement.name) else 0
        waited = if movement.service is :recall { since_walk } else { min(pushed, since_walk) }
        crossings = if snapshot.schedule is none { 1 } else { 2 }
        min(waited, snapshot.elapsed) <= rules.whole_crossing(movement) * crossings
      }
    }
  }
}

// No interval can pass for normal once a pedestrian has seen no walk for longer than any call may
// wait.
pub proof fn no_forgotten_pedestrian_passes(snapshot: Snapshot) {
  require first_fault(snapshot) is none
  claim every movement in snapshot.phases[snapshot.current].movements {
    if movement.crosswalk is some(crosswalk)
        and snapshot.pushed.get(movement.name) is some(pushed)
        and rules.is_past_wait_limit(snapshot, pushed) {
      rules.shows_green(snapshot, snapshot.current, movement)
        or (snapshot.walking.get(movement.name) is some(age)
          and not rules.is_past_wait_limit(snapshot, age - crosswalk.walk))
    }
  }
}

// A green that's under way only gets a forecast if each walk that needs no call has been seen.
pub proof fn no_missed_walk_passes(snapshot: Snapshot) {
  require first_fault(snapshot) is none
  claim if snapshot.interval is :green and snapshot.elapsed > 0 {
    every movement in snapshot.phases[snapshot.current].movements {
      if movement.crosswalk is not none and movement.service is not :on_call {
        snapshot.walking.has(movement.name)
      }
    }
  }
}

// No forecast has another phase on recall, or with a stuck detector, wait while the current one
// gets a second turn.
pub proof fn no_skipped_recall_passes(snapshot: Snapshot) {
  require first_fault(snapshot) is none
  claim every target, phase in snapshot.phases {
    if target != snapshot.current and rules.is_recalled(snapshot, phase) {
      rules.phases_between(snapshot, target).size < rules.places_ahead(snapshot, target)
    }
  }
}

// A phase other than the coordinated one only gets a forecast if the clock has had time for every
// minimum green and clearance that must have run since the yield point.
pub proof fn no_short_green_passes(snapshot: Snapshot) {
  require first_fault(snapshot) is none
  claim if snapshot.schedule is some(schedule) and snapshot.current != schedule.coordinated {
    phase = snapshot.phases[snapshot.current]
    earlier_intervals: Seconds = match snapshot.interval {
      :green => 0
      :yellow => phase.min_green
      :red => phase.min_green + phase.yellow
    }

    fault_rules.soonest_start(snapshot, snapshot.current) + earlier_intervals + snapshot.elapsed
      <= snapshot.clock
  }
}

// A green is never said to end before it has had its minimum, or while someone is crossing, even on
// a walk that came too late.
pub proof fn green_is_never_cut_short(snapshot: Snapshot) {
  require pattern_rules.is_laid_out(snapshot), first_fault(snapshot) is none
  require snapshot.interval is :green
  claim if forecast(snapshot).interval_left is some(left) {
    snapshot.elapsed + left.earliest >= snapshot.phases[snapshot.current].min_green
  }

  claim if forecast(snapshot).interval_left is some(left) {
    every movement in snapshot.phases[snapshot.current].movements {
      left.earliest >= rules.crossing_left(snapshot, movement)
    }
  }
}

// The coordinated green only ends at a yield point, and no other runs past its force-off.
pub proof fn green_ends_by_the_clock(snapshot: Snapshot) {
  require pattern_rules.is_laid_out(snapshot), first_fault(snapshot) is none
  require snapshot.interval is :green
  claim if forecast(snapshot).interval_left is some(left) and snapshot.schedule is some(schedule) {
    if snapshot.current == schedule.coordinated {
      left.earliest == left.latest
        and (snapshot.clock + left.latest == 0 or snapshot.clock + left.latest == schedule.cycle)
    } else {
      snapshot.clock + left.latest <= schedule.force_offs[snapshot.current]
    }
  }
}
