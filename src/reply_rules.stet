// How README.md says that a reply is written. These are only for claims, and share no helper with
// the code that writes one.
import ./faults { Fault }
import ./forecast { Forecast, Outlook }
import ./plan { Name, Seconds }
import ./range { Range }
import ./snapshot { Snapshot }

spec fn seconds(time: Seconds) -> [u8] { fixed_point_text(time.units, 1) }

pub spec fn times(range: Range) -> [u8] {
  "earliest=".bytes
    + seconds(range.earliest)
    + " likely=".bytes
    + seconds(range.likely)
    + " latest=".bytes
    + seconds(range.latest)
}

spec fn interval(snapshot: Snapshot) -> [u8] {
  color = match snapshot.interval {
    :green => "green"
    :yellow => "yellow"
    :red => "red"
  }

  "phase {snapshot.phases[snapshot.current].name} {color}".bytes
}

pub spec fn outlook_words(outlook: Outlook) -> [u8] {
  match outlook {
    :green => "green".bytes
    :no_call => "no_call".bytes
    :waits(wait) => "waits ".bytes + times(wait.time) + " because={wait.because}".bytes
  }
}

pub spec fn movement_lines(movements: [(Name, Outlook)]) -> [u8] {
  movements.flat_map(
    ((name, outlook)) => "movement {name} ".bytes + outlook_words(outlook) + "\n".bytes
  )
}

pub spec fn ok(id: Str, snapshot: Snapshot, forecast: Forecast) -> [u8] {
  change = if forecast.interval_left is some(left) {
    " ends ".bytes + times(left)
  } else {
    " rests".bytes
  }

  "ok {id}\n".bytes + interval(snapshot) + change + "\n".bytes + movement_lines(forecast.movements)
}

pub spec fn error(id: Str, snapshot: Snapshot, fault: Fault) -> [u8] {
  match fault {
    :interval(by) => overdue_interval(id, snapshot, by)
    :call(by) => overdue_call(id, by)
    :walk(crosswalk, by) => overdue_walk(id, crosswalk, by)
    :skipped(phase) => skipped_phase(id, phase)
    :out_of_step(pattern) => out_of_step(id, snapshot, pattern)
  }
}

spec fn overdue_interval(id: Str, snapshot: Snapshot, by: Seconds) -> [u8] {
  "error {id} ".bytes
    + interval(snapshot)
    + " should have ended at least ".bytes
    + seconds(by)
    + " seconds ago\n".bytes
}

spec fn overdue_call(id: Str, by: Seconds) -> [u8] {
  "error {id} a call should have been served at least ".bytes + seconds(by) + " seconds ago\n".bytes
}

spec fn overdue_walk(id: Str, crosswalk: Str, by: Seconds) -> [u8] {
  "error {id} crosswalk {crosswalk} should have had its walk at least ".bytes
    + seconds(by)
    + " seconds ago\n".bytes
}

spec fn skipped_phase(id: Str, phase: Str) -> [u8] {
  "error {id} phase {phase} should not have been skipped\n".bytes
}

spec fn out_of_step(id: Str, snapshot: Snapshot, pattern: Str) -> [u8] {
  phase = snapshot.phases[snapshot.current]
  "error {id} phase {phase.name} is out of step with pattern {pattern}\n".bytes
}
