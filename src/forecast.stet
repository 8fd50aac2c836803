// When the signal will change.
import ./plan { Seconds }
import ./range { Range }
import ./snapshot { Snapshot }
import ./timing

pub data Forecast {
  interval_left: Range?,  // none while the green rests, since only a new call can end it
}

// The signal has already outlasted its plan, so the plan can't say when it will change.
pub data Overdue { by: Seconds }

pub fn forecast(snapshot: Snapshot) -> Forecast fails Overdue {
  overrun = timing.overrun(snapshot)
  if overrun > 0 { fail Overdue { by: overrun } }
  Forecast {
    interval_left: if snapshot.is_resting() { none } else { timing.interval_left(snapshot) },
  }
}
