// Adds up the turns that a movement has to wait through, and finds the phase that's most to blame.
import ./plan { Name }
import ./range { Range }

// The time for which one phase holds the signal, including its clearance.
pub data Turn { phase: Name, time: Range }

pub data Wait { time: Range, because: Name }

// The turns are in the order that they run. If two tie for the blame, the first one gets it.
pub fn wait_through(turns: [Turn]) -> Wait {
  require not turns.is_empty()
  claim result.time.earliest == turns.sum(turn => turn.time.earliest)

  // The phase that's blamed has a turn in this wait, and no other turn is likely to be longer.
  claim any blamed in turns {
    blamed.phase == result.because
      and every turn in turns { turn.time.likely <= blamed.time.likely }
  }

  var time = Range.exactly(0)
  for turn in turns { time = time.plus(turn.time) }
  longest = turns.max_by(turn => turn.time.likely) else panic("there's at least one turn")
  Wait { time, because: longest.phase }
}
