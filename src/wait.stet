// How long a movement has to wait, and the phase that's most to blame.
import ./plan { Name, Seconds, max_phases, max_turn_time }
import ./range { Range }

// The time for which one phase is likely to hold the signal, including its clearance.
pub data Turn { phase: Name, time: Seconds } where 0 <= time <= max_turn_time

pub data Wait { time: Range, because: Name }

// The turns are in the order that they run. If two tie for the blame, the first one gets it.
pub fn blame(turns: [Turn]) -> Name {
  require 1 <= turns.size <= max_phases + 1

  // The phase that's blamed has a turn in this wait, and no other is likely to take more of it.
  claim any turn in turns { turn.phase == result }
  claim every turn in turns { time_held(turns, turn.phase) <= time_held(turns, result) }

  // A phase that runs before it is likely to take less.
  claim every turn in turns[..turns.find_where(turn => turn.phase == result) else 0] {
    time_held(turns, turn.phase) < time_held(turns, result)
  }

  longest =
    turns.max_by(turn => likely_share(turns, turn.phase)) else panic("there's at least one turn")
  longest.phase
}

// The current phase has two turns if the movement's own was passed over before it was called.
fn likely_share(turns: [Turn], phase: Str) -> Seconds {
  require turns.size <= max_phases + 1
  claim result == time_held(turns, phase)

  turns.filter(turn => turn.phase == phase).sum(turn => turn.time)
}

pub spec fn time_held(turns: [Turn], phase: Str) -> Seconds {
  turns.sum(turn => if turn.phase == phase { turn.time } else { 0 })
}
