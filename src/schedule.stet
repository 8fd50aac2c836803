// A pattern's splits, laid out on its cycle clock.
import ./pattern_check
import ./pattern_proofs { planned_split_end, splits_fill_cycle }
import ./pattern_rules
import ./plan { Name, Pattern, Phase, Plan, PositiveTiming, Seconds, Timing, max_phases }
import ./range { Range }
import ./rules

pub data Schedule {
  pattern: Name,
  cycle: PositiveTiming,
  coordinated: Size,
  force_offs: List<Timing>,  // by phase. The coordinated phase's is 0, the yield point.
} where coordinated < force_offs.size

pub fn Schedule.of(plan: Plan, pattern: Pattern) -> Schedule {
  proved require pattern_check.has_valid_patterns(plan)
  proved require any listed in plan.patterns { identical(listed, pattern) }
  claim pattern_rules.is_schedule_for(plan.phases, pattern, result)

  // No force-off comes before its phase can have had its minimum green and its crossings.
  claim pattern_rules.fits(plan.phases, result)

  phases = plan.phases
  coordinated = phases.find_where(phase => phase.name == pattern.coordinated)
    else panic("a plan has each of its patterns' coordinated phases")
  prove splits_fill_cycle(phases, pattern)
  force_offs = List.filled_by(phases.size, at => force_off(phases, pattern, coordinated, at))
  schedule = Schedule { pattern: pattern.name, cycle: pattern.cycle, coordinated, force_offs }
  proof pattern_proofs.schedule_matches_pattern(phases, pattern, schedule)
  schedule
}

// After the coordinated phase's yellow and red, the other splits lie end to end.
fn force_off(phases: [Phase], pattern: Pattern, coordinated: Size, at: Size) -> Timing {
  require coordinated < phases.size, at < phases.size
  proved require phases.size <= max_phases, splits_fill_cycle(phases, pattern)
  claim result + rules.clearance(phases[at]) == planned_split_end(phases, pattern, coordinated, at)

  proof pattern_proofs.split_lines_up(phases, pattern, coordinated, at)
  if at == coordinated { return 0 }
  splits = if at > coordinated {
    pattern.total(phases[coordinated + 1..at + 1])
  } else {
    pattern.total(phases[coordinated + 1..]) + pattern.total(phases[..at + 1])
  }

  phases[coordinated].yellow_and_red() + splits - phases[at].yellow_and_red()
}

// The time from when the clock reads `now`, which may be in any cycle, until it reads 0.
pub fn Schedule.until_yield(self, now: Seconds) -> Seconds {
  Seconds.units((-now).units.floor_mod(@cycle.units))
}

// The same until it reads a phase's force-off.
pub fn Schedule.until_force_off(self, phase: Size, now: Seconds) -> Seconds {
  require phase < @force_offs.size

  @until_yield(now - @force_offs[phase])
}

// When a phase ends, if traffic would end it at `end` and the clock at `limit`. Only the clock ends
// the coordinated phase.
pub fn Schedule.hold_to(self, phase: Size, end: Range, limit: Seconds) -> Range {
  proved require limit >= 0

  if phase == @coordinated { Range.exactly(limit) } else { end.at_most(limit) }
}
