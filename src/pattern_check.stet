// The rules that a plan's patterns have to meet, and how a broken one is worded.
import ./plan { Name, Pattern, Phase, Plan, Seconds }

pub type Mistake = repeated_name | wrong_splits | short_split(Name) | wrong_total | no_recall

pub table broken_rule(mistake: Mistake) -> LogLine {
  :repeated_name  => "two patterns have the same name"
  :wrong_splits   => "a pattern must have one split for each phase, and no others"
  :short_split(_) =>
    "a split must hold its phase's minimum green or longest crossing, and its yellow and red"
  :wrong_total    => "a pattern's splits must add up to its cycle"
  :no_recall      => "a pattern's coordinated phase must be one that has a movement on recall"
}

pub fn has_valid_patterns(plan: Plan) -> Bool { first_mistake(plan) is none }

// The first pattern that breaks a rule, and the first rule that it breaks.
pub fn first_mistake(plan: Plan) -> (Name, Mistake)? {
  phases = plan.phases
  for pattern in plan.patterns {
    name = pattern.name
    if plan.patterns.count(each => each.name == name) > 1 { return (name, :repeated_name) }
    if not has_one_split_each(pattern, phases) { return (name, :wrong_splits) }
    short = phases.first_where(phase => pattern.split(phase) < shortest_split(phase))
    if short is some(phase) { return (name, :short_split(phase.name)) }
    if pattern.total(phases) != pattern.cycle { return (name, :wrong_total) }
    if not coordinates_a_recall(pattern, phases) { return (name, :no_recall) }
  }

  none
}

fn has_one_split_each(pattern: Pattern, phases: [Phase]) -> Bool {
  pattern.splits.size == phases.size and phases.all(phase => pattern.splits.has(phase.name))
}

fn shortest_split(phase: Phase) -> Seconds { phase.guaranteed_green() + phase.yellow_and_red() }

fn coordinates_a_recall(pattern: Pattern, phases: [Phase]) -> Bool {
  phases.first_where(phase => phase.name == pattern.coordinated)?.has_recall() else false
}
