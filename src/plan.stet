// An intersection's timing plan, as the operator writes it in the plans file.
import json { Json }
import ./pattern_rules
import ./rules

pub const max_phases = 16
pub const max_movements_per_phase = 8
pub const max_patterns = 16
pub const max_name_size = 32

// Signal controllers keep time in tenths of a second.
pub type Seconds = Decimal(1)

pub type Timing = Seconds where 0 <= it <= 3600
pub type PositiveTiming = Seconds where 0 < it <= 3600

// The longest that a phase can take: a walk, its flashing clearance, a yellow and a red.
pub const max_turn_time: Seconds = 14_400

// Names go into replies as they are, so they can't hold any of the protocol's separators.
pub type Name = Text where is_name(it), "must be 1 to 32 letters, digits, dashes or underscores"

pub fn is_name(text: Str) -> Bool {
  claim result
    == (1 <= text.size <= 32 and every byte in text.bytes {
      byte.is_letter() or byte.is_digit() or byte == '-' or byte == '_'
    })

  1 <= text.size <= max_name_size
    and text.bytes.all(byte => byte is 'a'..='z' | 'A'..='Z' | '0'..='9' | '-' | '_')
}

pub type Service =
  | on_call     // needs a call of its own
  | with_phase  // turns green whenever its phase runs, whoever called for it
  | recall      // counts as always called, so its phase is never skipped

// A crossing is the walk signal and then the flashing clearance. Both run within the phase's green.
pub data Crosswalk { walk: PositiveTiming, clearance: Timing }

// A movement with no crosswalk is for vehicles.
pub data Movement { name: Name, service: Service, crosswalk: Crosswalk? }
  where name != "none", "a movement can't be called none, which is a request's empty list"

pub data Phase {
  name: Name,
  min_green: PositiveTiming,
  extension: Timing,  // the green that each waiting vehicle is likely to add
  max_green: Timing,  // counted from when another phase has a call
  yellow: Timing,
  red_clearance: Timing,
  movements: List<Movement>,
}
  where min_green <= max_green, "max_green can't be less than min_green",
    1 <= movements.size <= max_movements_per_phase, "must have 1 to 8 movements"

// A share of a cycle clock for each phase, which keeps a signal in step with its neighbors.
pub data Pattern {
  name: Name,
  cycle: PositiveTiming,
  coordinated: Name,          // the phase whose green ends when the clock reads 0
  splits: Map<Text, Timing>,  // by phase, the time for its green, yellow and red
}

// A plan whose patterns haven't been checked. The phases run one at a time, in this order, and then
// start again.
pub data Draft { name: Name, phases: List<Phase>, patterns: List<Pattern> = [] }
  where 2 <= phases.size <= max_phases, "must have 2 to 16 phases",
    are_distinct(phases.map(phase => phase.name)), "two phases have the same name",
    are_distinct(movement_names(phases)), "two movements have the same name",
    patterns.size <= max_patterns, "can have 16 patterns at most"

pub type Plan = Draft where it.pattern_mistake() is none

pub data Plans { intersections: List<Plan> }
  where are_distinct(intersections.map(plan => plan.name))

data PlansFile is Json { intersections: List<Draft> }
  where are_distinct(intersections.map(plan => plan.name)), "two intersections have the same name"

pub type Mistake = repeated_name | wrong_splits | short_split(Name) | wrong_total | no_recall

pub data BadPattern { intersection: Size, pattern: Name, mistake: Mistake }

BadPattern is Shown {
  fn text(self) -> LogLine {
    place: LogLine = "\"intersections[{@intersection}]\": pattern {@pattern}"
    rule = broken_rule(@mistake)
    if @mistake is :short_split(phase) { return "{place}, phase {phase}: {rule}" }
    "{place}: {rule}"
  }
}

table broken_rule(mistake: Mistake) -> LogLine {
  :repeated_name  => "two patterns have the same name"
  :wrong_splits   => "a pattern must have one split for each phase, and no others"
  :short_split(_) =>
    "a split must hold its phase's minimum green or longest crossing, and its yellow and red"
  :wrong_total    => "a pattern's splits must add up to its cycle"
  :no_recall      => "a pattern's coordinated phase must be one that has a movement on recall"
}

// The patterns are checked after they're decoded, since a `where`'s message can't name one.
pub fn Plans.decode(file: [u8]) -> Plans fails json.Error | BadPattern {
  var intersections = List<Plan>()
  for at, draft in take json.decode_strict<PlansFile>(file).intersections {
    if draft.pattern_mistake() is some((pattern, mistake)) {
      fail BadPattern { intersection: at, pattern, mistake }
    }

    intersections.push(draft)
  }

  Plans { intersections }
}

// The first pattern that breaks a rule, and which rule that is.
fn Draft.pattern_mistake(self) -> (Name, Mistake)? {
  for pattern in @patterns {
    name = pattern.name
    if @patterns.count(each => each.name == name) > 1 { return (name, :repeated_name) }
    if not pattern.splits_just(@phases) { return (name, :wrong_splits) }
    short = @phases.first_where(phase => pattern.split(phase) < phase.shortest_split())
    if short is some(phase) { return (name, :short_split(phase.name)) }
    if pattern.total(@phases) != pattern.cycle { return (name, :wrong_total) }
    if not pattern.coordinates_a_recall(@phases) { return (name, :no_recall) }
  }

  none
}

fn movement_names(phases: [Phase]) -> List<Name> {
  phases.flat_map(phase => phase.movements.map(movement => movement.name))
}

fn are_distinct(names: [Name]) -> Bool { Set.of(names).size == names.size }

fn Pattern.splits_just(self, phases: [Phase]) -> Bool {
  @splits.size == phases.size and phases.all(phase => @splits.has(phase.name))
}

// The time that the pattern gives a phase, which is none at all if it leaves that phase out.
pub fn Pattern.split(self, phase: Phase) -> Timing { @splits.get(phase.name) else 0 }

pub fn Pattern.total(self, phases: [Phase]) -> Seconds {
  require phases.size <= max_phases
  claim result == pattern_rules.total_of_splits(self, phases)

  phases.sum(phase => Seconds(@split(phase)))
}

fn Pattern.coordinates_a_recall(self, phases: [Phase]) -> Bool {
  phases.first_where(phase => phase.name == @coordinated)?.has_recall() else false
}

// The length of a whole crossing, or 0 for vehicles.
pub fn Movement.crossing_time(self) -> Seconds {
  if @crosswalk is some(crosswalk) { crosswalk.walk + crosswalk.clearance } else { 0 }
}

pub fn Movement.walks_with_every_green(self) -> Bool {
  @crosswalk is not none and @service is not :on_call
}

pub fn Phase.has_recall(self) -> Bool { @movements.any(movement => movement.service is :recall) }

// The green that a phase can't be denied, once all of its buttons have been pushed.
pub fn Phase.guaranteed_green(self) -> Seconds {
  claim result == rules.guaranteed_green(self)

  @green_with_crossings(@min_green)
}

// The most green that it can take while another phase waits.
pub fn Phase.longest_green(self) -> Seconds {
  claim result == rules.longest_green(self)

  @green_with_crossings(@max_green)
}

// A crossing is never cut short, so the longest one may outlast the vehicles' green.
fn Phase.green_with_crossings(self, vehicles_green: Timing) -> Seconds {
  var green: Seconds = vehicles_green
  for movement in @movements { green = max(green, movement.crossing_time()) }
  green
}

pub fn Phase.yellow_and_red(self) -> Seconds { @yellow + @red_clearance }

fn Phase.shortest_split(self) -> Seconds { @guaranteed_green() + @yellow_and_red() }

pub fn Plan.has_movement(self, name: Str) -> Bool {
  @phases.any(phase => phase.movements.any(movement => movement.name == name))
}

pub fn Plan.has_vehicle_movement(self, name: Str) -> Bool {
  @phases.any(phase => phase.movements.any(each => each.name == name and each.crosswalk is none))
}

pub fn Plans.find(self, name: Str) -> read Plan? {
  claim if result is some(plan) {
    plan.name == name and @intersections.has(plan)
  } else {
    every plan in @intersections { plan.name != name }
  }

  @intersections.first_where(plan => plan.name == name)
}
