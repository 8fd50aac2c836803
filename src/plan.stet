// An intersection's timing plan, as the operator writes it in the plans file.
import ./pattern_rules
import ./rules

pub const max_phases = 16
pub const max_movements_per_phase = 8
pub const max_patterns = 16
pub const max_name_size = 32

// Signal controllers keep time in tenths of a second.
pub type Seconds = Decimal(1)

pub type Timing = Seconds where 0 <= it <= 3600
pub type PositiveTiming = Seconds where 0 < it <= 3600

// The longest that a phase can take: a walk, its flashing clearance, a yellow and a red.
pub const max_turn_time: Seconds = 14_400

// Names go into replies as they are, so they can't hold any of the protocol's separators.
pub type Name = Text where is_name(it), "must be 1 to 32 letters, digits, dashes or underscores"

pub fn is_name(text: Str) -> Bool {
  claim result
    == (1 <= text.size <= 32 and every byte in text.bytes {
      byte.is_letter() or byte.is_digit() or byte == '-' or byte == '_'
    })

  1 <= text.size <= max_name_size
    and text.bytes.all(byte => byte is 'a'..='z' | 'A'..='Z' | '0'..='9' | '-' | '_')
}

pub type Service =
  | on_call     // needs a call of its own
  | with_phase  // turns green whenever its phase runs, whoever called for it
  | recall      // counts as always called, so its phase is never skipped

// A crossing is the walk signal and then the flashing clearance. Both run within the phase's green.
pub data Crosswalk { walk: PositiveTiming, clearance: Timing }

// A movement with no crosswalk is for vehicles.
pub data Movement { name: Name, service: Service, crosswalk: Crosswalk? }
  where name != "none", "a movement can't be called none, which is a request's empty list"

pub data Phase {
  name: Name,
  min_green: PositiveTiming,
  extension: Timing,  // the green that each waiting vehicle is likely to add
  max_green: Timing,  // counted from when another phase has a call
  yellow: Timing,
  red_clearance: Timing,
  movements: List<Movement>,
}
  where min_green <= max_green, "max_green can't be less than min_green",
    1 <= movements.size <= max_movements_per_phase, "must have 1 to 8 movements"

// A share of a cycle clock for each phase, which keeps a signal in step with its neighbors.
pub data Pattern {
  name: Name,
  cycle: PositiveTiming,
  coordinated: Name,          // the phase whose green ends when the clock reads 0
  splits: Map<Text, Timing>,  // by phase, the time for its green, yellow and red
}

// The phases run one at a time, in this order, and then start again. The rules for each pattern are
// in pattern_check.stet.
pub data Plan { name: Name, phases: List<Phase>, patterns: List<Pattern> = [] }
  where 2 <= phases.size <= max_phases, "must have 2 to 16 phases",
    are_distinct(phases.map(phase => phase.name)), "two phases have the same name",
    are_distinct(movement_names(phases)), "two movements have the same name",
    patterns.size <= max_patterns, "can have 16 patterns at most"

// The time that the pattern gives a phase, which is none at all if it leaves that phase out.
pub fn Pattern.split(self, phase: Phase) -> Timing { @splits.get(phase.name) else 0 }

pub fn Pattern.total(self, phases: [Phase]) -> Seconds {
  require phases.size <= max_phases
  claim result == pattern_rules.total_of_splits(self, phases)

  phases.sum(phase => Seconds(@split(phase)))
}

// The length of a whole crossing, or 0 for vehicles.
pub fn Movement.crossing_time(self) -> Seconds {
  if @crosswalk is some(crosswalk) { crosswalk.walk + crosswalk.clearance } else { 0 }
}

pub fn Movement.walks_with_every_green(self) -> Bool {
  @crosswalk is not none and @service is not :on_call
}

pub fn Phase.has_recall(self) -> Bool { @movements.any(movement => movement.service is :recall) }

pub fn Phase.has_crosswalk(self, name: Str) -> Bool {
  @movements.any(movement => movement.name == name and movement.crosswalk is not none)
}

// The green that a phase can't be denied, once all of its buttons have been pushed.
pub fn Phase.guaranteed_green(self) -> Seconds {
  claim result == rules.guaranteed_green(self)

  @green_with_crossings(@min_green)
}

// The most green that it can take while another phase waits.
pub fn Phase.longest_green(self) -> Seconds {
  claim result == rules.longest_green(self)

  @green_with_crossings(@max_green)
}

// A crossing is never cut short, so the longest one may outlast the vehicles' green.
fn Phase.green_with_crossings(self, vehicles_green: Timing) -> Seconds {
  claim 0 <= result <= max_turn_time

  var green: Seconds = vehicles_green
  for movement in @movements { green = max(green, movement.crossing_time()) }
  green
}

pub fn Phase.yellow_and_red(self) -> Seconds { @yellow + @red_clearance }

pub fn Plan.has_movement(self, name: Str) -> Bool {
  @phases.any(phase => phase.movements.any(movement => movement.name == name))
}

pub fn Plan.has_vehicle_movement(self, name: Str) -> Bool {
  @phases.any(phase => phase.movements.any(each => each.name == name and each.crosswalk is none))
}

fn movement_names(phases: [Phase]) -> List<Name> {
  phases.flat_map(phase => phase.movements.map(movement => movement.name))
}

pub fn are_distinct(names: [Name]) -> Bool { Set.of(names).size == names.size }
