// A model of the signal's controller, which runs a tenth of a second at a time. It shares only the
// plan's types with the server, and describes itself in the same words that a tester would.
import ./plan { Movement, Pattern, Phase, Plan, Seconds }

type Light = green | yellow | red

pub type Controller {
  plan: Plan,
  chooses_early: Bool,  // whether it picks the next phase as the green ends, or after the clearance
  pattern: Pattern?,
  stuck: List<Text>,  // the movements whose detectors always sense a vehicle
  clock: Seconds = 0,
  current: Size = 0,
  light: Light = :green,
  elapsed: Seconds = 0,
  max_timer: Seconds? = none,
  next: Size? = none,
  calls: Map<Text, Int> = Map(),  // how many have arrived for each movement
  queue_time: Seconds? = none,  // the extensions that are still owed, if it's draining queues
  walks: Map<Text, Seconds> = Map(),  // the time since each walk of this green began
  waits: Map<Text, Seconds> = Map(),  // how long each call has waited, if it isn't new
  pub readonly changes: List<Text> = [],  // a report from after each change in the last `decide`
}

// It runs the plan's first pattern, if there is one, from the start of the coordinated split.
pub fn Controller.new(plan: Plan, chooses_early: Bool, stuck: List<Text> = []) -> Controller {
  var controller = Controller { plan, chooses_early, pattern: plan.patterns.first(), stuck }
  var first = 0
  if plan.patterns.first() is some(pattern) {
    first = controller.coordinated(pattern)
    phase = plan.phases[first]
    split = pattern.splits.get(phase.name) else panic("each phase has a split")
    controller.clock = pattern.cycle - split + phase.yellow + phase.red_clearance
  }

  controller.start_green(first)
  controller
}

pub fn Controller.movements(self) -> List<Movement> {
  @plan.phases.flat_map(phase => copy phase.movements)
}

pub fn Controller.call(edit self, movement: Movement) { @calls.increment(movement.name) }

// From now on, each vehicle that's waiting extends its green once, when the minimum is over.
pub fn Controller.drain_queues(edit self) { @queue_time = 0 }

// Takes another phase's call, if there is one, to have been waiting since this green began.
pub fn Controller.backdate_call(edit self) {
  @run_max_timer()
  if @max_timer is not none { @max_timer = @elapsed }
}

pub fn Controller.phase_name(self) -> Text { @phase().name }

// How far the current phase's longest crossing outlasts its maximum green, if it does.
pub fn Controller.crossing_past_maximum(self) -> Seconds {
  longest = @phase().movements.map(movement => movement.crossing_time()).max() else 0
  max(longest - @phase().max_green, 0)
}

pub fn Controller.has_call(self, movement: Movement) -> Bool {
  movement.service is :recall or @stuck.has(movement.name) or @calls.has(movement.name)
}

pub fn Controller.is_held_by_detector(self) -> Bool {
  @phase().movements.any(movement => @stuck.has(movement.name))
}

pub fn Controller.shows_green(self, movement: Movement) -> Bool {
  if @light is not :green or not @phase().movements.has(movement) { return false }
  crosswalk = movement.crosswalk else return true
  @walks.get(movement.name) is some(age) and age < crosswalk.walk
}

// The fields of a request. As a green begins, walks that need no call may be left out.
pub fn Controller.report(self, is_complete: Bool) -> Text {
  walks = @phase().movements.filter_map(movement => {
    age = try @walks.get(movement.name)
    is_implied = movement.service is not :on_call and @elapsed == 0
    if is_implied and not is_complete { none } else { "{movement.name}:{age}" }
  })

  calls = @calls.map((name, count) => if count == 1 { name } else { "{name}:{count}" })
  var fields = "phase={@phase().name} interval={@light.name} elapsed={@elapsed}"
  fields.add(" calls={list_or_none(calls)} walking={list_or_none(walks)}")
  if is_complete and @oldest_wait() is some(time) { fields.add(" waited={time}") }
  if is_complete { fields.add(" pushed={list_or_none(@pushes())}") }
  if not @stuck.is_empty() { fields.add(" stuck={@stuck.join(",")}") }
  if @next is some(next) { fields.add(" next={@plan.phases[next].name}") }
  if @pattern is some(pattern) { fields.add(" pattern={pattern.name} clock={@clock}") }
  fields
}

// How long the oldest call for another phase has waited, which may be since before this turn.
pub fn Controller.oldest_wait(self) -> Seconds? {
  others = @movements().filter(movement => not @phase().movements.has(movement))
  others.filter_map(movement => @waits.get(movement.name)).max()
}

fn Controller.pushes(self) -> List<Text> {
  @phase().movements
    .filter(movement => movement.crosswalk is not none and @calls.has(movement.name))
    .map(movement => "{movement.name}:{@waits.get(movement.name) else 0}")
}

// The crosswalks that would get a walk now, if the phase is resting.
pub fn Controller.walks_wanted(self) -> List<Movement> {
  @phase().movements.filter(movement => {
    movement.crosswalk is not none
      and @has_call(movement)
      and not @is_crossing(movement)
      and @has_time_for(movement)
  })
}

fn Controller.has_time_for(self, movement: Movement) -> Bool {
  pattern = @pattern else return true
  @clock > 0 and @clock + movement.crossing_time() <= pattern.cycle
}

fn list_or_none(items: [Text]) -> Text {
  if items.is_empty() { "none" } else { items.join(",") }
}

// Makes the changes that are due now, and returns whether the current interval ended.
pub fn Controller.decide(edit self, vehicles_keep_coming: Bool) -> Bool {
  @drop_served_calls()
  @run_max_timer()
  @changes.clear()
  if @light is :green and @green_is_over(vehicles_keep_coming) {
    if @green_is_needed() { panic("the clock cut short a minimum green or a crossing") }
    if @chooses_early { @next = @first_called_phase() }
    @start(:yellow)
    @changes.push(@report(is_complete: true))
  }

  if @light is :yellow and @elapsed >= @phase().yellow {
    @start(:red)
    @changes.push(@report(is_complete: true))
  }

  if @light is :red and @elapsed >= @phase().red_clearance {
    @start_green(@next else @first_called_phase())
    @changes.push(@report(is_complete: true))
  }

  if @light is :green and @max_timer is none { @repeat_walks() }
  @drop_served_calls()
  not @changes.is_empty()
}

pub fn Controller.tick(edit self) {
  waiting = @movements().filter(movement => @has_call(movement) and not @shows_green(movement))
  @waits = Map.of(waiting, movement => (movement.name, (@waits.get(movement.name) else 0) + 0.1))
  if @elapsed >= @phase().min_green { @queue_time = @queue_time.map(time => time - 0.1) }
  @elapsed += 0.1
  if @pattern is some(pattern) { @clock = (@clock + 0.1) % pattern.cycle }
  @max_timer = @max_timer.map(time => time + 0.1)
  for name in @walks.keys() { @walks.get_or_insert(name, 0) += 0.1 }
}

fn Controller.phase(self) -> read Phase { @plan.phases[@current] }

fn Controller.is_called(self, phase: Size) -> Bool {
  @plan.phases[phase].movements.any(movement => @has_call(movement))
}

fn Controller.first_called_phase(self) -> Size {
  for step in 1..=@plan.phases.size {
    phase = (@current + step) % @plan.phases.size
    if @is_called(phase) { return phase }
  }

  panic("a green only ends for a call, which waits until it's served")
}

fn Controller.is_crossing(self, movement: Movement) -> Bool {
  crosswalk = movement.crosswalk else return false
  @walks.get(movement.name) is some(age) and age < crosswalk.walk + crosswalk.clearance
}

fn Controller.coordinated(self, pattern: Pattern) -> Size {
  @plan.phases.find_where(phase => phase.name == pattern.coordinated)
    else panic("the plan has that phase")
}

// The current phase's, which isn't the coordinated one.
fn Controller.force_off(self, pattern: Pattern) -> Seconds {
  var at = @coordinated(pattern)
  var end: Seconds = @plan.phases[at].yellow + @plan.phases[at].red_clearance
  while at != @current {
    at = (at + 1) % @plan.phases.size
    end += pattern.splits.get(@plan.phases[at].name) else panic("each phase has a split")
  }

  end - @phase().yellow - @phase().red_clearance
}

fn Controller.green_is_needed(self) -> Bool {
  @elapsed < @phase().min_green or @phase().movements.any(movement => @is_crossing(movement))
}

fn Controller.green_is_over(self, vehicles_keep_coming: Bool) -> Bool {
  timer = @max_timer else return false
  if @pattern is some(pattern) {
    if @current == @coordinated(pattern) { return @clock == 0 }
    if @clock == @force_off(pattern) { return true }
  }

  if @green_is_needed() { return false }
  is_extended = @is_held_by_detector() or vehicles_keep_coming or (@queue_time else 0) > 0
  not is_extended or timer >= @phase().max_green
}

fn Controller.run_max_timer(edit self) {
  if @light is not :green or @max_timer is not none { return }
  for phase in 0..@plan.phases.size {
    if phase != @current and @is_called(phase) { @max_timer = 0 }
  }
}

fn Controller.start(edit self, light: Light) {
  @light = light
  @elapsed = 0
  @max_timer = none
  @walks = Map()
  if @queue_time is not none { @queue_time = 0 }
}

fn Controller.start_green(edit self, phase: Size) {
  @current = phase
  @next = none
  @start(:green)
  @run_max_timer()
  for movement in copy @phase().movements {
    if movement.crosswalk is none { continue }
    if movement.service is :with_phase or @has_call(movement) { @walks[movement.name] = 0 }
  }
}

fn Controller.repeat_walks(edit self) {
  for movement in @walks_wanted() { @walks[movement.name] = 0 }
}

fn Controller.drop_served_calls(edit self) {
  for movement in copy @phase().movements {
    if not @shows_green(movement) { continue }
    count = @calls.swap_remove(movement.name) else continue
    if movement.crosswalk is none and @queue_time is some(time) {
      @queue_time = max(time, @phase().extension * count)
    }
  }
}
