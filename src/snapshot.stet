// What a tester sees at an intersection at one moment, set against that intersection's plan.
import ./plan { Movement, Phase, Seconds, Timing, max_phases }
import ./schedule { Schedule }

// A green with nobody else waiting can last for days, so this limit is only there to be generous.
pub const max_elapsed: Seconds = 1_000_000_000

pub type Elapsed = Seconds where 0 <= it <= max_elapsed

pub type QueueSize = Int where 1 <= it <= 9999

pub type Interval = green | yellow | red

pub data Snapshot {
  phases: [Phase],
  current: Size,
  interval: Interval,
  elapsed: Elapsed,  // since this interval began
  calls: Map<Text, QueueSize>,  // by movement
  stuck: Set<Text>,  // the vehicle movements whose detectors are stuck on
  waited: Elapsed,  // at least this long has passed since another phase was called
  walking: Map<Text, Elapsed>,  // by crosswalk, the time since its walk began in this green
  pushed: Map<Text, Elapsed>,  // by crosswalk of the current phase, how long its call has waited
  next: Size?,  // during a clearance, the phase that's already been chosen to follow
  schedule: Schedule?,  // for the pattern that the signal is running, if any
  clock: Timing,  // what that pattern's cycle clock reads
}
  where current < phases.size <= max_phases,
    (next else current) < phases.size,
    if schedule is some(given) { clock < given.cycle and given.force_offs.size == phases.size }

pub fn Snapshot.current_phase(self) -> read Phase { @phases[@current] }

fn Snapshot.is_stuck(self, movement: Movement) -> Bool {
  movement.crosswalk is none and @stuck.has(movement.name)
}

pub fn Snapshot.has_stuck_detector(self, phase: Phase) -> Bool {
  phase.movements.any(movement => @is_stuck(movement))
}

// A detector that's stuck on counts as a recall, whatever its movement's own service.
fn Snapshot.always_has_call(self, movement: Movement) -> Bool {
  movement.service is :recall or @is_stuck(movement)
}

// Whether the phase has a movement on recall, or a stuck detector.
pub fn Snapshot.is_always_called(self, phase: Phase) -> Bool {
  phase.movements.any(movement => @always_has_call(movement))
}

pub fn Snapshot.has_call(self, movement: Movement) -> Bool {
  @always_has_call(movement) or @calls.has(movement.name)
}

pub fn Snapshot.is_called(self, phase: Phase) -> Bool {
  phase.movements.any(movement => @has_call(movement))
}

pub fn Snapshot.is_green(self, phase: Size) -> Bool { phase == @current and @interval is :green }

// For a crosswalk of the green phase, the time since its walk began, or none if it hasn't had one.
// A walk that needs no call is taken to begin now if its green does.
pub fn Snapshot.walk_age(self, movement: Movement) -> Elapsed? {
  if @walking.get(movement.name) is some(age) { return age }
  if movement.walks_with_every_green() and @elapsed == 0 { 0 } else { none }
}

// For a movement of the green phase, whether it may go now. A flashing crosswalk may not.
pub fn Snapshot.may_go(self, movement: Movement) -> Bool {
  crosswalk = movement.crosswalk else return true
  @walk_age(movement) is some(age) and age < crosswalk.walk
}

// Whether a phase is sure to start again. A call that's being served now won't bring it back.
pub fn Snapshot.will_start(self, phase: Size) -> Bool {
  require phase < @phases.size

  if not @is_green(phase) { return @is_called(@phases[phase]) }
  not @is_resting() and @phases[phase].movements.any(movement => {
    @always_has_call(movement) or (@has_call(movement) and not @may_go(movement))
  })
}

// The phase that comes up once the current one has cleared, though it may then be skipped.
pub fn Snapshot.first_to_come(self) -> Size { @next else @phase_after(@current) }

pub fn Snapshot.phase_after(self, phase: Size) -> Size {
  require phase < @phases.size

  if phase + 1 < @phases.size { phase + 1 } else { 0 }
}

// The phases that the choice of the next one has passed over, in order.
pub fn Snapshot.phases_passed_over(self) -> List<Phase> {
  if @next is some(next) { @phases_from(@current + 1, next) } else { [] }
}

// The phases around the ring from `first`, up to but not including `target`.
pub fn Snapshot.phases_from(self, first: Size, target: Size) -> List<Phase> {
  require first <= @phases.size, target < @phases.size

  if first <= target { copy @phases[first..target] } else { @phases[first..] + @phases[..target] }
}

// A green stays on for as long as no other phase has a call.
pub fn Snapshot.is_resting(self) -> Bool { @interval is :green and not @has_other_call() }

pub fn Snapshot.has_other_call(self) -> Bool { @any_other_phase(phase => @is_called(phase)) }

pub fn Snapshot.is_another_always_called(self) -> Bool {
  @any_other_phase(phase => @is_always_called(phase))
}

fn Snapshot.any_other_phase(self, test: fn(Phase) -> Bool) -> Bool {
  @phases[..@current].any(test) or @phases[@current + 1..].any(test)
}
