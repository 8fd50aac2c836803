// Runs random plans and traffic on the model controller, and holds the server to what it replies.
import random { Rng }
import ./controller { Controller }
import ./plan { Crosswalk, Movement, Pattern, Phase, Plan, Seconds, Service, Timing }
import ./plans_file { Plans }
import ./protocol
import ./request
import ./samples
import ./signal_rules

fn tenths(edit rng: Rng, low: Int, high: Int) -> Seconds {
  Seconds.units(low + rng.below(high - low + 1))
}

fn random_movement(edit rng: Rng, name: Str) -> Movement {
  services: [Service; 6] = [:on_call, :on_call, :on_call, :with_phase, :with_phase, :recall]
  crosswalk = Crosswalk { walk: tenths(edit rng, 1, 4), clearance: tenths(edit rng, 0, 6) }
  Movement {
    name,
    service: services[rng.below(6)],
    crosswalk: if rng.below(2) == 0 { crosswalk } else { none },
  }
}

// The times are short, so that a run goes through many cycles, and times often tie.
fn random_plan(edit rng: Rng) -> Plan {
  phases = List.filled_by(2 + rng.below(3), at => {
    min_green = tenths(edit rng, 1, 4)
    Phase {
      name: "p{at}",
      min_green,
      extension: tenths(edit rng, 0, 2),
      max_green: min_green + tenths(edit rng, 0, 4),
      yellow: tenths(edit rng, 0, 2),
      red_clearance: tenths(edit rng, 0, 2),
      movements: List.filled_by(
        1 + rng.below(3),
        index => random_movement(edit rng, "m{at}-{index}"),
      ),
    }
  })

  Plan { name: "x", phases }
}

// Some splits have no time to spare, and some have more than their phase's maximum can use.
fn add_random_pattern(edit rng: Rng, edit plan: Plan, coordinated: Size) {
  if not plan.phases[coordinated].has_recall() {
    plan.phases[coordinated].movements[0].service = :recall
  }

  var splits = Map<Text, Timing>(), cycle: Seconds = 0
  for phase in plan.phases {
    crossing = phase.movements.map(movement => movement.crossing_time()).max() else 0
    spare: Seconds = if rng.below(3) == 0 { 0 } else { tenths(edit rng, 0, 6) }
    split = max(phase.min_green, crossing) + phase.yellow + phase.red_clearance + spare
    splits[phase.name] = split
    cycle += split
  }

  name = plan.phases[coordinated].name
  plan.patterns.push(Pattern { name: "day", cycle, coordinated: name, splits })
}

// A test that calls this runs once with a pattern, and once without.
fn each_kind_of_plan(edit rng: Rng) -> Plan {
  var plan = random_plan(edit rng)
  if each(false, true) {
    add_random_pattern(edit rng, edit plan, rng.below(plan.phases.size))
  }

  plan
}

// A test that calls this runs once with sound detectors, and once with about half of them stuck.
fn each_kind_of_controller(edit rng: Rng, plan: Plan) -> Controller {
  var stuck = List<Text>()
  if each(false, true) {
    for movement in plan.phases.flat_map(phase => copy phase.movements) {
      if movement.crosswalk is none and rng.below(2) == 0 { stuck.push(movement.name) }
    }
  }

  Controller(plan, chooses_early: rng.below(2) == 0, stuck)
}

type Event = interval_ends | green(Movement)

// The bounds are counted from the start of the run.
data Promise {
  event: Event,
  earliest: Seconds,
  likely: Seconds,
  latest: Seconds,
  because: Text?,
  request: Text,
}

fn seconds_in(field: Str) -> Seconds {
  Seconds.read(field.cut('=').1 else "") else panic("a time follows the equals sign")
}

// Checks what the reply says about the present, and returns what it says about the future.
fn ask(plans: Plans, controller: Controller, now: Seconds, is_complete: Bool) -> List<Promise> {
  request = "ask 1 x {controller.report(is_complete)}"
  lines =
    (protocol.respond(plans, request.pad_end(400)) else "no reply").lines().map(line => copy line)
  expect lines[0] == "ok 1"

  var promises = List<Promise>()
  change = lines[1].words().list()
  if change[3] == "ends" {
    promises.push(promise(:interval_ends, now, change[4..], request))
  }

  for at, movement in controller.movements() {
    words = lines[2 + at].words().list()
    expect words[1] == movement.name
    expect (words[2] == "green") == controller.shows_green(movement)
    if controller.has_call(movement) { expect words[2] != "no_call" }
    if words[2] == "waits" {
      expect controller.has_call(movement) or movement.service is :with_phase
      promises.push(promise(:green(movement), now, words[3..], request))
    }
  }

  promises
}

fn promise(event: Event, now: Seconds, fields: [Str], request: Str) -> Promise {
  expect fields.size == if event is :interval_ends { 3 } else { 4 }
  Promise {
    event,
    earliest: now + seconds_in(fields[0]),
    likely: now + seconds_in(fields[1]),
    latest: now + seconds_in(fields[2]),
    because: fields.get(3)?.strip_prefix("because="),
    request,
  }
}

fn has_happened(event: Event, controller: Controller, interval_ended: Bool) -> Bool {
  match event {
    :interval_ends => interval_ended
    :green(movement) => controller.shows_green(movement)
  }
}

fn add_random_calls(edit rng: Rng, edit controller: Controller, rarity: Int) {
  for movement in controller.movements() {
    if rng.below(rarity) == 0 { controller.call(movement) }
  }
}

fn call_everyone(edit controller: Controller) {
  for movement in controller.movements() { controller.call(movement) }
}

test "whatever traffic arrives, every change comes between its earliest and latest time" (
  seed: u64,
) {
  set_time_limit(120s)
  var rng = random.new(seed)
  plans = samples.plans_of([each_kind_of_plan(edit rng)])
  var controller = each_kind_of_controller(edit rng, plans.intersections[0])
  var promises = List<Promise>()
  rarity = [3, 20, 80][rng.below(3)]
  for tick in 0..120 {
    now = Seconds.units(tick)
    add_random_calls(edit rng, edit controller, rarity)
    promises.append(ask(plans, controller, now, is_complete: rng.below(2) == 0))
    add_random_calls(edit rng, edit controller, rarity)  // These just miss the report.
    interval_ended = controller.decide(vehicles_keep_coming: rng.below(4) > 0)
    expect promises.filter(promise => {
      if has_happened(promise.event, controller, interval_ended) {
        now < promise.earliest
      } else {
        now >= promise.latest
      }
    }) == []

    promises.retain(promise => not has_happened(promise.event, controller, interval_ended))
    controller.tick()
  }
}

// A proof about signal_rules.stet would say little if those rules left out what a real signal does.
test "the model controller only does what the proofs allow a signal to do" (seed: u64) {
  set_time_limit(120s)
  var rng = random.new(seed)
  plan = each_kind_of_plan(edit rng)
  var controller = each_kind_of_controller(edit rng, plan), reports = List<Text>()
  rarity = [3, 20, 80][rng.below(3)]
  for _ in 0..60 {
    for _ in 0..2 {
      add_random_calls(edit rng, edit controller, rarity)
      reports.push(controller.report(is_complete: true))
    }

    _ = controller.decide(vehicles_keep_coming: rng.below(4) > 0)
    reports.extend(controller.changes)
    reports.push(controller.report(is_complete: true))
    controller.tick()
  }

  run = reports.map(report => request.read_snapshot(plan, report.words().list()))
  claim signal_rules.starts_with_green(run) and signal_rules.follows_plan(run)
  claim every snapshot in run { signal_rules.keeps_to_pattern(snapshot) }
  claim signal_rules.duration(run) == 5.9
  claim signal_rules.is_true_wait(run, run[run.size - 1].waited)
  claim signal_rules.are_true_pushes(run, run[run.size - 1])
}

// How long an event takes if nobody else arrives until `rush_after`, and then everybody does, all
// the time.
fn time_until(event: Event, take controller: Controller, rush_after: Seconds?) -> Seconds {
  for tick in 0..1000 {
    is_busy = rush_after is some(start) and Seconds.units(tick) >= start
    if is_busy { call_everyone(edit controller) }
    interval_ended = controller.decide(vehicles_keep_coming: is_busy)
    if has_happened(event, controller, interval_ended) { return Seconds.units(tick) }
    controller.tick()
  }

  panic("a promise wasn't kept")
}

fn random_moment(edit rng: Rng, plan: Plan) -> Controller {
  var controller = each_kind_of_controller(edit rng, plan)
  rarity = [3, 20, 80][rng.below(3)]
  for _ in 0..rng.below(60) {
    _ = controller.decide(vehicles_keep_coming: rng.below(4) > 0)
    controller.tick()
    add_random_calls(edit rng, edit controller, rarity)
  }

  controller
}

test "empty streets reach the earliest time, and full ones reach the latest" (seed: u64) {
  set_time_limit(120s)
  var rng = random.new(seed)
  plans = samples.plans_of([each_kind_of_plan(edit rng)])
  controller = random_moment(edit rng, plans.intersections[0])
  promises = ask(plans, controller, 0, is_complete: true)
  is_resting = not promises.any(promise => promise.event is :interval_ends)

  // A green that a stuck detector holds ends soonest if its maximum has counted from its start. The
  // report can't rule that out, since `waited=` may be understated.
  var soonest = copy controller
  if controller.is_held_by_detector() { soonest.backdate_call() }
  for promise in promises {
    expect time_until(promise.event, soonest, rush_after: none) == promise.earliest

    // A walk in a resting green waits longest if the rush begins just as it's due. With no pattern,
    // its latest time allows for the phase's longest crossing, though the green may then end at its
    // maximum.
    rush_after: Seconds = if is_resting { promise.earliest } else { 0 }
    spare: Seconds = if is_resting and plans.intersections[0].patterns.is_empty() {
      controller.crossing_past_maximum()
    } else {
      0
    }

    expect promise.latest - spare
      <= time_until(promise.event, controller, rush_after)
      <= promise.latest
  }
}

test "a walk that's due in a resting green comes by its latest time, even if others get in first" {
  plan = Plan { ..samples.without_patterns(), name: "x" }
  var controller = Controller(plan, each(false, true))
  controller.call(samples.movement("elm-walk"))
  promises = ask(samples.plans_of([plan]), controller, 0, is_complete: true)
  expect promises.size == 1

  // Everyone else arrives before the controller has begun the walk, which then waits for a cycle.
  expect time_until(promises[0].event, controller, rush_after: 0) == 96.5
  expect promises[0].latest == 96.5
}

// How long each phase holds the signal before an event, in the order that they first run, if only
// the vehicles that are already waiting extend a green.
fn time_by_phase(event: Event, take controller: Controller) -> Map<Text, Seconds> {
  controller.drain_queues()
  var times: Map<Text, Seconds> = Map.of_pairs([(controller.phase_name(), 0)])
  for _ in 0..1000 {
    interval_ended = controller.decide(vehicles_keep_coming: false)
    if has_happened(event, controller, interval_ended) { return times }
    times.get_or_insert(controller.phase_name(), 0) += 0.1
    controller.tick()
  }

  panic("a promise wasn't kept")
}

test "draining the queues takes the likely time, and the blamed phase takes most of it" (
  seed: u64,
) {
  set_time_limit(120s)
  var rng = random.new(seed)
  plans = samples.plans_of([each_kind_of_plan(edit rng)])
  var controller = random_moment(edit rng, plans.intersections[0])
  for _ in 0..rng.below(4) { add_random_calls(edit rng, edit controller, rarity: 3) }
  for promise in ask(plans, controller, 0, is_complete: true) {
    times = time_by_phase(promise.event, controller)
    expect times.values().sum() == promise.likely
    if promise.event is :green(_) {
      expect promise.because
        == times.keys().first_where(name => times.get(name) == times.values().max())
    }
  }
}

// Lets the first phase rest until someone just misses the walk of its first movement, and until
// that crossing is `rush_after` old. Then everybody arrives, all the time. Every report has to get
// a forecast, and this returns the longest wait that one of them gave.
fn longest_wait_in_rush(
  plan: Plan,
  take controller: Controller,
  rush_after: Seconds,
  ticks: Int,
) -> Seconds {
  plans = samples.plans_of([plan])
  var longest: Seconds = 0
  for tick in 0..ticks {
    now = Seconds.units(tick)
    controller.call(plan.phases[0].movements[0])
    if now >= rush_after { call_everyone(edit controller) }
    _ = ask(plans, controller, now, is_complete: true)
    longest = max(longest, controller.oldest_wait() else 0)
    _ = controller.decide(vehicles_keep_coming: true)
    controller.tick()
  }

  longest
}

test "a signal that follows its plan isn't overdue, even when a rush follows a rest" (seed: u64) {
  set_time_limit(120s)
  var rng = random.new(seed)
  plan = each_kind_of_plan(edit rng)
  controller = each_kind_of_controller(edit rng, plan)
  _ = longest_wait_in_rush(plan, controller, tenths(edit rng, 0, 10), ticks: 80)
}

test "a signal that follows its plan can keep a call waiting for exactly the limit" {
  crosswalk = Crosswalk { walk: 0.5, clearance: 1.5 }
  phase = Phase {
    name: "p0",
    min_green: 1,
    extension: 0,
    max_green: 3,
    yellow: 0.6,
    red_clearance: 0.4,
    movements: [Movement { name: "walk", service: :on_call, crosswalk }],
  }

  cars = Movement { name: "cars", service: :on_call, crosswalk: none }
  plan = Plan { name: "x", phases: [phase, Phase { ..phase, name: "p1", movements: [cars] }] }

  // That's the whole flashing clearance, and then two turns of 4 seconds.
  controller = Controller(plan, each(false, true))
  expect longest_wait_in_rush(plan, controller, rush_after: 2, ticks: 120) == 9.5
}

// Only the first phase has any calls, so it rests. Its controller stops acting partway through.
test "a controller that hangs in a resting green is told how long it has withheld a walk" (
  seed: u64,
) {
  set_time_limit(120s)
  var rng = random.new(seed), plan = random_plan(edit rng)
  for at in 1..plan.phases.size {
    for edit movement in plan.phases[at].movements { movement.service = :on_call }
  }

  if each(false, true) { add_random_pattern(edit rng, edit plan, coordinated: 0) }
  plans = samples.plans_of([plan])
  movements = plan.phases[0].movements
  hangs_at = rng.below(20)
  var controller = Controller(plan, chooses_early: false), ticks_withheld = Map<Text, Int>()
  for tick in 0..40 {
    for movement in movements {
      if rng.below(10) == 0 { controller.call(movement) }
    }

    request = "ask 1 x {controller.report(is_complete: true)}"
    reply = protocol.respond(plans, request.pad_end(400)) else "no reply"
    if ticks_withheld.values().max() is some(most) {
      worst = movements.first_where(movement => ticks_withheld.get(movement.name) == most)
        else panic("only this phase's walks are withheld")
      delay = "at least {Seconds.units(most)} seconds ago"
      expect reply == "error 1 crosswalk {worst.name} should have had its walk {delay}\n"
    } else {
      expect reply.starts_with("ok 1\nphase p0 green rests\n")
    }

    if tick < hangs_at { _ = controller.decide(vehicles_keep_coming: false) }
    for movement in movements {
      is_withheld = ticks_withheld.has(movement.name) or controller.walks_wanted().has(movement)
      if is_withheld { ticks_withheld.increment(movement.name) }
    }

    controller.tick()
  }
}
