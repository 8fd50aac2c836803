// Reads the fields of a request, such as `phase=elm elapsed=12.5 calls=oak-north:3,elm-left`.
import ./pattern_check
import ./pattern_rules
import ./plan { Name, Phase, Plan, Seconds, Timing, is_name }
import ./request_rules {
  are_ages, are_calls, are_fields, are_stuck, crosswalks_of, has_no_repeats, is_age_list,
  is_call_list, is_called, is_pattern_and_clock, is_pattern_given, is_stuck_list, is_valid, items,
  phase_named, value,
}
import ./schedule { Schedule }
import ./snapshot { Elapsed, Interval, QueueSize, Snapshot, max_elapsed }

pub type Field =
  | phase
  | interval
  | elapsed
  | calls
  | waited
  | walking
  | next
  | pushed
  | pattern
  | clock
  | stuck

// These only quote a tester's text once it's known to be a name.
pub type BadRequest =
  | unknown_field
  | repeated_field(Field)
  | missing_field(Field)
  | bad_value(Field)
  | unknown_phase(Name)
  | unknown_movement(Name)
  | unknown_pattern(Name)
  | repeated_movement(Name)
  | impossible_walk(Name)
  | impossible_push(Name)
  | impossible_stuck(Name)
  | impossible_next

table expected_value(field: Field) -> Str {
  :phase    => "a phase's name"
  :interval => "green, yellow or red"
  :elapsed  => "seconds, to a tenth"
  :calls    => "none, or a list of MOVEMENT or MOVEMENT:COUNT"
  :waited   => "seconds, to a tenth"
  :walking  => "none, or a list of CROSSWALK:SECONDS since its walk began"
  :next     => "a phase's name"
  :pushed   => "none, or a list of CROSSWALK:SECONDS since its button was pushed"
  :pattern  => "a pattern's name"
  :clock    => "seconds, to a tenth, below the pattern's cycle"
  :stuck    => "none, or a list of MOVEMENT, with no counts"
}

pub fn BadRequest.message(self) -> Text {
  match self {
    :unknown_field =>
      "each field is KEY=VALUE, and the keys are {Field.all.map(f => f.name).join(", ")}"
    :repeated_field(field) => "{field.name}= is given twice"
    :missing_field(field) => "{field.name}= is missing: give {expected_value(field)}"
    :bad_value(field) => "{field.name}= must be {expected_value(field)}"
    :unknown_phase(name) => "the plan has no phase {name}"
    :unknown_movement(name) => "the plan has no movement {name}"
    :unknown_pattern(name) => "the plan has no pattern {name}"
    :repeated_movement(name) => "{name} is listed twice"
    :impossible_walk(name) =>
      "{name} can only be walking if it's a crosswalk, and its walk began in this green"
    :impossible_push(name) =>
      "{name} can only be pushed if it's a crosswalk of the current phase, and calls= lists it"
    :impossible_stuck(name) => "{name} is a crosswalk, and stuck= is only for vehicle movements"
    :impossible_next => "next= is only for a yellow or a red, and its phase must have a call"
  }
}

pub fn read_snapshot(plan: Plan, words: [Str]) -> Snapshot fails BadRequest {
  proved require pattern_check.has_valid_patterns(plan)

  // Every valid request is accepted, and no other.
  claim succeeds == is_valid(plan, words)

  // The forecast's claims rely on these.
  claim if succeeds { pattern_rules.is_laid_out(result) }
  claim if succeeds and result.interval is :green { result.next is none }

  // Each part of the snapshot is what its own field says, or that field's default.
  claim if succeeds { result.phases == plan.phases }
  claim if succeeds { value(words, "phase") == result.phases[result.current].name }
  claim if succeeds {
    (value(words, "interval") else "green") == result.interval.name
  }

  claim if succeeds {
    value(words, "elapsed") is some(text) and Seconds.read(text) == result.elapsed
  }

  claim if succeeds {
    Seconds.read(value(words, "waited") else "0") == result.waited
  }

  claim if succeeds {
    are_calls(result.calls, items(value(words, "calls") else "none"))
  }

  claim if succeeds {
    are_stuck(result.stuck, items(value(words, "stuck") else "none"))
  }

  claim if succeeds {
    are_ages(result.walking, items(value(words, "walking") else "none"))
  }

  claim if succeeds {
    are_ages(result.pushed, items(value(words, "pushed") else "none"))
  }

  claim if succeeds {
    if result.next is some(next) {
      value(words, "next") == result.phases[next].name
    } else {
      value(words, "next") is none
    }
  }

  claim if succeeds {
    is_pattern_given(
      plan,
      value(words, "pattern"),
      value(words, "clock"),
      result.schedule,
      result.clock,
    )
  }

  // A tester is only told of the first mistake, so the order of these lines decides which that is.
  // NOTES.md gives that order.
  fields = read_fields(words)
  current = find_phase(plan, :phase, fields.get(:phase) else fail :missing_field(:phase))
  interval = Interval.from_name(fields.get(:interval) else "green") else fail :bad_value(:interval)
  elapsed = read_seconds(:elapsed, fields.get(:elapsed) else fail :missing_field(:elapsed))
  crosswalks = if interval is :green { crosswalk_names(plan.phases[current]) } else { [] }

  // There's no default where someone may be crossing, since a wrong guess would cut them short.
  if not crosswalks.is_empty() and not fields.has(:walking) { fail :missing_field(:walking) }
  calls = read_calls(plan, fields.get(:calls) else "none")
  (schedule, clock) = read_pattern(plan, fields.get(:pattern), fields.get(:clock))
  stuck = read_stuck(plan, fields.get(:stuck) else "none")
  waited = read_seconds(:waited, fields.get(:waited) else "0")
  walking = read_walks(crosswalks, elapsed, fields.get(:walking) else "none")
  pushed = read_pushes(plan.phases[current], calls, fields.get(:pushed) else "none")
  next = if fields.get(:next) is some(name) { find_phase(plan, :next, name) } else { none }
  snapshot = Snapshot {
    phases: plan.phases,
    current,
    interval,
    elapsed,
    calls,
    stuck,
    waited,
    walking,
    pushed,
    next,
    schedule,
    clock,
  }

  if next is some(chosen) {
    prove snapshot.is_called(plan.phases[chosen]) == is_called(
      plan.phases[chosen],
      value(words, "calls") else "none",
      value(words, "stuck") else "none",
    )
    if interval is :green or not snapshot.is_called(plan.phases[chosen]) { fail :impossible_next }
  }

  snapshot
}

fn read_fields(words: [Str]) -> Map<Field, Text> fails BadRequest {
  claim succeeds == are_fields(words)
  claim if succeeds {
    every field: Field { result.get(field) == value(words, field.name) }
  }

  var fields = Map<Field, Text>()
  for word in words {
    (key, text) = word.cut('=')
    field = Field.from_name(key) else fail :unknown_field
    if fields.has(field) { fail :repeated_field(field) }
    fields[field] = text else fail :bad_value(field)
  }

  fields
}

fn read_name(field: Field, text: Str) -> Name fails BadRequest {
  if not is_name(text) { fail :bad_value(field) }
  text
}

fn read_seconds(field: Field, text: Str) -> Elapsed fails BadRequest {
  seconds = Seconds.read(text) else fail :bad_value(field)
  Elapsed.of(seconds) else fail :bad_value(field)
}

fn find_phase(plan: Plan, field: Field, text: Str) -> Size fails BadRequest {
  claim succeeds == (phase_named(plan, text) is not none)
  claim if succeeds {
    result < plan.phases.size and phase_named(plan, text) == plan.phases[result]
  }

  name = read_name(field, text)
  plan.phases.find_where(phase => phase.name == name) else fail :unknown_phase(name)
}

// Reads `pattern=` and `clock=`, which only make sense together.
fn read_pattern(plan: Plan, name_text: Str?, clock_text: Str?) -> (Schedule?, Timing)
    fails BadRequest {
  proved require pattern_check.has_valid_patterns(plan)
  claim succeeds == is_pattern_and_clock(plan, name_text, clock_text)
  claim if succeeds {
    is_pattern_given(plan, name_text, clock_text, result.0, result.1)
  }

  claim if succeeds and result.0 is some(schedule) {
    result.1 < schedule.cycle
      and schedule.force_offs.size == plan.phases.size
      and pattern_rules.fits(plan.phases, schedule)
  }

  if name_text is none and clock_text is none { return (none, 0) }
  name = read_name(:pattern, name_text else fail :missing_field(:pattern))
  pattern = plan.patterns.first_where(each => each.name == name) else fail :unknown_pattern(name)
  clock = read_seconds(:clock, clock_text else fail :missing_field(:clock))
  if clock >= pattern.cycle { fail :bad_value(:clock) }
  (Schedule.of(plan, pattern), clock)
}

fn list_items(text: Str) -> List<Str> {
  claim result == items(text)

  if text == "none" { [] } else { text.split(',').list() }
}

// Reads `none`, or a list of items such as `elm-left` or `elm-left:3`, in which no name comes
// twice. `read_item` is given each name, and any text after its colon. A mistake that it fails with
// is reported ahead of a repeated name. If it returns none, that's a bad value, which comes after.
fn read_list<V: Owned>(
  field: Field,
  text: Str,
  read_item: fn(Name, Str?) -> V? fails BadRequest,
) -> Map<Text, V> fails BadRequest {
  spec listed = items(text)
  claim succeeds
    == (has_no_repeats(listed, ':') and every item in listed {
      (name, detail) = item.cut(':')
      is_name(name) and read_item(name, detail) returns some(_)
    })

  claim if succeeds {
    every name, _ in result {
      any item in listed { item.cut(':').0 == name }
    }
  }

  claim if succeeds {
    every item in listed {
      (name, detail) = item.cut(':')
      read_item(name, detail) returns entry and result.get(name) == entry
    }
  }

  var entries = Map<Text, V>()
  for at, item in list_items(text) {
    // So far no name is repeated, and the map has just the items that have been read.
    invariant has_no_repeats(listed[..at], ':')
    invariant every name, _ in entries {
      any done in listed[..at] { done.cut(':').0 == name }
    }

    invariant every done in listed[..at] {
      (name, detail) = done.cut(':')
      is_name(name) and read_item(name, detail) returns some(entry) and entries.get(name) == entry
    }

    (name_text, detail) = item.cut(':')
    name = read_name(field, name_text)
    entry = read_item(name, detail)
    if entries.has(name) { fail :repeated_movement(name) }
    entries[name] = entry else fail :bad_value(field)
  }

  entries
}

fn read_calls(plan: Plan, text: Str) -> Map<Text, QueueSize> fails BadRequest {
  claim succeeds == is_call_list(plan, items(text))
  claim if succeeds { are_calls(result, items(text)) }

  read_list<QueueSize>(:calls, text, (name, count) => {
    if not plan.has_movement(name) { fail :unknown_movement(name) }
    QueueSize.of(try (count else "1").parse_digits(10))
  })
}

fn read_stuck(plan: Plan, text: Str) -> Set<Text> fails BadRequest {
  claim succeeds == is_stuck_list(plan, items(text))
  claim if succeeds { are_stuck(result, items(text)) }

  // A movement's name has no colon, so a valid item is just that name.
  prove if is_stuck_list(plan, items(text)) {
    every item in items(text) {
      item.cut(':').0 == item and item.cut(':').1 is none and is_name(item)
    }
  }

  listed = read_list<Bool>(:stuck, text, (name, count) => {
    if count is not none { fail :bad_value(:stuck) }
    if plan.has_vehicle_movement(name) { return true }
    if plan.has_movement(name) { fail :impossible_stuck(name) }
    fail :unknown_movement(name)
  })

  var stuck = Set<Text>()
  for name, _ in take listed { stuck.put(name) }
  stuck
}

// Only `crosswalks` can have had a walk, and none longer ago than `elapsed`.
fn read_walks(crosswalks: [Name], elapsed: Elapsed, text: Str) -> Map<Text, Elapsed>
    fails BadRequest {
  claim succeeds == is_age_list(crosswalks, elapsed, items(text))
  claim if succeeds { are_ages(result, items(text)) }

  read_list<Elapsed>(:walking, text, (name, seconds) => {
    age = read_seconds(:walking, seconds else fail :bad_value(:walking))
    if not crosswalks.has(name) or age > elapsed { fail :impossible_walk(name) }
    age
  })
}

fn read_pushes(phase: Phase, calls: Map<Text, QueueSize>, text: Str) -> Map<Text, Elapsed>
    fails BadRequest {
  claim succeeds
    == (is_age_list(crosswalks_of(phase), 1_000_000_000, items(text))
      and every item in items(text) { calls.has(item.cut(':').0) })
  claim if succeeds { are_ages(result, items(text)) }

  read_list<Elapsed>(:pushed, text, (name, seconds) => {
    age = read_seconds(:pushed, seconds else fail :bad_value(:pushed))
    if not phase.has_crosswalk(name) or not calls.has(name) { fail :impossible_push(name) }
    age
  })
}

fn crosswalk_names(phase: Phase) -> List<Name> {
  claim result == crosswalks_of(phase)

  phase.movements.filter(movement => movement.crosswalk is not none).map(movement => movement.name)
}
