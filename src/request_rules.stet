// How README.md says that a request's fields are read. These are only for claims, and share no
// helper with the code that reads one.
import ./pattern_rules { is_schedule_for }
import ./plan { Name, Pattern, Phase, Plan, Seconds }
import ./schedule { Schedule }
import ./snapshot { Elapsed, QueueSize, Snapshot }

// What follows `key=`, if one of the words has that key.
pub spec fn value(words: [Str], key: Str) -> Str? {
  at = try words.find_where(word => word.cut('=').0 == key)
  words[at].cut('=').1
}

pub spec fn items(list: Str) -> [Str] {
  if list == "none" { [] } else { list.split(',').list() }
}

// Whether `calls` has every item that's listed, with its count, and nothing else.
pub spec fn are_calls(calls: Map<Text, QueueSize>, listed: [Str]) -> Bool {
  (every item in listed {
    calls.get(item.cut(':').0) is some(count)
      and (item.cut(':').1 else "1").parse_digits(10) == count
  })
    and every name, _ in calls {
      any item in listed { item.cut(':').0 == name }
    }
}

// The same for walks or pushes of a button, and how long ago each was.
pub spec fn are_ages(ages: Map<Text, Elapsed>, listed: [Str]) -> Bool {
  (every item in listed {
    ages.get(item.cut(':').0) is some(age)
      and item.cut(':').1 is some(text)
      and Seconds.read(text) == age
  })
    and every name, _ in ages {
      any item in listed { item.cut(':').0 == name }
    }
}

// Whether `stuck` has every movement that's listed, and nothing else.
pub spec fn are_stuck(stuck: Set<Text>, listed: [Str]) -> Bool {
  (every item in listed { stuck.has(item) }) and every name in stuck {
    any item in listed { item == name }
  }
}

// Whether no two of `texts` are the same up to their first `separator`.
pub spec fn has_no_repeats(texts: [Str], separator: Ascii) -> Bool {
  every at, text in texts {
    every earlier in texts[..at] { earlier.cut(separator).0 != text.cut(separator).0 }
  }
}

pub spec fn is_field(word: Str) -> Bool {
  (key, text) = word.cut('=')
  text is not none
    and (key == "phase"
      or key == "interval"
      or key == "elapsed"
      or key == "calls"
      or key == "waited"
      or key == "walking"
      or key == "next"
      or key == "pushed"
      or key == "pattern"
      or key == "clock"
      or key == "stuck")
}

pub spec fn are_fields(words: [Str]) -> Bool {
  opaque

  has_no_repeats(words, '=') and every word in words { is_field(word) }
}

pub spec fn is_time(text: Str, most: Seconds) -> Bool {
  Seconds.read(text) is some(time) and 0 <= time <= most
}

pub spec fn is_call(plan: Plan, item: Str) -> Bool {
  (item.cut(':').1 else "1").parse_digits(10) is some(count)
    and 1 <= count <= 9999
    and any phase in plan.phases {
      any movement in phase.movements { movement.name == item.cut(':').0 }
    }
}

pub spec fn is_call_list(plan: Plan, listed: [Str]) -> Bool {
  opaque

  has_no_repeats(listed, ':') and every item in listed { is_call(plan, item) }
}

// Whether each item is just the name of a vehicle movement, and none is listed twice.
pub spec fn is_stuck_list(plan: Plan, listed: [Str]) -> Bool {
  opaque

  every at, item in listed {
    (every earlier in listed[..at] { earlier != item }) and any phase in plan.phases {
      any movement in phase.movements { movement.name == item and movement.crosswalk is none }
    }
  }
}

// Whether each item is one of `crosswalks`, with a time of at most `oldest`.
pub spec fn is_age_list(crosswalks: [Name], oldest: Seconds, listed: [Str]) -> Bool {
  opaque

  has_no_repeats(listed, ':') and every item in listed {
    (any name in crosswalks { name == item.cut(':').0 })
      and item.cut(':').1 is some(age)
      and is_time(age, oldest)
  }
}

pub spec fn phase_named(plan: Plan, name: Str) -> Phase? {
  plan.phases[try plan.phases.find_where(phase => phase.name == name)]
}

pub spec fn pattern_named(plan: Plan, name: Str) -> Pattern? {
  plan.patterns[try plan.patterns.find_where(pattern => pattern.name == name)]
}

// Whether there's neither a pattern nor a clock, or else both, with the clock below the cycle.
pub spec fn is_pattern_and_clock(plan: Plan, name: Str?, clock: Str?) -> Bool {
  opaque

  pattern_name = name else return clock is none
  pattern = pattern_named(plan, pattern_name) else return false
  clock is some(text) and is_time(text, pattern.cycle - 0.1)
}

// Whether the schedule and the clock are the ones that those two fields give.
pub spec fn is_pattern_given(
  plan: Plan,
  name: Str?,
  clock_text: Str?,
  schedule: Schedule?,
  clock: Seconds,
) -> Bool {
  opaque

  pattern_name = name else return schedule is none
  pattern = pattern_named(plan, pattern_name) else return false
  schedule is some(given)
    and is_schedule_for(plan.phases, pattern, given)
    and clock_text is some(text)
    and Seconds.read(text) == clock
}

pub spec fn crosswalks_of(phase: Phase) -> [Name] {
  phase.movements.filter(movement => movement.crosswalk is not none).map(movement => movement.name)
}

pub spec fn is_called(phase: Phase, calls: Str, stuck: Str) -> Bool {
  any movement in phase.movements {
    movement.service is :recall
      or (any item in items(calls) { item.cut(':').0 == movement.name })
      or (movement.crosswalk is none and any item in items(stuck) { item == movement.name })
  }
}

// Whether these fields should get a forecast, or an error that the signal has broken its plan.
pub spec fn is_valid(plan: Plan, words: [Str]) -> Bool {
  phase_text = value(words, "phase") else return false
  phase = phase_named(plan, phase_text) else return false
  elapsed_text = value(words, "elapsed") else return false
  elapsed = Seconds.read(elapsed_text) else return false
  interval = value(words, "interval") else "green"
  calls = value(words, "calls") else "none"
  stuck = value(words, "stuck") else "none"
  pushed = value(words, "pushed") else "none"
  crosswalks = if interval == "green" { crosswalks_of(phase) } else { [] }
  are_fields(words)
    and (interval == "green" or interval == "yellow" or interval == "red")
    and 0 <= elapsed <= 1_000_000_000
    and is_time(value(words, "waited") else "0", 1_000_000_000)
    and is_call_list(plan, items(calls))
    and is_stuck_list(plan, items(stuck))
    and (crosswalks.is_empty() or value(words, "walking") is not none)
    and is_age_list(crosswalks, elapsed, items(value(words, "walking") else "none"))
    and is_age_list(crosswalks_of(phase), 1_000_000_000, items(pushed))
    and (every push in items(pushed) {
      any call in items(calls) { call.cut(':').0 == push.cut(':').0 }
    })
    and is_pattern_and_clock(plan, value(words, "pattern"), value(words, "clock"))
    and if value(words, "next") is some(name) {
      interval != "green"
        and phase_named(plan, name) is some(next)
        and is_called(next, calls, stuck)
    }
}
