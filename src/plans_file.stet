// Reads the operator's file, which has a plan for each intersection.
import json { Json }
import ./pattern_check { Mistake, broken_rule, first_mistake, has_valid_patterns }
import ./plan { Name, Plan, are_distinct }

pub data PlansFile is Json { intersections: List<Plan> }
  where are_distinct(intersections.map(plan => plan.name)), "two intersections have the same name"

// The server only answers from a file whose patterns are valid. That rule isn't on PlansFile or on
// Plan, where decoding would test it, since a `where`'s message can't name the bad pattern.
pub type Plans = PlansFile where it.intersections.all(plan => has_valid_patterns(plan))

pub data BadPattern { intersection: Size, pattern: Name, mistake: Mistake }

BadPattern is Shown {
  fn text(self) -> LogLine {
    place: LogLine = "\"intersections[{@intersection}]\": pattern {@pattern}"
    rule = broken_rule(@mistake)
    if @mistake is :short_split(phase) { return "{place}, phase {phase}: {rule}" }
    "{place}: {rule}"
  }
}

pub fn Plans.decode(bytes: [u8]) -> Plans fails json.Error | BadPattern {
  file = json.decode_strict<PlansFile>(bytes)
  for at, plan in file.intersections {
    if first_mistake(plan) is some((pattern, mistake)) {
      fail BadPattern { intersection: at, pattern, mistake }
    }
  }

  file
}

pub fn Plans.find(self, name: Str) -> read Plan? {
  claim if result is some(plan) {
    plan.name == name and @intersections.has(plan) and has_valid_patterns(plan)
  } else {
    every plan in @intersections { plan.name != name }
  }

  @intersections.first_where(plan => plan.name == name)
}
