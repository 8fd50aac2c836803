// What the tests share.
import ./plan { Draft, Plan, Plans }

pub const plans_file: Str = embed "../plans.json"

pub fn plans() -> Plans { Plans.decode(plans_file) }

pub fn elm_oak() -> Plan { plans().intersections[0] }

// A test can change this one's phases, with no splits that they'd have to fit.
pub fn without_patterns() -> Plan { Draft { ..elm_oak(), patterns: [] } }

// The same intersection, but with elm-walk on recall.
pub fn elm_recall() -> Plan {
  var plan = Draft { ..elm_oak(), name: "elm-recall" }
  plan.phases[0].movements[2].service = :recall
  plan
}

// The same intersection, but oak-walk goes with its phase.
pub fn oak_with_phase() -> Plan {
  var plan = Draft { ..elm_oak(), name: "oak-with-phase" }
  plan.phases[2].movements[2].service = :with_phase
  plan
}
