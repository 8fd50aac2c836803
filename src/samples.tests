// The plans that the tests share. Each is elm-oak, from plans.json, or a variation on it.
import ./plan { Movement, Phase, Plan, Service }
import ./plans_file { Plans, PlansFile }

pub const file_text: Str = embed "../plans.json"

pub fn plans() -> Plans { Plans.decode(file_text) }

pub fn plans_of(intersections: [Plan]) -> Plans { PlansFile { intersections } }

pub fn elm_oak() -> Plan { plans().intersections[0] }

// A test can change this one's phases, with no splits that they'd have to fit.
pub fn without_patterns() -> Plan { Plan { ..elm_oak(), patterns: [] } }

pub fn elm_recall() -> Plan { with_service(elm_oak(), "elm-walk", :recall) }

pub fn turn_recall() -> Plan { with_service(elm_oak(), "elm-left", :recall) }

pub fn oak_with_phase() -> Plan { with_service(elm_oak(), "oak-walk", :with_phase) }

pub fn phase(name: Str) -> Phase {
  elm_oak().phases.first_where(each => each.name == name) else panic("elm-oak has that phase")
}

pub fn movement(name: Str) -> Movement {
  movements = elm_oak().phases.flat_map(phase => copy phase.movements)
  movements.first_where(each => each.name == name) else panic("elm-oak has that movement")
}

pub fn with_service(take plan: Plan, movement: Str, service: Service) -> Plan {
  expect plan.has_movement(movement)
  for edit phase in plan.phases {
    for edit each in phase.movements {
      if each.name == movement { each.service = service }
    }
  }

  plan
}

pub fn with_changed_phase(take plan: Plan, name: Str, change: fn(edit Phase)) -> Plan {
  at = plan.phases.find_where(phase => phase.name == name) else panic("the plan has that phase")
  change(edit plan.phases[at])
  plan
}
