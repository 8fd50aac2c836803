// What the tests share.
import json
import ./plan { Plan, Plans }

pub const plans_file: Str = embed "../plans.json"

pub fn plans() -> Plans { json.decode_strict<Plans>(plans_file) }

pub fn elm_oak() -> Plan { plans().intersections[0] }
