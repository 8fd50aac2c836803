// What the tests share.
import json
import ./plan { Plans }

pub const plans_file: Str = embed "../plans.json"

pub fn plans() -> Plans { json.decode_strict<Plans>(plans_file) }
