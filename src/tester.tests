// How a test asks the server about a signal, and reads the reply. Every request has the ID 1.
import ./plan { Plan }
import ./protocol
import ./samples

pub fn reply_to(fields: Str, plan: Plan = samples.elm_oak()) -> Text {
  request = "ask 1 {plan.name} {fields}"
  protocol.respond(samples.plans_of([plan]), request.pad_end(512)) else "no reply"
}

// What the reply says of one movement or of the current phase, or else the error that came in its
// place. The earliest, likely and latest times are shortened, as in `green ends 4.0/8.0/11.0`.
pub fn line_for(name: Str, fields: Str, plan: Plan = samples.elm_oak()) -> Text {
  reply = reply_to(fields, plan)
  for line in reply.lines() {
    rest = line.strip_prefix("movement {name} ") else line.strip_prefix("phase {name} ")
    if rest is some(text) {
      return text.replace(" earliest=", " ").replace(" likely=", "/").replace(" latest=", "/")
    }
  }

  reply
}

// These are the replies for the five faults.
pub fn late_interval(phase_and_interval: Str, seconds: Str) -> Text {
  "error 1 phase {phase_and_interval} should have ended at least {seconds} seconds ago\n"
}

pub fn late_call(seconds: Str) -> Text {
  "error 1 a call should have been served at least {seconds} seconds ago\n"
}

pub fn late_walk(crosswalk: Str, seconds: Str) -> Text {
  "error 1 crosswalk {crosswalk} should have had its walk at least {seconds} seconds ago\n"
}

pub fn skipped(phase: Str) -> Text { "error 1 phase {phase} should not have been skipped\n" }

pub fn out_of_step(phase: Str, pattern: Str = "am") -> Text {
  "error 1 phase {phase} is out of step with pattern {pattern}\n"
}
