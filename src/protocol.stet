// Turns one datagram into its reply.
import ./faults { Fault }
import ./forecast { Forecast, Outlook }
import ./pattern_rules
import ./plan { is_name }
import ./plans_file { Plans }
import ./range { Range }
import ./reply_rules
import ./request
import ./snapshot { Snapshot }

// A sender's address can be forged, so a reply that was much larger than its request could be used
// to flood someone else. This is the ratio that QUIC allows.
const max_amplification = 3

// Returns none for a datagram that isn't a request. No reply is one, so two servers can't be made
// to answer each other forever.
pub fn respond(plans: Plans, datagram: [u8]) -> Text? {
  claim never panics
  claim terminates
  claim if result is some(reply) { reply.size <= 3 * datagram.size }

  // A request gets the reply to its own words if that fits, and otherwise at most a size to pad to.
  spec all = datagram.utf8_lossy().words().list()
  claim if all is ["ask", id, ..] and is_name(id) {
    spec full = full_reply(plans, id, all[2..])
    if full.size <= 3 * datagram.size {
      result == full
    } else {
      result is none or result == "pad {id} {full.size.ceil_div(3)}\n"
    }
  } else {
    result is none
  }

  // A byte that isn't UTF-8 only spoils its own word, so the tester can be told what's wrong.
  text = datagram.utf8_lossy()
  words = text.words().list()
  ["ask", id, ..] = words[..] else return none
  if not is_name(id) { return none }

  room = max_amplification * datagram.size
  reply = full_reply(plans, id, words[2..])
  if reply.size <= room { return reply }
  notice = "pad {id} {reply.size.ceil_div(max_amplification)}\n"
  if notice.size <= room { notice } else { none }
}

fn full_reply(plans: Plans, id: Str, words: [Str]) -> Text {
  // The forecast is for the intersection that's named, and the snapshot that its fields describe.
  claim if words.first() is some(name)
      and plans.find(name) is some(plan)
      and request.read_snapshot(plan, words[1..]) returns snapshot {
    result == reply_to_report(id, snapshot)
  } else {
    result.starts_with("error {id} ")
  }

  name = words.first() else return "error {id} name the intersection\n"
  plan = plans.find(name) else return "error {id} there's no plan for that intersection\n"
  snapshot = request.read_snapshot(plan, words[1..]) catch e { return "error {id} {e.message()}\n" }
  reply_to_report(id, snapshot)
}

fn reply_to_report(id: Str, snapshot: Snapshot) -> Text {
  proved require pattern_rules.is_laid_out(snapshot)

  // The reply says how the signal has broken its plan, or else spells out the forecast.
  claim if faults.first_fault(snapshot) is some(fault) {
    result == reply_rules.error(id, snapshot, fault)
  } else {
    result == reply_rules.ok(id, snapshot, forecast.forecast(snapshot))
  }

  if faults.first_fault(snapshot) is some(fault) { return fault_reply(id, snapshot, fault) }
  forecast_reply(id, snapshot, forecast.forecast(snapshot))
}

fn fault_reply(id: Str, snapshot: Snapshot, fault: Fault) -> Text {
  claim result == reply_rules.error(id, snapshot, fault)

  phase = snapshot.current_phase().name
  interval = snapshot.interval.name
  match fault {
    :interval(by) =>
      "error {id} phase {phase} {interval} should have ended at least {by} seconds ago\n"
    :call(by) => "error {id} a call should have been served at least {by} seconds ago\n"
    :walk(crosswalk, by) =>
      "error {id} crosswalk {crosswalk} should have had its walk at least {by} seconds ago\n"
    :skipped(name) => "error {id} phase {name} should not have been skipped\n"
    :out_of_step(pattern) => "error {id} phase {phase} is out of step with pattern {pattern}\n"
  }
}

fn forecast_reply(id: Str, snapshot: Snapshot, forecast: Forecast) -> Text {
  claim result == reply_rules.ok(id, snapshot, forecast)

  change = if forecast.interval_left is some(left) { "ends {range_fields(left)}" } else { "rests" }
  var reply = "ok {id}\nphase {snapshot.current_phase().name} {snapshot.interval.name} {change}\n"
  spec heading = reply
  for at, (movement, outlook) in forecast.movements {
    invariant reply == heading.bytes + reply_rules.movement_lines(forecast.movements[..at])

    reply.add("movement {movement} {outlook_fields(outlook)}\n")
  }

  reply
}

fn outlook_fields(outlook: Outlook) -> Text {
  claim result == reply_rules.outlook_words(outlook)

  match outlook {
    :green => "green"
    :no_call => "no_call"
    :waits(wait) => "waits {range_fields(wait.time)} because={wait.because}"
  }
}

fn range_fields(range: Range) -> Text {
  claim result == reply_rules.times(range)

  "earliest={range.earliest} likely={range.likely} latest={range.latest}"
}
