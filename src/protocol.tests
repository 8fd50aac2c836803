import ./plan { Draft, Phase }
import ./samples

test "a short request is told how far to pad itself, and that's just enough" {
  plans = samples.plans()
  expect respond(plans, "ask 1") == "pad 1 10\n"
  expect respond(plans, "ask 1".pad_end(9)) == "pad 1 10\n"
  expect respond(plans, "ask 1".pad_end(10)) == "error 1 name the intersection\n"
}

// A tester takes silence for a lost datagram, and would ask again forever.
test "whatever follows `ask ID`, there's a reply with that ID" (bytes: List<u8>) {
  plans = samples.plans()
  id = each("1", "x".repeat(32))
  fields = each("", "elm-oak ", "elm-oak phase=turn elapsed=1 ", "elm-oak phase=turn calls=")
  reply = respond(plans, concat(["ask {id} {fields}", bytes])) else "no reply"
  expect reply.words().list() is ["ok" | "error" | "pad", repeated, ..] and repeated == id
}

test "no reply is taken for a request" (bytes: List<u8>) {
  plans = samples.plans()
  for datagram in [bytes, concat(["ask 1 ", bytes]), concat(["ask 1 elm-oak ", bytes])] {
    if respond(plans, datagram) is some(reply) { expect respond(plans, reply) is none }
  }
}

fn reply_to(request: Str) -> Text {
  plans = Plans {
    intersections: [samples.elm_oak(), samples.elm_recall(), samples.oak_with_phase()],
  }

  respond(plans, request.pad_end(512)) else "no reply"
}

// The forecast for one movement, or else the error that came in its place.
fn line_for(movement: Str, request: Str) -> Text {
  reply = reply_to(request)
  reply.lines().filter_map(line => line.strip_prefix("movement {movement} ")).first() else reply
}

test "a reply says when the current interval ends, or that it's overdue" {
  expect reply_to("ask a7 elm-oak phase=turn elapsed=1 calls=elm-left:2")
    .starts_with("ok a7\nphase turn green ends earliest=4.0 likely=8.0 latest=11.0\n")
  expect reply_to("ask a8 elm-oak phase=oak interval=red elapsed=60")
    == "error a8 phase oak red should have ended at least 58.0 seconds ago\n"
}

// This is how a tester that sends Latin-1 spells an n with a tilde, and a no-break space.
test "a request that isn't UTF-8 is told what's wrong with it" {
  plans = samples.plans()
  expect respond(plans, concat(["ask 1 pe", [0xf1], "a phase=turn elapsed=1"]))
    == "error 1 there's no plan for that intersection\n"
  expect respond(plans, concat(["ask 2 elm-oak phase=turn elapsed=1", [0xa0], "calls=elm-left"]))
    == "error 2 elapsed= must be seconds, to a tenth\n"
}

// In am, elm yields at 0 and has cleared by 6. The force-offs are 16 for turn, and 44.5 for oak.
fn under_am(id: Int, fields: Str) -> Text { reply_to("ask {id} elm-oak pattern=am {fields}") }

fn late_green(id: Int, phase: Str, seconds: Str) -> Text {
  "error {id} phase {phase} green should have ended at least {seconds} seconds ago\n"
}

// A line of the reply, from `start` on, with its three times written as in 1.0/2.0/3.0.
fn times_in(start: Str, request: Str) -> Text {
  reply = reply_to(request)
  line = reply.lines().filter_map(line => line.cut_text("{start} earliest=").1).first()
  (line else return reply).replace(" likely=", "/").replace(" latest=", "/")
}

fn am_line(start: Str, fields: Str) -> Text { times_in(start, "ask 1 elm-oak pattern=am {fields}") }

fn am_wait(movement: Str, fields: Str) -> Text { am_line("{movement} waits", fields) }

test "a pattern or a clock that's missing or wrong gets an error, and no forecast" {
  request = "ask 7 elm-oak phase=elm elapsed=20 walking=none"
  expect reply_to("{request} pattern=am").starts_with("error 7 clock= is missing")
  expect reply_to("{request} pattern=am clock=100").starts_with("error 7 clock= must be")
  expect reply_to("{request} clock=70").starts_with("error 7 pattern= is missing")
  expect reply_to("{request} pattern=pm clock=70") == "error 7 the plan has no pattern pm\n"
}

test "`stuck=` only lists the plan's vehicle movements, once each and with no count" {
  request = "ask 7 elm-oak phase=elm elapsed=10 walking=none"
  expect reply_to("{request} stuck={each("", "oak-north:2", "oak-north:1", "oak-north,")}")
    == "error 7 stuck= must be none, or a list of MOVEMENT, with no counts\n"
  expect reply_to("{request} stuck=pine") == "error 7 the plan has no movement pine\n"
  expect reply_to("{request} stuck=oak-walk")
    == "error 7 oak-walk is a crosswalk, and stuck= is only for vehicle movements\n"
  expect reply_to("{request} stuck=oak-north,oak-north") == "error 7 oak-north is listed twice\n"
}

test "a green rests while no other phase has a call, and a stuck detector is such a call" {
  request = "ask 3 elm-oak phase=elm elapsed=60 walking=none"
  expect reply_to(request).starts_with("ok 3\nphase elm green rests\n")
  expect reply_to("{request} stuck={each("elm-east", "none")}") == reply_to(request)
  expect reply_to("{request} stuck=oak-north") == late_green(3, "elm", "15.0")
}

test "a phase with a stuck detector may be chosen next, and can't be passed over" {
  request = "ask 5 elm-oak phase=elm interval=yellow elapsed=1 stuck=elm-left,oak-south"
  expect line_for("elm-left", "{request} next=turn")
    == "waits earliest=5.0 likely=5.0 latest=5.0 because=elm"
  expect line_for("oak-north", "{request} next=turn") == "no_call"
  expect reply_to("{request} next=oak") == "error 5 phase turn should not have been skipped\n"
}

test "a stuck detector's call can wait too long, or show that a yield point was passed" {
  expect reply_to("ask 4 elm-oak phase=elm elapsed=1 walking=none stuck=elm-left waited=200")
    == "error 4 a call should have been served at least 86.5 seconds ago\n"
  expect under_am(2, "clock=20 phase=elm elapsed=170 walking=none stuck=elm-left")
    == late_green(2, "elm", "120.0")
}

test "a stuck detector brings its phase back, for the movements that go with it" {
  expect line_for("oak-south", "ask 1 elm-oak phase=elm elapsed=10 walking=none stuck=oak-north")
    == "waits earliest=11.0 likely=11.0 latest=57.0 because=elm"

  // This walk is over, and its phase is still green.
  plans = Plans { intersections: [samples.oak_with_phase()] }
  request = "ask 1 oak-with-phase phase=oak elapsed=10 walking=oak-walk:10"
  expect respond(plans, request.pad_end(512))?.contains("oak-walk no_call") == true
  expect respond(plans, "{request} stuck=oak-north".pad_end(512))?.contains("oak-walk waits")
    == true
}

test "a phase with a stuck detector comes up, and takes its maximum green" {
  expect reply_to("ask 1 elm-oak phase=elm elapsed=10 walking=none calls=oak-north stuck=elm-left")
    == """
      ok 1
      phase elm green ends earliest=5.0 likely=5.0 latest=35.0
      movement elm-east green
      movement elm-west green
      movement elm-walk no_call
      movement elm-left waits earliest=11.0 likely=11.0 latest=41.0 because=elm
      movement oak-north waits earliest=27.0 likely=27.0 latest=57.0 because=turn
      movement oak-south waits earliest=27.0 likely=27.0 latest=57.0 because=turn
      movement oak-walk no_call

      """

  request = "ask 2 elm-oak phase=turn stuck=elm-left interval=red elapsed=0.5"
  expect times_in("elm-left waits", request) == "21.5/21.5/81.0 because=elm"
}

test "a stuck detector holds the current green until its maximum, and no longer" {
  request = "ask 2 elm-oak phase=turn stuck=elm-left"
  expect times_in("green ends", "{request} elapsed=3") == "9.0/9.0/9.0"
  expect times_in("elm-east waits", "{request} elapsed=3") == "13.0/13.0/42.5 because=turn"
  expect reply_to("{request} elapsed=3 calls={each("elm-left", "elm-left:9999")}")
    == reply_to("{request} elapsed=3")
  expect times_in("green ends", "{request} elapsed=12") == "0.0/0.0/0.0"
  expect reply_to("{request} elapsed=12.1") == late_green(2, "turn", "0.1")
}

test "a stuck green's maximum counts from another phase's call, which may be older than it's said" {
  request = "ask 4 elm-oak phase=elm walking=none calls=oak-north stuck=elm-east"
  expect times_in("green ends", "{request} elapsed=20 waited=20") == "25.0/25.0/25.0"
  expect times_in("oak-north waits", "{request} elapsed=20 waited=20")
    == "31.0/31.0/47.0 because=elm"

  expect times_in("green ends", "{request} elapsed=20 waited=5") == "25.0/40.0/40.0"
  expect times_in("green ends", "{request} elapsed=20") == "25.0/45.0/45.0"
  expect times_in("green ends", "{request} elapsed=600 waited=5") == "0.0/40.0/40.0"
}

test "each phase with a stuck detector adds its maximum to a wait" {
  request = "ask 5 elm-oak phase=elm interval=yellow elapsed=1 stuck=elm-left,oak-south next=turn"
  expect times_in("oak-south waits", request) == "21.0/21.0/21.0 because=turn"
  expect times_in("elm-east waits", request) == "46.5/46.5/50.5 because=oak"
}

// Oak's crossing takes 24 seconds, and its maximum green is 20.
test "a crossing still outlasts a stuck detector's maximum" {
  request = "ask 1 elm-oak stuck=oak-north"
  expect times_in("green ends", "{request} phase=oak elapsed=4 walking=oak-walk:4")
    == "20.0/20.0/20.0"
  expect times_in("elm-east waits", "{request} phase=turn interval=red elapsed=1 calls=oak-walk")
    == "29.5/29.5/29.5 because=oak"
}

test "under a pattern, a stuck detector holds a green until its maximum or its force-off" {
  request = "ask 6 elm-oak pattern=am phase=oak elapsed=4 walking=none stuck=oak-north"
  expect times_in("green ends", "{request} clock=10") == "16.0/16.0/16.0"
  expect times_in("elm-east waits", "{request} clock=10") == "21.5/21.5/21.5 because=oak"
  expect times_in("green ends", "{request} clock=40") == "4.5/4.5/4.5"

  // Turn's force-off leaves it 10 seconds of its 12.
  fields = "clock=6 phase=elm interval=red elapsed=2 calls=oak-north stuck=elm-left"
  expect am_wait("oak-north", fields) == "14.0/14.0/14.0 because=turn"
}

test "no stuck detector extends a coordinated green" {
  fields = "clock=99 phase=elm elapsed=20 walking=none calls=oak-north"
  expect under_am(1, "{fields} stuck=elm-east") == under_am(1, fields)
}
