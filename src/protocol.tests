import ./plan { Plan }
import ./samples
import ./tester { late_walk, line_for, reply_to }

test "a short request is told how far to pad itself, and that's just enough" {
  plans = samples.plans()
  expect respond(plans, "ask 1") == "pad 1 10\n"
  expect respond(plans, "ask 1".pad_end(9)) == "pad 1 10\n"
  expect respond(plans, "ask 1".pad_end(10)) == "error 1 name the intersection\n"
}

// A tester takes silence for a lost datagram, and would ask again forever.
test "whatever follows `ask ID`, there's a reply with that ID" (bytes: List<u8>) {
  plans = samples.plans()
  id = each("1", "x".repeat(32))
  fields = each("", "elm-oak ", "elm-oak phase=turn elapsed=1 ", "elm-oak phase=turn calls=")
  reply = respond(plans, concat(["ask {id} {fields}", bytes])) else "no reply"
  expect reply.words().list() is ["ok" | "error" | "pad", repeated, ..] and repeated == id
}

test "no reply is taken for a request" (bytes: List<u8>) {
  plans = samples.plans()
  for datagram in [bytes, concat(["ask 1 ", bytes]), concat(["ask 1 elm-oak ", bytes])] {
    if respond(plans, datagram) is some(reply) { expect respond(plans, reply) is none }
  }
}

test "a reply says when the current interval ends, or that it's overdue" {
  plans = samples.plans()
  forecast = respond(plans, "ask a7 elm-oak phase=turn elapsed=1 calls=elm-left:2".pad_end(512))
  expect (forecast else "no reply").starts_with(
    "ok a7\nphase turn green ends earliest=4.0 likely=8.0 latest=11.0\n"
  )
  expect respond(plans, "ask a8 elm-oak phase=oak interval=red elapsed=60")
    == "error a8 phase oak red should have ended at least 58.0 seconds ago\n"
}

test "each kind of error repeats the request's ID, and has no forecast after it" {
  (fields, message) = each(
    ("phase=turn elapsed=1 waited=200", "a call should have been served at least 86.5 seconds ago"),
    (
      "phase=elm elapsed=9 walking=none calls=elm-walk pushed=elm-walk:5",
      "crosswalk elm-walk should have had its walk at least 5.0 seconds ago",
    ),
    (
      "phase=oak interval=red elapsed=1 calls=elm-left next=turn",
      "phase elm should not have been skipped",
    ),
    ("phase=turn elapsed=0 pattern=am clock=1", "phase turn is out of step with pattern am"),
    ("phase=turn elapsed=1 stuck=pine", "the plan has no movement pine"),
  )

  expect respond(samples.plans(), "ask b2 elm-oak {fields}") == "error b2 {message}\n"
}

test "a pattern or a clock that's missing or wrong gets an error, and no forecast" {
  fields = "phase=elm elapsed=20 walking=none"
  expect reply_to("{fields} pattern=am").starts_with("error 1 clock= is missing")
  expect reply_to("{fields} pattern=am clock=100").starts_with("error 1 clock= must be")
  expect reply_to("{fields} clock=70").starts_with("error 1 pattern= is missing")
  expect reply_to("{fields} pattern=pm clock=70") == "error 1 the plan has no pattern pm\n"
}

// Only the second plan has elm-walk on recall, so only there has a walk been missed.
test "a request is answered from the plan that it names" {
  second = Plan { ..samples.elm_recall(), name: "second" }
  plans = samples.plans_of([samples.elm_oak(), second])
  fields = "phase=elm elapsed=9 walking=none".pad_end(512)
  expect respond(plans, "ask 1 elm-oak {fields}") == reply_to(fields)
  expect respond(plans, "ask 1 second {fields}") == late_walk("elm-walk", "9.0")
}

test "tabs, carriage returns and newlines part words as spaces do" {
  fields = "phase=turn elapsed=3"
  expect respond(samples.plans(), "ask\t1 elm-oak phase=turn\nelapsed=3\r\n".pad_end(512))
    == reply_to(fields)
  expect line_for("turn", fields) == "green ends 2.0/2.0/9.0"
}

// This is how a tester that sends Latin-1 spells an n with a tilde, and a no-break space.
test "a request that isn't UTF-8 is told what's wrong with it" {
  plans = samples.plans()
  expect respond(plans, concat(["ask 1 pe", [0xf1], "a phase=turn elapsed=1"]))
    == "error 1 there's no plan for that intersection\n"
  expect respond(plans, concat(["ask 2 elm-oak phase=turn elapsed=1", [0xa0], "calls=elm-left"]))
    == "error 2 elapsed= must be seconds, to a tenth\n"
}
