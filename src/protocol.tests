import ./samples

test "a short request is told how far to pad itself, and that's just enough" {
  plans = samples.plans()
  expect respond(plans, "ask 1") == "pad 1 10\n"
  expect respond(plans, "ask 1".pad_end(9)) == "pad 1 10\n"
  expect respond(plans, "ask 1".pad_end(10)) == "error 1 name the intersection\n"
}

test "no reply is taken for a request" (bytes: List<u8>) {
  plans = samples.plans()
  for datagram in [bytes, concat(["ask 1 ", bytes]), concat(["ask 1 elm-oak ", bytes])] {
    if respond(plans, datagram) is some(reply) { expect respond(plans, reply) is none }
  }
}

fn reply_to(request: Str) -> Text {
  respond(samples.plans(), request.pad_end(512)) else "no reply"
}

test "a reply says when the current interval ends, or that it's overdue" {
  expect reply_to("ask a7 elm-oak phase=turn elapsed=1 calls=elm-left:2")
    .starts_with("ok a7\nphase turn green ends earliest=4.0 likely=8.0 latest=11.0\n")
  expect reply_to("ask a8 elm-oak phase=oak interval=red elapsed=60")
    == "error a8 phase oak red should have ended at least 58.0 seconds ago\n"
}
