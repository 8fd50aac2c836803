import ./samples

test "a short request is told how far to pad itself, and that's just enough" {
  plans = samples.plans()
  expect respond(plans, "ask 1") == "pad 1 10\n"
  expect respond(plans, "ask 1".pad_end(9)) == "pad 1 10\n"
  expect respond(plans, "ask 1".pad_end(10)) == "error 1 name the intersection\n"
}

test "no reply is taken for a request" (bytes: List<u8>) {
  plans = samples.plans()
  for datagram in [bytes, concat(["ask 1 ", bytes]), concat(["ask 1 elm-oak ", bytes])] {
    if respond(plans, datagram) is some(reply) { expect respond(plans, reply) is none }
  }
}
