import ./samples

fn problem_with(fields: Str) -> Text {
  plan = samples.elm_oak()
  _ = read_snapshot(plan, fields.words().list()) catch e { return e.message() }
  "no problem"
}

test "fields are read in any order" {
  plan = samples.elm_oak()
  words = ["calls=oak-north:3,elm-left", "elapsed=2.5", "interval=yellow", "phase=turn"]
  snapshot = read_snapshot(plan, words)
  expect snapshot.current_phase().name == "turn"
  expect snapshot.interval == :yellow and snapshot.elapsed == 2.5
  expect snapshot.calls == Map.of_pairs([("oak-north", 3), ("elm-left", 1)])
}

test "a phase is green with no calls, unless the request says otherwise" {
  plan = samples.elm_oak()
  snapshot = read_snapshot(plan, ["phase=turn", "elapsed=0"])
  expect snapshot.interval == :green and snapshot.calls.is_empty()
}

test "a field that's missing, repeated or unknown is refused" {
  expect problem_with("elapsed=1") == "phase= is missing: give a phase's name"
  expect problem_with("phase=turn") == "elapsed= is missing: give seconds, to a tenth"
  expect problem_with("phase=turn elapsed=1 elapsed=2") == "elapsed= is given twice"
  expect problem_with("phase=turn elapsed=1 call=elm-left")
    == "each field is KEY=VALUE, and the keys are "
      + "phase, interval, elapsed, calls, waited, walking, next, pushed, pattern, clock, stuck"
  expect problem_with("phase=turn elapsed=1 calls").starts_with("calls= must be")
  expect problem_with("phase=turn elapsed=1 interval=amber")
    == "interval= must be green, yellow or red"
}

test "a time that's negative, too fine or too large is refused" {
  elapsed = each("", "-1", "1.25", "1000000000.1", "99999999999999999999", "soon")
  expect problem_with("phase=turn elapsed={elapsed}") == "elapsed= must be seconds, to a tenth"
}

test "a time may be spelled with a sign or an exponent" {
  plan = samples.elm_oak()
  elapsed = each("+5", "5.00", "0.5e1")
  expect read_snapshot(plan, ["phase=turn", "elapsed={elapsed}"]).elapsed == 5
}

test "names have to be in the plan" {
  expect problem_with("phase=ash elapsed=1") == "the plan has no phase ash"
  expect problem_with("phase=<turn> elapsed=1") == "phase= must be a phase's name"
  expect problem_with("phase=turn elapsed=1 calls=elm") == "the plan has no movement elm"
  expect problem_with("phase=turn elapsed=1 calls=elm-left,elm-left:2")
    == "elm-left is listed twice"
}

test "a call is for 1 to 9999 vehicles" {
  calls = each("elm-left:0", "elm-left:10000", "elm-left:", "elm-left:-1", "elm-left,", ":2")
  expect problem_with("phase=turn elapsed=1 calls={calls}").starts_with("calls= must be")
  expect problem_with("phase=turn elapsed=1 calls=elm-left:9999") == "no problem"
}

test "a green phase with a crosswalk needs to be told who's walking" {
  expect problem_with("phase=oak elapsed=1").starts_with("walking= is missing")
  expect problem_with("phase=oak elapsed=1 walking=").starts_with("walking= must be")
  expect problem_with("phase=oak elapsed=1 walking=oak-walk").starts_with("walking= must be")
  expect problem_with("phase=oak elapsed=1 walking=none") == "no problem"
  expect problem_with("phase=oak elapsed=1 walking=oak-walk:1") == "no problem"
  expect problem_with("phase=oak elapsed=1 interval=yellow") == "no problem"
}

test "a walk that can't have begun in this green is refused" {
  fields = each("oak-walk:1.1", "elm-walk:1", "oak-north:1", "oak-walk:1 interval=yellow")
  expect problem_with("phase=oak elapsed=1 walking={fields}").contains("can only be walking if")
  expect problem_with("phase=oak elapsed=1 walking=oak-walk:1,oak-walk:0")
    == "oak-walk is listed twice"
}

test "a push is read in any interval, and may be older than that interval" {
  plan = samples.elm_oak()
  interval = each("green", "yellow", "red")
  fields = "phase=elm interval={interval} elapsed=1 walking=none calls=elm-walk"
  expect read_snapshot(plan, "{fields} pushed=elm-walk:1000000000".words().list()).pushed
    == Map.of_pairs([("elm-walk", 1_000_000_000)])
  expect read_snapshot(plan, "{fields} pushed=none".words().list()).pushed.is_empty()
  expect read_snapshot(plan, fields.words().list()).pushed.is_empty()
}

test "a push is only for a crosswalk of the current phase that's called" {
  name = each("elm-east", "oak-walk", "elm-walk", "ash-walk")
  expect problem_with("phase=elm elapsed=20 walking=none calls=elm-east,oak-walk pushed={name}:5")
    == "{name} can only be pushed if it's a crosswalk of the current phase, and calls= lists it"
}

test "a push is listed once, with its time" {
  fields = "phase=elm elapsed=20 walking=none calls=elm-walk"
  expect problem_with("{fields} pushed=elm-walk:0,elm-walk:0") == "elm-walk is listed twice"
  pushed = each("", "elm-walk", "elm-walk:-1", "elm-walk:0.05", "elm-walk:1000000000.1", ":1")
  expect problem_with("{fields} pushed={pushed}")
    == "pushed= must be none, or a list of CROSSWALK:SECONDS since its button was pushed"
}

test "the next phase is only chosen once a green has ended, and only for a call" {
  expect problem_with("phase=turn elapsed=1 interval=yellow next=elm") == "no problem"
  expect problem_with("phase=turn elapsed=1 interval=red next=oak calls=oak-walk") == "no problem"
  expect problem_with("phase=turn elapsed=1 next=elm").starts_with("next= is only for")
  expect problem_with("phase=turn elapsed=1 interval=red next=oak").starts_with("next= is only for")
  expect problem_with("phase=turn elapsed=1 interval=red next=ash") == "the plan has no phase ash"
}

test "a pattern is read with its clock, and there's none unless the request names one" {
  plan = samples.elm_oak()
  snapshot = read_snapshot(plan, ["clock=99.9", "phase=turn", "elapsed=0", "pattern=am"])
  expect snapshot.schedule?.pattern == "am" and snapshot.clock == 99.9
  expect read_snapshot(plan, ["phase=turn", "elapsed=0"]).schedule is none
}

test "a pattern has to be in the plan, and needs a clock that's below its cycle" {
  fields = "phase=elm elapsed=20 walking=none"
  clock = "seconds, to a tenth, below the pattern's cycle"
  expect problem_with("{fields} pattern=am") == "clock= is missing: give {clock}"
  expect problem_with("{fields} clock=70") == "pattern= is missing: give a pattern's name"
  expect problem_with("{fields} pattern=pm clock=70") == "the plan has no pattern pm"
  expect problem_with("{fields} pattern=<am> clock=70") == "pattern= must be a pattern's name"
  expect problem_with("{fields} pattern=am clock={each("100", "3601", "-0.1", "0.05", "")}")
    == "clock= must be {clock}"
}

test "stuck detectors are read, and there are none unless the request lists them" {
  plan = samples.elm_oak()
  fields = ["phase=turn", "elapsed=0", "stuck=oak-south,elm-east"]
  expect read_snapshot(plan, fields).stuck == Set.of(["elm-east", "oak-south"])
  expect read_snapshot(plan, ["phase=turn", "elapsed=0", "stuck=none"]).stuck.is_empty()
  expect read_snapshot(plan, ["phase=turn", "elapsed=0"]).stuck.is_empty()
}

test "`stuck=` only lists the plan's vehicle movements, once each and with no count" {
  fields = "phase=elm elapsed=10 walking=none"
  expect problem_with("{fields} stuck={each("", "oak-north:2", "oak-north:1", "oak-north,")}")
    == "stuck= must be none, or a list of MOVEMENT, with no counts"
  expect problem_with("{fields} stuck=pine") == "the plan has no movement pine"
  expect problem_with("{fields} stuck=oak-walk")
    == "oak-walk is a crosswalk, and stuck= is only for vehicle movements"
  expect problem_with("{fields} stuck=oak-north,oak-north") == "oak-north is listed twice"
}

test "a request with mistakes in two fields is told of one, whatever the order of its fields" {
  (fields, problem) = each(
    ("phase=oak elapsed=1 calls=pine", "walking= is missing"),
    ("phase=turn elapsed=1 pattern=pm clock=1 calls=pine", "the plan has no movement pine"),
    ("phase=turn elapsed=1 waited=soon stuck=pine", "the plan has no movement pine"),
    ("phase=turn elapsed=1 stuck=pine pattern=pm clock=1", "the plan has no pattern pm"),
  )

  expect problem_with(fields).starts_with(problem)
  expect problem_with(fields.words().list().reversed().join(" ")) == problem_with(fields)
}

test "an item of a list that has two mistakes is told of one" {
  calls = "phase=turn elapsed=1 calls"
  expect problem_with("{calls}=elm-left,elm-left:0") == "elm-left is listed twice"
  expect problem_with("{calls}=pine:0") == "the plan has no movement pine"

  walking = "phase=oak elapsed=1 walking"
  expect problem_with("{walking}=oak-walk:1,oak-walk:2")
    .starts_with("oak-walk can only be walking if")
  expect problem_with("{walking}=pine").starts_with("walking= must be")
}
