// These tests run the real main on a simulated network and clock.
import server/scenarios { checkpoint, run_command, send_sigterm, udp_connect_to, write_bytes }
import ./samples

with scenarios

fn with_server(scenario: fn()) {
  scenarios.run(
    main,
    settings: ["--listen", "127.0.0.1:8090", "--plans", "plans.json"],
    files: [("plans.json", samples.file_text)],
    scenario,
  )
}

// Sends a datagram, and returns the next one that arrives within a second.
fn send(tester: Str, bytes: [u8]) -> Text {
  udp_connect_to(tester, 8090)
  write_bytes(tester, bytes, 1s).bytes().utf8_lossy()
}

fn ask(tester: Str, request: Str) -> Text { send(tester, request.pad_end(512)) }

test "a request is answered from the plans file" {
  with_server(() => {
    expect ask("tester", "ask 1 elm-oak phase=elm elapsed=10 walking=none calls=oak-north:3") == """
      ok 1
      phase elm green ends earliest=5.0 likely=5.0 latest=45.0
      movement elm-east green
      movement elm-west green
      movement elm-walk no_call
      movement elm-left no_call
      movement oak-north waits earliest=11.0 likely=11.0 latest=67.0 because=elm
      movement oak-south waits earliest=11.0 likely=11.0 latest=67.0 because=elm
      movement oak-walk no_call

      """
    expect ask("tester", "ask 2 ash-fir") == "error 2 there's no plan for that intersection\n"
  })
}

test "testers that ask at once each get their own reply" {
  with_server(() => {
    replies = simulate(only: [], () => tasks.map_index(3, at => {
      ask("tester-{at}", "ask {at} elm-oak phase=turn interval=yellow elapsed={at}")
    }))

    for at, reply in replies {
      expect reply.starts_with("ok {at}\nphase turn yellow ends earliest={3 - at}.0 ")
    }
  })
}

test "a datagram that isn't a request gets no reply" {
  with_server(() => {
    expect send("tester", "error 1 there's no plan for that intersection\n") == ""
    expect send("tester", [0, 1, 0xff]) == ""
    expect send("tester", "ask") == ""
    expect ask("tester", "ask 1 elm-oak phase=turn elapsed=3").starts_with("ok 1\n")
  })
}

// The server has to exit with 2, and this returns its message.
fn refusal_of(bad_file: Str, variables: [Str] = []) -> Text {
  var message = ""
  scenarios.run(
    main,
    autostart: false,
    settings: variables,
    files: [("plans.json", bad_file)],
    () => {
      run = run_command("--listen 127.0.0.1:8090 --plans plans.json")
      expect run.exit_code == 2
      message = run.stderr
    },
  )

  message
}

fn pattern(name: Str, coordinated: Str, splits: Str, cycle: Int = 100) -> Text {
  times = "\"cycle\": {cycle}, \"splits\": \{{splits}}"
  "\{\"name\": \"{name}\", \"coordinated\": \"{coordinated}\", {times}}"
}

fn file_with_patterns_after_am(patterns: [Text]) -> Text {
  end_of_am = `"oak": 30 }` + "\n        }"
  samples.file_text.replace(end_of_am, "{end_of_am}, {patterns.join(", ")}")
}

const am_splits = `"elm": 56, "turn": 14, "oak": 30`

test "the server won't start with a bad plan" {
  bad_file = samples.file_text.replace(`"max_green": 12`, `"max_green": 4`)
  expect refusal_of(bad_file).contains("max_green can't be less than min_green")
}

test "the server won't start with a bad pattern" {
  second_am = pattern("am", "elm", am_splits)
  (before, after, problem): (Str, Text, Str) = each(
    (`"cycle": 100`, `"cycle": 90`, "must add up to its cycle"),
    (`56, "turn": 14, "oak": 30`, `56.6, "turn": 14, "oak": 29.4`, "a split must hold"),
    (`"turn": 14, `, "", "one split for each phase"),
    (`"coordinated": "elm"`, `"coordinated": "oak"`, "has a movement on recall"),
    (`"patterns": [`, `"patterns": [` + second_am + ",", "two patterns have the same name"),
  )

  expect refusal_of(samples.file_text.replace(before, after)).contains(problem)
}

test "the server says which pattern is bad, and which phase's split is short" {
  (coordinated, splits, place) = each(
    ("elm", `"elm": 60, "turn": 14, "oak": 26`, "pattern evening, phase oak: "),
    ("elm", `"elm": 57, "turn": 14, "oak": 30`, "pattern evening: "),
    ("elm", `"elm": 70, "oak": 30`, "pattern evening: "),
    ("oak", `"elm": 56, "turn": 14, "oak": 30`, "pattern evening: "),
  )

  message = refusal_of(file_with_patterns_after_am([pattern("evening", coordinated, splits)]))
  expect message.contains(place) and not message.contains("am")
}

test "the server names the first bad pattern, and gives its first mistake" {
  noon = pattern("noon", "oak", am_splits)
  evening = pattern("evening", "elm", `"elm": 60, "turn": 14, "oak": 26`)
  message = refusal_of(file_with_patterns_after_am([noon, evening]))
  expect message.contains("pattern noon: ") and not message.contains("evening")

  all_wrong = pattern("evening", "oak", `"elm": 56, "turn": 8, "oak": 26`)
  expect refusal_of(file_with_patterns_after_am([all_wrong]))
    .contains("pattern evening, phase turn: a split must hold")
}

test "a mistake within one of a pattern's fields is placed by position, and not by name" {
  message =
    refusal_of(file_with_patterns_after_am([pattern("evening", "elm", am_splits, cycle: 0)]))
  expect message.contains("intersections[0].patterns[1].cycle") and not message.contains("evening")
}

// Either slip would otherwise turn a crosswalk into a movement for vehicles, and cut it short.
test "the server won't start with a crosswalk that's misspelled or given twice" {
  slip = each(
    `"crosswalks": { "walk": 7, "clearance": 17 }`,
    `"crosswalk": { "walk": 7, "clearance": 17 }, "crosswalk": null`,
  )

  // This variable makes Stet's usual reader of config files pass over a key that it doesn't know.
  variables: List<Str> = each([], ["STET_UNKNOWN_KEYS=warn"])
  bad_file = samples.file_text.replace(`"crosswalk": { "walk": 7, "clearance": 17 }`, slip)
  expect refusal_of(bad_file, variables).contains("crosswalk")
}

test "the server stops at once when it's told to" {
  with_server(() => {
    since = checkpoint()
    send_sigterm()
    expect since.exit_codes() == [0] and checkpoint().at - since.at < 1000
  })
}
