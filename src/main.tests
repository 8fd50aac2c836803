// These tests run the real main on a simulated network and clock.
import server/scenarios { checkpoint, run_command, send_sigterm, udp_connect_to, write_bytes }
import ./samples

with scenarios

fn with_server(scenario: fn()) {
  scenarios.run(
    main,
    settings: ["--listen", "127.0.0.1:8090", "--plans", "plans.json"],
    files: [("plans.json", samples.plans_file)],
    scenario,
  )
}

// Sends a datagram, and returns the next one that arrives within a second.
fn send(tester: Str, bytes: [u8]) -> Text {
  udp_connect_to(tester, 8090)
  write_bytes(tester, bytes, 1s).bytes().utf8_lossy()
}

fn ask(tester: Str, request: Str) -> Text { send(tester, request.pad_end(512)) }

test "a request is answered from the plans file" {
  with_server(() => {
    expect ask("tester", "ask 1 elm-oak phase=elm elapsed=10 walking=none calls=oak-north:3") == """
      ok 1
      phase elm green ends earliest=5.0 likely=5.0 latest=45.0
      movement elm-east green
      movement elm-west green
      movement elm-walk no_call
      movement elm-left no_call
      movement oak-north waits earliest=11.0 likely=11.0 latest=67.0 because=elm
      movement oak-south waits earliest=11.0 likely=11.0 latest=67.0 because=elm
      movement oak-walk no_call

      """
    expect ask("tester", "ask 2 ash-fir") == "error 2 there's no plan for that intersection\n"
  })
}

test "testers that ask at once each get their own reply" {
  with_server(() => {
    replies = simulate(only: [], () => tasks.map_index(3, at => {
      ask("tester-{at}", "ask {at} elm-oak phase=turn interval=yellow elapsed={at}")
    }))

    for at, reply in replies {
      expect reply.starts_with("ok {at}\nphase turn yellow ends earliest={3 - at}.0 ")
    }
  })
}

test "a datagram that isn't a request gets no reply" {
  with_server(() => {
    expect send("tester", "error 1 there's no plan for that intersection\n") == ""
    expect send("tester", [0, 1, 0xff]) == ""
    expect send("tester", "ask") == ""
    expect ask("tester", "ask 1 elm-oak phase=turn elapsed=3").starts_with("ok 1\n")
  })
}

test "the server won't start with a bad plan" {
  bad_file = samples.plans_file.replace(`"max_green": 12`, `"max_green": 4`)
  scenarios.run(main, autostart: false, files: [("plans.json", bad_file)], () => {
    run = run_command("--listen 127.0.0.1:8090 --plans plans.json")
    expect run.exit_code == 2
    expect run.stderr.contains("max_green can't be less than min_green")
  })
}

test "the server won't start with a bad pattern" {
  second_am = `{ "name": "am", "cycle": 100, "coordinated": "elm", "splits": `
    + `{ "elm": 56, "turn": 14, "oak": 30 } },`
  (before, after, problem): (Str, Text, Str) = each(
    (`"cycle": 100`, `"cycle": 90`, "must add up to its cycle"),
    (`56, "turn": 14, "oak": 30`, `56.6, "turn": 14, "oak": 29.4`, "a split must hold"),
    (`"turn": 14, `, "", "one split for each phase"),
    (`"coordinated": "elm"`, `"coordinated": "oak"`, "has a movement on recall"),
    (`"patterns": [`, `"patterns": [` + second_am, "two patterns have the same name"),
  )

  bad_file = samples.plans_file.replace(before, after)
  scenarios.run(main, autostart: false, files: [("plans.json", bad_file)], () => {
    run = run_command("--listen 127.0.0.1:8090 --plans plans.json")
    expect run.exit_code == 2 and run.stderr.contains(problem)
  })
}

test "the server says which pattern is bad, and which phase's split is short" {
  (coordinated, splits, place) = each(
    ("elm", `"elm": 60, "turn": 14, "oak": 26`, "pattern evening, phase oak: "),
    ("elm", `"elm": 57, "turn": 14, "oak": 30`, "pattern evening: "),
    ("elm", `"elm": 70, "oak": 30`, "pattern evening: "),
    ("oak", `"elm": 56, "turn": 14, "oak": 30`, "pattern evening: "),
  )

  end_of_am = `"oak": 30 }`
  evening = `"name": "evening", "cycle": 100, `
    + "\"coordinated\": \"{coordinated}\", \"splits\": \{{splits}}"
  bad_file = samples.plans_file.replace(end_of_am, "{end_of_am} }, \{ {evening}")
  scenarios.run(main, autostart: false, files: [("plans.json", bad_file)], () => {
    run = run_command("--listen 127.0.0.1:8090 --plans plans.json")
    expect run.exit_code == 2
    expect run.stderr.contains(place) and not run.stderr.contains("am")
  })
}

// Either slip would otherwise turn a crosswalk into a movement for vehicles, and cut it short.
test "the server won't start with a crosswalk that's misspelled or given twice" {
  slip = each(
    `"crosswalks": { "walk": 7, "clearance": 17 }`,
    `"crosswalk": { "walk": 7, "clearance": 17 }, "crosswalk": null`,
  )

  // This variable makes Stet's usual reader of config files pass over a key that it doesn't know.
  variables: List<Str> = each([], ["STET_UNKNOWN_KEYS=warn"])
  bad_file = samples.plans_file.replace(`"crosswalk": { "walk": 7, "clearance": 17 }`, slip)
  scenarios.run(
    main,
    autostart: false,
    settings: variables,
    files: [("plans.json", bad_file)],
    () => {
      run = run_command("--listen 127.0.0.1:8090 --plans plans.json")
      expect run.exit_code == 2 and run.stderr.contains("crosswalk")
    },
  )
}

test "the server stops at once when it's told to" {
  with_server(() => {
    since = checkpoint()
    send_sigterm()
    expect since.exit_codes() == [0] and checkpoint().at - since.at < 1000
  })
}
