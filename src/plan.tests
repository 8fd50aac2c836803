import ./samples

fn problem_after(before: Str, after: Str) -> Text {
  _ = json.decode_strict<Plans>(samples.plans_file.replace(before, after)) catch e { return "{e}" }
  "no problem"
}

test "a plan is found by its intersection's name" {
  plans = samples.plans()
  expect plans.find("elm-oak")?.phases.size == 3
  expect plans.find("elm") is none
}

test "a plan that no signal could run is refused" {
  expect problem_after(`"max_green": 12`, `"max_green": 4.9`).contains("less than min_green")
  expect problem_after(`"max_green": 12`, `"max_green": 5`) == "no problem"
  expect problem_after(`"min_green": 5`, `"min_green": 0`).contains("min_green")
  expect problem_after(`"yellow": 3.5`, `"yellow": -1`).contains("yellow")
  expect problem_after(`"yellow": 3.5`, `"yellow": 3.55`).contains("yellow")
  expect problem_after(`"yellow": 3.5,`, "").contains("yellow")
}

test "names have to be plain and distinct" {
  expect problem_after(`"oak-north"`, `"oak north"`).contains("1 to 32 letters")
  expect problem_after(`"oak-north"`, `"none"`).contains("can't be called none")
  expect problem_after(`"oak-north"`, `"elm-east"`).contains("two movements")
  expect problem_after(`"name": "turn"`, `"name": "elm"`).contains("two phases")

  plan = json.parse(samples.plans_file).at("intersections").item(0).json()
  twice = "\{\"intersections\": [{plan}, {plan}]}"
  expect problem_after(samples.plans_file, twice).contains("two intersections")
}

test "a time can be an hour at most, and a walk can't be 0" {
  expect problem_after(`"max_green": 12`, `"max_green": 3600`) == "no problem"
  expect problem_after(`"max_green": 12`, `"max_green": 3600.1`).contains("max_green")
  expect problem_after(`"walk": 7`, `"walk": 3600.1`).contains("walk")
  expect problem_after(`"walk": 7`, `"walk": 0`).contains("walk")
}

fn problem_with_size(phase_count: Size, movement_count: Size) -> Text {
  times = `"min_green": 1, "extension": 1, "max_green": 1, "yellow": 1, "red_clearance": 1`
  phases = List.filled_by(phase_count, at => {
    movements = List.filled_by(
      movement_count,
      index => "\{\"name\": \"m{at}-{index}\", \"service\": \"recall\"}",
    )
    "\{\"name\": \"p{at}\", {times}, \"movements\": [{movements.join(", ")}]}"
  })

  plan = "\{\"name\": \"x\", \"phases\": [{phases.join(", ")}]}"
  problem_after(samples.plans_file, "\{\"intersections\": [{plan}]}")
}

test "a plan has 2 to 16 phases, of 1 to 8 movements" {
  expect problem_with_size(each(2, 16), each(1, 8)) == "no problem"
  expect problem_with_size(each(0, 1, 17), 1).contains("2 to 16 phases")
  expect problem_with_size(2, each(0, 9)).contains("1 to 8 movements")
}
