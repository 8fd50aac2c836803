import ./samples

fn problem_after(before: Str, after: Str) -> Text {
  _ = json.decode_strict<Plans>(samples.plans_file.replace(before, after)) catch e { return "{e}" }
  "no problem"
}

test "a plan is found by its intersection's name" {
  plans = samples.plans()
  expect plans.find("elm-oak")?.phases.size == 3
  expect plans.find("elm") is none
}

test "a plan that no signal could run is refused" {
  expect problem_after(`"max_green": 12`, `"max_green": 4.9`).contains("less than min_green")
  expect problem_after(`"max_green": 12`, `"max_green": 5`) == "no problem"
  expect problem_after(`"min_green": 5`, `"min_green": 0`).contains("min_green")
  expect problem_after(`"yellow": 3.5`, `"yellow": -1`).contains("yellow")
  expect problem_after(`"yellow": 3.5`, `"yellow": 3.55`).contains("yellow")
  expect problem_after(`"yellow": 3.5,`, "").contains("yellow")
}

test "names have to be plain and distinct" {
  expect problem_after(`"oak-north"`, `"oak north"`).contains("1 to 32 letters")
  expect problem_after(`"oak-north"`, `"none"`).contains("can't be called none")
  expect problem_after(`"oak-north"`, `"elm-east"`).contains("two movements")
  expect problem_after(`"name": "turn"`, `"name": "elm"`).contains("two phases")

  plan = json.parse(samples.plans_file).at("intersections").item(0).json()
  twice = "\{\"intersections\": [{plan}, {plan}]}"
  expect problem_after(samples.plans_file, twice).contains("two intersections")
}
