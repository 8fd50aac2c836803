import ./plan { Pattern }
import ./samples

fn problem_after(before: Str, after: Str) -> Text {
  _ = Plans.decode(samples.file_text.replace(before, after)) catch e { return "{e}" }
  "no problem"
}

test "a plan is found by its intersection's name" {
  plans = samples.plans()
  expect plans.find("elm-oak")?.phases.size == 3
  expect plans.find("elm") is none
}

test "a plan that no signal could run is refused" {
  expect problem_after(`"max_green": 12`, `"max_green": 4.9`).contains("less than min_green")
  expect problem_after(`"max_green": 12`, `"max_green": 5`) == "no problem"
  expect problem_after(`"min_green": 5`, `"min_green": 0`).contains("min_green")
  expect problem_after(`"yellow": 3.5`, `"yellow": -1`).contains("yellow")
  expect problem_after(`"yellow": 3.5`, `"yellow": 3.55`).contains("yellow")
  expect problem_after(`"yellow": 3.5,`, "").contains("yellow")
}

test "names have to be plain and distinct" {
  expect problem_after(`"oak-north"`, `"oak north"`).contains("1 to 32 letters")
  expect problem_after(`"oak-north"`, `"none"`).contains("can't be called none")
  expect problem_after(`"oak-north"`, `"elm-east"`).contains("two movements")
  expect problem_after(`"name": "turn"`, `"name": "elm"`).contains("two phases")

  plan = json.parse(samples.file_text).at("intersections").item(0).json()
  twice = "\{\"intersections\": [{plan}, {plan}]}"
  expect problem_after(samples.file_text, twice).contains("two intersections")
}

test "a time can be an hour at most, and a walk can't be 0" {
  expect problem_after(`"max_green": 12`, `"max_green": 3600`) == "no problem"
  expect problem_after(`"max_green": 12`, `"max_green": 3600.1`).contains("max_green")
  expect problem_after(`"walk": 7`, `"walk": 3600.1`).contains("walk")
  expect problem_after(`"walk": 7`, `"walk": 0`).contains("walk")
}

fn problem_with_size(phase_count: Size, movement_count: Size) -> Text {
  times = `"min_green": 1, "extension": 1, "max_green": 1, "yellow": 1, "red_clearance": 1`
  phases = List.filled_by(phase_count, at => {
    movements = List.filled_by(
      movement_count,
      index => "\{\"name\": \"m{at}-{index}\", \"service\": \"recall\"}",
    )
    "\{\"name\": \"p{at}\", {times}, \"movements\": [{movements.join(", ")}]}"
  })

  plan = "\{\"name\": \"x\", \"phases\": [{phases.join(", ")}]}"
  problem_after(samples.file_text, "\{\"intersections\": [{plan}]}")
}

test "a plan has 2 to 16 phases, of 1 to 8 movements" {
  expect problem_with_size(each(2, 16), each(1, 8)) == "no problem"
  expect problem_with_size(each(0, 1, 17), 1).contains("2 to 16 phases")
  expect problem_with_size(2, each(0, 9)).contains("1 to 8 movements")
}

const am_splits = `"elm": 56, "turn": 14, "oak": 30`

fn problem_with_splits(splits: Str) -> Text { problem_after(am_splits, splits) }

test "a pattern has one split for each phase" {
  splits = each(
    `"elm": 56, "oak": 30`,
    `"elm": 70, "oak": 30`,
    `"elm": 56, "ash": 14, "oak": 30`,
    `"elm": 56, "turn": 14, "oak": 30, "ash": 0`,
  )

  expect problem_with_splits(splits).contains("one split for each phase")
  expect problem_with_splits(`"elm": 56, "turn": 14, "turn": 14, "oak": 30`).contains("twice")
}

// Oak's crossing takes 24 seconds, and turn's minimum green is 5.
test "a split holds the minimum green or the longest crossing, and the yellow and red" {
  expect problem_with_splits(`"elm": 56.5, "turn": 14, "oak": 29.5`) == "no problem"
  expect problem_with_splits(`"elm": 56.6, "turn": 14, "oak": 29.4`).contains("a split must hold")
  expect problem_with_splits(`"elm": 61, "turn": 9, "oak": 30`) == "no problem"
  expect problem_with_splits(`"elm": 61.1, "turn": 8.9, "oak": 30`).contains("a split must hold")
  expect problem_with_splits(`"elm": 24, "turn": 46, "oak": 30`) == "no problem"
  expect problem_with_splits(`"elm": 23.9, "turn": 46.1, "oak": 30`).contains("a split must hold")
}

test "the splits add up to the cycle, which is an hour at most" {
  expect problem_after(`"cycle": 100`, `"cycle": ` + each("90", "100.1")).contains("add up")

  am = `"cycle": 100, "coordinated": "elm",` + "\n" + `          "splits": { "elm": 56`
  expect problem_after(am, am.replace("100", "3600").replace("56", "3556")) == "no problem"
  expect problem_after(am, am.replace("100", "3600.1").replace("56", "3556.1")).contains("cycle")
}

test "the coordinated phase has a movement on recall" {
  expect problem_after(`"coordinated": "elm"`, `"coordinated": ` + each(`"oak"`, `"ash"`))
    .contains("coordinated phase must be one that has a movement on recall")
}

fn problem_with_more_patterns(names: [Text]) -> Text {
  times = "\"cycle\": 100, \"coordinated\": \"elm\", \"splits\": \{{am_splits}}"
  patterns = names.map(name => "\{\"name\": \"{name}\", {times}},")
  problem_after(`"patterns": [`, `"patterns": [` + patterns.join(""))
}

test "a plan has up to 16 patterns, with distinct names" {
  expect problem_with_more_patterns(["am"]).contains("two patterns have the same name")
  expect problem_with_more_patterns(List.filled_by(15, at => "p{at}")) == "no problem"
  expect problem_with_more_patterns(List.filled_by(16, at => "p{at}")).contains("16 patterns")
}

fn as_json(pattern: Pattern) -> Text {
  times = "\"cycle\": {pattern.cycle}, \"splits\": {json.encode(pattern.splits)}"
  "\{\"name\": \"{pattern.name}\", \"coordinated\": \"{pattern.coordinated}\", {times}}"
}

type Slip = repeated_name | missing_split | extra_split | short_split | long_split | no_recall

test "whichever pattern has a mistake, the message names that one, and no other" {
  plan = samples.elm_oak()
  names: List<Name> = ["dawn", "noon", "dusk"]
  var patterns = names.map(name => Pattern { ..plan.patterns[0], name })
  (at, phase, slip) = (each(0..3), plan.phases[each(0..3)].name, each(Slip.all))
  match slip {
    :repeated_name => patterns.push(patterns[at])
    :missing_split => _ = patterns[at].splits.swap_remove(phase)
    :extra_split => patterns[at].splits["ash"] = 0
    :short_split => patterns[at].splits[phase] = 1
    :long_split => patterns[at].splits[phase] = 99
    :no_recall => patterns[at].coordinated = "turn"
  }

  file = json.parse(samples.file_text)
  first = file.at("intersections").item(0)
  listed = patterns.map(pattern => as_json(pattern)).join(", ")
  second = "\{\"name\": \"x\", \"phases\": {first.at("phases").json()}, \"patterns\": [{listed}]}"
  problem = problem_after(samples.file_text, "\{\"intersections\": [{first.json()}, {second}]}")
  expect problem.starts_with(`"intersections[1]": `)
  expect names.filter(name => problem.contains(name)) == [names[at]]
  if slip is :short_split { expect problem.contains("phase {phase}: ") }
}
