import ./samples

test "a force-off is the end of a phase's split, less its yellow and red" {
  plan = samples.elm_oak()
  expect Schedule.of(plan, plan.patterns[0]).force_offs == [0, 16, 44.5]
}

test "the splits are laid out from the coordinated phase, wherever the plan lists it" {
  elm_oak = samples.elm_oak()
  [elm, turn, oak] = elm_oak.phases[..] else panic("elm-oak has three phases")
  pattern = elm_oak.patterns[0]
  expect Schedule.of(Plan { ..elm_oak, phases: [oak, elm, turn] }, pattern).force_offs
    == [44.5, 0, 16]
  expect Schedule.of(Plan { ..elm_oak, phases: [oak, turn, elm] }, pattern).force_offs
    == [30.5, 46, 0]
}
