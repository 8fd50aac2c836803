// The times here are worked out by hand from the plan for elm-oak, in plans.json.
import ./request
import ./samples

fn forecast_for(fields: Str) -> Forecast {
  plan = samples.elm_oak()
  forecast(request.read_snapshot(plan, fields.words().list()))
}

fn Range.brief(self) -> Text { "{@earliest} {@likely} {@latest}" }

fn change(fields: Str) -> Text { forecast_for(fields).interval_left?.brief() else "rests" }

test "a green rests until another phase has a call" {
  expect change("phase=elm elapsed=3") == "rests"
  expect change("phase=elm elapsed=86400 calls=elm-east:4") == "rests"
}

test "a green runs for at least the rest of its minimum" {
  expect change("phase=turn elapsed=0") == "5.0 5.0 12.0"
  expect change("phase=turn elapsed=4.9") == "0.1 0.1 7.1"
  expect change("phase=turn elapsed=12") == "0.0 0.0 0.0"
}

test "the longest queue is likely to extend a green, up to its maximum" {
  expect change("phase=turn elapsed=1 calls=elm-left:2") == "4.0 8.0 11.0"
  expect change("phase=turn elapsed=7 calls=elm-left:2") == "0.0 4.0 5.0"
  expect change("phase=turn elapsed=1 calls=elm-left:9999") == "4.0 11.0 11.0"
  expect change("phase=elm elapsed=20 calls=elm-east:2,elm-west:3,elm-left:9") == "0.0 6.0 45.0"
}

test "the maximum counts from the first call for another phase" {
  expect change("phase=elm elapsed=600 calls=elm-left") == "0.0 0.0 45.0"
  expect change("phase=elm elapsed=600 calls=elm-left waited=40") == "0.0 0.0 5.0"
  expect change("phase=elm elapsed=10 calls=elm-left waited=40") == "5.0 5.0 35.0"
}

test "a yellow or a red clearance ends at a fixed time" {
  expect change("phase=oak interval=yellow elapsed=1") == "2.5 2.5 2.5"
  expect change("phase=oak interval=red elapsed=2") == "0.0 0.0 0.0"
}

test "an interval that has outlasted the plan gets no forecast" {
  expect change("phase=turn elapsed=12.1") fails Overdue { by: 0.1 }
  expect change("phase=elm elapsed=600 calls=elm-left waited=75") fails Overdue { by: 30 }
  expect change("phase=oak interval=yellow elapsed=4") fails Overdue { by: 0.5 }
  expect change("phase=oak interval=red elapsed=60") fails Overdue { by: 58 }
}
