import ./refusal { Refusal }
import ./samples { day_of }

test "activities may touch, but not overlap, and travel counts" {
  expect day_of(["a fixed 7-8", "b fixed 8-9"]).slots.size == 2
  expect day_of(["a fixed 7-8", "b fixed 7:59-9"]) fails Refusal { .. }
  expect day_of(["a fixed 7-8", "b fixed 8:30-9 travel 30m"]).slots.size == 2
  expect day_of(["a fixed 7-8 travel 0/1m", "b fixed 8:30-9 travel 30m"]) fails Refusal { .. }
}

test "an activity may be inside a background one, but not across its edge or on its journey" {
  work = "work fixed 9-17 background travel 30m"
  expect day_of([work, "hoist fixed 9-9:10"]).slots.size == 2
  expect day_of(["hoist fixed 16:50-17", work]).slots.size == 2
  other = each("a fixed 8:40-8:50", "a fixed 16:50-17:40", "a fixed 10-11 background")
  expect day_of([work, other]) fails Refusal { .. }
}

test "travel has to be inside the day" {
  expect day_of([each("a fixed 4:10-5 travel 11m", "a fixed 2-3:50 travel 11m")]) fails Refusal {
    ..,
  }
}
