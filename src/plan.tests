import ./clock { parse_span }
import ./samples { day_of, worker_of }
import ./shift { Duty }

// A shift in which the worker helps with the day's first activity at these times.
fn helping(worker: Worker, span: Str, duty: Str) -> Shift {
  worker.shift(parse_span(span), [Duty { slot: 0, span: parse_span(duty) }])
}

fn on_hand(worker: Worker, spans: Str) -> List<Shift> {
  spans.words().map(span => worker.shift(parse_span(span), []))
}

fn uncovered_text(line: Str, shifts: List<Shift>) -> Text {
  Plan { day: day_of([line]), shifts }.uncovered(0).map(span => span.text()).join(" ")
}

test "a two-person task is uncovered unless the same two are there from start to finish" {
  (ann, bo, cy) =
    (worker_of(1, "Ann", "7-22"), worker_of(2, "Bo", "7-22"), worker_of(3, "Cy", "7-22"))
  task = "hoist fixed 8:10-8:50 helpers 2 travel 10m"
  first = helping(ann, "8-9", "8-9")
  expect uncovered_text(task, [first, helping(bo, "8-9", "8-9")]) == ""

  others: List<List<Shift>> = [
    [],
    [first],
    [helping(bo, "8-9", "8-8:59")],
    [helping(bo, "8-9", "8:10-8:50")],
    [helping(bo, "8-8:30", "8-8:30"), helping(cy, "8:30-9", "8:30-9")],
    [bo.shift(parse_span("8-9"), [])],
  ]
  for rest in others { expect uncovered_text(task, [first] + rest) == "08:00-09:00" }
}

test "with one helper, just the minutes that nobody has are uncovered" {
  (ann, bo) = (worker_of(1, "Ann", "7-22"), worker_of(2, "Bo", "7-22"))
  shifts: List<Shift> = [helping(ann, "9-12", "9-12"), helping(bo, "13-16", "13-16")]
  expect uncovered_text("work fixed 9-17 background", shifts) == "12:00-13:00 16:00-17:00"
  expect uncovered_text("read fixed 9-17 helpers 0", []) == ""
}

test "a shift is paid for its minimum length and both journeys" {
  ann = worker_of(1, "Ann minimum 2h travel 15m", "7-22")
  expect helping(ann, "8-8:10", "8-8:10").paid_minutes() == 150
  expect helping(ann, "8-11", "8-8:10").paid_minutes() == 210
}

test "shifts that someone couldn't work are rejected" {
  ann = worker_of(1, "Ann longest 4h travel 45m", "7-13 14-20")
  day = day_of(["hoist fixed 8-9 needs hoist"])
  expect is_workable(day, [ann], on_hand(ann, "7-8 9:30-13 15-19"))
  expect not is_workable(
    day,
    [ann],
    on_hand(ann, each("6:59-8", "12-15", "7-11:01", "7-8 9:29-10", "7-9 8-10")),
  )
  expect not is_workable(day, [ann], [helping(ann, "8-9", "8-9")])
  expect not is_workable(day, [], on_hand(ann, "7-8"))
}

test "a stretch that breaks two activities' gaps is reported once" {
  day = day_of([
    "read fixed 9-10 helpers 0 gap 2h",
    "nap fixed 10-11 helpers 0 gap 1h",
    "tea fixed 15-16",
  ])
  expect Plan { day, shifts: [] }.long_gaps() == [parse_span("9-15")]
}
