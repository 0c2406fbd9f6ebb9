import ./activity { Activity }
import ./clock { Span }
import ./day
import ./samples { day_of, worker_of }

fn moved_plan(lines: [Str], crew: List<Worker>) -> Plan? {
  options_for(Inputs { day: day_of(lines), crew }).first_where(option => option.aim is :moved)?.plan
}

fn times(plan: Plan?) -> List<Text> {
  (plan else return []).day.slots.map(slot => slot.span.text())
}

test "a movable activity joins a shift, and goes no further than it has to" {
  ann = worker_of(1, "Ann minimum 2h", "7-22")
  plan = moved_plan(["wash fixed 8-9", "post movable 9-17 30m prefer 15"], [ann])
  expect times(plan) == ["08:00-09:00", "09:30-10:00"]
  expect plan?.paid_minutes() == 120
}

test "two activities move together, though moving either alone would save nothing" {
  lines = ["cook movable 11-18 30m", "eat movable 11-18 30m after cook", "bath fixed 18-18:30"]
  expect moved_plan(lines, [worker_of(1, "Ann minimum 2h", "7-22")])?.paid_minutes() == 120
}

test "an activity is moved to when it can be covered, even if that costs more" {
  crew: List<Worker> = [worker_of(1, "Ann", "7-22"), worker_of(2, "Bo", "14:10-15")]
  expect times(moved_plan(["bath movable 9-17 45m helpers 2"], crew)) == ["14:10-14:55"]
}

test "nothing is moved if that would gain nothing, or if it's fixed" {
  ann = worker_of(1, "Ann minimum 3h", "7-22")
  expect moved_plan(["wash fixed 8-9", "post movable 9-17 30m prefer 10"], [ann]) is none
  expect moved_plan(["wash fixed 8-9", "post fixed 15-15:30", "late fixed 23-24"], [ann]) is none
}

type Small = Int where 0 <= it <= 4
data Sketch { slack: Small, length: Small, gap: Small?, is_for_two: Bool, has_travel: Bool }

test "in every option, each activity is where it may be and clashes with no other" (
  sketches: [Sketch; 3],
  minimum: Small,
) {
  activities = List.filled_by(3, i => {
    sketch = sketches[i]
    wish = Span { from: 300 + 150 * i, to: 310 + 150 * i + 20 * sketch.length }
    reach = 60 * sketch.slack
    Activity {
      name: "a{i}",
      wish,
      window: if reach > 0 { Span { from: wish.from - reach, to: wish.to + reach } } else { none },
      helpers: if sketch.is_for_two { 2 } else { 1 },
      travel_back: if sketch.has_travel { 25 } else { 0 },
      gap: sketch.gap.map(hours => 120 + 60 * hours),
    }
  })

  crew: List<Worker> = [
    worker_of(1, "Ann minimum {minimum}h", "7-20"),
    worker_of(2, "Bo travel 20m", "10-13"),
  ]
  for option in options_for(Inputs { day: day.arrange(activities), crew }) {
    slots = option.plan.day.slots
    expect option.plan.day.activities() == activities
    for i, slot in slots {
      expect (slot.span.from - activities[i].wish.from).abs() <= 60 * sketches[i].slack
      for other in slots[..i] { expect not other.with_travel().overlaps(slot.with_travel()) }
    }
  }
}

// Goes through the day a minute at a time. Nothing in it is inside another activity.
fn is_ever_alone_too_long(plan: Plan, night: Overnight?) -> Bool {
  var limits: List<Int> = [], alone: List<Int> = []
  if night is some(earlier) {
    (limits, alone) = ([earlier.limit], [earlier.limit - earlier.due])
  }

  for minute in 0..clock.day_length {
    for slot in plan.day.slots.filter(each => each.with_travel().from == minute) {
      Activity { helpers, window, gap, .. } = slot.activity
      if helpers > 0 and (window is none or gap is not none) { (limits, alone) = ([], []) }
      if gap is some(limit) {
        limits.push(limit)
        alone.push(0)
      }
    }

    has_company = plan.shifts.any(shift => shift.span.from <= minute < shift.span.to)
    for i, limit in limits {
      alone[i] = if has_company { 0 } else { alone[i] + 1 }
      if alone[i] > limit { return true }
    }
  }

  false
}

data Errand { is_movable: Bool, has_helper: Bool, gap: Small? }

test "whatever an option moves, it reports a gap exactly when one is too long" (
  errands: [Errand; 3],
  due: Small?,
  day_off: Small,
) {
  lines = List.filled_by(3, i => {
    Errand { is_movable, has_helper, gap } = errands[i]
    start = 9 + 4 * i
    timing = if is_movable { "movable 6-22 1h prefer {start}" } else { "fixed {start}-{start + 1}" }
    limit = if gap is some(hours) { "{2 + 2 * hours}h" } else { "none" }
    "a{i} {timing} helpers {if has_helper { 1 } else { 0 }} gap {limit}"
  })

  overnight = due.map(hours => Overnight { due: 60 * hours, limit: 240 })
  crew: List<Worker> = [worker_of(1, "Ann", "6-10 {11 + 2 * day_off}-2")]
  day = day.arrange(lines.map(line => samples.activity_of(line)))
  for option in options_for(Inputs { day, crew, overnight }) {
    expect option.plan.long_gaps().is_empty() != is_ever_alone_too_long(option.plan, overnight)
  }
}

test "an errand that nobody can help with doesn't restart the count of time alone" {
  lines = [
    "wash fixed 7-8 gap 3h",
    "post movable 8-16 10m prefer {each(9, 15)} needs driving",
    "tea fixed 19-20",
  ]
  crew: List<Worker> = [worker_of(1, "Ann", "7-8 16-22")]
  options = options_for(Inputs { day: day_of(lines), crew })
  expect options[0].plan.long_gaps() == [clock.parse_span("8-16")]
  expect not options.any(option => option.aim is :moved)
}
