import ./activity { Activity }
import ./clock { Span }
import ./day
import ./plan_text
import ./samples { day_of, worker_of }

fn moved_plan(lines: [Str], crew: List<Worker>) -> Plan? {
  options_for(Inputs { day: day_of(lines), crew }).first_where(option => option.aim is :moved)?.plan
}

fn times(plan: Plan?) -> List<Text> {
  (plan else return []).day.slots.map(slot => slot.span.text())
}

test "a movable activity joins a shift, and goes no further than it has to" {
  ann = worker_of(1, "Ann minimum 2h", "7-22")
  plan = moved_plan(["wash fixed 8-9", "post movable 9-17 30m prefer 15"], [ann])
  expect times(plan) == ["08:00-09:00", "09:30-10:00"]
  expect plan?.paid_minutes() == 120
}

test "two activities move together, though moving either alone would save nothing" {
  lines = ["cook movable 11-18 30m", "eat movable 11-18 30m after cook", "bath fixed 18-18:30"]
  expect moved_plan(lines, [worker_of(1, "Ann minimum 2h", "7-22")])?.paid_minutes() == 120
}

test "an activity is moved to when it can be covered, even if that costs more" {
  crew: List<Worker> = [worker_of(1, "Ann", "7-22"), worker_of(2, "Bo", "14:10-15")]
  expect times(moved_plan(["bath movable 9-17 45m helpers 2"], crew)) == ["14:10-14:55"]
}

test "nothing is moved if that would gain nothing, or if it's fixed" {
  ann = worker_of(1, "Ann minimum 3h", "7-22")
  expect moved_plan(["wash fixed 8-9", "post movable 9-17 30m prefer 10"], [ann]) is none
  expect moved_plan(["wash fixed 8-9", "post fixed 15-15:30", "late fixed 23-24"], [ann]) is none
}

type Small = Int where 0 <= it <= 4
data Sketch { slack: Small, length: Small, gap: Small?, is_for_two: Bool, has_travel: Bool }

test "in every option, each activity is where it may be and clashes with no other" (
  sketches: [Sketch; 3],
  minimum: Small,
) {
  activities = List.filled_by(3, i => {
    sketch = sketches[i]
    wish = Span { from: 300 + 150 * i, to: 310 + 150 * i + 20 * sketch.length }
    reach = 60 * sketch.slack
    Activity {
      name: "a{i}",
      wish,
      window: if reach > 0 { Span { from: wish.from - reach, to: wish.to + reach } } else { none },
      helpers: if sketch.is_for_two { 2 } else { 1 },
      travel_back: if sketch.has_travel { 25 } else { 0 },
      gap: sketch.gap.map(hours => 120 + 60 * hours),
    }
  })

  crew: List<Worker> = [
    worker_of(1, "Ann minimum {minimum}h", "7-20"),
    worker_of(2, "Bo travel 20m", "10-13"),
  ]
  for option in options_for(Inputs { day: day.arrange(activities), crew }) {
    slots = option.plan.day.slots
    expect option.plan.day.activities() == activities
    for i, slot in slots {
      expect (slot.span.from - activities[i].wish.from).abs() <= 60 * sketches[i].slack
      for other in slots[..i] { expect not other.with_travel().overlaps(slot.with_travel()) }
    }
  }
}

// A gap that's running, and how long the employer has been alone during it.
data Running { activity: Activity?, limit: Int, alone: Int = 0 }

// Goes through the day a minute at a time. Returns the times that are part of a stretch that's too
// long, and what's handed on at 04:00.
fn model_gaps(plan: Plan, night: Overnight?) -> (List<Span>, Overnight?) {
  var running = List<Running>(), too_long = List<Span>()
  if night is some(earlier) {
    running.push(Running {
      activity: none,
      limit: earlier.limit,
      alone: earlier.limit - earlier.due,
    })
  }

  for minute in 0..clock.day_length {
    starting = plan.day.slots.filter(slot => slot.with_travel().from == minute)
    for slot in starting {
      Activity { helpers, window, gap, during, .. } = slot.activity
      if helpers > 0 and (window is none or gap is not none) {
        running.retain(each => during is not none and during == each.activity?.name)
      }
    }

    for slot in starting {
      if slot.activity.gap is some(limit) {
        running.push(Running { activity: slot.activity, limit })
      }
    }

    has_company = plan.shifts.any(shift => shift.span.from <= minute < shift.span.to)
    for edit each in running {
      each.alone = if has_company { 0 } else { each.alone + 1 }
      if each.alone > each.limit {
        too_long.push(Span { from: max(minute + 1 - each.alone, 0), to: minute + 1 })
      }
    }

    for slot in plan.day.slots.filter(each => each.with_travel().to == minute + 1) {
      name = slot.activity.name
      if running.any(
        each => each.activity is some(own) and own.during == name and own.helpers > 0
      ) {
        running.retain(each => each.activity?.name != name)
      }
    }
  }

  handed_on = running.map(each => each.limit).min().map(limit => Overnight {
    due: max(running.map(each => each.limit - each.alone).min() else limit, 0),
    limit,
  })

  (clock.merge(too_long), handed_on)
}

fn expect_gaps_of_model(plan: Plan, night: Overnight?) {
  expect (plan.long_gaps(), plan.overnight_after()) == model_gaps(plan, night)
}

data Errand { is_movable: Bool, has_helper: Bool, gap: Small? }

test "whatever an option moves, it reports a gap exactly when one is too long" (
  errands: [Errand; 3],
  due: Small?,
  day_off: Small,
) {
  lines = List.filled_by(3, i => {
    Errand { is_movable, has_helper, gap } = errands[i]
    start = 9 + 4 * i
    timing = if is_movable { "movable 6-22 1h prefer {start}" } else { "fixed {start}-{start + 1}" }
    limit = if gap is some(hours) { "{2 + 2 * hours}h" } else { "none" }
    "a{i} {timing} helpers {if has_helper { 1 } else { 0 }} gap {limit}"
  })

  overnight = due.map(hours => Overnight { due: 60 * hours, limit: 240 })
  crew: List<Worker> = [worker_of(1, "Ann", "6-10 {11 + 2 * day_off}-2")]
  day = day.arrange(lines.map(line => samples.activity_of(line)))
  for option in options_for(Inputs { day, crew, overnight }) {
    expect_gaps_of_model(option.plan, overnight)
  }
}

fn Errand.details(self) -> Text {
  limit = if @gap is some(hours) { "{1 + 2 * hours}h" } else { "none" }
  "helpers {if @has_helper { 1 } else { 0 }} gap {limit}"
}

// A background activity of four hours that begins at `start`, with two others inside it. There's
// another activity before it, and one after it if the day has room.
fn nested_day(errands: [Errand; 5], start: Int, inner_starts: [Small; 2], has_travel: Bool) -> Day {
  end = start + 4
  travel = if has_travel and end < 28 { "20m" } else { "0" }
  var lines: List<Text> = [
    "up fixed 7-8 {errands[0].details()}",
    "out fixed {start % 24}-{end % 24} background travel {travel} {errands[1].details()}",
  ]
  for i, offset in inner_starts {
    from = start + 2 * i + offset % 2
    timing = if errands[2 + i].is_movable {
      "movable {start % 24}-{end % 24} 1h prefer {from % 24}"
    } else {
      "fixed {from % 24}-{(from + 1) % 24}"
    }

    lines.push("in{i} {timing} during out {errands[2 + i].details()}")
  }

  if end < 20 { lines.push("tea fixed 20-21 {errands[4].details()}") }
  day_of(lines.map(line => line[..]))
}

test "inside another activity or around one, a gap is kept, or reported just where it's too long" (
  errands: [Errand; 5],
  start: Small,
  inner_starts: [Small; 2],
  has_travel: Bool,
  hours: Small,
) {
  day = nested_day(errands, [9, 12, 18, 24, 24][start], inner_starts, has_travel)
  overnight = Overnight { due: 200, limit: 240 }
  times = ["4-4", "7-23", "7-13 20-22", "7-8 18-4", "4-5"][hours]
  crew: List<Worker> = [worker_of(1, "Ann longest 24h", times)]
  for option in options_for(Inputs { day, crew, overnight }) {
    expect_gaps_of_model(option.plan, overnight)
    if times == "4-4" { expect option.plan.long_gaps() == [] }
  }
}

test "an errand that nobody can help with doesn't restart the count of time alone" {
  lines = [
    "wash fixed 7-8 gap 3h",
    "post movable 8-16 10m prefer {each(9, 15)} needs driving",
    "tea fixed 19-20",
  ]
  crew: List<Worker> = [worker_of(1, "Ann", "7-8 16-22")]
  options = options_for(Inputs { day: day_of(lines), crew })
  expect options[0].plan.long_gaps() == [clock.parse_span("8-16")]
  expect not options.any(option => option.aim is :moved)
}

// Reads the tasks that lack a helper, the minutes that are UNCOVERED and the pay from the lines
// that `option` shows. Only an activity called work may change hands, and none needs two helpers.
fn as_shown(plan: Plan) -> (Int, Int, Int) {
  var tasks = 0, minutes = 0, paid = 0
  for line in plan_text.lines(plan) {
    words = line.words().list()
    if words[0] == "Shift" { paid += clock.parse_length(words[4]) }
    if words[0] != "UNCOVERED" { continue }

    needed = line.cut_text(" needs a helper for ").1
    if needed is not none and words[2] != "work:" { tasks += 1 }
    times = needed?.cut(',').0 else words[1].trim_suffix(":")
    for span in times.split_text(" and ") { minutes += clock.parse_span(span).size() }
  }

  (tasks, minutes, paid)
}

// Nobody is there for long enough to keep every gap, so most of these days are UNCOVERED.
test "by what's shown, an option with moves covers more than option 1, or as much for less" {
  set_time_limit(120s)
  day = day_of([
    each("work fixed 8-13 background gap 3h", "wash fixed 8-9 gap 2h"),
    "post movable 9-21 1h {each("helpers 1", "gap 4h", "helpers 0 gap 45m", "helpers 0 gap 2h")}",
    each("bed fixed 22-23", "bed fixed 22-23 helpers 0"),
  ])
  crew: List<Worker> = [
    worker_of(1, "Ann minimum {each(1, 3)}h longest 4h", each("7-10 15-17 22-23", "7-23")),
    worker_of(2, "Bo", each("", "17-18")),
  ]
  allowances: List<Allowance> = [Allowance { assistant: crew[0].id, minutes: each(300, 480) }]
  options = options_for(Inputs { day, crew, allowances })
  for option in options.filter(each => each.aim is :moved) {
    expect as_shown(option.plan) < as_shown(options[0].plan)
  }
}

// ## Shifts on the days around

fn shifts_beside(line: Str, worker: Worker, days: nearby.Distance, span: Str) -> List<Text> {
  other = Nearby { assistant: worker.id, days, span: clock.parse_span(span) }
  inputs = Inputs { day: day_of([line]), crew: [worker], others: [other] }
  options_for(inputs)[0].plan.shifts.map(shift => shift.span.text())
}

test "someone works through 04:00 if there's no time for a break" {
  ann = worker_of(1, "Ann", "4-4")
  expect shifts_beside("turn fixed 4:20-4:40", ann, -1, "23-4") == ["04:00-04:40"]
  expect shifts_beside("turn fixed 4:20-4:40", ann, -1, "23-3:59") == []
  expect shifts_beside("turn fixed 3:20-3:40", ann, 1, "4-7") == ["03:20+1-04:00+1"]
  expect shifts_beside("turn fixed 3:20-3:40", ann, 1, "4:01-7") == []
}

test "a long activity is helped with until the very minute that a break has to begin or end" {
  ann = worker_of(1, "Ann travel 37m", "4-4")
  expect shifts_beside("rest fixed 4-9 background", ann, -1, "23-3:50") == ["05:04-09:00"]
  expect shifts_beside("rest fixed 23-4 background", ann, 1, "4:10-7") == ["23:00-02:56+1"]
}

data Neighbor { rest: Small, length: Small }

// Tries every shift that has the task in it, in steps of 20 minutes. `before` and `after` are
// counted from the start of the task's day.
fn can_anyone_do(task: Span, worker: Worker, before: (Int, Int), after: (Int, Int)) -> Bool {
  rest = max(60, 2 * worker.terms.travel)
  for from in 0..=task.from by 20 {
    for to in task.to..=clock.day_length by 20 {
      first = if from == before.1 { before.0 } else { from }
      last = if to == after.0 { after.1 } else { to }
      if (from == before.1 or from - before.1 >= rest)
          and (to == after.0 or after.0 - to >= rest)
          and last - first <= worker.terms.longest {
        return true
      }
    }
  }

  false
}

test "a task near 04:00 is uncovered only if no shift at all could have it" (
  neighbors: [Neighbor; 2],
  distance: Small,
  length: Small,
  is_late: Bool,
  travel: Small,
  longest: Small,
) {
  (earlier, later) = (neighbors[0], neighbors[1])
  before = (-20 * earlier.rest - 60 - 40 * earlier.length, -20 * earlier.rest)
  after = (1440 + 20 * later.rest, 1440 + 20 * later.rest + 60 + 40 * later.length)
  size = 20 + 20 * length
  from = if is_late { 1440 - 20 * distance - size } else { 20 * distance }
  task = Span { from, to: from + size }

  ann = worker_of(1, "Ann travel {20 * travel}m longest {120 + 60 * longest}m", "4-4")
  others: List<Nearby> = [
    Nearby {
      assistant: ann.id,
      days: -1,
      span: Span { from: before.0 + 1440, to: before.1 + 1440 },
    },
    Nearby { assistant: ann.id, days: 1, span: Span { from: after.0 - 1440, to: after.1 - 1440 } },
  ]
  inputs = Inputs { day: day.arrange([Activity { name: "turn", wish: task }]), crew: [ann], others }
  expect options_for(inputs)[0].plan.uncovered(0).is_empty()
    == can_anyone_do(task, ann, before, after)
}

// Each plan is checked as it's made, so a search that broke a rule would panic here.
test "visits and handovers keep clear of any shifts on the days around" (
  shifts: [(Small, Small, Small); 3],
  gap: Small,
  travel: Small,
  longest: Small,
) {
  crew: List<Worker> = [
    worker_of(1, "Ann travel {[0, 40, 130, 800, 1440][travel]}m longest {2 + 5 * longest}h", "4-4"),
    worker_of(2, "Bo longest 4h", "4:30-10 22-4"),
  ]
  others = List.filled_by(3, i => {
    (which, rest, length) = shifts[i]
    days = [-1, 1, -1, 2, -2][which]
    span = Span { from: 25 * rest, to: 25 * rest + 10 + 170 * length }
    mirrored = Span { from: 1440 - span.to, to: 1440 - span.from }
    Nearby { assistant: crew[i / 2].id, days, span: if days < 0 { mirrored } else { span } }
  })

  limit = 15 + 70 * gap
  lines = ["rest fixed 6-8 background", "bed fixed 0:30-1 gap {limit}m"]
  overnight = Overnight { due: limit / 2, limit }
  inputs = Inputs { day: day_of(lines.map(line => line[..])), crew, overnight, others }
  for option in options_for(inputs) { expect not option.plan.clashes_with(crew, others) }
}

// ## Weekly hours

// The first of the crew has `minutes` left that week.
fn plan_within(minutes: Int, lines: [Str], crew: List<Worker>) -> Plan {
  allowances: List<Allowance> = [Allowance { assistant: crew[0].id, minutes }]
  options_for(Inputs { day: day_of(lines), crew, allowances })[0].plan
}

test "someone helps, or stays on, until the very minute that their weekly hours run out" {
  ann = worker_of(1, "Ann travel 10m", "7-22")
  lines = each(
    ["work fixed 9-17 background", "x fixed 17-18 needs y"],
    ["up fixed 9-10 gap 0", "x fixed 17-18 needs y"],
  )
  expect plan_within(157, lines, [ann]).shifts.map(shift => shift.span.size()) == [137]
  expect plan_within(each(79, 0, -60), lines, [ann]).shifts == []
}

test "on a long day, limited hours are saved for the last task if nobody else can do it" {
  crew = List.filled_by(6, i => {
    worker_of(
      i,
      if i == 0 { "Ann skills driving minimum 0" } else { "p{i} minimum {50 + i}m" },
      "4-4",
    )
  })

  lines =
    List.filled_by(18, i => "a{i} fixed {5 + i}-{5 + i}:10") + ["trip fixed 0-2 needs driving"]
  expect plan_within(120, lines.map(line => line[..]), crew).uncovered(18) == []
}

// Each plan is checked as it's made, so a search that went over would panic here.
test "visits, handovers and moves keep within weekly hours" (
  left: [u8; 2],
  gap: Small,
  travel: Small,
) {
  crew: List<Worker> = [
    worker_of(1, "Ann travel {7 * travel}m", "4-4"),
    worker_of(2, "Bo minimum 20m", "6-10 20-4"),
  ]
  allowances =
    List.filled_by(2, i => Allowance { assistant: crew[i].id, minutes: 2 * Int(left[i]) - 30 })
  lines = [
    "rest fixed 6-8 background",
    "tea movable 20-22 20m helpers 2",
    "bed fixed 0-1 gap {30 * gap}m",
  ]
  for option in options_for(Inputs { day: day_of(lines.map(line => line[..])), crew, allowances }) {
    for allowance in allowances {
      own = option.plan.shifts.filter(shift => shift.assistant == allowance.assistant)
      expect own.sum(shift => shift.paid_minutes()) <= max(allowance.minutes, 0)
    }
  }
}

test "gaps and background help get only the hours that a later task doesn't need" {
  crew = List.filled_by(3, i => worker_of(i, "p{i} minimum {10 * i}m", "4-4"))
  allowances = crew.map(worker => Allowance { assistant: worker.id, minutes: 180 })
  day = day_of([
    each("work fixed 5-19 background", "up fixed 5-6 gap 0"),
    "bath fixed 20-23 helpers 2",
  ])
  plan = options_for(Inputs { day, crew, allowances })[0].plan
  expect plan.uncovered(1) == [] and plan.paid_minutes() == 540
}
