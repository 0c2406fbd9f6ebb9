import ./confirmed_text
import ./samples { day_of }
import ./shift { Duty }

// Whether the rules let a plan with these activities be confirmed for a day of "wash" and "tea".
fn may_confirm(lines: [Str]) -> Bool {
  date = clock.parse_date("2027-01-11")
  var before = State {}
  before.set_day(date, day_of(["wash fixed 7-8", "tea fixed 16-17"]))

  var after = copy before, tx = saved_state.fake_tx("", Moment.epoch())
  after.set_plan(date, Plan(day_of(lines), [], []))
  saved_state.run_rules(before, after, edit tx)
  tx.broken_rule is none
}

test "a plan that drops or moves a fixed activity can't be saved" {
  expect may_confirm(["wash fixed 7-8", "tea fixed 16-17"])
  expect not may_confirm(["wash fixed 7-8"])
  expect not may_confirm(["wash fixed 7-8", "tea fixed 8-9"])
}

test "a shift that takes someone over their weekly hours can't be saved" {
  (monday, sunday) = (clock.parse_date("2027-01-11"), clock.parse_date("2027-01-17"))
  var before = State {}
  var ann = before.add_assistant("Ann")
  ann.usual_hours[0] = [clock.parse_span("7-22")]
  ann.terms.weekly = each(119, 120)
  before.update_assistant(ann)
  crew = before.crew(monday)
  hour = Plan(Day.empty(), crew, [crew[0].shift(clock.parse_span("8-8:10"), [])])
  before.set_plan(sunday, hour)

  var after = copy before, tx = saved_state.fake_tx("", Moment.epoch())
  after.set_plan(monday, hour)
  saved_state.run_rules(before, after, edit tx)
  expect (tx.broken_rule is none) == (ann.terms.weekly == 120)
}

test "someone who is over their weekly hours may keep a shift, but not gain or lengthen one" {
  date = clock.parse_date("2027-01-11")
  var before = State {}
  for name in ["Ann", "Bo"] {
    var assistant = before.add_assistant(name)
    assistant.usual_hours[0] = [clock.parse_span("7-22")]
    assistant.terms.weekly = if name == "Ann" { 0 } else { 60 }
    before.update_assistant(assistant)
  }

  crew = before.crew(date)
  kept = crew[0].shift(clock.parse_span("8-9"), [])
  before.set_plan(date, Plan(Day.empty(), crew, [kept]))

  (worker, times, is_allowed) =
    each((1, "12-13", true), (1, "12-13:01", false), (0, "12-13", false), (0, "8-9:01", false))
  added = crew[worker].shift(clock.parse_span(times), [])
  shifts: List<shift.Shift> = if added.span.overlaps(kept.span) { [added] } else { [kept, added] }
  var after = copy before, tx = saved_state.fake_tx("", Moment.epoch())
  after.set_plan(date, Plan(Day.empty(), crew, shifts))
  saved_state.run_rules(before, after, edit tx)
  expect (tx.broken_rule is none) == is_allowed
}

test "a confirmed plan can be erased with its day, but not by itself" {
  date = clock.parse_date("2027-01-11")
  var before = State {}
  before.set_plan(date, Plan(Day.empty(), [], []))

  is_erased = each(true, false)
  var after = copy before, tx = saved_state.fake_tx("", Moment.epoch())
  if is_erased { after.erase_day(date, tx.now) } else { after.plans.remove(date) }
  saved_state.run_rules(before, after, edit tx)
  expect (tx.broken_rule is none) == is_erased
}

test "a plan that was saved with a gap too long keeps its shifts, and is shown as uncovered" {
  date = clock.parse_date("2031-03-03")
  var state = State {}
  var ann = state.add_assistant("Ann")
  ann.usual_hours[0] = [clock.parse_span("7-23")]
  state.update_assistant(ann)
  day = day_of([
    "work fixed 9-12 background",
    "pills fixed 11-11:15 during work gap 2h",
    "dinner fixed 19-20",
  ])
  state.set_day(date, day)

  crew = state.crew(date)
  duties = List.filled_by(3, slot => Duty { slot, span: day.slots[slot].span })
  shifts: List<Shift> = [
    crew[0].shift(duties[0].span, duties[..2]),
    crew[0].shift(duties[2].span, duties[2..]),
  ]
  state.set_plan(date, Plan(day, crew, shifts))
  expect confirmed_text.show_plan(state, date, date.start_of_day()).summary
    == "Monday 2031-03-03: 2 shifts, 4h paid. UNCOVERED: alone 12:00-19:00."
}

test "a gap runs on through as many days without help as there's room for" {
  first = clock.parse_date("2027-01-11")
  dates = first.through(first.plus_days(max_days - 1) else panic("it's before the year 9999"))
  var state = State {}
  state.set_plan(first, Plan(day_of(["bed fixed 22-22:30 gap 8h"]), [], []))
  for date in dates[1..] { state.set_plan(date, Plan(Day.empty(), [], [])) }

  now = first.start_of_day()
  overdue = Overnight { due: 0, limit: 480 }
  expect state.inputs(dates[max_days - 1], now).overnight == overdue

  var count = 0
  state.each_coming_day(now, day => if day.standing.overnight_after() == overdue { count += 1 })
  expect count == max_days - 1
}

test "of as many whole days on end as there's room for, every other one is withdrawn" {
  first = clock.parse_date("2027-01-11")
  dates = first.through(first.plus_days(max_days - 1) else panic("it's before the year 9999"))
  all_day = clock.parse_span("4-4")
  var state = State {}
  var ann = state.add_assistant("Ann")
  ann.terms.longest = 24 * 60
  for edit hours in ann.usual_hours { hours = [all_day] }
  state.update_assistant(ann)

  crew = state.crew(first)
  for date in dates {
    state.set_plan(date, Plan(Day.empty(), crew, [crew[0].shift(all_day, [])]))
  }

  now = first.start_of_day()
  expect state.briefing(ann.id, dates[max_days - 1], now).is_empty()
  expect state.briefing_dates(ann.id, now) == List.filled_by(max_days / 2, i => dates[2 * i])
}
