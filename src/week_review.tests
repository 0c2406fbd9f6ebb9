// Nine days in a row, from a Sunday to the Monday after next, against a plain model of the rules
// for a week in README.md and NOTES.md. It only reads what's confirmed and what `week` says.
import ./review { Review }
import ./samples { change_team, day_of }
import ./team { AssistantId }

type Which = Int where -1 <= it <= 7  // The week's Monday is 0.
type Person = ann | bo

type Step =
  | describe(Which, routine: u8)
  | confirm_day(Which)
  | confirm_week(option: u8)
  | change_terms(Person, u8)
  | set_day_off(Person, Which)
  | wait_a_day

type Steps = List<Step> where it.size <= 6

const routines: List<Text> = [
  "",
  "wash fixed 8-9",
  "wash fixed 8-9; trip fixed 10-12 needs driving",
  "lift fixed 7:30-8 helpers 2; bed fixed 21-22 gap 9h",
  "tea fixed 18-19 gap 10h",
  "early fixed 4-7 background; late fixed 23-4 background",
  "turn fixed 4:30-5:30; up fixed 6:30-7:30; bed fixed 2:30-3:30",
  "wash fixed 8-8:30; post movable 8-12 30m prefer 11",
  "read fixed 20-21 helpers 0 gap 20h",
]

const terms: List<Text> = [
  "weekly 0", "weekly 2h", "weekly 5h", "weekly 12h", "weekly none",
  "longest 4h", "longest 7h", "travel 0", "travel 45m", "travel 13h", "skills none",
]

fn date_of(day: Int) -> time.Date { clock.parse_date("2027-01-{11 + day}") }

fn describe(edit state: State, day: Int, routine: u8) {
  lines = routines[routine % routines.size].split(';').filter(line => not line.is_empty())
  state.set_day(date_of(day), day_of(lines))
}

fn pay_in_week(state: State, id: AssistantId, day: Int) -> Int {
  var pay = 0
  for other in -1..=7 {
    if other.floor_div(7) != day.floor_div(7) { continue }
    for shift in (state.confirmed_plan(date_of(other)) else continue).shifts {
      if shift.assistant == id {
        pay += max(shift.span.size(), shift.minimum) + 2 * shift.travel
      }
    }
  }

  pay
}

fn expect_nobody_over(state: State, day: Int) {
  for shift in (state.confirmed_plan(date_of(day)) else panic("it was confirmed")).shifts {
    if state.assistant(shift.name).terms.weekly is some(limit) {
      expect pay_in_week(state, shift.assistant, day) <= limit
    }
  }
}

// Returns false if it's refused.
fn confirm_day(edit state: State, day: Int, now: Moment) -> Bool {
  date = date_of(day)
  reviewed = Review(date, state.inputs(date, now), state.budget(date, except: date))
  var draft = copy state
  _ = reviewed.confirm(edit draft, 1, true, now) catch _ { return false }
  state = draft
  expect_nobody_over(state, day)
  true
}

// The tasks that lack help, the minutes that do, and the minutes paid. Monday after the week
// counts.
fn shortfall_and_pay(state: State, now: Moment) -> (Int, Int, Int) {
  var tasks = 0, minutes = 0
  for day in 0..=7 {
    standing = state.standing_plan(date_of(day), now) else continue
    minutes += standing.long_gaps().sum(gap => Int(gap.size()))
    for index, slot in standing.day.slots {
      given = standing.shifts.sum(shift => shift.duty_times(index).sum(span => Int(span.size())))
      missing = slot.activity.helpers * slot.span.size() - given
      if missing > 0 and not slot.activity.is_background { tasks += 1 }
      minutes += missing
    }
  }

  (tasks, minutes, state.budget(date_of(0), except: none).used)
}

fn is_coming(day: Int, now: Moment) -> Bool { date_of(day) >= clock.first_open_date(now) }

fn days_to_plan(state: State, now: Moment) -> List<Int> {
  lines = confirmed_text.show_week(state, date_of(0), now).lines
  [0, 1, 2, 3, 4, 5, 6].filter(day => {
    is_new = lines[day].ends_with("not confirmed.") and not state.day(date_of(day)).slots.is_empty()
    is_coming(day, now) and (is_new or lines[day].contains("CHANGED since"))
  })
}

// Whether the Monday after the week has a withdrawn shift, which might come back.
fn may_be_upset(state: State, now: Moment) -> Bool {
  state.standing_plan(date_of(7), now)?.shifts != state.confirmed_plan(date_of(7))?.shifts
}

fn confirm_week(edit state: State, choice: u8, now: Moment) {
  days = days_to_plan(state, now)
  reviewed = WeekReview(state, date_of(3), now) catch _ {
    expect days.is_empty()
    return
  }

  expect reviewed.week.dates() == days.map(day => date_of(day))
  number = 1 + Int(choice) % reviewed.offers.size
  line = reviewed.compare().lines[number - 1]
  shown = reviewed.show(state, number, now).lines
  var after = copy state
  _ = reviewed.confirm(edit after, number, true, now) catch _ {
    expect may_be_upset(state, now)
    return
  }

  week = confirmed_text.show_week(after, date_of(0), now)
  expect line.contains(", {week.summary.cut(' ').0} paid. ")
  (_, named) = line.cut_text(" Moves ").0.cut_text("UNCOVERED: ")
  for day in 0..7 {
    is_named = (named else "").contains("{date_of(day)}")
    expect is_named == (is_coming(day, now) and week.lines[day].contains("UNCOVERED"))
  }

  for day in -1..=7 {
    date = date_of(day)
    if days.has(day) {
      expect_nobody_over(after, day)
      expect not week.lines[day].contains("CHANGED since") and shown.has(week.lines[day])
      for each in confirmed_text.show_plan(after, date, now).lines { expect shown.has(each) }
    } else if state.standing_plan(date, now) is some(stood) {
      expect after.confirmed_plan(date) == state.confirmed_plan(date)
      expect after.standing_plan(date, now) is some(stands)
        and stood.shifts.all(shift => stands.shifts.has(shift))
    }
  }

  if number == 1
      and not may_be_upset(state, now)
      and days.all(day => confirm_day(edit state, day, now)) {
    expect shortfall_and_pay(after, now) <= shortfall_and_pay(state, now)
  }

  state = after
}

fn check_against_model(first_routines: [u8], steps: [Step]) {
  var state = State(), now = date_of(0).start_of_day()
  for line in [
    "assistant Ann skills driving weekly 9h",
    "assistant Bo travel 15m",
    "available Ann mon-sun 4-4",
    "available Bo mon-sun 7-23",
  ] {
    change_team(edit state, line, now)
  }

  for i, routine in first_routines { describe(edit state, i - 1, routine) }
  for step in steps + [Step.confirm_week(0)] {
    match step {
      :describe(day, routine) => describe(edit state, day, routine)
      :confirm_day(day) => _ = confirm_day(edit state, day, now)
      :confirm_week(choice) => confirm_week(edit state, choice, now)
      :change_terms(person, choice) =>
        change_team(edit state, "assistant {person.name} {terms[choice % terms.size]}", now)
      :set_day_off(person, day) =>
        change_team(edit state, "available {person.name} {date_of(day)} none", now)
      :wait_a_day => now += 24h
    }
  }
}

test "a week is confirmed as it was shown, within everyone's hours, and no worse than day by day" (
  first_routines: [u8; 9],
  steps: Steps,
) {
  set_time_limit(120s)
  check_against_model(first_routines, steps)
}
