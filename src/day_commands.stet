// The commands that describe a day.
import time
import unicode
import ./activity { Activity, Slot }
import ./clock { length_text, Length, Minute, Span, time_text }
import ./day { Day }
import ./protocol { DayCommand, Detail }
import ./refusal { because }
import ./reply { Reply }
import ./state { State }
import ./words { Name }

pub fn run(edit state: State, date: time.Date, command: DayCommand) -> Reply {
  before = state.day(date)
  var activities = before.activities()
  match command {
    :add(name, details) => {
      if before.find(name) is not none {
        fail because(
          "There's already an activity called {name}. Change it, or choose another name."
        )
      }

      check_place(state, details)
      activities.push(new_activity(name, details))
    }
    :change(name, details) => {
      edit activity = activities[position(before, name)]
      check_place(state, details)
      for detail in details { apply(edit activity, detail) }
    }
    :remove(name) => _ = activities.remove(position(before, name))
    :copy_from(source) => {
      if not activities.is_empty() { fail because("{date} already has activities.") }
      activities = state.day(source).activities()
      if activities.is_empty() { fail because("{source} has no activities.") }
    }
  }

  for edit activity in activities {
    activity.after = activity.after.map(name => as_first_typed(name, before))
    activity.during = activity.during.map(name => as_first_typed(name, before))
  }

  state.set_day(date, day.arrange(activities))
  show(state, date)
}

// Returns the days that it filled, and the reply.
pub fn copy_week(
  edit state: State,
  date: time.Date,
  source: time.Date,
) -> (List<time.Date>, Reply) {
  var filled = List<time.Date>(), left = List<time.Date>()
  for target in clock.week_of(date) {
    if not state.day(target).slots.is_empty() {
      left.push(target)
    } else if clock.week_of(source).first_where(each => each.weekday() == target.weekday())
          is some(twin)
        and not state.day(twin).slots.is_empty() {
      _ = run(edit state, target, :copy_from(twin))
      filled.push(target)
    }
  }

  if filled.is_empty() {
    fail because(
      "No empty day of this week has activities to copy in the week of {source.monday()}."
    )
  }

  lines = left.map(each => "{clock.date_text(each)} was left, since it already has activities.")
  (filled, Reply { lines, summary: "Filled {clock.dates_text(filled)}." })
}

// A place takes the rest of the line, so it would swallow any help that's asked for after it.
fn check_place(state: State, details: [Detail]) {
  some(:place(some(place))) = details.last() else return
  skills = state.team().flat_map(assistant => assistant.terms.skills)
  parts = place.words().list()
  for i in 1..parts.size {
    is_detail = match parts[i - 1].lower_ascii() {
      "helpers" | "gap" | "travel" => parts[i][0].is_digit()
      "needs" => skills.any(skill => skill == unicode.name_key(parts[i]))
      else => false
    }

    if is_detail {
      fail because(
        "\"{parts[i - 1]} {parts[i]}\" would become part of the place, so put the place last."
      )
    }
  }
}

// A reference to an activity may be in another case than its name is.
fn as_first_typed(name: Name, day: Day) -> Name {
  if day.find(name) is some(index) { day.slots[index].activity.name } else { name }
}

fn position(day: Day, name: Str) -> Size {
  day.find(name) else fail because("This day has no activity called {name}.")
}

pub fn new_activity(name: Name, details: [Detail]) -> Activity {
  wish = match details.first() {
    some(:fixed(span)) | some(:movable(span, _)) => span
    else => fail because("After the name, give its time, as in fixed 7-7:30 or movable 12-14 30m.")
  }

  var activity = Activity { name, wish }
  for detail in details { apply(edit activity, detail) }
  activity
}

fn span_inside(window: Span, start: Minute, length: Length) -> Span? {
  span = try clock.span_of(start, start + length)
  if window.contains(span) { span } else { none }
}

fn apply(edit activity: Activity, detail: Detail) {
  match detail {
    :fixed(span) => {
      activity.wish = span
      activity.window = none
    }
    :movable(window, length) => {
      activity.wish = span_inside(window, activity.wish.from, length)
        else span_inside(window, window.from, length)
        else fail because("The length has to be at least 1m, and to fit in {window.text()}.")
      activity.window = window
    }
    :prefer(start) => {
      window = activity.window else fail because("Only a movable activity has a preferred time.")
      activity.wish = span_inside(window, start, activity.wish.size())
        else fail because("At that time, {activity.name} wouldn't be inside {window.text()}.")
    }
    :after(name) => activity.after = name
    :during(name) => activity.during = name
    :helpers(count) => activity.helpers = count
    :skill(skill) => activity.skill = skill
    :travel(there, back) => {
      activity.travel_there = there
      activity.travel_back = back
    }
    :gap(gap) => activity.gap = gap
    :background(is_background) => activity.is_background = is_background
    :place(place) => activity.place = place
  }
}

pub fn show(state: State, date: time.Date) -> Reply {
  day = state.day(date)
  lines = day.in_order().map(index => slot_text(day.slots[index]))
  Reply {
    lines,
    summary: "{clock.date_text(date)} has {day.slots.size.with_noun("activity", "activities")}.",
  }
}

fn slot_text(slot: Slot) -> Text {
  activity = slot.activity
  var parts: List<Text> = [
    if activity.window is some(window) { "movable {window.text()}" } else { "fixed" },
  ]
  if slot.span != activity.wish { parts.push("prefer {time_text(activity.wish.from)}") }
  if activity.after is some(name) { parts.push("after {name}") }
  if activity.during is some(name) { parts.push("during {name}") }
  parts.push(activity.helpers.with_noun("helper", "helpers"))
  if activity.skill is some(skill) { parts.push("needs {skill}") }
  if slot.with_travel() != slot.span {
    parts.push("travel {length_text(activity.travel_there)}/{length_text(activity.travel_back)}")
  }

  if activity.gap is some(gap) { parts.push("gap {length_text(gap)}") }
  if activity.is_background { parts.push("background") }
  if activity.place is some(place) { parts.push("place {place}") }
  "{slot.span.text()} {activity.name}: {parts.join(", ")}"
}
