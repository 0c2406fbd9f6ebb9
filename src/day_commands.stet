// The commands that describe a day.
import time
import ./activity { Activity, Slot }
import ./clock { length_text }
import ./day { Day }
import ./protocol { DayCommand, Detail }
import ./refusal { because }
import ./reply { Reply }
import ./state { State }
import ./words { Name }

pub fn run(edit state: State, date: time.Date, command: DayCommand) -> Reply {
  before = state.day(date)
  var activities = before.activities()
  match command {
    :add(name, details) => {
      if before.find(name) is not none {
        fail because(
          "There's already an activity called {name}. Change it, or choose another name."
        )
      }

      activities.push(new_activity(name, details))
    }
    :change(name, details) => {
      edit activity = activities[position(before, name)]
      for detail in details { apply(edit activity, detail) }
    }
    :remove(name) => _ = activities.remove(position(before, name))
    :copy_from(source) => {
      if not activities.is_empty() { fail because("{date} already has activities.") }
      activities = state.day(source).activities()
      if activities.is_empty() { fail because("{source} has no activities.") }
    }
  }

  state.set_day(date, day.arrange(activities))
  show(state, date)
}

fn position(day: Day, name: Str) -> Size {
  day.find(name) else fail because("This day has no activity called {name}.")
}

pub fn new_activity(name: Name, details: [Detail]) -> Activity {
  [:fixed(wish), ..] =
    details else fail because("After the name, give its time, as in fixed 07:00-07:30.")
  var activity = Activity { name, wish }
  for detail in details { apply(edit activity, detail) }
  activity
}

fn apply(edit activity: Activity, detail: Detail) {
  match detail {
    :fixed(span) => activity.wish = span
    :helpers(count) => activity.helpers = count
    :skill(skill) => activity.skill = skill
    :travel(there, back) => {
      activity.travel_there = there
      activity.travel_back = back
    }
    :background(is_background) => activity.is_background = is_background
    :place(place) => activity.place = place
  }
}

pub fn show(state: State, date: time.Date) -> Reply {
  slots = state.day(date).slots.sorted_by(slot => slot.with_travel().from)
  Reply {
    lines: slots.map(slot => slot_text(slot)),
    summary: "{clock.date_text(date)} has {slots.size.with_noun("activity", "activities")}.",
  }
}

fn slot_text(slot: Slot) -> Text {
  activity = slot.activity
  var parts: List<Text> = ["fixed", activity.helpers.with_noun("helper", "helpers")]
  if activity.skill is some(skill) { parts.push("needs {skill}") }
  if slot.with_travel() != slot.span {
    parts.push("travel {length_text(activity.travel_there)}/{length_text(activity.travel_back)}")
  }

  if activity.is_background { parts.push("background") }
  if activity.place is some(place) { parts.push("place {place}") }
  "{slot.span.text()} {activity.name}: {parts.join(", ")}"
}
