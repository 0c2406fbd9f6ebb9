// The commands about assistants.
import time
import ./clock { length_text }
import ./codes
import ./protocol { TeamCommand, Term }
import ./reply { Reply }
import ./state { State }
import ./team { Assistant, Hours, Terms }
import ./weekly_text

pub fn run(edit state: State, command: TeamCommand, now: Moment) -> Reply {
  match command {
    :set_terms(name, terms) => {
      var assistant = state.find_assistant(name) else state.add_assistant(name)
      for term in terms { apply(edit assistant.terms, term) }
      state.update_assistant(assistant)
      sets_limit = terms.any(term => term is :weekly(_))
      lines = if sets_limit { weekly_text.weeks_over(state, assistant, now) } else { [] }
      Reply { lines, summary: "{terms_text(assistant)}. {usual_hours_text(assistant)}." }
    }
    :set_usual_hours(name, weekdays, hours) => {
      var assistant = state.assistant(name)
      for weekday in weekdays { assistant.usual_hours[weekday] = hours }
      state.update_assistant(assistant)
      Reply { summary: "{assistant.name}: {usual_hours_text(assistant)}." }
    }
    :set_special_hours(name, date, hours) => {
      assistant = state.assistant(name)
      state.set_special_hours(assistant.id, date, hours)
      Reply { summary: "{assistant.name}: {dated_hours_text(state, assistant, date)}." }
    }
    :remove(name) => {
      assistant = state.assistant(name)
      state.remove_assistant(assistant.id)
      Reply { summary: "{assistant.name} has left the team." }
    }
  }
}

pub fn apply(edit terms: Terms, term: Term) {
  match term {
    :skills(skills) => terms.skills = skills
    :minimum(length) => terms.minimum = length
    :travel(length) => terms.travel = length
    :longest(length) => terms.longest = length
    :weekly(minutes) => terms.weekly = minutes
  }
}

pub fn invite(edit state: State, name: Str, code: Str) -> Reply {
  assistant = state.assistant(name)
  state.update_assistant(Assistant { ..assistant, code: codes.hash(code) })
  Reply { summary: "This won't be shown again. {assistant.name} signs in with: login {code}" }
}

// Lists the assistants with their hours on a date, or else with their usual hours.
pub fn list(state: State, on: time.Date?) -> Reply {
  lines = state.team().map(assistant => {
    hours = match on {
      some(date) => dated_hours_text(state, assistant, date)
      none => usual_hours_text(assistant)
    }

    "{terms_text(assistant)}. {hours}."
  })

  Reply { lines, summary: "{lines.size.with_noun("assistant", "assistants")}." }
}

fn terms_text(assistant: Assistant) -> Text {
  terms = assistant.terms
  skills = if terms.skills.is_empty() { "none" } else { terms.skills.join(",") }
  weekly = if terms.weekly is some(limit) { ", weekly {length_text(limit)}" } else { "" }
  "{assistant.name}: skills {skills}, minimum {length_text(terms.minimum)}, "
    + "travel {length_text(terms.travel)}, longest {length_text(terms.longest)}{weekly}"
}

fn hours_text(hours: Hours) -> Text { hours.map(span => span.text()).join(" ") }

fn dated_hours_text(state: State, assistant: Assistant, date: time.Date) -> Text {
  hours = state.hours_on(assistant, date)
  if hours.is_empty() { "Not available on {date}" } else { "Available {date} {hours_text(hours)}" }
}

// Weekdays in a row that have the same hours are written as a range.
fn usual_hours_text(assistant: Assistant) -> Text {
  var parts = List<Text>(), first = 0
  for weekday, hours in assistant.usual_hours {
    if assistant.usual_hours.get(weekday + 1) == hours { continue }
    days = if first == weekday {
      "{team.weekday_names[weekday]}"
    } else {
      "{team.weekday_names[first]}-{team.weekday_names[weekday]}"
    }

    if not hours.is_empty() { parts.push("{days} {hours_text(hours)}") }
    first = weekday + 1
  }

  if parts.is_empty() {
    "No usual hours: set them with available"
  } else {
    "Available {parts.join(", ")}"
  }
}
