// Shows the plans that have been confirmed, as they stand now.
import time
import ./briefing_text
import ./clock { date_text, length_text }
import ./plan { Plan }
import ./plan_text
import ./refusal { because }
import ./reply { Reply }
import ./state { State }
import ./weekly_text

const changed_mark = " CHANGED since: review and confirm it again."

// **Old pay.** Whether it's a coming day on which a standing shift isn't paid what its assistant's
// present terms give. Such a day is always marked.
pub spec fn has_old_pay(state: State, date: time.Date, now: Moment) -> Bool {
  date >= clock.first_open_date(now)
    and state.current_plan(date, now) is some(current)
    and not current.is_paid_up_to_date(state.crew(date))
}

pub fn show_plan(state: State, date: time.Date, now: Moment) -> Reply {
  claim succeeds == (state.current_plan(date, now) is not none)
  claim if succeeds and has_old_pay(state, date, now) { result.summary.ends_with(changed_mark) }
  claim if succeeds
      and state.current_plan(date, now) is some(current)
      and state.wanted_plan(date, now) is some(wanted) {
    result.summary == plan_line(state, date, current, wanted)
      and plan_text.lines(current).is_prefix_of(result.lines)
      and every line in plan_text.uncovered_lines(wanted) { result.lines.has(line) }
  }

  (some(confirmed), some(current), some(wanted)) = (
    state.confirmed_plan(date),
    state.current_plan(date, now),
    state.wanted_plan(date, now),
  ) else fail because("{date_text(date)} hasn't been confirmed.")
  var lines = plan_text.lines(current) + withdrawn_lines(confirmed, current)
  lines.append(plan_text.uncovered_lines(wanted).filter(line => not lines.has(line)))
  Reply { lines, summary: plan_line(state, date, current, wanted) }
}

fn withdrawn_lines(confirmed: Plan, current: Plan) -> List<Text> {
  confirmed.shifts
    .filter(shift => not current.has_booking(shift))
    .map(
      shift => "WITHDRAWN shift {shift.span.text()} {shift.name}: still counted against the funding"
    )
}

pub fn show_week(state: State, date: time.Date, now: Moment) -> Reply {
  spec week = state.budget(date, except: none)
  claim result.summary == "{length_text(week.used)} paid in all. {week.text_after(0)}"
  claim result.lines.size == clock.week_of(date).size + weekly_text.lines(state, date, now).size
  claim every i, each in clock.week_of(date) {
    if state.current_plan(each, now) is some(current)
        and state.wanted_plan(each, now) is some(wanted) {
      result.lines[i] == plan_line(state, each, current, wanted)
    }
  }

  claim every i, each in clock.week_of(date) {
    if has_old_pay(state, each, now) { result.lines[i].ends_with(changed_mark) }
  }

  budget = state.budget(date, except: none)
  Reply {
    lines: clock.week_of(date).map(each => day_line(state, each, now))
      + weekly_text.lines(state, date, now),
    summary: "{length_text(budget.used)} paid in all. {budget.text_after(0)}",
  }
}

pub fn show_briefing(state: State, date: time.Date, name: Str, now: Moment) -> Reply {
  assistant = state.assistant(name)
  briefing_text.reply(assistant.name, date, state.briefing(assistant.id, date, now))
}

// Returns a line for each coming day whose plan no longer works as it was confirmed.
pub fn warnings(state: State, now: Moment) -> List<Text> {
  var lines = List<Text>()
  state.each_coming_plan(now, (date, current, wanted) => {
    if is_upset(state, date, current) or falls_short(current, wanted) {
      lines.push(plan_line(state, date, current, wanted))
    }
  })

  lines
}

// Returns a line for an edited day, and for the morning after, if its changes leave them uncovered.
pub fn edit_warnings(state: State, edited: time.Date, now: Moment) -> List<Text> {
  edited.through(edited.plus_days(1) else edited).filter_map(date => {
    (current, wanted) = (try state.current_plan(date, now), try state.wanted_plan(date, now))
    if falls_short(current, wanted) { plan_line(state, date, current, wanted) } else { none }
  })
}

// Whether changes that haven't been confirmed leave anything else uncovered.
fn falls_short(current: Plan, wanted: Plan) -> Bool {
  if wanted == current { return false }
  known = plan_text.uncovered_lines(current)
  plan_text.uncovered_lines(wanted).any(line => not known.has(line))
}

fn is_upset(state: State, date: time.Date, current: Plan) -> Bool {
  confirmed = state.confirmed_plan(date) else return false
  current.shifts != confirmed.shifts or current.has_gap_beyond(confirmed)
}

// Whether the day is marked CHANGED.
pub fn is_changed(state: State, date: time.Date, current: Plan, wanted: Plan) -> Bool {
  current.day.activities() != wanted.day.activities() or is_upset(state, date, current)
}

pub fn day_line(state: State, date: time.Date, now: Moment) -> Text {
  (some(current), some(wanted)) = (state.current_plan(date, now), state.wanted_plan(date, now))
    else return "{date_text(date)}: not confirmed."
  plan_line(state, date, current, wanted)
}

fn plan_line(state: State, date: time.Date, current: Plan, wanted: Plan) -> Text {
  claim result.starts_with("{date_text(date)}: {plan_text.summary(current, wanted)}")

  warning = if is_changed(state, date, current, wanted) {
    changed_mark
  } else if current.long_gaps() != wanted.long_gaps() {
    " An earlier day has CHANGED: confirm that again first."
  } else {
    ""
  }

  "{date_text(date)}: {plan_text.summary(current, wanted)}{warning}"
}
