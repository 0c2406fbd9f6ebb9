// Shows the plans that have been confirmed, as they stand now.
import time
import ./briefing_text
import ./clock { date_text, length_text }
import ./confirmed_day { ConfirmedDay }
import ./funding { Budget }
import ./plan_text
import ./refusal { because }
import ./reply { Reply }
import ./state { State }
import ./weekly_text

const changed_mark = " CHANGED since: review and confirm it again."

pub fn show_plan(state: State, date: time.Date, now: Moment) -> Reply {
  claim succeeds == (state.standing_plan(date, now) is not none)
  claim if succeeds and state.has_old_pay(date, now) { result.summary.ends_with(changed_mark) }
  claim if succeeds and state.confirmed_day(date, now) is some(day) {
    result.summary == plan_line(day)
      and plan_text.lines(day.standing).is_prefix_of(result.lines)
      and every line in plan_text.uncovered_lines(day.wanted) { result.lines.has(line) }
  }

  day = state.confirmed_day(date, now) else fail because("{date_text(date)} hasn't been confirmed.")
  var lines = plan_text.lines(day.standing) + withdrawn_lines(day)
  lines.append(plan_text.uncovered_lines(day.wanted).filter(line => not lines.has(line)))
  Reply { lines, summary: plan_line(day) }
}

fn withdrawn_lines(day: ConfirmedDay) -> List<Text> {
  day.confirmed.shifts
    .filter(shift => not day.standing.has_booking(shift))
    .map(
      shift => "WITHDRAWN shift {shift.span.text()} {shift.name}: still counted against the funding"
    )
}

pub fn show_week(state: State, date: time.Date, now: Moment) -> Reply {
  spec week = state.budget(date, except: none)
  claim result.summary == "{length_text(week.used)} paid in all. {week.text_after(0)}"
  claim result.lines.size
    == clock.week_of(date).size
      + weekly_text.lines(state, date, now).size
      + if has_old_pay_in_week(state, date, now) { 1 } else { 0 }
  claim every i, each in clock.week_of(date) {
    if state.confirmed_day(each, now) is some(day) { result.lines[i] == plan_line(day) }
  }

  claim every i, each in clock.week_of(date) {
    if state.has_old_pay(each, now) { result.lines[i].ends_with(changed_mark) }
  }

  budget = state.budget(date, except: none)
  Reply {
    lines: clock.week_of(date).map(each => day_line(state, each, now))
      + weekly_text.lines(state, date, now)
      + present_terms_lines(state, date, budget, now),
    summary: "{length_text(budget.used)} paid in all. {budget.text_after(0)}",
  }
}

spec fn has_old_pay_in_week(state: State, date: time.Date, now: Moment) -> Bool {
  any each in clock.week_of(date) { state.has_old_pay(each, now) }
}

// Returns a line with what the week would come to, if any of its pay is out of date.
fn present_terms_lines(state: State, date: time.Date, budget: Budget, now: Moment) -> List<Text> {
  claim result.size == if has_old_pay_in_week(state, date, now) { 1 } else { 0 }

  var changes = List<Int>()
  week = clock.week_of(date)
  for i, each in week {
    invariant changes.is_empty() == every done in week[..i] { not state.has_old_pay(done, now) }

    standing = state.standing_plan(each, now) else continue
    changes += state.pay_changes(each, standing, now)
  }

  if changes.is_empty() { return [] }
  extra = changes.sum()
  funding = if budget.funded is none { "" } else { " {budget.text_after(extra)}" }
  ["On present terms, the week comes to {length_text(budget.used + extra)}.{funding}"]
}

pub fn show_briefing(state: State, date: time.Date, name: Str, now: Moment) -> Reply {
  assistant = state.assistant(name)
  briefing_text.reply(assistant.name, date, state.briefing(assistant.id, date, now))
}

// The day's line in `week`, whether or not it's confirmed.
pub fn day_line(state: State, date: time.Date, now: Moment) -> Text {
  claim if state.has_old_pay(date, now) { result.ends_with(changed_mark) }

  plan_line(state.confirmed_day(date, now) else return "{date_text(date)}: not confirmed.")
}

pub fn plan_line(day: ConfirmedDay) -> Text {
  claim result.starts_with("{date_text(day.date)}: {plan_text.summary(day.standing, day.wanted)}")

  mark = if day.is_changed() {
    changed_mark
  } else if day.standing.long_gaps() != day.wanted.long_gaps() {
    " An earlier day has CHANGED: confirm that again first."
  } else {
    ""
  }

  "{date_text(day.date)}: {plan_text.summary(day.standing, day.wanted)}{mark}"
}
