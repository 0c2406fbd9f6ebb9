// Shows the plans that have been confirmed, as they stand now.
import time
import ./briefing_text
import ./clock { date_text, length_text }
import ./funding { Budget }
import ./plan { Plan }
import ./plan_text
import ./refusal { because }
import ./reply { Reply }
import ./state { State }
import ./weekly_text

const changed_mark = " CHANGED since: review and confirm it again."

// **Old pay.** Whether it's a coming day on which a standing shift isn't paid what its assistant's
// present terms give. Such a day is always marked.
pub spec fn has_old_pay(state: State, date: time.Date, now: Moment) -> Bool {
  date >= clock.first_open_date(now)
    and state.standing_plan(date, now) is some(standing)
    and not standing.is_paid_up_to_date(state.crew(date))
}

spec fn has_old_pay_in_week(state: State, date: time.Date, now: Moment) -> Bool {
  any each in clock.week_of(date) { has_old_pay(state, each, now) }
}

pub fn show_plan(state: State, date: time.Date, now: Moment) -> Reply {
  claim succeeds == (state.standing_plan(date, now) is not none)
  claim if succeeds and has_old_pay(state, date, now) { result.summary.ends_with(changed_mark) }
  claim if succeeds
      and state.standing_plan(date, now) is some(standing)
      and state.wanted_plan(date, now) is some(wanted) {
    result.summary == plan_line(state, date, standing, wanted, now)
      and plan_text.lines(standing).is_prefix_of(result.lines)
      and every line in plan_text.uncovered_lines(wanted) { result.lines.has(line) }
  }

  (some(confirmed), some(standing), some(wanted)) = (
    state.confirmed_plan(date),
    state.standing_plan(date, now),
    state.wanted_plan(date, now),
  ) else fail because("{date_text(date)} hasn't been confirmed.")
  var lines = plan_text.lines(standing) + withdrawn_lines(confirmed, standing)
  lines.append(plan_text.uncovered_lines(wanted).filter(line => not lines.has(line)))
  Reply { lines, summary: plan_line(state, date, standing, wanted, now) }
}

fn withdrawn_lines(confirmed: Plan, standing: Plan) -> List<Text> {
  confirmed.shifts
    .filter(shift => not standing.has_booking(shift))
    .map(
      shift => "WITHDRAWN shift {shift.span.text()} {shift.name}: still counted against the funding"
    )
}

pub fn show_week(state: State, date: time.Date, now: Moment) -> Reply {
  spec week = state.budget(date, except: none)
  claim result.summary == "{length_text(week.used)} paid in all. {week.text_after(0)}"
  claim result.lines.size
    == clock.week_of(date).size
      + weekly_text.lines(state, date, now).size
      + if has_old_pay_in_week(state, date, now) { 1 } else { 0 }
  claim every i, each in clock.week_of(date) {
    if state.standing_plan(each, now) is some(standing)
        and state.wanted_plan(each, now) is some(wanted) {
      result.lines[i] == plan_line(state, each, standing, wanted, now)
    }
  }

  claim every i, each in clock.week_of(date) {
    if has_old_pay(state, each, now) { result.lines[i].ends_with(changed_mark) }
  }

  budget = state.budget(date, except: none)
  Reply {
    lines: clock.week_of(date).map(each => day_line(state, each, now))
      + weekly_text.lines(state, date, now)
      + present_terms_lines(state, date, budget, now),
    summary: "{length_text(budget.used)} paid in all. {budget.text_after(0)}",
  }
}

// Returns a line with what the week would come to, if any of its pay is out of date.
fn present_terms_lines(state: State, date: time.Date, budget: Budget, now: Moment) -> List<Text> {
  claim result.size == if has_old_pay_in_week(state, date, now) { 1 } else { 0 }

  var changes = List<Int>()
  week = clock.week_of(date)
  for i, each in week {
    invariant changes.is_empty() == every done in week[..i] { not has_old_pay(state, done, now) }

    standing = state.standing_plan(each, now) else continue
    changes += pay_changes(state, each, standing, now)
  }

  if changes.is_empty() { return [] }
  extra = changes.sum()
  funding = if budget.funded is none { "" } else { " {budget.text_after(extra)}" }
  ["On present terms, the week comes to {length_text(budget.used + extra)}.{funding}"]
}

pub fn show_briefing(state: State, date: time.Date, name: Str, now: Moment) -> Reply {
  assistant = state.assistant(name)
  briefing_text.reply(assistant.name, date, state.briefing(assistant.id, date, now))
}

pub fn is_upset(state: State, date: time.Date, standing: Plan, now: Moment) -> Bool {
  confirmed = state.confirmed_plan(date) else return false
  standing.shifts != confirmed.shifts
    or standing.has_gap_beyond(confirmed)
    or not pay_changes(state, date, standing, now).is_empty()
}

// A day that's over was paid on the terms of its time.
fn pay_changes(state: State, date: time.Date, standing: Plan, now: Moment) -> List<Int> {
  if date < clock.first_open_date(now) { [] } else { standing.pay_changes(state.crew(date)) }
}

// Whether the day is marked CHANGED.
pub fn is_changed(
  state: State,
  date: time.Date,
  standing: Plan,
  wanted: Plan,
  now: Moment,
) -> Bool {
  standing.day.activities() != wanted.day.activities() or is_upset(state, date, standing, now)
}

pub fn day_line(state: State, date: time.Date, now: Moment) -> Text {
  claim if has_old_pay(state, date, now) { result.ends_with(changed_mark) }

  (some(standing), some(wanted)) = (state.standing_plan(date, now), state.wanted_plan(date, now))
    else return "{date_text(date)}: not confirmed."
  plan_line(state, date, standing, wanted, now)
}

pub fn plan_line(state: State, date: time.Date, standing: Plan, wanted: Plan, now: Moment) -> Text {
  claim result.starts_with("{date_text(date)}: {plan_text.summary(standing, wanted)}")

  warning = if is_changed(state, date, standing, wanted, now) {
    changed_mark
  } else if standing.long_gaps() != wanted.long_gaps() {
    " An earlier day has CHANGED: confirm that again first."
  } else {
    ""
  }

  "{date_text(date)}: {plan_text.summary(standing, wanted)}{warning}"
}
