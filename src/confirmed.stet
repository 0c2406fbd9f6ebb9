// Shows the plans that have been confirmed, as they stand now.
import time
import ./briefing_text
import ./clock { date_text, length_text }
import ./plan { Plan }
import ./plan_text
import ./refusal { because }
import ./reply { Reply }
import ./state { State }

pub fn show_plan(state: State, date: time.Date, now: Moment) -> Reply {
  claim succeeds == (state.current_plan(date, now) is not none)
  claim if succeeds and state.current_plan(date, now) is some(plan) {
    result.summary == plan_line(state, date, plan)
      and plan_text.lines(plan).is_prefix_of(result.lines)
  }

  claim if succeeds
      and state.current_plan(date, now) is some(plan)
      and for_changed_day(state, date, plan) is some(changed) {
    every line in plan_text.uncovered_lines(changed) { result.lines.has(line) }
  }

  (some(confirmed), some(current)) = (state.confirmed_plan(date), state.current_plan(date, now))
    else fail because("{date_text(date)} hasn't been confirmed.")
  var lines = plan_text.lines(current) + withdrawn_lines(confirmed, current)
  if for_changed_day(state, date, current) is some(changed) {
    lines.append(plan_text.uncovered_lines(changed).filter(line => not lines.has(line)))
  }

  Reply { lines, summary: plan_line(state, date, current) }
}

// The plan's shifts set against the day's activities, if those have changed since it was confirmed.
fn for_changed_day(state: State, date: time.Date, plan: Plan) -> Plan? {
  // **The day as it is now.** Whichever plan is judged has exactly its present activities.
  claim (result else plan).day.holds(state.day(date).activities())
  claim if result is some(changed) { changed == plan.for_day(state.day(date), state.crew(date)) }

  wanted = state.day(date)
  if plan.day.activities() == wanted.activities() { return none }
  plan.for_day(wanted, state.crew(date))
}

fn withdrawn_lines(confirmed: Plan, current: Plan) -> List<Text> {
  confirmed.shifts
    .filter(
      shift => not current.shifts.any(
        kept => (kept.assistant, kept.span) == (shift.assistant, shift.span)
      )
    )
    .map(
      shift => "WITHDRAWN shift {shift.span.text()} {shift.name}: still counted against the funding"
    )
}

pub fn show_week(state: State, date: time.Date, now: Moment) -> Reply {
  spec week = state.budget(date, except: none)
  claim result.summary == "{length_text(week.used)} paid in all. {week.text_after(0)}"
  claim result.lines.size == clock.week_of(date).size
  claim every i, each in clock.week_of(date) {
    if state.current_plan(each, now) is some(plan) {
      result.lines[i] == plan_line(state, each, plan)
    }
  }

  budget = state.budget(date, except: none)
  Reply {
    lines: clock.week_of(date).map(each => day_line(state, each, now)),
    summary: "{length_text(budget.used)} paid in all. {budget.text_after(0)}",
  }
}

pub fn show_briefing(state: State, date: time.Date, name: Str, now: Moment) -> Reply {
  assistant = state.assistant(name)
  briefing_text.reply(assistant.name, date, state.briefing(assistant.id, date, now))
}

// Returns a line for each coming day whose plan no longer works as it was confirmed.
pub fn warnings(state: State, now: Moment) -> List<Text> {
  var lines = List<Text>()
  state.each_coming_plan(now, (date, plan) => {
    if is_upset(state, date, plan) { lines.push(plan_line(state, date, plan)) }
  })

  lines
}

fn is_upset(state: State, date: time.Date, current: Plan) -> Bool {
  confirmed = state.confirmed_plan(date) else return false
  accepted_gaps = confirmed.long_gaps()
  current.shifts != confirmed.shifts
    or current.long_gaps().any(gap => not accepted_gaps.any(accepted => accepted.contains(gap)))
}

fn day_line(state: State, date: time.Date, now: Moment) -> Text {
  plan = state.current_plan(date, now) else return "{date_text(date)}: not confirmed."
  plan_line(state, date, plan)
}

fn plan_line(state: State, date: time.Date, plan: Plan) -> Text {
  claim result.starts_with(
    "{date_text(date)}: {plan_text.summary(plan, for_changed_day(state, date, plan))}"
  )

  changed = for_changed_day(state, date, plan)
  has_changed = changed is not none or is_upset(state, date, plan)
  warning = if has_changed { " CHANGED since: review and confirm it again." } else { "" }
  "{date_text(date)}: {plan_text.summary(plan, changed)}{warning}"
}
