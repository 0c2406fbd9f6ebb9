// Shows the plans that have been confirmed.
import time
import ./briefing_text
import ./clock { date_text, length_text }
import ./plan_text
import ./refusal { because }
import ./reply { Reply }
import ./state { State }

pub fn show_plan(state: State, date: time.Date) -> Reply {
  plan = state.plan(date) else fail because("{date_text(date)} hasn't been confirmed.")
  Reply { lines: plan_text.lines(plan), summary: plan_line(state, date) }
}

pub fn show_week(state: State, date: time.Date) -> Reply {
  budget = state.budget(date, except: none)
  Reply {
    lines: clock.week_of(date).map(each => plan_line(state, each)),
    summary: "{length_text(budget.used)} paid in all. {budget.text_after(0)}",
  }
}

pub fn show_briefing(state: State, date: time.Date, name: Str) -> Reply {
  assistant = state.assistant(name)
  briefing_text.reply(assistant.name, date, state.briefing(assistant.id, date))
}

fn plan_line(state: State, date: time.Date) -> Text {
  plan = state.plan(date) else return "{date_text(date)}: not confirmed."
  is_current = plan.day.activities() == state.day(date).activities()
  warning = if is_current { "" } else { " CHANGED since: review and confirm it again." }
  "{date_text(date)}: {plan_text.summary(plan)}{warning}"
}
