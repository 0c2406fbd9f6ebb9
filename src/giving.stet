// Hands one confirmed shift to another assistant, with no review.
import time
import ./clock { date_text, time_text }
import ./confirmed
import ./plan { Plan }
import ./plan_text
import ./protocol { Handover }
import ./refusal { because }
import ./reply { Reply }
import ./review
import ./shift { Shift }
import ./state { State }
import ./words { is_same_name }

pub fn give(edit state: State, date: time.Date, handover: Handover, now: Moment) -> Reply {
  before = copy state
  (saved, current) = open_plan(before, date, now)
  index = find_shift(saved, current, handover) else fail because(
    "{handover.name} has no shift that starts at {time_text(handover.start)} on {date_text(date)}."
  )
  taker = before.assistant(handover.other)
  if taker.id == saved.shifts[index].assistant {
    fail because("That shift is {taker.name}'s already.")
  }

  worker = before.crew(date).first_where(each => each.id == taker.id)
    else panic("the crew is the whole team")
  changed = saved.handed_to(worker, index)
  state.set_plan(date, changed)

  line = plan_text.shift_line(changed.shifts[index])
  budget = state.budget(date, except: none)
  adds_hours = changed.paid_minutes() > saved.paid_minutes()
  if adds_hours and budget.is_exceeded_by(0) and not handover.is_anyway {
    typed = "give {handover.name} {time_text(handover.start)} to {handover.other}"
    fail because("{line}. {budget.text_after(0)} To accept that, type {typed} anyway.")
  }

  Reply {
    lines: [line]
      + review.news_lines(before, state, date, now)
      + [confirmed.day_line(state, date, now)],
    summary: "The shift is given. {budget.text_after(0)}",
  }
}

// Returns the day's plan as it's saved and as it stands, if its shifts may be given.
fn open_plan(state: State, date: time.Date, now: Moment) -> (Plan, Plan) {
  if date < clock.first_open_date(now) { fail because("{date_text(date)} is over.") }
  (some(saved), some(current)) = (state.confirmed_plan(date), state.current_plan(date, now))
    else fail because("{date_text(date)} hasn't been confirmed.")
  if saved.day.activities() != state.day(date).activities() {
    fail because(
      "The activities of {date_text(date)} have changed since it was confirmed. Review and confirm it again."
    )
  }

  (saved, current)
}

// A name and a start can fit two shifts, as when someone has joined under a leaver's name. The one
// that's withdrawn comes first, since nobody is working it.
fn find_shift(saved: Plan, current: Plan, handover: Handover) -> Size? {
  saved.shifts.find_where(shift => is_named(shift, handover) and not current.has_booking(shift))
    else saved.shifts.find_where(shift => is_named(shift, handover))
}

fn is_named(shift: Shift, handover: Handover) -> Bool {
  shift.span.from == handover.start and is_same_name(shift.name, handover.name)
}
