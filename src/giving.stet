// Hands one confirmed shift to another assistant, with no review.
import time
import ./clock { date_text, length_text, Span, time_text }
import ./confirmed_text
import ./day { Day }
import ./nearby { Nearby }
import ./plan { Plan }
import ./plan_text
import ./protocol { Handover }
import ./refusal { because }
import ./reply { Reply }
import ./shift { Shift, Worker }
import ./state { State }
import ./telling
import ./words { is_same_name }

pub fn give(edit state: State, date: time.Date, handover: Handover, now: Moment) -> Reply {
  spec earlier = old state

  // **Only that shift.** It goes to OTHER, and nothing else that's saved changes.
  claim if succeeds {
    earlier.confirmed_plan(date) is some(confirmed) and any index in 0..confirmed.shifts.size {
      has_given(earlier, state, date, handover, index, now)
    }
  }

  claim if succeeds { state.differs_only_in_plan(earlier, date) }

  // **Only a coming day,** whose activities are the ones that were confirmed.
  claim if succeeds {
    date >= clock.first_open_date(now)
      and earlier.confirmed_plan(date) is some(confirmed)
      and confirmed.day.holds(earlier.day(date).activities())
  }

  // **Other days.** Every shift that stood on any other coming day still stands.
  claim if succeeds {
    every other: time.Date { other == date or state.keeps_shifts_of(earlier, other, now) }
  }

  // **Weekly hours.** Even with "anyway", OTHER's week is then within theirs.
  claim if succeeds
      and earlier.find_assistant(handover.other) is some(taker)
      and taker.terms.weekly is some(limit) {
    state.spec_assistant_pay_in_week(taker.id, date, none) <= limit
  }

  // **Only on purpose.** Without "anyway", the week is within its funding, or the day costs no
  // more.
  claim if succeeds and not handover.is_anyway and state.funded is some(funded) {
    state.spec_team_pay_in_week(date, except: none) <= funded
      or state.spec_team_pay_on(date) <= earlier.spec_team_pay_on(date)
  }

  before = copy state
  (confirmed, stood) = open_plan(before, date, now)
  index = find_shift(confirmed, stood, handover) else fail because(
    "{handover.name} has no shift that starts at {time_text(handover.start)} on {date_text(date)}."
  )
  taken = confirmed.shifts[index]
  taker = before.assistant(handover.other)
  if taker.id == taken.assistant { fail because("That shift is {taker.name}'s already.") }

  worker = before.worker(taker, date)
  changed = confirmed.handed_to(worker, index)
  given = changed.shifts[index]
  check_ability(worker, given, confirmed.day, date)
  check_breaks(worker, given, stood, before.shifts_around(date, now), date)
  state.set_plan(date, changed)
  check_weekly_hours(worker, state.assistant_pay_in_week(worker.id, date))

  stands = state.standing_plan(date, now) else panic("the plan has been saved")
  if not stands.shifts.has(given) { panic("a shift that can be worked stands") }

  // Without this shift, its assistant may be free for a withdrawn one, which can push out another.
  others = stood.shifts.filter(shift => not shift.is_same_booking(taken))
  if not others.all(shift => stands.shifts.has(shift)) { fail pushed_out(taken, date) }
  if state.first_withdrawal(before, Map.of_pairs([(date, changed)]), now) is some(later) {
    fail pushed_out(taken, later)
  }

  line = plan_text.shift_line(given)
  budget = state.budget(date, except: none)
  adds_hours = changed.paid_minutes() > confirmed.paid_minutes()
  if adds_hours and budget.is_exceeded_by(0) and not handover.is_anyway {
    typed = "give {handover.name} {time_text(handover.start)} to {handover.other}"
    fail refusal.needs_anyway("{line}. {budget.text_after(0)}", typed)
  }

  prove has_given(earlier, state, date, handover, index, now)
  Reply {
    lines: [line]
      + telling.briefing_lines_for_give(before, state, date, now)
      + [confirmed_text.day_line(state, date, now)],
    summary: "The shift is given. {budget.text_after(0)}",
  }
}

// Whether the shift at `index` is the one that was named, and is now OTHER's. It has to stand
// whole, and so does every other shift that stood on that day.
spec fn has_given(
  before: State,
  after: State,
  date: time.Date,
  handover: Handover,
  index: Int,
  now: Moment,
) -> Bool {
  before.confirmed_plan(date) is some(confirmed)
    and confirmed.shifts.get(index) is some(taken)
    and taken.span.from == handover.start
    and is_same_name(taken.name, handover.name)
    and before.find_assistant(handover.other) is some(taker)
    and taker.id != taken.assistant
    and after.confirmed_plan(date) is some(changed)
    and changed.differs_only_in_shift(confirmed, index)
    and changed.shifts.get(index) is some(given)
    and (given.span, given.duties) == (taken.span, taken.duties)
    and (given.assistant, given.name) == (taker.id, taker.name)
    and (given.minimum, given.travel) == (taker.terms.minimum, taker.terms.travel)
    and before.standing_plan(date, now) is some(stood)
    and after.standing_plan(date, now) is some(stands)
    and stands.shifts.has(given)
    and every shift in stood.shifts {
      stands.shifts.has(shift) or (shift.assistant, shift.span) == (taken.assistant, taken.span)
    }
}

// Returns the day's plan as it was confirmed and as it stands, if its shifts may be given.
fn open_plan(state: State, date: time.Date, now: Moment) -> (Plan, Plan) {
  if date < clock.first_open_date(now) { fail because("{date_text(date)} is over.") }
  (some(confirmed), some(standing)) = (state.confirmed_plan(date), state.standing_plan(date, now))
    else fail because("{date_text(date)} hasn't been confirmed.")
  if confirmed.day.activities() != state.day(date).activities() {
    fail because(
      "The activities of {date_text(date)} have changed since it was confirmed. Review and confirm it again."
    )
  }

  (confirmed, standing)
}

// A name and a start can fit two shifts, as when someone has joined under a leaver's name. The one
// that's withdrawn comes first, since nobody is working it.
fn find_shift(confirmed: Plan, standing: Plan, handover: Handover) -> Size? {
  shifts = confirmed.shifts
  shifts.find_where(shift => is_named(shift, handover) and not standing.has_booking(shift))
    else shifts.find_where(shift => is_named(shift, handover))
}

fn is_named(shift: Shift, handover: Handover) -> Bool {
  shift.span.from == handover.start and is_same_name(shift.name, handover.name)
}

fn check_ability(worker: Worker, given: Shift, day: Day, date: time.Date) {
  (name, times) = (worker.name, given.span.text())
  if not worker.is_available(given.span) {
    fail because("{name} isn't available for all of {times} on {date_text(date)}.")
  }

  if given.span.size() > worker.terms.longest {
    fail because("{times} is longer than {longest_text(worker)}.")
  }

  for duty in given.duties {
    activity = day.slots[duty.slot].activity
    if activity.skill is some(skill) and not worker.can_help_with(activity) {
      fail because("{activity.name} needs the skill {skill}, which {name} doesn't have.")
    }
  }
}

// Only the shifts that stand are in the way, as in a review.
fn check_breaks(worker: Worker, given: Shift, standing: Plan, around: [Nearby], date: time.Date) {
  for own in standing.shifts.filter(shift => shift.assistant == worker.id) {
    if own.span.overlaps(given.span) {
      fail because("{works_text(worker, own.span, date)}, and can't be in two shifts at once.")
    }

    if max(given.span.from - own.span.to, own.span.from - given.span.to) < worker.break_length() {
      fail no_break(worker, own.span, date)
    }
  }

  clash = around.first_where(other => not nearby.can_add(worker, given.span, [other])) else return
  other_date = date.plus_days(clash.days) else panic("a shift is on a date")
  if clash.rest_from(given.span) > 0 { fail no_break(worker, clash.span, other_date) }
  fail because(
    "{works_text(worker, clash.span, other_date)}, and the two together are longer than {longest_text(worker)}."
  )
}

fn check_weekly_hours(worker: Worker, paid: Int) {
  if worker.terms.weekly is some(limit) and paid > limit {
    fail because(
      "That would take {worker.name} to {length_text(paid)} that week, which is over their weekly {length_text(limit)}."
    )
  }
}

fn pushed_out(taken: Shift, date: time.Date) -> refusal.Refusal {
  because(
    "That would bring back a withdrawn shift of {taken.name}'s in place of one on {date_text(date)}. First give the WITHDRAWN shift away, or review and confirm its day."
  )
}

fn no_break(worker: Worker, own: Span, date: time.Date) -> refusal.Refusal {
  rest = length_text(worker.break_length())
  because("{works_text(worker, own, date)}, and needs a break of {rest} between shifts.")
}

fn works_text(worker: Worker, own: Span, date: time.Date) -> Text {
  "{worker.name} works {own.text()} on {date_text(date)}"
}

fn longest_text(worker: Worker) -> Text {
  "{worker.name}'s longest shift, {length_text(worker.terms.longest)}"
}
