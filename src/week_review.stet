// Review mode for a whole week. Each option is described by saving it in a draft of the state, so
// that it says just what `week` would say afterwards.
import cores
import time
import server/saved_state
import ./clock { date_text, dates_text }
import ./confirmed_text
import ./funding { Budget }
import ./options
import ./plan { Plan }
import ./plan_text
import ./refusal { because }
import ./reply { Reply }
import ./review_text
import ./state { State }
import ./telling
import ./week { margin, PlannedDay, Week }
import ./week_options { WeekOption }
import ./weekly_text

pub type WeekReview { date: time.Date, week: Week, offers: List<Offer> }

data Offer { option: WeekOption, outcome: Outcome }

// The whole week, as it would stand.
data Outcome { shifts: Int, budget: Budget, uncovered: List<time.Date> }

// Whether it has the week's paid hours and its funding, and names just the days that lack cover.
spec fn Outcome.describes(self, state: State, date: time.Date, now: Moment) -> Bool {
  @budget.funded == state.funded
    and @budget.used == state.spec_team_pay_in_week(date, except: none)
    and every each in clock.week_of(date) {
      @uncovered.has(each) == spec_is_uncovered(state, each, now)
    }
}

// Whether it's a coming day that `week` shows as UNCOVERED.
spec fn spec_is_uncovered(state: State, date: time.Date, now: Moment) -> Bool {
  date >= clock.first_open_date(now)
    and state.standing_plan(date, now) is some(standing)
    and state.wanted_plan(date, now) is some(wanted)
    and not (standing.is_covered() and wanted.is_covered())
}

// This can take a few seconds. The searches run on another thread, so that other connections
// aren't held up.
pub fn WeekReview.new(state: State, date: time.Date, now: Moment) -> WeekReview {
  claim never uses saved_state.Database.change

  week = week_to_plan(state, date, now) else fail because(
    "No coming day of this week needs planning. Each one is confirmed, or has no activities."
  )
  start = day_by_day(state, week.dates(), now)
  found = cores.compute(() => week_options.options_for(week, start)) else fail refusal.busy()
  offers = found.map(option => {
    var draft = copy state

    // allow(lost-edit): it's a dry run.
    draft.set_plans(option.plans)
    Offer { option, outcome: outcome(state, draft, date, now) }
  })

  WeekReview { date, week, offers }
}

fn week_to_plan(state: State, date: time.Date, now: Moment) -> Week? {
  dates = clock.week_of(date).filter(each => needs_planning(state, each, now))
  first = try dates.first()
  kept = List.filled_by(7 + 2 * margin, i => {
    other = try date.monday().plus_days(i - margin)
    if dates.has(other) { none } else { state.standing_plan(other, now)?.with_overnight(none) }
  })

  Week {
    planned: dates.map(each => PlannedDay {
      date: each,
      day: state.day(each),
      crew: state.crew(each),
    }),
    kept,
    overnight: state.inputs(first, now).overnight,
  }
}

fn needs_planning(state: State, date: time.Date, now: Moment) -> Bool {
  claim if state.has_old_pay(date, now) { result }

  if date < clock.first_open_date(now) { return false }
  day = state.confirmed_day(date, now) else return not state.day(date).slots.is_empty()
  day.is_changed()
}

// What confirming each day's option 1 in date order would give.
fn day_by_day(state: State, dates: [time.Date], now: Moment) -> Map<time.Date, Plan> {
  var draft = copy state, plans = Map<time.Date, Plan>()
  for date in dates {
    inputs = draft.inputs(date, now)
    first = cores.compute(() => options.first_plan(inputs)) else fail refusal.busy()

    // allow(lost-edit): it's a dry run.
    draft.set_plan(date, first)
    plans[date] = first
  }

  plans
}

fn outcome(before: State, after: State, date: time.Date, now: Moment) -> Outcome {
  claim result.describes(after, date, now)

  dates = clock.week_of(date)
  following = List.filled_by(margin, i => date.monday().plus_days(7 + i)).filter_map(each => each)
  Outcome {
    shifts: dates.sum(each => after.confirmed_plan(each)?.shifts.size else 0),
    budget: after.budget(date, except: none),
    uncovered: dates.filter(each => is_uncovered(after, each, now))
      + following.filter(each => is_left_alone(before, after, each, now)),
  }
}

fn is_uncovered(state: State, date: time.Date, now: Moment) -> Bool {
  claim result == spec_is_uncovered(state, date, now)

  if date < clock.first_open_date(now) { return false }
  day = state.confirmed_day(date, now) else return false
  day.standing.lacks_cover() or day.wanted.lacks_cover()
}

// Whether a confirmed day would have a new stretch in which the employer is alone for too long.
fn is_left_alone(before: State, after: State, date: time.Date, now: Moment) -> Bool {
  (some(earlier), some(later)) =
    (before.standing_plan(date, now), after.standing_plan(date, now)) else return false
  later.has_gap_beyond(earlier)
}

pub fn WeekReview.compare(self) -> Reply {
  review_text.comparison(@week.dates(), List.filled_by(@offers.size, i => @offers[i].line(i + 1)))
}

pub fn WeekReview.show(self, state: State, number: Int, now: Moment) -> Reply {
  claim never uses saved_state.Database.change

  var draft = copy state

  // allow(lost-edit): it's a dry run.
  offer = @save(edit draft, number, now)
  var lines = List<Text>()
  for date, _ in offer.option.plans {
    shown = confirmed_text.show_plan(draft, date, now)
    lines += [shown.summary] + shown.lines
  }

  Reply { lines: lines + weekly_text.lines(draft, @date, now), summary: offer.line(number) }
}

// It's one change, so all of the planned days are saved, or none.
pub fn WeekReview.confirm(
  self,
  edit state: State,
  number: Int,
  is_anyway: Bool,
  now: Moment,
) -> Reply {
  // **What was reviewed.** Every planned day gets that option's plan, and no other day's changes.
  claim if succeeds {
    @offers.get(number - 1) is some(offer) and state.has_saved(offer.option.plans, old state)
  }

  // **Weekly hours, and the rules for a day.** Even with "anyway", each of those plans stands
  // whole.
  claim if succeeds {
    @offers.get(number - 1) is some(offer) and every date, chosen in offer.option.plans {
      state.spec_keeps_limits_on(date) and state.standing_plan(date, now) == chosen
    }
  }

  // **Only on purpose.** Without "anyway", its coming days are all covered, within the funding.
  claim if succeeds and not is_anyway {
    every date in clock.week_of(@date) { not spec_is_uncovered(state, date, now) }
  }

  claim if succeeds and not is_anyway and state.funded is some(funded) {
    state.spec_team_pay_in_week(@date, except: none) <= funded
  }

  // **Other days.** Every shift that stood on any other coming day still stands.
  claim if succeeds {
    @offers.get(number - 1) is some(offer) and every date: time.Date {
      offer.option.plans.has(date) or state.keeps_shifts_of(old state, date, now)
    }
  }

  before = copy state
  offer = @save(edit state, number, now)
  line = offer.line(number)
  is_sound = offer.outcome.uncovered.is_empty() and not offer.outcome.budget.is_exceeded_by(0)
  if not (is_sound or is_anyway) { fail refusal.needs_anyway(line, "confirm {number}") }

  if state.first_withdrawal(before, offer.option.plans, now) is some(date) {
    fail review_text.pushed_out(date)
  }

  dates = @week.dates()
  Reply {
    lines: [line]
      + telling.briefing_lines_by_date(before, state, dates, now)
      + open_nights(state, dates, now),
    summary: "Confirmed {dates_text(dates)}.",
  }
}

// Returns the line for each day that hands a gap on to one with no plan, which says when it's due.
fn open_nights(state: State, dates: [time.Date], now: Moment) -> List<Text> {
  dates.filter_map(date => {
    is_open = state.confirmed_plan(try date.plus_days(1)) is none
      and state.confirmed_plan(date)?.overnight_after() is not none
    if is_open { confirmed_text.day_line(state, date, now) } else { none }
  })
}

// Saves an option's plans in a draft of the state, and refuses unless it comes out as it was
// reviewed.
fn WeekReview.save(self, edit state: State, number: Int, now: Moment) -> Offer {
  claim if succeeds {
    @offers.get(number - 1) == result
      and state.has_saved(result.option.plans, old state)
      and result.outcome.describes(state, @date, now)
      and every date, chosen in result.option.plans {
        state.spec_keeps_limits_on(date) and state.standing_plan(date, now) == chosen
      }
  }

  week = week_to_plan(state, @date, now) else fail out_of_date()
  if not week.is_same_inside(@week) { fail out_of_date() }
  offer = @offers[review_text.position(number, @offers.size)]
  plans = week.filled(offer.option.plans)
  if not week.planned.all(planned => week.allows(plans, planned)) { fail out_of_date() }

  before = copy state
  state.set_plans(offer.option.plans)
  is_as_reviewed = outcome(before, state, @date, now) == offer.outcome
    and offer.option.plans.all(
      (date, chosen) => state.standing_plan(date, now) == chosen and state.keeps_limits_on(date)
    )
  if not is_as_reviewed { fail out_of_date() }
  offer
}

fn out_of_date() -> refusal.Refusal { review_text.out_of_date("review week") }

fn Offer.line(self, number: Int) -> Text {
  Outcome { shifts, budget, uncovered } = @outcome
  cover = plan_text.cover_text(uncovered.map(date => date_text(date)))
  summary = "{plan_text.paid_shifts_text(shifts, budget.used)} {cover}"
  var moves = List<Text>()
  for date, chosen in @option.plans {
    moves += plan_text.moves(chosen).map(move => "{move} on {date_text(date)}")
  }

  review_text.option_line(number, @option.aim, summary, moves, budget.text_after(0))
}
