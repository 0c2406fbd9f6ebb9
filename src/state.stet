// The saved data. Each change runs on a draft, which is discarded if the change is refused.
part state/briefings, state/pay, state/privacy, state/roster, state/team

import time
import server/saved_state
import server/store
import ./briefing { Briefing }
import ./clock
import ./codes { CodeHash }
import ./day { Day }
import ./funding { Budget, Funded }
import ./gaps { Overnight }
import ./nearby { Distance, Nearby }
import ./notes { Notes }
import ./options { Inputs }
import ./plan { Plan }
import ./refusal { because }
import ./shift { Allowance, Worker }
import ./team { Assistant, AssistantId, Hours }
import ./words { is_same_name, Name }

const max_assistants = 16
const max_days = 4_000
const max_special_hours = 100_000

// An assistant's hours on one date, in place of their usual ones.
data SpecialHours { hours: Hours }

pub type State {
  assistants: store.Table<AssistantId, Assistant> = store.Table(max_rows: max_assistants),
  assistants_added: Int = 0,
  special_hours: store.Table<(AssistantId, time.Date), SpecialHours> =
    store.Table(max_rows: max_special_hours),
  days: store.Table<time.Date, Day> = store.Table(max_rows: max_days),
  plans: store.Table<time.Date, Plan> = store.Table(max_rows: max_days),  // As they were confirmed.
  day_notes: store.Table<time.Date, Notes> = store.Table(max_rows: max_days),
  pub funded: Funded? = none,
}

pub State is store.Tables

pub State is saved_state.Stored {
  // This runs after every change, and nothing is saved if a rule is broken.
  fn rules(before: State, after: State, edit tx: saved_state.Tx) {
    is_whole = after.plans.all_changes(before.plans, (date, _, plan) => {
      confirmed = plan else return true
      confirmed.day.activities() == after.day(date).activities()
    })

    tx.guard_rule("a plan is only confirmed with exactly its day's activities", is_whole)

    is_within = after.plans.all_changes(before.plans, (date, earlier, plan) => {
      confirmed = plan else return true
      confirmed.shifts.all(shift => {
        (earlier is some(kept) and kept.shifts.has(shift))
          or after.keeps_limit_of(shift.assistant, date)
      })
    })

    tx.guard_rule("nobody is given a shift in a week that's over their weekly hours", is_within)

    is_kept = after.plans.all_changes(
      before.plans,
      (date, _, plan) => plan is not none or not after.days.has(date),
    )
    kept_plans = tx.keeps_rule("a confirmed plan only goes when its whole day is erased", is_kept)
    proved require kept_plans
  }
}

pub const database = saved_state.Database<State>.new()

pub fn State.new() -> State { State {} }

// ## Days

pub fn State.day(self, date: time.Date) -> Day { @days.get(date) else Day.empty() }

pub fn State.has_room_for(self, date: time.Date) -> Bool {
  claim result == (@days.row(date) is not none or @days.entries().size < 4_000)

  @days.has(date) or @days.size() < max_days
}

pub fn State.set_day(edit self, date: time.Date, day: Day) {
  if not @has_room_for(date) {
    fail because("There's only room for {max_days} days. Erase an old one first.")
  }

  @days.put(date, day)
}

// Gives even an empty day a row, so that the limit on days covers their plans and notes too.
fn State.keep_day(edit self, date: time.Date) {
  if not @days.has(date) { @set_day(date, Day.empty()) }
}

pub fn State.notes(self, date: time.Date) -> Notes { @day_notes.get(date) else Notes {} }

pub fn State.set_notes(edit self, date: time.Date, notes: Notes) {
  @keep_day(date)
  @day_notes.put(date, notes)
}

// A coming day may be planned afresh, so it keeps the hours that people can work on it.
pub fn State.erase_day(edit self, date: time.Date, now: Moment) {
  @days.remove(date)
  @plans.remove(date)
  @day_notes.remove(date)
  if date < clock.first_open_date(now) {
    for assistant in @team() { @special_hours.remove((assistant.id, date)) }
  }
}

pub fn State.inputs(self, date: time.Date, now: Moment) -> Inputs {
  claim result.day == @day(date) and result.crew == @crew(date)
  claim result.overnight == @night_before(:confirmed, date, now)
  claim result.others == @shifts_around(date, now)
  claim result.allowances == @allowances(date)

  var roster = Roster(self, now)
  overnight = roster.overnight_before(:confirmed, date)
  Inputs {
    day: @day(date),
    crew: @crew(date),
    overnight,
    others: @shifts_around(date, now),
    allowances: @allowances(date),
  }
}

// The shifts that stand on the days before and after.
pub fn State.shifts_around(self, date: time.Date, now: Moment) -> List<Nearby> {
  claim result
    == @standing_shifts(date, -2, now)
      + @standing_shifts(date, -1, now)
      + @standing_shifts(date, 1, now)
      + @standing_shifts(date, 2, now)

  var roster = Roster(self, now)
  roster.shifts(date, -2)
    + roster.shifts(date, -1)
    + roster.shifts(date, 1)
    + roster.shifts(date, 2)
}

// ## Confirmed plans

pub fn State.confirmed_plan(self, date: time.Date) -> Plan? { @plans.get(date) }

// The confirmed plan, given the team and the day before as they are now.
pub fn State.current_plan(self, date: time.Date, now: Moment) -> Plan? {
  claim (result is none) == (@plans.row(date) is none)

  // **Today's team.** A coming day only books people for what they can do now, and a day that's
  // over isn't rewritten.
  claim if result is some(plan) and @plans.row(date) is some(confirmed) {
    plan.day == confirmed.day
      and if date < clock.first_open_date(now) {
        plan.shifts == confirmed.shifts
      } else {
        crew = @crew(date)
        rested = confirmed
          .giving_way_to(crew, @standing_shifts(date, -1, now))
          .giving_way_to(crew, @standing_shifts(date, -2, now))
        plan.suits(crew) and plan.shifts == rested.with_crew(crew).shifts
      }
  }

  claim if result is some(plan) {
    plan == plan.with_overnight(@night_before(:confirmed, date, now))
  }

  var roster = Roster(self, now)
  roster.plan_after(roster.overnight_before(:confirmed, date), :confirmed, date)
}

// **Across 04:00.** No coming day books someone too soon after their shift on any earlier day, or
// for too long along with it, however the two came to be saved.
pub proof fn State.nobody_is_overworked(self, earlier: time.Date, date: time.Date, now: Moment) {
  require earlier < date, date >= clock.first_open_date(now)

  claim if @current_plan(earlier, now) is some(first) and @current_plan(date, now) is some(second) {
    days = time.epoch_day(date) - time.epoch_day(earlier)
    every own in second.shifts {
      @crew(date).first_where(each => each.id == own.assistant) is some(worker)
        and every other in first.shifts {
          if other.assistant == worker.id {
            shift.may_follow(worker.terms, other.span, days, own.span)
          }
        }
    }
  }

  apart = time.epoch_day(date) - time.epoch_day(earlier)
  time.epoch_day_round_trip(earlier)
  time.epoch_day_is_monotonic(earlier, date)
  prove apart >= 1
  if apart <= 2 {
    prove date.plus_days(-apart) == earlier
    @is_rested(date, -apart, now)
  }
}

// The same, for the two days that are near enough to matter.
proof fn State.is_rested(self, date: time.Date, days: Distance, now: Moment) {
  require days < 0, date >= clock.first_open_date(now)

  claim if @staffed_plan(date, now) is some(plan)
      and date.plus_days(days) is some(other)
      and @staffed_plan(other, now) is some(earlier) {
    every own in plan.shifts {
      @crew(date).first_where(each => each.id == own.assistant) is some(worker)
        and every other_shift in earlier.shifts {
          if other_shift.assistant == worker.id {
            shift.may_follow(worker.terms, other_shift.span, -days, own.span)
          }
        }
    }
  }

  crew = @crew(date)
  others = @standing_shifts(date, days, now)
  if @plans.row(date) is some(confirmed) {
    first = confirmed.giving_way_to(crew, @standing_shifts(date, -1, now))
    second = first.giving_way_to(crew, @standing_shifts(date, -2, now))
    prove second.is_clear_of(crew, others)
    second.stays_clear(crew, others)
  }

  prove if date.plus_days(days) is some(other) and @staffed_plan(other, now) is some(earlier) {
    every given in earlier.shifts {
      others.has(Nearby { assistant: given.assistant, days, span: given.span })
    }
  }
}

// The same shifts, set against this day and those before it as they're wanted now.
pub fn State.wanted_plan(self, date: time.Date, now: Moment) -> Plan? {
  claim (result is none) == (@plans.row(date) is none)
  claim if result is some(plan) and @staffed_plan(date, now) is some(staffed) {
    plan == @as_wanted(staffed, date).with_overnight(@night_before(:wanted, date, now))
  }

  var roster = Roster(self, now)
  roster.plan_after(roster.overnight_before(:wanted, date), :wanted, date)
}

// A day's activities as they were confirmed, or with any changes since.
pub type Version = confirmed | wanted

spec fn State.plan_for(self, version: Version, date: time.Date, now: Moment) -> Plan? {
  plan = try @staffed_plan(date, now)
  if version is :wanted { @as_wanted(plan, date) } else { plan }
}

fn State.as_wanted(self, plan: Plan, date: time.Date) -> Plan {
  // **The day as it is now.** The plan that's judged has exactly its present activities.
  claim result.day.holds(@day(date).activities())
  claim result == plan or result == plan.for_day(@day(date), @crew(date))

  wanted = @day(date)
  if plan.day.activities() == wanted.activities() {
    plan
  } else {
    plan.for_day(wanted, @crew(date))
  }
}

// The confirmed plan, without what the team can no longer do, given the shifts that stand on the
// days before it. A day that's over keeps its shifts.
spec fn State.staffed_plan(self, date: time.Date, now: Moment) -> Plan? {
  decreases time.epoch_day(date) + 719_528  // The days since the calendar began.

  claim if result is some(plan) {
    @plans.row(date) is some(confirmed) and every kept in plan.shifts {
      any given in confirmed.shifts {
        given.assistant == kept.assistant and given.span == kept.span
      }
    }
  }

  plan = try @plans.row(date)
  if date < clock.first_open_date(now) { return plan }
  proof time.date_round_trip_from_day(time.epoch_day(date) - 1)
  proof time.date_round_trip_from_day(time.epoch_day(date) - 2)
  last = if date.plus_days(-1) is some(other) { @staffed_plan(other, now) } else { none }
  second_last = if date.plus_days(-2) is some(other) { @staffed_plan(other, now) } else { none }
  crew = @crew(date)
  plan
    .giving_way_to(crew, shifts_of(-1, last))
    .giving_way_to(crew, shifts_of(-2, second_last))
    .with_crew(crew)
}

// The shifts that stand on the day that's `days` after `date`.
pub spec fn State.standing_shifts(self, date: time.Date, days: Distance, now: Moment) -> [Nearby] {
  shifts_of(
    days,
    if date.plus_days(days) is some(other) { @staffed_plan(other, now) } else { none },
  )
}

fn shifts_of(days: Distance, plan: Plan?) -> List<Nearby> {
  claim never panics

  nearby.seen_from(days, (plan else return []).shifts)
}

// **Night after night.** A day starts from what the day before hands on, as that day stands now.
// That only depends on the night before it if nothing in it ends a gap (`forgets_the_night`).
pub spec fn State.night_before(self, version: Version, date: time.Date, now: Moment) -> Overnight? {
  decreases time.epoch_day(date) + 719_528  // The days since the calendar began.

  previous = try date.plus_days(-1)
  proof time.date_round_trip_from_day(time.epoch_day(date) - 1)
  plan = try @plan_for(version, previous, now)
  if plan.day.ends_gaps() { return plan.with_overnight(none).overnight_after() }
  plan.with_overnight(@night_before(version, previous, now)).overnight_after()
}

// Visits the current and the wanted plan of each coming day. Passing each night on saves looking
// back for it.
pub fn State.each_coming_plan(self, now: Moment, visit: fn(time.Date, Plan, Plan)) {
  var roster = Roster(self, now)
  var last: (time.Date, Overnight?, Overnight?)? = none
  for date in @confirmed_dates(from: clock.first_open_date(now)) {
    invariant if last is some((previous, confirmed, wanted)) {
      every next: time.Date {
        if next.plus_days(-1) == previous {
          confirmed == @night_before(:confirmed, next, now)
            and wanted == @night_before(:wanted, next, now)
        }
      }
    }

    (night, wanted_night) = match last {
      some((previous, confirmed, wanted)) if date.plus_days(-1) == previous => (confirmed, wanted)
      else => (roster.overnight_before(:confirmed, date), roster.overnight_before(:wanted, date))
    }

    (some(current), some(wanted)) = (
      roster.plan_after(night, :confirmed, date),
      roster.plan_after(wanted_night, :wanted, date),
    ) else panic("a confirmed date has a plan")
    visit(date, current, wanted)
    proof current.forgets_the_night(night)
    proof wanted.forgets_the_night(wanted_night)
    last = (date, current.overnight_after(), wanted.overnight_after())
  }
}

pub fn State.confirmed_dates(self, from: time.Date) -> List<time.Date> {
  claim every date: time.Date {
    result.has(date) == (@plans.row(date) is not none and date >= from)
  }

  claim every i in 1..result.size { result[i - 1] < result[i] }

  @plans.all().keys().filter(date => date >= from)
}

pub fn State.set_plan(edit self, date: time.Date, plan: Plan) {
  claim succeeds == (old self).has_room_for(date)
  claim if succeeds {
    @plans.row(date) == plan and @differs_only_in_plan(old self, date)
  }

  // It takes the place of any earlier plan in the week's hours.
  claim if succeeds {
    @paid_in_week(date, none) == (old self).paid_in_week(date, date) + @paid_on(date)
  }

  claim if succeeds {
    every id: AssistantId {
      @pay_in_week(id, date, none) == (old self).pay_in_week(id, date, date) + @pay_on(id, date)
    }
  }

  @keep_day(date)
  @plans.put(date, plan)
}

pub fn State.set_plans(edit self, plans: Map<time.Date, Plan>) {
  claim if succeeds { @has_saved(plans, old self) }

  for date, plan in plans { @set_plan(date, plan) }
}

// Whether those dates have exactly those plans, and every other has what it had in `earlier`.
pub spec fn State.has_saved(self, plans: Map<time.Date, Plan>, earlier: State) -> Bool {
  every date: time.Date {
    @plans.row(date) == if plans.has(date) { plans.get(date) } else { earlier.plans.row(date) }
  }
}

// Whether everything but that date's plan is as it was in `earlier`.
pub spec fn State.differs_only_in_plan(self, earlier: State, date: time.Date) -> Bool {
  identical(self, State { ..earlier, plans: @plans, days: @days })
    and @plans.differs_only_at(earlier.plans, date)
    and every each: time.Date { @day(each) == earlier.day(each) }
}
