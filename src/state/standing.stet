// How the confirmed plans stand now. A confirmed day has three plans, of which only the first is
// saved:
//
// - The **confirmed** plan is as `confirm` or `give` left it. A week's hours count it.
// - The **standing** plan is that one without any work that's withdrawn, starting from the night
//   that the day before now hands on. It's what `plan` and the briefings show, and what a review of
//   another day allows for.
// - The **wanted** plan is the standing shifts set against the activities as they are now, with any
//   edits to this day or an earlier one that haven't been confirmed. It only shows what those leave
//   uncovered.
//
// The spec functions here define the last two, and roster.stet works them out.
part of state

pub fn State.standing_plan(self, date: time.Date, now: Moment) -> Plan? {
  claim (result is none) == (@plans.row(date) is none)

  // **Today's team.** A coming day only books people for what they can do now, and a day that's
  // over isn't rewritten.
  claim if result is some(plan) and @plans.row(date) is some(confirmed) {
    plan.day == confirmed.day
      and if date < clock.first_open_date(now) {
        plan.shifts == confirmed.shifts
      } else {
        crew = @crew(date)
        rested = confirmed
          .giving_way_to(crew, @standing_shifts(date, -1, now))
          .giving_way_to(crew, @standing_shifts(date, -2, now))
        plan.suits(crew) and plan.shifts == rested.with_crew(crew).shifts
      }
  }

  claim if result is some(plan) {
    plan == plan.with_overnight(@night_before(:standing, date, now))
  }

  var roster = Roster(self, now)
  roster.plan_after(roster.overnight_before(:standing, date), :standing, date)
}

pub fn State.wanted_plan(self, date: time.Date, now: Moment) -> Plan? {
  claim (result is none) == (@plans.row(date) is none)
  claim if result is some(plan) and @standing_work(date, now) is some(work) {
    plan == @as_wanted(work, date).with_overnight(@night_before(:wanted, date, now))
  }

  var roster = Roster(self, now)
  roster.plan_after(roster.overnight_before(:wanted, date), :wanted, date)
}

// All three plans, or none if the day hasn't been confirmed.
pub fn State.confirmed_day(self, date: time.Date, now: Moment) -> ConfirmedDay? {
  claim (result is none) == (@plans.row(date) is none)
  claim if result is some(day) {
    day.date == date
      and day.confirmed == @confirmed_plan(date)
      and day.standing == @standing_plan(date, now)
      and day.wanted == @wanted_plan(date, now)
      and day.has_old_pay() == @has_old_pay(date, now)
  }

  @day_with(date, try @standing_plan(date, now), try @wanted_plan(date, now), now)
}

fn State.day_with(
  self,
  date: time.Date,
  take standing: Plan,
  take wanted: Plan,
  now: Moment,
) -> ConfirmedDay {
  confirmed = @plans.get(date) else panic("a plan only stands if it was confirmed")
  pay_changes = @pay_changes(date, standing, now)
  ConfirmedDay { date, confirmed, standing, wanted, pay_changes }
}

// Visits each coming day that's confirmed. Passing each night on saves looking back for it.
pub fn State.each_coming_day(self, now: Moment, visit: fn(ConfirmedDay)) {
  var roster = Roster(self, now)
  var last: (time.Date, Overnight?, Overnight?)? = none
  for date in @confirmed_dates(from: clock.first_open_date(now)) {
    invariant if last is some((previous, standing_night, wanted_night)) {
      every next: time.Date {
        if next.plus_days(-1) == previous {
          standing_night == @night_before(:standing, next, now)
            and wanted_night == @night_before(:wanted, next, now)
        }
      }
    }

    (night, wanted_night) = match last {
      some((previous, standing, wanted)) if date.plus_days(-1) == previous => (standing, wanted)
      else => (roster.overnight_before(:standing, date), roster.overnight_before(:wanted, date))
    }

    (some(standing), some(wanted)) = (
      roster.plan_after(night, :standing, date),
      roster.plan_after(wanted_night, :wanted, date),
    ) else panic("a confirmed date has a plan")
    proof standing.forgets_the_night(night)
    proof wanted.forgets_the_night(wanted_night)
    last = (date, standing.overnight_after(), wanted.overnight_after())
    visit(@day_with(date, standing, wanted, now))
  }
}

// ## What a day's review starts from

pub fn State.inputs(self, date: time.Date, now: Moment) -> Inputs {
  claim result.day == @day(date) and result.crew == @crew(date)
  claim result.overnight == @night_before(:standing, date, now)
  claim result.others == @shifts_around(date, now)
  claim result.allowances == @allowances(date)

  var roster = Roster(self, now)
  overnight = roster.overnight_before(:standing, date)
  Inputs {
    day: @day(date),
    crew: @crew(date),
    overnight,
    others: @shifts_around(date, now),
    allowances: @allowances(date),
  }
}

// The shifts that stand on the days before and after.
pub fn State.shifts_around(self, date: time.Date, now: Moment) -> List<Nearby> {
  claim result
    == @standing_shifts(date, -2, now)
      + @standing_shifts(date, -1, now)
      + @standing_shifts(date, 1, now)
      + @standing_shifts(date, 2, now)

  var roster = Roster(self, now)
  roster.shifts(date, -2)
    + roster.shifts(date, -1)
    + roster.shifts(date, 1)
    + roster.shifts(date, 2)
}

// ## The definitions

// The standing plan's shifts and duties, for when the night before doesn't matter. It's the
// confirmed plan without what the team can no longer do, given the shifts that stand on the days
// before it. A day that's over keeps its shifts.
spec fn State.standing_work(self, date: time.Date, now: Moment) -> Plan? {
  decreases time.epoch_day(date) + 719_528  // The days since the calendar began.

  claim if result is some(plan) {
    @plans.row(date) is some(confirmed) and every kept in plan.shifts {
      any given in confirmed.shifts {
        given.assistant == kept.assistant and given.span == kept.span
      }
    }
  }

  plan = try @plans.row(date)
  if date < clock.first_open_date(now) { return plan }
  proof time.date_round_trip_from_day(time.epoch_day(date) - 1)
  proof time.date_round_trip_from_day(time.epoch_day(date) - 2)
  last = if date.plus_days(-1) is some(other) { @standing_work(other, now) } else { none }
  second_last = if date.plus_days(-2) is some(other) { @standing_work(other, now) } else { none }
  crew = @crew(date)
  plan
    .giving_way_to(crew, shifts_of(-1, last))
    .giving_way_to(crew, shifts_of(-2, second_last))
    .with_crew(crew)
}

// The shifts that stand on the day that's `days` after `date`.
pub spec fn State.standing_shifts(self, date: time.Date, days: Distance, now: Moment) -> [Nearby] {
  shifts_of(
    days,
    if date.plus_days(days) is some(other) { @standing_work(other, now) } else { none },
  )
}

fn shifts_of(days: Distance, plan: Plan?) -> List<Nearby> {
  claim never panics

  nearby.seen_from(days, (plan else return []).shifts)
}

// Which of a confirmed day's plans is meant.
pub type Version = standing | wanted

spec fn State.plan_for(self, version: Version, date: time.Date, now: Moment) -> Plan? {
  plan = try @standing_work(date, now)
  if version is :wanted { @as_wanted(plan, date) } else { plan }
}

fn State.as_wanted(self, plan: Plan, date: time.Date) -> Plan {
  // **The day as it is now.** The plan that's judged has exactly its present activities.
  claim result.day.holds(@day(date).activities())
  claim result == plan or result == plan.for_day(@day(date), @crew(date))

  wanted = @day(date)
  if plan.day.activities() == wanted.activities() {
    plan
  } else {
    plan.for_day(wanted, @crew(date))
  }
}

// **Night after night.** A day starts from what the day before hands on, as that day stands now.
// That only depends on the night before it if nothing in it ends a gap (`forgets_the_night`).
pub spec fn State.night_before(self, version: Version, date: time.Date, now: Moment) -> Overnight? {
  decreases time.epoch_day(date) + 719_528  // The days since the calendar began.

  previous = try date.plus_days(-1)
  proof time.date_round_trip_from_day(time.epoch_day(date) - 1)
  plan = try @plan_for(version, previous, now)
  if plan.day.ends_gaps() { return plan.with_overnight(none).overnight_after() }
  plan.with_overnight(@night_before(version, previous, now)).overnight_after()
}
