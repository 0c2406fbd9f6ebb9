// Proves that nobody is overworked from one day into the next.
part of state

// **Across 04:00.** No coming day books someone too soon after their shift on any earlier day, or
// for too long along with it, however the two came to be saved.
pub proof fn State.nobody_is_overworked(self, earlier: time.Date, date: time.Date, now: Moment) {
  require earlier < date, date >= clock.first_open_date(now)

  claim if @standing_plan(earlier, now) is some(first)
      and @standing_plan(date, now) is some(second) {
    days = time.epoch_day(date) - time.epoch_day(earlier)
    every own in second.shifts {
      @crew(date).first_where(each => each.id == own.assistant) is some(worker)
        and every other in first.shifts {
          if other.assistant == worker.id {
            shift.may_follow(worker.terms, other.span, days, own.span)
          }
        }
    }
  }

  apart = time.epoch_day(date) - time.epoch_day(earlier)
  time.epoch_day_round_trip(earlier)
  time.epoch_day_is_monotonic(earlier, date)
  prove apart >= 1
  if apart <= 2 {
    prove date.plus_days(-apart) == earlier
    @is_rested(date, -apart, now)
  }
}

// The same, for the two days that are near enough to matter.
proof fn State.is_rested(self, date: time.Date, days: Distance, now: Moment) {
  require days < 0, date >= clock.first_open_date(now)

  claim if @standing_work(date, now) is some(plan)
      and date.plus_days(days) is some(other)
      and @standing_work(other, now) is some(earlier) {
    every own in plan.shifts {
      @crew(date).first_where(each => each.id == own.assistant) is some(worker)
        and every other_shift in earlier.shifts {
          if other_shift.assistant == worker.id {
            shift.may_follow(worker.terms, other_shift.span, -days, own.span)
          }
        }
    }
  }

  crew = @crew(date)
  others = @standing_shifts(date, days, now)
  if @plans.row(date) is some(confirmed) {
    first = confirmed.giving_way_to(crew, @standing_shifts(date, -1, now))
    second = first.giving_way_to(crew, @standing_shifts(date, -2, now))
    prove second.is_clear_of(crew, others)
    second.stays_clear(crew, others)
  }

  prove if date.plus_days(days) is some(other) and @standing_work(other, now) is some(earlier) {
    every given in earlier.shifts {
      others.has(Nearby { assistant: given.assistant, days, span: given.span })
    }
  }
}
