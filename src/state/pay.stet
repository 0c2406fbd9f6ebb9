// A week's paid hours: the whole team's against the funding, and each assistant's against their
// weekly limit.
part of state

// ## The whole team

// Counts the confirmed plans of the week that `date` is in.
pub fn State.budget(self, date: time.Date, except: time.Date?) -> Budget {
  claim result.funded == @funded and result.used == @paid_in_week(date, except)

  used = clock.week_of(date).sum(each => if each == except { 0 } else { @paid_minutes(each) })
  Budget { funded: @funded, used }
}

fn State.paid_minutes(self, date: time.Date) -> Int {
  claim result == @paid_on(date)

  @plans.get(date)?.paid_minutes() else 0
}

// **A week's hours.** Each of its days counts once, with every shift that was confirmed for it.
pub spec fn State.paid_in_week(self, date: time.Date, except: time.Date?) -> Int {
  clock.week_of(date).sum(each => if each == except { 0 } else { @paid_on(each) })
}

pub spec fn State.paid_on(self, date: time.Date) -> Int {
  plan = @plans.row(date) else return 0
  plan.shifts.sum(shift => max(shift.span.to - shift.span.from, shift.minimum) + 2 * shift.travel)
}

// ## One assistant

// Counts one assistant's confirmed shifts in the week that `date` is in.
pub fn State.paid_to(self, id: AssistantId, date: time.Date, except: time.Date? = none) -> Int {
  claim result == @pay_in_week(id, date, except)

  clock.week_of(date).sum(each => if each == except { 0 } else { @paid_to_on(id, each) })
}

fn State.paid_to_on(self, id: AssistantId, date: time.Date) -> Int {
  claim result == @pay_on(id, date)

  @plans.read(date, confirmed => plan.paid_to(id, confirmed.shifts)) else 0
}

// **Someone's week.** It's counted as the funding is, so a withdrawn shift counts too.
pub spec fn State.pay_in_week(self, id: AssistantId, date: time.Date, except: time.Date?) -> Int {
  clock.week_of(date).sum(each => if each == except { 0 } else { @pay_on(id, each) })
}

pub spec fn State.pay_on(self, id: AssistantId, date: time.Date) -> Int {
  confirmed = @plans.row(date) else return 0
  plan.pay_of(id, confirmed.shifts)
}

// ## Weekly limits

// What the week's other days leave for each assistant who has a weekly limit.
pub fn State.allowances(self, date: time.Date) -> List<Allowance> {
  claim every assistant in @team() {
    if assistant.terms.weekly is some(limit) {
      any left in result {
        left.assistant == assistant.id
          and left.minutes == limit - @pay_in_week(assistant.id, date, date)
      }
    }
  }

  @team().filter_map(assistant => Allowance {
    assistant: assistant.id,
    minutes: (try assistant.terms.weekly) - @paid_to(assistant.id, date, except: date),
  })
}

// **Weekly hours.** Whether everyone who has a shift on that date is within their limit that week.
pub spec fn State.is_within_limits(self, date: time.Date) -> Bool {
  confirmed = @plans.row(date) else return true
  every assistant in @team() {
    if assistant.terms.weekly is some(limit) and confirmed.books(assistant.id) {
      @pay_in_week(assistant.id, date, none) <= limit
    }
  }
}

pub fn State.keeps_limits_on(self, date: time.Date) -> Bool {
  claim result == @is_within_limits(date)

  confirmed = @plans.get(date) else return true
  @team().all(assistant => {
    limit = assistant.terms.weekly else return true
    not confirmed.books(assistant.id) or @paid_to(assistant.id, date) <= limit
  })
}

fn State.keeps_limit_of(self, id: AssistantId, date: time.Date) -> Bool {
  limit = @assistants.get(id)?.terms.weekly else return true
  @paid_to(id, date) <= limit
}
