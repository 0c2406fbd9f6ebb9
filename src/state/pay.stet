// A week's paid hours: the whole team's against the funding, and each assistant's against their
// weekly limit. Both count every confirmed shift, even one that's withdrawn.
//
// A function whose name begins with `spec_` never runs. It states the rule afresh for the claims,
// and the code beside it is proved to agree, so neither may be written in terms of the other.
part of state

// ## The whole team

// Counts the confirmed plans of the week that `date` is in.
pub fn State.budget(self, date: time.Date, except: time.Date?) -> Budget {
  claim result.funded == @funded and result.used == @spec_team_pay_in_week(date, except)

  used = clock.week_of(date).sum(each => if each == except { 0 } else { @team_pay_on(each) })
  Budget { funded: @funded, used }
}

fn State.team_pay_on(self, date: time.Date) -> Int {
  claim result == @spec_team_pay_on(date)

  @plans.get(date)?.paid_minutes() else 0
}

// **A week's hours.** Each of its days counts once, with every shift that was confirmed for it.
pub spec fn State.spec_team_pay_in_week(self, date: time.Date, except: time.Date?) -> Int {
  clock.week_of(date).sum(each => if each == except { 0 } else { @spec_team_pay_on(each) })
}

pub spec fn State.spec_team_pay_on(self, date: time.Date) -> Int {
  plan = @plans.row(date) else return 0
  plan.shifts.sum(shift => max(shift.span.to - shift.span.from, shift.minimum) + 2 * shift.travel)
}

// ## One assistant

// Counts one assistant's confirmed shifts in the week that `date` is in.
pub fn State.assistant_pay_in_week(
  self,
  id: AssistantId,
  date: time.Date,
  except: time.Date? = none,
) -> Int {
  claim result == @spec_assistant_pay_in_week(id, date, except)

  clock.week_of(date).sum(each => if each == except { 0 } else { @assistant_pay_on(id, each) })
}

fn State.assistant_pay_on(self, id: AssistantId, date: time.Date) -> Int {
  claim result == @spec_assistant_pay_on(id, date)

  @plans.read(date, confirmed => plan.assistant_pay(id, confirmed.shifts)) else 0
}

// **Someone's week.** It's counted as the funding is.
pub spec fn State.spec_assistant_pay_in_week(
  self,
  id: AssistantId,
  date: time.Date,
  except: time.Date?,
) -> Int {
  clock.week_of(date).sum(each => if each == except { 0 } else { @spec_assistant_pay_on(id, each) })
}

pub spec fn State.spec_assistant_pay_on(self, id: AssistantId, date: time.Date) -> Int {
  confirmed = @plans.row(date) else return 0
  plan.spec_assistant_pay(id, confirmed.shifts)
}

// ## Weekly limits

// What the week's other days leave for each assistant who has a weekly limit.
pub fn State.allowances(self, date: time.Date) -> List<Allowance> {
  claim every assistant in @team() {
    if assistant.terms.weekly is some(limit) {
      any left in result {
        left.assistant == assistant.id
          and left.minutes == limit - @spec_assistant_pay_in_week(assistant.id, date, date)
      }
    }
  }

  @team().filter_map(assistant => Allowance {
    assistant: assistant.id,
    minutes: (try assistant.terms.weekly)
      - @assistant_pay_in_week(assistant.id, date, except: date),
  })
}

// **Weekly hours.** Whether everyone who has a shift on that date is within their limit that week.
pub spec fn State.spec_keeps_limits_on(self, date: time.Date) -> Bool {
  confirmed = @plans.row(date) else return true
  every assistant in @team() {
    if assistant.terms.weekly is some(limit) and confirmed.books(assistant.id) {
      @spec_assistant_pay_in_week(assistant.id, date, none) <= limit
    }
  }
}

pub fn State.keeps_limits_on(self, date: time.Date) -> Bool {
  claim result == @spec_keeps_limits_on(date)

  confirmed = @plans.get(date) else return true
  @team().all(assistant => not confirmed.books(assistant.id) or @keeps_limit_of(assistant, date))
}

// Whether the week that `date` is in keeps within that assistant's limit, if they have one.
fn State.keeps_limit_of(self, assistant: Assistant, date: time.Date) -> Bool {
  limit = assistant.terms.weekly else return true
  @assistant_pay_in_week(assistant.id, date) <= limit
}

// ## Pay that's out of date

// For each shift of the day's standing plan whose pay is out of date, how many minutes more the
// present terms give. A day that's over was paid on the terms of its time.
pub fn State.pay_changes(self, date: time.Date, standing: Plan, now: Moment) -> List<Int> {
  if date < clock.first_open_date(now) { [] } else { standing.pay_changes(@crew(date)) }
}

// **Old pay.** Whether it's a coming day on which a standing shift isn't paid what its assistant's
// present terms give. Such a day is always marked.
pub spec fn State.has_old_pay(self, date: time.Date, now: Moment) -> Bool {
  date >= clock.first_open_date(now)
    and @standing_plan(date, now) is some(standing)
    and not standing.is_paid_up_to_date(@crew(date))
}
