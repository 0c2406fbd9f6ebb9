// Each assistant's paid hours in a week, in words for the employer.
import time
import ./clock { length_text }
import ./funding { Funded }
import ./plan
import ./state { State }
import ./team { Assistant, AssistantId }
import ./words { Name }

data Payee { id: AssistantId, name: Name, limit: Funded? = none }

// Returns a line for each assistant, and then for each leaver who has hours in that week.
pub fn lines(state: State, date: time.Date, now: Moment) -> List<Text> {
  week = clock.week_of(date)
  var payees = state.team().map(assistant => Payee {
    id: assistant.id,
    name: assistant.name,
    limit: assistant.terms.weekly,
  })

  for confirmed in week.filter_map(each => state.confirmed_plan(each)) {
    for shift in confirmed.shifts {
      if not payees.any(payee => payee.id == shift.assistant) {
        payees.push(Payee { id: shift.assistant, name: shift.name })
      }
    }
  }

  standing = week.filter_map(each => state.standing_plan(each, now))
  payees.map(payee => {
    paid = state.assistant_pay_in_week(payee.id, date)
    withdrawn = paid - standing.sum(each => plan.assistant_pay(payee.id, each.shifts))
    "{payee.name}: {hours_text(paid, payee.limit, withdrawn)}"
  })
}

// Returns a line for each week that has a coming day, and is over the assistant's limit.
pub fn weeks_over(state: State, assistant: Assistant, now: Moment) -> List<Text> {
  limit = assistant.terms.weekly else return []
  var mondays =
    state.confirmed_dates(from: clock.first_open_date(now).monday()).map(date => date.monday())
  mondays.dedup()
  mondays.filter_map(monday => {
    paid = state.assistant_pay_in_week(assistant.id, monday)
    if paid <= limit { return none }
    "In the week of {monday}, {assistant.name} has {hours_text(paid, limit)}"
  })
}

fn hours_text(paid: Int, limit: Funded?, withdrawn: Int = 0) -> Text {
  including = if withdrawn > 0 { ", including {length_text(withdrawn)} WITHDRAWN" } else { "" }
  most = limit else return "{length_text(paid)} paid{including}."
  over = if paid > most { " OVER by {length_text(paid - most)}." } else { "" }
  "{length_text(paid)} paid of {length_text(most)}{including}.{over}"
}

expect hours_text(360, none) == "6h paid."
expect hours_text(180, 180) == "3h paid of 3h."
expect hours_text(42 * 60, 40 * 60, 180) == "42h paid of 40h, including 3h WITHDRAWN. OVER by 2h."
