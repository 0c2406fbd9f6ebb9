// The saved data: its tables, the rules that every change has to keep, and the days and their
// plans. Each change runs on a draft, which is discarded if the change is refused.
part state/briefings, state/pay, state/roster, state/standing, state/team
part state/overwork, state/privacy  // These have only proofs.

import time
import server/saved_state
import server/store
import ./briefing { Briefing }
import ./clock
import ./codes { CodeHash }
import ./confirmed_day { ConfirmedDay }
import ./day { Day }
import ./funding { Budget, Funded }
import ./gaps { Overnight }
import ./nearby { Distance, Nearby }
import ./notes { Notes }
import ./options { Inputs }
import ./plan { Plan }
import ./refusal { because }
import ./shift { Allowance, Worker }
import ./team { Assistant, AssistantId, Hours }
import ./words { is_same_name, Name }

const max_assistants = 16
const max_days = 4_000
const max_special_hours = 100_000

// An assistant's hours on one date, in place of their usual ones.
data SpecialHours { hours: Hours }

pub type State {
  assistants: store.Table<AssistantId, Assistant> = store.Table(max_rows: max_assistants),
  assistants_added: Int = 0,
  special_hours: store.Table<(AssistantId, time.Date), SpecialHours> =
    store.Table(max_rows: max_special_hours),
  days: store.Table<time.Date, Day> = store.Table(max_rows: max_days),
  plans: store.Table<time.Date, Plan> = store.Table(max_rows: max_days),  // As they were confirmed.
  day_notes: store.Table<time.Date, Notes> = store.Table(max_rows: max_days),
  pub funded: Funded? = none,
}

pub State is store.Tables

pub State is saved_state.Stored {
  // This runs after every change, and nothing is saved if a rule is broken.
  fn rules(before: State, after: State, edit tx: saved_state.Tx) {
    is_whole = after.plans.all_changes(before.plans, (date, _, plan) => {
      confirmed = plan else return true
      confirmed.day.activities() == after.day(date).activities()
    })

    tx.guard_rule("a plan is only confirmed with exactly its day's activities", is_whole)

    is_within = after.plans.all_changes(before.plans, (date, earlier, plan) => {
      confirmed = plan else return true
      confirmed.shifts.all(shift => {
        if earlier is some(kept) and kept.shifts.has(shift) { return true }
        assistant = after.assistants.get(shift.assistant) else return true
        after.keeps_limit_of(assistant, date)
      })
    })

    tx.guard_rule("nobody is given a shift in a week that's over their weekly hours", is_within)

    is_kept = after.plans.all_changes(
      before.plans,
      (date, _, plan) => plan is not none or not after.days.has(date),
    )
    kept_plans = tx.keeps_rule("a confirmed plan only goes when its whole day is erased", is_kept)
    proved require kept_plans
  }
}

pub const database = saved_state.Database<State>.new()

pub fn State.new() -> State { State {} }

// ## Days

pub fn State.day(self, date: time.Date) -> Day { @days.get(date) else Day.empty() }

pub fn State.has_room_for(self, date: time.Date) -> Bool {
  claim result == (@days.row(date) is not none or @days.entries().size < 4_000)

  @days.has(date) or @days.size() < max_days
}

pub fn State.set_day(edit self, date: time.Date, day: Day) {
  if not @has_room_for(date) {
    fail because("There's only room for {max_days} days. Erase an old one first.")
  }

  @days.put(date, day)
}

// Gives even an empty day a row, so that the limit on days covers their plans and notes too.
fn State.keep_day(edit self, date: time.Date) {
  if not @days.has(date) { @set_day(date, Day.empty()) }
}

pub fn State.notes(self, date: time.Date) -> Notes { @day_notes.get(date) else Notes {} }

pub fn State.set_notes(edit self, date: time.Date, notes: Notes) {
  @keep_day(date)
  @day_notes.put(date, notes)
}

// A coming day may be planned afresh, so it keeps the hours that people can work on it.
pub fn State.erase_day(edit self, date: time.Date, now: Moment) {
  @days.remove(date)
  @plans.remove(date)
  @day_notes.remove(date)
  if date < clock.first_open_date(now) {
    for assistant in @team() { @special_hours.remove((assistant.id, date)) }
  }
}

// ## Confirmed plans

pub fn State.confirmed_plan(self, date: time.Date) -> Plan? { @plans.get(date) }

pub fn State.confirmed_dates(self, from: time.Date) -> List<time.Date> {
  claim every date: time.Date {
    result.has(date) == (@plans.row(date) is not none and date >= from)
  }

  claim every i in 1..result.size { result[i - 1] < result[i] }

  @plans.all().keys().filter(date => date >= from)
}

pub fn State.set_plan(edit self, date: time.Date, plan: Plan) {
  claim succeeds == (old self).has_room_for(date)
  claim if succeeds {
    @plans.row(date) == plan and @differs_only_in_plan(old self, date)
  }

  // It takes the place of any earlier plan in the week's hours.
  claim if succeeds {
    @spec_team_pay_in_week(date, none)
      == (old self).spec_team_pay_in_week(date, date) + @spec_team_pay_on(date)
  }

  claim if succeeds {
    every id: AssistantId {
      @spec_assistant_pay_in_week(id, date, none)
        == (old self).spec_assistant_pay_in_week(id, date, date) + @spec_assistant_pay_on(id, date)
    }
  }

  @keep_day(date)
  @plans.put(date, plan)
}

pub fn State.set_plans(edit self, plans: Map<time.Date, Plan>) {
  claim if succeeds { @has_saved(plans, old self) }

  for date, plan in plans { @set_plan(date, plan) }
}

// Whether those dates have exactly those plans, and every other has what it had in `earlier`.
pub spec fn State.has_saved(self, plans: Map<time.Date, Plan>, earlier: State) -> Bool {
  every date: time.Date {
    @plans.row(date) == if plans.has(date) { plans.get(date) } else { earlier.plans.row(date) }
  }
}

// Whether everything but that date's plan is as it was in `earlier`.
pub spec fn State.differs_only_in_plan(self, earlier: State, date: time.Date) -> Bool {
  identical(self, State { ..earlier, plans: @plans, days: @days })
    and @plans.differs_only_at(earlier.plans, date)
    and every each: time.Date { @day(each) == earlier.day(each) }
}
