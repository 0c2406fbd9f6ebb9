// Searches for better plans for a week. It takes a few days' plans away, makes them again in
// another order or with some people's hours spared, and keeps the result if the week is no worse.
import random
import ./moving
import ./options { Inputs }
import ./plan { Plan, Shortfall }
import ./staffing { Goal }
import ./week { PlannedDay, Plans, Week }

const quick_width = 12
const careful_width = 100
const tries_per_day = 80  // It gives up once that many in a row have found nothing better.
const first_effort = 4_000_000  // For option 1. It's about a second's work.
const later_effort = 1_000_000  // For each option that starts from that one.
const effort_per_slot = 30  // For judging a plan, in the units that the search for shifts counts.

// The percentages that it may add to the pay of someone whose hours are limited.
const premiums = [0, 0, 0, 5, 5, 50, 200, 1_000]

// How good a week is. Lower is better, and each field only breaks the ties in those before it.
pub data Rank {
  shortfall: Shortfall = Shortfall {},
  cost: Int = 0,  // Paid minutes, and any charge for each shift.
  days: Int = 0,  // The days that lack anything.
  shifts: Int = 0,
  worked: Int = 0,  // Minutes on shift.
}

pub Rank is Ordered

// Cover comes before paid hours.
pub fn Rank.cover_and_cost(self) -> (Shortfall, Int) { (@shortfall, @cost) }

pub fn rank(week: Week, plans: [Plan?], shift_charge: Int = 0) -> Rank {
  var total = Rank {}
  for each in week.with_nights(plans).filter_map(found => found) {
    shortfall = each.shortfall()
    total.shortfall = total.shortfall.plus(shortfall)
    if shortfall.minutes > 0 { total.days += 1 }
    total.cost += each.paid_minutes() + shift_charge * each.shifts.size
    total.shifts += each.shifts.size
    total.worked += each.shifts.sum(shift => Int(shift.span.size()))
  }

  total
}

// Each of these three is never worse in its own way than `start`, and the same week always gives
// the same answer.
pub fn cheapest(week: Week, start: Plans) -> Plans {
  var search = Search { week }
  search.improved(search.mended(start), first_effort).plans
}

pub fn with_fewer_shifts(week: Week, start: Plans) -> Plans {
  var search = Search { week, shift_charge: options.shift_charge }
  search.improved(start, later_effort).plans
}

pub fn with_moves(week: Week, start: Plans) -> Plans {
  movable = week.planned.count(planned => planned.has_movable())
  if movable == 0 { return start }

  var search = Search { week }
  var draft = search.judged(start)
  for i, planned in week.planned {
    if not planned.has_movable() { continue }
    (search.week.planned[i], draft) = search.moved(draft, planned, moving.full_effort / movable)
  }

  // The moves may have freed hours for other days, and then some may no longer be needed.
  draft = search.improved(draft.plans, later_effort)
  for planned in week.planned.filter(each => each.is_moved_in(draft.plans)) {
    trial = search.tried(draft, planned, careful_width)
    if trial.rank.cover_and_cost() <= draft.rank.cover_and_cost() { draft = trial }
  }

  draft.plans
}

// A day is planned again with its activities at the times that it has in `week`.
type Search { week: Week, shift_charge: Int = 0, rng: random.Rng = random.new(1), effort: Int = 0 }

data Draft { plans: Plans, rank: Rank }

// How to hold limited hours back for the other days that are being made again. Each of the crew has
// a premium.
data Sparing { premiums: List<Int>, method: Method, days_left: Int }

// Whatever the last two leave over is spent once all of those days have a plan.
type Method = first_come | equal_shares | tasks_first

fn Search.improved(edit self, take start: Plans, max_effort: Int) -> Draft {
  days = copy @week.planned
  @effort = 0
  var current = @polished(@judged(start), days, quick_width), best = copy current, tries = 0
  while tries < tries_per_day * days.size and @effort < max_effort {
    tries += 1
    trial = @rebuilt(current.plans)
    if trial.rank > current.rank { continue }
    if trial.rank < best.rank { (best, tries) = (trial, 0) }
    current = trial
  }

  changed = days.filter(planned => best.plans[planned.at()] != start[planned.at()])
  @polished(best, changed, careful_width)
}

// Returns the day at the times that look best, and the draft with them if they help as it stands.
fn Search.moved(
  edit self,
  take draft: Draft,
  planned: PlannedDay,
  max_effort: Int,
) -> (PlannedDay, Draft) {
  inputs = @week.inputs(draft.plans, planned)
  morning = planned.morning_after(draft.plans)
  var moved = copy planned
  moved.day =
    moving.cheapest_times(planned.day, inputs.workers(), inputs.overnight, morning, max_effort)
  better = @polished(draft, [moved], careful_width)

  // What's still uncovered might be done at another time, with hours that other days could give up.
  if not inputs.allowances.is_empty()
      and better.plans[planned.at()] is some(found)
      and found.lacks_cover() {
    unspent = Inputs { ..inputs, allowances: @week.inputs(@week.kept, planned).allowances }
    moved.day =
      moving.cheapest_times(moved.day, unspent.workers(), inputs.overnight, morning, max_effort / 2)
  }

  (moved, better)
}

fn Search.judged(edit self, take plans: Plans) -> Draft {
  @effort += effort_per_slot * plans.sum(each => each?.day.slots.size else 0)
  Draft { rank: rank(@week, plans, @shift_charge), plans }
}

// Going day by day can push out a later shift for a while, and then book something in its way.
fn Search.mended(edit self, take plans: Plans) -> Plans {
  for planned in copy @week.planned {
    if not @week.allows(plans, planned) {
      plans[planned.at()] = @replanned(plans, planned, careful_width)
    }
  }

  plans
}

fn Search.rebuilt(edit self, take plans: Plans) -> Draft {
  count = [1, 2, 2, 2, 3, 3, 7][@rng.below(7)]
  var chosen = copy @week.planned
  @rng.shuffle(edit chosen)
  chosen.truncate(count)
  for planned in chosen { plans[planned.at()] = none }

  added = chosen[0].crew.map(_ => premiums[@rng.below(premiums.size)])
  method = Method.all[@rng.below(Method.all.size)]
  for i, planned in chosen {
    sparing = Sparing { premiums: added, method, days_left: chosen.size - i }
    plans[planned.at()] = @replanned(plans, planned, quick_width, sparing)
  }

  @polished(@judged(plans), chosen, quick_width)
}

// Plans each of those days again, given all of the others, and keeps whatever is better.
fn Search.polished(edit self, take draft: Draft, days: [PlannedDay], width: Int) -> Draft {
  for planned in days {
    trial = @tried(draft, planned, width)
    if trial.rank < draft.rank { draft = trial }
  }

  draft
}

fn Search.tried(edit self, draft: Draft, planned: PlannedDay, width: Int) -> Draft {
  var plans = copy draft.plans
  plans[planned.at()] = @replanned(plans, planned, width)
  @judged(plans)
}

fn Search.replanned(
  edit self,
  plans: [Plan?],
  planned: PlannedDay,
  width: Int,
  sparing: Sparing? = none,
) -> Plan {
  inputs = @week.inputs(plans, planned)
  var crew = inputs.workers()
  for i, edit worker in crew {
    (some(left), some(spared)) = (worker.allowance, sparing) else continue
    worker.premium = spared.premiums[i]
    if spared.method is :equal_shares { worker.allowance = left / spared.days_left }
  }

  goal = Goal {
    width,
    shift_charge: @shift_charge,
    morning: planned.morning_after(plans),
    is_tasks_only: sparing?.method == :tasks_first and not inputs.allowances.is_empty(),
  }

  staffed = staffing.staff(inputs.day, crew, goal, inputs.overnight)
  @effort += staffed.effort
  inputs.plan(inputs.day, staffed)
}
