// Searches for better plans for a week. It takes a few days' plans away, makes them again in
// another order or with some people's hours spared, and keeps the result if the week is no worse.
import random
import ./options
import ./plan { Plan }
import ./staffing { Goal }
import ./week { PlannedDay, Plans, Week }

const quick_width = 12
const careful_width = 100
const tries_per_day = 80  // It gives up once that many in a row have found nothing better.
const max_effort = 4_000_000
const effort_per_slot = 30  // For judging a plan, in the units that the search for shifts counts.

// The percentages that it may add to the pay of someone whose hours are limited.
const premiums = [0, 0, 0, 5, 5, 50, 200, 1_000]

// Lower is better, and each field only breaks the ties in those before it.
pub data Standing {
  tasks: Int = 0,    // Activities that lack a helper, apart from those that may change hands.
  minutes: Int = 0,  // Each missing helper's minutes, and the time alone that's reported.
  cost: Int = 0,     // Paid minutes.
  shifts: Int = 0,
  worked: Int = 0,  // Minutes on shift.
}

pub Standing is Ordered

pub fn standing(week: Week, plans: [Plan?]) -> Standing {
  var total = Standing {}
  for each in week.with_nights(plans).filter_map(found => found) {
    for index, slot in each.day.slots {
      missing = each.uncovered(index).sum(span => Int(span.size()))
      if missing == 0 { continue }
      if slot.activity.helpers == 2 or not slot.activity.is_background { total.tasks += 1 }
      has_nobody = each.shifts.all(shift => shift.duty_times(index).is_empty())
      total.minutes += if has_nobody { slot.activity.helpers * missing } else { missing }
    }

    total.minutes += each.long_gaps().sum(gap => Int(gap.size()))
    total.cost += each.paid_minutes()
    total.shifts += each.shifts.size
    total.worked += each.shifts.sum(shift => Int(shift.span.size()))
  }

  total
}

// The result is never worse than `start`, and the same week always gives the same answer.
pub fn improve(week: Week, start: Plans) -> Plans {
  var search = Search { week, rng: random.new(1) }
  var current = search.judged(search.mended(start)), best = copy current, tries = 0
  while tries < tries_per_day * week.planned.size and search.effort < max_effort {
    tries += 1
    trial = search.rebuilt(current.plans)
    if trial.standing > current.standing { continue }
    if trial.standing < best.standing { (best, tries) = (trial, 0) }
    current = trial
  }

  changed = week.planned.filter(planned => best.plans[planned.at()] != start[planned.at()])
  search.polished(best, changed, careful_width).plans
}

type Search { week: read Week, rng: random.Rng, effort: Int = 0 }

data Draft { plans: Plans, standing: Standing }

fn Search.judged(edit self, take plans: Plans) -> Draft {
  @effort += effort_per_slot * plans.sum(each => each?.day.slots.size else 0)
  Draft { standing: standing(@week, plans), plans }
}

// Going day by day can push out a later shift for a while, and then book something in its way.
fn Search.mended(edit self, take plans: Plans) -> Plans {
  for planned in @week.planned {
    if not @week.allows(plans, planned) {
      plans[planned.at()] = @replanned(plans, planned, careful_width)
    }
  }

  plans
}

fn Search.rebuilt(edit self, take plans: Plans) -> Draft {
  count = [1, 2, 2, 2, 3, 3, 7][@rng.below(7)]
  var chosen = copy @week.planned
  @rng.shuffle(edit chosen)
  chosen.truncate(count)
  for planned in chosen { plans[planned.at()] = none }

  added = chosen[0].crew.map(_ => premiums[@rng.below(premiums.size)])
  for planned in chosen {
    plans[planned.at()] = @replanned(plans, planned, quick_width, added)
  }

  @polished(@judged(plans), chosen, quick_width)
}

// Plans each of those days again, given all of the others, and keeps whatever is better.
fn Search.polished(edit self, take draft: Draft, days: [PlannedDay], width: Int) -> Draft {
  for planned in days {
    var plans = copy draft.plans
    plans[planned.at()] = @replanned(plans, planned, width)
    trial = @judged(plans)
    if trial.standing < draft.standing { draft = trial }
  }

  draft
}

// `added` has a premium for each of the crew, or is empty.
fn Search.replanned(
  edit self,
  plans: [Plan?],
  planned: PlannedDay,
  width: Int,
  added: [Int] = [],
) -> Plan {
  inputs = @week.inputs(plans, planned)
  var crew = inputs.workers()
  for i, premium in added {
    if crew[i].allowance is not none { crew[i].premium = premium }
  }

  morning = plans[planned.at() + 1]?.alone_until() else 0
  staffed = staffing.staff(inputs.day, crew, Goal { width, morning }, inputs.overnight)
  @effort += staffed.effort
  inputs.plan(inputs.day, staffed)
}
