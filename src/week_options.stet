// The plans for a week that the employer chooses among.
import time
import ./options { Aim }
import ./plan { Plan }
import ./week { Plans, Week }
import ./week_search { rank }

// `plans` has one for each planned day.
pub data WeekOption { aim: Aim, plans: Map<time.Date, Plan> }

// The first option starts from the plans that going day by day gives, and so is never worse.
// Another is only offered if it's better in its way.
pub fn options_for(week: Week, day_by_day: Map<time.Date, Plan>) -> List<WeekOption> {
  var own = week_search.cheapest(week, week.filled(day_by_day))
  moved = week_search.with_moves(week, own)
  calm = week_search.with_fewer_shifts(week, own)

  // No search is exhaustive, so either of the others can turn out to be cheaper at the same times.
  if is_better(week, calm, own) { own = calm }
  if is_better(week, moved, own) and not week.planned.any(planned => planned.is_moved_in(moved)) {
    own = moved
  }

  var found: List<WeekOption> = [WeekOption { aim: :own_times, plans: week.chosen(own) }]
  if is_better(week, moved, own) {
    found.push(WeekOption { aim: :moved, plans: week.chosen(moved) })
  }

  if has_fewer_shifts(week, calm, own) {
    found.push(WeekOption { aim: :fewer_shifts, plans: week.chosen(calm) })
  }

  found
}

fn is_better(week: Week, plans: Plans, other: Plans) -> Bool {
  rank(week, plans).cover_and_cost() < rank(week, other).cover_and_cost()
}

// Whether it covers as much with fewer shifts, and spends no more on each that it saves than a day
// would.
fn has_fewer_shifts(week: Week, plans: Plans, other: Plans) -> Bool {
  first = rank(week, plans, options.shift_charge)
  second = rank(week, other, options.shift_charge)
  first.shifts < second.shifts and first.cover_and_cost() <= second.cover_and_cost()
}
