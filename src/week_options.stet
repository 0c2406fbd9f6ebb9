// The plans for a week that the employer chooses among.
import time
import ./options { Aim }
import ./plan { Plan }
import ./week { Week }
import ./week_search

// `plans` has one for each planned day.
pub data WeekOption { aim: Aim, plans: Map<time.Date, Plan> }

// The first option starts from the plans that going day by day gives, and so is never worse.
pub fn options_for(week: Week, day_by_day: Map<time.Date, Plan>) -> List<WeekOption> {
  own = week_search.improve(week, week.filled(day_by_day))
  [WeekOption { aim: :own_times, plans: week.chosen(own) }]
}
