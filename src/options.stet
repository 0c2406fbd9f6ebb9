// The plans that the employer chooses among.
import ./day { Day }
import ./gaps { Overnight }
import ./moving
import ./nearby { Nearby }
import ./plan { Plan }
import ./shift { Worker }
import ./staffing { Goal, Staffing }

const full_width = 400
const shift_charge = 120  // The paid minutes that "fewer shifts" will spend to save one.

// All that the options for a date depend on.
pub data Inputs {
  day: Day,
  crew: List<Worker>,
  overnight: Overnight? = none,
  others: List<Nearby> = [],  // The shifts that stand on the days around it.
}

// Whether the plan has exactly the day's activities, books and pays the crew by their terms, allows
// for the shifts on other days, and starts from that night.
pub spec fn Inputs.is_met_by(self, plan: Plan) -> Bool {
  plan.day.rearranges(@day)
    and plan.suits(@crew)
    and plan.pays(@crew)
    and plan.is_clear_of(@crew, @others)
    and plan == plan.with_overnight(@overnight)
}

pub table Aim  | label: Str {
  own_times    | "your times"
  moved        | "with activities moved"
  fewer_shifts | "your times, with fewer shifts"
}

pub data Option { aim: Aim, plan: Plan }

// The first option keeps the day's own times. Another is only offered if it's better in its way.
pub fn options_for(inputs: Inputs) -> List<Option> {
  // **Every option.** However many hours it would save, no option drops or alters an activity.
  claim not result.is_empty()
  claim every option in result { inputs.is_met_by(option.plan) }

  Inputs { day, overnight, .. } = inputs
  crew = inputs.crew.map(worker => nearby.narrowed(worker, inputs.others))
  calm = staffing.staff(day, crew, Goal { width: full_width, shift_charge }, overnight)
  own = cheaper_of(staffing.staff(day, crew, Goal { width: full_width }, overnight), calm)
  var options: List<Option> = [Option { aim: :own_times, plan: inputs.plan(day, own) }]

  moved_day = moving.cheapest_times(day, crew, overnight)
  if moved_day != day {
    moved = staffing.staff(moved_day, crew, Goal { width: full_width }, overnight)
    if standing(moved) < standing(own) {
      options.push(Option { aim: :moved, plan: inputs.plan(moved_day, moved) })
    }
  }

  if (calm.score.missing, calm.score.shifts) < (own.score.missing, own.score.shifts) {
    options.push(Option { aim: :fewer_shifts, plan: inputs.plan(day, calm) })
  }

  options
}

fn Inputs.plan(self, day: Day, staffed: Staffing) -> Plan {
  Plan(day, @crew, staffed.shifts, @overnight, @others)
}

// Cover comes before paid hours.
fn standing(staffed: Staffing) -> (Int, Int) {
  (staffed.score.missing, staffed.shifts.sum(shift => shift.paid_minutes()))
}

// Neither search is exhaustive, so the one for fewer shifts can turn out to be the cheaper.
fn cheaper_of(first: Staffing, second: Staffing) -> Staffing {
  if standing(second) < standing(first) { second } else { first }
}
