// The plans that the employer chooses among.
import ./day { Day }
import ./plan { Plan }
import ./shift { Worker }
import ./staffing { Goal }

const full_width = 400
const shift_charge = 120  // The paid minutes that "fewer shifts" will spend to save one.

// All that the options for a date depend on.
pub data Inputs { day: Day, crew: List<Worker> }

pub table Aim  | label: Str {
  own_times    | "your times"
  fewer_shifts | "your times, with fewer shifts"
}

pub data Option { aim: Aim, plan: Plan }

// The first option keeps the day's own times. Another is only offered if it's better in its way.
pub fn options_for(inputs: Inputs) -> List<Option> {
  // **Every option.** However many hours it would save, no option drops or alters an activity.
  claim not result.is_empty()
  claim every option in result { option.plan.day.holds(inputs.day.activities()) }

  own_times = staffing.staff(inputs.day, inputs.crew, Goal { width: full_width })
  var options: List<Option> = [
    Option { aim: :own_times, plan: Plan(inputs.day, inputs.crew, own_times.shifts) },
  ]

  calmer = staffing.staff(inputs.day, inputs.crew, Goal { width: full_width, shift_charge })
  if (calmer.score.missing, calmer.score.shifts)
      < (own_times.score.missing, own_times.score.shifts) {
    options.push(Option { aim: :fewer_shifts, plan: Plan(inputs.day, inputs.crew, calmer.shifts) })
  }

  options
}
