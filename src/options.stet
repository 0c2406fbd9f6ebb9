// The plans that the employer chooses among.
import ./day { Day }
import ./gaps { Overnight }
import ./moving
import ./nearby { Nearby }
import ./plan { Plan }
import ./shift { Allowance, Worker }
import ./staffing { Goal, Staffing }

const full_width = 400
const limited_width = 100  // For the extra searches on a day when someone's weekly hours run out.
pub const shift_charge = 120  // The paid minutes that "fewer shifts" will spend to save one.

// All that the options for a date depend on.
pub data Inputs {
  day: Day,
  crew: List<Worker>,
  overnight: Overnight? = none,
  others: List<Nearby> = [],  // The shifts that stand on the days around it.
  allowances: List<Allowance> = [],
}

// Whether the plan has exactly the day's activities, books and pays the crew by their terms, allows
// for the shifts on other days and for weekly hours, and starts from that night.
pub spec fn Inputs.is_met_by(self, plan: Plan) -> Bool {
  plan.day.rearranges(@day)
    and plan.suits(@crew)
    and plan.pays(@crew)
    and plan.is_clear_of(@crew, @others)
    and plan.is_within(@allowances)
    and plan == plan.with_overnight(@overnight)
}

pub table Aim  | label: Str {
  own_times    | "your times"
  moved        | "with activities moved"
  fewer_shifts | "your times, with fewer shifts"
}

pub data Option { aim: Aim, plan: Plan }

// The first option keeps the day's own times. Another is only offered if it's better in its way.
pub fn options_for(inputs: Inputs) -> List<Option> {
  // **Every option.** However many hours it would save, no option drops or alters an activity.
  claim not result.is_empty()
  claim every option in result { inputs.is_met_by(option.plan) }

  Inputs { day, overnight, .. } = inputs
  (own, calm) = inputs.staff_own_times()
  first = inputs.plan(day, own)
  var options: List<Option> = [Option { aim: :own_times, plan: first }]

  moved_day = moving.cheapest_times(day, inputs.workers(), overnight)
  if moved_day != day {
    // The search's penalties count how late someone is, and not the whole stretch that's shown.
    moved = inputs.plan(moved_day, inputs.staff(moved_day))
    if (moved.shortfall(), moved.paid_minutes()) < (first.shortfall(), first.paid_minutes()) {
      options.push(Option { aim: :moved, plan: moved })
    }
  }

  if (calm.score.penalty, calm.score.shifts) < (own.score.penalty, own.score.shifts) {
    options.push(Option { aim: :fewer_shifts, plan: inputs.plan(day, calm) })
  }

  options
}

// Option 1 by itself.
pub fn first_plan(inputs: Inputs) -> Plan { inputs.plan(inputs.day, inputs.staff_own_times().0) }

// Returns the cheapest shifts at the day's own times, and those that the search for fewer found.
// Neither search is exhaustive, so that one can turn out to be the cheapest too.
fn Inputs.staff_own_times(self) -> (Staffing, Staffing) {
  calm = @staff(@day, shift_charge)
  (better_of(@staff(@day), calm), calm)
}

// The crew, with just the hours and the pay that the other days leave them.
pub fn Inputs.workers(self) -> List<Worker> {
  @crew.map(worker => Worker {
    ..nearby.narrowed(worker, @others),
    allowance: @allowances.first_where(left => left.assistant == worker.id)?.minutes,
  })
}

// Weekly hours are ignored at first, so that a limit which isn't reached changes nothing.
fn Inputs.staff(self, day: Day, charge: Int = 0) -> Staffing {
  crew = @workers()
  unlimited = crew.map(worker => Worker { ..worker, allowance: none })
  ideal =
    staffing.staff(day, unlimited, Goal { width: full_width, shift_charge: charge }, @overnight)
  if plan.fit_within(ideal.shifts, @allowances) { return ideal }

  goal = Goal { width: limited_width, shift_charge: charge }
  limited = staffing.staff(day, crew, goal, @overnight)
  if limited.score.penalty <= ideal.score.penalty { return limited }

  // The morning may have used up someone whom only the evening needed.
  better_of(limited, staffing.staff(day, crew.map(worker => spared(worker)), goal, @overnight))
}

// Someone whose hours are limited is then only booked for what nobody else can do.
fn spared(worker: Worker) -> Worker {
  Worker { ..worker, premium: if worker.allowance is none { 0 } else { 1_000 } }
}

pub fn Inputs.plan(self, day: Day, staffed: Staffing) -> Plan {
  Plan(day, @crew, staffed.shifts, @overnight, @others, @allowances)
}

// Cover comes before paid hours. Their scores' costs can't be compared, since the two searches may
// have added different charges and premiums.
fn better_of(first: Staffing, second: Staffing) -> Staffing {
  is_second_better =
    (second.score.penalty, second.paid_minutes()) < (first.score.penalty, first.paid_minutes())
  if is_second_better { second } else { first }
}
