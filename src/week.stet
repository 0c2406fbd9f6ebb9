// A week that's being planned: its planned days, and the confirmed plans around them.
import time
import ./clock { Minute }
import ./day { Day }
import ./gaps { Overnight }
import ./nearby { Distance }
import ./options { Inputs }
import ./plan { Plan }
import ./shift { Allowance, Worker }
import ./team { AssistantId }

// How many days on each side of the week can matter to it.
pub const margin = 2

// A plan for each day, if it has one, from two days before Monday until two after Sunday.
pub type Plans = List<Plan?>

pub data PlannedDay { date: time.Date, day: Day, crew: List<Worker> }

// Its place in Plans.
pub fn PlannedDay.at(self) -> Size { margin + @date.weekday() - 1 }

pub fn PlannedDay.has_movable(self) -> Bool { @day.slots.any(slot => slot.activity.is_movable()) }

pub fn PlannedDay.is_moved_in(self, plans: [Plan?]) -> Bool { plans[@at()]?.day != @day }

// How long the next day leaves the employer alone after 04:00, if it has a plan.
pub fn PlannedDay.morning_after(self, plans: [Plan?]) -> Minute {
  plans[@at() + 1]?.alone_until() else 0
}

// All that the options for a week depend on.
pub data Week {
  planned: List<PlannedDay>,  // In date order.
  kept: Plans,                // As they stand, with none for a planned day.
  overnight: Overnight?,      // What the first planned day starts from.
} where not planned.is_empty()

pub fn Week.dates(self) -> List<time.Date> { @planned.map(each => each.date) }

// Whether they differ only in the shifts on the days around the week.
pub fn Week.is_same_inside(self, other: Week) -> Bool {
  @planned == other.planned
    and @overnight == other.overnight
    and inside(@kept) == inside(other.kept)
}

fn inside(plans: [Plan?]) -> [Plan?] { plans[margin..margin + 7] }

// The kept plans, with these for the planned days.
pub fn Week.filled(self, chosen: Map<time.Date, Plan>) -> Plans {
  var plans = copy @kept
  for planned in @planned { plans[planned.at()] = chosen.get(planned.date) }
  plans
}

// Just the plans for the planned days, as they're to be saved.
pub fn Week.chosen(self, plans: [Plan?]) -> Map<time.Date, Plan> {
  linked = @with_nights(plans)
  Map.of(
    @planned,
    planned => (planned.date, linked[planned.at()] else panic("each day has been planned")),
  )
}

// From the first planned day on, has each plan start from the night that the one before hands on.
pub fn Week.with_nights(self, take plans: Plans) -> Plans {
  var night = @overnight
  for at in @planned[0].at()..plans.size {
    plans[at] = plans[at].take()?.with_overnight(night)
    night = plans[at]?.overnight_after()
  }

  plans
}

// What one day has to allow for, if the other days have these plans.
pub fn Week.inputs(self, plans: [Plan?], planned: PlannedDay) -> Inputs {
  at = planned.at()
  distances: List<Distance> = [-2, -1, 1, 2]
  others =
    distances.flat_map(days => nearby.seen_from(days, (plans[at + days] else return []).shifts))
  allowances = planned.crew.filter_map(worker => {
    limit = try worker.terms.weekly
    elsewhere = inside(plans).sum(each => assistant_pay_in(each, worker.id))
      - assistant_pay_in(plans[at], worker.id)
    Allowance { assistant: worker.id, minutes: limit - elsewhere }
  })

  Inputs {
    day: planned.day,
    crew: planned.crew,
    overnight: @night_before(plans, at),
    others,
    allowances,
  }
}

fn assistant_pay_in(given: Plan?, id: AssistantId) -> Int {
  if given is some(found) { plan.assistant_pay(id, found.shifts) } else { 0 }
}

fn Week.night_before(self, plans: [Plan?], at: Size) -> Overnight? {
  var night = @overnight
  for earlier in plans[@planned[0].at()..at] {
    night = earlier?.with_overnight(night).overnight_after()
  }

  night
}

// Whether the planned day's shifts leave everyone their breaks, and are within their weekly hours.
pub fn Week.allows(self, plans: [Plan?], planned: PlannedDay) -> Bool {
  chosen = plans[planned.at()] else return false
  Inputs { crew, others, allowances, .. } = @inputs(plans, planned)
  not chosen.clashes_with(crew, others) and plan.fit_within(chosen.shifts, allowances)
}
