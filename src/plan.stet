// A day with its shifts. Each part in plan/ answers one kind of question about it.
part plan/changed_day, plan/comparing, plan/cover, plan/gap_proofs, plan/pay, plan/workable

import server/store
import ./activity { Slot }
import ./clock { day_length, Minute, Span }
import ./day { Day, fit_together }
import ./gaps { Overnight }
import ./nearby { is_clear, Nearby }
import ./shift { Allowance, Duty, pay_for, Shift, Worker }
import ./team { AssistantId }
import ./words { is_same_name }

pub type Plan {
  pub readonly day: Day,
  pub readonly shifts: List<Shift>,
  overnight: Overnight? = none,
}

pub Plan is store.Row

pub fn Plan.new(
  day: Day,
  crew: [Worker],
  shifts: List<Shift>,
  overnight: Overnight? = none,
  others: [Nearby] = [],
  allowances: [Allowance] = [],
) -> Plan {
  require is_workable(day, crew, shifts), shifts.all(shift => has_terms_of(crew, shift))
  require shifts.all(shift => nearby.allow(crew, shift, others))
  require fit_within(shifts, allowances)
  claim result.suits(crew) and result.pays(crew) and result.is_clear_of(crew, others)
  claim result.is_within(allowances)

  Plan { day, shifts, overnight }
}

pub fn Plan.with_overnight(take self, overnight: Overnight?) -> Plan { Plan { ..self, overnight } }

pub fn Plan.books(self, id: AssistantId) -> Bool { @shifts.any(shift => shift.assistant == id) }

pub fn Plan.has_booking(self, shift: Shift) -> Bool {
  @shifts.any(own => own.is_same_booking(shift))
}

// The same plan, with that shift worked by `worker` and paid on their terms.
pub fn Plan.handed_to(self, worker: Worker, index: Size) -> Plan {
  var shifts = copy @shifts
  shifts[index] = worker.shift(@shifts[index].span, @shifts[index].duties)
  Plan { ..self, shifts }
}

pub spec fn Plan.differs_only_in_shift(self, earlier: Plan, index: Int) -> Bool {
  (@day, @overnight) == (earlier.day, earlier.overnight)
    and @shifts.size == earlier.shifts.size
    and every i, shift in @shifts { i == index or shift == earlier.shifts[i] }
}
