// What a plan's shifts are paid, and whether that fits the team's terms and weekly hours.
part of plan

// Whether each shift is paid by its own assistant's minimum and travel.
pub spec fn Plan.pays(self, crew: [Worker]) -> Bool {
  every shift in @shifts {
    crew.first_where(each => each.id == shift.assistant) is some(worker)
      and shift.minimum == worker.terms.minimum
      and shift.travel == worker.terms.travel
  }
}

// Whether each shift comes to what its assistant's minimum and travel would give, whatever they
// were.
pub spec fn Plan.is_paid_up_to_date(self, crew: [Worker]) -> Bool {
  every shift in @shifts {
    if crew.first_where(each => each.id == shift.assistant) is some(worker) {
      length = shift.span.to - shift.span.from
      max(length, shift.minimum) + 2 * shift.travel
        == max(length, worker.terms.minimum) + 2 * worker.terms.travel
    }
  }
}

// For each shift whose pay is out of date, how many minutes more its assistant's terms give now.
pub fn Plan.pay_changes(self, crew: [Worker]) -> List<Int> {
  claim result.is_empty() == @is_paid_up_to_date(crew)

  @shifts.filter_map(shift => {
    terms = try crew.first_where(each => each.id == shift.assistant)?.terms
    change = pay_for(shift.span, terms.minimum, terms.travel) - shift.paid_minutes()
    if change == 0 { none } else { change }
  })
}

fn has_terms_of(crew: [Worker], shift: Shift) -> Bool {
  terms = crew.first_where(each => each.id == shift.assistant)?.terms else return false
  (shift.minimum, shift.travel) == (terms.minimum, terms.travel)
}

pub fn Plan.paid_minutes(self) -> Int {
  claim result
    == @shifts.sum(shift => max(shift.span.to - shift.span.from, shift.minimum) + 2 * shift.travel)

  @shifts.sum(shift => shift.paid_minutes())
}

// What one assistant is paid for their own shifts among these.
pub fn assistant_pay(id: AssistantId, shifts: [Shift]) -> Int {
  claim result == spec_assistant_pay(id, shifts)

  shifts.sum(shift => if shift.assistant == id { shift.paid_minutes() } else { 0 })
}

// The same for the claims, with each minimum and journey spelled out.
pub spec fn spec_assistant_pay(id: AssistantId, shifts: [Shift]) -> Int {
  shifts.sum(shift => {
    pay = max(shift.span.to - shift.span.from, shift.minimum) + 2 * shift.travel
    if shift.assistant == id { pay } else { 0 }
  })
}

// Whether nobody who has a shift is paid for more than is left of their weekly hours.
pub spec fn Plan.is_within(self, allowances: [Allowance]) -> Bool {
  every left in allowances {
    if @books(left.assistant) { spec_assistant_pay(left.assistant, @shifts) <= left.minutes }
  }
}

pub fn fit_within(shifts: [Shift], allowances: [Allowance]) -> Bool {
  allowances.all(left => {
    shifts.all(shift => shift.assistant != left.assistant)
      or assistant_pay(left.assistant, shifts) <= left.minutes
  })
}
