// Whether the team can work a plan's shifts, and what's left of it when they can't.
part of plan

// Whether everyone can work their shifts, has a break between them, and can do their duties.
pub spec fn Plan.suits(self, crew: [Worker]) -> Bool {
  every i, shift in @shifts { may_book(@day, crew, shift, @shifts[..i]) }
}

spec fn may_book(day: Day, crew: [Worker], shift: Shift, earlier: [Shift]) -> Bool {
  worker = crew.first_where(each => each.id == shift.assistant) else return false
  is_free(worker, shift.span, earlier) and every duty in shift.duties { may_do(day, worker, duty) }
}

// Whether the time is inside their hours, isn't too long, and comes an hour or more after their
// earlier shifts, with time to get home and back.
spec fn is_free(worker: Worker, span: Span, earlier: [Shift]) -> Bool {
  span.to - span.from <= worker.terms.longest
    and (any hours in worker.hours { hours.from <= span.from and span.to <= hours.to })
    and every other in earlier {
      if other.assistant == worker.id {
        other.span.to + 60 <= span.from and other.span.to + 2 * worker.terms.travel <= span.from
      }
    }
}

pub spec fn may_do(day: Day, worker: Worker, duty: Duty) -> Bool {
  slot = day.slots.get(duty.slot) else return false
  if slot.activity.skill is some(skill) { worker.terms.skills.has(skill) } else { true }
}

fn is_workable(day: Day, crew: [Worker], shifts: [Shift]) -> Bool {
  claim result == every i, shift in shifts { may_book(day, crew, shift, shifts[..i]) }

  for i, shift in shifts {
    worker = crew.first_where(each => each.id == shift.assistant) else return false
    is_able = shift.duties.all(duty => can_do(day, worker, duty))
    if not (can_start(worker, shift.span, shifts[..i]) and is_able) { return false }
  }

  true
}

fn can_start(worker: Worker, span: Span, earlier: [Shift]) -> Bool {
  claim result == is_free(worker, span, earlier)

  worker.can_work(span) and earlier.all(other => {
    other.assistant != worker.id or other.span.to + worker.break_length() <= span.from
  })
}

fn can_do(day: Day, worker: Worker, duty: Duty) -> Bool {
  claim result == may_do(day, worker, duty)

  day.slots.get(duty.slot) is some(slot) and worker.can_help_with(slot.activity)
}

// What's left of the plan now that the team is `crew`. A shift goes if its assistant has left or
// can no longer work it, and a duty goes if they no longer have its skill.
pub fn Plan.with_crew(self, crew: [Worker]) -> Plan {
  claim result.day == @day and result.overnight == @overnight

  // **Still workable.** What's left meets all that a new plan has to.
  claim result.suits(crew)

  // **Nothing else goes.** Every shift and duty that can still be done is kept as it was.
  claim result.shifts == still_booked(@day, crew, @shifts)
  claim if @suits(crew) { result == self }

  var shifts = List<Shift>()
  for i, shift in @shifts {
    invariant shifts == still_booked(@day, crew, @shifts[..i])
    invariant if @suits(crew) { shifts == @shifts[..i] }

    worker = crew.first_where(each => each.id == shift.assistant) else continue
    if can_start(worker, shift.span, shifts) {
      shifts.push(Shift {
        ..shift,
        duties: shift.duties.filter(duty => can_do(@day, worker, duty)),
      })
    }
  }

  Plan { ..self, shifts }
}

// Of two shifts that are now too close together, the earlier one is kept.
pub spec fn still_booked(day: Day, crew: [Worker], shifts: [Shift]) -> [Shift] {
  claim every kept in result {
    any shift in shifts {
      shift.assistant == kept.assistant
        and shift.span == kept.span
        and every duty in kept.duties { shift.duties.has(duty) }
    }
  }

  shift = shifts.last() else return []
  earlier = still_booked(day, crew, shifts[..shifts.size - 1])
  worker = crew.first_where(each => each.id == shift.assistant) else return earlier
  if not is_free(worker, shift.span, earlier) { return earlier }
  earlier + [Shift { ..shift, duties: shift.duties.filter(duty => may_do(day, worker, duty)) }]
}

// Whether each shift can be worked along with its assistant's shifts on other days.
pub spec fn Plan.is_clear_of(self, crew: [Worker], others: [Nearby]) -> Bool {
  every shift in @shifts { is_clear(crew, shift, others) }
}

pub fn Plan.clashes_with(self, crew: [Worker], others: [Nearby]) -> Bool {
  claim result != @is_clear_of(crew, others)

  @shifts.any(shift => not nearby.allow(crew, shift, others))
}

// What's left of the plan if the shifts on other days come first.
pub fn Plan.giving_way_to(self, crew: [Worker], others: [Nearby]) -> Plan {
  claim result.day == @day and result.overnight == @overnight
  claim result.shifts == @shifts.filter(shift => is_clear(crew, shift, others))
  claim if @is_clear_of(crew, others) { result == self }

  Plan { ..self, shifts: @shifts.filter(shift => nearby.allow(crew, shift, others)) }
}

pub proof fn Plan.stays_clear(self, crew: [Worker], others: [Nearby]) {
  claim if @is_clear_of(crew, others) { @with_crew(crew).is_clear_of(crew, others) }
}
