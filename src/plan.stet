// A day with its shifts. What's uncovered is worked out here from the shifts themselves, so the
// search that made them can't hide anything.
import server/store
import ./clock { Span }
import ./day { Day }
import ./gaps { Overnight }
import ./shift { Shift, Worker }

pub type Plan {
  pub readonly day: Day,
  pub readonly shifts: List<Shift>,
  overnight: Overnight? = none,
}

pub Plan is store.Row

pub fn Plan.new(
  day: Day,
  crew: [Worker],
  shifts: List<Shift>,
  overnight: Overnight? = none,
) -> Plan {
  require is_workable(day, crew, shifts)

  Plan { day, shifts, overnight }
}

// Whether everyone can work their shifts, has a break between them, and can do their duties.
fn is_workable(day: Day, crew: [Worker], shifts: [Shift]) -> Bool {
  for i, shift in shifts {
    worker = crew.first_where(each => each.id == shift.assistant) else return false
    is_rested = shifts[..i].all(earlier => {
      earlier.assistant != worker.id or earlier.span.to + worker.break_length() <= shift.span.from
    })

    is_able = shift.duties.all(duty => {
      day.slots.get(duty.slot) is some(slot) and worker.can_help_with(slot.activity)
    })

    if not (worker.can_work(shift.span) and is_rested and is_able) { return false }
  }

  true
}

// What's left of the plan now that the team is `crew`. A shift goes if its assistant has left or is
// no longer available for all of it, and a duty goes if they no longer have its skill.
pub fn Plan.with_crew(self, crew: [Worker]) -> Plan {
  claim result.day == @day
  claim every shift in result.shifts {
    any worker in crew {
      worker.id == shift.assistant and any hours in worker.hours { hours.contains(shift.span) }
    }
  }

  shifts = @shifts.filter_map(shift => {
    worker =
      try crew.first_where(each => each.id == shift.assistant and each.is_available(shift.span))
    Shift {
      ..shift,
      duties: shift.duties.filter(duty => worker.can_help_with(@day.slots[duty.slot].activity)),
    }
  })

  Plan { ..self, shifts }
}

pub fn Plan.with_overnight(self, overnight: Overnight?) -> Plan { Plan { ..self, overnight } }

pub fn Plan.paid_minutes(self) -> Int {
  claim result
    == @shifts.sum(shift => max(shift.span.to - shift.span.from, shift.minimum) + 2 * shift.travel)

  @shifts.sum(shift => shift.paid_minutes())
}

// ## Missing help

// Whether this shift and one of its duties both last for the whole activity, and both journeys.
pub spec fn Plan.stays_for(self, index: Size, shift: Shift) -> Bool {
  slot = @day.slots[index]
  from = slot.span.from - slot.activity.travel_there
  to = slot.span.to + slot.activity.travel_back
  shift.span.from <= from and to <= shift.span.to and any duty in shift.duties {
    duty.slot == index and duty.span.from <= from and to <= duty.span.to
  }
}

pub spec fn Plan.has_both(self, index: Size) -> Bool {
  any first in @shifts {
    any second in @shifts {
      first.assistant != second.assistant and @stays_for(index, first) and @stays_for(index, second)
    }
  }
}

// Returns the times at which an activity lacks a helper.
pub fn Plan.uncovered(self, index: Size) -> List<Span> {
  require index < @day.slots.size

  // **Two helpers.** Such a task is covered exactly when two different people stay for all of it.
  claim if @day.slots[index].activity.helpers == 2 { result.is_empty() == @has_both(index) }

  // **One helper.** Every minute of such a task has someone on duty for it, or else is reported.
  claim if @day.slots[index].activity.helpers == 1 {
    every minute: Span {
      if minute.size() == 1 and @day.slots[index].with_travel().contains(minute) {
        result.any(span => span.contains(minute))
          != @shifts.any(shift => shift.helps_throughout(index, minute))
      }
    }
  }

  slot = @day.slots[index]
  whole = slot.with_travel()
  match slot.activity.helpers {
    0 => []
    1 => clock.gaps_in(whole, @shifts.flat_map(shift => shift.duty_times(index)))
    else => if @has_pair(index, whole) { [] } else { [whole] }
  }
}

fn Plan.has_pair(self, index: Size, whole: Span) -> Bool {
  @shifts.any(first => {
    first.helps_throughout(index, whole)
      and @shifts.any(
        second => second.assistant != first.assistant and second.helps_throughout(index, whole)
      )
  })
}

// Returns the times at which the employer would be alone for longer than they accept.
pub fn Plan.long_gaps(self) -> List<Span> {
  present = @shifts.map(shift => shift.span)
  clock.merge(gaps.watches(@day, @overnight).flat_map(watch => watch.breaches(present)))
}

// The gap that's still running when the day ends, if any.
pub fn Plan.overnight_after(self) -> Overnight? {
  left_at = @shifts.map(shift => shift.span.to).max() else 0
  gaps.overnight_after(gaps.watches(@day, @overnight), left_at)
}
