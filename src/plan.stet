// A day with its shifts. What's uncovered is worked out here from the shifts themselves, so the
// search that made them can't hide anything.
part plan/changed_day, plan/pay, plan/workable

import server/store
import ./activity { Slot }
import ./clock { day_length, Minute, Span }
import ./day { Day, fit_together }
import ./gaps { Overnight }
import ./nearby { is_clear, Nearby }
import ./shift { Allowance, Duty, pay_for, Shift, Worker }
import ./team { AssistantId }
import ./words { is_same_name }

pub type Plan {
  pub readonly day: Day,
  pub readonly shifts: List<Shift>,
  overnight: Overnight? = none,
}

pub Plan is store.Row

pub fn Plan.new(
  day: Day,
  crew: [Worker],
  shifts: List<Shift>,
  overnight: Overnight? = none,
  others: [Nearby] = [],
  allowances: [Allowance] = [],
) -> Plan {
  require is_workable(day, crew, shifts), shifts.all(shift => has_terms_of(crew, shift))
  require shifts.all(shift => nearby.allow(crew, shift, others))
  require fit_within(shifts, allowances)
  claim result.suits(crew) and result.pays(crew) and result.is_clear_of(crew, others)
  claim result.is_within(allowances)

  Plan { day, shifts, overnight }
}

pub fn Plan.with_overnight(self, overnight: Overnight?) -> Plan { Plan { ..self, overnight } }

pub fn Plan.books(self, id: AssistantId) -> Bool { @shifts.any(shift => shift.assistant == id) }

pub fn Plan.has_booking(self, shift: Shift) -> Bool {
  @shifts.any(own => own.is_same_booking(shift))
}

// The same plan, with that shift worked by `worker` and paid on their terms.
pub fn Plan.handed_to(self, worker: Worker, index: Size) -> Plan {
  var shifts = copy @shifts
  shifts[index] = worker.shift(@shifts[index].span, @shifts[index].duties)
  Plan { ..self, shifts }
}

pub spec fn Plan.differs_only_in_shift(self, earlier: Plan, index: Int) -> Bool {
  (@day, @overnight) == (earlier.day, earlier.overnight)
    and @shifts.size == earlier.shifts.size
    and every i, shift in @shifts { i == index or shift == earlier.shifts[i] }
}

// ## Missing help

// Whether this shift and one of its duties both last for the whole activity, and both journeys.
pub spec fn Plan.stays_for(self, index: Size, shift: Shift) -> Bool {
  slot = @day.slots[index]
  from = slot.span.from - slot.activity.travel_there
  to = slot.span.to + slot.activity.travel_back
  shift.span.from <= from and to <= shift.span.to and any duty in shift.duties {
    duty.slot == index and duty.span.from <= from and to <= duty.span.to
  }
}

pub spec fn Plan.has_both(self, index: Size) -> Bool {
  any first in @shifts {
    any second in @shifts {
      first.assistant != second.assistant and @stays_for(index, first) and @stays_for(index, second)
    }
  }
}

// Whether an activity has all the help that it needs, on its journeys too.
pub spec fn Plan.has_help(self, index: Size) -> Bool {
  slot = @day.slots.get(index) else return false
  match slot.activity.helpers {
    0 => true
    1 => every minute: Span {
      if minute.size() == 1 and slot.with_travel().contains(minute) {
        @shifts.any(shift => shift.helps_throughout(index, minute))
      }
    }
    else => @has_both(index)
  }
}

// What "All covered" means: each activity has its help, and the employer is never alone too long.
pub spec fn Plan.is_covered(self) -> Bool {
  (every index in 0..@day.slots.size { @has_help(index) })
    and every stretch: Span { not @is_alone_too_long(stretch) }
}

// Returns the times at which an activity lacks a helper.
pub fn Plan.uncovered(self, index: Size) -> List<Span> {
  require index < @day.slots.size

  // **Two helpers.** Such a task is covered exactly when two different people stay for all of it.
  claim if @day.slots[index].activity.helpers == 2 { result.is_empty() == @has_both(index) }

  // **One helper.** Every minute of such a task has someone on duty for it, or else is reported.
  claim if @day.slots[index].activity.helpers == 1 {
    every minute: Span {
      if minute.size() == 1 and @day.slots[index].with_travel().contains(minute) {
        result.any(span => span.contains(minute))
          != @shifts.any(shift => shift.helps_throughout(index, minute))
      }
    }
  }

  claim result.is_empty() == @has_help(index)

  slot = @day.slots[index]
  whole = slot.with_travel()
  match slot.activity.helpers {
    0 => []
    1 => {
      missing = clock.gaps_in(whole, @shifts.flat_map(shift => shift.duty_times(index)))
      prove if missing.first() is some(gap) {
        minute = Span { from: gap.from, to: gap.from + 1 }
        whole.contains(minute) and not @shifts.any(shift => shift.helps_throughout(index, minute))
      }

      missing
    }
    else => if @has_pair(index, whole) { [] } else { [whole] }
  }
}

fn Plan.has_pair(self, index: Size, whole: Span) -> Bool {
  @shifts.any(first => {
    first.helps_throughout(index, whole)
      and @shifts.any(
        second => second.assistant != first.assistant and second.helps_throughout(index, whole)
      )
  })
}

// ## Time alone

pub spec fn Plan.is_alone(self, stretch: Span) -> Bool {
  every shift in @shifts {
    shift.span.to <= stretch.from or stretch.to <= shift.span.from
  }
}

pub spec fn Plan.is_alone_too_long(self, stretch: Span) -> Bool {
  @is_alone(stretch) and gaps.is_too_long(@day, @overnight, stretch)
}

// Returns the times at which the employer would be alone for longer than they accept.
pub fn Plan.long_gaps(self) -> List<Span> {
  // **Time alone.** Every such stretch is reported, and no minute that isn't part of one.
  claim every stretch: Span {
    if @is_alone_too_long(stretch) {
      any gap in result { gap.contains(stretch) }
    }
  }

  claim every minute: Minute {
    if clock.has_minute(result, minute) {
      any stretch: Span {
        @is_alone_too_long(stretch) and stretch.from <= minute < stretch.to
      }
    }
  }

  claim result.is_empty() == every stretch: Span { not @is_alone_too_long(stretch) }

  present = @shifts.map(shift => shift.span)
  clock.merge(gaps.watches(@day, @overnight).flat_map(watch => watch.breaches(present)))
}

// Whether the employer would be alone for too long at a time that the other plan doesn't report.
pub fn Plan.has_gap_beyond(self, other: Plan) -> Bool {
  known = other.long_gaps()
  @long_gaps().any(gap => not known.any(each => each.contains(gap)))
}

// The gap that's still running when the day ends, if any.
pub fn Plan.overnight_after(self) -> Overnight? {
  claim never panics

  gaps.overnight_after(@day, @overnight, @left_at())
}

// How long a gap from the night before runs on with nobody there.
pub fn Plan.alone_until(self) -> Minute {
  min(gaps.gap_end(@day, 0), @shifts.map(shift => shift.span.from).min() else day_length)
}

// When the last assistant leaves, or 0 if nobody comes.
fn Plan.left_at(self) -> Minute {
  claim every shift in @shifts { shift.span.to <= result }
  claim result == 0 or any shift in @shifts { shift.span.to == result }

  @shifts.map(shift => shift.span.to).max() else 0
}

// **No gap is lost.** Until some other activity takes place, apart from one that it's inside, an
// activity's gap is enforced, and at 04:00 it's handed on. This doesn't rely on gaps.stet's rule.
pub proof fn no_gap_is_lost(plan: Plan, slot: Slot, limit: Int, until: Minute) {
  require fit_together(plan.day.slots), plan.day.slots.has(slot), slot.activity.gap == limit
  require every other in plan.day.slots {
    other == slot
      or slot.activity.during == other.activity.name
      or other.with_travel().to <= slot.with_travel().from
      or until <= other.with_travel().from
  }

  claim every stretch: Span {
    if slot.with_travel().from <= stretch.from
        and stretch.to <= until
        and stretch.size() > limit
        and plan.is_alone(stretch) {
      any gap in plan.long_gaps() { gap.contains(stretch) }
    }
  }

  claim if until == day_length {
    plan.overnight_after() is some(night) and night.limit <= limit
  }
}

// **All of a background activity.** Its gap is enforced until it ends, whatever is inside it.
pub proof fn gap_holds_throughout(plan: Plan, slot: Slot, stretch: Span) {
  require plan.day.slots.has(slot), slot.with_travel().contains(stretch), plan.is_alone(stretch)
  require slot.activity.gap is some(limit) and stretch.size() > limit

  claim any gap in plan.long_gaps() { gap.contains(stretch) }
}

// **Through the night.** If the employer is alone from one evening into the next morning, for
// longer than an activity's gap and before anything ends that gap, the second day's plan reports
// it.
pub proof fn long_night_is_reported(
  first: Plan,
  second: Plan,
  bed: Slot,
  evening: Span,
  morning: Span,
) {
  require first.day.slots.has(bed), bed.with_travel().from <= evening.from
  require evening.to == day_length, first.is_alone(evening)
  require morning.from == 0, second.is_alone(morning)
  require gaps.runs_on(first.day, bed.with_travel().to, day_length)
  require not gaps.is_taken_over(first.day, bed)
  require gaps.runs_on(second.day, 0, morning.to)
  require bed.activity.gap is some(limit) and evening.size() + morning.size() > limit

  claim any gap in second.with_overnight(first.overnight_after()).long_gaps() {
    gap.contains(morning)
  }
}

pub proof fn Plan.forgets_the_night(self, night: Overnight?) {
  claim if @day.ends_gaps() {
    @with_overnight(night).overnight_after() == @with_overnight(none).overnight_after()
  }
}

// ## Comparing plans

// What a plan leaves UNCOVERED. One that has fewer tasks, and then fewer minutes, covers more.
pub data Shortfall {
  tasks: Int = 0,    // Activities that lack a helper, apart from those that may change hands.
  minutes: Int = 0,  // Each missing helper's minutes, and the time alone that's reported.
}

pub Shortfall is Ordered

pub fn Plan.shortfall(self) -> Shortfall {
  var total = Shortfall { minutes: @long_gaps().sum(gap => Int(gap.size())) }
  for index, slot in @day.slots {
    missing = @uncovered(index).sum(span => Int(span.size()))
    if missing == 0 { continue }
    if slot.activity.helpers == 2 or not slot.activity.is_background { total.tasks += 1 }
    has_nobody = @shifts.all(shift => shift.duty_times(index).is_empty())
    total.minutes += if has_nobody { slot.activity.helpers * missing } else { missing }
  }

  total
}
