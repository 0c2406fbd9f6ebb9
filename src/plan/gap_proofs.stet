// Proves that a plan loses no gap, within its day or on the way into the next.
part of plan

// **No gap is lost.** Until some other activity takes place, apart from one that it's inside, an
// activity's gap is enforced, and at 04:00 it's handed on. This doesn't rely on gaps.stet's rule.
pub proof fn no_gap_is_lost(plan: Plan, slot: Slot, limit: Int, until: Minute) {
  require fit_together(plan.day.slots), plan.day.slots.has(slot), slot.activity.gap == limit
  require every other in plan.day.slots {
    other == slot
      or slot.activity.during == other.activity.name
      or other.with_travel().to <= slot.with_travel().from
      or until <= other.with_travel().from
  }

  claim every stretch: Span {
    if slot.with_travel().from <= stretch.from
        and stretch.to <= until
        and stretch.size() > limit
        and plan.is_alone(stretch) {
      any gap in plan.long_gaps() { gap.contains(stretch) }
    }
  }

  claim if until == day_length {
    plan.overnight_after() is some(night) and night.limit <= limit
  }
}

// **All of a background activity.** Its gap is enforced until it ends, whatever is inside it.
pub proof fn gap_holds_throughout(plan: Plan, slot: Slot, stretch: Span) {
  require plan.day.slots.has(slot), slot.with_travel().contains(stretch), plan.is_alone(stretch)
  require slot.activity.gap is some(limit) and stretch.size() > limit

  claim any gap in plan.long_gaps() { gap.contains(stretch) }
}

// **Through the night.** If the employer is alone from one evening into the next morning, for
// longer than an activity's gap and before anything ends that gap, the second day's plan reports
// it.
pub proof fn long_night_is_reported(
  first: Plan,
  second: Plan,
  bed: Slot,
  evening: Span,
  morning: Span,
) {
  require first.day.slots.has(bed), bed.with_travel().from <= evening.from
  require evening.to == day_length, first.is_alone(evening)
  require morning.from == 0, second.is_alone(morning)
  require gaps.runs_on(first.day, bed.with_travel().to, day_length)
  require not gaps.is_taken_over(first.day, bed)
  require gaps.runs_on(second.day, 0, morning.to)
  require bed.activity.gap is some(limit) and evening.size() + morning.size() > limit

  claim any gap in second.with_overnight(first.overnight_after()).long_gaps() {
    gap.contains(morning)
  }
}

pub proof fn Plan.forgets_the_night(self, night: Overnight?) {
  claim if @day.ends_gaps() {
    @with_overnight(night).overnight_after() == @with_overnight(none).overnight_after()
  }
}
