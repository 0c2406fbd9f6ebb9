// What a plan leaves uncovered. That's worked out from the shifts themselves, so the search that
// made them can't hide anything.
part of plan

// What "All covered" means: each activity has its help, and the employer is never alone too long.
pub spec fn Plan.is_covered(self) -> Bool {
  (every index in 0..@day.slots.size { @has_help(index) })
    and every stretch: Span { not @is_alone_too_long(stretch) }
}

// Whether anything is UNCOVERED. comparing.stet measures how much.
pub fn Plan.lacks_cover(self) -> Bool {
  claim result != @is_covered()

  for index in 0..@day.slots.size {
    if not @uncovered(index).is_empty() { return true }
  }

  not @long_gaps().is_empty()
}

// ## Missing help

// Whether this shift and one of its duties both last for the whole activity, and both journeys.
pub spec fn Plan.stays_for(self, index: Size, shift: Shift) -> Bool {
  slot = @day.slots[index]
  from = slot.span.from - slot.activity.travel_there
  to = slot.span.to + slot.activity.travel_back
  shift.span.from <= from and to <= shift.span.to and any duty in shift.duties {
    duty.slot == index and duty.span.from <= from and to <= duty.span.to
  }
}

pub spec fn Plan.has_both(self, index: Size) -> Bool {
  any first in @shifts {
    any second in @shifts {
      first.assistant != second.assistant and @stays_for(index, first) and @stays_for(index, second)
    }
  }
}

// Whether an activity has all the help that it needs, on its journeys too.
pub spec fn Plan.has_help(self, index: Size) -> Bool {
  slot = @day.slots.get(index) else return false
  match slot.activity.helpers {
    0 => true
    1 => every minute: Span {
      if minute.size() == 1 and slot.with_travel().contains(minute) {
        @shifts.any(shift => shift.helps_throughout(index, minute))
      }
    }
    else => @has_both(index)
  }
}

// Returns the times at which an activity lacks a helper.
pub fn Plan.uncovered(self, index: Size) -> List<Span> {
  require index < @day.slots.size

  // **Two helpers.** Such a task is covered exactly when two different people stay for all of it.
  claim if @day.slots[index].activity.helpers == 2 { result.is_empty() == @has_both(index) }

  // **One helper.** Every minute of such a task has someone on duty for it, or else is reported.
  claim if @day.slots[index].activity.helpers == 1 {
    every minute: Span {
      if minute.size() == 1 and @day.slots[index].with_travel().contains(minute) {
        result.any(span => span.contains(minute))
          != @shifts.any(shift => shift.helps_throughout(index, minute))
      }
    }
  }

  claim result.is_empty() == @has_help(index)

  slot = @day.slots[index]
  whole = slot.with_travel()
  match slot.activity.helpers {
    0 => []
    1 => {
      missing = clock.gaps_in(whole, @shifts.flat_map(shift => shift.duty_times(index)))
      prove if missing.first() is some(gap) {
        minute = Span { from: gap.from, to: gap.from + 1 }
        whole.contains(minute) and not @shifts.any(shift => shift.helps_throughout(index, minute))
      }

      missing
    }
    else => if @has_pair(index, whole) { [] } else { [whole] }
  }
}

fn Plan.has_pair(self, index: Size, whole: Span) -> Bool {
  @shifts.any(first => {
    first.helps_throughout(index, whole)
      and @shifts.any(
        second => second.assistant != first.assistant and second.helps_throughout(index, whole)
      )
  })
}

// ## Time alone

pub spec fn Plan.is_alone(self, stretch: Span) -> Bool {
  every shift in @shifts {
    shift.span.to <= stretch.from or stretch.to <= shift.span.from
  }
}

pub spec fn Plan.is_alone_too_long(self, stretch: Span) -> Bool {
  @is_alone(stretch) and gaps.is_too_long(@day, @overnight, stretch)
}

// Returns the times at which the employer would be alone for longer than they accept.
pub fn Plan.long_gaps(self) -> List<Span> {
  // **Time alone.** Every such stretch is reported, and no minute that isn't part of one.
  claim every stretch: Span {
    if @is_alone_too_long(stretch) {
      any gap in result { gap.contains(stretch) }
    }
  }

  claim every minute: Minute {
    if clock.has_minute(result, minute) {
      any stretch: Span {
        @is_alone_too_long(stretch) and stretch.from <= minute < stretch.to
      }
    }
  }

  claim result.is_empty() == every stretch: Span { not @is_alone_too_long(stretch) }

  present = @shifts.map(shift => shift.span)
  clock.merge(gaps.watches(@day, @overnight).flat_map(watch => watch.breaches(present)))
}

// Whether the employer would be alone for too long at a time that the other plan doesn't report.
pub fn Plan.has_gap_beyond(self, other: Plan) -> Bool {
  known = other.long_gaps()
  @long_gaps().any(gap => not known.any(each => each.contains(gap)))
}

// The gap that's still running when the day ends, if any.
pub fn Plan.overnight_after(self) -> Overnight? {
  claim never panics

  gaps.overnight_after(@day, @overnight, @left_at())
}

// How long a gap from the night before runs on with nobody there.
pub fn Plan.alone_until(self) -> Minute {
  min(gaps.gap_end(@day, 0), @shifts.map(shift => shift.span.from).min() else day_length)
}

// When the last assistant leaves, or 0 if nobody comes.
fn Plan.left_at(self) -> Minute {
  claim every shift in @shifts { shift.span.to <= result }
  claim result == 0 or any shift in @shifts { shift.span.to == result }

  @shifts.map(shift => shift.span.to).max() else 0
}
