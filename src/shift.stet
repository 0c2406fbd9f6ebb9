// One assistant's shift: what it's paid, and whether they can work it.
import ./activity { Activity }
import ./clock { day_length, Length, Span }
import ./team { AssistantId, Hours, Terms }
import ./words { Name }

const shortest_break = 60

// An assistant, with their hours on the date that's being planned.
pub data Worker {
  id: AssistantId,
  name: Name,
  terms: Terms,
  hours: Hours,
  free_from: Int = 0,  // When their break ends, after a shift on an earlier day (see nearby.stet).
  free_until: Int = day_length,  // When it has to begin, before one on a later day.
  allowance: Int? = none,  // The most that they may be paid for on this date.
  premium: Int = 0,  // The search counts their pay as this many percent more, to save their hours.
}

// What the rest of the week leaves of someone's weekly hours. It's negative if they're over
// already.
pub data Allowance { assistant: AssistantId, minutes: Int }

// The shortest shift that has all of `span` and leaves no break that's too short. The only way to
// work during a break is to do without it, by going on through 04:00.
pub fn Worker.shift_around(self, span: Span) -> Span {
  Span {
    from: if span.from < @free_from { 0 } else { span.from },
    to: if span.to > @free_until { day_length } else { span.to },
  }
}

pub fn Worker.is_available(self, span: Span) -> Bool { @hours.any(hours => hours.contains(span)) }

pub fn Worker.can_work(self, span: Span) -> Bool {
  span.size() <= @terms.longest and @is_available(span)
}

pub fn Worker.can_help_with(self, activity: Activity) -> Bool {
  skill = activity.skill else return true
  @terms.skills.has(skill)
}

// Between two shifts, they need a rest, and the time to get home and back.
pub fn Worker.break_length(self) -> Int { max(shortest_break, 2 * @terms.travel) }

// Whether one person may work `first`, and then `second` on a day that's `days` later. Shifts that
// meet at 04:00 count as one, and any others need an hour, and time to get home and back.
pub spec fn may_follow(terms: Terms, first: Span, days: Int, second: Span) -> Bool {
  rest = days * 24 * 60 + second.from - first.to
  if rest == 0 { return first.size() + second.size() <= terms.longest }
  rest >= 60 and rest >= 2 * terms.travel
}

// Help with one activity, which is known by its position in the day's slots.
pub data Duty { slot: Size, span: Span }

// The name and the pay terms are copies, so a later change to the team doesn't alter what it cost.
pub data Shift {
  assistant: AssistantId,
  name: Name,
  span: Span,
  minimum: Length,
  travel: Length,
  duties: List<Duty>,
} where duties.all(duty => span.from <= duty.span.from and duty.span.to <= span.to)

pub fn Worker.shift(self, span: Span, duties: List<Duty>) -> Shift {
  Shift {
    assistant: @id,
    name: @name,
    span,
    minimum: @terms.minimum,
    travel: @terms.travel,
    duties,
  }
}

pub fn pay_for(span: Span, minimum: Length, travel: Length) -> Int {
  max(span.size(), minimum) + 2 * travel
}

pub fn Shift.paid_minutes(self) -> Int {
  // **Pay.** Apart from both journeys, nobody is paid for less than they work or than their
  // minimum.
  claim result - 2 * @travel >= @span.to - @span.from and result - 2 * @travel >= @minimum
  claim result - 2 * @travel == @span.to - @span.from or result - 2 * @travel == @minimum

  pay_for(@span, @minimum, @travel)
}

// Whether they book the same assistant for the same times, whatever their duties.
pub fn Shift.is_same_booking(self, other: Shift) -> Bool {
  (@assistant, @span) == (other.assistant, other.span)
}

// Whether one duty of this shift is to help with that slot for all of `span`.
pub fn Shift.helps_throughout(self, slot: Size, span: Span) -> Bool {
  @duties.any(duty => duty.slot == slot and duty.span.contains(span))
}

pub fn Shift.duty_times(self, slot: Size) -> List<Span> {
  @duties.filter(duty => duty.slot == slot).map(duty => duty.span)
}
