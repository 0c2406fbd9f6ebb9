// Shifts on the days around the one that's being planned, and what they leave someone free to work.
import ./clock { day_length, Span }
import ./shift { may_follow, Shift, Worker }
import ./team { AssistantId, Hours }

// The longest break is two journeys of a day each, so shifts that are further apart can't clash.
pub type Distance = Int where -2 <= it <= 2

// A shift on a day that's `days` later, or earlier if that's negative.
pub data Nearby { assistant: AssistantId, days: Distance, span: Span }

pub fn seen_from(days: Distance, shifts: [Shift]) -> List<Nearby> {
  shifts.map(shift => Nearby { assistant: shift.assistant, days, span: shift.span })
}

// Its times, counted from the start of the day that's being planned.
fn Nearby.from(self) -> Int { @days * day_length + @span.from }

fn Nearby.to(self) -> Int { @days * day_length + @span.to }

// The time between it and a shift on the day that's being planned.
pub fn Nearby.rest_from(self, span: Span) -> Int {
  if @days < 0 { span.from - @to() } else { @from() - span.to }
}

// ## The rule

// Whether the shift's assistant may work it as well as each of their own that's nearby.
pub spec fn is_clear(crew: [Worker], shift: Shift, others: [Nearby]) -> Bool {
  worker = crew.first_where(each => each.id == shift.assistant) else return true
  every other in others {
    if other.assistant == worker.id { go_together(worker, shift.span, other) }
  }
}

pub spec fn go_together(worker: Worker, span: Span, other: Nearby) -> Bool {
  if other.days < 0 {
    return may_follow(worker.terms, other.span, -other.days, span)
  }

  may_follow(worker.terms, span, other.days, other.span)
}

pub fn allow(crew: [Worker], shift: Shift, others: [Nearby]) -> Bool {
  claim result == is_clear(crew, shift, others)

  worker = crew.first_where(each => each.id == shift.assistant) else return true
  can_add(worker, shift.span, others)
}

pub fn can_add(worker: Worker, span: Span, others: [Nearby]) -> Bool {
  others.all(other => {
    if other.assistant != worker.id { return true }
    rest = other.rest_from(span)
    if rest == 0 {
      return span.size() + other.span.size() <= worker.terms.longest
    }

    rest >= worker.break_length()
  })
}

// ## For the search

// Returns the worker with just the hours that their nearby shifts leave. Those are the hours
// between their breaks, and any that they could add to a shift that ends or starts at 04:00. The
// latest come first, since they may overlap.
pub fn narrowed(worker: Worker, others: [Nearby]) -> Worker {
  own = others.filter(other => other.assistant == worker.id)
  last = own.filter(other => other.days < 0).max_by(other => other.to())
  next = own.filter(other => other.days > 0).min_by(other => other.from())
  free_from = last.map(other => other.to() + worker.break_length()) else 0
  free_until = next.map(other => other.from() - worker.break_length()) else day_length

  var hours = hours_within(worker, free_from, free_until, own)
  if last is some(other) and other.to() == 0 {
    until = min(worker.terms.longest - other.span.size(), free_until)
    hours += hours_within(worker, 0, until, own)
  }

  if next is some(other) and other.from() == day_length {
    from = max(day_length - (worker.terms.longest - other.span.size()), free_from)
    hours = hours_within(worker, from, day_length, own) + hours
  }

  Worker { ..worker, hours, free_from, free_until }
}

// Their hours between two times, unless a shift for all of that time would clash with another.
fn hours_within(worker: Worker, from: Int, to: Int, own: [Nearby]) -> Hours {
  whole = clock.span_of(max(from, 0), min(to, day_length)) else return []
  if not can_add(worker, whole, own) { return [] }
  worker.hours.filter_map(span => clock.span_of(max(span.from, from), min(span.to, to)))
}
