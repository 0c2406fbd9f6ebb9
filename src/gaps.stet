// The longest acceptable gaps: when the employer mustn't be left alone for long.
import ./clock { day_length, Length, Minute, Span }
import ./day { Day }

// ## The rule

// Whether the employer may not be alone for all of `stretch`, given the gap from the night before.
pub spec fn is_too_long(day: Day, overnight: Overnight?, stretch: Span) -> Bool {
  if overnight is some(night) and is_before_help(day, 0, stretch.to) {
    if stretch.to - stretch.from > if stretch.from == 0 { night.due } else { night.limit } {
      return true
    }
  }

  any slot in day.slots {
    slot.activity.gap is some(limit)
      and stretch.to - stretch.from > limit
      and slot.with_travel().from <= stretch.from
      and is_before_help(day, slot.with_travel().to, stretch.to)
  }
}

// Whether no activity needs a helper between these two times.
pub spec fn is_before_help(day: Day, from: Int, to: Int) -> Bool {
  to <= from or every slot in day.slots {
    slot.activity.helpers == 0 or slot.with_travel().to <= from or to <= slot.with_travel().from
  }
}

// ## Finding the stretches that break it

// During `span`, the employer is never to be alone for more than `limit` at a stretch. They've
// already been alone for `head_start` when it begins.
pub data Watch { span: Span, limit: Length, head_start: Length = 0 }

// A gap that runs on from the day before. Someone is needed by `due`, and then every `limit`.
pub data Overnight { due: Minute, limit: Length } where due <= limit

// An activity's gap applies from its start until the next one that needs a helper.
pub fn watches(day: Day, overnight: Overnight?) -> List<Watch> {
  claim every stretch: Span {
    is_too_long(day, overnight, stretch) == any watch in result { watch.forbids(stretch) }
  }

  var found = day.slots.filter_map(slot => {
    limit = try slot.activity.gap
    Span { from, to } = slot.with_travel()
    Watch { span: Span { from, to: next_help(day, to) }, limit }
  })

  if overnight is some(night) and clock.span_of(0, next_help(day, 0)) is some(span) {
    found.push(Watch { span, limit: night.limit, head_start: night.limit - night.due })
  }

  found
}

// When help is next needed from `now` on, or else the end of the day.
fn next_help(day: Day, now: Minute) -> Minute {
  claim result >= now
  claim every until: Minute { (until <= result) == is_before_help(day, now, until) }

  day.slots
      .filter(slot => slot.activity.helpers > 0 and slot.with_travel().to > now)
      .map(slot => max(slot.with_travel().from, now))
      .min()
    else day_length
}

// How long the employer may be alone if they're left at `from`.
fn Watch.limit_from(self, from: Int) -> Int {
  if from <= @span.from { @limit - @head_start } else { @limit }
}

// When someone is next needed, if the employer is left at `from`.
fn Watch.due_from(self, from: Int) -> Int { max(from, @span.from) + @limit_from(from) }

pub spec fn Watch.forbids(self, stretch: Span) -> Bool {
  earlier = if stretch.from == @span.from { @head_start } else { 0 }
  @span.contains(stretch) and earlier + stretch.to - stretch.from > @limit
}

pub spec fn Watch.is_breached_by(self, stretch: Span, present: [Span]) -> Bool {
  @forbids(stretch) and clock.is_bare(stretch, @span, present)
}

// Returns the stretches in which nobody is `present` for longer than the watch allows.
pub fn Watch.breaches(self, present: [Span]) -> List<Span> {
  // **Gaps.** Any such stretch is reported, and nothing else is.
  claim every stretch: Span {
    if @is_breached_by(stretch, present) {
      any breach in result { breach.contains(stretch) }
    }
  }

  claim every breach in result { @is_breached_by(breach, present) }

  clock.gaps_in(@span, present).filter(gap => gap.size() > @limit_from(gap.from))
}

// What the next day inherits, if the last assistant leaves at `left_at`.
pub fn overnight_after(watches: [Watch], left_at: Minute) -> Overnight? {
  open = watches.filter(watch => watch.span.to == day_length)
  due = try open.map(watch => watch.due_from(left_at) - day_length).min()

  // Someone who is overdue already is needed as soon as the day begins.
  Overnight { due: max(due, 0), limit: try open.map(watch => watch.limit).min() }
}

// Someone is needed by `due`, and then every `limit` minutes until `end`.
pub data Deadline { due: Int, end: Int, limit: Length }

// Returns the first deadline that passes if the employer is alone from `from` until `to`.
pub fn first_deadline(watches: [Watch], from: Int, to: Int) -> Deadline? {
  var first: Deadline? = none
  for watch in watches {
    due = watch.due_from(from)
    end = min(to, watch.span.to)
    if due < min(end, first?.due else end) { first = Deadline { due, end, limit: watch.limit } }
  }

  first
}
