// The longest acceptable gaps: when the employer mustn't be left alone for long.
import ./activity { Slot }
import ./clock { day_length, Length, Minute, Span }
import ./day { Day }

// ## The rule

// Whether the employer may not be alone for all of `stretch`, given the gap from the night before.
pub spec fn is_too_long(day: Day, overnight: Overnight?, stretch: Span) -> Bool {
  if overnight is some(night) and runs_on(day, 0, stretch.to) {
    if stretch.to - stretch.from > if stretch.from == 0 { night.due } else { night.limit } {
      return true
    }
  }

  any slot in day.slots {
    slot.activity.gap is some(limit)
      and stretch.to - stretch.from > limit
      and slot.with_travel().from <= stretch.from
      and runs_on(day, slot.with_travel().to, stretch.to)
      and (stretch.to <= slot.with_travel().to or not is_taken_over(day, slot))
  }
}

// Whether a gap runs on between these two times. Any activity that begins in between has no helper,
// or is movable and has no gap of its own.
pub spec fn runs_on(day: Day, from: Int, to: Int) -> Bool {
  every slot in day.slots {
    slot.activity.helpers == 0
      or (slot.activity.window is not none and slot.activity.gap is none)
      or slot.with_travel().from < from
      or to <= slot.with_travel().from
  }
}

// Whether a background activity's gap stops at its end, since one inside it has a helper and a gap
// that's still running then. Two that are each during the other both keep their gaps.
pub spec fn is_taken_over(day: Day, outer: Slot) -> Bool {
  any inner in day.slots {
    inner.activity.during == outer.activity.name
      and outer.activity.during != inner.activity.name
      and inner.activity.helpers > 0
      and inner.activity.gap is not none
      and runs_on(day, inner.with_travel().to, outer.with_travel().to)
  }
}

// Whether a gap is still running when the day ends, and by itself would hand on `night`.
pub spec fn hands_on(day: Day, overnight: Overnight?, left_at: Int, night: Overnight) -> Bool {
  (overnight is some(earlier) and night_hands_on(day, earlier, left_at, night))
    or any slot in day.slots { slot_hands_on(day, slot, left_at, night) }
}

pub spec fn slot_hands_on(day: Day, slot: Slot, left_at: Int, night: Overnight) -> Bool {
  slot.activity.gap == night.limit
    and runs_on(day, slot.with_travel().to, day_length)
    and not is_taken_over(day, slot)
    and night.due == max(max(slot.with_travel().from, left_at) + night.limit - day_length, 0)
}

pub spec fn night_hands_on(day: Day, earlier: Overnight, left_at: Int, night: Overnight) -> Bool {
  due = if left_at == 0 { earlier.due } else { left_at + earlier.limit }
  night.limit == earlier.limit
    and runs_on(day, 0, day_length)
    and night.due == max(due - day_length, 0)
}

// **Moving lifts no gap.** Wherever the activities that have no gap of their own are moved, the
// same stretches are too long, and the same gaps are handed on.
pub proof fn moving_lifts_no_gap(day: Day, moved: Day, overnight: Overnight?) {
  require moved.slots.size == day.slots.size
  require every i, slot in day.slots {
    moved.slots[i].activity == slot.activity
      and if slot.activity.gap is not none { moved.slots[i].span == slot.span }
  }

  claim every stretch: Span {
    is_too_long(moved, overnight, stretch) == is_too_long(day, overnight, stretch)
  }

  claim every left_at: Minute {
    every night: Overnight {
      hands_on(moved, overnight, left_at, night) == hands_on(day, overnight, left_at, night)
    }
  }
}

// ## Finding the stretches that break it

// During `span`, the employer is never to be alone for more than `limit` at a stretch. They've
// already been alone for `head_start` when it begins.
pub data Watch {
  span: Span,
  limit: Length,
  head_start: Length = 0,
  is_taken_over: Bool = false,  // If so, it stops even if `span` lasts until 04:00.
}

fn Watch.outlasts_the_day(self) -> Bool { @span.to == day_length and not @is_taken_over }

// A gap that runs on from the day before. Someone is needed by `due`, and then every `limit`.
pub data Overnight { due: Minute, limit: Length } where due <= limit

// An activity's gap applies from its start until the next one that ends gaps, or only until its own
// end if one that's inside it takes over.
pub fn watches(day: Day, overnight: Overnight?) -> List<Watch> {
  claim every stretch: Span {
    is_too_long(day, overnight, stretch) == any watch in result { watch.forbids(stretch) }
  }

  claim every left_at: Minute {
    every night: Overnight {
      hands_on(day, overnight, left_at, night)
        == any watch in result { watch.carried_over(left_at) == night }
    }
  }

  var found = day.slots.filter_map(slot => slot_watch(day, slot))
  if overnight is some(night) and night_watch(day, night) is some(watch) { found.push(watch) }
  found
}

fn slot_watch(day: Day, slot: Slot) -> Watch? {
  claim every left_at: Minute {
    every night: Overnight {
      slot_hands_on(day, slot, left_at, night)
        == (result is some(watch) and watch.carried_over(left_at) == night)
    }
  }

  limit = try slot.activity.gap
  Span { from, to } = slot.with_travel()
  if day.slots.any(inner => takes_over(day, inner, slot)) {
    return Watch { span: Span { from, to }, limit, is_taken_over: true }
  }

  Watch { span: Span { from, to: gap_end(day, to) }, limit }
}

fn takes_over(day: Day, inner: Slot, outer: Slot) -> Bool {
  inner.activity.is_during(outer.activity)
    and not outer.activity.is_during(inner.activity)
    and inner.activity.helpers > 0
    and inner.activity.gap is not none
    and gap_end(day, inner.with_travel().to) >= outer.with_travel().to
}

fn night_watch(day: Day, earlier: Overnight) -> Watch? {
  claim every left_at: Minute {
    every night: Overnight {
      night_hands_on(day, earlier, left_at, night)
        == (result is some(watch) and watch.carried_over(left_at) == night)
    }
  }

  span = try clock.span_of(0, gap_end(day, 0))
  Watch { span, limit: earlier.limit, head_start: earlier.limit - earlier.due }
}

// When a gap that's running at `now` ends, or else the end of the day. An activity that has already
// begun doesn't end it, since the gap's own may be inside that one.
pub fn gap_end(day: Day, now: Minute) -> Minute {
  claim result >= now
  claim every until: Minute { (until <= result) == runs_on(day, now, until) }

  day.slots
      .filter(slot => slot.activity.ends_gaps() and slot.with_travel().from >= now)
      .map(slot => slot.with_travel().from)
      .min()
    else day_length
}

// How long the employer may be alone if they're left at `from`.
fn Watch.limit_from(self, from: Int) -> Int {
  if from <= @span.from { @limit - @head_start } else { @limit }
}

// When someone is next needed, if the employer is left at `from`.
fn Watch.due_from(self, from: Int) -> Int { max(from, @span.from) + @limit_from(from) }

pub spec fn Watch.forbids(self, stretch: Span) -> Bool {
  earlier = if stretch.from == @span.from { @head_start } else { 0 }
  @span.contains(stretch) and earlier + stretch.to - stretch.from > @limit
}

pub spec fn Watch.is_breached_by(self, stretch: Span, present: [Span]) -> Bool {
  @forbids(stretch) and clock.is_bare(stretch, @span, present)
}

// Returns the stretches in which nobody is `present` for longer than the watch allows.
pub fn Watch.breaches(self, present: [Span]) -> List<Span> {
  // **Gaps.** Any such stretch is reported, and nothing else is.
  claim every stretch: Span {
    if @is_breached_by(stretch, present) {
      any breach in result { breach.contains(stretch) }
    }
  }

  claim every breach in result { @is_breached_by(breach, present) }

  clock.gaps_in(@span, present).filter(gap => gap.size() > @limit_from(gap.from))
}

// What the next day inherits, if the last assistant leaves at `left_at`.
pub fn overnight_after(day: Day, overnight: Overnight?, left_at: Minute) -> Overnight? {
  claim never panics

  // **Nights.** It's as strict as each gap that's still running, and no stricter than they are.
  claim every night: Overnight {
    if hands_on(day, overnight, left_at, night) {
      result is some(next) and next.due <= night.due and next.limit <= night.limit
    }
  }

  claim if result is some(next) {
    (any night: Overnight {
      hands_on(day, overnight, left_at, night) and night.due == next.due
    })
      and any night: Overnight {
        hands_on(day, overnight, left_at, night) and night.limit == next.limit
      }
  }

  nights = watches(day, overnight).filter_map(watch => watch.carried_over(left_at))
  soonest = try nights.min_by(night => night.due)
  strictest = try nights.min_by(night => night.limit)
  Overnight { due: soonest.due, limit: strictest.limit }
}

// Someone who is overdue already is needed as soon as the next day begins.
fn Watch.carried_over(self, left_at: Minute) -> Overnight? {
  if not @outlasts_the_day() { return none }
  Overnight { due: max(@due_from(left_at) - day_length, 0), limit: @limit }
}

// Someone is needed by `due`, and then every `limit` minutes until `end`.
pub data Deadline { due: Int, end: Int, limit: Length }

// Returns the first deadline that passes if the employer is alone from `from` until `to`. One that
// passed before `given_up_until`, and whose gap is still running, falls due again then. If `to` is
// in the next day, a gap that's running at 04:00 goes on until then.
pub fn first_deadline(watches: [Watch], from: Int, to: Int, given_up_until: Int) -> Deadline? {
  var first: Deadline? = none
  for watch in watches {
    due = max(watch.due_from(from), given_up_until)
    end = if watch.outlasts_the_day() { to } else { min(to, watch.span.to) }
    if due < min(end, first?.due else end) { first = Deadline { due, end, limit: watch.limit } }
  }

  first
}
