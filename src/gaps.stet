// The longest acceptable gaps: when the employer mustn't be left alone for long.
import ./activity { Slot }
import ./clock { day_length, Length, Span }
import ./day { Day }

// During `span`, the employer is never to be alone for more than `limit` at a stretch.
pub data Watch { span: Span, limit: Length }

// An activity's gap applies from its start until the next one that needs a helper.
pub fn watches(day: Day) -> List<Watch> {
  day.slots.filter_map(slot => {
    limit = try slot.activity.gap
    Watch { span: Span { from: slot.with_travel().from, to: next_help(day, slot) }, limit }
  })
}

// When help is next needed once `slot` is over, or else the end of the day.
fn next_help(day: Day, slot: Slot) -> Int {
  end = slot.with_travel().to
  day.slots
      .filter(other => other.activity.helpers > 0 and other.with_travel().to > end)
      .map(other => max(other.with_travel().from, end))
      .min()
    else day_length
}

// Returns the stretches in which nobody is `present` for longer than the watch allows.
pub fn Watch.breaches(self, present: [Span]) -> List<Span> {
  // **Gaps.** Any such stretch is reported, and nothing else is.
  claim every stretch: Span {
    if clock.is_bare(stretch, @span, present) and stretch.size() > @limit {
      any breach in result { breach.contains(stretch) }
    }
  }

  claim every breach in result {
    clock.is_bare(breach, @span, present) and breach.size() > @limit
  }

  clock.gaps_in(@span, present).filter(gap => gap.size() > @limit)
}

// Someone is needed by `due`, and then every `limit` minutes until `end`.
pub data Deadline { due: Int, end: Int, limit: Length }

// Returns the first deadline that passes if the employer is alone from `from` until `to`.
pub fn first_deadline(watches: [Watch], from: Int, to: Int) -> Deadline? {
  var first: Deadline? = none
  for watch in watches {
    due = max(from, watch.span.from) + watch.limit
    end = min(to, watch.span.to)
    if due < min(end, first?.due else end) { first = Deadline { due, end, limit: watch.limit } }
  }

  first
}
