// Something that the employer wants to do, and the time that it's given in a day.
import server/store
import ./clock { day_length, Length, Span }
import ./words { Name }

pub type Helpers = Int where 0 <= it <= 2

pub data Activity {
  name: Name,
  wish: Span,  // When the employer asked for it.
  helpers: Helpers = 1,
  skill: Name? = none,       // What each helper has to be able to do.
  travel_there: Length = 0,  // The helpers come along on both journeys.
  travel_back: Length = 0,
  is_background: Bool = false,  // As work or sleep is. Other activities may take place inside it.
  place: Text? = none,
}

// Whether the activity may take place at that time, with its journeys inside the day.
pub fn Activity.allows(self, span: Span) -> Bool {
  span == @wish and @travel_there <= span.from and span.to + @travel_back <= day_length
}

// An activity at a time that it allows.
pub type Slot { pub readonly activity: Activity, pub readonly span: Span }
  // **Fixed activities.** A fixed activity is at exactly the time that was asked for.
  claim @span == @activity.wish
  claim @activity.travel_there <= @span.from and @span.to + @activity.travel_back <= day_length

pub Slot is store.Row

pub fn Activity.at(self, span: Span) -> Slot? {
  claim (result is not none) == @allows(span)
  claim if result is some(slot) { slot.activity == self and slot.span == span }

  if @allows(span) { Slot { activity: self, span } } else { none }
}

// The whole time that the activity takes up, and for which it needs its helpers.
pub fn Slot.with_travel(self) -> Span {
  claim result.from == @span.from - @activity.travel_there
  claim result.to == @span.to + @activity.travel_back

  Span { from: @span.from - @activity.travel_there, to: @span.to + @activity.travel_back }
}

// Whether `inner` takes place inside this background activity, and not on its journeys.
fn Slot.hosts(self, inner: Slot) -> Bool {
  @activity.is_background
    and not inner.activity.is_background
    and @span.contains(inner.with_travel())
}

pub fn Slot.clashes_with(self, other: Slot) -> Bool {
  @with_travel().overlaps(other.with_travel()) and not @hosts(other) and not other.hosts(self)
}
