// Something that the employer wants to do, and the time that it's given in a day.
import server/store
import ./clock { day_length, Length, Span }
import ./words { Name }

pub type Helpers = Int where 0 <= it <= 2

pub data Activity {
  name: Name,
  wish: Span,            // When the employer asked for it.
  window: Span? = none,  // It may move anywhere inside this. With none, it is fixed.
  after: Name? = none,   // Another activity, which has to be over before this one begins.
  during: Name? = none,  // A background activity, which this one takes place inside.
  helpers: Helpers = 1,
  skill: Name? = none,       // What each helper has to be able to do.
  travel_there: Length = 0,  // The helpers come along on both journeys.
  travel_back: Length = 0,
  is_background: Bool = false,  // As work or sleep is. Other activities may take place inside it.
  gap: Length? = none,  // The longest that the employer may then be left alone (see gaps.stet).
  place: Text? = none,
}

pub fn Activity.is_movable(self) -> Bool { @window is not none }

// Whether it has to be done whole, by the same people. Only a background activity for one may
// change hands.
pub fn Activity.is_task(self) -> Bool { @helpers == 2 or not @is_background }

// Whether it ends a gap that's running. One that may move has to set another, or moving it could
// leave the employer alone for longer.
pub fn Activity.ends_gaps(self) -> Bool { @helpers > 0 and (not @is_movable() or @gap is not none) }

// The earliest that it may start, and the latest that it may end.
pub fn Activity.limits(self) -> Span { @window else @wish }

pub fn Activity.follows(self, other: Activity) -> Bool {
  @after is some(name) and name == other.name
}

pub fn Activity.is_during(self, other: Activity) -> Bool {
  @during is some(name) and name == other.name
}

// Whether the activity may take place at that time, with its journeys inside the day.
pub fn Activity.allows(self, span: Span) -> Bool {
  @limits().contains(span)
    and span.size() == @wish.size()
    and @travel_there <= span.from
    and span.to + @travel_back <= day_length
}

// An activity at a time that it allows.
pub type Slot { pub readonly activity: Activity, pub readonly span: Span }
  // **Fixed activities.** A fixed activity is at exactly the time that was asked for.
  claim if @activity.window is none { @span == @activity.wish }
  // **Movable activities.** One that may move keeps its length, and stays inside its window.
  claim if @activity.window is some(window) {
    window.from <= @span.from
      and @span.to <= window.to
      and @span.to - @span.from == @activity.wish.to - @activity.wish.from
  }
  claim @activity.travel_there <= @span.from and @span.to + @activity.travel_back <= day_length

pub Slot is store.Row

pub fn Activity.at(self, span: Span) -> Slot? {
  claim (result is not none) == @allows(span)
  claim if result is some(slot) { slot.activity == self and slot.span == span }

  if @allows(span) { Slot { activity: self, span } } else { none }
}

// The whole time that the activity takes up, and for which it needs its helpers.
pub fn Slot.with_travel(self) -> Span {
  claim result.from == @span.from - @activity.travel_there
  claim result.to == @span.to + @activity.travel_back

  Span { from: @span.from - @activity.travel_there, to: @span.to + @activity.travel_back }
}

pub fn Slot.minutes_moved(self) -> Int { (@span.from - @activity.wish.from).abs() }

pub fn Slot.is_too_early_for(self, other: Slot) -> Bool {
  @span.from < other.span.to and @activity.follows(other.activity)
}

pub fn Slot.clashes_with(self, other: Slot) -> Bool {
  if @is_too_early_for(other) or other.is_too_early_for(self) { return true }

  if @activity.is_during(other.activity) or other.activity.is_during(@activity) {
    return @sticks_out_of(other) or other.sticks_out_of(self)
  }

  @with_travel().overlaps(other.with_travel())
}

// An inner activity has to be inside its background one, and not on that one's journeys.
pub fn Slot.sticks_out_of(self, other: Slot) -> Bool {
  @activity.is_during(other.activity) and not other.span.contains(@with_travel())
}
