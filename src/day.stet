// The day that the employer wants: each of its activities, at a time that clashes with no other.
import server/store
import ./activity { Activity, Slot }
import ./clock { Span }
import ./refusal { because, Refusal }
import ./room
import ./words { is_same_name }

pub const max_activities = 48

// The slots are in the order that their activities were entered.
pub type Day { pub readonly slots: List<Slot> = [] }

pub Day is store.Row

pub fn Day.empty() -> Day { Day {} }

pub fn Day.activities(self) -> List<Activity> { @slots.map(slot => slot.activity) }

pub fn Day.ends_gaps(self) -> Bool { @slots.any(slot => slot.activity.ends_gaps()) }

// Whether the day has exactly these activities.
pub spec fn Day.holds(self, activities: [Activity]) -> Bool {
  @slots.size == activities.size and every i, slot in @slots { slot.activity == activities[i] }
}

// Whether each activity comes after any that it follows, is inside any that it's during, and
// overlaps no other.
pub spec fn fit_together(slots: [Slot]) -> Bool {
  every i, slot in slots {
    every k, other in slots { i == k or fits_with(slot, other) }
  }
}

pub spec fn fits_with(slot: Slot, other: Slot) -> Bool {
  (own, others) = (slot.with_travel(), other.with_travel())
  if slot.activity.after == other.activity.name and slot.span.from < other.span.to { return false }
  if slot.activity.during == other.activity.name {
    return other.span.from <= own.from and own.to <= other.span.to
  }

  other.activity.during == slot.activity.name or own.to <= others.from or others.to <= own.from
}

// Whether the day is `earlier` with at most its times changed, and with no new clash.
pub spec fn Day.rearranges(self, earlier: Day) -> Bool {
  @holds(earlier.activities()) and if fit_together(earlier.slots) { fit_together(@slots) }
}

// Returns the position of each slot, in order of time.
pub fn Day.in_order(self) -> List<Size> {
  claim every index in 0..@slots.size { result.has(index) }
  claim every index in result { index < @slots.size }

  List<Size>
    .filled_by(@slots.size, index => index)
    .sorted_by(index => (@slots[index].span.from, -@slots[index].span.to))
}

pub fn Day.find(self, name: Str) -> Size? {
  @slots.find_where(slot => is_same_name(slot.activity.name, name))
}

// An activity with no place of its own is wherever the one that it's during is.
pub fn Day.place_of(self, activity: Activity) -> Text? {
  claim if activity.place is not none or activity.during is none { result == activity.place }
  claim result == activity.place or any slot in @slots {
    activity.during == slot.activity.name and result == slot.activity.place
  }

  activity.place else @slots.first_where(slot => activity.is_during(slot.activity))?.activity.place
}

// Gives each activity a time at or near its wish, or else says why they don't all fit.
pub fn arrange(activities: [Activity]) -> Day {
  // **Nothing is dropped.** The day has every activity that was entered.
  claim if succeeds { result.holds(activities) }

  // **No clashes.**
  claim if succeeds { fit_together(result.slots) }

  if activities.size > max_activities {
    fail because("A day has at most {max_activities} activities.")
  }

  for activity in activities { check_details(activity, activities) }

  as_wished(activities) catch _ {
    fixed = as_wished(activities.filter(activity => not activity.is_movable()))
    times = room.find_times(activities, fixed.slots) else fail because(
      "No way was found to fit all of the movable activities in. Try a wider window."
    )
    at_times(activities, times).settled()
  }
}

fn check_details(activity: Activity, all: [Activity]) {
  if activity.is_background and activity.is_movable() {
    fail because("{activity.name} is a background activity, so it has to be fixed.")
  }

  others = all.filter(other => other.name != activity.name)
  if activity.after is some(name) and not others.any(other => activity.follows(other)) {
    fail because("{activity.name} is after {name}, so the day needs another activity of that name.")
  }

  if activity.during is some(name)
      and not others.any(other => activity.is_during(other) and other.is_background) {
    fail because(
      "{activity.name} is during {name}, so the day needs a background activity of that name."
    )
  }
}

fn as_wished(activities: [Activity]) -> Day {
  claim if succeeds { result.holds(activities) and fit_together(result.slots) }

  at_times(activities, activities.map(activity => activity.wish))
}

fn at_times(activities: [Activity], times: [Span]) -> Day {
  require times.size == activities.size
  claim if succeeds { result.holds(activities) and fit_together(result.slots) }

  var slots = List<Slot>()
  for i, activity in activities {
    slot = activity.at(times[i]) else fail because(
      "The travel for {activity.name} goes outside the day, which runs from 04:00 to 04:00."
    )
    if slots.first_where(other => other.clashes_with(slot)) is some(other) {
      fail clash(slot, other)
    }

    slots.push(slot)
  }

  Day { slots }
}

fn clash(slot: Slot, other: Slot) -> Refusal {
  (name, other_name) = (slot.activity.name, other.activity.name)
  if slot.is_too_early_for(other) { return because("{name} has to come after {other_name}.") }
  if other.is_too_early_for(slot) { return because("{other_name} has to come after {name}.") }
  if slot.sticks_out_of(other) { return because("{name} has to be inside {other_name}.") }

  if other.sticks_out_of(slot) { return because("{other_name} has to be inside {name}.") }

  because("{name} clashes with {other_name}, which takes up {other.with_travel().text()}.")
}

// ## Moving activities

// Returns times that one activity could move to, while the others stay where they are.
pub fn Day.free_slots(self, index: Size, more_starts: [Int] = []) -> List<Slot> {
  others = @slots[..index] + @slots[index + 1..]
  room.free_slots(@slots[index].activity, others, more_starts)
}

// Returns the day with one activity at another time, or none if it can't be there.
pub fn Day.moved(self, index: Size, span: Span) -> Day? {
  claim if result is some(day) { day.rearranges(self) }

  slot = try @slots[index].activity.at(span)
  for i, other in @slots {
    if i != index and other.clashes_with(slot) { return none }
  }

  var slots = copy @slots
  slots[index] = slot
  Day { slots }
}

// Returns the day with its activities at the times that they have in `other`, where they may still
// be then. If those times don't all fit together, the day keeps its own.
pub fn Day.at_times_of(self, other: Day) -> Day {
  claim result.rearranges(self)

  times = @slots.map(slot => {
    index = other.find(slot.activity.name) else return slot.span
    span = other.slots[index].span
    if slot.activity.allows(span) { span } else { slot.span }
  })

  at_times(@activities(), times) catch _ { self }
}

pub fn Day.minutes_moved(self) -> Int { @slots.sum(slot => slot.minutes_moved()) }

// Moves activities toward their wishes, one at a time, until none can get any closer.
fn Day.settled(self) -> Day {
  claim result.rearranges(self)

  var day = copy self
  loop {
    before = day.minutes_moved()
    for index in 0..day.slots.size {
      nearest = day.free_slots(index).min_by(slot => slot.minutes_moved()) else continue
      day = day.moved(index, nearest.span) else panic("a free slot clashes with nothing")
    }

    if day.minutes_moved() >= before { return day }
  }
}
