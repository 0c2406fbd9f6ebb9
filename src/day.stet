// The day that the employer wants: each of its activities, at a time that clashes with no other.
import server/store
import ./activity { Activity, Slot }
import ./refusal { because }
import ./words { is_same_name }

pub const max_activities = 48

// The slots are in the order that their activities were entered.
pub type Day { pub readonly slots: List<Slot> = [] }

pub Day is store.Row

pub fn Day.empty() -> Day { Day {} }

pub fn Day.activities(self) -> List<Activity> { @slots.map(slot => slot.activity) }

// Whether the day has exactly these activities.
pub spec fn Day.holds(self, activities: [Activity]) -> Bool {
  @slots.size == activities.size and every i, slot in @slots { slot.activity == activities[i] }
}

pub fn Day.find(self, name: Str) -> Size? {
  @slots.find_where(slot => is_same_name(slot.activity.name, name))
}

// Gives each activity its time, or else says why they don't all fit.
pub fn arrange(activities: [Activity]) -> Day {
  // **Nothing is dropped.** The day has every activity that was entered.
  claim if succeeds { result.holds(activities) }

  if activities.size > max_activities {
    fail because("A day has at most {max_activities} activities.")
  }

  var slots = List<Slot>()
  for i, activity in activities {
    invariant slots.size == i and every j, slot in slots { slot.activity == activities[j] }

    slot = activity.at(activity.wish) else fail because(
      "The travel for {activity.name} goes outside the day, which runs from 04:00 to 04:00."
    )
    if slots.first_where(other => other.clashes_with(slot)) is some(other) {
      fail because(
        "{activity.name} clashes with {other.activity.name}, which takes up {other.with_travel().text()}."
      )
    }

    slots.push(slot)
  }

  Day { slots }
}
