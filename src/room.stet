// Searches for times at which the movable activities fit. It only proposes them: day.stet decides.
import ./activity { Activity, Slot }
import ./clock { day_length, Span }

// Fitting activities into windows can take exponential time, so the search gives up after this.
const max_tries = 1_000
const max_tries_per_wish = 100

// Returns, in order of time, the slots for `activity` that clash with none of `others`, and that
// start at one of `more_starts` or against something: another activity or the edge of its window.
pub fn free_slots(activity: Activity, others: [Slot], more_starts: [Int] = []) -> List<Slot> {
  length = activity.wish.size()
  window = activity.limits()
  var edges: List<Int> = [0, day_length]
  for other in others {
    edges.extend([other.with_travel().from, other.with_travel().to])
    if other.activity.is_background { edges.extend([other.span.from, other.span.to]) }
  }

  var starts: List<Int> = [activity.wish.from, window.from, window.to - length] + more_starts
  for edge in edges {
    starts.extend([edge + activity.travel_there, edge - activity.travel_back - length])
  }

  starts.sort()
  starts.dedup()
  starts
    .filter_map(start => activity.at(try clock.span_of(start, start + length)))
    .filter(slot => not others.any(other => other.clashes_with(slot)))
}

// Returns a time for each activity, given the slots of the fixed ones. In the order that they were
// entered, each gets the time that it prefers if the rest still fit.
pub fn find_times(activities: [Activity], fixed: [Slot]) -> List<Span>? {
  var times = try fit(activities, fixed, max_tries)
  var pinned = copy activities, placed = copy fixed
  for index, activity in activities {
    wished = activity.at(activity.wish) else continue
    if not activity.is_movable() or placed.any(other => other.clashes_with(wished)) { continue }

    pinned[index].window = none
    placed.push(wished)
    if times[index] == activity.wish { continue }
    if fit(pinned, placed, max_tries_per_wish) is some(better) {
      times = better
    } else {
      pinned[index].window = activity.window
      _ = placed.pop()
    }
  }

  times
}

fn fit(activities: [Activity], fixed: [Slot], tries_left: Int) -> List<Span>? {
  movable = List.filled_by(activities.size, i => i).filter(i => activities[i].is_movable())
  if fit_urgent_first(activities, fixed, movable) is some(times) { return times }

  var search = Search {
    activities,
    times: activities.map(activity => activity.wish),
    placed: copy fixed,
    tries_left,
  }

  if search.place_from(0, movable) { search.times } else { none }
}

// One pass that never goes back, so it suits a day with time to spare, however much is in it.
fn fit_urgent_first(activities: [Activity], fixed: [Slot], movable: [Int]) -> List<Span>? {
  ends = latest_ends(activities)
  var times = activities.map(activity => activity.wish), placed = copy fixed
  for index in movable.sorted_by(each => ends[each]) {
    slot = try free_slots(activities[index], placed).first()
    times[index] = slot.span
    placed.push(slot)
  }

  times
}

// When each activity has to be over, to leave time for those that come after it.
fn latest_ends(activities: [Activity]) -> List<Int> {
  var ends = activities.map(activity => Int(activity.limits().to))
  for last in 0..activities.size {
    var later = last
    for _ in activities {  // A chain of `after`s may be a circle.
      earlier = activities.find_where(other => activities[later].follows(other)) else break
      ends[earlier] = min(ends[earlier], ends[later] - activities[later].wish.size())
      later = earlier
    }
  }

  ends
}

type Search { activities: [Activity], times: List<Span>, placed: List<Slot>, tries_left: Int }

// Tries each of the `waiting` activities as the next one, as early as it fits from `now` on.
// allow(may-not-terminate): each call has one less activity waiting.
fn Search.place_from(edit self, now: Int, waiting: [Int]) -> Bool {
  if waiting.is_empty() { return true }
  if @tries_left == 0 { return false }
  @tries_left -= 1

  var choices = List<(Int, Slot)>()
  for index in waiting {
    slots = free_slots(@activities[index], @placed)
    earliest = slots.first_where(slot => slot.with_travel().from >= now) else return false
    if not waiting.any(other => earliest.activity.follows(@activities[other])) {
      choices.push((index, earliest))
    }
  }

  choices.sort_by(((_, slot)) => (slot.with_travel().from, slot.activity.limits().to))
  for (index, slot) in choices {
    @times[index] = slot.span
    @placed.push(slot)
    if @place_from(slot.with_travel().to, waiting.filter(other => other != index)) { return true }
    _ = @placed.pop()
  }

  false
}
