// Searches for times at which the movable activities fit. It only proposes them: day.stet decides.
import ./activity { Activity, Slot }
import ./clock { day_length, Span }

// Fitting activities into windows can take exponential time, so the search gives up after this.
const max_tries = 1_000
const max_tries_per_wish = 100

// Returns, in order of time, the slots for `activity` that clash with none of `others`, and that
// start at one of `more_starts` or against something: another activity or the edge of its window.
pub fn free_slots(activity: Activity, others: [Slot], more_starts: [Int] = []) -> List<Slot> {
  length = activity.wish.size()
  window = activity.limits()
  var edges: List<Int> = [0, day_length]
  for other in others {
    edges.extend([other.with_travel().from, other.with_travel().to])
    if other.activity.is_background { edges.extend([other.span.from, other.span.to]) }
  }

  var starts: List<Int> = [activity.wish.from, window.from, window.to - length] + more_starts
  for edge in edges {
    starts.extend([edge + activity.travel_there, edge - activity.travel_back - length])
  }

  starts.sort()
  starts.dedup()
  starts
    .filter_map(start => activity.at(try clock.span_of(start, start + length)))
    .filter(slot => not others.any(other => other.clashes_with(slot)))
}

// Returns a time for each activity, given the slots of the fixed ones. In the order that they were
// entered, each gets the time that it prefers if the rest still fit.
pub fn find_times(activities: [Activity], fixed: [Slot]) -> List<Span>? {
  var kept = copy fixed
  var waiting = List.filled_by(activities.size, i => i).filter(i => activities[i].is_movable())
  var times = try fit(activities, kept, waiting, max_tries)
  for index in copy waiting {
    wished = activities[index].at(activities[index].wish) else continue
    if kept.any(other => other.clashes_with(wished)) { continue }
    others = waiting.filter(other => other != index)
    if times[index] != wished.span {
      times = fit(activities, kept + [wished], others, max_tries_per_wish) else continue
    }

    kept.push(wished)
    waiting = others
  }

  times
}

// Fits the `waiting` activities around the others, which are `placed` at the times they prefer.
fn fit(activities: [Activity], placed: [Slot], waiting: [Int], tries_left: Int) -> List<Span>? {
  var search = Search {
    activities,
    times: activities.map(activity => activity.wish),
    placed: copy placed,
    tries_left,
  }

  if search.place_from(0, waiting) { search.times } else { none }
}

type Search { activities: [Activity], times: List<Span>, placed: List<Slot>, tries_left: Int }

// Tries each of the `waiting` activities as the next one, as early as it fits from `now` on.
// allow(may-not-terminate): each call has one less activity waiting.
fn Search.place_from(edit self, now: Int, waiting: [Int]) -> Bool {
  if waiting.is_empty() { return true }
  if @tries_left == 0 { return false }
  @tries_left -= 1

  var choices = List<(Int, Slot)>()
  for index in waiting {
    slots = free_slots(@activities[index], @placed)
    earliest = slots.first_where(slot => slot.with_travel().from >= now) else return false
    if not waiting.any(other => earliest.activity.follows(@activities[other])) {
      choices.push((index, earliest))
    }
  }

  choices.sort_by(((_, slot)) => (slot.with_travel().from, slot.activity.limits().to))
  for (index, slot) in choices {
    @times[index] = slot.span
    @placed.push(slot)
    if @place_from(slot.with_travel().to, waiting.filter(other => other != index)) { return true }
    _ = @placed.pop()
  }

  false
}
