// Searches for the times at which a day's movable activities need the fewest paid hours.
import random
import ./clock { Minute }
import ./day { Day }
import ./gaps { Overnight }
import ./shift { Worker }
import ./staffing { Goal, Score }

const quick_width = 16
const tries_per_activity = 150
pub const full_effort = 3_000_000  // For each half of the search. It's about a second's work.

// The same day and crew always give the same answer.
pub fn cheapest_times(
  day: Day,
  crew: [Worker],
  overnight: Overnight?,
  morning: Minute = 0,
  max_effort: Int = full_effort,
) -> Day {
  claim result.rearranges(day)

  var search = Search { crew, overnight, goal: Goal { width: quick_width, morning }, max_effort }
  cheapest = search.wander(day)
  search.effort = 0
  search.move_back(cheapest)
}

type Search { crew: [Worker], overnight: Overnight?, goal: Goal, max_effort: Int, effort: Int = 0 }

// Idle time is left out, since it's no reason to move anything if it costs nothing.
fn Search.score(edit self, day: Day) -> Score {
  staffed = staffing.staff(day, @crew, @goal, @overnight)
  @effort += staffed.effort
  Score { ..staffed.score, worked: 0 }
}

// Moves one activity at a time, at random, and keeps each move that does no harm. A saving often
// comes only once several have moved.
fn Search.wander(edit self, start: Day) -> Day {
  claim result.rearranges(start)

  movable = start.in_order().filter(index => start.slots[index].activity.is_movable())
  var rng = random.new(1), day = copy start, best = copy start, best_score = @score(start)
  for _ in 0..tries_per_activity * movable.size {
    invariant day.rearranges(start) and best.rearranges(start)

    if @effort > @max_effort { break }
    index = movable[rng.below(movable.size)]
    slot = rng.choice(day.free_slots(index, @useful_starts(day, index))) else continue
    if slot.span == day.slots[index].span { continue }
    moved = day.moved(index, slot.span) else panic("a free slot clashes with nothing")
    score = @score(moved)
    if score > best_score { continue }
    if score < best_score or moved.minutes_moved() < best.minutes_moved() { best = moved }
    (day, best_score) = (moved, score)
  }

  best
}

// Moves each activity as far back toward its wish as it can go at no cost.
fn Search.move_back(edit self, start: Day) -> Day {
  claim result.rearranges(start)

  var day = copy start, best_score = @score(start)
  loop {
    before = day.minutes_moved()
    for index in 0..day.slots.size {
      nearer = day.free_slots(index, @useful_starts(day, index))
        .filter(slot => slot.minutes_moved() < day.slots[index].minutes_moved())
      for slot in nearer.sorted_by(each => each.minutes_moved()) {
        if @effort > @max_effort { return day }
        moved = day.moved(index, slot.span) else panic("a free slot clashes with nothing")
        score = @score(moved)
        if score <= best_score {
          (day, best_score) = (moved, score)
          break
        }
      }
    }

    if day.minutes_moved() == before { return day }
  }
}

// Starts to try, besides those against another activity: each half hour, the edges of anyone's
// hours, and the limits of any gap.
fn Search.useful_starts(self, day: Day, index: Size) -> List<Int> {
  activity = day.slots[index].activity
  lead = activity.travel_there
  rest = activity.wish.size() + activity.travel_back
  var starts = List.filled_by(48, i => 30 * i)
  if @overnight is some(night) { starts.push(night.due + lead) }
  for worker in @crew {
    for hours in worker.hours { starts.extend([hours.from + lead, hours.to - rest]) }
  }

  for other in day.slots {
    if other.activity.gap is some(gap) { starts.push(other.with_travel().to + gap + lead) }
    if activity.gap is some(gap) { starts.push(other.with_travel().from - gap - rest) }
  }

  starts
}
