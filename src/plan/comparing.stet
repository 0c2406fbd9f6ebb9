// How the cover of two plans is compared. There are two measures:
//
// - A **Shortfall** is what the employer is shown as UNCOVERED. It decides whether a day's option
//   with moves is offered. Added up over a week, it leads week_search's Rank, which decides all of
//   a week's.
// - The **penalty** in staffing's Score is an estimate, which can be kept up as a draft grows. It
//   counts how late a visit is, and not the whole stretch alone. It steers the searches for one
//   day's shifts and times, and so decides a day's option 1, and whether one with fewer shifts is
//   offered.
//
// To ask only whether anything is uncovered, use `Plan.lacks_cover`.
part of plan

// What a plan leaves UNCOVERED. One that has fewer tasks, and then fewer minutes, covers more.
pub data Shortfall {
  tasks: Int = 0,    // The tasks that lack a helper.
  minutes: Int = 0,  // Each missing helper's minutes, and the time alone that's reported.
}

pub Shortfall is Ordered

pub fn Shortfall.plus(self, other: Shortfall) -> Shortfall {
  Shortfall { tasks: @tasks + other.tasks, minutes: @minutes + other.minutes }
}

pub fn Plan.shortfall(self) -> Shortfall {
  var total = Shortfall { minutes: @long_gaps().sum(gap => Int(gap.size())) }
  for index, slot in @day.slots {
    missing = @uncovered(index).sum(span => Int(span.size()))
    if missing == 0 { continue }
    if slot.activity.is_task() { total.tasks += 1 }
    has_nobody = @shifts.all(shift => shift.duty_times(index).is_empty())
    total.minutes += if has_nobody { slot.activity.helpers * missing } else { missing }
  }

  total
}
