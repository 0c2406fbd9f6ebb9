// How the cover of two plans is compared.
part of plan

// What a plan leaves UNCOVERED. One that has fewer tasks, and then fewer minutes, covers more.
pub data Shortfall {
  tasks: Int = 0,    // Activities that lack a helper, apart from those that may change hands.
  minutes: Int = 0,  // Each missing helper's minutes, and the time alone that's reported.
}

pub Shortfall is Ordered

pub fn Plan.shortfall(self) -> Shortfall {
  var total = Shortfall { minutes: @long_gaps().sum(gap => Int(gap.size())) }
  for index, slot in @day.slots {
    missing = @uncovered(index).sum(span => Int(span.size()))
    if missing == 0 { continue }
    if slot.activity.is_task() { total.tasks += 1 }
    has_nobody = @shifts.all(shift => shift.duty_times(index).is_empty())
    total.minutes += if has_nobody { slot.activity.helpers * missing } else { missing }
  }

  total
}
