// What a plan's shifts still do for a day whose activities have changed.
part of plan

// The same shifts, set against the day as it's wanted now, to see what they leave uncovered.
pub fn Plan.for_day(self, wanted: Day, crew: [Worker]) -> Plan {
  claim result.day.holds(wanted.activities()) and result.overnight == @overnight

  // **No help is made up.** It only counts on people for the times and the tasks that they have.
  claim result.shifts.size == @shifts.size
  claim every i, shift in result.shifts {
    (shift.assistant, shift.span) == (@shifts[i].assistant, @shifts[i].span)
      and every duty in shift.duties { @has_duty(@shifts[i], duty, result.day, crew) }
  }

  day = wanted.at_times_of(@day)
  shifts = @shifts.map(shift => Shift {
    ..shift,
    duties: shift.duties.filter_map(duty => @duty_in(day, crew, shift, duty)),
  })

  Plan { ..self, day, shifts }
}

// Whether the shift has this duty of `day`: at those times, for an activity of that name, and with
// any skill that's been asked for since.
spec fn Plan.has_duty(self, shift: Shift, duty: Duty, day: Day, crew: [Worker]) -> Bool {
  activity = day.slots.get(duty.slot)?.activity else return false
  worker = crew.first_where(each => each.id == shift.assistant)
  any given in shift.duties {
    given.span == duty.span
      and @day.slots.get(given.slot) is some(slot)
      and is_same_name(activity.name, slot.activity.name)
      and (activity.skill is none
        or activity.skill == slot.activity.skill
        or (worker is some(own) and may_do(day, own, duty)))
  }
}

fn Plan.duty_in(self, day: Day, crew: [Worker], shift: Shift, given: Duty) -> Duty? {
  claim if result is some(duty) and shift.duties.has(given) { @has_duty(shift, duty, day, crew) }

  confirmed = @day.slots[given.slot].activity
  duty = Duty { ..given, slot: try day.find(confirmed.name) }
  skill = day.slots[duty.slot].activity.skill
  if skill is none or skill == confirmed.skill { return duty }
  worker = try crew.first_where(each => each.id == shift.assistant)
  if can_do(day, worker, duty) { duty } else { none }
}
