// All that one assistant is told about a day. It's put into words from a Briefing alone, so the
// words can't give away anything else.
import ./clock { Span }
import ./notes { Note }
import ./plan { Plan }
import ./shift { Duty, Shift }
import ./team { AssistantId }
import ./words { Name }

pub type Briefing { pub readonly shifts: List<OwnShift>, pub readonly notes: List<Text> }

pub data OwnShift { span: Span, paid_minutes: Int, tasks: List<Task> }

pub data Task {
  name: Name,
  span: Span,
  journeys: List<Span>,  // The parts of `span` that are spent traveling with the employer.
  skill: Name?,
  place: Text?,
  partner: Partner,
}

// The other assistant on a task for two is never named.
pub type Partner = not_needed | booked | missing

pub fn Briefing.empty() -> Briefing { Briefing { shifts: [], notes: [] } }

pub fn Briefing.is_empty(self) -> Bool { @shifts.is_empty() and @notes.is_empty() }

pub fn for_assistant(reader: AssistantId, plan: Plan, notes: [Note]) -> Briefing {
  // **Only their notes.** It has the notes that were shared with them, and no others.
  claim result.notes == notes.filter(note => note.readers.has(reader)).map(note => note.text)

  // **Only their duties.** It has each of their own shifts and duties, and no others.
  spec own = plan.shifts.filter(shift => shift.assistant == reader)
  claim result.shifts.size == own.size
  claim every i, shift in own { shows_shift(result.shifts[i], shift, plan) }

  Briefing {
    shifts: plan.shifts
      .filter(shift => shift.assistant == reader)
      .map(shift => own_shift(shift, plan)),
    notes: notes.filter(note => note.readers.has(reader)).map(note => note.text),
  }
}

spec fn shows_shift(shown: OwnShift, shift: Shift, plan: Plan) -> Bool {
  shown.span == shift.span
    and shown.paid_minutes == max(shift.span.to - shift.span.from, shift.minimum) + 2 * shift.travel
    and shown.tasks.size == shift.duties.size
    and every i, duty in shift.duties { shows_duty(shown.tasks[i], duty, plan) }
}

// A task for two also has to say so, and to warn them if the second helper is missing.
spec fn shows_duty(task: Task, duty: Duty, plan: Plan) -> Bool {
  slot = plan.day.slots.get(duty.slot) else return false
  activity = slot.activity
  (task.name, task.span, task.skill, task.place)
      == (activity.name, duty.span, activity.skill, plan.day.place_of(activity))
    and (task.partner is :not_needed) == (activity.helpers != 2)
    and (task.partner is :booked) == (activity.helpers == 2 and plan.has_both(duty.slot))
    and task.journeys == journeys_of(duty.span, slot.span)
}

// The parts of a duty that come before its activity starts, and after it ends.
spec fn journeys_of(duty: Span, activity: Span) -> [Span] {
  there = clock.span_of(duty.from, min(duty.to, activity.from))
  back = clock.span_of(max(duty.from, activity.to), duty.to)
  (if there is some(span) { [span] } else { [] }) + if back is some(span) { [span] } else { [] }
}

fn own_shift(shift: Shift, plan: Plan) -> OwnShift {
  claim shows_shift(result, shift, plan)

  OwnShift {
    span: shift.span,
    paid_minutes: shift.paid_minutes(),
    tasks: shift.duties.map(duty => task_for(duty, plan)),
  }
}

fn task_for(duty: Duty, plan: Plan) -> Task {
  claim shows_duty(result, duty, plan)

  slot = plan.day.slots[duty.slot]
  activity = slot.activity
  partner: Partner = if activity.helpers != 2 {
    :not_needed
  } else if plan.uncovered(duty.slot).is_empty() {
    :booked
  } else {
    :missing
  }

  Task {
    name: activity.name,
    span: duty.span,
    journeys: clock.gaps_in(duty.span, [slot.span]),
    skill: activity.skill,
    place: plan.day.place_of(activity),
    partner,
  }
}
