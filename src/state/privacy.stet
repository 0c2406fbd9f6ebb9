// Proves that what an assistant is sent doesn't depend on what's kept from them.
part of state

import ../assistant
import ../refusal { Refusal }
import ../reply { Reply }
import ../shift { Shift }
import ../words { Words }

// ## What's kept from an assistant

// Whether two states have the same team, and differ in nothing that the reader may know. The days
// as they're being edited, and the funding, may be anything.
pub spec fn look_alike(reader: AssistantId, a: State, b: State) -> Bool {
  identical(a.assistants, b.assistants)
    and identical(a.special_hours, b.special_hours)
    and every date: time.Date {
      shared_texts(reader, a, date) == shared_texts(reader, b, date)
        and match (a.plans.row(date), b.plans.row(date)) {
          (some(first), some(second)) => plans_look_alike(reader, first, second)
          (none, none) => true
          else => false
        }
    }
}

spec fn shared_texts(reader: AssistantId, state: State, date: time.Date) -> [Text] {
  notes = state.day_notes.row(date) else return []
  notes.all.filter(note => note.readers.has(reader)).map(note => note.text)
}

// The shifts are the same, and so is the skill that each activity needs. The rest of an activity
// only has to match if the reader has a duty in it.
spec fn plans_look_alike(reader: AssistantId, a: Plan, b: Plan) -> Bool {
  a.shifts == b.shifts
    and a.day.slots.size == b.day.slots.size
    and every index, first in a.day.slots {
      second = b.day.slots[index]
      first.activity.skill == second.activity.skill
        and if has_part(reader, a.shifts, index) {
          first.span == second.span
            and first.with_travel() == second.with_travel()
            and first.activity.helpers == second.activity.helpers
            and first.activity.name == second.activity.name
            and a.day.place_of(first.activity) == b.day.place_of(second.activity)
        }
    }
}

spec fn has_part(reader: AssistantId, shifts: [Shift], index: Size) -> Bool {
  any shift in shifts {
    shift.assistant == reader and any duty in shift.duties { duty.slot == index }
  }
}

// ## The proof

type Outcome = replied(Reply) | refused(Refusal)

fn outcome(state: State, now: Moment, code: CodeHash, verb: Str, words: Words) -> Outcome {
  :replied(assistant.answer(state, now, code, verb, words) catch refusal {
    return :refused(refusal)
  })
}

// **Privacy.** Whatever an assistant types, the reply or the refusal is the same in both states.
pub proof fn nothing_else_is_told(
  a: State,
  b: State,
  now: Moment,
  code: CodeHash,
  verb: Str,
  words: Words,
) {
  require if a.assistant_with(code) is some(reader) {
    look_alike(reader.id, a, b)
  } else {
    identical(a.assistants, b.assistants)
  }

  claim if outcome(a, now, code, verb, words) returns first
      and outcome(b, now, code, verb, words) returns second {
    first == second
  }

  if a.assistant_with(code) is some(reader) {
    same_dates(reader.id, a, b, now)
    prove every date: time.Date {
      if a.briefing(reader.id, date, now) returns first
          and b.briefing(reader.id, date, now) returns second {
        first == second
      }
    } by {
      same_briefing(reader.id, a, b, date, now)
    }
  }
}

proof fn same_dates(reader: AssistantId, a: State, b: State, now: Moment) {
  require look_alike(reader, a, b)

  claim if a.briefing_dates(reader, now) returns first
      and b.briefing_dates(reader, now) returns second {
    first == second
  }

  from = clock.first_open_date(now)
  same_confirmed_dates(a, b, from)
  prove every date: time.Date {
    a.has_briefing(reader, date, now) == b.has_briefing(reader, date, now)
  } by {
    same_standing_work(reader, a, b, date, now)
  }

  if a.briefing_dates(reader, now) returns first and b.briefing_dates(reader, now) returns second {
    (left, right) = (a.confirmed_dates(from), b.confirmed_dates(from))
    filter_same(
      left,
      date => a.has_briefing(reader, date, now),
      date => b.has_briefing(reader, date, now),
    )
    prove first == left.filter(date => a.has_briefing(reader, date, now))
    prove second == right.filter(date => b.has_briefing(reader, date, now))
  }
}

proof fn same_confirmed_dates(a: State, b: State, from: time.Date) {
  require every date: time.Date { (a.plans.row(date) is none) == (b.plans.row(date) is none) }

  claim if a.confirmed_dates(from) returns first and b.confirmed_dates(from) returns second {
    first == second
  }

  if a.confirmed_dates(from) returns first and b.confirmed_dates(from) returns second {
    prove every date in first { second.has(date) }
    prove every date in second { first.has(date) }
    same_members_sorted(first, second, (earlier, later) => earlier < later)
  }
}

proof fn same_briefing(reader: AssistantId, a: State, b: State, date: time.Date, now: Moment) {
  require look_alike(reader, a, b)

  claim if a.briefing(reader, date, now) returns first
      and b.briefing(reader, date, now) returns second {
    first == second
  }

  same_standing_work(reader, a, b, date, now)
  if a.standing_work(date, now) is some(left) and b.standing_work(date, now) is some(right) {
    same_contents(reader, left, right, a.notes(date).all, b.notes(date).all)
  }
}

proof fn same_standing_work(reader: AssistantId, a: State, b: State, date: time.Date, now: Moment) {
  require look_alike(reader, a, b)
  decreases time.epoch_day(date) + 719_528

  claim match (a.standing_work(date, now), b.standing_work(date, now)) {
    (some(first), some(second)) => plans_look_alike(reader, first, second)
    (none, none) => true
    else => false
  }

  if date.plus_days(-1) is some(other) { same_standing_work(reader, a, b, other, now) }
  if date.plus_days(-2) is some(other) { same_standing_work(reader, a, b, other, now) }
  if a.plans.row(date) is some(first)
      and b.plans.row(date) is some(second)
      and date >= clock.first_open_date(now) {
    crew = a.crew(date)
    (last, second_last) = (a.standing_shifts(date, -1, now), a.standing_shifts(date, -2, now))
    same_clashes(reader, first, second, crew, last)
    (left, right) = (first.giving_way_to(crew, last), second.giving_way_to(crew, last))
    same_withdrawals(
      reader,
      left.giving_way_to(crew, second_last),
      right.giving_way_to(crew, second_last),
      crew,
    )
  }
}

proof fn same_clashes(reader: AssistantId, a: Plan, b: Plan, crew: [Worker], others: [Nearby]) {
  require plans_look_alike(reader, a, b)

  claim plans_look_alike(reader, a.giving_way_to(crew, others), b.giving_way_to(crew, others))
}

proof fn same_withdrawals(reader: AssistantId, a: Plan, b: Plan, crew: [Worker]) {
  require plans_look_alike(reader, a, b)

  claim if a.with_crew(crew) returns first and b.with_crew(crew) returns second {
    plans_look_alike(reader, first, second)
  }

  same_bookings(a.day, b.day, crew, a.shifts)
}

proof fn same_bookings(a: Day, b: Day, crew: [Worker], shifts: [Shift]) {
  require a.slots.size == b.slots.size
  require every index, slot in a.slots { slot.activity.skill == b.slots[index].activity.skill }

  claim plan.still_booked(a, crew, shifts) == plan.still_booked(b, crew, shifts)

  if shifts.last() is some(shift) {
    same_bookings(a, b, crew, shifts[..shifts.size - 1])
    if crew.first_where(each => each.id == shift.assistant) is some(worker) {
      filter_same(
        shift.duties,
        duty => plan.may_do(a, worker, duty),
        duty => plan.may_do(b, worker, duty),
      )
    }
  }
}

proof fn same_contents(
  reader: AssistantId,
  a: Plan,
  b: Plan,
  a_notes: [notes.Note],
  b_notes: [notes.Note],
) {
  require plans_look_alike(reader, a, b)

  claim if briefing.for_assistant(reader, a, a_notes) returns first
      and briefing.for_assistant(reader, b, b_notes) returns second {
    first.shifts == second.shifts
  }
}
