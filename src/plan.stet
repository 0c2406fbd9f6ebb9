// A day with its shifts. What's uncovered is worked out here from the shifts themselves, so the
// search that made them can't hide anything.
import server/store
import ./activity { Slot }
import ./clock { day_length, Minute, Span }
import ./day { Day, fit_together }
import ./gaps { Overnight }
import ./nearby { is_clear, Nearby }
import ./shift { Allowance, Duty, pay_for, Shift, Worker }
import ./team { AssistantId }
import ./words { is_same_name }

pub type Plan {
  pub readonly day: Day,
  pub readonly shifts: List<Shift>,
  overnight: Overnight? = none,
}

pub Plan is store.Row

pub fn Plan.new(
  day: Day,
  crew: [Worker],
  shifts: List<Shift>,
  overnight: Overnight? = none,
  others: [Nearby] = [],
  allowances: [Allowance] = [],
) -> Plan {
  require is_workable(day, crew, shifts), shifts.all(shift => has_terms_of(crew, shift))
  require shifts.all(shift => nearby.allow(crew, shift, others))
  require fit_within(shifts, allowances)
  claim result.suits(crew) and result.pays(crew) and result.is_clear_of(crew, others)
  claim result.is_within(allowances)

  Plan { day, shifts, overnight }
}

// ## What the team can do

// Whether everyone can work their shifts, has a break between them, and can do their duties.
pub spec fn Plan.suits(self, crew: [Worker]) -> Bool {
  every i, shift in @shifts { may_book(@day, crew, shift, @shifts[..i]) }
}

spec fn may_book(day: Day, crew: [Worker], shift: Shift, earlier: [Shift]) -> Bool {
  worker = crew.first_where(each => each.id == shift.assistant) else return false
  is_free(worker, shift.span, earlier) and every duty in shift.duties { may_do(day, worker, duty) }
}

// Whether the time is inside their hours, isn't too long, and comes an hour or more after their
// earlier shifts, with time to get home and back.
spec fn is_free(worker: Worker, span: Span, earlier: [Shift]) -> Bool {
  span.to - span.from <= worker.terms.longest
    and (any hours in worker.hours { hours.from <= span.from and span.to <= hours.to })
    and every other in earlier {
      if other.assistant == worker.id {
        other.span.to + 60 <= span.from and other.span.to + 2 * worker.terms.travel <= span.from
      }
    }
}

pub spec fn may_do(day: Day, worker: Worker, duty: Duty) -> Bool {
  slot = day.slots.get(duty.slot) else return false
  if slot.activity.skill is some(skill) { worker.terms.skills.has(skill) } else { true }
}

fn is_workable(day: Day, crew: [Worker], shifts: [Shift]) -> Bool {
  claim result == every i, shift in shifts { may_book(day, crew, shift, shifts[..i]) }

  for i, shift in shifts {
    worker = crew.first_where(each => each.id == shift.assistant) else return false
    is_able = shift.duties.all(duty => can_do(day, worker, duty))
    if not (can_start(worker, shift.span, shifts[..i]) and is_able) { return false }
  }

  true
}

fn can_start(worker: Worker, span: Span, earlier: [Shift]) -> Bool {
  claim result == is_free(worker, span, earlier)

  worker.can_work(span) and earlier.all(other => {
    other.assistant != worker.id or other.span.to + worker.break_length() <= span.from
  })
}

fn can_do(day: Day, worker: Worker, duty: Duty) -> Bool {
  claim result == may_do(day, worker, duty)

  day.slots.get(duty.slot) is some(slot) and worker.can_help_with(slot.activity)
}

// What's left of the plan now that the team is `crew`. A shift goes if its assistant has left or
// can no longer work it, and a duty goes if they no longer have its skill.
pub fn Plan.with_crew(self, crew: [Worker]) -> Plan {
  claim result.day == @day and result.overnight == @overnight

  // **Still workable.** What's left meets all that a new plan has to.
  claim result.suits(crew)

  // **Nothing else goes.** Every shift and duty that can still be done is kept as it was.
  claim result.shifts == still_booked(@day, crew, @shifts)
  claim if @suits(crew) { result == self }

  var shifts = List<Shift>()
  for i, shift in @shifts {
    invariant shifts == still_booked(@day, crew, @shifts[..i])
    invariant if @suits(crew) { shifts == @shifts[..i] }

    worker = crew.first_where(each => each.id == shift.assistant) else continue
    if can_start(worker, shift.span, shifts) {
      shifts.push(Shift {
        ..shift,
        duties: shift.duties.filter(duty => can_do(@day, worker, duty)),
      })
    }
  }

  Plan { ..self, shifts }
}

// Of two shifts that are now too close together, the earlier one is kept.
pub spec fn still_booked(day: Day, crew: [Worker], shifts: [Shift]) -> [Shift] {
  claim every kept in result {
    any shift in shifts {
      shift.assistant == kept.assistant
        and shift.span == kept.span
        and every duty in kept.duties { shift.duties.has(duty) }
    }
  }

  shift = shifts.last() else return []
  earlier = still_booked(day, crew, shifts[..shifts.size - 1])
  worker = crew.first_where(each => each.id == shift.assistant) else return earlier
  if not is_free(worker, shift.span, earlier) { return earlier }
  earlier + [Shift { ..shift, duties: shift.duties.filter(duty => may_do(day, worker, duty)) }]
}

// Whether each shift can be worked along with its assistant's shifts on other days.
pub spec fn Plan.is_clear_of(self, crew: [Worker], others: [Nearby]) -> Bool {
  every shift in @shifts { is_clear(crew, shift, others) }
}

pub fn Plan.clashes_with(self, crew: [Worker], others: [Nearby]) -> Bool {
  claim result != @is_clear_of(crew, others)

  @shifts.any(shift => not nearby.allow(crew, shift, others))
}

// What's left of the plan if the shifts on other days come first.
pub fn Plan.giving_way_to(self, crew: [Worker], others: [Nearby]) -> Plan {
  claim result.day == @day and result.overnight == @overnight
  claim result.shifts == @shifts.filter(shift => is_clear(crew, shift, others))
  claim if @is_clear_of(crew, others) { result == self }

  Plan { ..self, shifts: @shifts.filter(shift => nearby.allow(crew, shift, others)) }
}

pub proof fn Plan.stays_clear(self, crew: [Worker], others: [Nearby]) {
  claim if @is_clear_of(crew, others) { @with_crew(crew).is_clear_of(crew, others) }
}

pub fn Plan.with_overnight(self, overnight: Overnight?) -> Plan { Plan { ..self, overnight } }

// ## Giving a shift

// The same plan, with that shift worked by `worker` and paid on their terms.
pub fn Plan.handed_to(self, worker: Worker, index: Size) -> Plan {
  var shifts = copy @shifts
  shifts[index] = worker.shift(@shifts[index].span, @shifts[index].duties)
  Plan { ..self, shifts }
}

pub spec fn Plan.differs_only_in_shift(self, earlier: Plan, index: Int) -> Bool {
  (@day, @overnight) == (earlier.day, earlier.overnight)
    and @shifts.size == earlier.shifts.size
    and every i, shift in @shifts { i == index or shift == earlier.shifts[i] }
}

pub fn Plan.has_booking(self, shift: Shift) -> Bool {
  @shifts.any(own => own.is_same_booking(shift))
}

// ## A day that has changed

// The same shifts, set against the day as it's wanted now, to see what they leave uncovered.
pub fn Plan.for_day(self, wanted: Day, crew: [Worker]) -> Plan {
  claim result.day.holds(wanted.activities()) and result.overnight == @overnight

  // **No help is made up.** It only counts on people for the times and the tasks that they have.
  claim result.shifts.size == @shifts.size
  claim every i, shift in result.shifts {
    (shift.assistant, shift.span) == (@shifts[i].assistant, @shifts[i].span)
      and every duty in shift.duties { @has_duty(@shifts[i], duty, result.day, crew) }
  }

  day = wanted.at_times_of(@day)
  shifts = @shifts.map(shift => Shift {
    ..shift,
    duties: shift.duties.filter_map(duty => @duty_in(day, crew, shift, duty)),
  })

  Plan { ..self, day, shifts }
}

// Whether the shift has this duty of `day`: at those times, for an activity of that name, and with
// any skill that's been asked for since.
spec fn Plan.has_duty(self, shift: Shift, duty: Duty, day: Day, crew: [Worker]) -> Bool {
  activity = day.slots.get(duty.slot)?.activity else return false
  worker = crew.first_where(each => each.id == shift.assistant)
  any given in shift.duties {
    given.span == duty.span
      and @day.slots.get(given.slot) is some(slot)
      and is_same_name(activity.name, slot.activity.name)
      and (activity.skill is none
        or activity.skill == slot.activity.skill
        or (worker is some(own) and may_do(day, own, duty)))
  }
}

fn Plan.duty_in(self, day: Day, crew: [Worker], shift: Shift, given: Duty) -> Duty? {
  claim if result is some(duty) and shift.duties.has(given) { @has_duty(shift, duty, day, crew) }

  confirmed = @day.slots[given.slot].activity
  duty = Duty { ..given, slot: try day.find(confirmed.name) }
  skill = day.slots[duty.slot].activity.skill
  if skill is none or skill == confirmed.skill { return duty }
  worker = try crew.first_where(each => each.id == shift.assistant)
  if can_do(day, worker, duty) { duty } else { none }
}

// ## Pay

// Whether each shift is paid by its own assistant's minimum and travel.
pub spec fn Plan.pays(self, crew: [Worker]) -> Bool {
  every shift in @shifts {
    crew.first_where(each => each.id == shift.assistant) is some(worker)
      and shift.minimum == worker.terms.minimum
      and shift.travel == worker.terms.travel
  }
}

// Whether each shift comes to what its assistant's minimum and travel would give, whatever they
// were.
pub spec fn Plan.is_paid_up_to_date(self, crew: [Worker]) -> Bool {
  every shift in @shifts {
    if crew.first_where(each => each.id == shift.assistant) is some(worker) {
      length = shift.span.to - shift.span.from
      max(length, shift.minimum) + 2 * shift.travel
        == max(length, worker.terms.minimum) + 2 * worker.terms.travel
    }
  }
}

// For each shift whose pay is out of date, how many minutes more its assistant's terms give now.
pub fn Plan.pay_changes(self, crew: [Worker]) -> List<Int> {
  claim result.is_empty() == @is_paid_up_to_date(crew)

  @shifts.filter_map(shift => {
    terms = try crew.first_where(each => each.id == shift.assistant)?.terms
    change = pay_for(shift.span, terms.minimum, terms.travel) - shift.paid_minutes()
    if change == 0 { none } else { change }
  })
}

fn has_terms_of(crew: [Worker], shift: Shift) -> Bool {
  terms = crew.first_where(each => each.id == shift.assistant)?.terms else return false
  (shift.minimum, shift.travel) == (terms.minimum, terms.travel)
}

pub fn Plan.paid_minutes(self) -> Int {
  claim result
    == @shifts.sum(shift => max(shift.span.to - shift.span.from, shift.minimum) + 2 * shift.travel)

  @shifts.sum(shift => shift.paid_minutes())
}

pub fn paid_to(id: AssistantId, shifts: [Shift]) -> Int {
  claim result == pay_of(id, shifts)

  shifts.sum(shift => if shift.assistant == id { shift.paid_minutes() } else { 0 })
}

// What one assistant is paid for their own shifts among these, with each minimum and journey.
pub spec fn pay_of(id: AssistantId, shifts: [Shift]) -> Int {
  shifts.sum(shift => {
    pay = max(shift.span.to - shift.span.from, shift.minimum) + 2 * shift.travel
    if shift.assistant == id { pay } else { 0 }
  })
}

pub fn Plan.books(self, id: AssistantId) -> Bool { @shifts.any(shift => shift.assistant == id) }

// Whether nobody who has a shift is paid for more than is left of their weekly hours.
pub spec fn Plan.is_within(self, allowances: [Allowance]) -> Bool {
  every left in allowances {
    if @books(left.assistant) { pay_of(left.assistant, @shifts) <= left.minutes }
  }
}

pub fn fit_within(shifts: [Shift], allowances: [Allowance]) -> Bool {
  allowances.all(left => {
    shifts.all(shift => shift.assistant != left.assistant)
      or paid_to(left.assistant, shifts) <= left.minutes
  })
}

// ## Missing help

// Whether this shift and one of its duties both last for the whole activity, and both journeys.
pub spec fn Plan.stays_for(self, index: Size, shift: Shift) -> Bool {
  slot = @day.slots[index]
  from = slot.span.from - slot.activity.travel_there
  to = slot.span.to + slot.activity.travel_back
  shift.span.from <= from and to <= shift.span.to and any duty in shift.duties {
    duty.slot == index and duty.span.from <= from and to <= duty.span.to
  }
}

pub spec fn Plan.has_both(self, index: Size) -> Bool {
  any first in @shifts {
    any second in @shifts {
      first.assistant != second.assistant and @stays_for(index, first) and @stays_for(index, second)
    }
  }
}

// Whether an activity has all the help that it needs, on its journeys too.
pub spec fn Plan.has_help(self, index: Size) -> Bool {
  slot = @day.slots.get(index) else return false
  match slot.activity.helpers {
    0 => true
    1 => every minute: Span {
      if minute.size() == 1 and slot.with_travel().contains(minute) {
        @shifts.any(shift => shift.helps_throughout(index, minute))
      }
    }
    else => @has_both(index)
  }
}

// What "All covered" means: each activity has its help, and the employer is never alone too long.
pub spec fn Plan.is_covered(self) -> Bool {
  (every index in 0..@day.slots.size { @has_help(index) })
    and every stretch: Span { not @is_alone_too_long(stretch) }
}

// Returns the times at which an activity lacks a helper.
pub fn Plan.uncovered(self, index: Size) -> List<Span> {
  require index < @day.slots.size

  // **Two helpers.** Such a task is covered exactly when two different people stay for all of it.
  claim if @day.slots[index].activity.helpers == 2 { result.is_empty() == @has_both(index) }

  // **One helper.** Every minute of such a task has someone on duty for it, or else is reported.
  claim if @day.slots[index].activity.helpers == 1 {
    every minute: Span {
      if minute.size() == 1 and @day.slots[index].with_travel().contains(minute) {
        result.any(span => span.contains(minute))
          != @shifts.any(shift => shift.helps_throughout(index, minute))
      }
    }
  }

  claim result.is_empty() == @has_help(index)

  slot = @day.slots[index]
  whole = slot.with_travel()
  match slot.activity.helpers {
    0 => []
    1 => {
      missing = clock.gaps_in(whole, @shifts.flat_map(shift => shift.duty_times(index)))
      prove if missing.first() is some(gap) {
        minute = Span { from: gap.from, to: gap.from + 1 }
        whole.contains(minute) and not @shifts.any(shift => shift.helps_throughout(index, minute))
      }

      missing
    }
    else => if @has_pair(index, whole) { [] } else { [whole] }
  }
}

fn Plan.has_pair(self, index: Size, whole: Span) -> Bool {
  @shifts.any(first => {
    first.helps_throughout(index, whole)
      and @shifts.any(
        second => second.assistant != first.assistant and second.helps_throughout(index, whole)
      )
  })
}

// ## Time alone

pub spec fn Plan.is_alone(self, stretch: Span) -> Bool {
  every shift in @shifts {
    shift.span.to <= stretch.from or stretch.to <= shift.span.from
  }
}

pub spec fn Plan.is_alone_too_long(self, stretch: Span) -> Bool {
  @is_alone(stretch) and gaps.is_too_long(@day, @overnight, stretch)
}

// Returns the times at which the employer would be alone for longer than they accept.
pub fn Plan.long_gaps(self) -> List<Span> {
  // **Time alone.** Every such stretch is reported, and no minute that isn't part of one.
  claim every stretch: Span {
    if @is_alone_too_long(stretch) {
      any gap in result { gap.contains(stretch) }
    }
  }

  claim every minute: Minute {
    if clock.has_minute(result, minute) {
      any stretch: Span {
        @is_alone_too_long(stretch) and stretch.from <= minute < stretch.to
      }
    }
  }

  claim result.is_empty() == every stretch: Span { not @is_alone_too_long(stretch) }

  present = @shifts.map(shift => shift.span)
  clock.merge(gaps.watches(@day, @overnight).flat_map(watch => watch.breaches(present)))
}

// Whether the employer would be alone for too long at a time that the other plan doesn't report.
pub fn Plan.has_gap_beyond(self, other: Plan) -> Bool {
  known = other.long_gaps()
  @long_gaps().any(gap => not known.any(each => each.contains(gap)))
}

// The gap that's still running when the day ends, if any.
pub fn Plan.overnight_after(self) -> Overnight? {
  claim never panics

  gaps.overnight_after(@day, @overnight, @left_at())
}

// How long a gap from the night before runs on with nobody there.
pub fn Plan.alone_until(self) -> Minute {
  min(gaps.gap_end(@day, 0), @shifts.map(shift => shift.span.from).min() else day_length)
}

// When the last assistant leaves, or 0 if nobody comes.
fn Plan.left_at(self) -> Minute {
  claim every shift in @shifts { shift.span.to <= result }
  claim result == 0 or any shift in @shifts { shift.span.to == result }

  @shifts.map(shift => shift.span.to).max() else 0
}

// **No gap is lost.** Until some other activity takes place, apart from one that it's inside, an
// activity's gap is enforced, and at 04:00 it's handed on. This doesn't rely on gaps.stet's rule.
pub proof fn no_gap_is_lost(plan: Plan, slot: Slot, limit: Int, until: Minute) {
  require fit_together(plan.day.slots), plan.day.slots.has(slot), slot.activity.gap == limit
  require every other in plan.day.slots {
    other == slot
      or slot.activity.during == other.activity.name
      or other.with_travel().to <= slot.with_travel().from
      or until <= other.with_travel().from
  }

  claim every stretch: Span {
    if slot.with_travel().from <= stretch.from
        and stretch.to <= until
        and stretch.size() > limit
        and plan.is_alone(stretch) {
      any gap in plan.long_gaps() { gap.contains(stretch) }
    }
  }

  claim if until == day_length {
    plan.overnight_after() is some(night) and night.limit <= limit
  }
}

// **All of a background activity.** Its gap is enforced until it ends, whatever is inside it.
pub proof fn gap_holds_throughout(plan: Plan, slot: Slot, stretch: Span) {
  require plan.day.slots.has(slot), slot.with_travel().contains(stretch), plan.is_alone(stretch)
  require slot.activity.gap is some(limit) and stretch.size() > limit

  claim any gap in plan.long_gaps() { gap.contains(stretch) }
}

// **Through the night.** If the employer is alone from one evening into the next morning, for
// longer than an activity's gap and before anything ends that gap, the second day's plan reports
// it.
pub proof fn long_night_is_reported(
  first: Plan,
  second: Plan,
  bed: Slot,
  evening: Span,
  morning: Span,
) {
  require first.day.slots.has(bed), bed.with_travel().from <= evening.from
  require evening.to == day_length, first.is_alone(evening)
  require morning.from == 0, second.is_alone(morning)
  require gaps.runs_on(first.day, bed.with_travel().to, day_length)
  require not gaps.is_taken_over(first.day, bed)
  require gaps.runs_on(second.day, 0, morning.to)
  require bed.activity.gap is some(limit) and evening.size() + morning.size() > limit

  claim any gap in second.with_overnight(first.overnight_after()).long_gaps() {
    gap.contains(morning)
  }
}

pub proof fn Plan.forgets_the_night(self, night: Overnight?) {
  claim if @day.ends_gaps() {
    @with_overnight(night).overnight_after() == @with_overnight(none).overnight_after()
  }
}

// ## Comparing plans

// What a plan leaves UNCOVERED. One that has fewer tasks, and then fewer minutes, covers more.
pub data Shortfall {
  tasks: Int = 0,    // Activities that lack a helper, apart from those that may change hands.
  minutes: Int = 0,  // Each missing helper's minutes, and the time alone that's reported.
}

pub Shortfall is Ordered

pub fn Plan.shortfall(self) -> Shortfall {
  var total = Shortfall { minutes: @long_gaps().sum(gap => Int(gap.size())) }
  for index, slot in @day.slots {
    missing = @uncovered(index).sum(span => Int(span.size()))
    if missing == 0 { continue }
    if slot.activity.helpers == 2 or not slot.activity.is_background { total.tasks += 1 }
    has_nobody = @shifts.all(shift => shift.duty_times(index).is_empty())
    total.minutes += if has_nobody { slot.activity.helpers * missing } else { missing }
  }

  total
}
