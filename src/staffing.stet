// Chooses who works when, for activities whose times are settled. It's a beam search: it fills the
// day's seats in order of time, and after each one keeps only the best drafts.
import ./clock { day_length, Minute, Span }
import ./day { Day }
import ./gaps { Deadline, Overnight, Watch }
import ./needs { Seat }
import ./plan
import ./shift { Duty, pay_for, Shift, Worker }

const visit_length = 10  // A visit that's made just to break up a gap lasts at least this long.

// A day with many short gaps can take minutes at full width. So after about a second's work, the
// search keeps only a few drafts.
const hurry_after_effort = 2_000_000
const hurried_width = 4

// How good a draft is so far (see plan/comparing.stet). Lower is better, and each field only breaks
// the ties in those before it.
pub data Score {
  penalty: Int = 0,  // For each seat that's left empty, and each minute that a visit is late.
  cost: Int = 0,     // Paid minutes, any premiums, and the goal's charge for each shift.
  shifts: Int = 0,
  worked: Int = 0,  // Minutes on shift.
}

pub Score is Ordered

pub data Goal {
  width: Int,  // How many drafts are kept. More is slower, and misses less.
  shift_charge: Int = 0,  // How many paid minutes it's worth to have one shift fewer.
  morning: Minute = 0,  // How long the next day leaves the employer alone, if it has a plan.
  is_tasks_only: Bool = false,  // Whether to ignore gaps, and activities that may change hands.
}

// `effort` counts the moves that were considered, so that callers can budget their time.
pub data Staffing { shifts: List<Shift>, score: Score, effort: Int }

pub fn Staffing.paid_minutes(self) -> Int { @shifts.sum(shift => shift.paid_minutes()) }

pub fn staff(day: Day, crew: [Worker], goal: Goal, overnight: Overnight? = none) -> Staffing {
  first = run_search(day, crew, goal, overnight)
  has_more_than_tasks = overnight is not none
    or day.slots.any(slot => slot.activity.is_background or slot.activity.gap is not none)

  // A second search is only there to save a task, and a smaller penalty means that all are done.
  if first.score.penalty < needs.undone_task_penalty
      or crew.all(worker => worker.allowance is none)
      or goal.is_tasks_only
      or not has_more_than_tasks {
    return first
  }

  // Gaps and background help may have used up an allowance that a later task needed.
  tasks = run_search(day, crew, Goal { ..goal, is_tasks_only: true }, overnight)
  second = run_search(day, crew, goal, overnight, reserved: tasks.shifts)
  effort = first.effort + tasks.effort + second.effort
  Staffing { ..if second.score < first.score { second } else { first }, effort }
}

// Only tasks may use the pay that the `reserved` shifts would take, until those are over.
fn run_search(
  day: Day,
  crew: [Worker],
  goal: Goal,
  overnight: Overnight?,
  reserved: [Shift] = [],
) -> Staffing {
  has_allowances = crew.any(worker => worker.allowance is not none)
  watches = if goal.is_tasks_only { [] } else { gaps.watches(day, overnight) }
  var search = Search { crew, has_allowances, goal, watches }
  paid = if has_allowances { crew.map(_ => 0) } else { [] }
  var drafts: List<Draft> = [Draft { latest: crew.map(_ => none), paid }]
  for seat in needs.seats(day, crew).filter(each => each.is_task(day) or not goal.is_tasks_only) {
    search.held = reserved.filter(shift => shift.span.to > seat.span.from)
    if seat.kind is not :second { drafts = search.keep_company(drafts, seat.span.from) }
    if seat.is_task(day) { search.held = [] }
    drafts = search.fill(drafts, seat, day)
  }

  search.held = []
  drafts = search.keep_company(drafts, day_length + goal.morning)
  best = drafts.min_by(draft => draft.score) else panic("a seat can always be left empty")
  Staffing { shifts: search.shifts_of(best), score: best.score, effort: search.effort }
}

// Shifts for the day so far.
data Draft {
  latest: List<Span?>,      // Each worker's latest shift, which may still get longer.
  paid: List<Int>,          // Each worker's pay so far. It's left empty if nobody has an allowance.
  partner: Size? = none,    // Who took the `first` seat, until the `second` is filled.
  alone_from: Int = 0,      // When the last assistant leaves.
  given_up_until: Int = 0,  // Any time alone before this has had its penalty.
  score: Score = Score {},
  last_step: Size? = none,
}

// Starts a shift, or makes the worker's latest one longer. `shift` is what it then spans.
data Booking { worker: Size, shift: Span, is_new: Bool, duty: Duty? }

// One way to go on from a draft. Most are never built into drafts, which would take longer.
data Move {
  draft: Size,
  booking: Booking?,
  alone_from: Int,
  given_up_until: Int,
  score: Score,
  prepaid: Int = 0,  // How much of the rest of the activity the shift's minimum already pays for.
}

// Drafts share their history, as a chain of steps.
data Step { booking: Booking, previous: Size? }

type Search {
  crew: [Worker],
  has_allowances: Bool,
  goal: Goal,
  watches: List<Watch>,
  held: List<Shift> = [],  // Their pay is held back from their workers' allowances for now.
  steps: List<Step> = [],
  effort: Int = 0,
}

// ## Seats

fn Search.fill(edit self, drafts: [Draft], seat: Seat, day: Day) -> List<Draft> {
  able = @crew.map(worker => worker.can_help_with(day.slots[seat.slot].activity))
  duty = Duty { slot: seat.slot, span: seat.span }
  end = day.slots[seat.slot].with_travel().to
  var moves = List<Move>()
  for index, draft in drafts {
    moves.push(no_booking(index, draft).penalized(seat.penalty))
    if seat.kind is :second and draft.partner is none { continue }

    for worker in 0..@crew.size {
      if not able[worker] or draft.partner == worker { continue }
      for booking in [@lengthen(draft, worker, seat.span.to), @start(draft, worker, seat.span)] {
        found = booking else continue
        paid_until = min(found.shift.from + @crew[worker].terms.minimum, end)
        prepaid = max(paid_until - found.shift.to, 0)
        moves.push(Move { ..@move(index, draft, Booking { ..found, duty }), prepaid })
      }
    }
  }

  @keep_best(drafts, moves, seat.span.from, seat.kind is :first)
}

fn Search.lengthen(self, draft: Draft, worker: Size, until: Int) -> Booking? {
  latest = try draft.latest[worker]
  shift = @crew[worker].shift_around(Span { from: latest.from, to: max(latest.to, until) })
  if @crew[worker].can_work(shift) and shift.size() <= @most_payable(draft, worker, latest) {
    Booking { worker, shift, is_new: false, duty: none }
  } else {
    none
  }
}

fn Search.start(self, draft: Draft, worker: Size, span: Span) -> Booking? {
  shift = @crew[worker].shift_around(span)
  if shift.from < @rested_at(draft, worker) or not @crew[worker].can_work(shift) { return none }
  if shift.size() > @most_payable(draft, worker, none) { return none }
  Booking { worker, shift, is_new: true, duty: none }
}

// The longest shift that their allowance still pays for, in place of `replaced` if that's given.
fn Search.most_payable(self, draft: Draft, worker: Size, replaced: Span?) -> Int {
  allowance = @crew[worker].allowance else return day_length
  held = plan.assistant_pay(@crew[worker].id, @held)
  left =
    allowance - held - draft.paid[worker] + @pay(worker, replaced) - 2 * @crew[worker].terms.travel
  if left < @crew[worker].terms.minimum { 0 } else { left }
}

fn Search.pay(self, worker: Size, shift: Span?) -> Int {
  terms = @crew[worker].terms
  pay_for(shift else return 0, terms.minimum, terms.travel)
}

fn Search.cost(self, worker: Size, shift: Span) -> Int {
  @pay(worker, shift) * (100 + @crew[worker].premium) / 100
}

fn Search.rested_at(self, draft: Draft, worker: Size) -> Int {
  latest = draft.latest[worker] else return 0
  latest.to + @crew[worker].break_length()
}

fn Search.move(self, index: Size, draft: Draft, booking: Booking) -> Move {
  var score = draft.score
  score.cost += @cost(booking.worker, booking.shift)
  score.worked += booking.shift.size()
  if not booking.is_new and draft.latest[booking.worker] is some(before) {
    score.cost -= @cost(booking.worker, before)
    score.worked -= before.size()
  } else {
    score.cost += @goal.shift_charge
    score.shifts += 1
  }

  alone_from = max(draft.alone_from, booking.shift.to)
  Move { ..no_booking(index, draft), booking, alone_from, score }
}

fn no_booking(index: Size, draft: Draft) -> Move {
  Move {
    draft: index,
    booking: none,
    alone_from: draft.alone_from,
    given_up_until: draft.given_up_until,
    score: draft.score,
  }
}

fn Move.penalized(take self, penalty: Int) -> Move {
  @score.penalty += penalty
  self
}

// ## Gaps

// Adds to the drafts until none has a gap that's too long before `until`, or has given up on it.
fn Search.keep_company(edit self, take drafts: List<Draft>, until: Int) -> List<Draft> {
  var done = List<Draft>()
  while not drafts.is_empty() {
    var moves = List<Move>()
    for index, draft in drafts {
      match gaps.first_deadline(@watches, draft.alone_from, until, draft.given_up_until) {
        some(deadline) => moves.append(@moves_to_meet(deadline, index, draft))
        none => done.push(draft)
      }
    }

    // Moves that finish the job cost more so far than those that don't, so they compete apart.
    var finished = List<Move>(), unfinished = List<Move>()
    for move in moves {
      is_finished =
        gaps.first_deadline(@watches, move.alone_from, until, move.given_up_until) is none
      if is_finished { finished.push(move) } else { unfinished.push(move) }
    }

    done.append(@keep_best(drafts, finished, until))
    drafts = @keep_best(drafts, unfinished, until)
  }

  done.sort_by(draft => draft.score)
  done.truncate(@width())
  done
}

// Someone can stay on, or someone can visit. Each minute that they'd be late is a penalty.
fn Search.moves_to_meet(self, deadline: Deadline, index: Size, draft: Draft) -> List<Move> {
  // A morning is uncovered from 04:00 however late it falls due, so a near miss isn't worth paying
  // for.
  given_up = no_booking(index, draft).penalized(deadline.end - min(deadline.due, day_length))
  var moves: List<Move> = [Move { ..given_up, given_up_until: deadline.end }]
  alone_from = deadline.due - deadline.limit
  for worker in 0..@crew.size {
    for time in @times_to_leave(deadline, draft, worker) {
      if time > alone_from and @lengthen(draft, worker, time) is some(booking) {
        moves.push(@move(index, draft, booking))
      }
    }

    for hours in @crew[worker].hours {
      from =
        max(min(deadline.due, hours.to - visit_length), max(hours.from, @rested_at(draft, worker)))
      visit = clock.span_of(from, from + visit_length) else continue
      if from < deadline.end
          and visit.to > alone_from
          and @start(draft, worker, visit) is some(booking) {
        moves.push(@move(index, draft, booking).penalized(max(from - deadline.due, 0)))
      }
    }
  }

  moves
}

// A worker might stay until no visit is needed, until their minimum is used up, or until someone
// else could make the next visit. None is later than they can stay.
fn Search.times_to_leave(self, deadline: Deadline, draft: Draft, worker: Size) -> List<Int> {
  latest = draft.latest[worker] else return []
  Worker { terms, hours, .. } = @crew[worker]
  shift_hours = hours.first_where(span => span.contains(latest))
    else panic("a shift is inside its worker's hours")
  longest = min(terms.longest, @most_payable(draft, worker, latest))
  last = min(deadline.end - deadline.limit, min(shift_hours.to, latest.from + longest))
  var times: List<Int> = [last]
  if latest.from + terms.minimum < last { times.push(latest.from + terms.minimum) }
  for other in @crew {
    for span in other.hours {
      if deadline.due < span.from < last + deadline.limit {
        times.push_unique(span.from - deadline.limit)
      }
    }
  }

  times
}

// ## Keeping the best

fn Search.width(self) -> Int {
  if @effort > hurry_after_effort { hurried_width } else { @goal.width }
}

// Makes the best moves, leaving out any whose future is the same as a better one's.
fn Search.keep_best(
  edit self,
  drafts: [Draft],
  take moves: List<Move>,
  now: Int,
  awaits_partner: Bool = false,
) -> List<Draft> {
  @effort += moves.size
  moves.sort_by(move => Score { ..move.score, cost: move.score.cost - move.prepaid })
  var kept = List<Draft>(), seen = Set<List<Int>>(), seen_with_pay = Set<List<Int>>()

  // Drafts that differ only in whose allowance they've used are many, so they get the spare room.
  for is_spare in [false, true] {
    for move in moves {
      var draft = @after(drafts[move.draft], move, awaits_partner)
      if not is_spare and not seen.add(@outlook(draft, now)) { continue }
      if @has_allowances and not seen_with_pay.add(@outlook(draft, now) + draft.paid) { continue }
      if move.booking is some(booking) {
        @steps.push(Step { booking, previous: draft.last_step })
        draft.last_step = @steps.size - 1
      }

      kept.push(draft)
      if kept.size == @width() { return kept }
    }

    if not @has_allowances { break }
  }

  kept
}

fn Search.after(self, before: Draft, move: Move, awaits_partner: Bool) -> Draft {
  var draft = Draft {
    ..before,
    partner: none,
    alone_from: move.alone_from,
    given_up_until: move.given_up_until,
    score: move.score,
  }

  Booking { worker, shift, is_new, .. } = move.booking else return draft
  if @crew[worker].allowance is not none {
    replaced = if is_new { none } else { before.latest[worker] }
    draft.paid[worker] += @pay(worker, shift) - @pay(worker, replaced)
  }

  draft.latest[worker] = shift
  if awaits_partner { draft.partner = worker }
  draft
}

// All that can still matter about a draft. A shift stops mattering once its worker has rested, and
// starting another would cost less than keeping them on.
fn Search.outlook(self, draft: Draft, now: Int) -> List<Int> {
  settled_until = max(draft.alone_from, draft.given_up_until)
  is_overdue = draft.alone_from < settled_until
  var outlook: List<Int> = [draft.partner else -1, settled_until, if is_overdue { 1 } else { 0 }]
  for index, worker in @crew {
    latest = draft.latest[index] else continue
    paid_until = max(latest.to, latest.from + worker.terms.minimum)
    if min(now, settled_until)
        <= paid_until + worker.terms.minimum + worker.break_length() + @goal.shift_charge {
      outlook.extend([index, latest.from, latest.to])
    }
  }

  outlook
}

fn Search.shifts_of(self, draft: Draft) -> List<Shift> {
  var bookings = List<Booking>(), at = draft.last_step
  while at is some(index) {
    bookings.push(@steps[index].booking)
    at = @steps[index].previous
  }

  var shifts = List<Shift>()
  for booking in bookings.reversed() {
    worker = @crew[booking.worker]
    if booking.is_new { shifts.push(worker.shift(booking.shift, [])) }
    edit shift = shifts.last_where(each => each.assistant == worker.id)
      else panic("a shift is started before it's lengthened")
    var duties = copy shift.duties
    if booking.duty is some(duty) { add_duty(edit duties, duty) }
    shift = worker.shift(booking.shift, duties)
  }

  shifts.sorted_by(shift => (shift.span.from, -shift.span.to))
}

// Joins the pieces of a background activity back together.
fn add_duty(edit duties: List<Duty>, duty: Duty) {
  if edit duties.last_where(each => each.slot == duty.slot and each.span.to == duty.span.from)
      is some(last) {
    last.span.to = duty.span.to
  } else {
    duties.push(duty)
  }
}
