// Three days in a row, from a Saturday, against a plain model that lays them end to end. Its rules
// are those for giving a shift and for a change of pay, in README.md and NOTES.md.
import ./clock { day_length }
import ./review { Review }
import ./samples { change_team, day_of }
import ./team { AssistantId }

type Which = Int where 0 <= it < 3
type Person = ann | bo | cy

type Step =
  | give(shift: u8, Person, is_anyway: Bool)
  | change_terms(Person, u8)
  | set_day_off(Person, Which, Bool)
  | leave(Person)
  | set_funding(hours: u8)
  | wait_a_day

type Steps = List<Step> where it.size <= 8

const routines: List<Text> = [
  "wash fixed 8-9",
  "lift fixed 7:30-8 helpers 2; trip fixed 10-12 needs driving",
  "wash fixed 7-8; tea fixed 9-10; lunch fixed 11-12",
  "early fixed 4-7; late fixed 23-4",
  "turn fixed 4:30-5:30; up fixed 6:30-7:30; bed fixed 2:30-3:30",
]

const terms: List<Text> = [
  "weekly 2h", "weekly 6h", "weekly none", "longest 4h", "longest 7h", "longest 12h", "travel 0",
  "travel 45m", "travel 13h", "minimum 3h", "skills none", "skills driving",
]

fn date_of(day: Int) -> time.Date { clock.parse_date("2027-01-{16 + day}") }

// A confirmed shift, in minutes from the start of the first day.
data Stint { day: Int, from: Int, to: Int, shift: Shift }

fn stints_of(plan: Plan?, day: Int) -> List<Stint> {
  (plan else return []).shifts.map(shift => Stint {
    day,
    from: day * day_length + shift.span.from,
    to: day * day_length + shift.span.to,
    shift,
  })
}

fn saved_stints(state: State) -> List<Stint> {
  [0, 1, 2].flat_map(day => stints_of(state.confirmed_plan(date_of(day)), day))
}

fn can_work(state: State, stint: Stint, earlier: [Stint]) -> Bool {
  worker = state.crew(date_of(stint.day)).first_where(each => each.id == stint.shift.assistant)
    else return false
  own = earlier.filter(other => other.shift.assistant == worker.id)
  joined = own.first_where(other => other.day < stint.day and other.to == stint.from)
  not worker.hours.is_empty()
    and stint.to - (joined?.from else stint.from) <= worker.terms.longest
    and own.all(
      other => other == joined or other.to + max(60, 2 * worker.terms.travel) <= stint.from
    )
}

// Takes the shifts in order of time, and returns the position of each that can still be worked.
fn workable(state: State, stints: [Stint], now: Moment) -> List<Int> {
  var kept = List<Int>()
  for i, stint in stints {
    is_over = date_of(stint.day) < clock.first_open_date(now)
    if is_over or can_work(state, stint, kept.map(k => stints[k])) { kept.push(i) }
  }

  kept
}

// Sunday ends the first week.
fn pay_in_week(stints: [Stint], day: Int, id: AssistantId? = none) -> Int {
  stints
    .filter(each => (each.day == 2) == (day == 2) and (id is none or id == each.shift.assistant))
    .sum(each => max(each.to - each.from, each.shift.minimum) + 2 * each.shift.travel)
}

// Returns the shifts as they should be afterwards, or none if it should be refused.
fn model_give(state: State, at: Int, other: Str, is_anyway: Bool, now: Moment) -> List<Stint>? {
  before = saved_stints(state)
  Stint { day, shift, .. } = before[at]
  taker = try state.find_assistant(other)
  if date_of(day) < clock.first_open_date(now) or taker.id == shift.assistant { return none }

  var after = copy before
  after[at].shift = Shift {
    ..shift,
    assistant: taker.id,
    name: taker.name,
    minimum: taker.terms.minimum,
    travel: taker.terms.travel,
  }

  slots = state.day(date_of(day)).slots
  skills = shift.duties.filter_map(duty => slots[duty.slot].activity.skill)
  if not skills.all(skill => taker.terms.skills.has(skill)) { return none }

  standing = workable(state, after, now)
  if not (standing.has(at) and workable(state, before, now).all(i => standing.has(i))) {
    return none
  }

  if taker.terms.weekly is some(limit) and pay_in_week(after, day, taker.id) > limit { return none }

  paid = pay_in_week(after, day)
  is_over = state.funded is some(funded) and paid > funded
  if is_over and paid > pay_in_week(before, day) and not is_anyway { none } else { after }
}

fn check_give(edit state: State, choice: u8, other: Person, is_anyway: Bool, now: Moment) {
  stints = saved_stints(state)
  Stint { day, from, shift, .. } = stints[choice % stints.size]
  standing = workable(state, stints, now)
  named = List
    .filled_by(stints.size, i => i)
    .filter(i => stints[i].from == from and stints[i].shift.name == shift.name)
  at = named.first_where(i => not standing.has(i)) else named[0]
  expected = model_give(state, at, other.name, is_anyway, now)

  handover = Handover { name: shift.name, start: shift.span.from, other: other.name, is_anyway }
  var draft = copy state
  _ = give(edit draft, date_of(day), handover, now) catch _ {
    expect expected is none
    return
  }

  state = draft
  expect saved_stints(state) == expected
  after = saved_stints(state)
  shown = [0, 1, 2].flat_map(each => stints_of(state.standing_plan(date_of(each), now), each))
  expect shown.map(each => (each.from, each.shift.assistant))
    == workable(state, after, now).map(i => (after[i].from, after[i].shift.assistant))
}

// Checks which days `week` marks, and its total on present terms, for the Saturday and the Sunday.
fn check_old_pay(state: State, now: Moment) {
  stints = saved_stints(state)
  var repaid = copy stints
  for i in workable(state, stints, now) {
    Stint { day, shift, .. } = stints[i]
    if date_of(day) < clock.first_open_date(now) { continue }
    present = state.assistant(shift.name).terms
    repaid[i].shift = Shift { ..shift, minimum: present.minimum, travel: present.travel }
  }

  lines = confirmed_text.show_week(state, date_of(0), now).lines
  var has_any = false
  for day in 0..2 {
    has_old_pay = List.filled_by(stints.size, i => i).any(i => {
      stints[i].day == day and pay_in_week([repaid[i]], day) != pay_in_week([stints[i]], day)
    })

    is_withdrawn = state.standing_plan(date_of(day), now) != state.confirmed_plan(date_of(day))
    expect lines[5 + day].contains("CHANGED") == (has_old_pay or is_withdrawn)
    has_any = has_any or has_old_pay
  }

  total = "On present terms, the week comes to {length_text(pay_in_week(repaid, 0))}"
  expect lines.filter(line => line.contains("terms")).map(line => "{line.cut('.').0}")
    == if has_any { [total] } else { [] }
}

test "a shift is given exactly when it may be, nothing else changes, and old pay is marked" (
  days: [u8; 3],
  steps: Steps,
) {
  var state = State(), now = date_of(0).start_of_day() + 24h
  for name in ["ann", "bo"] {
    change_team(edit state, "assistant {name} skills driving", now)
    change_team(edit state, "available {name} mon-sun 4-4", now)
  }

  for day, routine in days {
    date = date_of(day)
    state.set_day(date, day_of(routines[routine % routines.size].split(';').list()))
    reviewed = Review(date, state.inputs(date, now), state.budget(date, except: date))
    _ = reviewed.confirm(edit state, 1, true, now)
  }

  change_team(edit state, "assistant cy travel 15m", now)
  change_team(edit state, "available cy mon-sun 4-4", now)
  for step in steps {
    match step {
      :give(choice, other, is_anyway) => check_give(edit state, choice, other, is_anyway, now)
      :change_terms(person, choice) => {
        // This also has someone join under a leaver's name.
        change_team(edit state, "assistant {person.name} {terms[choice % terms.size]}", now)
        change_team(edit state, "available {person.name} mon-sun 4-4", now)
      }
      :set_day_off(person, day, is_off) => if state.find_assistant(person.name) is not none {
        hours = if is_off { "none" } else { "usual" }
        change_team(edit state, "available {person.name} {date_of(day)} {hours}", now)
      }
      :leave(person) => if state.find_assistant(person.name) is not none {
        change_team(edit state, "leaver {person.name}", now)
      }
      :set_funding(hours) => state.funded = Int(hours) % 16 * 60
      :wait_a_day => now += 24h
    }

    check_old_pay(state, now)
  }

  // Last, every shift is offered to everyone.
  for choice in 0..saved_stints(state).size {
    for other in Person.all {
      var draft = copy state

      // allow(lost-edit): it's a dry run.
      check_give(edit draft, u8(choice), other, false, now)
    }
  }
}
