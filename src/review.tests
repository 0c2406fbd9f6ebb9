// Four days in a row for one assistant, against a plain model that lays them end to end.
import ./clock { day_length }
import ./plan { Plan }
import ./samples { change_team, day_of }

type Which = Int where 0 <= it < 4

type Step =
  | confirm(Which, routine: u8)
  | save_apart(Which, routine: u8)  // As a build that planned each day by itself did.
  | change_terms(u8)
  | set_day_off(Which, Bool)
  | erase(Which)
  | wait_a_day

type Steps = List<Step> where it.size <= 10

const routines: List<Text> = [
  "", "4-4", "4-7", "4-16", "4:20-5", "5-6 7-8", "16-4", "23-4", "2-3:30", "4-6 1-4",
  "4:30-5 6-3:30",
]

const terms: List<Text> = [
  "longest 3h", "longest 7h", "longest 12h", "longest 24h",
  "travel 0", "travel 45m", "travel 2h", "travel 13h", "travel 24h",
]

fn date_of(day: Int) -> time.Date { clock.parse_date("2027-01-{11 + day}") }

fn set_routine(edit state: State, day: Int, routine: u8) {
  lines = routines[routine % routines.size].words().map(span => "at{span} fixed {span}")
  state.set_day(date_of(day), day_of(lines.map(line => line[..])))
}

// A shift, in minutes from the start of the first day.
data Stint { from: Int, to: Int }

fn stints_of(plan: Plan?, day: Int) -> List<Stint> {
  (plan else return []).shifts.map(shift => Stint {
    from: day * day_length + shift.span.from,
    to: day * day_length + shift.span.to,
  })
}

fn standing(state: State, now: Moment) -> List<Stint> {
  [0, 1, 2, 3].flat_map(day => stints_of(state.standing_plan(date_of(day), now), day))
}

// Takes the confirmed shifts in order of time, and keeps each that can still be worked.
fn workable(state: State, now: Moment) -> List<Stint> {
  var kept = List<Stint>(), began = 0
  for day in 0..4 {
    ann = state.crew(date_of(day))[0]
    for stint in stints_of(state.confirmed_plan(date_of(day)), day) {
      since = if kept.last()?.to == stint.from { began } else { stint.from }
      rest = max(60, 2 * ann.terms.travel)
      is_rested = kept.all(earlier => earlier.to == stint.from or earlier.to + rest <= stint.from)
      can_work = is_rested and stint.to - since <= ann.terms.longest and not ann.hours.is_empty()
      if can_work or date_of(day) < clock.first_open_date(now) {
        kept.push(stint)
        began = since
      }
    }
  }

  kept
}

fn confirm_day(edit state: State, day: Int, now: Moment) {
  date = date_of(day)
  others = standing(state, now).filter(stint => stint.from / day_length != day)
  review = Review(date, state.inputs(date, now), state.budget(date, except: date))
  var draft = copy state
  _ = review.confirm(edit draft, 1, true, now) catch _ {
    // The only reason to refuse is a later shift that's withdrawn, and might come back.
    confirmed = [0, 1, 2, 3].flat_map(each => stints_of(state.confirmed_plan(date_of(each)), each))
    expect confirmed.any(stint => stint.from / day_length > day and not others.has(stint))
    return
  }

  state = draft
  booked = stints_of(review.options[0].plan, day)
  for stint in others + booked {
    if (stint.from / day_length - day).abs() <= 2 { expect standing(state, now).has(stint) }
  }
}

fn check_against_model(steps: [Step]) {
  var state = State(), now = date_of(0).start_of_day()
  change_team(edit state, "assistant Ann longest 24h", now)
  change_team(edit state, "available Ann mon-sun 4-4", now)
  for step in steps {
    match step {
      :confirm(day, routine) => {
        set_routine(edit state, day, routine)
        confirm_day(edit state, day, now)
      }
      :save_apart(day, routine) => {
        set_routine(edit state, day, routine)
        inputs = Inputs { day: state.day(date_of(day)), crew: state.crew(date_of(day)) }
        state.set_plan(date_of(day), options.options_for(inputs)[0].plan)
      }
      :change_terms(choice) =>
        change_team(edit state, "assistant Ann {terms[choice % terms.size]}", now)
      :set_day_off(day, is_off) => change_team(
        edit state,
        "available Ann {date_of(day)} {if is_off { "none" } else { "usual" }}",
        now,
      )
      :erase(day) => state.erase_day(date_of(day), now)
      :wait_a_day => now += 24h
    }

    expect standing(state, now) == workable(state, now)
  }
}

test "in whatever order days are confirmed, exactly the shifts that can be worked stand" (
  steps: Steps,
) {
  check_against_model(steps)
}

// The first day is over, so it keeps two shifts that are now too close together.
test "a shift that meets another at 04:00 still needs a break after the one before that" {
  check_against_model([
    :wait_a_day,
    :wait_a_day,
    :confirm(0, 9),
    :change_terms(7),
    :save_apart(1, 2),
  ])
}
