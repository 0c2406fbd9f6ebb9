// The lines that a change's reply has for the confirmed days that now need the employer's
// attention. Each is that day's line in `week`. Whom to tell is a separate matter, in telling.stet.
import time
import ./confirmed_text { is_upset, plan_line }
import ./plan { Plan }
import ./plan_text
import ./state { State }

// Returns a line for each coming day whose plan no longer works, or pays, as it was confirmed.
pub fn for_coming_days(state: State, now: Moment) -> List<Text> {
  var lines = List<Text>()
  state.each_coming_plan(now, (date, standing, wanted) => {
    if is_upset(state, date, standing, now) or falls_short(standing, wanted) {
      lines.push(plan_line(state, date, standing, wanted, now))
    }
  })

  lines
}

// Returns a line for each of the edited days, and for the morning after each, that its changes
// leave uncovered. `edited` is in date order.
pub fn for_edited_days(state: State, edited: [time.Date], now: Moment) -> List<Text> {
  var dates = edited.flat_map(date => date.through(date.plus_days(1) else date))
  dates.dedup()
  dates.filter_map(date => {
    (standing, wanted) = (try state.standing_plan(date, now), try state.wanted_plan(date, now))
    if falls_short(standing, wanted) { plan_line(state, date, standing, wanted, now) } else { none }
  })
}

// An erased day's shifts may have been keeping a later one withdrawn, which can push out another.
pub fn for_erased_day(before: State, after: State, date: time.Date, now: Moment) -> List<Text> {
  if after.shifts_around(date, now) == before.shifts_around(date, now) { return [] }
  for_coming_days(after, now)
}

// Whether changes that haven't been confirmed leave anything else uncovered.
fn falls_short(standing: Plan, wanted: Plan) -> Bool {
  if wanted == standing { return false }
  known = plan_text.uncovered_lines(standing)
  plan_text.uncovered_lines(wanted).any(line => not known.has(line))
}
