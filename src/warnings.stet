// The lines that a change's reply has for the confirmed days that now need the employer's
// attention. Each is that day's line in `week`. Whom to tell is a separate matter, in telling.stet.
import time
import ./confirmed_day { ConfirmedDay }
import ./confirmed_text { plan_line }
import ./plan_text
import ./state { State }

// Returns a line for each coming day whose plan no longer works, or pays, as it was confirmed.
pub fn for_coming_days(state: State, now: Moment) -> List<Text> {
  var lines = List<Text>()
  state.each_coming_day(now, day => {
    if day.is_out_of_date() or edits_lack_cover(day) { lines.push(plan_line(day)) }
  })

  lines
}

// Returns a line for each of the edited days, and for the morning after each, that its changes
// leave uncovered. `edited` is in date order.
pub fn for_edited_days(state: State, edited: [time.Date], now: Moment) -> List<Text> {
  var dates = edited.flat_map(date => date.through(date.plus_days(1) else date))
  dates.dedup()
  dates.filter_map(date => {
    day = try state.confirmed_day(date, now)
    if edits_lack_cover(day) { plan_line(day) } else { none }
  })
}

// An erased day's shifts may have been keeping a later one withdrawn, which can push out another.
pub fn for_erased_day(before: State, after: State, date: time.Date, now: Moment) -> List<Text> {
  if after.shifts_around(date, now) == before.shifts_around(date, now) { return [] }
  for_coming_days(after, now)
}

// Whether edits that haven't been confirmed leave anything else uncovered.
fn edits_lack_cover(day: ConfirmedDay) -> Bool {
  if day.wanted == day.standing { return false }
  known = plan_text.uncovered_lines(day.standing)
  plan_text.uncovered_lines(day.wanted).any(line => not known.has(line))
}
