// Says whom to tell when work comes back, or is erased. The server sends nothing to an assistant,
// who may have read that nothing is confirmed, or may still expect to come.
import time
import unicode
import ./clock { dates_text, Span }
import ./plan { Plan }
import ./state { State }
import ./team { AssistantId }

// Returns a line for each assistant who has a shift or a duty that was withdrawn in `before`.
pub fn regained_lines(before: State, after: State, now: Moment) -> List<Text> {
  lines_for(before, after, now, "has a shift or duty back", (id, date, stood, stands) => {
    (confirmed, had) = (work_in(before.confirmed_plan(date), id), work_in(stood, id))
    work_in(stands, id).any(work => confirmed.has(work) and not had.has(work))
  })
}

// Returns a line for each assistant with a shift that stood in `before`, and no longer does.
pub fn lost_lines(before: State, after: State, now: Moment) -> List<Text> {
  lines_for(before, after, now, "has lost a shift", (id, _, stood, stands) => {
    kept = work_in(stands, id)
    work_in(stood, id).any(work => work is :shift(_) and not kept.has(work))
  })
}

// A duty is known by its activity's name, so that it's recognized on a day that's planned again.
type Work = shift(Span) | duty(Text)

fn work_in(given: Plan?, id: AssistantId) -> List<Work> {
  plan = given else return []
  var found = List<Work>()
  for shift in plan.shifts.filter(each => each.assistant == id) {
    found.push(:shift(shift.span))
    for duty in shift.duties {
      found.push(:duty(unicode.name_key(plan.day.slots[duty.slot].activity.name)))
    }
  }

  found
}

fn lines_for(
  before: State,
  after: State,
  now: Moment,
  what: Str,
  is_affected: fn(AssistantId, time.Date, Plan, Plan?) -> Bool,
) -> List<Text> {
  team = after.team()
  var dates = team.map(_ => List<time.Date>())
  after.each_restaffed_day(before, now, (date, stood, stands) => {
    for i, assistant in team {
      if is_affected(assistant.id, date, stood, stands) { dates[i].push(date) }
    }
  })

  var lines = List<Text>()
  for i, assistant in team {
    if not dates[i].is_empty() {
      lines.push("{assistant.name} {what} on {dates_text(dates[i])}: let them know.")
    }
  }

  lines
}
