// Works out whom the employer has to tell about a change, from the state before it and after it.
// The server sends nothing to an assistant, who may have read that nothing is confirmed, or may
// still expect to come.
import time
import unicode
import ./clock { dates_text, Span }
import ./plan { Plan }
import ./state { State }
import ./team { AssistantId }

// ## Briefings that a confirm or a give has changed

table News | what: Str                | advice: Str {
  briefed  | "has a briefing"         | ""
  changed  | "has a changed briefing" | ": let them know"
  dropped  | "no longer has a shift"  | ": let them know"
}

fn news_for(id: AssistantId, before: State, after: State, date: time.Date, now: Moment) -> News? {
  (had, has) = (before.briefing(id, date, now), after.briefing(id, date, now))
  if had == has { return none }
  if had.is_empty() { return :briefed }
  if has.shifts.is_empty() { :dropped } else { :changed }
}

// Returns a line for each assistant whose briefing for that day differs. It doesn't name the day.
pub fn briefing_lines(before: State, after: State, date: time.Date, now: Moment) -> List<Text> {
  after.team().filter_map(assistant => {
    news = try news_for(assistant.id, before, after, date, now)
    "{assistant.name} {news.what}{news.advice}."
  })
}

// The same for several days, with a line for each assistant and kind of news that names its days.
pub fn briefing_lines_by_date(
  before: State,
  after: State,
  dates: [time.Date],
  now: Moment,
) -> List<Text> {
  var lines = List<Text>()
  for assistant in after.team() {
    found = dates.map(date => (date, news_for(assistant.id, before, after, date, now)))
    for news in News.all {
      days = found.filter(each => each.1 == news).map(each => each.0)
      if not days.is_empty() {
        lines.push("{assistant.name} {news.what} for {dates_text(days)}{news.advice}.")
      }
    }
  }

  lines
}

// A give changes its own day, and may free a withdrawn shift on either of the two after it.
pub fn briefing_lines_for_give(
  before: State,
  after: State,
  date: time.Date,
  now: Moment,
) -> List<Text> {
  freed = [1, 2]
    .filter_map(days => date.plus_days(days))
    .filter(
      each => after.standing_plan(each, now)?.shifts != before.standing_plan(each, now)?.shifts
    )
  briefing_lines(before, after, date, now) + briefing_lines_by_date(before, after, freed, now)
}

// ## Work that comes back, or is erased

// Returns a line for each assistant who has a shift or a duty that was withdrawn in `before`.
pub fn regained_lines(before: State, after: State, now: Moment) -> List<Text> {
  lines_for(before, after, now, "has a shift or duty back", (id, date, stood, stands) => {
    (confirmed, had) = (work_in(before.confirmed_plan(date), id), work_in(stood, id))
    work_in(stands, id).any(work => confirmed.has(work) and not had.has(work))
  })
}

// Returns a line for each assistant with a shift that stood in `before`, and no longer does.
pub fn lost_lines(before: State, after: State, now: Moment) -> List<Text> {
  lines_for(before, after, now, "has lost a shift", (id, _, stood, stands) => {
    kept = work_in(stands, id)
    work_in(stood, id).any(work => work is :shift(_) and not kept.has(work))
  })
}

// A duty is known by its activity's name, so that it's recognized on a day that's planned again.
type Work = shift(Span) | duty(Text)

fn work_in(given: Plan?, id: AssistantId) -> List<Work> {
  plan = given else return []
  var found = List<Work>()
  for shift in plan.shifts.filter(each => each.assistant == id) {
    found.push(:shift(shift.span))
    for duty in shift.duties {
      found.push(:duty(unicode.name_key(plan.day.slots[duty.slot].activity.name)))
    }
  }

  found
}

fn lines_for(
  before: State,
  after: State,
  now: Moment,
  what: Str,
  is_affected: fn(AssistantId, time.Date, Plan, Plan?) -> Bool,
) -> List<Text> {
  team = after.team()
  var dates = team.map(_ => List<time.Date>())
  after.each_day_whose_work_differs(before, now, (date, stood, stands) => {
    for i, assistant in team {
      if is_affected(assistant.id, date, stood, stands) { dates[i].push(date) }
    }
  })

  var lines = List<Text>()
  for i, assistant in team {
    if not dates[i].is_empty() {
      lines.push("{assistant.name} {what} on {dates_text(dates[i])}: let them know.")
    }
  }

  lines
}
