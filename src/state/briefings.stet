// What each assistant can read. privacy.stet proves that it gives nothing else away.
part of state

// Notes are read afresh each time, so one that's unshared leaves the briefing at once.
pub fn State.briefing(self, reader: AssistantId, date: time.Date, now: Moment) -> Briefing {
  claim match @standing_work(date, now) {
    some(plan) => result == briefing.for_assistant(reader, plan, @day_notes.row(date)?.all else [])
    none => result.shifts.is_empty() and result.notes.is_empty()
  }

  claim result.is_empty() != @has_briefing(reader, date, now)

  var roster = Roster(self, now)
  roster.briefing(reader, date)
}

spec fn State.has_briefing(self, reader: AssistantId, date: time.Date, now: Moment) -> Bool {
  plan = @standing_work(date, now) else return false
  plan.shifts.any(shift => shift.assistant == reader)
    or not shared_texts(reader, self, date).is_empty()
}

// The coming days on which they have something to read.
pub fn State.briefing_dates(self, reader: AssistantId, now: Moment) -> List<time.Date> {
  spec coming = @confirmed_dates(from: clock.first_open_date(now))
  claim @confirmed_dates(from: clock.first_open_date(now)) returns _
  claim result == coming.filter(date => @has_briefing(reader, date, now))

  var roster = Roster(self, now), found = List<time.Date>()
  for i, date in @confirmed_dates(from: clock.first_open_date(now)) {
    invariant found == coming[..i].filter(each => @has_briefing(reader, each, now))

    if not roster.briefing(reader, date).is_empty() { found.push(date) }
  }

  found
}
