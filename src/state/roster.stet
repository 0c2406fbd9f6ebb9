// Works out how the confirmed plans stand at one moment. A day depends on those before it, so a
// roster remembers the shifts that it has found, and a long run of days takes one pass.
part of state

type Roster { state: read State, now: Moment, known: Map<time.Date, Plan?> = Map() }
  claim every date, plan in @known { plan == @state.standing_work(date, @now) }

fn Roster.new(state: State, now: Moment) -> Roster { Roster { state, now } }

// allow(may-not-terminate): it only asks about earlier confirmed days.
fn Roster.standing_work(edit self, date: time.Date) -> Plan? {
  claim result == @state.standing_work(date, @now)

  plan = try @state.plans.get(date)
  if date < clock.first_open_date(@now) { return plan }

  // Only a shift that was confirmed can stand, so there's seldom any need to look further back.
  crew = @state.crew(date)
  if not (plan.clashes_with(crew, @state.confirmed_shifts(date, -1))
      or plan.clashes_with(crew, @state.confirmed_shifts(date, -2))) {
    return plan.with_crew(crew)
  }

  plan.giving_way_to(crew, @shifts(date, -1)).giving_way_to(crew, @shifts(date, -2)).with_crew(crew)
}

fn Roster.shifts(edit self, date: time.Date, days: Distance) -> List<Nearby> {
  claim result == @state.standing_shifts(date, days, @now)

  other = date.plus_days(days) else return []
  if not @known.has(other) {
    plan = @standing_work(other)
    @known[other] = plan
  }

  shifts_of(days, @known[other])
}

// Returns the first coming day, apart from the planned ones, on which a shift stood in `earlier`
// and no longer does.
pub fn State.first_withdrawal(
  self,
  earlier: State,
  planned: Map<time.Date, Plan>,
  now: Moment,
) -> time.Date? {
  claim (result is none)
    == every date: time.Date { planned.has(date) or @keeps_shifts_of(earlier, date, now) }

  var before = Roster(earlier, now), after = Roster(self, now)
  for date in earlier.confirmed_dates(from: clock.first_open_date(now)) {
    if planned.has(date) { continue }
    standing = shifts_of(0, after.standing_work(date))
    if shifts_of(0, before.standing_work(date)).any(shift => not standing.has(shift)) {
      return date
    }
  }

  none
}

// Visits each coming day whose plan doesn't stand as it did in `earlier`, with what stood then and
// what stands now. `earlier` has to be a copy from the same change.
pub fn State.each_day_whose_work_differs(
  self,
  earlier: State,
  now: Moment,
  visit: fn(time.Date, Plan, Plan?),
) {
  // While the team is the same, only a touched day can differ, or one of the two after it.
  is_same_team = @assistants.all_changes(earlier.assistants, (_, was, assistant) => {
    (was?.terms, was?.usual_hours) == (assistant?.terms, assistant?.usual_hours)
  })

  var touched = @dates_edited_since(earlier)
  if is_same_team and touched.is_empty() { return }

  var before = Roster(earlier, now), after = Roster(self, now)
  for date in earlier.confirmed_dates(from: clock.first_open_date(now)) {
    is_near = [0, -1, -2].any(days => date.plus_days(days) is some(other) and touched.has(other))
    if is_same_team and not is_near { continue }

    stood = before.standing_work(date) else panic("a confirmed date has a plan")
    stands = after.standing_work(date)
    if stands != stood {
      touched.add(date)
      visit(date, stood, stands)
    }
  }
}

// The dates whose plan or special hours this change has edited.
fn State.dates_edited_since(self, earlier: State) -> Set<time.Date> {
  var dates = Set<time.Date>()
  _ = @plans.all_changes(earlier.plans, (date, _, _) => {
    dates.add(date)
    true
  })

  _ = @special_hours.all_changes(earlier.special_hours, ((_, date), _, _) => {
    dates.add(date)
    true
  })

  dates
}

// Whether the day is over, or every shift that stood on it in `earlier` still does.
pub spec fn State.keeps_shifts_of(self, earlier: State, date: time.Date, now: Moment) -> Bool {
  date < clock.first_open_date(now)
    or every shift in shifts_of(0, earlier.standing_work(date, now)) {
      shifts_of(0, @standing_work(date, now)).has(shift)
    }
}

fn State.confirmed_shifts(self, date: time.Date, days: Distance) -> List<Nearby> {
  claim every now: Moment {
    every other in @standing_shifts(date, days, now) { result.has(other) }
  }

  other = date.plus_days(days) else return []
  @plans.read(other, plan => nearby.seen_from(days, plan.shifts)) else []
}

fn Roster.plan_for(edit self, version: Version, date: time.Date) -> Plan? {
  claim result == @state.plan_for(version, date, @now)

  plan = try @standing_work(date)
  if version is :wanted { @state.as_wanted(plan, date) } else { plan }
}

fn Roster.plan_after(edit self, overnight: Overnight?, version: Version, date: time.Date) -> Plan? {
  proved require overnight == @state.night_before(version, date, @now)

  (try @plan_for(version, date)).with_overnight(overnight)
}

// allow(may-not-terminate): each call is for an earlier confirmed day.
fn Roster.overnight_before(edit self, version: Version, date: time.Date) -> Overnight? {
  claim result == @state.night_before(version, date, @now)

  previous = try date.plus_days(-1)
  plan = try @plan_for(version, previous)
  inherited = if plan.day.ends_gaps() { none } else { @overnight_before(version, previous) }
  plan.with_overnight(inherited).overnight_after()
}

fn Roster.briefing(edit self, reader: AssistantId, date: time.Date) -> Briefing {
  claim result.is_empty() != @state.has_briefing(reader, date, @now)

  plan = @standing_work(date) else return Briefing.empty()
  briefing.for_assistant(reader, plan, @state.notes(date).all)
}
