import ./samples { day_of }

test "activities may touch, but not overlap, and travel counts" {
  expect day_of(["a fixed 7-8", "b fixed 8-9"]).slots.size == 2
  expect day_of(["a fixed 7-8", "b fixed 7:59-9"]) fails Refusal { .. }
  expect day_of(["a fixed 7-8", "b fixed 8:30-9 travel 30m"]).slots.size == 2
  expect day_of(["a fixed 7-8 travel 0/1m", "b fixed 8:30-9 travel 30m"]) fails Refusal { .. }
}

test "an activity may be inside a background one, but not across its edge or on its journey" {
  work = "work fixed 9-17 background travel 30m"
  expect day_of([work, "hoist fixed 9-9:10 during work"]).slots.size == 2
  expect day_of(["hoist fixed 16:50-17 during work", work]).slots.size == 2
  times = each("8:40-8:50", "16:50-17:40", "19-20")
  expect day_of([work, "a fixed {times} during work"]) fails Refusal { .. }
  expect day_of([work, "a fixed 10-11 background"]) fails Refusal { .. }
}

test "only an activity that's during a background one is put inside it" {
  work = "work fixed 9-17 background travel 30m"
  expect times_of([work, "shower movable 7-12 30m prefer 10"])[1] == "08:00-08:30"
  expect times_of([work, "break movable 7-12 30m during work"])[1] == "09:00-09:30"
  expect day_of([work, "a fixed 10-11"]) fails Refusal { .. }
  expect day_of(["work fixed 9-17", "a fixed 10-11 during work"]) fails Refusal { .. }
}

test "an activity has to be inside the one that it's during, even if that one is during it" {
  (short, long) = ("a fixed 10-11 background during b", "b fixed 9-17 background during a")
  expect day_of([short, long]) fails Refusal { .. }
  expect day_of([long, short]) fails Refusal { .. }
}

test "travel has to be inside the day" {
  expect day_of([each("a fixed 4:10-5 travel 11m", "a fixed 2-3:50 travel 11m")]) fails Refusal {
    ..,
  }
}

fn times_of(lines: [Str]) -> List<Text> { day_of(lines).slots.map(slot => slot.span.text()) }

test "a movable activity is as near to its preferred time as the fixed ones allow" {
  lunch = "lunch movable 12-15 30m prefer 13:10"
  expect times_of([lunch]) == ["13:10-13:40"]
  expect times_of([lunch, "call fixed 13-13:30"]) == ["13:30-14:00", "13:00-13:30"]
  expect times_of([lunch, "call fixed 13-14:45"]) == ["12:30-13:00", "13:00-14:45"]
  expect day_of([lunch, "call fixed 12:15-14:45"]) fails Refusal { .. }
}

test "movable activities are fitted in when only one order works" {
  lines = ["a movable 7-10 1h", "b movable 7-10 1h30", "c fixed 8:30-9"]
  expect times_of(lines) == ["09:00-10:00", "07:00-08:30", "08:30-09:00"]
}

test "a clash at lunch doesn't move the morning's activities" {
  morning = ["eat movable 7-9 1h prefer 8", "wash movable 7-9 1h"]
  expect times_of(morning + ["lunch movable 12-14 30m", "call fixed 12-13"])
    == ["08:00-09:00", "07:00-08:00", "13:00-13:30", "12:00-13:00"]
}

test "an activity stays after the one that it follows" {
  lines = ["dress movable 7-9 20m after wash", "wash movable 7-9 30m prefer 8"]
  expect times_of(lines) == ["08:30-08:50", "08:00-08:30"]
  expect day_of(["a movable 7-9 5m after b", "b movable 7-9 5m after a"]) fails Refusal { .. }
  expect day_of(["a fixed 7-8 after b", "b fixed 8-9"]) fails Refusal { .. }
}

test "a day with hours to spare has room to cook before eating" {
  errands = List.filled_by(8, i => "errand{i} movable 7-22 30m")
  lines = errands + ["cook movable 7-22 2h", "eat movable 10-10:30 30m after cook"]
  expect day_of(lines.map(line => line[..])).slots.size == 10
}

type Step = Int where 0 <= it <= 5
data Sketch { from: Step, slack: Step, length: Step, has_travel: Bool }

// Tries every start for each activity in turn. `busy` has the minutes that are taken.
fn can_fit(activities: [Activity], busy: [Int]) -> Bool {
  [activity, ..] = activities else return true
  (window, length) = (activity.window else activity.wish, activity.wish.size())
  for start in window.from..=window.to - length {
    travel = activity.travel_there
    minutes = List.filled_by(length + travel, i => start - travel + i)
    if not minutes.any(minute => busy.has(minute)) and can_fit(activities[1..], busy + minutes) {
      return true
    }
  }

  false
}

test "a small day is accepted exactly when some arrangement fits" (sketches: [Sketch; 4]) {
  activities = List.filled_by(4, i => {
    sketch = sketches[i]
    from = 60 + 3 * sketch.from
    wish = Span { from, to: from + sketch.length + 1 }
    Activity {
      name: "a{i}",
      wish,
      window: if sketch.slack > 0 { Span { from, to: wish.to + sketch.slack } } else { none },
      travel_there: if sketch.has_travel { 1 } else { 0 },
    }
  })

  if can_fit(activities, []) {
    expect arrange(activities).activities() == activities
  } else {
    expect arrange(activities) fails Refusal { .. }
  }
}

data Wish { at: Step, length: Step, earlier: Step, later: Step }

test "an activity only loses its preferred time to those that keep theirs" (wishes: [Wish; 4]) {
  activities = List.filled_by(4, i => {
    Wish { at, length, earlier, later } = wishes[i]
    wish = Span { from: 60 + 2 * at, to: 61 + 2 * at + length / 2 }
    window = Span { from: wish.from - 2 * earlier, to: wish.to + 2 * later }
    Activity { name: "a{i}", wish, window }
  })

  if not can_fit(activities, []) { return }
  slots = arrange(activities).slots
  for moved in slots.filter(slot => slot.span != slot.activity.wish) {
    pinned = slots.map(slot => {
      is_pinned = slot == moved or slot.span == slot.activity.wish
      if is_pinned { Activity { ..slot.activity, window: none } } else { slot.activity }
    })

    expect not can_fit(pinned, [])
  }
}

// The routine fits end to end. Each part but the last may be held there only by the one after it.
test "errands that can be at any time never crowd out a routine" (
  errands: [Step; 24],
  routine: [(Step, Bool); 3],
  start: Step,
) {
  whole = Span { from: 0, to: clock.day_length }
  var activities = List.filled_by(24, i => Activity {
    name: "errand{i}",
    wish: Span { from: 0, to: 7 + 5 * errands[i] },
    window: whole,
  })

  var from = 20 * start
  window = Span { from, to: from + routine.sum(((length, _)) => 30 + 15 * length) }
  for i, (length, is_loose) in routine {
    wish = Span { from, to: from + 30 + 15 * length }
    var part = Activity { name: "part{i}", wish, window }
    if i > 0 { part.after = "part{i - 1}" }
    if is_loose and i < 2 { part.window = whole }
    activities.push(part)
    from = wish.to
  }

  expect arrange(activities).activities() == activities
}
