// Which days a week's review plans, what it shows, and confirming it.
import tasks
import server/scenarios
import ../main { with_server }
import ./console {
  enter, enter_elsewhere, hours_lines, plans_on, restart, review_week, say, send, set_today,
  sign_in,
}
import ./setups { add_to_days, confirm_day, enter_ann_and_bo, enter_night_worker, start_with_ann }

with scenarios

// ## Reviewing a week

test "a week's option shows each planned day under its date, and then everyone's hours" {
  with_server(() => {
    enter_ann_and_bo()
    confirm_day("2031-03-03", "trip fixed 10-12 needs driving")
    add_to_days([4], "shop fixed 8-9 needs driving")
    add_to_days([6], "lift fixed 8-9 helpers 2")
    line = "Option 1, your times: 3 shifts, 4h30m paid. UNCOVERED: Thursday 2031-03-06. Leaves 15h30m of the week's funding."
    expect say("review week").lines() == [
      "  {line}",
      "OK Reviewing Tuesday 2031-03-04, Thursday 2031-03-06. Type option 1 to see it, or confirm 1 to choose it.",
    ]
    expect say("option 1").lines() == [
      "  Tuesday 2031-03-04: 1 shift, 1h paid. All covered.",
      "  08:00-09:00 shop: Ann",
      "  Shift 08:00-09:00 Ann: paid 1h",
      "  Thursday 2031-03-06: 1 shift, 1h30m paid. UNCOVERED: lift.",
      "  UNCOVERED 08:00-09:00 lift: needs two helpers for 08:00-09:00, and has Bo",
      "  Shift 08:00-09:00 Bo: paid 1h30m (30m travel)",
      "  Ann: 3h paid of 3h.",
      "  Bo: 1h30m paid.",
      "OK {line}",
    ]
    expect say("week").count("not confirmed.") == 6
    for number in [0, 2, Int.min_value()] { expect say("option {number}").starts_with("ERR") }
  })
}

test "a week's review plans the coming days that have no plan or have CHANGED, and keeps the rest" {
  with_server(() => {
    enter_ann_and_bo()
    for day in [4, 5, 6, 7] {
      enter([
        "day 2031-03-0{day}",
        "add swim fixed 8-9 needs {if day == 6 { "none" } else { "swimming" }}",
      ])
      enter(["review", "confirm 1 anyway"])
    }

    expect say("review week").starts_with("ERR No coming day")
    add_to_days([3, 4, 8], "tea fixed 16-17")
    enter(["day 2031-03-07", "remove swim"])
    set_today("2031-03-06")
    reply = say("review week")
    expect reply.contains("2 shifts, 2h paid. UNCOVERED: Wednesday 2031-03-05. Leaves")
    expect reply.contains("OK Reviewing Friday 2031-03-07, Saturday 2031-03-08. ")
  })
}

test "the last week of the calendar can be reviewed" {
  with_server(() => {
    enter_ann_and_bo()
    enter(["day 9999-12-31", "add wash fixed 8-9"])
    expect say("review week").contains("1 shift, 1h paid. All covered.")
  })
}

// ## Confirming a week

fn review_two_trips() {
  enter_ann_and_bo()
  add_to_days([17, 18], "trip fixed 10-12 needs driving")
  expect say("review week").contains("1 shift, 2h paid. UNCOVERED: Tuesday 2031-03-18. ")
  sign_in("other")
}

test "a week can't be confirmed once one of its days has changed" {
  with_server(() => {
    review_two_trips()
    expect say("confirm 1").ends_with("To accept that, type confirm 1 anyway.")
    enter_elsewhere("day 2031-03-18; change trip fixed 10-11")
    expect say("confirm 1 anyway").starts_with("ERR Something has changed")
    expect say("week").count("not confirmed.") == 7
    expect say("review week").contains("2 shifts, 3h paid. All covered.")
  })
}

test "a week's option is refused exactly when something that it relied on has changed" {
  with_server(() => {
    review_two_trips()
    enter(["available Ann sun 7-4", "assistant Ann travel 30m", "change trip needs none"])
    enter([
      "day 2031-03-17",
      "change trip fixed 4:30-6",
      "available Ann mon 4-22",
      "day 2031-03-20",
    ])
    enter([
      "add tea fixed 16-17",
      "assistant Ann weekly 150m",
      "available Ann thu none",
      "review",
      "confirm 1",
      "review week",
    ])
    (lines, is_current) = each(
      ("funding 21h", false),
      ("assistant Ann weekly 4h", false),
      ("available Bo 2031-03-18 7-21", false),
      ("available Bo 2031-03-20 none", false),
      ("day 2031-03-22; add tea fixed 16-17", false),
      ("day 2031-03-22; review; confirm 1", false),
      ("day 2031-03-17; review; confirm 1", false),
      ("erase 2031-03-20", false),
      ("day 2031-03-16; add bed fixed 21-22 gap 20h; review; confirm 1", false),
      ("day 2031-03-16; add bed fixed 3-3:31; review; confirm 1", false),
      ("day 2031-03-16; add bed fixed 3-3:30; review; confirm 1", true),
      ("day 2031-03-24; add tea fixed 16-17; review; confirm 1", true),
      ("day 2031-03-17; note Hi; share 1 Ann; invite Bo; available Bo sat none", true),
    )
    enter_elsewhere(lines)
    before = say("week")
    expect say("option 1").starts_with("ERR Something has changed") != is_current
    expect say("confirm 1 anyway").starts_with("ERR Something has changed") != is_current
    expect (say("week") == before) != is_current
  })
}

test "a week's review says that there's no such option before it says that the funding has changed" {
  with_server(() => {
    start_with_ann("7-22")
    enter(["add wash fixed 8-9", "funding 5h", "review week", "funding 6h"])
    expect say("confirm 9") == "ERR There's no option 9."
    expect say("confirm 1")
      == "ERR Something has changed since this review. Type review week again."
  })
}

test "a week's review can't be confirmed once one of its days is over" {
  with_server(() => {
    review_two_trips()
    set_today("2031-03-19")
    expect say("confirm 1 anyway").starts_with("ERR Something has changed")
  })
}

test "confirming a week says whom to tell about which days, and when a gap falls due" {
  with_server(() => {
    enter_ann_and_bo()
    confirm_day("2031-03-03", "shop fixed 8-9 needs driving")
    enter(["change shop fixed 9-10"])
    confirm_day("2031-03-04", "shop fixed 8-9 needs driving")
    enter(["remove shop", "available Ann wed-sun none"])
    add_to_days([5, 7], "bed fixed 21-22 gap 9h")
    enter(["change bed gap none", "review week"])
    expect say("confirm 1").lines()[1..] == [
      "  Ann has a changed briefing for Monday 2031-03-03: let them know.",
      "  Ann no longer has a shift for Tuesday 2031-03-04: let them know.",
      "  Bo has a briefing for Wednesday 2031-03-05, Friday 2031-03-07.",
      "  Wednesday 2031-03-05: 1 shift, 1h30m paid. All covered. The next day's plan has to bring someone by 07:00.",
      "OK Confirmed Monday 2031-03-03, Tuesday 2031-03-04, Wednesday 2031-03-05, Friday 2031-03-07.",
    ]
    expect not say("week").contains("CHANGED")
  })
}

test "a week needs anyway if it leaves a confirmed morning uncovered, even in the next week" {
  with_server(() => {
    enter_ann_and_bo()
    (evening, morning) = each((8, "Sunday 2031-03-09"), (9, "Monday 2031-03-10"))
    confirm_day(morning.last_bytes(10), "wash fixed 8-9")
    add_to_days([evening], "bed fixed 21-22 gap 9h")
    expect say("review week").contains(" UNCOVERED: {morning}. ")
    expect say("confirm 1").ends_with("To accept that, type confirm 1 anyway.")
    expect say("confirm 1 anyway")
      .contains("{morning}: 1 shift, 1h paid. UNCOVERED: alone 04:00-08:00. CHANGED")
  })
}

test "confirming a week doesn't withdraw a shift in the next by bringing another back" {
  with_server(() => {
    enter_night_worker()
    confirm_day("2031-03-23", "bed fixed 2:30-3:30")
    enter(["day 2031-03-24", "add turn fixed 4:30-5:30"])
    confirm_day("2031-03-24", "up fixed 6:30-7:30")
    enter(["assistant Ann travel 45m", "day 2031-03-23", "change bed fixed 22-23", "review week"])
    expect say("confirm 1 anyway").starts_with(
      "ERR That would bring back a withdrawn shift in place of one on Monday 2031-03-24."
    )
    expect say("plan").contains("Shift 02:30+1-03:30+1")
  })
}

// Going day by day, Tuesday's old shift would come back and push out Wednesday's.
test "a week's option allows for a kept shift that only stands because another is withdrawn" {
  with_server(() => {
    enter_night_worker()
    enter(["assistant Ann longest 24h minimum 2h30"])
    confirm_day("2031-03-24", "bed fixed 2:30-3:30")
    confirm_day("2031-03-25", "out fixed 4:30-3:30 background")
    confirm_day("2031-03-26", "turn fixed 4:30-5:30")

    // Wednesday's pay comes to the same, so it's kept.
    enter(["assistant Ann travel 45m minimum 1h", "day 2031-03-24", "change bed fixed 22-23"])
    expect say("review week").contains("OK Reviewing Monday 2031-03-24, Tuesday 2031-03-25. ")
    expect review_week().contains("UNCOVERED: Tuesday 2031-03-25. ")
    enter(["confirm 1 anyway"])
    expect plans_on([25])[0].contains("Shift 04:30-03:00+1 Ann")
    expect plans_on([26])[0].ends_with("1 shift, 2h30m paid. All covered.")
  })
}

test "when a week and one of its days are confirmed at once, they can't both spend someone's hours" {
  with_server(() => {
    review_two_trips()
    enter_elsewhere("day 2031-03-18; review")
    replies =
      simulate(only: [], () => tasks.map(["me", "other"], name => send(name, "confirm 1 anyway")))
    expect replies.count(reply => reply.starts_with("ERR Something has changed")) == 1
    expect hours_lines()[0] == "Ann: 2h paid of 3h."
  })
}

// This runs many times, with a crash, a power loss or a disk fault at each write in turn.
test "whatever fails, all of a week's planned days are saved as reviewed, or none" {
  with_server(() => {
    enter_ann_and_bo()
    add_to_days([3, 5, 9], "wash fixed 8-9")
    enter(["review week"])
    reviewed = say("option 1")
      .lines()
      .filter(line => line.starts_with("  ") and line.contains("2031"))
      .join("\n")
    reply = simulate(() => say("confirm 1"))

    restart()
    enter(["day 2031-03-03"])
    saved = say("week").lines()[..7].filter(line => not line.ends_with("not confirmed.")).join("\n")
    expect saved == reviewed or (saved == "" and not reply.contains("OK "))
  })
}
