// What a week's options find by planning across its days.
import server/scenarios
import ../main { with_server }
import ./console { enter, hours_lines, plans_on, restart, review_lines, review_week, say }
import ./setups { add_to_days, confirm_day, enter_ann_and_bo }

with scenarios

// Ann is the cheaper, and Friday's trip needs two of her three hours.
fn enter_washes_and_trip() {
  enter_ann_and_bo()
  add_to_days([3, 4, 5, 6], "wash fixed 8-9")
  add_to_days([7], "trip fixed 10-12 needs driving")
}

test "someone's limited hours are saved for what only they can do" {
  with_server(() => {
    enter_washes_and_trip()
    expect review_week()
      .ends_with("5 shifts, 7h30m paid. All covered. Leaves 12h30m of the week's funding.")
    shown = say("option 1")
    expect (shown.count("trip: Ann"), shown.count("wash: Ann"), shown.count("wash: Bo"))
      == (1, 1, 3)
    expect say("briefing Ann").starts_with("OK Nothing is confirmed")
    reply = say("confirm 1")
    expect reply.contains("Ann has a briefing for ") and reply.contains("Bo has a briefing for ")

    if each(false, true) { restart() }
    enter(["day 2031-03-07"])
    expect say("briefing Ann").contains("10:00-12:00 trip")
    expect hours_lines()[..2] == ["Ann: 3h paid of 3h.", "Bo: 4h30m paid."]
    expect say("week").lines()[5..7]
      == ["  Saturday 2031-03-08: not confirmed.", "  Sunday 2031-03-09: not confirmed."]
  })
}

test "a day added to a confirmed week needs a higher limit, and keeps its shift when that's lowered" {
  with_server(() => {
    enter_washes_and_trip()
    enter(["review week", "confirm 1"])
    add_to_days([8], "shop fixed 10-11 needs driving")
    for line in review_lines() { expect line.contains("0 shifts, 0m paid. UNCOVERED: shop.") }
    enter(["assistant Ann weekly 4h"])
    expect say("review").contains("1 shift, 1h paid. All covered.")
    enter(["confirm 1"])

    expect say("assistant Ann weekly 3h").contains("week of 2031-03-03")
    expect hours_lines()[0] == "Ann: 4h paid of 3h. OVER by 1h."
    expect say("week").count("All covered.") == 6 and not say("week").contains("CHANGED")
  })
}

// The washes and the trip are confirmed, with shopping on Saturday and a note on Monday. The next
// week has only the dentist on Tuesday, which is the chosen day, and too little funding for a copy.
fn confirm_week_to_copy() {
  enter_washes_and_trip()
  enter(["review week", "confirm 1", "assistant Ann weekly 4h"])
  confirm_day("2031-03-08", "shop fixed 10-11 needs driving")
  enter(["assistant Ann weekly 3h", "funding 8h", "day 2031-03-03", "note Locker 12"])
  add_to_days([11], "dentist fixed 14-15")
}

test "a copied week that's over the funding is only confirmed on purpose" {
  with_server(() => {
    confirm_week_to_copy()
    expect say("copy week 2031-03-05").lines() == [
      "  Tuesday 2031-03-11 was left, since it already has activities.",
      "OK Filled Monday 2031-03-10, Wednesday 2031-03-12, Thursday 2031-03-13, Friday 2031-03-14, Saturday 2031-03-15.",
    ]
    expect say("copy week 2031-03-05").starts_with("ERR")

    expect review_week().ends_with("9h paid. All covered. OVER the week's funding by 1h.")
    expect say("confirm 1").starts_with("ERR") and say("week").count("not confirmed.") == 7
    enter(["confirm 1 anyway"])
    expect say("week").count("All covered.") == 6
    enter(["day 2031-03-10"])
    expect say("notes") == "OK 0 notes."
  })
}

test "when someone drops out of one day, just that day is planned again" {
  with_server(() => {
    confirm_week_to_copy()
    enter(["copy week 2031-03-05", "review week", "confirm 1 anyway"])
    enter(["funding 20h", "available Bo 2031-03-12 none"])
    expect hours_lines()[1] == "Bo: 6h paid, including 1h30m WITHDRAWN."
    others = plans_on([10, 11, 13, 14, 15])
    enter(["assistant Cy travel 30m", "available Cy mon-sun 7-22"])
    reply = say("review week")
    expect reply.contains("6 shifts, 9h30m paid. All covered.")
    expect reply.contains("OK Reviewing Wednesday 2031-03-12. ")
    expect say("option 1").contains("wash: Cy")
    enter(["confirm 1"])
    expect plans_on([10, 11, 13, 14, 15]) == others
    expect say("review week").starts_with("ERR")

    enter(["leaver Bo"])
    expect hours_lines() == [
      "Ann: 3h paid of 3h.",
      "Cy: 2h paid.",
      "Bo: 4h30m paid, including 4h30m WITHDRAWN.",
      "OK 9h30m paid in all. Leaves 10h30m of the week's funding.",
    ]
  })
}

test "nights are shared out within everyone's weekly hours and longest shift" {
  with_server(() => {
    (weekly, longest) = (each(32, 28), each(12, 7))
    enter(["funding 168h"])
    for name in ["Di", "Ed"] {
      enter(["assistant {name} weekly {weekly}h longest {longest}h"])
      enter(["available {name} mon-sun 4-7 23:00-04:00+1"])
    }

    for day in 7..=13 {
      enter(["day 2031-04-{day.zero_pad(2)}", "add early fixed 4-7 background"])
      enter(["add late fixed 23:00-04:00+1 background"])
    }

    expect review_week().contains(" 56h paid. All covered.")
    shifts = say("option 1").lines().filter(line => line.starts_with("  Shift ")).join("\n")
    for name in ["Di", "Ed"] {
      expect longest > 7
        or not shifts.contains("23:00-04:00+1 {name}: paid 5h\n  Shift 04:00-07:00 {name}")
    }

    enter(["confirm 1"])
    expect not say("week").contains("OVER") and say("week").count("All covered.") == 7
  })
}

// Someone is due by 05:00 on the second day, unless Bo comes back after tea.
fn enter_tea_and_wash(evening: Int) {
  enter(["funding 168h", "assistant Bo", "available Bo mon-sun 7-23"])
  add_to_days([evening], "tea fixed 18-19 gap 10h")
  add_to_days([evening + 1], "wash fixed 8-9")
}

test "an evening's last visit allows for who can come the next morning" {
  with_server(() => {
    enter_tea_and_wash(24)
    expect review_week().contains("3 shifts, 3h paid. All covered.")
    expect say("option 1").contains("  Shift 22:50-23:00 Bo")
    enter(["confirm 1"])
    for plan in plans_on([24, 25]) {
      expect plan.contains("All covered.") and not plan.contains("CHANGED")
    }
  })
}

test "an evening's last visit allows for a morning that's confirmed, in this week or the next" {
  with_server(() => {
    evening = each(24, 23)
    enter_tea_and_wash(evening)
    enter(["review", "confirm 1", "day 2031-03-{evening}"])
    expect review_week().contains(" paid. All covered.")
    enter(["confirm 1"])
    expect plans_on([evening + 1])[0].ends_with("1 shift, 1h paid. All covered.")
  })
}

test "a night is shortened from both ends, but no visit is paid for that leaves it too long" {
  with_server(() => {
    enter_tea_and_wash(24)
    (gap, summary) = each(
      ("8h30", "3 shifts, 3h30m paid. All covered."),
      ("8h", "3 shifts, 4h paid. All covered."),
    )
    enter(["day 2031-03-24", "change tea gap {gap}"])
    expect review_week().contains(summary)

    enter(["change tea gap 9h30", "available Bo mon 7-21"])
    expect review_week().contains("2 shifts, 3h paid. UNCOVERED: Tuesday 2031-03-25.")
  })
}

test "a week has the same kinds of option as a day, and says on which days it moves things" {
  with_server(() => {
    enter(["assistant Ann", "available Ann mon-sun 7-22"])
    add_to_days([3, 4, 5], "wash fixed 7-7:30")
    add_to_days([3, 5], "post movable 7-17 30m prefer 15")
    add_to_days([4], "tea fixed 9:30-10")
    expect say("review week").lines()[..3] == [
      "  Option 1, your times: 6 shifts, 6h paid. All covered. No funded hours are set.",
      "  Option 2, with activities moved: 4 shifts, 4h paid. All covered. Moves post to 07:30 on Monday 2031-03-03, post to 07:30 on Wednesday 2031-03-05. No funded hours are set.",
      "  Option 3, your times, with fewer shifts: 5 shifts, 7h paid. All covered. No funded hours are set.",
    ]
    enter(["confirm 2"])
    expect say("week").ends_with("OK 4h paid in all. No funded hours are set.")
  })
}

test "a week moves nothing that gains nothing, and saves no shift with hours that nobody has" {
  with_server(() => {
    enter(["assistant Ann weekly 4h59", "available Ann mon-sun 7-22"])
    add_to_days([3, 4], "wash fixed 7-8")
    add_to_days([3], "post movable 7-17 1h prefer 9:30")
    add_to_days([4], "tea fixed 9:30-10:30")
    expect say("review week").count("Option ") == 1
  })
}

test "an activity is moved to when someone can do it, even if other days have to spare their hours" {
  with_server(() => {
    enter_ann_and_bo()
    add_to_days([3, 4, 5], "wash fixed 8-9")
    add_to_days([7], "trip movable 10-18 2h needs driving")
    enter(["available Ann fri 14-22"])
    expect say("review week")
      .lines()[1]
      .contains("6h paid. All covered. Moves trip to 14:00 on Friday 2031-03-07.")
  })
}

test "when hours are short, every day's tasks come before any day's background help" {
  with_server(() => {
    weekly = each(10, 14, 30)
    enter(["assistant Ann weekly {weekly}h", "available Ann mon-sun 7-22"])
    add_to_days([3, 4, 5, 6, 7, 8, 9], "wash fixed 8-9")
    add_to_days([3, 4, 5, 6, 7, 8, 9], "work fixed 9-17 background")
    add_to_days([9], "bath fixed 19-22")
    enter(["review week"])
    shown = say("option 1")
    expect (shown.count("wash: Ann"), shown.count("bath: Ann")) == (7, 1)
    expect shown.contains("Ann: {weekly}h paid of {weekly}h.")
  })
}

test "a shortfall isn't spread over more days just to save a shift" {
  with_server(() => {
    enter(["assistant Di weekly 32h", "available Di mon-sun 4-7 23-4"])
    add_to_days([3, 4, 5, 6, 7, 8, 9], "early fixed 4-7 background")
    add_to_days([3, 4, 5, 6, 7, 8, 9], "late fixed 23-4 background")
    expect review_week().contains("32h paid. UNCOVERED: ") and review_week().count("2031") == 3
  })
}
