// Longest shifts and breaks, when someone's shifts are on either side of 04:00.
import tasks
import server/scenarios
import ../main { with_server }
import ./console {
  changed_mark, enter, enter_elsewhere, restart, review_lines, say, send, set_today, sign_in,
}
import ./setups { confirm_day, confirm_long_night, confirm_three_close_shifts, enter_night_worker }

with scenarios

// Checks that every option for the chosen day has this line, and no other shift than this one.
fn expect_options(uncovered: Str, shift: Str) {
  count = review_lines().size
  expect count > 0
  for number in 1..=count {
    lines = say("option {number}").lines().map(line => "{line}")
    expect lines[0].starts_with("  UNCOVERED ") and lines[0].contains(uncovered)
    expect lines.filter(line => line.starts_with("  Shift ")) == ["  Shift {shift}"]
  }
}

test "someone who works their longest shift up to 04:00 has a break before the morning" {
  with_server(() => {
    enter_night_worker()
    confirm_day("2031-03-10", "evening fixed 16:00-04:00+1 background")
    expect say("plan").contains("Shift 16:00-04:00+1 Ann: paid 12h")
    enter(["day 2031-03-11", "add morning fixed 4-16 background"])
    expect_options("morning: needs a helper for 04:00-05:00,", "05:00-16:00 Ann: paid 11h")
    expect say("confirm 1").ends_with("To accept that, type confirm 1 anyway.")
  })
}

test "a long evening ends in time for a break before a morning that was confirmed first" {
  with_server(() => {
    enter_night_worker()
    confirm_day("2031-03-18", "morning fixed 4-16 background")
    enter(["day 2031-03-17", "add evening fixed 16:00-04:00+1 background"])
    expect_options("evening: needs a helper for 03:00+1-04:00+1,", "16:00-03:00+1 Ann: paid 11h")
    enter(["confirm 1 anyway", "day 2031-03-18"])
    expect say("plan").ends_with("1 shift, 12h paid. All covered.")
  })
}

test "when a night becomes longer than someone's longest shift, its second part is withdrawn" {
  with_server(() => {
    confirm_long_night()
    monday = "  Monday 2031-03-24: 1 shift, 5h paid. All covered."
    expect say("week").lines()[..2]
      == [monday, "  Tuesday 2031-03-25: 1 shift, 3h paid. All covered."]

    tuesday = "  Tuesday 2031-03-25: 0 shifts, 0m paid. UNCOVERED: night.{changed_mark}"
    expect say("assistant Ann longest 7h").lines().filter(line => line.contains("2031"))
      == [tuesday]
    if each(false, true) {
      restart()
      enter(["day 2031-03-25"])
    }

    expect say("week").lines()[..2] == [monday, tuesday]
    expect say("plan").contains("  WITHDRAWN shift 04:00-07:00 Ann")
    expect say("briefing Ann") == "OK Nothing is confirmed for Ann on Tuesday 2031-03-25."
  })
}

// Sunday and Monday are in different weeks, so that neither changes the other's funding.
fn review_monday_morning() {
  enter_night_worker()
  enter(["day 2031-03-10", "add morning fixed 4-16 background", "review"])
  sign_in("other")
  enter_elsewhere("day 2031-03-09")
}

test "a review can still be confirmed unless the day before has since ruled it out" {
  with_server(() => {
    review_monday_morning()
    (end, is_clear) = each(("3", true), ("3:01", false), ("4", false))
    enter_elsewhere("add evening fixed 16-{end}; review")
    expect send("other", "confirm 1").ends_with("is confirmed.")
    expect say("confirm 1 anyway").starts_with("ERR Something has changed") != is_clear
  })
}

test "when both sides of 04:00 are confirmed at once, they can't both book the same person" {
  with_server(() => {
    review_monday_morning()
    enter_elsewhere("add evening fixed 16-4; review")
    replies =
      simulate(only: [], () => tasks.map(["me", "other"], name => send(name, "confirm 1 anyway")))
    expect replies.count(reply => reply.ends_with("is confirmed.")) == 1
  })
}

test "a day that's over keeps its part of a long night, and the morning still gives way" {
  with_server(() => {
    confirm_long_night()
    set_today("2031-03-26")
    reply = say("assistant Ann longest 4h")
    expect reply.contains("2031-03-25: 0 shifts") and not reply.contains("2031-03-24")
    expect say("week").lines()[0].ends_with("1 shift, 5h paid. All covered.")
  })
}

test "a shift that's withdrawn doesn't stand in the way of the next morning" {
  with_server(() => {
    confirm_long_night()
    reply = say("assistant Ann longest 4h")
    expect reply.contains("2031-03-24: 0 shifts") and not reply.contains("2031-03-25")
  })
}

test "confirming a day doesn't withdraw the next day's shift by bringing another back" {
  with_server(() => {
    confirm_three_close_shifts()
    before = say("week")
    enter(["day 2031-03-24", "change bed fixed 22-23", "review"])
    expect say("confirm 1 anyway").starts_with(
      "ERR That would bring back a withdrawn shift in place of one on Tuesday 2031-03-25."
    )
    enter(["change bed fixed 2:30-3:30"])
    expect say("week") == before

    enter(["day 2031-03-25", "review", "confirm 1 anyway"])
    enter(["day 2031-03-24", "change bed fixed 22-23", "review", "confirm 1"])
    enter(["day 2031-03-25"])
    expect say("briefing Ann").contains("06:30-07:30 up")
  })
}

test "a withdrawn morning comes back once the evening before it is shortened" {
  with_server(() => {
    confirm_long_night()
    enter(["assistant Ann longest 7h", "day 2031-03-24", "change night fixed 0-4"])
    enter(["review", "confirm 1"])
    expect say("week").lines()[1].ends_with("1 shift, 3h paid. All covered.")
  })
}

test "if erasing a day changes which of the next day's shifts stand, its reply says so" {
  with_server(() => {
    confirm_three_close_shifts()
    expect say("erase 2031-03-23") == "OK Sunday 2031-03-23 is erased."
    expect say("erase 2031-03-24").contains("2031-03-25: 1 shift, 1h paid. UNCOVERED: up. CHANGED")
  })
}
