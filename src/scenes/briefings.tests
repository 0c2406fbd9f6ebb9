// What each briefing has, and the notes that are shared in it.
import server/scenarios
import ../main { with_server }
import ./console { enter, say }
import ./setups { briefing_for_bo, confirm_monday, enter_monday }

with scenarios

// ## Notes

test "a note is private until it's shared, and a mistyped name shares it with nobody" {
  with_server(() => {
    enter_monday()
    enter(["note Ask about Bo's timekeeping", "note Key safe: 4821", "note Old", "unnote 3"])
    expect say("share 2 Ann Cy") == "ERR Nobody on the team is called Cy."
    expect say("notes").lines()[1] == "  Note 2, private: Key safe: 4821"
    expect say("share 2 bo ann") == "OK Note 2, shared with Ann and Bo: Key safe: 4821"
    expect say("unshare 2 Ann") == "OK Note 2, shared with Bo: Key safe: 4821"
    expect say("note New").starts_with("OK Note 4 is private.")
    expect say("share 3 Ann") == "ERR This day has no note 3."

    enter(["erase 2027-01-11"])
    expect say("notes") == "OK 0 notes."
  })
}

// ## Briefings

test "nobody has a briefing until the day is confirmed, even with a note that's shared" {
  with_server(() => {
    enter_monday()
    enter(["note Use the blue sling", "share 1 Ann Bo", "review"])
    expect say("briefing Bo") == "OK Nothing is confirmed for Bo on Monday 2027-01-11."
    expect say("confirm 1").lines()[1..3] == ["  Ann has a briefing.", "  Bo has a briefing."]
  })
}

test "each briefing has just that assistant's duties and notes" {
  with_server(() => {
    confirm_monday()
    expect say("briefing Bo") == briefing_for_bo
    expect say("briefing Ann").lines() == [
      "  Shift 07:30-11:20, paid 4h20m",
      "    07:30-07:45 hoist, with a second assistant, needs hoist",
      "    07:45-08:30 wash",
      "    09:40-11:20 swim, travel together 09:40-10:00 and 11:00-11:20, at Leisure Centre",
      "  Note: Locker 12",
      "  Note: Use the blue sling",
      "OK Briefing for Ann, Monday 2027-01-11.",
    ]

    enter(["unshare 2 Ann"])
    expect not say("briefing Ann").contains("Locker")
  })
}

test "a second helper is told where to come, and nothing else about the outing" {
  with_server(() => {
    enter(["assistant Ann", "assistant Bo", "available Ann mon 9-17", "available Bo mon 12-12:15"])
    enter(["day 2027-01-11", "add therapy fixed 10-15 background place Oak House"])
    enter(["add lift fixed 12-12:15 helpers 2 during Therapy", "review", "confirm 1"])
    expect say("briefing Bo").lines() == [
      "  Shift 12:00-12:15, paid 1h",
      "    12:00-12:15 lift, with a second assistant, at Oak House",
      "OK Briefing for Bo, Monday 2027-01-11.",
    ]
  })
}

test "an assistant is warned if they'd be alone on a task for two" {
  with_server(() => {
    enter_monday()
    enter(["leaver Bo", "review", "confirm 1 anyway"])
    expect say("briefing Ann").lines()[1]
      == "    UNCOVERED 07:30-07:45 hoist, needs hoist: this needs two, and no second assistant is booked"
  })
}

test "confirming again says whose briefing has changed" {
  with_server(() => {
    confirm_monday()
    enter(["change hoist helpers 1", "review"])
    expect say("option 2").contains("1 shift,")
    expect say("confirm 2").lines()[1..3] == [
      "  Ann has a changed briefing: let them know.",
      "  Bo no longer has a shift: let them know.",
    ]
  })
}

test "a new assistant inherits nothing from a leaver of the same name" {
  with_server(() => {
    confirm_monday()
    enter(["leaver Bo", "assistant Bo"])
    expect say("briefing Bo") == "OK Nothing is confirmed for Bo on Monday 2027-01-11."
  })
}
