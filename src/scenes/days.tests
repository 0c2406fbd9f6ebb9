// Describing days: activities, their places, and copying them.
import tasks
import server/scenarios
import ../main { with_server }
import ./console { enter, say, send, sign_in }
import ./setups { confirm_monday }

with scenarios

// ## Describing a day

test "activities are added, changed, removed and copied" {
  with_server(() => {
    expect say("add wash fixed 7-8") == "ERR Choose a day first, as in day 2027-01-11."
    enter(["day 2027-01-11", "add swim fixed 10-11 travel 20m place Leisure Centre, door B"])
    enter(["add wash fixed 7-8", "add nap fixed 14-15", "change WASH helpers 2 needs Hoist"])
    enter(["remove nap", "day 2027-01-12"])
    expect say("copy 2027-01-11").lines() == [
      "  07:00-08:00 wash: fixed, 2 helpers, needs hoist",
      "  10:00-11:00 swim: fixed, 1 helper, travel 20m/20m, place Leisure Centre, door B",
      "OK Tuesday 2027-01-12 has 2 activities.",
    ]
  })
}

test "a new activity never pushes out one that's already there" {
  with_server(() => {
    enter(["day 2027-01-11", "add tea fixed 9-10", "day 2027-01-12", "add wash fixed 7-8"])
    before = say("day")
    expect say("add call fixed 7:30-9") == "ERR call clashes with wash, which takes up 07:00-08:00."
    for line in ["add Wash fixed 9-10", "copy 2027-01-11", "change wash helpers 3"] {
      expect say(line).starts_with("ERR")
    }

    expect say("day") == before
  })
}

test "a movable activity makes way for a fixed one, and goes back when that's removed" {
  with_server(() => {
    enter(["day 2027-01-11", "add wash fixed 7-8", "add lunch movable 12-14 30m after WASH"])
    expect say("add call fixed 12-13").lines()[2]
      == "  13:00-13:30 lunch: movable 12:00-14:00, prefer 12:00, after wash, 1 helper"
    expect say("remove call").lines()[1].starts_with("  12:00-12:30 lunch")
    for line in [
      "remove wash",
      "change wash prefer 7",
      "change lunch prefer 13:45",
      "change lunch background",
    ] {
      expect say(line).starts_with("ERR")
    }
  })
}

test "when two connections add clashing activities at once, just one is accepted" {
  with_server(() => {
    for name in ["a", "b"] {
      sign_in(name)
      _ = send(name, "day 2027-01-11")
    }

    replies =
      simulate(only: [], () => tasks.map(["a", "b"], name => send(name, "add {name} fixed 7-8")))
    expect replies.count(reply => reply.starts_with("ERR")) == 1
    expect say("day 2027-01-11").ends_with("has 1 activity.")
  })
}

// ## Places

test "a place doesn't swallow the details that were typed after it" {
  with_server(() => {
    enter(["assistant Bo skills hoist", "day 2031-04-01"])
    for line in [
      "add doctor fixed 10-11 place Surgery helpers 2",
      "add swim fixed 14-15 place Pool needs hoist",
    ] {
      reply = say(line)
      expect reply.starts_with("ERR ") and reply.contains("put the place last")
    }

    expect say("day") == "OK Tuesday 2031-04-01 has 0 activities."
    enter(["add doctor fixed 10-11 helpers 2 place Surgery"])
    enter(["add class fixed 12-13 place Special needs school"])
    expect say("change doctor place Surgery gap 2h").starts_with("ERR ")
    expect say("day").lines()[..2] == [
      "  10:00-11:00 doctor: fixed, 2 helpers, place Surgery",
      "  12:00-13:00 class: fixed, 1 helper, place Special needs school",
    ]
  })
}

test "a saved place stays as it is, even if it would now be refused" {
  with_server(() => {
    enter(["day 2031-04-01", "add class fixed 12-13 place Special needs school"])
    enter(["assistant Bo skills school", "change class helpers 2", "day 2031-04-02"])
    expect say("copy 2031-04-01").contains("2 helpers, place Special needs school\n")
    expect say("change class place Special needs school").starts_with("ERR ")
  })
}

// ## Copying a week

test "copying a week fills just the empty days, with no notes and no plans" {
  with_server(() => {
    confirm_monday()
    for date in ["2027-01-12", "2027-01-17", "2027-01-19"] {
      enter(["day {date}", "add on{date} fixed 9-10"])
    }

    expect say("copy WEEK 2027-01-13").lines() == [
      "  Tuesday 2027-01-19 was left, since it already has activities.",
      "OK Filled Monday 2027-01-18, Sunday 2027-01-24.",
    ]
    expect say("day").contains("on2027-01-19") and say("day").ends_with("has 1 activity.")
    expect say("day 2027-01-24").contains("on2027-01-17")
    expect say("day 2027-01-11").lines()[..3] == say("day 2027-01-18").lines()[..3]
    expect say("notes") == "OK 0 notes." and say("week").count("not confirmed.") == 7
    for source in ["2027-01-13", "2027-01-18", "2027-02-01", "", "soon"] {
      expect say("copy week {source}").starts_with("ERR")
    }
  })
}

test "copying a week warns once about each confirmed day that it leaves uncovered" {
  with_server(() => {
    for date in ["2027-01-11", "2027-01-12"] { enter(["day {date}", "add wash fixed 9-10"]) }
    for date in ["2027-01-18", "2027-01-19"] { enter(["day {date}", "review", "confirm 1"]) }
    expect say("copy week 2027-01-11").lines()[..2] == say("week").lines()[..2]
    expect say("week").count("UNCOVERED: wash. CHANGED") == 2
  })
}

test "the short weeks at the ends of the calendar are copied by weekday" {
  with_server(() => {
    enter(["day 0000-01-01", "add sat fixed 9-10", "day 9999-12-31", "add fri fixed 9-10"])
    expect say("copy week 0000-01-01").starts_with("ERR")
    enter(["day 2027-01-11"])
    expect say("copy week 0000-01-02") == "OK Filled Saturday 2027-01-16."
    expect say("copy week 9999-12-27").ends_with("OK Filled Friday 2027-01-15.")
  })
}
