// Comparing a day's options, and confirming one.
import tasks
import server/scenarios
import ../main { with_server }
import ./console { enter, enter_elsewhere, restart, review_lines, say, send, sign_in }
import ./setups { enter_monday, start_with_ann }

with scenarios

// ## Reviewing

test "a review shows who does what, and what each shift is paid" {
  with_server(() => {
    enter_monday()
    expect say("option 1") == "ERR Type review first."
    enter(["review"])
    expect say("option 1").lines() == [
      "  07:30-07:45 hoist: Ann and Bo",
      "  07:45-08:30 wash: Ann",
      "  10:00-11:00 swim: Ann 09:40-11:20",
      "  Shift 07:30-11:20 Ann: paid 4h20m (30m travel)",
      "  Shift 07:30-07:45 Bo: paid 1h (1h minimum)",
      "OK Option 1, your times: 2 shifts, 5h20m paid. All covered. No funded hours are set.",
    ]
    for number in [0, 2, Int.min_value()] { expect say("option {number}").starts_with("ERR") }
  })
}

test "a task for two is shown as uncovered if the second helper would have to leave early" {
  with_server(() => {
    enter_monday()
    enter(["review", "available Bo mon 7-7:44"])
    expect say("option 1").starts_with("ERR Something has changed")
    expect say("review").contains("UNCOVERED: hoist.")
    expect say("option 1").lines()[0]
      == "  UNCOVERED 07:30-07:45 hoist: needs two helpers with the skill hoist for 07:30-07:45, and has Ann"
  })
}

test "an option with fewer shifts is offered when it costs a little more" {
  with_server(() => {
    enter(["assistant Ann", "available Ann mon 7-15", "day 2027-01-11"])
    enter(["add wash fixed 7-8", "add tea fixed 9:30-10:30"])
    expect say("review").lines()[..2] == [
      "  Option 1, your times: 2 shifts, 2h paid. All covered. No funded hours are set.",
      "  Option 2, your times, with fewer shifts: 1 shift, 3h30m paid. All covered. No funded hours are set.",
    ]
  })
}

test "the option that saves hours says what it moves" {
  with_server(() => {
    enter_monday()
    enter(["add post movable 8-15 30m prefer 14"])
    expect say("review").lines()[1]
      == "  Option 2, with activities moved: 2 shifts, 5h20m paid. All covered. Moves post to 09:10. No funded hours are set."
    expect say("option 2").lines()[2] == "  09:10-09:40 post (moved from 14:00): Ann"
  })
}

test "no option moves an activity for the same cover and pay" {
  with_server(() => {
    enter(["day 2031-03-03", "assistant Ann", "available Ann mon 7-10 15-17 22-23"])
    enter(["add wash fixed 8-9 gap 2h", "add nap movable 9-21 1h helpers 0 gap 45m"])
    enter(["add bed fixed 22-23"])
    options = review_lines()
    expect options[0].contains(
      "3 shifts, 5h paid. UNCOVERED: alone 10:00-15:00, alone 17:00-22:00."
    )
    expect not options.any(line => line.contains("Moves"))
  })
}

test "no option moves an activity to cover less" {
  with_server(() => {
    enter(["day 2031-03-03", "assistant Ann minimum 3h longest 4h weekly 8h", "assistant Bo"])
    enter(["available Ann mon 7-23", "available Bo mon 17-18"])
    enter(["add work fixed 8-13 background gap 3h", "add post movable 14-21 1h"])
    options = review_lines()
    expect options[0].contains(" 8h paid. UNCOVERED: ")
    expect not options.any(line => line.contains("Moves"))
  })
}

test "an option may move a task for two to when just one helper can come" {
  with_server(() => {
    enter(["day 2031-03-03", "assistant Ann", "available Ann mon 8-9"])
    enter(["add lift movable 8-14 30m helpers 2 prefer 13"])
    expect review_lines() == [
      "  Option 1, your times: 0 shifts, 0m paid. UNCOVERED: lift. No funded hours are set.",
      "  Option 2, with activities moved: 1 shift, 1h paid. UNCOVERED: lift. Moves lift to 08:30. No funded hours are set.",
    ]
  })
}

// ## Confirming

test "options are compared with what the week's other days leave of the funding" {
  with_server(() => {
    enter_monday()
    enter(["funding 10h", "review", "confirm 1"])
    expect say("review").contains("Leaves 4h40m of the week's funding.")

    enter(["day 2027-01-17", "copy 2027-01-11"])
    expect say("review").contains("OVER the week's funding by 40m.")
    expect say("confirm 1").ends_with("To accept that, type confirm 1 anyway.")
    expect say("plan") == "ERR Sunday 2027-01-17 hasn't been confirmed."
    enter(["confirm 1 anyway"])
    expect say("week").ends_with("OK 10h40m paid in all. OVER the week's funding by 40m.")

    enter(["erase 2027-01-11"])
    expect say("week").ends_with("OK 5h20m paid in all. Leaves 4h40m of the week's funding.")
    enter(["day 2027-01-18"])
    expect say("week").ends_with("OK 0m paid in all. Leaves 10h of the week's funding.")
  })
}

test "no funding at all still drops and moves nothing" {
  with_server(() => {
    enter_monday()
    enter(["review"])
    before = say("option 1").lines().first_items(5).join("\n")
    enter(["funding 0", "review", "confirm 1 anyway"])
    expect say("plan").starts_with(before)
  })
}

test "an uncovered plan is only confirmed on purpose, and stays marked" {
  with_server(() => {
    enter_monday()
    enter([each("leaver Bo", "change swim gap 2h"), "review"])
    expect say("confirm 1").starts_with("ERR Option 1")
    enter(["confirm 1 anyway"])
    expect say("plan").lines().any(line => line.starts_with("  UNCOVERED "))
    expect say("week").lines()[0].contains("UNCOVERED")
  })
}

test "a review can't be confirmed once anything behind it has changed" {
  with_server(() => {
    enter_monday()
    enter(["review", each("add tea fixed 14-15", "assistant Bo minimum 3h", "funding 1h")])
    expect say("confirm 1 anyway").starts_with("ERR Something has changed")
  })
}

test "a review that's out of date says so before it says that there's no such option" {
  with_server(() => {
    start_with_ann("7-22")
    enter(["add wash fixed 8-9", "review"])
    expect say("confirm 9") == "ERR There's no option 9."
    enter(["funding 5h"])
    expect say("confirm 9") == "ERR Something has changed since this review. Type review again."
  })
}

test "a review isn't carried to another day, where confirming it would replace the wrong plan" {
  with_server(() => {
    enter_monday()
    enter(["review", "day 2027-01-12"])
    expect say("confirm 1 anyway") == "ERR Type review first."
  })
}

test "a confirmed plan stands until the changed day is confirmed again" {
  with_server(() => {
    enter_monday()
    enter(["review", "confirm 1", "remove swim"])
    expect say("plan").contains("swim") and say("plan").contains("CHANGED")
    enter(["review", "confirm 1"])
    expect not say("plan").contains("swim") and not say("plan").contains("CHANGED")
  })
}

test "when two days are confirmed at once, they can't both spend the same hours" {
  with_server(() => {
    enter_monday()
    enter(["funding 6h", "review"])
    sign_in("other")
    enter_elsewhere("day 2027-01-12; copy 2027-01-11; review")

    replies = simulate(only: [], () => tasks.map(["me", "other"], name => send(name, "confirm 1")))
    expect replies.count(reply => reply.ends_with("is confirmed.")) == 1
    expect say("week").ends_with("Leaves 40m of the week's funding.")
  })
}

// This runs many times, with a crash, a power loss or a disk fault at each write in turn.
test "whatever fails, a plan is saved whole or not at all, and a confirmed one is kept" {
  with_server(() => {
    enter_monday()
    enter(["review"])
    reply = simulate(() => say("confirm 1"))

    restart()
    enter(["day 2027-01-11"])
    plan = say("plan")
    was_saved = plan.ends_with("OK Monday 2027-01-11: 2 shifts, 5h20m paid. All covered.")
    expect was_saved or (plan.ends_with("hasn't been confirmed.") and not reply.contains("OK "))
  })
}
