// Handing one confirmed shift to another assistant.
import tasks
import server/scenarios
import ../main { with_server }
import ./console {
  changed_mark, enter, enter_elsewhere, hours_lines, invite, restart, say, send, set_today, sign_in,
}
import ./setups {
  briefing_for_bo, confirm_day, confirm_long_night, confirm_monday, confirm_three_close_shifts,
  enter_night_worker,
}

with scenarios

// Ann has 08:00-09:00 and 10:30-12:30, and Bo has 08:00-09:00 and 18:00-19:00. Cy and Di are free.
fn confirm_swim_day() {
  enter([
    "funding 6h30m",
    "assistant Ann skills hoist",
    "assistant Bo skills hoist",
    "available Ann mon-sun 7-14",
    "available Bo mon-sun 7-9 17-22",
    "day 2031-03-03",
    "add get-up fixed 8-9 helpers 2 needs hoist",
    "add swim fixed 11-12 travel 30m place Leisure Centre",
    "add dinner fixed 18-19",
    "note Locker 12",
    "share 1 Ann",
    "review",
    "confirm 1",
    "assistant Cy skills hoist minimum 2h travel 15m",
    "assistant Di skills hoist",
    "available Cy mon-sun 7-22",
    "available Di mon-sun 7-22",
  ])
}

// Expects the line to be refused for that reason, and to change nothing.
fn expect_refusal(line: Str, reason: Str) {
  before = [say("plan"), say("week")]
  expect say(line) == "ERR {reason}"
  expect [say("plan"), say("week")] == before
}

test "a shift is given with its duties, and is paid on the new assistant's terms" {
  with_server(() => {
    confirm_swim_day()
    for_ann = say("briefing Ann")
    expect say(each("give Bo 18:00 to Cy", "GIVE bo 18 TO cy ANYWAY")).lines() == [
      "  Shift 18:00-19:00 Cy: paid 2h30m (2h minimum, 30m travel)",
      "  Bo has a changed briefing: let them know.",
      "  Cy has a briefing.",
      "  Monday 2031-03-03: 4 shifts, 6h30m paid. All covered.",
      "OK The shift is given. Leaves 0m of the week's funding.",
    ]
    expect say("plan").ends_with("OK Monday 2031-03-03: 4 shifts, 6h30m paid. All covered.")
    expect say("briefing Cy").contains("dinner") and not say("briefing Bo").contains("dinner")
    expect say("briefing Ann") == for_ann
    expect say("help").contains("  give NAME TIME to OTHER [anyway]: ")
  })
}

test "when one withdrawn shift is given, the day's others stay" {
  with_server(() => {
    confirm_swim_day()
    enter(["give Bo 18:00 to Cy", "available Ann 2031-03-03 none", "give Ann 8 to Di"])
    plan = say("plan")
    expect plan.starts_with("  08:00-09:00 get-up: Di and Bo\n  UNCOVERED 11:00-12:00 swim")
    expect plan.contains("  WITHDRAWN shift 10:30-12:30 Ann") and plan.contains("CHANGED")
    expect hours_lines() == [
      "Ann: 2h paid, including 2h WITHDRAWN.",
      "Bo: 1h paid.",
      "Cy: 2h30m paid.",
      "Di: 1h paid.",
      "OK 6h30m paid in all. Leaves 0m of the week's funding.",
    ]
  })
}

test "a shift that was given doesn't come back, and a leaver's can be given too" {
  with_server(() => {
    confirm_swim_day()
    enter(["give Bo 18:00 to Cy", "available Ann 2031-03-03 none", "give Ann 8 to Di"])
    enter(["give Ann 10:30 to Cy anyway", "funding 4h", "give Cy 18 to Bo"])
    enter(["available Ann 2031-03-03 usual"])
    expect not say("plan").contains("Ann")
    expect say("leaver Di").contains("UNCOVERED: get-up.")
    enter(["give Di 8 to Ann"])
    expect say("plan").ends_with("4 shifts, 5h30m paid. All covered.")
    expect not say("week").contains("Di")
  })
}

test "someone who joins under a leaver's name is another person" {
  with_server(() => {
    confirm_swim_day()
    enter(["leaver Bo", "assistant Bo skills hoist", "available Bo mon 7-22"])
    enter(["give Bo 18 to Bo", "give Ann 8 to Bo"])
    expect say("briefing Bo").contains("dinner")

    // Both have a shift at 08:00 now, and it's the leaver's that goes.
    expect say("give Bo 8 to Di").contains("4 shifts, 5h paid. All covered.\n")
    expect say("plan").starts_with("  08:00-09:00 get-up: Bo and Di")
  })
}

test "a shift isn't given unless it's there, and goes to someone else on the team" {
  with_server(() => {
    confirm_swim_day()
    enter(["leaver Di"])
    expect_refusal(
      "give Bo 18:30 to Cy",
      "Bo has no shift that starts at 18:30 on Monday 2031-03-03.",
    )
    expect_refusal("give Bo 18 to Bo", "That shift is Bo's already.")
    expect_refusal("give Bo 18 to Di", "Nobody on the team is called Di.")
    expect_refusal("give Bo 18", "Expected \"to\", and then who takes the shift.")
    expect_refusal("give Bo 18 to Cy now", "Didn't expect \"now\".")
  })
}

test "only the employer gives a shift, and only on a coming day that's confirmed as it is" {
  with_server(() => {
    confirm_swim_day()
    (line, before) = ("give Bo 18 to Cy anyway", say("plan"))
    sign_in("bo", invite("Bo"))
    expect send("bo", line) == "ERR You can type briefing, help or quit."
    enter(["day 2031-03-04"])
    expect_refusal(line, "Tuesday 2031-03-04 hasn't been confirmed.")
    enter(["day 2031-03-03"])
    expect say("plan") == before

    enter(["change dinner fixed 18-19:30"])
    expect_refusal(
      line,
      "The activities of Monday 2031-03-03 have changed since it was confirmed. Review and confirm it again.",
    )

    enter(["change dinner fixed 18-19"])
    set_today("2031-03-04")
    enter(["give Ann 8 to Di"])
    set_today("2031-03-05")
    expect_refusal(line, "Monday 2031-03-03 is over.")
  })
}

test "a shift that adds hours and leaves the week over the funding is only given on purpose" {
  with_server(() => {
    confirm_swim_day()
    enter(["give Bo 18:00 to Cy", "available Ann 2031-03-03 none", "give Ann 8 to Di"])
    expect_refusal(
      "give Ann 10:30 to Cy",
      "Shift 10:30-12:30 Cy: paid 2h30m (30m travel). OVER the week's funding by 30m. "
        + "To accept that, type give Ann 10:30 to Cy anyway.",
    )
    enter(["give Ann 10:30 to Cy anyway"])
    if each(false, true) {
      restart()
      enter(["day 2031-03-03"])
    }

    expect say("plan").ends_with("4 shifts, 7h paid. All covered.")
    expect not say("plan").contains("WITHDRAWN")
    expect say("briefing Cy").lines() == [
      "  Shift 10:30-12:30, paid 2h30m",
      "    10:30-12:30 swim, travel together 10:30-11:00 and 12:00-12:30, at Leisure Centre",
      "  Shift 18:00-19:00, paid 2h30m",
      "    18:00-19:00 dinner",
      "OK Briefing for Cy, Monday 2031-03-03.",
    ]
    expect say("briefing Ann").starts_with("  Note: Locker 12\nOK ")
    expect hours_lines().has("Ann: 0m paid.") and hours_lines().has("Cy: 5h paid.")
  })
}

test "a shift that adds no hours needs no anyway, even in a week that's over the funding" {
  with_server(() => {
    confirm_swim_day()
    enter(["give Bo 18:00 to Cy", "available Ann 2031-03-03 none", "give Ann 8 to Di"])
    enter(["give Ann 10:30 to Cy anyway", "funding 4h"])
    expect say("give Cy 18 to Bo")
      .ends_with("OK The shift is given. OVER the week's funding by 1h30m.")
    expect say("week").ends_with("OK 5h30m paid in all. OVER the week's funding by 1h30m.")

    // It's the pay that was confirmed that counts, and not what Bo would be paid now.
    enter(["assistant Bo minimum 3h", "give Bo 18 to Di"])
    expect say("give Bo 8 to Cy").ends_with("type give Bo 08:00 to Cy anyway.")
  })
}

test "even with anyway, a shift only goes to someone who can work all of it" {
  with_server(() => {
    confirm_swim_day()
    (change, start, reason) = each(
      (
        "available Di 2031-03-03 7-12:29",
        "10:30",
        "Di isn't available for all of 10:30-12:30 on Monday 2031-03-03.",
      ),
      (
        "assistant Di longest 1h59",
        "10:30",
        "10:30-12:30 is longer than Di's longest shift, 1h59m.",
      ),
      ("assistant Di skills driving", "8", "get-up needs the skill hoist, which Di doesn't have."),
      (
        "give Bo 8 to Di",
        "8",
        "Di works 08:00-09:00 on Monday 2031-03-03, and can't be in two shifts at once.",
      ),
    )
    enter([change])
    expect_refusal("give Ann {start} to Di anyway", reason)
  })
}

test "a shift is given with the duties that its assistant no longer has the skill for" {
  with_server(() => {
    confirm_swim_day()
    enter(["assistant Ann skills none", "assistant Cy skills none"])
    expect_refusal("give Ann 8 to Cy", "get-up needs the skill hoist, which Cy doesn't have.")
    expect say("give Ann 8 to Di").contains("4 shifts, 5h paid. All covered.\n")
  })
}

test "a given shift leaves a break before or after the new assistant's own" {
  with_server(() => {
    confirm_swim_day()
    (first, times, second) = each(("8", "08:00-09:00", "10:30"), ("10:30", "10:30-12:30", "8"))
    enter(["give Ann {first} to Di", "assistant Di travel 46m"])
    expect_refusal(
      "give Ann {second} to Di anyway",
      "Di works {times} on Monday 2031-03-03, and needs a break of 1h32m between shifts.",
    )
    enter(["assistant Di travel 45m", "give Ann {second} to Di anyway"])

    // Di's first shift is still paid without her travel.
    expect say("plan").ends_with("4 shifts, 6h30m paid. All covered.{changed_mark}")
    expect not say("plan").contains("WITHDRAWN")
  })
}

test "a given shift leaves a break across 04:00, where two shifts that meet count as one" {
  with_server(() => {
    confirm_long_night()
    enter(["assistant Bo longest 7h59", "available Bo mon-sun 4-4"])
    monday = ("2031-03-24", "23", "23:00-04:00+1 on Monday 2031-03-24")
    tuesday = ("2031-03-25", "4", "04:00-07:00 on Tuesday 2031-03-25")
    (first, second) = each((monday, tuesday), (tuesday, monday))
    enter(["day {first.0}", "give Ann {first.1} to Bo", "day {second.0}"])
    expect_refusal(
      "give Ann {second.1} to Bo anyway",
      "Bo works {first.2}, and the two together are longer than Bo's longest shift, 7h59m.",
    )
    enter(["assistant Bo longest 8h", "give Ann {second.1} to Bo"])
    expect not say("week").contains("CHANGED")

    confirm_day("2031-03-27", "bed fixed 2:30-3:30 helpers 2")
    enter(["available Ann 2031-03-28 none", "assistant Cy", "available Cy fri 4-4"])
    enter(["available Bo 2031-03-28 none"])
    confirm_day("2031-03-28", "turn fixed 4:29-5")
    enter(["available Bo 2031-03-28 usual"])
    expect_refusal(
      "give Cy 4:29 to Bo anyway",
      "Bo works 02:30+1-03:30+1 on Thursday 2031-03-27, and needs a break of 1h between shifts.",
    )
  })
}

test "someone's withdrawn shift isn't in the way, and they're never booked twice if it comes back" {
  with_server(() => {
    confirm_monday()
    enter(["available Ann 2027-01-11 7-9", "give Bo 7:30 to Ann"])
    expect say("plan").starts_with("  UNCOVERED 07:30-07:45 hoist")
    expect say("briefing Ann").starts_with("  Shift 07:30-07:45,")
    expect say("available Ann 2027-01-11 usual").contains("1 shift, 4h20m paid. UNCOVERED: hoist.")

    enter(["give Ann 7:30 to Bo"])
    expect say("briefing Bo") == briefing_for_bo
  })
}

test "even with anyway, a given shift keeps within weekly hours, which count withdrawn shifts" {
  with_server(() => {
    confirm_swim_day()
    enter(["available Ann sun none", "available Bo sun none", "available Di sun none"])
    enter(["funding 20h"])
    confirm_day("2031-03-09", "tea fixed 16-17")
    enter(["available Cy sun none", "day 2031-03-03", "assistant Cy weekly 4h59"])
    expect_refusal(
      "give Bo 18 to Cy anyway",
      "That would take Cy to 5h that week, which is over their weekly 4h59m.",
    )
    enter(["assistant Cy weekly 5h", "give Bo 18 to Cy"])
    expect hours_lines()[2] == "Cy: 5h paid of 5h, including 2h30m WITHDRAWN."
  })
}

test "a shift can be given while others on that day are over their weekly hours" {
  with_server(() => {
    confirm_swim_day()
    enter(["assistant Ann weekly 1h", "assistant Bo weekly 0", "give Bo 18 to Di"])
    expect hours_lines()[..2]
      == ["Ann: 3h paid of 1h. OVER by 2h.", "Bo: 1h paid of 0m. OVER by 1h."]
  })
}

test "giving away the first part of a long night brings the second back, and the reply says so" {
  with_server(() => {
    confirm_long_night()
    enter(["assistant Ann longest 7h", "assistant Bo", "available Bo mon 4-4", "day 2031-03-24"])
    expect say("give Ann 23 to Bo").lines()[1..4] == [
      "  Ann no longer has a shift: let them know.",
      "  Bo has a briefing.",
      "  Ann has a briefing for Tuesday 2031-03-25.",
    ]
    expect say("week").lines()[1].ends_with("1 shift, 3h paid. All covered.")
  })
}

fn pushed_out_on(date: Str) -> Text {
  "That would bring back a withdrawn shift of Ann's in place of one on {date}. "
    + "First give the WITHDRAWN shift away, or review and confirm its day."
}

test "giving a shift doesn't withdraw one on the next day by bringing another back" {
  with_server(() => {
    confirm_three_close_shifts()
    enter(["assistant Bo", "available Bo mon-sun 4-4", "day 2031-03-24"])
    expect_refusal("give Ann 2:30 to Bo anyway", pushed_out_on("Tuesday 2031-03-25"))
    enter(["day 2031-03-25", "give Ann 4:30 to Bo", "day 2031-03-24", "give Ann 2:30 to Bo"])

    // Ann's last shift is still paid without her travel.
    expect say("week").lines()[..2] == [
      "  Monday 2031-03-24: 1 shift, 1h paid. All covered.",
      "  Tuesday 2031-03-25: 2 shifts, 2h paid. All covered.{changed_mark}",
    ]
  })
}

test "giving a shift doesn't withdraw one on the same day by bringing another back" {
  with_server(() => {
    enter_night_worker()
    enter(["day 2031-03-24", "add wash fixed 7-8", "add tea fixed 9-10"])
    confirm_day("2031-03-24", "lunch fixed 11-12")
    enter(["assistant Ann travel 45m", "assistant Bo", "available Bo mon 4-4"])
    expect_refusal("give Ann 7 to Bo anyway", pushed_out_on("Monday 2031-03-24"))
    enter(["give Ann 11 to Bo"])
    expect say("give Ann 7 to Bo").contains("3 shifts, 3h paid. All covered.{changed_mark}\n")
    expect not say("plan").contains("WITHDRAWN")
  })
}

test "a review of another day is out of date once a give has spent its hours" {
  with_server(() => {
    confirm_swim_day()
    sign_in("other")
    enter_elsewhere("day 2031-03-04; add tea fixed 12-13; {each("review", "review week")}")
    enter(["give Bo 18 to Cy"])
    expect send("other", "confirm 1 anyway").starts_with("ERR Something has changed")
  })
}

test "when two gives come at once, they can't both take one shift, one person or the same hours" {
  with_server(() => {
    confirm_swim_day()
    sign_in("other")
    enter_elsewhere("day 2031-03-03")
    (mine, theirs) = each(
      ("give Bo 18 to Cy", "give Bo 18 to Di"),
      ("give Ann 8 to Di", "give Bo 8 to Di"),
      ("give Ann 8 to Cy", "give Bo 18 to Cy"),
    )
    lines = [("me", mine), ("other", theirs)]
    replies = simulate(only: [], () => tasks.map(lines, ((name, line)) => send(name, line)))
    expect replies.count(reply => reply.starts_with("ERR")) == 1
    expect say("plan").ends_with("All covered.")
  })
}

// This runs many times, with a crash, a power loss or a disk fault at each write in turn.
test "whatever fails, a shift is given whole or not at all, and one that's answered OK is kept" {
  with_server(() => {
    confirm_swim_day()
    before = say("plan")
    given = before
      .replace("dinner: Bo", "dinner: Cy")
      .replace("18:00-19:00 Bo: paid 1h", "18:00-19:00 Cy: paid 2h30m (2h minimum, 30m travel)")
      .replace("5h paid", "6h30m paid")
    reply = simulate(() => say("give Bo 18 to Cy"))

    restart()
    enter(["day 2031-03-03"])
    plan = say("plan")
    if reply.contains("OK ") { expect plan == given }
    if reply.contains("couldn't be saved") { expect plan == before }
    expect plan == given or plan == before
  })
}
