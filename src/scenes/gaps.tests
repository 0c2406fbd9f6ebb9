// How long the employer is left alone, within a day and from one into the next.
import server/scenarios
import ../clock
import ../main { with_server }
import ./console { changed_mark, enter, option_shifts, review_lines, say }
import ./setups { start_with_ann }

with scenarios

// ## Nights

// On Monday the employer is left at 22:30 for at most 8 hours, and on Tuesday gets up at 08:00.
fn enter_night() {
  enter(["assistant Ann", "available Ann mon-sun 6-23"])
  enter(["day 2027-01-11", "add bed fixed 22-22:30 gap 8h", "day 2027-01-12", "add up fixed 8-9"])
}

test "a gap that begins at bedtime is kept by the next day's plan" {
  with_server(() => {
    enter_night()
    enter(["day 2027-01-11", "review"])
    expect say("confirm 1").contains("The next day's plan has to bring someone by 06:30.")
    enter(["day 2027-01-12", "review"])
    expect say("option 1").lines()[1].starts_with("  Shift 06:30-")

    enter(["available Ann tue 6:31-23"])
    expect say("review").contains("UNCOVERED: alone 04:00-06:31.")
  })
}

test "if the morning was confirmed first, confirming the night warns about it" {
  with_server(() => {
    enter_night()
    enter(["review", "confirm 1", "day 2027-01-11", "review"])
    expect say("confirm 1")
      .contains("Tuesday 2027-01-12: 1 shift, 1h paid. UNCOVERED: alone 04:00-08:00. CHANGED")
    enter(["day 2027-01-12", "review"])
    expect not say("confirm 1").contains("CHANGED")
  })
}

test "shortening a confirmed night's gap shows that the morning is too late" {
  with_server(() => {
    enter_night()
    enter(["day 2027-01-11", "change bed gap 10h", "review", "confirm 1"])
    enter(["day 2027-01-12", "review", "confirm 1", "day 2027-01-11", "change bed gap 6h"])
    expect say("week").lines()[..2] == [
      "  Monday 2027-01-11: 1 shift, 1h paid. All covered. The next day's plan has to bring someone by 04:30.{changed_mark}",
      "  Tuesday 2027-01-12: 1 shift, 1h paid. UNCOVERED: alone 04:00-08:00. An earlier day has CHANGED: confirm that again first.",
    ]
  })
}

// Ann can only call in briefly, every six hours, and Tuesday has no activities at all.
test "a gap goes on through a day without help, whichever day was confirmed last" {
  with_server(() => {
    enter(["assistant Ann", "available Ann mon 22-23", "available Ann wed 9-23"])
    enter(["available Ann tue 4:30-4:40 10:30-10:40 16:30-16:40 22:30-22:40"])
    enter(["day 2027-01-11", "add bed fixed 22-22:30 gap 11h", "review", "confirm 1"])
    enter(["day 2027-01-12", "review", "confirm 1"])
    enter(["day 2027-01-13", "add up fixed 9-10", "review", "confirm 1"])

    enter(["day 2027-01-11", "change bed gap 6h", "review"])
    expect say("confirm 1").lines()[1..] == [
      "  Wednesday 2027-01-13: 1 shift, 1h paid. UNCOVERED: alone 04:00-09:00.{changed_mark}",
      "OK Monday 2027-01-11 is confirmed.",
    ]
    expect say("week")
      .lines()[1]
      .ends_with("All covered. The next day's plan has to bring someone by 04:40.")
    enter(["day 2027-01-13"])
    expect say("review").contains("UNCOVERED: alone 04:00-09:00.")

    enter(["erase 2027-01-11"])
    expect say("review").contains("All covered.")
  })
}

// Bed is at 22:00 on Monday, nobody comes on the days between, and then help is at 08:00.
test "however an evening changes, the week is covered exactly when its night is short enough" {
  with_server(() => {
    enter(["assistant Ann", "available Ann mon-sun 8-23", "day 2027-01-11"])
    enter(["add bed fixed 22-23", "review", "confirm 1"])
    days_between = each(0, 1)
    if days_between == 1 { enter(["day 2027-01-12", "review", "confirm 1"]) }
    enter(["day 2027-01-{12 + days_between}", "add up fixed 8-9", "review", "confirm 1"])

    (line, alone) = each(
      ("change bed", 9 * 60),
      ("change bed fixed 22-22:30", 9 * 60),
      ("add read fixed 1-2 helpers 0", 7 * 60),
    )
    gap = alone - each(0, 1)
    enter(["day 2027-01-11", "{line} gap {gap}m", "day 2027-01-{12 + days_between}"])
    is_too_long = alone + 24 * 60 * days_between > gap
    expect say("plan").contains("  UNCOVERED 04:00-08:00") == is_too_long
    expect say("week").lines()[1 + days_between].contains("All covered.") != is_too_long
  })
}

test "whatever command leaves a confirmed day uncovered, its own reply says so" {
  with_server(() => {
    enter_night()
    enter(["day 2027-01-11", "change bed gap 10h", "add drink fixed 22:50-23 gap 9h"])
    enter(["review", "confirm 1", "day 2027-01-12", "review", "confirm 1", "day 2027-01-11"])
    expect not say("week").contains("UNCOVERED")

    lines = each(
      "leaver Ann",
      "available Ann mon 6-22:30",
      "add tea fixed 16-17",
      "change bed needs hoist",
      "change drink gap 8h",
      "change bed gap 1h; remove drink",
      "change drink gap 8h; day 2027-01-12; review; confirm 1",
      "assistant Ann skills hoist; change bed needs hoist; assistant Ann skills none",
    )
      .split(';')
      .list()
    enter(lines[..lines.size - 1])
    reply = say(lines[lines.size - 1])
    uncovered = say("week").lines().filter(line => line.contains("UNCOVERED"))
    expect not uncovered.is_empty()
    for line in uncovered { expect reply.lines().has(line) }
  })
}

// ## Gaps and errands

fn enter_errand_day() {
  enter(["funding 168h", "assistant Bo", "available Bo mon-sun 7-22", "day 2031-03-03"])
  enter(["add wash fixed 7-8 gap 3h", "add post movable 8-16 10m prefer 15", "add tea fixed 17-18"])
}

test "moving an errand doesn't lift a gap, unless the errand has a gap of its own" {
  with_server(() => {
    enter_errand_day()
    options = review_lines()
    expect options[0].contains(" 4h paid. All covered.")
    for i, line in options {
      expect not line.contains("Moves")
      var left_at = clock.parse_time("8")
      for span in option_shifts(i + 1) {
        expect span.from - left_at <= 3 * 60
        left_at = span.to
      }

      expect left_at >= clock.parse_time("17")
    }

    enter(["change post gap 10h"])
    expect say("review").contains(" 2h10m paid. All covered. Moves post to 08:00.")
  })
}

test "a gap runs on through the day's last errand into the night" {
  with_server(() => {
    enter_errand_day()
    enter(["change post gap 10h", "change post gap none", "remove tea"])
    options = review_lines()
    expect not options.is_empty()
    for line in options { expect line.contains("UNCOVERED: alone 22:00-04:00+1.") }
  })
}

test "last night's gap runs on through a day that has only an errand" {
  with_server(() => {
    enter(["assistant Ann", "available Ann mon-sun 7-23", "day 2027-01-11"])
    enter(["add bed fixed 22-23 gap 20h", "review", "confirm 1"])
    enter(["day 2027-01-12", "add post movable 7-16 1h", "review"])
    expect say("confirm 1").contains("The next day's plan has to bring someone by 04:00.")
    enter(["day 2027-01-13", "add up fixed 8-9"])
    expect say("review").contains("UNCOVERED: alone 04:00-07:00.")
  })
}

// ## Gaps and background activities

test "a gap isn't ended by the activity that it's inside" {
  with_server(() => {
    start_with_ann("7-23")
    enter(["add work fixed 9-12 background", "add pills fixed 11-11:15 during work gap 2h"])
    enter(["add dinner fixed 19-20"])
    expect review_lines()[0].contains("4 shifts, 6h paid. All covered.")
    expect option_shifts(1).count(span => clock.parse_span("12-19").contains(span)) == 2

    enter(["available Ann mon-sun 7-12 19-22"])
    expect review_lines()[0].contains("2 shifts, 4h paid. UNCOVERED: alone 12:00-19:00.")
    expect say("confirm 1").ends_with("To accept that, type confirm 1 anyway.")

    enter(["add drink fixed 11:30-11:45 during work"])
    expect review_lines()[0].contains("2 shifts, 4h paid. All covered.")
  })
}

test "a bedtime gap during an evening is kept by the next day's plan" {
  with_server(() => {
    start_with_ann("6-23")
    enter(["add evening fixed 18-22:30 background", "add bed fixed 22-22:25 during evening gap 8h"])
    enter(["review"])
    expect say("confirm 1").contains(
      "1 shift, 4h30m paid. All covered. The next day's plan has to bring someone by 06:30."
    )
    enter(["day 2031-03-04", "add up fixed 10-11"])
    expect review_lines()[0].contains("2 shifts, 2h paid. All covered.")
    expect option_shifts(1)[0].from <= clock.parse_time("6:30")
  })
}

test "an evening's short gap stops at the evening's end, if bed has a helper and a gap of its own" {
  with_server(() => {
    start_with_ann("7-23")
    enter(["add evening fixed 18-22:30 background helpers 0 gap 2h"])
    enter(["add bed fixed 22-22:30 during evening gap 10h"])
    expect review_lines()[0].contains(
      "2 shifts, 2h paid. All covered. The next day's plan has to bring someone by 08:30."
    )
    expect clock.parse_span("18-22").contains(option_shifts(1)[0])

    enter([each("change bed gap none", "change bed helpers 0")])
    expect review_lines()[0].contains("UNCOVERED: alone 23:00-04:00+1.")
  })
}

test "an evening's gap that bed takes over isn't handed on, even if the evening lasts until 04:00" {
  with_server(() => {
    start_with_ann("4-4")
    enter(["add evening fixed 1-4 background helpers 0 gap 2h"])
    enter(["add bed fixed 2:30-3 during evening gap 7h"])
    expect review_lines()[0]
      .contains("1 shift, 1h paid. All covered. The next day's plan has to bring someone by 10:00.")
    enter(["day 2031-03-04", "add up fixed 10-11", "review", "confirm 1", "review week"])
    expect say("confirm 1").contains("2 shifts, 2h paid. All covered.")
  })
}

test "an inner gap that has ended doesn't take over from the evening's" {
  with_server(() => {
    start_with_ann("7-23")
    enter(["add evening fixed 18-22:30 background helpers 0 gap 2h"])
    enter([
      "add tea fixed 19-19:30 during evening gap 10h",
      "add pills fixed 21-21:10 during evening",
    ])
    expect review_lines()[0].contains("UNCOVERED: alone 23:00-04:00+1")

    enter(["remove pills"])
    expect review_lines()[0].contains(
      "1 shift, 1h30m paid. All covered. The next day's plan has to bring someone by 06:30."
    )
  })
}

test "two activities that are each during the other both keep their gaps" {
  with_server(() => {
    start_with_ann("7-23")
    enter(["add a fixed 20-23 background gap 2h", "add b fixed 20-23 background during a gap 9h"])
    enter(["change a during b"])
    expect review_lines()[0].contains("UNCOVERED: alone 23:00-04:00+1.")
  })
}
