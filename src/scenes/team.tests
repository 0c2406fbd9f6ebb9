// Assistants: their terms, when they can work, and their weekly hours.
import server/scenarios
import ../main { with_server }
import ./console { enter, enter_elsewhere, hours_lines, restart, say, set_today, sign_in }
import ./setups { confirm_day, confirm_monday }

with scenarios

// ## The team

test "an assistant's terms and hours can be changed one at a time" {
  with_server(() => {
    enter(["assistant Ann skills Hoist minimum 2h", "assistant ann travel 15m"])
    enter(["available ann mon-fri 12-15 7-12 18-01", "available ann wed none"])
    expect say("team").lines()[0]
      == "  Ann: skills hoist, minimum 2h, travel 15m, longest 12h. "
        + "Available mon-tue 07:00-15:00 18:00-01:00+1, thu-fri 07:00-15:00 18:00-01:00+1."
    expect say("assistant Bo minimum soon").starts_with("ERR")
    expect say("available Ann mon{" 7-8".repeat(13)}").starts_with("ERR")
    expect say("leaver Bo") == "ERR Nobody on the team is called Bo."
    expect say("leaver ann") == "OK Ann has left the team."
  })
}

test "the hours for one date take the place of the usual ones" {
  with_server(() => {
    enter(["assistant Ann", "available Ann mon 7-12"])
    expect say("available Ann 2027-01-11 none") == "OK Ann: Not available on 2027-01-11."
    expect say("team 2027-01-18").contains("Available 2027-01-18 07:00-12:00.")
    expect say("available Ann 2027-01-11 usual") == "OK Ann: Available 2027-01-11 07:00-12:00."
  })
}

test "starting a day afresh doesn't book someone on their day off" {
  with_server(() => {
    enter(["assistant Ann", "available Ann mon 7-12", "available Ann 2027-01-11 none"])
    enter(["day 2027-01-11", "add tea fixed 9-10", "erase 2027-01-11", "add wash fixed 8-9"])
    expect say("review").contains("0 shifts, 0m paid. UNCOVERED: wash.")
  })
}

test "only a command about the team changes when someone can work on a coming day" {
  with_server(() => {
    confirm_monday()
    enter(["available Ann 2027-01-11 8-12", "available Bo 2027-01-12 none"])
    set_today(each("2027-01-09", "2027-01-12"))
    before = [say("team 2027-01-11"), say("team 2027-01-12")]

    lines = "add tea fixed 14-15; change tea helpers 2; remove wash; note Hi; share 1 Bo; "
      + "unshare 1 Bo; unnote 1; funding 1h; invite Bo; review; confirm 1 anyway; "
      + "day 2027-01-12; copy 2027-01-11; erase 2027-01-11; erase 2027-01-12"
    for line in lines.split(';') {
      enter([line])
      expect [say("team 2027-01-11"), say("team 2027-01-12")] == before
    }
  })
}

test "erasing a day that's over forgets the hours that were set for it" {
  with_server(() => {
    enter(["assistant Ann", "available Ann 2027-01-07 7-12", "erase 2027-01-07"])
    expect say("team 2027-01-07").contains("Not available on 2027-01-07.")
  })
}

// ## Weekly hours

test "a weekly limit is shown, is kept through a restart, and can be taken away" {
  with_server(() => {
    enter(["assistant Ann WEEKLY 37h30", "assistant Ann travel 5m"])
    restart()
    expect say("team").contains("travel 5m, longest 12h, weekly 37h30m. ")
    for line in ["weekly", "weekly 30", "weekly -1h"] {
      expect say("assistant Ann {line}").starts_with("ERR")
    }

    expect not say("assistant Ann weekly None").contains("weekly")
  })
}

test "the week's hours are shown for each assistant, and then for each leaver" {
  with_server(() => {
    confirm_monday()
    enter(["assistant Cy weekly 0", "assistant Bo weekly 30m", "available Bo mon none"])
    enter(["leaver Ann", "assistant Ann", "assistant Di", "leaver Di"])
    expect hours_lines() == [
      "Bo: 1h paid of 30m, including 1h WITHDRAWN. OVER by 30m.",
      "Cy: 0m paid of 0m.",
      "Ann: 0m paid.",
      "Ann: 4h20m paid, including 4h20m WITHDRAWN.",
      "OK 5h20m paid in all. No funded hours are set.",
    ]

    set_today("2027-01-13")
    expect hours_lines()[3] == "Ann: 4h20m paid."
  })
}

test "lowering a limit withdraws nothing, and names each week that's over it and has a coming day" {
  with_server(() => {
    enter(["assistant Ann", "available Ann mon-sun 7-22"])
    for date in ["2027-01-03", "2027-01-04", "2027-01-11", "2027-01-18", "2027-01-24"] {
      confirm_day(date, "wash fixed {if date == "2027-01-11" { "8-9" } else { "8-10" }}")
    }

    before = say("week").lines().first_items(7).join("\n")
    expect say("assistant Ann weekly 1h").lines().filter(line => line.contains("2027")) == [
      "  In the week of 2027-01-04, Ann has 2h paid of 1h. OVER by 1h.",
      "  In the week of 2027-01-18, Ann has 4h paid of 1h. OVER by 3h.",
    ]
    expect say("week").starts_with(before)
  })
}

test "a day gets what the rest of the week leaves of someone's hours, in whichever order" {
  with_server(() => {
    enter(["assistant Ann weekly 3h travel 15m", "available Ann mon-sun 7-22"])
    (first, second) = each(("2027-01-11", "2027-01-17"), ("2027-01-17", "2027-01-11"))
    confirm_day(first, "wash fixed 8-9:01")
    enter(["day {second}", "add wash fixed 8-8:10"])
    expect say("review").contains("0 shifts, 0m paid. UNCOVERED: wash.")
    enter(["confirm 1 anyway", "day {first}", "change wash fixed 8-9", "review", "confirm 1"])
    enter(["day {second}", "review", "confirm 1", "review", "confirm 1"])
    expect hours_lines()[0] == "Ann: 3h paid of 3h."
    confirm_day("2027-01-18", "wash fixed 8-9")
  })
}

test "a review is out of date once someone's hours have gone, even if the total is the same" {
  with_server(() => {
    enter([
      "assistant Ann weekly 1h",
      "assistant Bo",
      "available Ann tue 7-22",
      "available Bo mon 7-22",
    ])
    confirm_day("2027-01-11", "wash fixed 8-9")
    enter(["available Ann mon 7-22", "available Bo mon none"])
    enter(["day 2027-01-12", "add wash fixed 8-9", "review"])
    sign_in("other")
    enter_elsewhere("day 2027-01-11; review; confirm 1")
    expect say("confirm 1 anyway").starts_with("ERR Something has changed")
  })
}
