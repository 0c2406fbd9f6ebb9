// How a confirmed day stands once the team, their pay or its activities have changed.
import server/scenarios
import ../main { with_server }
import ./console { changed_mark, enter, hours_lines, restart, review_week, say, set_today }
import ./setups {
  briefing_for_bo, confirm_day, confirm_monday, enter_monday, Person, start_with_ann,
}

with scenarios

// ## Changes after a plan is confirmed

test "if one of two helpers drops out, the employer and the other helper are both told" {
  with_server(() => {
    confirm_monday()
    reply = say(
      each(
        "available Bo 2027-01-11 none",
        "available Bo mon 7:31-9",
        "leaver Bo",
        "assistant Bo skills none",
      )
    )
    expect reply.starts_with("  Monday 2027-01-11: ")
      and reply.contains("UNCOVERED: hoist. CHANGED")
    expect say("plan").starts_with("  UNCOVERED 07:30-07:45 hoist")
    expect say("briefing Ann").contains("no second assistant is booked")
    expect say("week").contains("OK 5h20m paid in all.")
  })
}

test "a confirmed shift is withdrawn once it's longer than the assistant's longest" {
  with_server(() => {
    enter(["assistant Ann", "available Ann mon 7-15", "day 2027-01-11", "add wash fixed 9-10"])
    enter(["review", "confirm 1"])
    expect say("assistant Ann longest 1h").starts_with("OK")
    expect say("assistant Ann longest 30m").lines()[0]
      == "  Monday 2027-01-11: 0 shifts, 0m paid. UNCOVERED: wash.{changed_mark}"
    expect say("plan").lines()[..2] == [
      "  UNCOVERED 09:00-10:00 wash: needs a helper for 09:00-10:00, and has nobody",
      "  WITHDRAWN shift 09:00-10:00 Ann: still counted against the funding",
    ]
    expect say("briefing Ann") == "OK Nothing is confirmed for Ann on Monday 2027-01-11."
  })
}

test "a confirmed shift is withdrawn once there's no time to get home and back before it" {
  with_server(() => {
    enter(["assistant Ann", "available Ann mon 7-15", "day 2027-01-11"])
    enter(["add wash fixed 7-8", "add tea fixed 9:30-10:30", "review", "confirm 1"])
    expect say("assistant Ann travel 45m").contains("2 shifts, 2h paid. All covered. CHANGED")
    expect say("assistant Ann travel 46m").contains("1 shift, 1h paid. UNCOVERED: tea. CHANGED")

    // Without the first shift, she can work the second after all.
    expect say("available Ann mon 8-15").contains("1 shift, 1h paid. UNCOVERED: wash. CHANGED")
  })
}

test "a withdrawn shift comes back if the assistant is available after all" {
  with_server(() => {
    confirm_monday()
    enter(["available Bo 2027-01-11 none"])
    expect say("plan").contains("  WITHDRAWN shift 07:30-07:45 Bo")
    expect not say("briefing Bo").contains("Shift")
    expect say("available Bo 2027-01-11 usual").lines() == [
      "  Bo has a shift or duty back on Monday 2027-01-11: let them know.",
      "OK Bo: Available 2027-01-11 07:00-09:00.",
    ]
    expect say("briefing Bo") == briefing_for_bo
  })
}

test "a change to the team doesn't rewrite a day that's over" {
  with_server(() => {
    confirm_monday()
    before = say("plan")
    set_today("2027-01-13")
    enter(["assistant Ann minimum 8h"])
    expect say("leaver Bo") == "OK Bo has left the team."
    expect say("plan") == before
  })
}

test "a task that comes to need two after it's confirmed is shown as uncovered" {
  with_server(() => {
    enter(["assistant Ann", "available Ann mon 7-15", "day 2027-01-11", "add wash fixed 8-9"])
    enter(["review", "confirm 1", "change wash helpers 2"])
    summary = "Monday 2027-01-11: 1 shift, 1h paid. UNCOVERED: wash.{changed_mark}"
    expect say("plan").lines() == [
      "  08:00-09:00 wash: Ann",
      "  Shift 08:00-09:00 Ann: paid 1h",
      "  UNCOVERED 08:00-09:00 wash: needs two helpers for 08:00-09:00, and has Ann",
      "OK {summary}",
    ]
    expect say("week").lines()[0] == "  {summary}"

    enter(["change wash helpers 1"])
    expect say("plan").ends_with("All covered.")
  })
}

test "the employer is told at once that a confirmed task now lacks its second helper" {
  with_server(() => {
    enter(["assistant Ann", "available Ann mon 7-15", "day 2027-01-11", "add wash fixed 8-9"])
    enter(["review", "confirm 1"])
    expect say("change wash helpers 2").lines() == [
      "  08:00-09:00 wash: fixed, 2 helpers",
      "  Monday 2027-01-11: 1 shift, 1h paid. UNCOVERED: wash.{changed_mark}",
      "OK Monday 2027-01-11 has 1 activity.",
    ]
  })
}

test "a changed day is only called covered if the confirmed shifts still cover it" {
  with_server(() => {
    enter_monday()

    // It moves post to 09:10.
    enter(["add post movable 8-15 30m prefer 14", "review", "confirm 2"])
    (line, cover) = each(
      ("change swim place The Lido", "All covered"),
      ("change wash needs hoist", "All covered"),
      ("change wash fixed 8-8:30", "All covered"),
      ("change hoist helpers 1", "All covered"),
      ("remove hoist", "All covered"),
      ("add read fixed 16-17 helpers 0", "All covered"),
      ("change wash needs driving", "UNCOVERED: wash"),
      ("change wash fixed 7:45-8:31", "UNCOVERED: wash"),
      ("change swim travel 20m/21m", "UNCOVERED: swim"),
      ("change swim gap 2h", "UNCOVERED: alone 11:20-04:00+1"),
      ("change post movable 12-15 30m", "UNCOVERED: post"),
      ("add tea fixed 8:30-9", "UNCOVERED: tea"),
      ("add call fixed 9-9:30 helpers 0", "UNCOVERED: post"),
    )
    briefing = say("briefing Ann")
    enter([line])
    plan = say("plan")
    expect plan.contains("OK Monday 2027-01-11: 2 shifts, 5h20m paid. {cover}. ")
    expect plan.ends_with(changed_mark)
    expect plan.count("\n  UNCOVERED ") == if cover == "All covered" { 0 } else { 1 }
    expect say("briefing Ann") == briefing
  })
}

test "what was uncovered before a day changed is still shown just once" {
  with_server(() => {
    enter_monday()
    enter(["leaver Bo", "review", "confirm 1 anyway", "add tea fixed 14-15"])
    expect say("plan").count("UNCOVERED 07:30-07:45 hoist") == 1
    expect say("plan").contains("UNCOVERED: hoist, tea. CHANGED")
  })
}

// ## A change of pay

fn confirm_two_hours() {
  start_with_ann("7-22")
  enter(["funding 4h", "add wash fixed 8-9", "add dinner fixed 18-19", "review", "confirm 1"])
}

test "a day is marked CHANGED while its pay is out of date, and the week shows both totals" {
  with_server(() => {
    confirm_two_hours()
    (plan, week) = (say("plan"), say("week"))
    expect say("assistant Ann minimum 30m").starts_with("OK")
    expect (say("plan"), say("week")) == (plan, week)

    expect say("assistant Ann minimum 3h travel 30m").lines()[0]
      == "  Monday 2031-03-03: 2 shifts, 2h paid. All covered.{changed_mark}"
    if each(false, true) {
      restart()
      enter(["day 2031-03-03"])
    }

    expect say("plan") == "{plan}{changed_mark}"
    expect hours_lines() == [
      "Ann: 2h paid.",
      "On present terms, the week comes to 8h. OVER the week's funding by 4h.",
      "OK 2h paid in all. Leaves 2h of the week's funding.",
    ]

    enter(["assistant Ann minimum 1h travel 0m"])
    expect (say("plan"), say("week")) == (plan, week)
  })
}

test "a week's review plans a day whose pay is out of date" {
  with_server(() => {
    confirm_two_hours()
    enter(["assistant Ann minimum 3h travel 30m"])
    expect review_week().ends_with("2 shifts, 8h paid. All covered. OVER the week's funding by 4h.")
    expect say("confirm 1").ends_with("To accept that, type confirm 1 anyway.")
    enter(["confirm 1 anyway"])
    expect not say("week").contains("CHANGED")
    expect hours_lines() == ["Ann: 8h paid.", "OK 8h paid in all. OVER the week's funding by 4h."]
  })
}

test "out-of-date pay doesn't stop a give, and goes with the last shift that had it" {
  with_server(() => {
    confirm_two_hours()
    enter(["assistant Ann minimum 3h", "assistant Bo", "available Bo mon 7-22"])
    expect say("give Ann 8 to Bo").contains("2 shifts, 2h paid. All covered.{changed_mark}")
    expect hours_lines()[2]
      == "On present terms, the week comes to 4h. Leaves 0m of the week's funding."
    enter(["give Ann 18 to Bo"])
    expect not say("week").contains("CHANGED") and not say("week").contains("present terms")
  })
}

test "a withdrawn shift's old pay only counts as out of date once it comes back" {
  with_server(() => {
    start_with_ann("7-22")
    enter(["funding 10h"])
    for date in ["2031-03-03", "2031-03-04"] { confirm_day(date, "wash fixed 8-9") }
    enter(["available Ann 2031-03-04 none", "assistant Ann minimum 3h"])
    expect hours_lines()[..2] == [
      "Ann: 2h paid, including 1h WITHDRAWN.",
      "On present terms, the week comes to 4h. Leaves 6h of the week's funding.",
    ]

    expect say("available Ann 2031-03-04 usual").lines() == [
      "  Ann has a shift or duty back on Tuesday 2031-03-04: let them know.",
      "  Monday 2031-03-03: 1 shift, 1h paid. All covered.{changed_mark}",
      "  Tuesday 2031-03-04: 1 shift, 1h paid. All covered.{changed_mark}",
      "OK Ann: Available 2031-03-04 07:00-22:00.",
    ]
    expect hours_lines()[1]
      == "On present terms, the week comes to 6h. Leaves 4h of the week's funding."
  })
}

test "a day is marked even if its changes of pay cancel out, and no funding is set" {
  with_server(() => {
    start_with_ann("7-22")
    enter(["assistant Ann minimum 2h", "add wash fixed 8-9", "add out fixed 16-19"])
    enter(["review", "confirm 1", "assistant Ann minimum 1h travel 15m"])
    expect say("plan").ends_with("2 shifts, 5h paid. All covered.{changed_mark}")
    expect hours_lines()[1] == "On present terms, the week comes to 5h."
  })
}

// ## A plain model of one task, and two assistants whose circumstances keep changing

type Trait = has_hours | has_stamina | has_skill
type Step = toggle(Person, Trait) | toggle_helpers | toggle_need | confirm | crash
type Steps = List<Step> where it.size <= 12

data Need { helpers: Int = 1, is_skilled: Bool = false }

data Helper {
  has_hours: Bool = true,
  has_stamina: Bool = true,
  has_skill: Bool = true,
  is_booked: Bool = false,
}

fn Helper.can_meet(self, need: Need) -> Bool {
  @has_hours and @has_stamina and (@has_skill or not need.is_skilled)
}

// Changes one thing about the helper, and returns the line that tells the server so.
fn Helper.toggle(edit self, name: Str, changed: Trait) -> Text {
  match changed {
    :has_hours => {
      @has_hours = not @has_hours
      "available {name} mon {if @has_hours { "8-9" } else { "8-8:59" }}"
    }
    :has_stamina => {
      @has_stamina = not @has_stamina
      "assistant {name} longest {if @has_stamina { "1h" } else { "59m" }}"
    }
    :has_skill => {
      @has_skill = not @has_skill
      "assistant {name} skills {if @has_skill { "hoist" } else { "none" }}"
    }
  }
}

fn is_briefed(person: Person) -> Bool { say("briefing {person.name}").contains("08:00-09:00 wash") }

test "whatever changes, the plan is called covered exactly when enough people can do it" (
  steps: Steps,
) {
  with_server(() => {
    for person in Person.all {
      enter(["assistant {person.name} skills hoist", "available {person.name} mon 8-9"])
    }

    enter(["day 2027-01-11", "add wash fixed 8-9"])

    var team = [Helper {}, Helper {}], wanted = Need {}, confirmed = Need {}
    for step in [Step.confirm] + steps {
      match step {
        :toggle(person, changed) => enter([team[Int(person)].toggle(person.name, changed)])
        :toggle_helpers => {
          wanted.helpers = 3 - wanted.helpers
          enter(["change wash helpers {wanted.helpers}"])
        }
        :toggle_need => {
          wanted.is_skilled = not wanted.is_skilled
          enter(["change wash needs {if wanted.is_skilled { "hoist" } else { "none" }}"])
        }
        :confirm => {
          able = team.count(helper => helper.can_meet(wanted))
          enter(["review"])
          expect say("confirm 1").ends_with("is confirmed.") == (able >= wanted.helpers)
          if able < wanted.helpers { enter(["confirm 1 anyway"]) }
          confirmed = wanted
          for person in Person.all { team[Int(person)].is_booked = is_briefed(person) }
          expect team.count(helper => helper.is_booked) == min(able, wanted.helpers)
        }
        :crash => {
          restart()
          enter(["day 2027-01-11"])
        }
      }

      on_duty = team.map(helper => helper.is_booked and helper.can_meet(confirmed))
      expect Person.all.map(person => is_briefed(person)) == on_duty

      is_covered = [confirmed, wanted].all(
        need => [0, 1].count(i => on_duty[i] and team[i].can_meet(need)) >= need.helpers
      )
      plan = say("plan")
      expect plan.contains("All covered.") == is_covered
      expect plan.lines().any(line => line.starts_with("  UNCOVERED 08:00-09:00 wash"))
        != is_covered
      expect say("week").contains("All covered.") == is_covered
    }
  })
}
