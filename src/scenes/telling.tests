// Whom a reply says to tell, when work comes back or is erased.
import tasks
import server/scenarios
import ../main { with_server }
import ./console { enter, enter_elsewhere, say, send, set_today, sign_in }
import ./setups {
  confirm_day, confirm_long_night, confirm_three_close_shifts, Person, start_with_ann,
}

with scenarios

// ## Whom to tell

// Types the line, and returns the lines of its reply that say to let someone know about a date.
fn told_by(line: Str) -> List<Text> {
  reply = say(line)
  expect not reply.starts_with("ERR")
  reply.lines()
    .filter(each => each.contains("2031") and each.ends_with(": let them know."))
    .map(each => "{each.trim()}")
}

fn back_on(dates: Str) -> Text { "Ann has a shift or duty back on {dates}: let them know." }

fn lost_on(dates: Str) -> Text { "Ann has lost a shift on {dates}: let them know." }

fn confirm_hoist_day() {
  start_with_ann("7-23")
  enter(["assistant Ann skills hoist", "add up fixed 8-9 needs hoist", "review", "confirm 1"])
}

test "when a withdrawn shift or duty comes back, the reply says whom to tell" {
  with_server(() => {
    confirm_hoist_day()
    (withdraw, bring_back) = each(
      ("available Ann 2031-03-03 none", "available Ann 2031-03-03 usual"),
      ("assistant Ann skills none", "assistant Ann skills hoist"),
    )
    expect told_by(withdraw) == []
    expect told_by(bring_back) == [back_on("Monday 2031-03-03")]
    expect not say(bring_back).contains("know")
  })
}

test "erase says to tell whoever had a shift standing, if the day isn't over" {
  with_server(() => {
    confirm_hoist_day()
    (today, hours, told) = each(
      ("2031-03-04", "usual", true),
      ("2031-03-04", "none", false),
      ("2031-03-05", "usual", false),
    )
    set_today(today)
    enter(["available Ann 2031-03-03 {hours}"])
    expect told_by("erase 2031-03-03") == if told { [lost_on("Monday 2031-03-03")] } else { [] }
    expect say("plan").ends_with("hasn't been confirmed.")
  })
}

test "whichever command brings back the next day's shift says whom to tell" {
  with_server(() => {
    confirm_long_night()
    enter(["assistant Ann longest 7h", "day 2031-03-24"])
    (first, line) = each(
      ("change night fixed 22-23; review", "confirm 1"),
      ("change night fixed 22-23; review week", "confirm 1"),
      ("assistant Bo; available Bo mon 4-4", "give Ann 23 to Bo"),
      ("team", "available Ann mon none"),
      ("team", "erase 2031-03-24"),
    )
    enter(first.split(';').list())
    told = told_by(line)
    expect told.has(back_on("Tuesday 2031-03-25"))
    expect told.has(lost_on("Monday 2031-03-24")) == line.starts_with("erase")
    expect say("week").lines()[1] == "  Tuesday 2031-03-25: 1 shift, 3h paid. All covered."
  })
}

test "the reply to a give that brings a shift back names the briefings, the day and whom to tell" {
  with_server(() => {
    start_with_ann("4-4")
    confirm_day("2031-03-03", "night fixed 22-4")
    confirm_day("2031-03-04", "morning fixed 4-10")
    enter([
      "assistant Ann longest 8h",
      "assistant Bo",
      "available Bo mon-sun 4-4",
      "day 2031-03-03",
    ])
    expect say("give Ann 22 to Bo").lines() == [
      "  Shift 22:00-04:00+1 Bo: paid 6h",
      "  Ann no longer has a shift: let them know.",
      "  Bo has a briefing.",
      "  Ann has a briefing for Tuesday 2031-03-04.",
      "  Monday 2031-03-03: 1 shift, 6h paid. All covered.",
      "  {back_on("Tuesday 2031-03-04")}",
      "OK The shift is given. No funded hours are set.",
    ]
  })
}

test "confirming a day again says whom to tell, if it gives someone a duty that was withdrawn" {
  with_server(() => {
    confirm_hoist_day()
    enter(["available Ann mon 9-23", "change up fixed 9-10", each("review", "review week")])
    expect told_by("confirm 1") == [back_on("Monday 2031-03-03")]
  })
}

test "erase says to tell someone whose later shift is pushed out by one that comes back" {
  with_server(() => {
    confirm_three_close_shifts()
    expect told_by("erase 2031-03-24") == [
      "Ann has lost a shift on Monday 2031-03-24, Tuesday 2031-03-25: let them know.",
      "Ann has a shift or duty back on Tuesday 2031-03-25: let them know.",
    ]
  })
}

test "someone who is left with only a note is told once, and not again when the day is erased" {
  with_server(() => {
    start_with_ann("7-12")
    enter([
      "assistant Bo",
      "available Bo mon-sun 12-22",
      "add wash fixed 8-9",
      "add tea fixed 17-18",
    ])
    enter(["note Key is under the mat", "share 1 Ann Bo", "review", "confirm 1"])
    enter(["remove tea", "review"])
    reply = say("confirm 1")
    expect reply.contains("  Bo no longer has a shift: let them know.")
      and not reply.contains("Ann")
    expect say("briefing Bo").lines()
      == ["  Note: Key is under the mat", "OK Briefing for Bo, Monday 2031-03-03."]

    expect say("erase 2031-03-03").lines()
      == ["  {lost_on("Monday 2031-03-03")}", "OK Monday 2031-03-03 is erased."]
    expect say("erase 2031-03-03") == "OK Monday 2031-03-03 is erased."
  })
}

test "a reply names each day of a run of shifts that change places, however far it reaches" {
  with_server(() => {
    start_with_ann("4-4")
    enter(["assistant Ann longest 24h"])
    for day in 3..=9 { confirm_day("2031-03-0{day}", "out fixed 5-4") }
    enter(["assistant Ann travel 1h"])
    expect told_by("available Ann 2031-03-03 none") == [
      "Ann has a shift or duty back on Tuesday 2031-03-04, Thursday 2031-03-06, Saturday 2031-03-08: let them know.",
    ]
  })
}

test "erasing a day that's over can bring back a shift two days later, and says so" {
  with_server(() => {
    start_with_ann("4-4")
    confirm_day("2031-03-02", "night fixed 22-4")
    confirm_day("2031-03-04", "morning fixed 4-10")
    set_today("2031-03-04")
    enter(["assistant Ann travel 13h"])
    expect told_by("erase 2031-03-02") == [back_on("Tuesday 2031-03-04")]
  })
}

test "when two connections bring a shift back at once, just one is told" {
  with_server(() => {
    confirm_hoist_day()
    enter(["available Ann mon none"])
    sign_in("other")
    lines = [("me", "available Ann mon 7-23"), ("other", "available Ann 2031-03-03 8-9")]
    replies = simulate(only: [], () => tasks.map(lines, ((name, line)) => send(name, line)))
    expect replies.count(reply => reply.contains(back_on("Monday 2031-03-03"))) == 1
  })
}

// ## Four days of any commands, against what the assistants read in their briefings

type Which = Int where 0 <= it < 4  // From Monday 2031-03-03.

type Order =
  | set_terms(Person, u8)
  | set_hours(Person, Which, u8)
  | plan_again(Which, routine: u8, is_whole_week: Bool)
  | give(Which, shift: u8, Person)
  | erase(Which)
  | wait_a_day

type Orders = List<Order> where it.size <= 6

const rota_routines: List<Text> = [
  "4-4",
  "4-10",
  "22-4",
  "22-23",
  "8-9 needs hoist",
  "4-7 helpers 2",
  "4:30-3:30 needs hoist",
]

const rota_terms: List<Text> = [
  "longest 24h", "longest 8h", "skills hoist", "skills none", "travel 0", "travel 2h", "travel 13h",
  "minimum 3h",
]

fn march(day: Int) -> Text { "2031-03-0{3 + day}" }

// For each day, the withdrawn shifts, and each person's shifts and duties, such as "Shift
// 08:00-09:00" and "08:00-09:00 task".
data Seen { withdrawn: List<Text>, work: List<List<Text>> }

fn read_days() -> List<Seen> {
  List.filled_by(4, day => {
    enter_elsewhere("day {march(day)}")
    Seen {
      withdrawn: send("other", "plan").lines().filter_map(line => {
        "Shift {(try line.strip_prefix("  WITHDRAWN shift ")).cut_text(": ").0}"
      }),
      work: Person.all.map(person => {
        send("other", "briefing {person.name}")
          .lines()
          .filter(line => line.starts_with("  ") and not line.contains("No set tasks"))
          .map(line => "{line.trim().trim_prefix("UNCOVERED ").cut(',').0.cut_text(": ").0}")
      }),
    }
  })
}

// Types all of the order but its last line, which it returns.
fn prepare(order: Order) -> Text {
  match order {
    :set_terms(person, choice) => "assistant {person.name} {rota_terms[choice % rota_terms.size]}"
    :set_hours(person, day, choice) =>
      "available {person.name} {march(day)} {["none", "usual", "7-23"][choice % 3]}"
    :plan_again(day, routine, is_whole_week) => {
      enter(["day {march(day)}"])
      _ = say("remove task")
      enter(["add task fixed {rota_routines[routine % rota_routines.size]}"])
      _ = say(if is_whole_week { "review week" } else { "review" })
      "confirm 1 anyway"
    }
    :give(day, choice, person) => {
      enter(["day {march(day)}"])
      shifts = say("plan").lines().filter_map(line => line.cut_text("hift ").1)
      shift = shifts.filter(each => each.has('-')).get(choice % 2) else return "plan"
      "give {shift.words().list()[1].trim_suffix(":")} {shift.cut('-').0} to {person.name} anyway"
    }
    :erase(day) => "erase {march(day)}"
    :wait_a_day => "team"
  }
}

fn says(reply: Str, person: Person, what: Str, day: Int) -> Bool {
  reply.lines().any(line => {
    line.starts_with("  {person.name} {what} on ")
      and line.contains(march(day))
      and line.ends_with(": let them know.")
  })
}

test "whatever the command, its reply names just who has work back, or has lost it to an erase" (
  routines: [u8; 4],
  orders: Orders,
) {
  set_time_limit(120s)
  with_server(() => {
    sign_in("other")
    for person in Person.all {
      enter(["assistant {person.name} skills hoist longest 24h"])
      enter(["available {person.name} mon-sun 4-4"])
    }

    for day in 0..4 { enter([prepare(:plan_again(day, routines[day], false))]) }

    // It starts by withdrawing some of Ann's work, and ends by letting her do all of it.
    start: List<Order> = [:set_terms(:ann, 1), :set_terms(:ann, 3)]
    end: List<Order> = [:set_terms(:ann, 0), :set_terms(:ann, 2), :erase(1)]
    var today = 0, before = read_days()
    for order in start + orders + end {
      if order is :wait_a_day {
        today += 1
        set_today(march(today))
        before = read_days()
      }

      reply = say(prepare(order))
      after = read_days()
      for day in 0..4 {
        is_replaced = match order {
          :plan_again(each, _, is_whole_week) => each == day or is_whole_week
          :give(each, _, _) => each == day
          else => false
        }

        for person in Person.all {
          (had, has) = (before[day].work[Int(person)], after[day].work[Int(person)])
          gained = has.filter(work => not had.has(work))
          is_told = says(reply, person, "has a shift or duty back", day)

          // Work on a plan that has been replaced may be new, and never have been withdrawn.
          is_back =
            gained.any(work => not is_replaced or before[day].withdrawn.has("{work} {person.name}"))
          expect if is_back { is_told } else { not is_told or not gained.is_empty() }

          has_lost = had.any(work => work.starts_with("Shift") and not has.has(work))
          expect says(reply, person, "has lost a shift", day)
            == (order is :erase(_) and has_lost and day >= today - 1)
        }
      }

      before = after
    }
  })
}
