// What an assistant can reach with their code, and how many connections it has.
import tasks
import server/scenarios { wait, write_bytes }
import ../main { with_server }
import ./console { employer_code, enter, invite, restart, send, set_today, sign_in }
import ./setups { briefing_for_bo, confirm_monday, Person }

with scenarios

// ## An assistant's console

test "an assistant reads their own briefing, even after a restart" {
  with_server(() => {
    confirm_monday()
    code = invite("Bo")
    restart()
    sign_in("bo", code)
    expect send("bo", "briefing").lines()
      == ["  Monday 2027-01-11", "OK 1 briefing. To read one, add its date."]
    expect send("bo", "briefing 2027-01-11") == briefing_for_bo

    set_today("2027-01-13")
    expect send("bo", "briefing").starts_with("OK 0 briefings.")
  })
}

test "an assistant can't use any of the employer's commands" {
  with_server(() => {
    confirm_monday()
    sign_in("bo", invite("Bo"))
    lines = [
      "briefing Ann",
      "briefing 2027-01-11 Ann",
      "day 2027-01-11",
      "plan",
      "notes",
      "team",
      "week",
      "review",
      "share 1 Bo",
      "invite Ann",
      "erase 2027-01-11",
      "login {employer_code}",
    ]
    for line in lines { expect send("bo", line).starts_with("ERR ") }
    expect send("bo", "briefing 2027-01-11") == briefing_for_bo
  })
}

// Everything that Bo is sent when he signs in afresh, and tries each kind of line.
fn all_sent_to_bo(code: Str) -> List<Text> {
  lines = [
    "login {code}",
    "help",
    "briefing",
    "briefing 2027-01-11",
    "briefing 2027-01-12",
    "briefing 2027-01-13",
    "briefing 2027-01-11 swim",
    "briefing swim",
    "briefing Ann",
    "notes",
    "plan",
    "quit",
  ]
  replies = lines.map(line => send("bo", line))
  scenarios.close("bo")
  replies
}

test "nothing that an assistant is sent depends on what's kept from them" {
  with_server(() => {
    confirm_monday()
    code = invite("Bo")
    before = all_sent_to_bo(code)
    expect before[3] == briefing_for_bo

    secret = each(
      "unnote 1; note Ask about Bo's driving",
      "unnote 2; note Locker 14; share 4 Ann",
      "note Key safe: 4821; share 4 Bo; unshare 4 Bo",
      "unshare 3 Ann",
      "remove swim; add clinic fixed 10-11 travel 20m place Oak House; review; confirm 1",
      "remove swim; remove wash; review; confirm 1",
      "add clinic fixed 12-13 needs hoist; review; confirm 1",
      "change hoist place Oak House",
      "day 2027-01-12; copy 2027-01-11; note Away; review",
      "day 2027-01-12; add clinic fixed 12-13; note Away; share 1 Ann; review; confirm 1",
      "day 2027-01-13; add clinic fixed 20-21 gap 1h; review; confirm 1 anyway",
      "leaver Ann; assistant Cy skills hoist minimum 2h; available Cy mon 7-15; review; confirm 1",
      "funding 1h; assistant Ann minimum 4h; invite Ann",
    )
    enter(secret.split(';').list())
    expect all_sent_to_bo(code) == before
  })
}

test "a code that's withdrawn stops working, even on an open connection" {
  with_server(() => {
    confirm_monday()
    code = invite("Bo")
    sign_in("bo", code)
    enter([each("invite Bo", "leaver Bo")])
    expect send("bo", "briefing 2027-01-11") == "ERR Your code no longer works."
    expect send("again", "login {code}").ends_with("ERR That code isn't right.")
  })
}

test "once a code is withdrawn, no line keeps its connection open" {
  with_server(() => {
    enter(["assistant Bo"])
    sign_in("bo", invite("Bo"))
    line = each("briefing", "help", "plan", "", "\u{1b}", "x".repeat(5_000))
    expect not write_bytes("bo", "{line}\n", 1s).is_closed()
    enter([each("invite Bo", "leaver Bo")])
    expect write_bytes("bo", "{line}\n", 1s).is_closed()
  })
}

// ## Connections

// Returns whether the code was let in. If it wasn't, it has to have been told why, and closed.
fn is_admitted(connection: Str, code: Str) -> Bool {
  reply = write_bytes(connection, "login {code}\n", 1s)
  answer = reply.bytes().utf8_lossy().lines()[1]
  if answer.starts_with("OK Welcome") { return true }
  expect answer == "ERR Your code already has 4 connections, which is the most. Close one first."
  expect reply.is_closed()
  scenarios.close(connection)
  false
}

test "an assistant's code has four connections at most, and the employer's has no limit" {
  with_server(() => {
    enter(["assistant Ann"])
    code = invite("Ann")
    for i in 0..4 { expect is_admitted("ann{i}", code) }
    expect not is_admitted("fifth", code)
    for i in 0..4 {
      expect send("ann{i}", "help").ends_with("OK Those are the commands.")
    }

    expect send("ann0", "quit") == "OK Goodbye."
    expect is_admitted("fifth", code)

    for i in 0..5 { sign_in("me{i}") }
    for i in 0..5 { expect send("me{i}", "team").ends_with("OK 1 assistant.") }
  })
}

type Visit =
  | sign_in(Person, is_upper_case: Bool)
  | quit(Person)
  | hang_up(Person)
  | time_out
  | invite(Person)

type Visits = List<Visit> where it.size <= 10

test "however connections come and go, a code is let in exactly while it has fewer than four" (
  visits: Visits,
) {
  with_server(() => {
    enter(["assistant ann", "assistant bo"])
    var codes = [invite("ann"), invite("bo")], open = [List<Text>(), List<Text>()]

    // They both start with three, and end by trying for two more.
    round = Person.all.map(person => Visit.sign_in(person, false))
    for i, visit in round + round + round + visits + round + round {
      match visit {
        :sign_in(person, is_upper_case) => {
          code = codes[Int(person)]
          has_room = open[Int(person)].size < 4
          expect is_admitted("c{i}", if is_upper_case { code.upper_ascii() } else { code })
            == has_room
          if has_room { open[Int(person)].push("c{i}") }
        }
        :quit(person) => if open[Int(person)].pop() is some(name) { _ = send(name, "quit") }
        :hang_up(person) => if open[Int(person)].pop() is some(name) {
          scenarios.close(name)
          wait(1s)
        }
        :time_out => {
          scenarios.close("me")
          wait(2h + 1m, jumps: 2)
          sign_in("me")
          open = [[], []]
        }
        :invite(person) => {
          codes[Int(person)] = invite(person.name)
          open[Int(person)] = []
        }
      }
    }
  })
}

test "when six sign in with one code at once, four are let in" {
  with_server(() => {
    enter(["assistant Ann"])
    code = invite("Ann")
    replies = simulate(only: [], () => tasks.map_index(6, i => send("ann{i}", "login {code}")))
    expect replies.count(reply => reply.contains("OK Welcome")) == 4
  })
}
