// What every scene uses to type at the server, and to read its replies. The employer is on the
// connection "me", and a scene that needs them twice also signs in on "other".
import server/scenarios { power_loss, start, write_bytes }
import ../clock

pub const employer_code = "a-long-and-random-test-code"

// ## The server

pub fn set_today(date: Str) {
  scenarios.move_clock(clock.parse_date(date).start_of_day() + 12h - Clock.now())
}

// Cuts the power, starts the server again, and signs in. No day is chosen afterward.
pub fn restart() {
  power_loss()
  scenarios.close("me")
  start(["--listen", "127.0.0.1:8090"])
  sign_in("me")
}

// ## Typing

// Sends a line on the named connection, which stays open, and returns the reply.
pub fn send(connection: Str, line: Str) -> Text {
  write_bytes(connection, "{line}\n", 10s).bytes().utf8_lossy().trim_end()
}

pub fn say(line: Str) -> Text { send("me", line) }

pub fn sign_in(connection: Str, code: Str = employer_code) {
  expect send(connection, "login {code}").contains("\nOK Welcome")
}

// Returns the new code.
pub fn invite(name: Str) -> Text {
  say("invite {name}").cut_last(' ').1 else panic("a reply has spaces")
}

// Types each line as the employer, and expects it to be accepted.
pub fn enter(lines: [Str]) {
  for line in lines { expect not say(line).starts_with("ERR") }
}

// The same on the connection "other", for lines with semicolons between them.
pub fn enter_elsewhere(lines: Str) {
  for line in lines.split(';') { expect not send("other", line).starts_with("ERR") }
}

// ## Reading replies

pub const changed_mark = " CHANGED since: review and confirm it again."

// Reviews the chosen day, and returns the line for each option.
pub fn review_lines() -> List<Text> {
  say("review").lines().filter(line => line.starts_with("  Option ")).map(line => "{line}")
}

// Returns the times of each shift in that option of a day's review.
pub fn option_shifts(number: Int) -> List<clock.Span> {
  say("option {number}")
    .lines()
    .filter(line => line.starts_with("  Shift "))
    .map(line => clock.parse_span(line.words().list()[1]))
}

// Reviews the chosen day's week, and returns option 1's line.
pub fn review_week() -> Text { "{say("review week").lines()[0]}" }

// The lines that `week` has after its days, and its last line.
pub fn hours_lines() -> List<Text> { say("week").lines()[7..].map(line => "{line.trim()}") }

// Returns the reply to `plan` for each of these days of March 2031.
pub fn plans_on(days: [Int]) -> List<Text> {
  days.map(day => {
    enter(["day 2031-03-{day}"])
    say("plan")
  })
}
