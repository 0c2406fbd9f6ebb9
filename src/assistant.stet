// An assistant's console, which can only read their own briefings.
import ./briefing_text
import ./clock { date_text }
import ./codes { CodeHash }
import ./refusal { because }
import ./reply { Reply }
import ./state { database }
import ./words { Words }

const help: List<Text> = [
  "briefing: list the coming days that you have a briefing for",
  "briefing DATE: read one",
  "quit: leave",
]

// The code is looked up for each command, since it may have been withdrawn since they signed in.
pub fn respond(code: CodeHash, verb: Str, take words: Words) -> Reply {
  state = database.state()
  now = Clock.now()
  reader = state.assistant_with(code) else fail because("Your code no longer works.")
  if verb == "help" {
    return Reply { lines: help, summary: "Those are the commands." }
  }

  if verb != "briefing" { fail because("You can type briefing, help or quit.") }

  if words.next() is some(word) {
    date = clock.parse_date(word)
    words.finish()
    return briefing_text.reply(reader.name, date, state.briefing(reader.id, date, now))
  }

  lines = state.confirmed_dates(from: clock.first_open_date(now))
    .filter(date => not state.briefing(reader.id, date, now).is_empty())
    .map(date => date_text(date))
  Reply {
    lines,
    summary: "{lines.size.with_noun("briefing", "briefings")}. To read one, add its date.",
  }
}
