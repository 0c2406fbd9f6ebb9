// An assistant's console, which can only read their own briefings.
import time
import server/saved_state
import ./briefing_text
import ./clock { date_text }
import ./codes { CodeHash }
import ./refusal { because }
import ./reply { Reply }
import ./state { database, State }
import ./words { Words }

const help: List<Text> = [
  "briefing: list the coming days that you have a briefing for",
  "briefing DATE: read one",
  "quit: leave",
]

// Put any new logic in `answer`, which state/privacy.stet's proof covers.
pub fn respond(code: CodeHash, verb: Str, words: Words) -> Reply {
  claim if succeeds {
    last answer(_, _, used, _, _) returned reply and used == code and reply == result
  }

  claim never uses saved_state.Database.change

  answer(database.state(), Clock.now(), code, verb, words)
}

// The code is looked up for each command, since it may have been withdrawn since they signed in.
pub fn answer(state: State, now: Moment, code: CodeHash, verb: Str, take words: Words) -> Reply {
  reader = state.assistant_with(code) else fail because("Your code no longer works.")
  if verb == "help" {
    return Reply { lines: help, summary: "Those are the commands." }
  }

  if verb != "briefing" { fail because("You can type briefing, help or quit.") }

  if words.next() is some(word) {
    date = clock.parse_date(word)
    words.finish()
    return briefing_text.reply(reader.name, date, state.briefing(reader.id, date, now))
  }

  dates_reply(state.briefing_dates(reader.id, now))
}

fn dates_reply(dates: [time.Date]) -> Reply {
  Reply {
    lines: dates.map(date => date_text(date)),
    summary: "{dates.size.with_noun("briefing", "briefings")}. To read one, add its date.",
  }
}
