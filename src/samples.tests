// Short ways for tests to describe a day or a team, in the words that the employer would type.
import ./activity { Activity }
import ./clock
import ./day { Day }
import ./day_commands
import ./protocol
import ./shift { Worker }
import ./state { State }
import ./team { AssistantId, Terms }
import ./team_commands
import ./words { Words }

// Reads what would follow "add".
pub fn activity_of(line: Str) -> Activity {
  :day(:add(name, details)) = protocol.parse("add", Words(line)) else panic("add gives an :add")
  day_commands.new_activity(name, details)
}

pub fn day_of(lines: [Str]) -> Day { day.arrange(lines.map(line => activity_of(line))) }

// Reads what would follow "assistant", and a list of hours.
pub fn worker_of(id: Int, line: Str, hours: Str) -> Worker {
  :team(:set_terms(name, given)) =
    protocol.parse("assistant", Words(line)) else panic("assistant gives a :set_terms")
  var terms = Terms {}
  for term in given { team_commands.apply(edit terms, term) }
  Worker {
    id: AssistantId(id),
    name,
    terms,
    hours: hours.words().map(span => clock.parse_span(span)),
  }
}

// Runs a whole line that's about the team, such as "available Ann mon 7-12".
pub fn change_team(edit state: State, line: Str, now: Moment) {
  var words = Words(line)
  verb = words.need("a verb")
  :team(command) = protocol.parse(verb, words) else panic("each line is about the team")
  _ = team_commands.run(edit state, command, now)
}
