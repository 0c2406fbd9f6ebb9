// Short ways for tests to describe a day, in the words that the employer would type.
import ./activity { Activity }
import ./day { Day }
import ./day_commands
import ./protocol
import ./words { Words }

// Reads what would follow "add".
pub fn activity_of(line: Str) -> Activity {
  :day(:add(name, details)) = protocol.parse("add", Words(line)) else panic("add gives an :add")
  day_commands.new_activity(name, details)
}

pub fn day_of(lines: [Str]) -> Day { day.arrange(lines.map(line => activity_of(line))) }
