// Parses the employer's commands.
import time
import unicode
import ./clock { Length }
import ./refusal { because }
import ./team { Hours, Weekday }
import ./words { Name, Words }

pub type Request = help | team(TeamCommand) | list_team(on: time.Date?)

pub type TeamCommand =
  | set_terms(name: Name, terms: List<Term>)
  | set_usual_hours(name: Name, weekdays: List<Weekday>, hours: Hours)
  | set_special_hours(name: Name, date: time.Date, hours: Hours?)
  | remove(name: Name)

pub type Term = skills(List<Name>) | minimum(Length) | travel(Length) | longest(Length)

pub const help: List<Text> = [
  "assistant NAME [skills A,B|none] [minimum 1h] [travel 15m] [longest 12h]: add or change an assistant",
  "available NAME mon-fri,sun 07:00-12:00 18:00-23:00|none: set their usual hours",
  "available NAME DATE 07:00-12:00|none|usual: set their hours on one date",
  "leaver NAME: take an assistant off the team",
  "team [DATE]: list the assistants",
  "quit: leave",
]

pub fn parse(verb: Str, take words: Words) -> Request {
  request: Request = match verb {
    "help" => :help
    "assistant" => :team(:set_terms(words.name("the assistant's name"), parse_terms(edit words)))
    "available" => :team(parse_available(edit words))
    "leaver" => :team(:remove(words.name("the assistant's name")))
    "team" => :list_team(optional_date(edit words))
    else => fail because("There's no command \"{verb}\". Type help for the list.")
  }

  words.finish()
  request
}

fn optional_date(edit words: Words) -> time.Date? { clock.parse_date(try words.next()) }

fn length_after(keyword: Str, edit words: Words) -> Length {
  clock.parse_length(words.need("a length after \"{keyword}\""))
}

// ## The team

fn parse_terms(edit words: Words) -> List<Term> {
  var terms = List<Term>()
  while words.keyword() is some(keyword) {
    terms.push(match keyword {
      "skills" => :skills(parse_skills(words.need("a list of skills, such as hoist,driving")))
      "minimum" => :minimum(length_after(keyword, edit words))
      "travel" => :travel(length_after(keyword, edit words))
      "longest" => :longest(length_after(keyword, edit words))
      else => fail because("Expected skills, minimum, travel or longest, and not \"{keyword}\".")
    })
  }

  terms
}

fn parse_skills(list: Str) -> List<Name> {
  key = unicode.name_key(list)
  var skills = List<Name>()
  if key == "none" { return skills }
  for skill in key.split(',') { skills.push_unique(words.parse_name(skill)) }
  skills
}

fn parse_available(edit words: Words) -> TeamCommand {
  name = words.name("the assistant's name")
  days = words.need("weekdays or a date").lower_ascii()
  given = words.remaining().map(word => word.lower_ascii())
  if not days[0].is_digit() {
    return :set_usual_hours(name, parse_weekdays(days), parse_hours(given))
  }

  date = clock.parse_date(days)
  :set_special_hours(name, date, if given == ["usual"] { none } else { parse_hours(given) })
}

// Reads a list such as "mon-wed,sat". A range may go through the weekend, as "fri-mon" does.
fn parse_weekdays(list: Str) -> List<Weekday> {
  var weekdays = List<Weekday>()
  for range in list.split(',') {
    (first_name, last_name) = range.cut('-')
    first = parse_weekday(first_name)
    last = parse_weekday(last_name else first_name)
    for step in 0..=(last - first).floor_mod(7) { weekdays.push((first + step) % 7) }
  }

  weekdays
}

fn parse_weekday(word: Str) -> Weekday {
  team.weekday_names.find(word) else fail because("\"{word}\" isn't a weekday such as mon.")
}

fn parse_hours(given: [Text]) -> Hours {
  if given.is_empty() { fail because("Expected hours such as 07:00-12:00, or none.") }
  if given == ["none"] { [] } else { clock.merge(given.map(word => clock.parse_span(word))) }
}

expect parse_weekdays("fri-mon,wed") == [4, 5, 6, 0, 2]
expect parse_skills("Hoist,driving,hoist") == ["hoist", "driving"]
