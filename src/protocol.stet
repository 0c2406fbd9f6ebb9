// Parses the employer's commands.
import time
import unicode
import ./activity { Helpers }
import ./clock { Length, Minute, Span }
import ./funding { Funded }
import ./refusal { because }
import ./team { Hours, Weekday }
import ./words { Name, Words }

const max_spans_per_day = 12

pub type Request =
  | help
  | team(TeamCommand)
  | invite(Name)
  | list_team(on: time.Date?)
  | choose_day(time.Date)
  | show_day
  | day(DayCommand)
  | copy_week(time.Date)
  | note(NoteCommand)
  | list_notes
  | review
  | review_week
  | show_option(Int)
  | confirm(option: Int, is_anyway: Bool)
  | give(Handover)
  | set_funding(Funded)
  | show_plan
  | show_week
  | show_briefing(Name)
  | erase(time.Date)

// The shift of `name` that begins at `start` is to go to `other`.
pub data Handover { name: Name, start: Minute, other: Name, is_anyway: Bool }

pub type TeamCommand =
  | set_terms(name: Name, terms: List<Term>)
  | set_usual_hours(name: Name, weekdays: List<Weekday>, hours: Hours)
  | set_special_hours(name: Name, date: time.Date, hours: Hours?)
  | remove(name: Name)

pub type Term =
  | skills(List<Name>)
  | minimum(Length)
  | travel(Length)
  | longest(Length)
  | weekly(Funded?)

pub type DayCommand =
  | add(name: Name, details: List<Detail>)
  | change(name: Name, details: List<Detail>)
  | remove(name: Name)
  | copy_from(time.Date)

pub type Detail =
  | fixed(Span)
  | movable(window: Span, length: Length)
  | prefer(Minute)
  | after(Name?)
  | during(Name?)
  | helpers(Helpers)
  | skill(Name?)
  | travel(there: Length, back: Length)
  | gap(Length?)
  | background(Bool)
  | place(Text?)

pub type NoteCommand =
  | add(Text)
  | share(number: Int, names: List<Text>)
  | unshare(number: Int, names: List<Text>)
  | delete(number: Int)

pub const help: List<Text> = [
  "assistant NAME [skills A,B|none] [minimum 1h] [travel 15m] [longest 12h] [weekly 30h|none]: add or change an assistant",
  "  weekly 30h|none: the most that they may be paid for from Monday to Sunday, which even anyway doesn't lift",
  "  If a new minimum or travel would change a standing shift's pay, its coming day is marked CHANGED, and keeps the old pay until you confirm it again",
  "available NAME mon-fri,sun 07:00-12:00 18:00-23:00|none: set their usual hours",
  "available NAME DATE 07:00-12:00|none|usual: set their hours on one date",
  "  Whichever command brings back a withdrawn shift or duty says whom to tell, and about which days",
  "invite NAME: make a code for them to read their briefings with, in place of any old one",
  "leaver NAME: take an assistant off the team",
  "team [DATE]: list the assistants",
  "day [DATE]: choose a day to work on, and show it",
  "add NAME fixed 07:00-07:30 [DETAILS]: add an activity that never moves",
  "add NAME movable 12:00-14:00 30m [DETAILS]: add one that may move inside a window",
  "  prefer 12:30: when you'd like a movable activity to start",
  "  after NAME|none: another activity that has to be over first",
  "  helpers 0|1|2: how many assistants it needs, which is 1 unless you say",
  "  needs SKILL|none: what each of them has to be able to do",
  "  travel 20m|20m/10m: your journeys there and back, with the helpers",
  "  gap 2h|none: the longest you may be alone, from its start until your next activity with a helper that is fixed or has a gap of its own. One that it's during never ends it",
  "  background|foreground: whether it may contain other activities, and change hands",
  "    Its gap holds for all of it, and stops at its end if one inside it has a helper, and a gap that's still running then",
  "  during NAME|none: the background activity that it takes place inside",
  "  place TEXT|none: where it is, which takes the rest of the line",
  "change NAME DETAILS: change an activity's time or details",
  "remove NAME: remove an activity",
  "copy DATE: start from another day's activities",
  "copy week DATE: fill each empty day of this week from the same weekday of that date's week",
  "note TEXT: write a private note for the day",
  "share N NAME...: put note N in those assistants' briefings",
  "unshare N NAME...: take it out of them",
  "unnote N: delete a note",
  "notes: list the day's notes, and who can read each",
  "funding 42h: set the hours that are funded each week",
  "review: work out the day's shifts, and compare the options. One that moves activities is only offered if it covers more, or as much for fewer hours",
  "review week: do so for all of this week's coming days that have activities and no plan, or have CHANGED",
  "option N: show one of them in full",
  "confirm N [anyway]: choose one, even if it's uncovered or over the funding. After review week, it confirms all of the planned days",
  "plan: show the day's confirmed plan",
  "give NAME TIME to OTHER [anyway]: hand the shift that plan shows for NAME at TIME to OTHER, at once, even if it's WITHDRAWN. It needs anyway if it adds paid hours and leaves the week over the funding",
  "week: compare its week's confirmed plans with the funding, and with each assistant's weekly hours. If any pay is out of date, it also gives the total on present terms",
  "briefing NAME: show exactly what that assistant sees for the day",
  "erase DATE: delete a day's activities, notes and plan, and once it's over, the hours set for that date. It doesn't ask first, and says whom to tell about the shifts that go",
  "quit: leave",
]

pub fn parse(verb: Str, take words: Words) -> Request {
  request: Request = match verb {
    "help" => :help
    "assistant" => :team(:set_terms(words.name("the assistant's name"), parse_terms(edit words)))
    "available" => :team(parse_available(edit words))
    "invite" => :invite(words.name("the assistant's name"))
    "leaver" => :team(:remove(words.name("the assistant's name")))
    "team" => :list_team(optional_date(edit words))
    "day" => if optional_date(edit words) is some(date) { :choose_day(date) } else { :show_day }
    "add" => :day(:add(words.name("the activity's name"), parse_details(edit words)))
    "change" => :day(:change(words.name("the activity's name"), parse_details(edit words)))
    "remove" => :day(:remove(words.name("the activity's name")))
    "copy" => {
      is_week = words.skip("week")
      source = clock.parse_date(words.need("the date to copy from"))
      if is_week { :copy_week(source) } else { :day(:copy_from(source)) }
    }
    "note" => :note(:add(words.text("the note")))
    "share" => :note(:share(words.number("the note's number"), parse_names(edit words)))
    "unshare" => :note(:unshare(words.number("the note's number"), parse_names(edit words)))
    "unnote" => :note(:delete(words.number("the note's number")))
    "notes" => :list_notes
    "review" => if words.skip("week") { :review_week } else { :review }
    "option" => :show_option(words.number("the option's number"))
    "confirm" => :confirm(words.number("the option's number"), words.skip("anyway"))
    "give" => :give(parse_handover(edit words))
    "funding" => :set_funding(parse_funded(words.need("the hours for a week, such as 42h")))
    "plan" => :show_plan
    "week" => :show_week
    "briefing" => :show_briefing(words.name("the assistant's name"))
    "erase" => :erase(clock.parse_date(words.need("the date to erase")))
    else => fail because("There's no command \"{verb}\". Type help for the list.")
  }

  words.finish()
  request
}

fn optional_date(edit words: Words) -> time.Date? { clock.parse_date(try words.next()) }

fn length_after(keyword: Str, edit words: Words) -> Length {
  clock.parse_length(words.need("a length after \"{keyword}\""))
}

fn parse_names(edit words: Words) -> List<Text> {
  first = words.need("an assistant's name")
  [first] + words.remaining()
}

fn parse_handover(edit words: Words) -> Handover {
  name = words.name("the name of the assistant who has the shift")
  start = clock.parse_time(words.need("the time that the shift starts"))
  if not words.skip("to") {
    fail because("Expected \"to\", and then who takes the shift.")
  }

  other = words.name("the name of the assistant who takes the shift")
  Handover { name, start, other, is_anyway: words.skip("anyway") }
}

fn parse_funded(text: Str) -> Funded {
  if clock.read_minutes(text.lower_ascii()) is some(minutes)
      and Funded.of(minutes) is some(funded) {
    return funded
  }

  fail because("\"{text}\" isn't a number of hours such as 42h or 37h30.")
}

// ## The team

fn parse_terms(edit words: Words) -> List<Term> {
  var terms = List<Term>()
  while words.keyword() is some(keyword) {
    terms.push(match keyword {
      "skills" => :skills(parse_skills(words.need("a list of skills, such as hoist,driving")))
      "minimum" => :minimum(length_after(keyword, edit words))
      "travel" => :travel(length_after(keyword, edit words))
      "longest" => :longest(length_after(keyword, edit words))
      "weekly" => {
        hours = words.need("the hours for a week, such as 30h, or none")
        :weekly(if is_none(hours) { none } else { parse_funded(hours) })
      }
      else =>
        fail because("Expected skills, minimum, travel, longest or weekly, and not \"{keyword}\".")
    })
  }

  terms
}

fn parse_skills(list: Str) -> List<Name> {
  key = unicode.name_key(list)
  var skills = List<Name>()
  if key == "none" { return skills }
  for skill in key.split(',') { skills.push_unique(words.parse_name(skill)) }
  skills
}

fn parse_available(edit words: Words) -> TeamCommand {
  name = words.name("the assistant's name")
  days = words.need("weekdays or a date").lower_ascii()
  given = words.remaining().map(word => word.lower_ascii())
  if not days[0].is_digit() {
    return :set_usual_hours(name, parse_weekdays(days), parse_hours(given))
  }

  date = clock.parse_date(days)
  :set_special_hours(name, date, if given == ["usual"] { none } else { parse_hours(given) })
}

// Reads a list such as "mon-wed,sat". A range may go through the weekend, as "fri-mon" does.
fn parse_weekdays(list: Str) -> List<Weekday> {
  var weekdays = List<Weekday>()
  for range in list.split(',') {
    (first_name, last_name) = range.cut('-')
    first = parse_weekday(first_name)
    last = parse_weekday(last_name else first_name)
    for step in 0..=(last - first).floor_mod(7) { weekdays.push((first + step) % 7) }
  }

  weekdays
}

fn parse_weekday(word: Str) -> Weekday {
  team.weekday_names.find(word) else fail because("\"{word}\" isn't a weekday such as mon.")
}

fn parse_hours(given: [Text]) -> Hours {
  if given.is_empty() { fail because("Expected hours such as 07:00-12:00, or none.") }
  if given.size > max_spans_per_day {
    fail because("A day's hours have at most {max_spans_per_day} ranges.")
  }

  if given == ["none"] { [] } else { clock.merge(given.map(word => clock.parse_span(word))) }
}

expect parse_weekdays("fri-mon,wed") == [4, 5, 6, 0, 2]
expect parse_skills("Hoist,driving,hoist") == ["hoist", "driving"]

// ## Activities

fn parse_details(edit words: Words) -> List<Detail> {
  var details = List<Detail>()
  while words.keyword() is some(keyword) { details.push(parse_detail(keyword, edit words)) }
  details
}

fn parse_detail(keyword: Str, edit words: Words) -> Detail {
  match keyword {
    "fixed" => :fixed(clock.parse_span(words.need("times such as 07:00-07:30")))
    "movable" => {
      window = clock.parse_span(words.need("a window such as 12:00-14:00"))
      :movable(window, clock.parse_length(words.need("a length after the window")))
    }
    "prefer" => :prefer(clock.parse_time(words.need("a time after \"prefer\"")))
    "after" => :after(optional_name(words.need("another activity's name")))
    "during" => :during(optional_name(words.need("a background activity's name")))
    "helpers" => {
      count = words.number("the number of helpers")
      :helpers(Helpers.of(count) else fail because("An activity has 0, 1 or 2 helpers."))
    }
    "needs" => {
      skill = unicode.name_key(words.need("a skill"))
      if skill.has(',') { fail because("An activity needs one skill at most.") }
      :skill(optional_name(skill))
    }
    "travel" => {
      lengths = words.need("a length after \"travel\"")
      (there, back) = lengths.cut('/')
      :travel(clock.parse_length(there), clock.parse_length(back else there))
    }
    "gap" => {
      length = words.need("a length after \"gap\"")
      :gap(if is_none(length) { none } else { clock.parse_length(length) })
    }
    "background" => :background(true)
    "foreground" => :background(false)
    "place" => {
      place = words.text("the place")
      :place(if is_none(place) { none } else { place })
    }
    else => fail because("\"{keyword}\" isn't a detail of an activity. Type help for the list.")
  }
}

fn is_none(word: Str) -> Bool { word.equals_no_case_ascii("none") }

fn optional_name(word: Str) -> Name? {
  if is_none(word) { none } else { words.parse_name(word) }
}
