import ./protocol
import ./words { Words }
import ./samples

type Which = a | b | c
type Step = add(Which, timing: u8, details: [u8; 2]) | change(Which, detail: u8) | remove(Which)

const timings: List<Text> = [
  "fixed 4-4", "fixed 4-4:01", "fixed 3:59-4", "fixed 9-17", "fixed 12-13",
  "movable 4-4 24h", "movable 4-4 1m", "movable 4-5 30m", "movable 9-17 2h", "movable 9-10 0",
]

const details: List<Text> = [
  "background", "foreground", "during a", "during B", "during none", "after a", "after c",
  "travel 24h", "travel 20m/0", "travel 0/20m", "prefer 3:59", "prefer 12", "gap 0", "helpers 0",
]

fn line_for(step: Step) -> Text {
  all = timings + details
  match step {
    :add(name, timing, [first, second]) => "add {name.name} {timings[timing % timings.size]} {details[first % details.size]} {all[second % all.size]}"
    :change(name, detail) => "change {name.name} {all[detail % all.size]}"
    :remove(name) => "remove {name.name}"
  }
}

test "no command about one activity drops another, or moves one that's fixed" (steps: List<Step>) {
  date = clock.parse_date("2027-01-11")
  var state = State()
  for step in steps {
    var words = Words(line_for(step))
    verb = words.need("a verb")
    :day(command) = protocol.parse(verb, words) else panic("each step is about the day")
    before = state.day(date)
    _ = run(edit state, date, command) catch _ { continue }

    named = words.need("a name")
    for slot in before.slots.filter(each => each.activity.name != named) {
      kept = state.day(date).slots.first_where(each => each.activity == slot.activity)
      expect kept is some(found) and (slot.activity.is_movable() or found.span == slot.span)
    }
  }
}

// ## Places

// Types a line for a day that has just "trip", with a team that can hoist and drive.
fn trip_after(line: Str) -> Activity? {
  date = clock.parse_date("2027-01-11")
  var state = State()
  for (name, skill) in [("Ann", "hoist"), ("Bo", "führen")] {
    var assistant = state.add_assistant(name)
    assistant.terms.skills = [skill]
    state.update_assistant(assistant)
  }

  if line.starts_with("change") { state.set_day(date, samples.day_of(["trip fixed 10-11"])) }
  var words = Words(line)
  verb = words.need("a verb")
  :day(command) = protocol.parse(verb, words) else panic("the line is about the day")
  _ = run(edit state, date, command) catch _ { return none }
  state.day(date).slots[0].activity
}

const help_details: List<Text> = [
  "helpers 2", "HELPERS\t0", "needs hoist", "Needs  FÜHREN", "gap 0", "gap 1h30", "travel 20m/10m",
]

const plain_places: List<Text> = [
  "Surgery",
  "12 Gap Road",
  "Special needs school",
  "travel agent 2",
  "Helpers",
  "Mind the gap",
  "Hoist needs",
  "gaps 2",
  "Flat 2, needs hoists",
]

type Choices = List<u8> where it.size <= 20

test "wherever the place is typed, the help that's asked for is either taken or refused" (
  is_new: Bool,
  place_choice: u8,
  choices: Choices,
  position: u8,
) {
  start = if is_new { "add trip fixed 10-11" } else { "change trip" }
  place = plain_places[place_choice % plain_places.size]
  given = choices.map(choice => help_details[choice % help_details.size])
  meant = trip_after("{start} {given.join(" ")} place {place}") else panic("the place is last")
  expect meant.place == place

  at = Int(position) % (given.size + 1)
  typed = trip_after("{start} {given[..at].join(" ")} place {place} {given[at..].join(" ")}")
  expect typed is none or typed == meant
}
