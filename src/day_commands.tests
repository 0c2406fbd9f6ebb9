import ./protocol
import ./words { Words }

type Which = a | b | c
type Step = add(Which, timing: u8, details: [u8; 2]) | change(Which, detail: u8) | remove(Which)

const timings: List<Text> = [
  "fixed 4-4", "fixed 4-4:01", "fixed 3:59-4", "fixed 9-17", "fixed 12-13",
  "movable 4-4 24h", "movable 4-4 1m", "movable 4-5 30m", "movable 9-17 2h", "movable 9-10 0",
]

const details: List<Text> = [
  "background", "foreground", "during a", "during B", "during none", "after a", "after c",
  "travel 24h", "travel 20m/0", "travel 0/20m", "prefer 3:59", "prefer 12", "gap 0", "helpers 0",
]

fn line_for(step: Step) -> Text {
  all = timings + details
  match step {
    :add(name, timing, [first, second]) => "add {name.name} {timings[timing % timings.size]} {details[first % details.size]} {all[second % all.size]}"
    :change(name, detail) => "change {name.name} {all[detail % all.size]}"
    :remove(name) => "remove {name.name}"
  }
}

test "no command about one activity drops another, or moves one that's fixed" (steps: List<Step>) {
  date = clock.parse_date("2027-01-11")
  var state = State()
  for step in steps {
    var words = Words(line_for(step))
    verb = words.need("a verb")
    :day(command) = protocol.parse(verb, words) else panic("each step is about the day")
    before = state.day(date)
    _ = run(edit state, date, command) catch _ { continue }

    named = words.need("a name")
    for slot in before.slots.filter(each => each.activity.name != named) {
      kept = state.day(date).slots.first_where(each => each.activity == slot.activity)
      expect kept is some(found) and (slot.activity.is_movable() or found.span == slot.span)
    }
  }
}
