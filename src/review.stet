// Review mode: the options for one day, which a connection keeps while the employer compares them.
import time
import ./clock
import ./options { Inputs, Option }
import ./plan_text
import ./refusal { because }
import ./reply { Reply }
import ./state { State }

pub type Review { date: time.Date, inputs: Inputs, options: List<Option> }

// This can take a few seconds.
pub fn Review.new(date: time.Date, inputs: Inputs) -> Review {
  Review { date, inputs, options: options.options_for(inputs) }
}

pub fn Review.compare(self) -> Reply {
  Reply {
    lines: List.filled_by(@options.size, i => option_line(i + 1, @options[i])),
    summary: "Reviewing {clock.date_text(@date)}. Type option 1 to see one.",
  }
}

pub fn Review.show(self, state: State, number: Int) -> Reply {
  option = @option(state, number)
  Reply { lines: plan_text.lines(option.plan), summary: option_line(number, option) }
}

fn Review.option(self, state: State, number: Int) -> Option {
  if state.inputs(@date) != @inputs {
    fail because("Something has changed since this review. Type review again.")
  }

  if not 1 <= number <= @options.size { fail because("There's no option {number}.") }
  @options[number - 1]
}

fn option_line(number: Int, option: Option) -> Text {
  moves = option.plan.day.slots
    .filter(slot => slot.span != slot.activity.wish)
    .map(slot => "{slot.activity.name} to {clock.time_text(slot.span.from)}")
  moved = if moves.is_empty() { "" } else { " Moves {moves.join(", ")}." }
  "Option {number}, {option.aim.label}: {plan_text.summary(option.plan)}{moved}"
}
