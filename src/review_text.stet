// The wording that a day's review and a week's have in common.
import time
import ./clock { date_text, dates_text }
import ./options { Aim }
import ./refusal { because, Refusal }
import ./reply { Reply }

pub fn comparison(dates: [time.Date], take option_lines: List<Text>) -> Reply {
  Reply {
    lines: option_lines,
    summary: "Reviewing {dates_text(dates)}. Type option 1 to see it, or confirm 1 to choose it.",
  }
}

// `summary` has the option's cost and cover.
pub fn option_line(number: Int, aim: Aim, summary: Str, moves: [Text], funding: Str) -> Text {
  moved = if moves.is_empty() { "" } else { " Moves {moves.join(", ")}." }
  "Option {number}, {aim.label}: {summary}{moved} {funding}"
}

// Returns where the option with that number is among `count` of them.
pub fn position(number: Int, count: Size) -> Size {
  if not 1 <= number <= count { fail because("There's no option {number}.") }
  number - 1
}

// `command` is the one that made the review.
pub fn out_of_date(command: Str) -> Refusal {
  because("Something has changed since this review. Type {command} again.")
}

pub fn pushed_out(date: time.Date) -> Refusal {
  because(
    "That would bring back a withdrawn shift in place of one on {date_text(date)}. First review and confirm the later day that has the WITHDRAWN shift."
  )
}
