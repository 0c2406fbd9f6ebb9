// A briefing in words.
import time
import ./briefing { Briefing, Task }
import ./clock { date_text, length_text }
import ./reply { Reply }

pub fn reply(name: Str, date: time.Date, briefing: Briefing) -> Reply {
  // This is the same whether or not the day has been planned, which is the employer's business.
  if briefing.is_empty() {
    return Reply { summary: "Nothing is confirmed for {name} on {date_text(date)}." }
  }

  var lines = List<Text>()
  for shift in briefing.shifts {
    lines.push("Shift {shift.span.text()}, paid {length_text(shift.paid_minutes)}")
    for task in shift.tasks { lines.push("  {task_line(task)}") }
    if shift.tasks.is_empty() { lines.push("  No set tasks: check in, and be on hand") }
  }

  for note in briefing.notes { lines.push("Note: {note}") }
  Reply { lines, summary: "Briefing for {name}, {date_text(date)}." }
}

fn task_line(task: Task) -> Text {
  var parts: List<Text> = ["{task.span.text()} {task.name}"]
  if task.partner is :booked { parts.push("with a second assistant") }
  if task.skill is some(skill) { parts.push("needs {skill}") }
  if not task.journeys.is_empty() {
    parts.push("travel together {task.journeys.map(span => span.text()).join(" and ")}")
  }

  if task.place is some(place) { parts.push("at {place}") }
  line = parts.join(", ")
  if task.partner is not :missing { return line }
  "UNCOVERED {line}: this needs two, and no second assistant is booked"
}
