// A plan in words, for the employer. Each line stands by itself, so that it suits a screen reader.
import ./clock { length_text, Span }
import ./plan { Plan }
import ./shift { Shift }

// Returns a line for each activity, each gap that's too long, and each shift.
pub fn lines(plan: Plan) -> List<Text> {
  claim every index in 0..plan.day.slots.size { result.has(activity_line(plan, index)) }
  claim every gap in plan.long_gaps() { result.has(gap_line(gap)) }

  plan.day.in_order().map(index => activity_line(plan, index))
    + plan.long_gaps().map(gap => gap_line(gap))
    + plan.shifts.map(shift => shift_line(shift))
}

// Returns just the lines that say what's uncovered.
pub fn uncovered_lines(plan: Plan) -> List<Text> {
  claim every index in 0..plan.day.slots.size {
    plan.has_help(index) or result.has(activity_line(plan, index))
  }

  claim every gap in plan.long_gaps() { result.has(gap_line(gap)) }

  lines(plan).filter(line => line.starts_with("UNCOVERED "))
}

fn activity_line(plan: Plan, index: Size) -> Text {
  require index < plan.day.slots.size

  // **Clearly shown.** An activity that lacks a helper says so before anything else.
  claim if not plan.uncovered(index).is_empty() { result.starts_with("UNCOVERED ") }

  missing = plan.uncovered(index)
  if missing.is_empty() { return "{heading(plan, index)}: {helpers_text(plan, index)}" }
  "UNCOVERED {heading(plan, index)}: {missing_text(plan, index, missing)}"
}

fn heading(plan: Plan, index: Size) -> Text {
  slot = plan.day.slots[index]
  moved = if slot.span == slot.activity.wish {
    ""
  } else {
    " (moved from {clock.time_text(slot.activity.wish.from)})"
  }

  "{slot.span.text()} {slot.activity.name}{moved}"
}

fn helpers_text(plan: Plan, index: Size) -> Text {
  slot = plan.day.slots[index]
  if slot.activity.helpers == 0 { return "no help needed" }
  var helpers = List<Text>()
  for shift in plan.shifts {
    for span in shift.duty_times(index) {
      helpers.push(if span == slot.span { "{shift.name}" } else { "{shift.name} {span.text()}" })
    }
  }

  if helpers.is_empty() { "nobody" } else { helpers.join(" and ") }
}

fn missing_text(plan: Plan, index: Size, missing: [Span]) -> Text {
  activity = plan.day.slots[index].activity
  who = if activity.helpers == 2 { "two helpers" } else { "a helper" }
  skill = if activity.skill is some(name) { " with the skill {name}" } else { "" }
  times = missing.map(span => span.text()).join(" and ")
  "needs {who}{skill} for {times}, and has {helpers_text(plan, index)}"
}

fn gap_line(gap: Span) -> Text {
  claim result.starts_with("UNCOVERED {gap.text()}")

  "UNCOVERED {gap.text()}: you'd be alone for longer than you accept"
}

pub fn shift_line(shift: Shift) -> Text {
  var reasons = List<Text>()
  if shift.span.size() < shift.minimum { reasons.push("{length_text(shift.minimum)} minimum") }
  if shift.travel > 0 { reasons.push("{length_text(2 * shift.travel)} travel") }
  note = if reasons.is_empty() { "" } else { " ({reasons.join(", ")})" }
  "Shift {shift.span.text()} {shift.name}: paid {length_text(shift.paid_minutes())}{note}"
}

// Names each thing that's uncovered.
fn uncovered_names(plan: Plan) -> List<Text> {
  claim result.is_empty() == plan.is_covered()
  claim every index, slot in plan.day.slots {
    plan.has_help(index) or result.has(slot.activity.name)
  }

  plan.day.in_order()
      .filter(index => not plan.uncovered(index).is_empty())
      .map(index => "{plan.day.slots[index].activity.name}")
    + plan.long_gaps().map(gap => "alone {gap.text()}")
}

// `changed` is the same shifts, set against any changes that haven't been confirmed.
pub fn summary(plan: Plan, changed: Plan? = none) -> Text {
  // **All covered.** It says so exactly when it's true, and otherwise says UNCOVERED in its place.
  claim if plan.is_covered() and (changed else plan).is_covered() {
    result.starts_with("{cost_text(plan)} All covered.")
  } else {
    result.starts_with("{cost_text(plan)} UNCOVERED: ")
  }

  var missing = uncovered_names(plan)
  if changed is some(wanted) {
    missing.append(uncovered_names(wanted).filter(name => not missing.has(name)))
  }

  "{cost_text(plan)} {cover_text(missing)}{tomorrow_text([plan, changed else plan])}"
}

pub fn cover_text(missing: [Text]) -> Text {
  if missing.is_empty() { "All covered." } else { "UNCOVERED: {missing.join(", ")}." }
}

// Names each activity that isn't at its preferred time.
pub fn moves(plan: Plan) -> List<Text> {
  plan.day.slots
    .filter(slot => slot.span != slot.activity.wish)
    .map(slot => "{slot.activity.name} to {clock.time_text(slot.span.from)}")
}

fn cost_text(plan: Plan) -> Text {
  claim result.ends_with(", {length_text(plan.paid_minutes())} paid.")

  paid_shifts_text(plan.shifts.size, plan.paid_minutes())
}

pub fn paid_shifts_text(shifts: Int, paid_minutes: Int) -> Text {
  "{shifts.with_noun("shift", "shifts")}, {length_text(paid_minutes)} paid."
}

fn tomorrow_text(plans: [Plan]) -> Text {
  due = plans.filter_map(plan => plan.overnight_after()?.due).min() else return ""
  " The next day's plan has to bring someone by {clock.time_text(due)}."
}
