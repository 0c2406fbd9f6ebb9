import ./samples { day_of }

// Whether the rules let a plan with these activities be confirmed for a day of "wash" and "tea".
fn may_confirm(lines: [Str]) -> Bool {
  date = clock.parse_date("2027-01-11")
  var before = State {}
  before.set_day(date, day_of(["wash fixed 7-8", "tea fixed 16-17"]))

  var after = copy before, tx = saved_state.fake_tx("", Moment.epoch())
  after.set_plan(date, Plan(day_of(lines), [], []))
  saved_state.run_rules(before, after, edit tx)
  tx.broken_rule is none
}

test "a plan that drops or moves a fixed activity can't be saved" {
  expect may_confirm(["wash fixed 7-8", "tea fixed 16-17"])
  expect not may_confirm(["wash fixed 7-8"])
  expect not may_confirm(["wash fixed 7-8", "tea fixed 8-9"])
}
