// Review mode: the options for one day, which a connection keeps while the employer compares them.
import time
import ./clock { date_text }
import ./funding { Budget }
import ./nearby { Nearby }
import ./options { Inputs, Option }
import ./plan_text
import ./refusal { because }
import ./reply { Reply }
import ./state { State }
import ./telling

pub type Review { date: time.Date, inputs: Inputs, budget: Budget, options: List<Option> }
  claim every option in @options { @inputs.is_met_by(option.plan) }

// This can take a few seconds. `budget` leaves out any plan that this one would replace.
pub fn Review.new(date: time.Date, inputs: Inputs, budget: Budget) -> Review {
  Review { date, inputs, budget, options: options.options_for(inputs) }
}

pub fn Review.compare(self) -> Reply {
  claim result.lines.size == @options.size
  claim every i, option in @options { result.lines[i] == @option_line(i + 1, option) }

  Reply {
    lines: List.filled_by(@options.size, i => @option_line(i + 1, @options[i])),
    summary: "Reviewing {date_text(@date)}. Type option 1 to see it, or confirm 1 to choose it.",
  }
}

pub fn Review.show(self, state: State, number: Int, now: Moment) -> Reply {
  claim if succeeds {
    @options.get(number - 1) is some(option)
      and state.inputs(@date, now).is_met_by(option.plan)
      and result.lines == plan_text.lines(option.plan)
      and result.summary == @option_line(number, option)
  }

  option = @option(state, number, now)
  Reply { lines: plan_text.lines(option.plan), summary: @option_line(number, option) }
}

// The employer has the last word, but has to say "anyway" to accept a plan that falls short.
pub fn Review.confirm(self, edit state: State, number: Int, is_anyway: Bool, now: Moment) -> Reply {
  spec before = old state
  spec others = before.budget(@date, except: @date)
  spec around = before.shifts_around(@date, now)

  // **What was reviewed.** That plan is saved, and only if it's for the day, the team, the night
  // before and the shifts on the days around it as they are now.
  claim if succeeds {
    @options.get(number - 1) is some(option)
      and state.confirmed_plan(@date) == option.plan
      and before.inputs(@date, now).is_met_by(option.plan)
  }

  // **Only on purpose.** Without "anyway", it's all covered, and the week is within its funding.
  claim if succeeds and not is_anyway {
    state.confirmed_plan(@date) is some(plan) and plan.is_covered()
  }

  claim if succeeds and not is_anyway and state.funded is some(funded) {
    state.spec_team_pay_in_week(@date, except: none) <= funded
  }

  // **Weekly hours.** Even with "anyway", nobody gets a shift in a week that's then over theirs.
  claim if succeeds { state.is_within_limits(@date) }

  // **Other days.** Every shift that stood on the days around it still stands.
  claim if succeeds { has_all(state.shifts_around(@date, now), around) }

  // **Not refused for nothing.** Any other option that's up to date is accepted.
  claim if @options.get(number - 1) is some(option)
      and before.inputs(@date, now) == Inputs { ..@inputs, others: around }
      and option.plan.is_clear_of(@inputs.crew, around)
      and others == @budget
      and before.has_room_for(@date) {
    is_allowed = is_anyway
      or (option.plan.is_covered() and not others.is_exceeded_by(option.plan.paid_minutes()))
    succeeds == (is_allowed and has_all(state.shifts_around(@date, now), around))
  }

  option = @option(state, number, now)
  line = @option_line(number, option)
  is_sound =
    not option.plan.lacks_cover() and not @budget.is_exceeded_by(option.plan.paid_minutes())
  if not (is_sound or is_anyway) {
    fail because("{line} To accept that, type confirm {number} anyway.")
  }

  earlier = copy state
  standing = state.shifts_around(@date, now)
  state.set_plan(@date, option.plan)

  // The plan is clear of them all, but it may free a withdrawn shift that isn't.
  still_standing = state.shifts_around(@date, now)
  if standing.first_where(shift => not still_standing.has(shift)) is some(lost) {
    fail pushed_out(@date.plus_days(lost.days) else panic("a shift is on a date"))
  }

  Reply {
    lines: [line] + telling.briefing_lines(earlier, state, @date, now),
    summary: "{date_text(@date)} is confirmed.",
  }
}

pub fn pushed_out(date: time.Date) -> refusal.Refusal {
  because(
    "That would bring back a withdrawn shift in place of one on {date_text(date)}. First review and confirm the later day that has the WITHDRAWN shift."
  )
}

spec fn has_all(standing: [Nearby], shifts: [Nearby]) -> Bool {
  every shift in shifts { standing.has(shift) }
}

// A change to the shifts on other days only matters to an option that it rules out.
fn Review.is_current(self, state: State, number: Int, now: Moment) -> Bool {
  inputs = state.inputs(@date, now)
  inputs == Inputs { ..@inputs, others: inputs.others }
    and state.budget(@date, except: @date) == @budget
    and not (1 <= number <= @options.size
      and @options[number - 1].plan.clashes_with(inputs.crew, inputs.others))
}

fn Review.option(self, state: State, number: Int, now: Moment) -> Option {
  if not @is_current(state, number, now) {
    fail because("Something has changed since this review. Type review again.")
  }

  if not 1 <= number <= @options.size { fail because("There's no option {number}.") }
  @options[number - 1]
}

fn Review.option_line(self, number: Int, option: Option) -> Text {
  claim result.starts_with("Option {number}, {option.aim.label}: {plan_text.summary(option.plan)}")
  claim result.ends_with(@budget.text_after(option.plan.paid_minutes()))

  plan = option.plan
  moves = plan_text.moves(plan)
  moved = if moves.is_empty() { "" } else { " Moves {moves.join(", ")}." }
  funding = @budget.text_after(plan.paid_minutes())
  "Option {number}, {option.aim.label}: {plan_text.summary(plan)}{moved} {funding}"
}
