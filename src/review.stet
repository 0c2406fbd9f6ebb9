// Review mode: the options for one day, which a connection keeps while the employer compares them.
import time
import ./clock { date_text }
import ./funding { Budget }
import ./nearby { Nearby }
import ./options { Inputs, Option }
import ./plan_text
import ./refusal
import ./reply { Reply }
import ./review_text
import ./state { State }
import ./telling

pub type Review { date: time.Date, inputs: Inputs, budget: Budget, options: List<Option> }
  claim every option in @options { @inputs.is_met_by(option.plan) }

// This can take a few seconds. `budget` leaves out any plan that this one would replace.
pub fn Review.new(date: time.Date, inputs: Inputs, budget: Budget) -> Review {
  Review { date, inputs, budget, options: options.options_for(inputs) }
}

pub fn Review.compare(self) -> Reply {
  claim result.lines.size == @options.size
  claim every i, option in @options { result.lines[i] == @option_line(i + 1, option) }

  lines = List.filled_by(@options.size, i => @option_line(i + 1, @options[i]))
  review_text.comparison([@date], lines)
}

pub fn Review.show(self, state: State, number: Int, now: Moment) -> Reply {
  claim if succeeds {
    @options.get(number - 1) is some(option)
      and state.inputs(@date, now).is_met_by(option.plan)
      and result.lines == plan_text.lines(option.plan)
      and result.summary == @option_line(number, option)
  }

  option = @option(state, number, now)
  Reply { lines: plan_text.lines(option.plan), summary: @option_line(number, option) }
}

// The employer has the last word, but has to say "anyway" to accept a plan that falls short.
pub fn Review.confirm(self, edit state: State, number: Int, is_anyway: Bool, now: Moment) -> Reply {
  spec before = old state
  spec others = before.budget(@date, except: @date)
  spec around = before.shifts_around(@date, now)

  // **What was reviewed.** That plan is saved, and only if it's for the day, the team, the night
  // before and the shifts on the days around it as they are now.
  claim if succeeds {
    @options.get(number - 1) is some(option)
      and state.confirmed_plan(@date) == option.plan
      and before.inputs(@date, now).is_met_by(option.plan)
  }

  // **Only on purpose.** Without "anyway", it's all covered, and the week is within its funding.
  claim if succeeds and not is_anyway {
    state.confirmed_plan(@date) is some(plan) and plan.is_covered()
  }

  claim if succeeds and not is_anyway and state.funded is some(funded) {
    state.spec_team_pay_in_week(@date, except: none) <= funded
  }

  // **Weekly hours.** Even with "anyway", nobody gets a shift in a week that's then over theirs.
  claim if succeeds { state.spec_keeps_limits_on(@date) }

  // **Other days.** Every shift that stood on the days around it still stands.
  claim if succeeds { has_all(state.shifts_around(@date, now), around) }

  // **Not refused for nothing.** Any other option that's up to date is accepted.
  claim if @options.get(number - 1) is some(option)
      and before.inputs(@date, now) == Inputs { ..@inputs, others: around }
      and option.plan.is_clear_of(@inputs.crew, around)
      and others == @budget
      and before.has_room_for(@date) {
    is_allowed = is_anyway
      or (option.plan.is_covered() and not others.is_exceeded_by(option.plan.paid_minutes()))
    succeeds == (is_allowed and has_all(state.shifts_around(@date, now), around))
  }

  option = @option(state, number, now)
  line = @option_line(number, option)
  is_sound =
    not option.plan.lacks_cover() and not @budget.is_exceeded_by(option.plan.paid_minutes())
  if not (is_sound or is_anyway) { fail refusal.needs_anyway(line, "confirm {number}") }

  earlier = copy state
  standing = state.shifts_around(@date, now)
  state.set_plan(@date, option.plan)

  // The plan is clear of them all, but it may free a withdrawn shift that isn't.
  still_standing = state.shifts_around(@date, now)
  if standing.first_where(shift => not still_standing.has(shift)) is some(lost) {
    fail review_text.pushed_out(@date.plus_days(lost.days) else panic("a shift is on a date"))
  }

  Reply {
    lines: [line] + telling.briefing_lines(earlier, state, @date, now),
    summary: "{date_text(@date)} is confirmed.",
  }
}

spec fn has_all(standing: [Nearby], shifts: [Nearby]) -> Bool {
  every shift in shifts { standing.has(shift) }
}

// Returns the option with that number, unless something that it relied on has changed.
fn Review.option(self, state: State, number: Int, now: Moment) -> Option {
  inputs = state.inputs(@date, now)
  is_same = inputs == Inputs { ..@inputs, others: inputs.others }
    and state.budget(@date, except: @date) == @budget
  if not is_same { fail out_of_date() }

  // A change to the shifts on other days only matters to an option that it rules out.
  option = @options[review_text.position(number, @options.size)]
  if option.plan.clashes_with(inputs.crew, inputs.others) { fail out_of_date() }
  option
}

fn out_of_date() -> refusal.Refusal { review_text.out_of_date("review") }

fn Review.option_line(self, number: Int, option: Option) -> Text {
  claim result.starts_with("Option {number}, {option.aim.label}: {plan_text.summary(option.plan)}")
  claim result.ends_with(@budget.text_after(option.plan.paid_minutes()))

  plan = option.plan
  funding = @budget.text_after(plan.paid_minutes())
  review_text.option_line(
    number,
    option.aim,
    plan_text.summary(plan),
    plan_text.moves(plan),
    funding,
  )
}
