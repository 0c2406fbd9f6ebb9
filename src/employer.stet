// The employer's console. A change is answered once it's on disk.
import cores
import time
import server/rules
import ./clock { date_text, length_text }
import ./codes
import ./confirmed_text
import ./day_commands
import ./giving
import ./note_commands
import ./protocol { Request }
import ./refusal { because, Refusal }
import ./reply { Reply }
import ./review { Review }
import ./state { database, State }
import ./team_commands
import ./telling
import ./warnings
import ./week_review { WeekReview }

// What one connection is working on.
pub type Session { chosen_date: time.Date? = none, review: Reviewing? = none }

type Reviewing = day(Review) | week(WeekReview)

pub fn Session.new() -> Session { Session {} }

pub fn Session.respond(edit self, request: Request) -> Reply {
  claim before Review.confirm(_, _, number, is_anyway, _) { request == :confirm(number, is_anyway) }
  claim before WeekReview.confirm(_, _, number, is_anyway, _) {
    request == :confirm(number, is_anyway)
  }

  claim before giving.give(_, _, handover, _) { request == :give(handover) }

  now = Clock.now()
  match request {
    :help => Reply { lines: protocol.help, summary: "Those are the commands." }
    :team(command) => change_then_warn(now, state => team_commands.run(edit state, command, now))
    :invite(name) => {
      code = codes.new_code()
      change(now, state => team_commands.invite(edit state, name, code))
    }
    :list_team(on) => team_commands.list(database.state(), on)
    :choose_day(date) => {
      @chosen_date = date
      @review = none
      day_commands.show(database.state(), date)
    }
    :show_day => day_commands.show(database.state(), @date())
    :day(command) => {
      date = @date()
      edit_days(now, state => ([date], day_commands.run(edit state, date, command)))
    }
    :copy_week(source) => {
      date = @date()
      edit_days(now, state => day_commands.copy_week(edit state, date, source))
    }
    :note(command) => {
      date = @date()
      change(now, state => note_commands.run(edit state, date, command))
    }
    :list_notes => note_commands.list(database.state(), @date())
    :review => {
      review = start_review(@date(), now)
      @review = :day(review)
      review.compare()
    }
    :review_week => {
      review = WeekReview(database.state(), @date(), now)
      @review = :week(review)
      review.compare()
    }
    :show_option(number) => match @current_review() {
      :day(review) => review.show(database.state(), number, now)
      :week(review) => review.show(database.state(), number, now)
    }
    :confirm(number, is_anyway) => {
      reviewing = @current_review()
      change_then_warn(now, state => match reviewing {
        :day(review) => review.confirm(edit state, number, is_anyway, now)
        :week(review) => review.confirm(edit state, number, is_anyway, now)
      })
    }
    :give(handover) => {
      date = @date()
      change(now, state => giving.give(edit state, date, handover, now))
    }
    :set_funding(minutes) => change(now, state => {
      state.funded = minutes
      Reply { summary: "{length_text(minutes)} are funded each week." }
    })
    :show_plan => confirmed_text.show_plan(database.state(), @date(), now)
    :show_week => confirmed_text.show_week(database.state(), @date(), now)
    :show_briefing(name) => confirmed_text.show_briefing(database.state(), @date(), name, now)
    :erase(date) => erase(date, now)
  }
}

// The search runs on another thread, so that other connections aren't held up.
fn start_review(date: time.Date, now: Moment) -> Review {
  state = database.state()
  (inputs, budget) = (state.inputs(date, now), state.budget(date, except: date))
  cores.compute(() => Review(date, inputs, budget)) else fail refusal.busy()
}

fn Session.current_review(self) -> Reviewing { @review else fail because("Type review first.") }

fn Session.date(self) -> time.Date {
  @chosen_date else fail because("Choose a day first, as in day 2027-01-11.")
}

// ## Making a change
//
// A reply's lines are worked out inside its change, where the state before it is at hand and nobody
// else's change can come between. The one exception is in `change_then_warn`.

// Every change goes through here, so whichever one brings back withdrawn work says whom to tell.
fn change(now: Moment, apply: pure fn(edit State) -> Reply fails Refusal uses nothing) -> Reply {
  database.change(rules.no_caller(), (state, _) => {
    before = copy state
    reply = apply(edit state)
    reply.with_lines(telling.regained_lines(before, state, now))
  })
}

// For a change to the team or the plans, which can reach any coming day. Looking through up to
// 4,000 of them needs only the new state, so it waits until after the save. The store may run a
// change more than once, and later changes queue behind it.
fn change_then_warn(
  now: Moment,
  apply: pure fn(edit State) -> Reply fails Refusal uses nothing,
) -> Reply {
  reply = change(now, apply)
  reply.with_lines(warnings.for_coming_days(database.state(), now))
}

// For a change to the activities of the days that `apply` returns. Even one that was empty may have
// a confirmed plan.
fn edit_days(
  now: Moment,
  apply: pure fn(edit State) -> (List<time.Date>, Reply) fails Refusal uses nothing,
) -> Reply {
  change(now, state => {
    (edited, reply) = apply(edit state)
    reply.with_lines(warnings.for_edited_days(state, edited, now))
  })
}

fn erase(date: time.Date, now: Moment) -> Reply {
  change(now, state => {
    before = copy state
    state.erase_day(date, now)
    Reply { summary: "{date_text(date)} is erased." }
      .with_lines(warnings.for_erased_day(before, state, date, now))
      .with_lines(telling.lost_lines(before, state, now))
  })
}
