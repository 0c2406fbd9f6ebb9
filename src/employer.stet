// The employer's console. A change is answered once it's on disk.
import cores
import time
import server/rules
import ./clock { date_text, length_text }
import ./codes
import ./confirmed
import ./day_commands
import ./giving
import ./note_commands
import ./protocol { Request }
import ./refusal { because, Refusal }
import ./reply { Reply }
import ./review { Review }
import ./state { database, State }
import ./team_commands
import ./telling
import ./week_review { WeekReview }

// What one connection is working on.
pub type Session { chosen_date: time.Date? = none, review: Reviewing? = none }

type Reviewing = day(Review) | week(WeekReview)

pub fn Session.new() -> Session { Session {} }

pub fn Session.respond(edit self, request: Request) -> Reply {
  claim before Review.confirm(_, _, number, is_anyway, _) { request == :confirm(number, is_anyway) }
  claim before WeekReview.confirm(_, _, number, is_anyway, _) {
    request == :confirm(number, is_anyway)
  }

  claim before giving.give(_, _, handover, _) { request == :give(handover) }

  now = Clock.now()
  match request {
    :help => Reply { lines: protocol.help, summary: "Those are the commands." }
    :team(command) =>
      with_warnings(change(now, state => team_commands.run(edit state, command, now)), now)
    :invite(name) => {
      code = codes.new_code()
      change(now, state => team_commands.invite(edit state, name, code))
    }
    :list_team(on) => team_commands.list(database.state(), on)
    :choose_day(date) => {
      @chosen_date = date
      @review = none
      day_commands.show(database.state(), date)
    }
    :show_day => day_commands.show(database.state(), @date())
    :day(command) => {
      date = @date()
      reply = change(now, state => day_commands.run(edit state, date, command))
      Reply { ..reply, lines: reply.lines + confirmed.edit_warnings(database.state(), date, now) }
    }
    :copy_week(source) => copy_week(@date(), source, now)
    :note(command) => {
      date = @date()
      change(now, state => note_commands.run(edit state, date, command))
    }
    :list_notes => note_commands.list(database.state(), @date())
    :review => {
      review = start_review(@date(), now)
      @review = :day(review)
      review.compare()
    }
    :review_week => {
      review = WeekReview(database.state(), @date(), now)
      @review = :week(review)
      review.compare()
    }
    :show_option(number) => match @current_review() {
      :day(review) => review.show(database.state(), number, now)
      :week(review) => review.show(database.state(), number, now)
    }
    :confirm(number, is_anyway) => {
      reviewing = @current_review()
      reply = change(now, state => match reviewing {
        :day(review) => review.confirm(edit state, number, is_anyway, now)
        :week(review) => review.confirm(edit state, number, is_anyway, now)
      })

      with_warnings(reply, now)
    }
    :give(handover) => {
      date = @date()
      change(now, state => giving.give(edit state, date, handover, now))
    }
    :set_funding(minutes) => change(now, state => {
      state.funded = minutes
      Reply { summary: "{length_text(minutes)} are funded each week." }
    })
    :show_plan => confirmed.show_plan(database.state(), @date(), now)
    :show_week => confirmed.show_week(database.state(), @date(), now)
    :show_briefing(name) => confirmed.show_briefing(database.state(), @date(), name, now)
    :erase(date) => erase(date, now)
  }
}

// An empty day may have a confirmed plan, which doesn't cover what it's filled with.
fn copy_week(date: time.Date, source: time.Date, now: Moment) -> Reply {
  change(now, state => {
    (filled, reply) = day_commands.copy_week(edit state, date, source)
    var warnings = filled.flat_map(each => confirmed.edit_warnings(state, each, now))
    warnings.dedup()
    Reply { ..reply, lines: reply.lines + warnings }
  })
}

// The day's shifts may have been keeping a later one withdrawn, which can push out another.
fn erase(date: time.Date, now: Moment) -> Reply {
  change(now, state => {
    before = copy state
    state.erase_day(date, now)
    is_upset = state.shifts_around(date, now) != before.shifts_around(date, now)
    warnings = if is_upset { confirmed.warnings(state, now) } else { [] }
    lines = warnings + telling.lost_lines(before, state, now)
    Reply { lines, summary: "{date_text(date)} is erased." }
  })
}

// For the reply to a change that may have upset a confirmed plan.
fn with_warnings(reply: Reply, now: Moment) -> Reply {
  Reply { ..reply, lines: reply.lines + confirmed.warnings(database.state(), now) }
}

// The search runs on another thread, so that other connections aren't held up.
fn start_review(date: time.Date, now: Moment) -> Review {
  state = database.state()
  (inputs, budget) = (state.inputs(date, now), state.budget(date, except: date))
  cores.compute(() => Review(date, inputs, budget)) else fail refusal.busy()
}

fn Session.current_review(self) -> Reviewing { @review else fail because("Type review first.") }

fn Session.date(self) -> time.Date {
  @chosen_date else fail because("Choose a day first, as in day 2027-01-11.")
}

// Every change goes through here, so whichever one brings back withdrawn work says whom to tell.
fn change(now: Moment, apply: pure fn(edit State) -> Reply fails Refusal uses nothing) -> Reply {
  database.change(rules.no_caller(), (state, _) => {
    before = copy state
    reply = apply(edit state)
    Reply { ..reply, lines: reply.lines + telling.regained_lines(before, state, now) }
  })
}
