// A confirmed day as it is now, and the reasons that it may need to be confirmed again.
import time
import ./plan { Plan }

// state/standing.stet explains the three plans.
pub data ConfirmedDay {
  date: time.Date,
  confirmed: Plan,
  standing: Plan,
  wanted: Plan,
  pay_changes: List<Int>,  // One for each standing shift whose pay is out of date.
}

// Whether the day is marked CHANGED.
pub fn ConfirmedDay.is_changed(self) -> Bool { @is_edited() or @is_out_of_date() }

fn ConfirmedDay.is_edited(self) -> Bool { @standing.day.activities() != @wanted.day.activities() }

// Whether a change to the team or to an earlier day's plan has left this one behind.
pub fn ConfirmedDay.is_out_of_date(self) -> Bool {
  @has_withdrawn_work() or @has_new_gap() or @has_old_pay()
}

fn ConfirmedDay.has_withdrawn_work(self) -> Bool { @standing.shifts != @confirmed.shifts }

fn ConfirmedDay.has_new_gap(self) -> Bool { @standing.has_gap_beyond(@confirmed) }

pub fn ConfirmedDay.has_old_pay(self) -> Bool { not @pay_changes.is_empty() }
