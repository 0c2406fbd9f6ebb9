// The teams and days that scenes in several files start from.
import ./console { enter, say }

// For the scenes whose steps are generated.
pub type Person = ann | bo

// ## Any day

// Adds the activity to that day, and confirms its option 1.
pub fn confirm_day(date: Str, activity: Str) {
  enter(["day {date}", "add {activity}", "review", "confirm 1"])
}

// Adds the activity to each of these days of March 2031, whose 3rd is a Monday.
pub fn add_to_days(days: [Int], activity: Str) {
  for day in days { enter(["day 2031-03-{day.zero_pad(2)}", "add {activity}"]) }
}

// ## Teams

// Ann has these hours every day, and Monday 2031-03-03 is chosen.
pub fn start_with_ann(hours: Str) {
  enter(["day 2031-03-03", "assistant Ann", "available Ann mon-sun {hours}"])
}

// Ann is the cheaper and the only driver, but has just 3h a week.
pub fn enter_ann_and_bo() {
  enter(["funding 20h", "assistant Ann skills driving weekly 3h", "assistant Bo travel 15m"])
  enter(["available Ann mon-sun 7-22", "available Bo mon-sun 7-22"])
}

// Ann can work at any time, for up to 12h on end.
pub fn enter_night_worker() {
  enter(["funding 168h", "assistant Ann longest 12h", "available Ann mon-sun 04:00-04:00+1"])
}

// ## Monday 2027-01-11

// Ann and Bo can both use the hoist, and the day begins with a task that needs them both.
pub fn enter_monday() {
  enter([
    "assistant Ann skills hoist minimum 2h travel 15m",
    "assistant Bo skills hoist",
    "available Ann mon-sun 7-15",
    "available Bo mon-sun 7-9",
    "day 2027-01-11",
    "add hoist fixed 7:30-7:45 helpers 2 needs hoist",
    "add wash fixed 7:45-8:30",
    "add swim fixed 10-11 travel 20m place Leisure Centre",
  ])
}

// Confirms the Monday, with a private note, one for Ann and one for both.
pub fn confirm_monday() {
  enter_monday()
  enter(["note Ask about Bo's timekeeping", "note Locker 12", "note Use the blue sling"])
  enter(["share 2 Ann", "share 3 Ann Bo", "review", "confirm 1"])
}

pub const briefing_for_bo = """
    Shift 07:30-07:45, paid 1h
      07:30-07:45 hoist, with a second assistant, needs hoist
    Note: Use the blue sling
  OK Briefing for Bo, Monday 2027-01-11.
  """

// ## Shifts around 04:00

// Ann works 8h on end, from 23:00 on Monday to 07:00 on Tuesday.
pub fn confirm_long_night() {
  enter_night_worker()
  confirm_day("2031-03-24", "night fixed 23:00-04:00+1 background")
  confirm_day("2031-03-25", "night fixed 4-7 background")
}

// With 45m of travel, Ann's 04:30 on Tuesday is too soon after Monday's, and so it's withdrawn. Her
// 06:30 is too soon after that one, and only stands because it has gone.
pub fn confirm_three_close_shifts() {
  enter_night_worker()
  confirm_day("2031-03-24", "bed fixed 2:30-3:30")
  enter(["day 2031-03-25", "add turn fixed 4:30-5:30"])
  confirm_day("2031-03-25", "up fixed 6:30-7:30")
  expect say("assistant Ann travel 45m").contains("1 shift, 1h paid. UNCOVERED: turn.")
}
