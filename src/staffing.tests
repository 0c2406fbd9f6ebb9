import ./activity { Activity }
import ./clock
import ./day
import ./plan { Plan }
import ./samples { day_of, worker_of }
import ./team { AssistantId, Terms }

fn plan_of(day: Day, crew: [Worker]) -> Plan {
  Plan(day, crew, staff(day, crew, Goal { width: 300 }).shifts)
}

fn shifts_for(lines: [Str], crew: [Worker]) -> List<Text> {
  plan_of(day_of(lines), crew).shifts.map(shift => "{shift.name} {shift.span.text()}")
}

test "tasks are joined when waiting costs less than coming back" {
  lines = ["wash fixed 7-8", "lunch fixed 10-10:30"]
  expect shifts_for(lines, [worker_of(1, "Ann", "7-22")]) == ["Ann 07:00-08:00", "Ann 10:00-10:30"]
  ann = worker_of(1, each("Ann minimum 2h", "Ann travel 45m"), "7-22")
  expect shifts_for(lines, [ann]) == ["Ann 07:00-10:30"]
}

test "a second assistant comes just for the two-person task" {
  crew = [
    worker_of(1, "Ann skills hoist minimum 3h", "7-22"),
    worker_of(2, "Bo skills hoist", "7-22"),
  ]
  expect shifts_for(
    ["work fixed 9-13 background", "lift fixed 11-11:15 during work helpers 2 needs hoist"],
    crew,
  ) == ["Ann 09:00-13:00", "Bo 11:00-11:15"]
}

test "a long activity is handed over at the task that needs both" {
  crew = [worker_of(1, "Ann longest 6h", "7-16"), worker_of(2, "Bo longest 6h", "11-22")]
  lines = ["work fixed 9-18 background travel 20m", "lift fixed 13:05-13:20 during work helpers 2"]
  expect shifts_for(lines, crew) == ["Ann 08:40-13:20", "Bo 13:05-18:20"]
  expect plan_of(day_of(lines), crew).shifts.map(shift => shift.duties.size) == [2, 2]
}

test "a long activity is handed over when someone's longest shift runs out" {
  crew = [worker_of(1, "Ann longest 4h", "9-14"), worker_of(2, "Bo longest 4h", "13-18")]
  expect shifts_for(["work fixed 9:15-17:15 background"], crew)
    == ["Ann 09:15-13:15", "Bo 13:15-17:15"]
}

test "the last helper of a long activity comes in time to use their minimum" {
  crew = [
    worker_of(1, "Ann minimum 2h15 longest 5h", "4-22:20"),
    worker_of(2, "Bo minimum 0 longest 8h20", "4-15:40"),
  ]
  plan = plan_of(day_of(["work fixed 6:21-15:41 background"]), crew)
  expect plan.uncovered(0) == []
  expect plan.paid_minutes() == 560
}

test "nobody hands over on the way to something inside a background activity" {
  crew = [worker_of(1, "Ann", "9-11:45"), worker_of(2, "Bo", "11:45-17")]
  lines = ["work fixed 9-17 background", "bank fixed 12-13 travel 30m helpers 0 during work"]
  expect plan_of(day_of(lines), crew).uncovered(0).map(span => span.text()) == ["11:30-12:00"]
}

test "a cheaper assistant isn't used for help that they can't give" {
  crew = [worker_of(1, "Ann", "7-22"), worker_of(2, "Bo skills driving minimum 4h", "7-22")]
  expect shifts_for(["shop fixed 9-10 needs driving"], crew) == ["Bo 09:00-10:00"]
  expect shifts_for(["swim fixed 9-10 needs swimming"], crew) == []
}

// ## Gaps

test "an assistant comes early or stays on, whichever their minimum already pays for" {
  ann = worker_of(1, "Ann", "7-22")
  expect shifts_for(["wash fixed 7-8 gap 3h", "lunch fixed 11:20-12"], [ann])
    == ["Ann 07:00-08:00", "Ann 11:00-12:00"]
  expect shifts_for(["wash fixed 7:30-8 gap 3h", "lunch fixed 11:20-12:20"], [ann])
    == ["Ann 07:30-08:20", "Ann 11:20-12:20"]
}

test "a long gap is broken up by a visit, which uses its paid minimum" {
  lines = ["wash fixed 7-8 gap 3h", "tea fixed 15-16"]
  expect shifts_for(lines, [worker_of(1, "Ann", "7-22")])
    == ["Ann 07:00-08:00", "Ann 11:00-12:00", "Ann 15:00-16:00"]
}

test "with a gap of 0, one assistant stays until another takes over" {
  crew = [worker_of(1, "Ann", "7-12"), worker_of(2, "Bo", "12-22")]
  expect shifts_for(["wash fixed 7-8 gap 0", "tea fixed 15-16"], crew)
    == ["Ann 07:00-12:00", "Bo 12:00-16:00"]
}

test "an activity without a helper doesn't end a gap, and a gap that can't be closed is reported" {
  lines = ["wash fixed 7-8 gap 2h", "read fixed 9-10 helpers 0", "tea fixed 15-16"]
  plan = plan_of(day_of(lines), [worker_of(1, "Ann", "7-9 13-22")])
  expect plan.long_gaps().map(gap => gap.text()) == ["09:00-13:00"]
}

test "a gap applies during a background activity, and after it" {
  plan = plan_of(day_of(["rest fixed 13-17 helpers 0 background gap 1h", "tea fixed 19-20"]), [])
  expect plan.long_gaps().map(gap => gap.text()) == ["13:00-19:00"]
}

test "if someone is available at every time, no gap is too long" (
  tasks: [Task; 3],
  gaps: [Small; 3],
  people: [Person; 2],
) {
  var activities = activities_of(tasks)
  for i, gap in gaps { activities[i].gap = 25 * gap }

  var crew = crew_of(people)
  for edit worker in crew { worker.terms.longest = day_length }
  crew[0].hours = [Span { from: 0, to: 300 }, Span { from: 900, to: day_length }]
  crew[1].hours = [Span { from: 300, to: 900 }]

  shifts = staff(day.arrange(activities), crew, Goal { width: 20 }).shifts
  var alone = 0
  for minute in activities[2].wish.from..day_length {
    alone = if shifts.any(shift => shift.span.from <= minute < shift.span.to) {
      0
    } else {
      alone + 1
    }

    expect alone <= 25 * gaps[2]
  }

  expect Plan(day.arrange(activities), crew, shifts).long_gaps() == []
}

// ## A slow model, which tries every way to share out the tasks and to split them into shifts

type Small = Int where 0 <= it <= 4
data Task { wait: Small, length: Small, is_for_two: Bool, is_skilled: Bool }

data Person {
  minimum: Small,
  travel: Small,
  longest: Small,
  late: Small,
  early: Small,
  is_skilled: Bool,
}

fn activities_of(tasks: [Task]) -> List<Activity> {
  var activities = List<Activity>(), now = 120
  for i, task in tasks {
    wish = Span { from: now + 35 * task.wait, to: now + 35 * task.wait + 10 + 20 * task.length }
    skill: Text? = if task.is_skilled { "hoist" } else { none }
    activities.push(Activity {
      name: "a{i}",
      wish,
      helpers: if task.is_for_two { 2 } else { 1 },
      skill,
    })

    now = wish.to
  }

  activities
}

fn crew_of(people: [Person]) -> List<Worker> {
  List.filled_by(people.size, i => Worker {
    id: AssistantId(i),
    name: "p{i}",
    terms: Terms {
      skills: if people[i].is_skilled { ["hoist"] } else { [] },
      minimum: 45 * people[i].minimum,
      travel: 12 * people[i].travel,
      longest: 500 - 100 * people[i].longest,
    },
    hours: [Span { from: 60 * people[i].late, to: 1100 - 200 * people[i].early }],
  })
}

// The least that one person can be paid for these tasks, or none if they can't do them.
fn least_pay(worker: Worker, tasks: [Span]) -> Int? {
  if tasks.is_empty() { return 0 }
  terms = worker.terms
  var pays = List<Int>()
  for count in 1..=tasks.size {
    (from, to) = (tasks[0].from, tasks[count - 1].to)
    if from < worker.hours[0].from or to > worker.hours[0].to or to - from > terms.longest {
      continue
    }

    if tasks.get(count) is some(next) and next.from - to < max(60, 2 * terms.travel) { continue }
    rest = least_pay(worker, tasks[count..]) else continue
    pays.push(max(to - from, terms.minimum) + 2 * terms.travel + rest)
  }

  pays.min()
}

// Returns the fewest uncovered tasks, then missing minutes, and then paid minutes.
fn best_outcome(activities: [Activity], crew: [Worker], given: [List<Span>]) -> (Int, Int, Int)? {
  [activity, ..] = activities else {
    var paid = 0
    for i, worker in crew {
      pay = try least_pay(worker, given[i])
      if worker.allowance is some(most) and pay > most { return none }
      paid += pay
    }

    return (0, 0, paid)
  }

  var outcomes = List<(Int, Int, Int)>()
  for chosen in 0..8 {
    people = [0, 1, 2].filter(i => ((chosen >> i) & 1) == 1)
    short = activity.helpers - people.size
    if short < 0
        or (activity.skill is not none and people.any(i => crew[i].terms.skills.is_empty())) {
      continue
    }

    var next = copy given
    for i in people { next[i].push(activity.wish) }
    (tasks, minutes, paid) = best_outcome(activities[1..], crew, next) else continue
    outcomes.push((tasks + min(short, 1), minutes + short * activity.wish.size(), paid))
  }

  outcomes.min()
}

test "on a small day, nothing covers more or costs less" (tasks: [Task; 4], people: [Person; 3]) {
  expect_the_best(activities_of(tasks), crew_of(people))
}

test "on a small day, nothing within everyone's weekly hours covers more or costs less" (
  tasks: [Task; 4],
  people: [Person; 3],
  allowances: [Small?; 3],
) {
  var crew = crew_of(people)
  for i, allowance in allowances { crew[i].allowance = allowance.map(size => 70 * size) }
  expect_the_best(activities_of(tasks), crew)
}

fn expect_the_best(activities: [Activity], crew: [Worker]) {
  plan = plan_of(day.arrange(activities), crew)
  uncovered = [0, 1, 2, 3].count(i => not plan.uncovered(i).is_empty())
  wanted = activities.sum(activity => activity.helpers * activity.wish.size())
  given = plan.shifts.sum(shift => shift.duties.sum(duty => duty.span.size()))
  expect (uncovered, wanted - given, plan.paid_minutes())
    == best_outcome(activities, crew, [[], [], []])
}

// ## Handing over

test "whoever helps on a journey is there for all of it" (
  travel: [Small; 4],
  handover: u8,
  needs_help: Bool,
) {
  day = day_of([
    "work fixed 9-11 background travel {9 * travel[0]}m/{9 * travel[1]}m",
    "bank fixed 9:50-10:10 during work travel {9 * travel[2]}m/{9 * travel[3]}m helpers {if needs_help { 1 } else { 0 }}",
  ])
  time = clock.time_text(240 + Int(handover))
  crew = [worker_of(1, "Ann", "7-{time}"), worker_of(2, "Bo", "{time}-14")]
  duties = plan_of(day, crew).shifts.flat_map(shift => shift.duties)
  for journey in day.slots.flat_map(slot => clock.gaps_in(slot.with_travel(), [slot.span])) {
    for duty in duties {
      expect duty.span.contains(journey) or not duty.span.overlaps(journey)
    }
  }
}

test "if one handover can cover a long activity, it's covered for no more than that costs" (
  people: [Person; 2],
  start: u8,
  length: u8,
) {
  crew = crew_of(people)
  wish = Span { from: Int(start), to: Int(start) + 60 + 2 * Int(length) }
  var pays = List<Int>()
  for cut in wish.from + 1..wish.to {
    for first in 0..2 {
      early = least_pay(crew[first], [Span { ..wish, to: cut }]) else continue
      late = least_pay(crew[1 - first], [Span { ..wish, from: cut }]) else continue
      pays.push(early + late)
    }
  }

  least = pays.min() else return
  plan = plan_of(day.arrange([Activity { name: "work", wish, is_background: true }]), crew)
  expect plan.uncovered(0) == []
  expect plan.paid_minutes() <= least
}

// ## Days with everything in them

// Getting up, an outing with a task for two inside it, a meal and bed, each with or without a gap.
fn busy_day(gaps: [Small; 4], extra: Small) -> Day {
  gap = gaps.map(hours => if hours == 0 { "none" } else { "{hours}h" })
  day_of([
    "up fixed 7:30-7:45 helpers 2 needs hoist gap {gap[0]}",
    "out fixed 10-{13 + extra} background travel 25m gap {gap[1]}",
    "lift fixed 12:10-12:25 during out helpers 2 needs hoist",
    "rest fixed 18-19 helpers 0 gap {gap[2]}",
    "meal fixed 20-20:40 gap {gap[3]}",
    "bed fixed 23-23:30 needs hoist",
  ])
}

test "the search and the plan agree on whether a busy day is covered, and on its cost" (
  gaps: [Small; 4],
  extra: Small,
  people: [Person; 4],
  due: Small,
) {
  day = busy_day(gaps, extra)
  var crew = crew_of(people)
  for edit worker in crew { worker.hours[0].to += 300 }

  night = Overnight { due: 60 * due, limit: 240 }
  staffed = staff(day, crew, Goal { width: 30 }, night)
  plan = Plan(day, crew, staffed.shifts, night)
  is_covered =
    plan.long_gaps().is_empty() and day.in_order().all(index => plan.uncovered(index).is_empty())
  expect is_covered == (staffed.score.penalty == 0)
  expect plan.paid_minutes() == staffed.score.cost
}
