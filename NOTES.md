# Notes

## Rules that must always hold
1. No activity of mine is ever dropped, whatever that would save. A fixed one never moves, and a movable one stays
   inside the window that I gave it.
2. A task that needs two assistants has the same two for its whole length, or it's shown as UNCOVERED. So is any
   other missing help.
3. I'm never alone for longer than a running gap allows, unless that's shown as UNCOVERED. That holds whether or not
   the gap's activity is inside another, and wherever an activity with no gap of its own is moved.
4. An assistant's briefing has only their own duties, and the notes that I shared with them.
5. Nobody is booked when they can't work, in two shifts at once, or for help that they can't give. Nor does a coming
   plan book anyone beyond their longest shift or without their break, even across 04:00, whichever day I confirm first.
6. The hours that I compare with my funding include every minimum paid length and all paid travel.
7. What I confirm is exactly what I reviewed, and once confirmed it isn't lost. All of a week's planned days are
   confirmed or none, even in a crash.
8. Neither `confirm` nor `give` gives an assistant a shift in a week that it leaves over their weekly hours,
   whatever order I do them in.
9. A `give` changes only who works that shift, and what it pays. One that's answered OK survives a crash, and one
   that's refused changes nothing.
10. No command brings back someone's shift or duty on a coming day without telling me to let them know.
11. No coming shift stands on out-of-date pay unless its day is marked CHANGED.

## Other rules

### Days
- An activity that clashes, or that there's no room for, is refused when it's entered.
- A movable activity prefers the start of its window, unless it says otherwise. Even in option 1, it
  gives way to fixed ones and to those entered before it, and moves if the rest wouldn't otherwise fit.
  Every move from the preferred time is shown.
- An activity can't be removed while another is `after` or `during` it.
- A place is only checked as it's typed, in upper or lower case. One that's saved stays as it is, even
  when its activity is changed or copied.
- `copy` fills an empty day with another's activities, and never with its notes. `copy week` does so for each
  weekday that it can. If there isn't room for all of those days, it fills none.
- `erase` keeps the hours that were set for that date, such as a day off, unless the day is over.
- Times are as the wall clock shows them, and no time zone is kept.
- An activity or a range of hours that crosses 04:00 is entered in two parts, one on each day. Each
  day is paid and briefed by itself, so a shift through 04:00 gets two minimums and four journeys.

### Shifts
- A new assistant has a 1h minimum, no paid travel, a 12h longest shift, no weekly limit and no hours.
- There are two kinds of travel: the employer's journeys to and from an activity, on which its helpers come
  along, and an assistant's paid travel to and from each shift.
- Between two shifts, on any days, an assistant has at least an hour, and time to travel home and back.
  Two that meet at 04:00 need no break, and count as one against their longest shift. So a shift may be
  stretched to 04:00, where there wouldn't be time for a break.
- Only a one-person background activity changes hands, and never on a journey.
- An assistant who is helping with a background activity can also help with one that's inside it.
- Cover comes before cost. If only one of two helpers can be found, that one is still booked, and
  their briefing says that the second is missing.
- A gap is kept by someone staying on, or by a visit of at least 10 minutes.
- Two background activities that are each `during` the other both keep their gaps.
- A gap that's still running at 04:00 goes on into the next day, once its own day is confirmed. It
  goes on through any confirmed days that have no activity which ends it.

### Reviews and confirmed plans
- An option with moved activities is offered only if, by what I'm shown, it covers more than option 1, or as
  much for fewer hours. Covering more means the same for a day as for a week.
- A review allows for the shifts that stand on the days before and after it, and not for withdrawn ones.
  What nobody can then do is uncovered.
- A review can't be used once the day, the team, the night before, the week's funding or what's left of
  someone's weekly hours has changed. Nor can an option that another day's shifts have since ruled out.
- Confirming a day never withdraws a shift on the two days before or after it. A later shift that was only
  withdrawn for this day's sake comes back once it can. If that would push out one of those, `confirm` is
  refused until the later day is confirmed again. `erase` goes ahead, and its reply warns.
- A plan that's uncovered or over the funding needs `confirm N anyway`.
- Changing a day's activities leaves its confirmed plan in force, marked CHANGED, until it's confirmed
  again. Meanwhile `plan` and `week` also show as uncovered whatever the changed day needs and the
  confirmed duties don't give. For that, movable activities keep their confirmed times, or if those no
  longer fit together, all take the times that `day` shows. A morning that the changed day's gap no longer
  allows is shown as uncovered too. The change's reply warns if it leaves that day or the next uncovered.
- If an assistant leaves, or a change to their hours, skills, longest shift or travel rules out
  confirmed work, the plan and the briefings show that work as uncovered at once, and the reply names
  the days. A shift is withdrawn whole, and of two that are now too close together, or too long
  where they meet at 04:00, the later one goes. So it does if they were saved that way.
  A withdrawn shift still counts against the funding until it's given away, or the day is confirmed again.
- Pay is out of date shift by shift, and by what it comes to. So new terms that give a shift the same pay mark
  nothing, and changes that cancel out over a day still mark it. The week's total on present terms counts
  withdrawn shifts, and days that are over, at their confirmed pay.
- A day before yesterday (in UTC) is over, and keeps the shifts that it was confirmed with, even any that
  were withdrawn. Those count against the next day, so a shift there that relied on their absence is withdrawn
  until its own day is over, with no warning. If each shift in a run clashes with the next, those after it
  change places as well.
- `funding` is one figure for each week, Monday to Sunday. It applies to every week, past ones too.

### Weekly hours
- They're counted as the funding is, with minimums, travel, withdrawn shifts and days that are over. A plan
  that's being replaced doesn't count. Like the funding, a limit applies to every week.
- No option gives someone a shift if their week would then be over their limit, even with `anyway`.
- Lowering a limit withdraws nothing, and marks no day CHANGED. Whenever one is set, the reply names each
  week that's over it and has a coming day.

### Reviewing a week
- It plans the days that aren't over, and either have activities and no plan, or are marked CHANGED. A day
  that only says that an earlier day has CHANGED is kept. So is one that was saved with a gap of its own left too
  long: it's UNCOVERED but not CHANGED, and a day's `review` plans it again.
- Its options are of the same kinds as a day's, judged over the week. Option 1 never covers less than confirming
  each day's option 1 in date order would, nor costs more for the same cover.
- When not everything can be covered, the week that covers more has fewer tasks that lack a helper, and then fewer
  minutes shown as UNCOVERED. So scarce hours go to tasks before background activities and gaps, even if more days
  are then UNCOVERED than planning day by day would leave.
- An option names the coming days that `week` would then show as UNCOVERED. It also names either of the two days
  after the week, if it would leave me alone for too long at a new time there, and then it needs `anyway`.
  Confirming that Sunday by itself only warns.
- An evening only allows for the next morning if that day is planned too, or is confirmed.
- It can't be used once other days need planning, or a planned day, its team, the night before it, a kept plan
  or the funding has changed. Nor can an option that the days around the week have since ruled out, or whose
  line they've changed. Choosing a day ends it, as it does a day's review.
- Confirming a week never withdraws a shift on any other day, however much later.

### Giving a shift
- Even with `anyway`, OTHER has to be able to work the whole shift, as in a review: their hours, longest shift,
  breaks on any day and weekly hours all count. They need the skills for every duty that it was confirmed with, even
  one that NAME can no longer do.
- It's never joined to a shift of OTHER's own, so one that it touches on the same day is in the way. Their
  withdrawn shifts aren't, but still count against their weekly hours. If one of those overlaps it and isn't given
  away, both show once the day is over.
- Nobody else's weekly hours matter, so a shift can be given on a day when someone else is over theirs.
- If NAME has another shift that was only withdrawn for being too close to the given one, it comes back, as any
  withdrawn shift does once it can be worked, and the reply says to tell them.
- It never withdraws another shift, on any day, so it's refused if one that came back would push out one that stands.
- Someone who has joined under a leaver's name is another person, and can be given that leaver's shift. If two shifts
  have the same name and start, a WITHDRAWN one is given first.
- Confirming the day again replaces its given shifts too, even from a review that was made before the `give`.

### Briefings and access
- A server has one employer.
- A briefing exists only once its day is confirmed, and never names another assistant. The server
  sends nothing by itself, so the employer tells an assistant when theirs has changed.
- When a day is confirmed again or a shift is given, someone's withdrawn work counts as coming back if they get a
  shift at the same times, or a duty in an activity of the same name at any time.
- `erase` also names someone whose shift on a later day is pushed out by one that it brings back.
- Assistants don't see a change to a day until it's confirmed again, even if their task now needs two.
- A duty with no place shows that of the activity that it's `during`, even if it travels elsewhere.
- Sharing and unsharing a note take effect at once.
- A new `invite`, or `leaver`, stops the old code, and closes a connection that uses it at its next line.
- An assistant's code has four connections at most. A fifth sign-in is told why, and closed. One that ends
  frees its place, and a new `invite` starts afresh. The employer's code has no limit.
- When the server is full, an assistant's idle connection is closed to make room for a new caller.
- What's erased may stay in the data folder's files for up to a day.
- A wrong first line closes the connection. So do 5 minutes of silence before signing in, or 2 hours
  after.

### Sizes
- There's room for 16 assistants and 4,000 days. A day has up to 48 activities, 50 notes and 12 ranges
  of hours for each assistant. A line has up to 2,000 bytes, and a name 60.
