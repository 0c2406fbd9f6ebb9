# Notes

## Rules that must always hold
1. No activity of mine is ever dropped, whatever that would save. A fixed one never moves, and a movable one stays
   inside the window that I gave it.
2. A task that needs two assistants has the same two for its whole length, or it's shown as UNCOVERED. So is any
   other missing help.
3. I'm never alone for longer than a running gap allows, unless that's shown as UNCOVERED. That holds whether or not
   the gap's activity is inside another, and wherever an activity with no gap of its own is moved.
4. An assistant's briefing has only their own duties, and the notes that I shared with them.
5. Nobody is booked when they can't work, in two shifts at once, or for help that they can't give. Nor does a coming
   plan book anyone beyond their longest shift or without their break, even across 04:00, whichever day I confirm first.
6. The hours that I compare with my funding include every minimum paid length and all paid travel.
7. What I confirm is exactly what I reviewed, and once confirmed it isn't lost. All of a week's planned days are
   confirmed or none, even in a crash.
8. Neither `confirm` nor `give` gives an assistant a shift in a week that it leaves over their weekly hours,
   whatever order I do them in.
9. A `give` changes only who works that shift, and what it pays. One that's answered OK survives a crash, and one
   that's refused changes nothing.
10. No command brings back someone's shift or duty on a coming day without telling me to let them know.
11. No coming shift stands on out-of-date pay unless its day is marked CHANGED.

## Other rules
These are the ones that README.md leaves out. It explains the words that they use.

### Days
- An activity that clashes, or that there's no room for, is refused when it's entered.
- A movable activity prefers the start of its window, unless it says otherwise. Even in option 1, it
  gives way to fixed ones and to those entered before it, and moves if the rest wouldn't otherwise fit.
  Every move from the preferred time is shown.
- An activity can't be removed while another is `after` or `during` it.
- A place is refused if it has the word `helpers`, `gap` or `travel` followed by a word that starts with a
  digit, or `needs` followed by a skill that someone on the team has, in upper or lower case. Any other detail
  after `place` becomes part of the place. It's only checked as it's typed, and not when it's copied.
- `copy` fills an empty day with another's activities, and never with its notes. If there isn't room for all
  of the days that `copy week` would fill, it fills none.
- `erase` keeps the hours that were set for that date, such as a day off, unless the day is over.
- An activity or a range of hours that crosses 04:00 is entered in two parts, one on each day. So a shift
  through 04:00 gets two minimums and four journeys.

### Shifts and gaps
- A new assistant has a 1h minimum, no paid travel, a 12h longest shift, no weekly limit and no hours.
- A break is at least an hour, and time to travel home and back. A shift may be stretched to meet another at
  04:00, where there wouldn't be time for one.
- Only a one-person background activity changes hands, and never on a journey.
- An assistant who is helping with a background activity can also help with one that's inside it.
- Cover comes before cost. If only one of two helpers can be found, that one is still booked.
- A gap is kept by someone staying on, or by a visit of at least 10 minutes.
- Two background activities that are each `during` the other both keep their gaps.
- A gap from the night before goes on through any confirmed days that have no activity which ends it.

### Reviewing a day
- A review can't be used once the day, the team, the night before, the week's funding or what's left of
  someone's weekly hours has changed. Nor can an option that another day's shifts have since ruled out.
  Choosing a day ends any review.
- A day's `confirm` only needs `anyway` for that day's own cover, or the funding. If it leaves the next morning
  uncovered, its reply warns.
- A later shift that was only withdrawn for this day's sake comes back once it can. If that would push out a
  shift on the two days before or after this one, `confirm` is refused until the later day is confirmed again.

### Reviewing a week
- It keeps a day that only says that an earlier day has CHANGED. It also keeps one that was saved with a gap of
  its own left too long, which is UNCOVERED but not CHANGED, and needs a day's `review`.
- Option 1 never covers less than confirming each day's option 1 in date order would, nor costs more for the
  same cover. Scarce hours go to tasks before background activities and gaps, even if more days are then
  UNCOVERED.
- An option names the coming days that `week` would then show as UNCOVERED, even kept ones. It also names either
  of the two days after the week, if it would leave me alone for too long at a new time there, and then it
  needs `anyway`.
- `option` shows each planned day under its date, and then the assistants' hours.
- An evening only allows for the next morning if that day is planned too, or is confirmed.
- It can't be used once other days need planning, or a planned day, its team, the night before it, a kept plan
  or the funding has changed. Nor can an option that the days around the week have since ruled out, or whose
  line they've changed.

### Changes to a confirmed day
- Changing a day's activities leaves its confirmed plan in force until it's confirmed again. To judge what that
  plan now leaves uncovered, movable activities keep their confirmed times. If those no longer fit together, all
  take the times that `day` shows. The change's reply warns if it leaves that day or the next uncovered.
- Briefings, and the next day's `review` and `confirm`, ignore such a change until it's confirmed, even if a
  task now needs two. So that review can say "All covered" for a morning that `plan` then shows as UNCOVERED.
- A shift is withdrawn whole, but someone who loses a skill only loses the duties that need it. A withdrawn
  shift counts against the funding until it's given away, or the day is confirmed again.
- Pay is out of date shift by shift, and by what it comes to. So new terms that give a shift the same pay mark
  nothing, and changes that cancel out over a day still mark it.
- Out-of-date pay withdraws nothing, and doesn't stop a `give`. Every figure and limit goes by the confirmed pay,
  apart from the week's total on present terms. Even that counts withdrawn shifts, and days that are over, at
  their confirmed pay.
- A day that's over keeps the shifts that it was confirmed with, even any that were withdrawn, so it may then say
  "All covered". Those count against the next day, so a shift there that relied on their absence is withdrawn
  until its own day is over, with no warning. If each shift in a run clashes with the next, those after it
  change places as well.

### Funding and weekly hours
- The funding and each weekly limit are one figure for every week, past ones too.
- Weekly hours are counted as the funding is, with minimums, travel, withdrawn shifts and days that are over. A
  plan that's being replaced doesn't count.
- Lowering a limit withdraws nothing, and marks no day CHANGED. Whenever one is set, the reply names each
  week that's over it and has a coming day.
- `week` has a line for each assistant, and then for each leaver who has hours in it.

### Giving a shift
These are for `give NAME TIME to OTHER`.
- OTHER has to be someone else on the team, and their hours, longest shift and breaks on any day all count, as in a
  review. They need the skills for every duty that it was confirmed with, even one that NAME can no longer do.
- It's never joined to a shift of OTHER's own, so one that it touches on the same day is in the way. Their
  withdrawn shifts aren't. If one of those overlaps it and isn't given away, both show once the day is over.
- Nobody else's weekly hours matter, so a shift can be given on a day when someone else is over theirs.
- The day's other withdrawn shifts stay to be given away, and its CHANGED mark goes once nothing else calls for it.
- A shift of NAME's that was only withdrawn for being too close to the given one comes back. If that would push out
  one that stands, the `give` is refused.
- Someone who has joined under a leaver's name is another person, and can be given that leaver's shift. If two shifts
  have the same name and start, a withdrawn one is given first.
- Confirming the day again replaces its given shifts too, even from a review that was made before the `give`.

### Briefings and whom to tell
- A briefing exists only once its day is confirmed. Sharing and unsharing a note then take effect at once.
- A duty with no place shows that of the activity that it's `during`, even if it travels elsewhere.
- The reply to a `confirm` or a `give` names each assistant whose briefing it has changed.
- When a day is confirmed again or a shift is given, someone's withdrawn work counts as coming back if they get a
  shift at the same times, or a duty in an activity of the same name at any time.
- `erase` goes ahead even if it brings back a shift that pushes out a later one. Its reply warns about that day, and
  names whoever has lost the shift.

### Access
- A server has one employer.
- A new `invite`, or `leaver`, stops the old code, and closes a connection that uses it at its next line.
- An assistant's code has four connections at most. A fifth sign-in is told why, and closed. One that ends
  frees its place, and a new `invite` starts afresh. The employer's code has no limit.
- When the server is full, an assistant's idle connection is closed to make room for a new caller.
- A wrong first line closes the connection. So do 5 minutes of silence before signing in, or 2 hours
  after.
- What's erased may stay in the data folder's files for up to a day.

### Sizes
- There's room for 16 assistants and 4,000 days. A day has up to 48 activities, 50 notes and 12 ranges
  of hours for each assistant. A line has up to 2,000 bytes, and a name 60.
