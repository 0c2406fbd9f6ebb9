# Shifts Around My Day

This is a console for a disabled person who employs assistants. You describe the day that you want, and it
works out the shifts that the day needs, allowing for minimum paid lengths, travel and brief overlaps for
two-person tasks. You compare the options with your funded hours and confirm one, and each assistant then
gets a briefing of their own.

## Running it

    stet build
    export EMPLOYER_CODE=$(od -An -N16 -tx1 /dev/urandom | tr -d ' '); echo "$EMPLOYER_CODE"
    tmp/main --listen 127.0.0.1:7000

The second line makes the code that you sign in with, and prints it. Data is saved in `data/`, or in the
folder that `DATA` names. The connection isn't encrypted, so listen on this machine only, and let others
reach it through an SSH or TLS tunnel.

A reply is any number of indented lines, and then one that starts with `OK` or `ERR`. There are no tables
or colors, so that it suits a screen reader. `help` lists every command.

## From signing in to a briefing

The examples on this page are one session, on a fresh server. Type what follows each `>`. In another
terminal, connect with `nc 127.0.0.1 7000`, and sign in with your own code in place of CODE:

    OK Shifts Around My Day. Type login and your code.
    > login CODE
    OK Welcome. Type help for the commands.

First, set the hours that are funded each week. Then enter each assistant, with their skills, the shortest
shift that they're paid for, their paid travel each way, and when they can work:

    > funding 42h
    OK 42h are funded each week.
    > assistant Ann skills hoist minimum 2h travel 15m
    OK Ann: skills hoist, minimum 2h, travel 15m, longest 12h. No usual hours: set them with available.
    > available Ann mon-fri 7-16
    OK Ann: Available mon-fri 07:00-16:00.
    > assistant Bo skills hoist minimum 1h
    OK Bo: skills hoist, minimum 1h, travel 0m, longest 12h. No usual hours: set them with available.
    > available Bo mon-sun 7-9 17-22
    OK Bo: Available mon-sun 07:00-09:00 17:00-22:00.

Choose a day, and add its activities. Each needs one helper, unless you say otherwise:

    > day 2031-03-03
    OK Monday 2031-03-03 has 0 activities.
    > add get-up fixed 7:30-7:45 helpers 2 needs hoist
      07:30-07:45 get-up: fixed, 2 helpers, needs hoist
    OK Monday 2031-03-03 has 1 activity.
    > add swim fixed 10-11 travel 20m place Leisure Centre
      07:30-07:45 get-up: fixed, 2 helpers, needs hoist
      10:00-11:00 swim: fixed, 1 helper, travel 20m/20m, place Leisure Centre
    OK Monday 2031-03-03 has 2 activities.
    > add post movable 9-16 30m prefer 15
      07:30-07:45 get-up: fixed, 2 helpers, needs hoist
      10:00-11:00 swim: fixed, 1 helper, travel 20m/20m, place Leisure Centre
      15:00-15:30 post: movable 09:00-16:00, 1 helper
    OK Monday 2031-03-03 has 3 activities.
    > add dinner fixed 17-18
      07:30-07:45 get-up: fixed, 2 helpers, needs hoist
      10:00-11:00 swim: fixed, 1 helper, travel 20m/20m, place Leisure Centre
      15:00-15:30 post: movable 09:00-16:00, 1 helper
      17:00-18:00 dinner: fixed, 1 helper
    OK Monday 2031-03-03 has 4 activities.

`review` works out the options. Look at one in full, and confirm it:

    > review
      Option 1, your times: 4 shifts, 8h50m paid. All covered. Leaves 33h10m of the week's funding.
      Option 2, with activities moved: 3 shifts, 6h20m paid. All covered. Moves post to 09:10. Leaves 35h40m of the week's funding.
      Option 3, your times, with fewer shifts: 3 shifts, 10h30m paid. All covered. Leaves 31h30m of the week's funding.
    OK Reviewing Monday 2031-03-03. Type option 1 to see it, or confirm 1 to choose it.
    > option 2
      07:30-07:45 get-up: Ann and Bo
      09:10-09:40 post (moved from 15:00): Ann
      10:00-11:00 swim: Ann 09:40-11:20
      17:00-18:00 dinner: Bo
      Shift 07:30-11:20 Ann: paid 4h20m (30m travel)
      Shift 07:30-07:45 Bo: paid 1h (1h minimum)
      Shift 17:00-18:00 Bo: paid 1h
    OK Option 2, with activities moved: 3 shifts, 6h20m paid. All covered. Moves post to 09:10. Leaves 35h40m of the week's funding.
    > confirm 2
      Option 2, with activities moved: 3 shifts, 6h20m paid. All covered. Moves post to 09:10. Leaves 35h40m of the week's funding.
      Ann has a briefing.
      Bo has a briefing.
    OK Monday 2031-03-03 is confirmed.

A note is private until you share it. `briefing` shows exactly what that assistant will read:

    > note Locker 12
    OK Note 1 is private. To share it, type share 1 and a name.
    > share 1 Ann
    OK Note 1, shared with Ann: Locker 12
    > briefing Ann
      Shift 07:30-11:20, paid 4h20m
        07:30-07:45 get-up, with a second assistant, needs hoist
        09:10-09:40 post
        09:40-11:20 swim, travel together 09:40-10:00 and 11:00-11:20, at Leisure Centre
      Note: Locker 12
    OK Briefing for Ann, Monday 2031-03-03.

`invite Ann` makes a code for Ann. She connects as you did, signs in with it, and types `briefing 2031-03-03`
to read the same lines. Her code lets her read her own briefings, and nothing else.

## What the words mean

- A **day** runs from 04:00 to 04:00, so `01:00+1` is after midnight. A **week** runs from Monday to Sunday.
- A day is **over** once it's before yesterday, in UTC. Any other is a **coming day**, even yesterday.
- A **gap** is the longest that you accept being left alone.
- **UNCOVERED** marks an activity that lacks a helper, or a stretch alone that's longer than a gap allows.
- One plan **covers more** than another if it has fewer tasks that lack a helper, and then fewer UNCOVERED
  minutes. A task is any activity but a background one for one helper. Minutes count once for each missing
  helper, so one helper of two covers more than nobody.
- **WITHDRAWN** marks a confirmed shift on a coming day that its assistant can no longer work. A confirmed
  shift that isn't withdrawn **stands**.
- **CHANGED** marks a confirmed day that you should review and confirm again. Its activities have changed,
  some of its work is withdrawn, the night before has come to leave you alone too long, or its pay is out of date.

## Describing a day

| An activity's detail | Meaning |
|-|-|
| `fixed 10-11` | It never moves. |
| `movable 9-16 30m`, `prefer 15` | It takes 30 minutes inside that window, at 15:00 if possible. |
| `helpers 2`, `needs hoist` | It needs that many assistants (0 to 2), and each must have that skill. |
| `travel 20m`, `travel 20m/10m` | You have journeys there and back, on which its helpers come along. |
| `gap 2h` | From its start, you're never alone for longer, until your next activity with a helper that is fixed or has a gap of its own. |
| `after get-up` | That activity has to be over first. |
| `background` | It's a long fixed activity, which may have others inside it, and may change hands. |
| `during work` | It takes place inside that background activity. |
| `place TEXT` | The briefings say that it's there. This takes the rest of the line, so put it last. |

Time with any assistant restarts a gap's count. A gap is never ended by the activity that its own is `during`.
A background activity's gap holds for all of that activity, journeys included. It stops at the end if an
activity inside it has a helper, and a gap of its own that's still running then. So an evening's `gap 2h`
gives way to the `gap 10h` of a bedtime during it.

A gap that's still running at 04:00 goes on into the next day, once its own day is confirmed. The plan says
when someone is due, but nothing is marked UNCOVERED for that morning until it has a plan too.

## Choosing an option

Option 1 keeps your times. An option with activities moved is only offered if it covers more than option 1,
or as much for fewer hours. An option with fewer shifts keeps your times too, and may cost more.

Each day is paid and briefed by itself, but a review allows for the shifts that stand on the days around it.
Someone's shifts that meet at 04:00 count as one against their longest shift, and any others need a break
between them.

To confirm an option that's UNCOVERED or over the funding, add `anyway`, as in `confirm 1 anyway`.

## When someone can't come

If an assistant leaves, or a change to their hours, skills, longest shift or travel rules out confirmed work,
that work is withdrawn at once, and the reply names the days:

    > available Bo 2031-03-03 7-9
      Monday 2031-03-03: 2 shifts, 5h20m paid. UNCOVERED: dinner. CHANGED since: review and confirm it again.
    OK Bo: Available 2031-03-03 07:00-09:00.
    > plan
      07:30-07:45 get-up: Ann and Bo
      09:10-09:40 post (moved from 15:00): Ann
      10:00-11:00 swim: Ann 09:40-11:20
      UNCOVERED 17:00-18:00 dinner: needs a helper for 17:00-18:00, and has nobody
      Shift 07:30-11:20 Ann: paid 4h20m (30m travel)
      Shift 07:30-07:45 Bo: paid 1h (1h minimum)
      WITHDRAWN shift 17:00-18:00 Bo: still counted against the funding
    OK Monday 2031-03-03: 2 shifts, 5h20m paid. UNCOVERED: dinner. CHANGED since: review and confirm it again.

You can review the day again. Or, if someone agrees to take the shift, `give` hands it over with no review:

    > assistant Cy minimum 2h
      Monday 2031-03-03: 2 shifts, 5h20m paid. UNCOVERED: dinner. CHANGED since: review and confirm it again.
    OK Cy: skills none, minimum 2h, travel 0m, longest 12h. No usual hours: set them with available.
    > available Cy mon-sun 16-22
      Monday 2031-03-03: 2 shifts, 5h20m paid. UNCOVERED: dinner. CHANGED since: review and confirm it again.
    OK Cy: Available mon-sun 16:00-22:00.
    > give Bo 17:00 to Cy
      Shift 17:00-18:00 Cy: paid 2h (2h minimum)
      Cy has a briefing.
      Monday 2031-03-03: 3 shifts, 7h20m paid. All covered.
    OK The shift is given. Leaves 34h40m of the week's funding.

You can give any shift that `plan` shows for a coming day, whether it stands or is withdrawn, unless the day's
activities have changed since it was confirmed. It keeps its times and duties, and is paid on the new
assistant's terms. They have to be able to work all of it. Add `anyway` if it adds paid hours and leaves the
week over the funding.

The server sends nothing to assistants by itself, so its replies say whom to tell. A withdrawn shift or duty
comes back as soon as it can be worked again, and the command that brings it back tells you to let its assistant
know. `erase` deletes a day without asking, and names everyone who loses a standing shift on a coming day.

## When pay changes

A shift is paid by the minimum and travel that its assistant had when it was confirmed or given. If their present
terms would give a standing shift other pay, its day is marked CHANGED, unless that day is over. Meanwhile
`week` also gives the total on present terms:

    > assistant Cy minimum 3h
      Monday 2031-03-03: 3 shifts, 7h20m paid. All covered. CHANGED since: review and confirm it again.
    OK Cy: skills none, minimum 3h, travel 0m, longest 12h. Available mon-sun 16:00-22:00.
    > week
      Monday 2031-03-03: 3 shifts, 7h20m paid. All covered. CHANGED since: review and confirm it again.
      Tuesday 2031-03-04: not confirmed.
      Wednesday 2031-03-05: not confirmed.
      Thursday 2031-03-06: not confirmed.
      Friday 2031-03-07: not confirmed.
      Saturday 2031-03-08: not confirmed.
      Sunday 2031-03-09: not confirmed.
      Ann: 4h20m paid.
      Bo: 1h paid.
      Cy: 2h paid.
      On present terms, the week comes to 8h20m. Leaves 33h40m of the week's funding.
    OK 7h20m paid in all. Leaves 34h40m of the week's funding.

## Planning a week

`review week` plans each coming day of the chosen day's week that has activities and no plan, or is marked
CHANGED. Its options are of the same kinds as a day's, and each line is about the whole week as it would then
stand. `confirm` confirms all of the planned days or none. Here it plans Monday again, along with a copy of it:

    > day 2031-03-04
    OK Tuesday 2031-03-04 has 0 activities.
    > copy 2031-03-03
      07:30-07:45 get-up: fixed, 2 helpers, needs hoist
      10:00-11:00 swim: fixed, 1 helper, travel 20m/20m, place Leisure Centre
      15:00-15:30 post: movable 09:00-16:00, 1 helper
      17:00-18:00 dinner: fixed, 1 helper
    OK Tuesday 2031-03-04 has 4 activities.
    > review week
      Option 1, your times: 8 shifts, 19h40m paid. All covered. Leaves 22h20m of the week's funding.
      Option 2, with activities moved: 6 shifts, 14h40m paid. All covered. Moves post to 09:10 on Monday 2031-03-03, post to 09:10 on Tuesday 2031-03-04. Leaves 27h20m of the week's funding.
      Option 3, your times, with fewer shifts: 6 shifts, 23h paid. All covered. Leaves 19h of the week's funding.
    OK Reviewing Monday 2031-03-03, Tuesday 2031-03-04. Type option 1 to see it, or confirm 1 to choose it.
    > confirm 2
      Option 2, with activities moved: 6 shifts, 14h40m paid. All covered. Moves post to 09:10 on Monday 2031-03-03, post to 09:10 on Tuesday 2031-03-04. Leaves 27h20m of the week's funding.
      Ann has a briefing for Tuesday 2031-03-04.
      Bo has a briefing for Tuesday 2031-03-04.
      Cy has a changed briefing for Monday 2031-03-03: let them know.
    OK Confirmed Monday 2031-03-03, Tuesday 2031-03-04.

Cover comes before cost across the week. So someone's limited hours are saved for what only they can do, and an
evening's last visit allows for who can come the next morning. Five assistants and ten activities a day take a
second or two to review, or about six if most gaps are only a few minutes. Other connections are answered meanwhile.

`assistant Ann weekly 30h` sets the most that Ann may be paid for in a week, and `weekly none` takes the limit away.
No option and no `give` gives her a shift if her week would then be over it, even with `anyway`.

`copy week 2031-03-03` fills each empty day of the chosen day's week from the same weekday of that date's week,
without notes or plans.

## Known limits

- With a space in `EMPLOYER_CODE`, the server starts but you can't sign in.
- The server has to be stopped before you restore its data from a copy. Otherwise a change can be answered OK, and
  then be lost.
- No time zone is kept, so a shift over a change of the clocks is an hour out.
- A past day shows what was confirmed, and not what was worked.
- Nothing fits inside two nested background activities. If work is `during` a trip, a lunch during either of them
  is refused for clashing with the other.
- The searches aren't exhaustive, so a cheaper or better-covered plan may exist. A tightly packed day may be refused
  though it could fit, or have more moved than it needs.
- An option may move an activity later, so that its own gap needs fewer visits. Its line names the move, but doesn't
  say that you'd be alone for longer before it.
- An option with fewer shifts is meant to spend at most 2h more for each shift that it saves. When someone's weekly
  hours run out, a day's option may spend more than that.
- `review week` plans yesterday too, since that's still a coming day. Confirming it can replace the record of a shift
  that was worked, and use up weekly hours that a later day needed.
- The briefing for a check-in has no place, even if you're out then. Share a note that says where you'll be.
- An assistant whose only shift is withdrawn may just read "Nothing is confirmed", as if the day had never been
  planned.

## What's proved

These hold for every input, whenever a command finishes. They start from the command as it was understood, and end
before anything is written to disk. The next two sections say what they leave out.

**Activities**
- Every option for a day has every activity of the day, and no two activities clash in a day that's accepted or in an
  option for it.
- In every option, for a day or a week, a fixed activity is at exactly its time, and a movable one keeps its length
  inside its window.

**Cover**
- A two-person task counts as covered exactly when two different assistants are on shift and on duty for all of it,
  travel included. Each minute of a one-person task has someone on duty, or is reported.
- A plan has a line that starts with `UNCOVERED` for each activity that lacks help, and for every stretch alone that's
  longer than a gap allows, whether or not the gap's activity is inside another.
- If a gap is still running when a confirmed day ends at 04:00, a night that's too long is reported in the next day's
  plan.
- Moving activities that have no gap of their own never changes how long you may be alone at any time.
- `plan`, `week`, and a day's `review` and `option`, say "All covered" exactly when every activity has its help and no
  gap is too long. Otherwise they say "UNCOVERED" in its place.
- If you change a confirmed day, `plan` and `week` only say "All covered" if its confirmed duties also cover the changed
  activities, and `plan` has an `UNCOVERED` line for each that they don't. The days after it are checked against its
  changed gaps too.

**Confirming**
- For a day, `confirm` saves exactly the plan that was reviewed. It only does so if that plan has the day's present
  activities, and suits the team, their pay, the night before and the shifts on the days around it as they are now.
- Without `anyway`, it refuses a plan that doesn't cover its own day, or that takes the week over its funding. It accepts
  any other plan that's up to date, if there's room for the day and it withdraws no shift nearby.
- For a week, it saves exactly the plans of the option that was reviewed, and changes no other day's. Without `anyway`,
  every coming day of that week that's confirmed is then all covered, and the week is within its funding.
- No command removes a confirmed plan unless its day is erased too.
- However the team changes, a coming day's plan books nobody outside their hours, for longer than their longest shift,
  without a break, or for a skill that they lack. That holds across 04:00 too, whichever day was confirmed first. Of two
  shifts that now clash, the earlier stays, and so does everything else that can still be done.

**Giving a shift**
- `give` changes who works the shift that you named, and pays it on their terms. Its times and duties stay, and so does
  everything else that's saved, notes included, though a withdrawn shift may come back.
- It's only accepted for a coming day whose activities are those that were confirmed. Even with `anyway`, it's refused if
  it would leave the new assistant over their weekly hours, or withdraw a shift on any coming day.
- Without `anyway`, the week is then within its funding, or the day costs no more than it did.

**Hours**
- A plan's paid hours include each shift's minimum and both journeys, as they were when the shift was confirmed or given.
- A week's hours are the sum of its confirmed shifts, withdrawn ones too, and what's shown as left or over is the
  difference from the funding.
- While a standing shift on a coming day isn't paid what its assistant's present terms give, `plan` and `week` mark that
  day CHANGED, and `week` has one more line.

**Briefings**
- A briefing is made of exactly that assistant's shifts with their paid time, their duties with their journeys, and the
  notes that are shared with them. It marks a two-person task that has no second helper.
- A note only gains a reader from a `share` that names them, and `unshare` takes them off it.
- No reply to an assistant gives away the funding, unconfirmed changes to a day, notes that aren't shared with them, or the
  names and places of activities that they have no part in. The exception is that a duty with no place shows the place of
  the activity that it's during. They might still guess something from their own shifts, or from how long a reply takes.
- Signing in only opens the employer's console if the employer's code was accepted. An assistant's commands only reach
  their own console, which changes nothing.

## What's checked as it runs

The search for shifts isn't proved, so these are checked on every call, and the command fails if one doesn't hold.

- No plan that's offered books someone outside their hours, for longer than their longest shift, without a break, or for
  a skill that they lack. Lengths and breaks include the shifts on the days around it. Nor does it pay them by other terms
  than their own, or beyond their weekly hours.
- No plan is saved unless it has exactly its day's activities, and whoever it gives a new shift is within their weekly
  hours, counting each minimum, journey and withdrawn shift.
- After a day's `confirm`, the shifts that stood on the two days before and after it still stand. After a week's, that
  holds for every other coming day, and each of its own plans stands whole and starts from the right night.
- The new assistant can work all of a shift that's given.

## What's only tested

Everything else is only tested. That includes:

- **Commands.** Reading what you type, refusing places, giving each command the chosen day and its saved data, applying
  changes to the team and the day, `copy week`, and which days count as over.
- **Crashes.** Confirmed plans and given shifts survive crashes and disk faults, and a week's plans do so all together or
  not at all. A refused `give` changes nothing.
- **Options.** Which options are offered. On small days without gaps, background activities or weekly hours that run out,
  the shifts match the best that trying every assignment finds.
- **A week's review.** Which days it plans, that its options have every activity with no clash, and that its option 1 is
  never worse than going day by day.
- **Needless refusals and marks.** An up-to-date option for a week is accepted, and so is any `give` that's allowed. No
  changed day is marked UNCOVERED needlessly, and no day is marked for its pay needlessly.
- **Warnings.** The WITHDRAWN and CHANGED marks for a change to the team, the warnings in a reply, whom it says to tell,
  and the sentence that says when someone is due the next morning.
- **Wording.** The words of a briefing, of a week's options and of `give`'s replies, the assistants' lines and the total on
  present terms in `week`, and writing minutes as `1h30m`.
- **Access.** Making and checking codes, and limiting connections. A briefing never names another assistant, and a newcomer
  never inherits a leaver's notes or shifts.

## Working on it

`stet prove --thorough` proves the claims, and `stet test --thorough --scripts` runs the tests. NOTES.md has the rules that
must always hold, and the finer ones that this page leaves out. AGENTS.md says where things are in the code.
