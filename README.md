# Shifts Around My Day

A TCP console for a disabled person who employs assistants. You describe the day that you want, and
it works out the shifts, allowing for minimum paid lengths, travel and brief overlaps for two-person
tasks. You compare the options for a day or a week with your funded hours and confirm one, and each
assistant gets a briefing of their own.

## Running it

    stet build
    export EMPLOYER_CODE=$(od -An -N16 -tx1 /dev/urandom | tr -d ' '); echo "$EMPLOYER_CODE"
    tmp/main --listen 127.0.0.1:7000

Connect with `nc 127.0.0.1 7000`, and type `login` and that code. Data is saved in `data/`, or in the
folder that `DATA` names. The connection isn't encrypted, so listen on this machine only, and let
others reach it through an SSH or TLS tunnel.

## A day

    funding 42h
    assistant Ann skills hoist minimum 2h travel 15m
    assistant Bo skills hoist minimum 1h
    available Ann mon-fri 7-16
    available Bo mon-sun 7-9 17-22
    day 2027-01-11
    add get-up fixed 7:30-7:45 helpers 2 needs hoist
    add shower movable 7:45-10 40m after get-up
    add swim fixed 10-11 travel 20m gap 6h place Leisure Centre
    add post movable 9-16 30m prefer 15
    add dinner fixed 17-18
    note Locker 12
    share 1 Ann
    review

The review answers:

      Option 1, your times: 4 shifts, 8h50m paid. All covered. Leaves 33h10m of the week's funding.
      Option 2, with activities moved: 3 shifts, 6h20m paid. All covered. Moves post to 09:10. Leaves 35h40m of the week's funding.
      Option 3, your times, with fewer shifts: 3 shifts, 10h30m paid. All covered. Leaves 31h30m of the week's funding.
    OK Reviewing Monday 2027-01-11. Type option 1 to see it, or confirm 1 to choose it.

An option with activities moved is only offered if it covers more than option 1, or as much for fewer hours.
Covering more means fewer tasks that lack a helper, and then fewer minutes shown as UNCOVERED. Those minutes
count once for each missing helper, so one helper of two covers more than nobody.

`option 2` shows one in full, and `confirm 2` chooses it. `invite Bo` makes a code for Bo, who signs
in with it and types `briefing 2027-01-11`:

      Shift 07:30-07:45, paid 1h
        07:30-07:45 get-up, with a second assistant, needs hoist
      Shift 17:00-18:00, paid 1h
        17:00-18:00 dinner
    OK Briefing for Bo, Monday 2027-01-11.

An assistant's code has four connections at most, so that nobody can use one to lock you out.

`help` lists every command. A reply is any number of indented lines, and then one that starts with
`OK` or `ERR`. There are no tables or colors, so that it suits a screen reader.

| An activity's detail | Meaning |
|-|-|
| `fixed 10-11` | It never moves. |
| `movable 9-16 30m`, `prefer 15` | It takes 30 minutes inside that window, at 15:00 if possible. |
| `helpers 2`, `needs hoist` | How many assistants it needs (0 to 2), and a skill that each must have. |
| `travel 20m`, `travel 20m/10m` | Your journeys there and back, on which its helpers come along. |
| `gap 2h` | From its start, never be alone for longer, until your next activity with a helper that is fixed or has a gap of its own. |
| `after get-up` | That activity has to be over first. |
| `background`, `during work` | A long fixed activity, which may change hands, and one that's inside it. |
| `place TEXT` | Where it is, for the briefings. It takes the rest of the line, so put it last. |

A place is refused if it has the word `helpers`, `gap` or `travel` followed by a word that starts with a
digit, or `needs` followed by a skill that someone on the team has. Any other detail that's typed after
`place` becomes part of the place.

A day runs from 04:00 to 04:00, and `01:00+1` is after midnight. A gap runs on through a movable
activity that has no gap, wherever that is placed, and so does one that's handed on at 04:00. It's never
ended by an activity that its own is `during`. Time with any assistant restarts the count.

A background activity's gap holds for all of that activity, journeys included. It stops at the end if one
inside it has a helper, and a gap of its own that's still running then. So an evening's `gap 2h` gives way
to the `gap 10h` of a bedtime during it. Otherwise it runs on like any other.

Each day is entered, paid and briefed by itself, but a review allows for the shifts that are confirmed
around it. Someone's shifts that meet at 04:00 count as one against their longest shift, and any others
need a break between them.

A past day shows what was confirmed, and not what was worked. A shift over a change of the clocks is an
hour out, since no time zone is kept. NOTES.md has the finer rules.

## A week

`assistant Ann weekly 30h` sets the most that Ann may be paid for from Monday to Sunday, counted as the
funding is, and `weekly none` takes the limit away. No option, for a day or a week, gives her a shift
if her week would then be over it, and `anyway` doesn't change that. Lowering a limit withdraws nothing,
and its reply names each week that's now over it and has a coming day. After its days, `week` has a line
for each assistant, and for each leaver with hours in it:

      Ann: 3h paid of 3h.
      Bo: 6h paid, including 1h30m WITHDRAWN.

`copy week 2027-01-11` fills each empty day of the chosen day's week from the same weekday of that
date's week, without notes or plans.

`review week` plans the chosen day's week. It takes each day that isn't over, and either has activities
and no plan, or is marked CHANGED. Other confirmed days are kept as they are.

      Option 1, your times: 5 shifts, 7h30m paid. All covered. Leaves 12h30m of the week's funding.
    OK Reviewing Thursday 2027-01-21, Friday 2027-01-22. Type option 1 to see it, or confirm 1 to choose it.

The options are of the same kinds as a day's. Each line is about the whole week as it would then stand,
and names any coming days that would be UNCOVERED, even kept ones, or the Monday or Tuesday after if
the week would newly leave you alone too long then. Cover comes before cost across the week, so
someone's limited hours are saved for what only they can do, and an evening's last visit allows for who
can come the next morning.

`option 1` shows each planned day under its date, and then the assistants' hours. `confirm 1` confirms
all of the planned days or none, and says whom to tell about which. It needs `anyway` if the option is
UNCOVERED or over the funding, and is refused if anything that the option relied on has changed.

Five assistants and ten activities a day take a second or two to review, or about six if most gaps are
only a few minutes. Other connections are answered meanwhile.

## A change of pay
A shift is paid by the minimum and travel that its assistant had when it was confirmed or given. While their
present terms would give a standing shift other pay, its day is marked CHANGED, unless that day is over. The
reply to the change names those days, and `review week` plans them. Meanwhile `week` adds a line:

      On present terms, the week comes to 8h. OVER the week's funding by 4h.
    OK 2h paid in all. Leaves 2h of the week's funding.

That withdraws nothing, and doesn't stop a `give`. Every other figure and limit goes by the confirmed pay,
until the day is confirmed again or the shift is given.

## Giving a shift
When someone agrees to take another's shift, choose its day and type `give Bo 18:00 to Cy`. That hands
over the shift that `plan` shows for Bo at 18:00, at once and with no review. It may be a WITHDRAWN one,
even a leaver's.

      Shift 18:00-19:00 Cy: paid 2h30m (2h minimum, 30m travel)
      Bo has a changed briefing: let them know.
      Cy has a briefing.
      Monday 2031-03-03: 4 shifts, 6h30m paid. All covered.
    OK The shift is given. Leaves 0m of the week's funding.

The shift keeps its times and duties, is paid on Cy's terms, and no longer counts for Bo. Notes stay
shared as they were. The day's other WITHDRAWN shifts stay for you to give away, and once nothing else
marks the day CHANGED, it no longer is. If Bo had a shift that was only withdrawn for being too close to
this one, that comes back, and the reply says to tell Bo.

Add `anyway` if it adds paid hours and leaves the week over the funding. Even then, it's refused, with the
reason, if:
- the day is over, has no plan, or has had its activities changed since it was confirmed
- there's no such shift, or Cy has it already or isn't on the team
- Cy couldn't work it, given their hours, skills, longest shift, other shifts, breaks or weekly hours
- a shift of Bo's would come back in place of one that stands.

## Whom to tell
The server sends nothing by itself. A withdrawn shift or duty comes back as soon as it can be worked again,
and its assistant may have read that nothing is confirmed. So whichever command brings one back on a coming
day says whom to tell, and about which days:

      Ann has a shift or duty back on Tuesday 2031-03-04: let them know.

`erase` goes ahead without asking, and names everyone whose standing shift it removes from a coming day:

      Ann has lost a shift on Monday 2031-03-03: let them know.

## Known limits
- With a space in `EMPLOYER_CODE`, the server starts but you can't sign in.
- The server has to be stopped before you restore its data from a copy. Otherwise a change can be answered OK, and
  then be lost.
- Nothing fits inside two nested background activities. If work is `during` a trip, a lunch during either of them
  is refused for clashing with the other.
- An option may move an activity later, so that its own gap needs fewer visits. Its line names the move, but doesn't
  say that you'd be alone for longer before it.
- An option with fewer shifts is meant to spend at most 2h more for each shift that it saves. When someone's weekly
  hours run out, a day's option may spend more than that.
- `review week` plans yesterday too, since that's still a coming day. Confirming it can replace the record of a shift
  that was worked, and use up weekly hours that a later day needed.
- The briefing for a check-in has no place, even if you're out then. Share a note that says where you'll be.
- An assistant whose only shift is withdrawn may just read "Nothing is confirmed", as if the day had never been
  planned.

## What's proved
The proofs are about what a command does if it finishes. They don't cover reading what you typed, or
keeping data on disk.

A day is over once it's before yesterday, in UTC, and any other is a coming day. One that's over is
judged by all of its confirmed shifts, so it can say "All covered" even if one was withdrawn.

**Activities**
- Every option for a day has every activity of the day. A fixed one is at exactly its time, and a
  movable one keeps its length inside its window. No two clash, in a day that's accepted or in an option
  for it. For `review week`, only the fixed times, lengths and windows are proved.

**Cover**
- A two-person task counts as covered exactly when two different assistants are on shift and on duty
  for all of it, travel included. Each minute of a one-person task has someone on duty or is
  reported. An activity that lacks help gets a line in the plan that starts with `UNCOVERED`.
- So does every stretch alone that's longer than a gap allows, whether or not its activity is inside another.
- If a gap is still running when a confirmed day ends at 04:00, a night that's too long is reported in
  the next day's plan. Until that day has a plan, nothing marks it UNCOVERED. You only get the sentence
  that says when someone is due, which is only tested.
- Moving activities that have no gap of their own never changes how long you may be alone at any time.
- `plan`, `week`, and a day's `review` and `option`, say "All covered" exactly when every activity has its
  help and no gap is too long. Otherwise they say "UNCOVERED" in its place.
- If you change a confirmed day, `plan` and `week` only say "All covered" if its confirmed duties also
  cover the changed activities, and `plan` has an `UNCOVERED` line for each that they don't. The days
  after it are checked against its changed gaps too. That nothing is marked UNCOVERED needlessly after
  such a change is only tested.
- Briefings, and the next day's `review` and `confirm`, ignore such a change until you confirm it. So that
  review can say "All covered" for a morning that `plan` then shows as UNCOVERED.

**Confirming**
- For a day, `confirm` saves exactly the plan that was reviewed, and only if it has the day's present
  activities, and suits the team, their pay, the night before and the shifts on the days around it as
  they are now.
- Without `anyway`, it refuses a plan that isn't all covered or that takes the week over its funding.
  That's only about this day's cover, so it may still leave the next morning uncovered. It accepts any
  other plan that's up to date, if there's room for the day and it withdraws no shift nearby.
- For a week, it saves exactly the plans of the option that was reviewed, and changes no other day's.
  Without `anyway`, every confirmed day of that week that isn't over is then all covered, and the week is
  within its funding. Which days are planned, the wording of its options, and that an up-to-date one is
  accepted, are only tested.
- Even with `anyway`, no `confirm` gives someone a shift in a week that it leaves over their weekly hours.
  Those count each minimum, journey and withdrawn shift. That's checked on every call.
- No command removes a confirmed plan unless its day is erased too.
- However the team changes, a coming day's plan books nobody outside their hours, for longer than their
  longest shift, without a break, or for a skill that they lack. That holds across 04:00 too, whichever
  day was confirmed first. Of two shifts that now clash, the earlier stays, and so does everything else
  that can still be done. The `WITHDRAWN` and `CHANGED` marks for this, and the warnings in a reply, are only tested.

**Giving a shift**
- `give` changes who works the shift that you named, and pays it on their terms. Its times and duties stay,
  and so does everything else that's saved, notes included, though a withdrawn shift may come back. It's only
  accepted for a coming day whose activities are those that were confirmed.
- Even with `anyway`, it's refused if it would leave the new assistant over their weekly hours, or withdraw
  a shift on any coming day. That the new assistant can work all of it is checked on every call.
- Without `anyway`, the week is then within its funding, or the day costs no more than it did.
- That it's accepted whenever it may be, and the wording of its replies, are only tested.

**Hours**
- A plan's paid hours include each shift's minimum and both journeys, as they were when the shift was
  confirmed or given.
- While a standing shift on a coming day isn't paid what its assistant's present terms give, `plan` and `week`
  mark that day CHANGED, and `week` has one more line. What that line says, the warning in the change's reply,
  and that no day is marked needlessly, are only tested.
- A week's hours are the sum of its confirmed shifts from Monday to Sunday, withdrawn ones too, and what's
  shown as left or over is the difference from the funding. Writing minutes as `1h30m`, and the assistants'
  lines in `week`, are only tested.

**Briefings**
- A briefing is made of exactly that assistant's shifts, with their paid time, their duties, with
  their journeys, and the notes shared with them. It marks a two-person task that has no second helper.
  Its wording is only tested.
- A note only gains a reader from a `share` that names them, and `unshare` takes them off it. That a
  newcomer never inherits a leaver's notes or shifts is only tested.
- No reply to an assistant gives away the funding, unconfirmed changes to a day, notes that aren't shared
  with them, or the names and places of activities that they have no part in. The exception is that a duty
  with no place shows the place of the activity that it's during. They might still guess something from
  their own shifts, or from how long a reply takes. That another assistant is never named is only tested.
- Signing in only opens the employer's console if the employer's code was accepted. An assistant's
  commands only reach their own console, which changes nothing. Making and checking codes is only tested.

## What's checked as it runs
The search for shifts isn't proved, so each plan that it proposes is checked before it's offered. It
can't book someone outside their hours, for longer than their longest shift, without a break, or for a
skill that they lack, or pay them by other terms than their own or beyond their weekly hours. Lengths
and breaks include the shifts on the days around it. No plan is saved unless it has exactly its day's
activities, and whoever it gives a new shift is within their weekly hours. Each `confirm` checks that the
shifts which stood on the two days before and after it still do. A week's checks that for every other
coming day, and that each of its own plans stands whole and starts from the right night.

## What's only tested
Everything else, including reading commands, refusing places, limiting connections, giving each command
the chosen day and its saved data, applying changes to the team and the day, which days count as over,
and that confirmed plans and given shifts survive crashes and disk faults, a week's plans all together or
not at all. So are `copy week`, that a refused `give` changes nothing, whom a reply says to tell, which
options are offered, and that a week's option 1 is never worse than going day by day.

The searches aren't exhaustive. On small days without gaps, background activities or weekly hours that
run out, the shifts match the best that trying every assignment finds. On others, and for a week, a
cheaper or better-covered plan may exist. A tightly packed day may be refused though it could fit, or
have more moved than it needs.
