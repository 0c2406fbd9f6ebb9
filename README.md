# Shifts Around My Day

A TCP console for a disabled person who employs assistants. You describe the day that you want, and
it works out the shifts, allowing for minimum paid lengths, travel and brief overlaps for two-person
tasks. You compare the options with your funded hours and confirm one, and each assistant gets a
briefing of their own.

## Running it

    stet build
    export EMPLOYER_CODE=$(od -An -N16 -tx1 /dev/urandom | tr -d ' '); echo "$EMPLOYER_CODE"
    tmp/main --listen 127.0.0.1:7000

Connect with `nc 127.0.0.1 7000`, and type `login` and that code. Data is saved in `data/`, or in the
folder that `DATA` names. The connection isn't encrypted, so listen on this machine only, and let
others reach it through an SSH or TLS tunnel.

## A day

    funding 42h
    assistant Ann skills hoist minimum 2h travel 15m
    assistant Bo skills hoist minimum 1h
    available Ann mon-fri 7-16
    available Bo mon-sun 7-9 17-22
    day 2027-01-11
    add get-up fixed 7:30-7:45 helpers 2 needs hoist
    add shower movable 7:45-10 40m after get-up
    add swim fixed 10-11 travel 20m gap 6h place Leisure Centre
    add post movable 9-16 30m prefer 15
    add dinner fixed 17-18
    note Locker 12
    share 1 Ann
    review

The review answers:

      Option 1, your times: 4 shifts, 8h50m paid. All covered. Leaves 33h10m of the week's funding.
      Option 2, with activities moved: 3 shifts, 6h20m paid. All covered. Moves post to 09:10. Leaves 35h40m of the week's funding.
      Option 3, your times, with fewer shifts: 3 shifts, 10h30m paid. All covered. Leaves 31h30m of the week's funding.
    OK Reviewing Monday 2027-01-11. Type option 1 to see it, or confirm 1 to choose it.

`option 2` shows one in full, and `confirm 2` chooses it. `invite Bo` makes a code for Bo, who signs
in with it and types `briefing 2027-01-11`:

      Shift 07:30-07:45, paid 1h
        07:30-07:45 get-up, with a second assistant, needs hoist
      Shift 17:00-18:00, paid 1h
        17:00-18:00 dinner
    OK Briefing for Bo, Monday 2027-01-11.

`help` lists every command. A reply is any number of indented lines, and then one that starts with
`OK` or `ERR`. There are no tables or colors, so that it suits a screen reader.

| An activity's detail | Meaning |
|-|-|
| `fixed 10-11` | It never moves. |
| `movable 9-16 30m`, `prefer 15` | It takes 30 minutes inside that window, at 15:00 if possible. |
| `helpers 2`, `needs hoist` | How many assistants it needs (0 to 2), and a skill that each must have. |
| `travel 20m`, `travel 20m/10m` | Your journeys there and back, on which its helpers come along. |
| `gap 2h` | From its start until your next activity with a helper, never be alone for longer. |
| `after get-up` | That activity has to be over first. |
| `background`, `during work` | A long fixed activity, which may change hands, and one that's inside it. |
| `place TEXT` | Where it is, for the briefings. It takes the rest of the line. |

A day runs from 04:00 to 04:00, and `01:00+1` is after midnight. NOTES.md has the finer rules.

## What's proved
- Every option has every activity of the day. A fixed one is at exactly its time, and a movable one
  keeps its length inside its window.
- A two-person task counts as covered exactly when two different assistants are on shift and on duty
  for all of it, travel included. Each minute of a one-person task has someone on duty or is
  reported. An activity that lacks help gets a line in the plan that starts with `UNCOVERED`.
- Given the times at which a gap applies, every stretch alone that's too long is found. Working out
  those times, and showing the stretches, is only tested.
- A briefing is made of exactly that assistant's shifts and duties, and the notes shared with them,
  and it marks a two-person task that has no second helper. Who is signed in, the briefing's wording,
  and a place that comes from a background activity are only tested.
- A plan's paid hours include each shift's minimum and both journeys. Adding up a week is only tested.

## What's checked as it runs
No day has two activities that clash. No plan books someone outside their hours, for longer than
their longest shift, without a break, or for a skill that they lack. No plan is saved unless it has
exactly its day's activities.

## What's only tested
Everything else, including reading commands, sign-in, refusing a review that's out of date, and that
confirmed plans survive crashes and disk faults. The searches aren't exhaustive. On small days without
gaps, the shifts match the best that trying every assignment finds. On others, a cheaper or
better-covered plan may exist.
