# Reviews

## 2027-01-09, of cae1640

Two small bugs, both in which options a day's `review` offers. In both, the option's own figures are
right. I found no lost data, panic, leak, wrong total or hidden lack of cover, and no bug in `give`.

### What I tried
All of it was on the built server.
- About 1,600 random six-day histories of reviews, week reviews, team changes, leavers and gives, some
  across the line where days become over. Each ended with a kill and a restart. A separate checker read
  the replies for hours, breaks across 04:00, pay, funding, weekly hours, whom to tell, and that a refused
  `give` changes no plan. About 8,000 gives were accepted and 50,000 refused.
- About 38,000 small days, comparing the options with each other and with `review week`.
- Six gives of one shift at once, an assistant typing my commands, a leaver's code tried 40 times, a line
  cut off by a disconnect, a second server on the same data, and data files cut short.
- The first and last dates of the calendar, huge numbers, and odd Unicode in names and notes.
- 16 assistants and 48 activities with tiny gaps: 3 s for `review`, and 13 s for seven such days.

### Bugs
Each starts on a fresh server, with `day 2031-03-03`.

**1. An option with moved activities is offered though it gains nothing, or covers less.**

    assistant Ann minimum 3h longest 4h weekly 8h
    assistant Bo
    available Ann mon 7-23
    available Bo mon 17-18
    add work fixed 8-13 background gap 3h
    add post movable 14-21 1h
    review

- Right: no such option. NOTES.md says that it's "offered only if it covers more, or as much for fewer
  hours". `review week` on the same input doesn't offer it.
- Seen: both options are 8h paid, and both leave me alone from 23:00. Besides that, option 1 has 3h
  UNCOVERED (work, 08:00-11:00). Option 2 moves post to 20:00 and has 5h: work 08:00-09:00, and a new
  `alone 13:00-17:00`.

It happens without weekly hours too:

    assistant Ann
    available Ann mon 7-10 15-17 22-23
    add wash fixed 8-9 gap 2h
    add nap movable 9-21 1h helpers 0 gap 45m
    add bed fixed 22-23
    review

Option 2 moves nap from 09:00 to 18:15, with exactly option 1's shifts, pay and UNCOVERED lines.

**2. An option with fewer shifts spends more than 2h to save one.**

    assistant Bo weekly 6h
    assistant Cy travel 30m
    available Bo mon 7-23
    available Cy mon 7-23
    add wash fixed 9-10
    add lunch fixed 12-13
    add club fixed 16-19 background
    review

- Right: no option of 2 shifts that costs over 7h. NOTES.md says that it "spends up to 2h more for each
  that it saves". `review week` on the same input doesn't offer it.
- Seen: option 1 is `3 shifts, 5h paid`, and option 2 is `2 shifts, 8h paid`. Both are all covered.

### For the owner to decide
These look deliberate, but could hurt. I saw each one, except where it says otherwise.

1. **Should a change of pay terms reach the coming plans?** With `funding 4h`, confirm two 1h shifts for
   Ann on a coming day, and type `assistant Ann minimum 3h travel 30m`. Nothing warns, and nothing is
   marked CHANGED. `week` still says `2h paid in all. Leaves 2h`, though those shifts come to 8h on her new
   terms. Rule 6 of NOTES.md could be read either way, and no other rule there mentions it.
2. **Should `review week` plan yesterday?** Yesterday isn't over yet, and can't be left out of the review.
   - Ann had confirmed shifts yesterday, today and tomorrow. `leaver Ann` withdrew yesterday's too. After
     `review week` and `confirm 1`, Bo was paid for yesterday, and `week` had no line for Ann, so the record
     of the hour that she had worked was gone.
   - With `weekly 2h` and an unplanned 1h task on each of those days, her hours went to yesterday and
     today, and tomorrow was UNCOVERED.
3. **Should `confirm` need `anyway` while the night before has an unconfirmed change?** Ann is available
   8-23. Confirm Monday with `bed fixed 22-23 gap 10h`, and then `change bed gap 6h`. Tuesday's review, with
   `up fixed 8-9`, says "All covered", and plain `confirm 1` is accepted. Only that reply, and then `plan`
   and `week`, show `alone 04:00-08:00`.
4. **Should `review week` say "All covered" if a gap runs into an empty day?** With `bed fixed 22-23 gap 8h`
   on Monday, nothing on Tuesday and a task on Wednesday, it does, though nobody comes for 33 hours. The
   option's line doesn't say that someone is due by 07:00 on Tuesday. The reply to `confirm` does.
5. **Should a place be refused if it has `needs` and a skill that nobody has?**
   `add swim fixed 10-11 place Pool needs hoist` is then accepted with no skill, and is "All covered" by
   someone who can't hoist. That's just when I'd need to see UNCOVERED.
6. **Should an old review undo a `give`?** After `review`, `confirm 1` and `give Ann 8 to Bo`, typing
   `confirm 1` again hands the shift back to Ann. The reply does say to tell Bo.
7. **Should a day that's over forget that a shift was withdrawn?** By NOTES.md, a shift that nobody worked
   then counts as covered, and as paid to whoever dropped out. I didn't wait for a day to end to see it.
8. **Should `review` search harder when weekly hours run out?** It may say UNCOVERED where `review week`
   covers the same day at the same times. That was 2 of the 38,000 small days.

## 2027-01-09, a second review, of 5751e68

Three bugs. The first is serious: a day says "All covered" while I'm alone for hours longer than my gap.
I found no lost data, panic or leak. The code hasn't changed since the review above, so its findings stand.

### What I tried
I looked where that review didn't. All of it was on the built server.
- Gaps together with `background`, `during` and `after`, by hand and in about 720 random five-day histories
  that were crowded around 04:00. A separate checker went a minute at a time by README.md's words for a gap.
  It found a hidden gap 160 times in about 7,300 reviews, always that of an activity `during` another (bug 1).
- Input built from a known rota. All 7,480 round-the-clock days and all 682 weeks, even those with no weekly
  hours to spare, came out "All covered". Of about 22,400 days that were known to fit, 16 were refused.
- 4,000 confirmed days in a row, with a gap or withdrawals running through all of them. No command that I
  then timed took a second.
- Data saved by 28bdc21 and d3365f0, a file that can't grow, and a data folder that's linked or replaced.
- CRLF, lines of 1,999 to 100,000 bytes, a paste followed by a half-close, and odd employer's codes.

### Bugs
The first two start on a fresh server, with `day 2031-03-03`.

**1. A gap is ignored if its activity is `during` a background one that has a helper, and ends before it.**

    assistant Ann
    available Ann mon-sun 4-4
    add work fixed 9-12 background
    add pills fixed 11-11:15 during work gap 2h
    add dinner fixed 19-20
    review
    confirm 1

- Right: visits between 12:00 and 19:00, or else UNCOVERED. By README.md and `help`, a gap lasts "until your
  next activity with a helper", and that's dinner, since work began two hours before pills. Rule 3 of NOTES.md
  says that I'm told of any time that I'd be alone for too long.
- Seen: `2 shifts, 4h paid. All covered.`, with nobody there from 12:00 to 19:00. It's confirmed without
  `anyway`, and `plan` and `review week` say the same. After `change pills fixed 11:45-12`, so that the two end
  together, a review does book visits at 14:00 and 16:10.

A night is lost in the same way. With the same Ann, review and confirm these two days:

    add evening fixed 18-22:30 background
    add bed fixed 22-22:25 during evening gap 4h

and on 2031-03-04, `add up fixed 10-11`. Both are "All covered", and nothing says that someone is due, though
I'm in bed alone for 11h30m with a gap of 4h. README.md lists reporting every such stretch as proved.

**2. A background activity's gap runs on past a fixed activity with a helper that's inside it.**

    assistant Ann
    available Ann mon-sun 7-23
    add evening fixed 18-22:30 background helpers 0 gap 2h
    add bed fixed 22-22:30 during evening gap 10h
    review

- Right: "All covered" for 2h paid, with someone due by 08:30. Bed is the next activity with a helper, so by
  the same sentence the 2h gap ends there. Even if it should hold for all of evening, that's over at 22:30.
  That is the answer when evening is `18-22` and bed isn't `during` it.
- Seen: the 2h gap goes on all night. Every option is `UNCOVERED: alone 23:00-04:00+1`, and wants someone by
  04:00. If Ann is available `4-4`, it pays for a visit at 01:00+1 instead.

**3. With a space in `EMPLOYER_CODE`, the server starts but I can never sign in.** Start it with
`EMPLOYER_CODE="correct horse battery staple"`, and type `login correct horse battery staple`.

- Right: it signs me in, or else refuses to start, as it does with exit code 2 for a space at either end.
- Seen: it starts with no warning about the code, answers `ERR Didn't expect "horse battery staple".`, and
  closes the connection.

### For the owner to decide
These may be deliberate, but could hurt. I saw each one.

1. **Should I be told when a withdrawn shift comes back?** `give` says whom to tell, but these two don't. The
   day is "All covered" again, and relies on someone whose briefing had said `Nothing is confirmed`.
   - With a confirmed shift, type `available Ann 2031-03-03 none`, and later `available Ann 2031-03-03 usual`.
   - Confirm Ann for Monday 22:00-04:00+1 and Tuesday 04:00-10:00. `assistant Ann longest 8h` withdraws Tuesday's.
     Shorten Monday's and confirm it again. The reply doesn't mention Tuesday, though she now has to be there.
2. **Should `erase` say whom to tell, or ask first?** On a confirmed coming day it only says `is erased`. The
   shifts are gone for good, and an assistant who has read their briefing will still come.
3. **Should a check-in's briefing say where I am?** With `up fixed 8-9 gap 3h`, `dinner fixed 19-20` and
   `office fixed 10-17 helpers 0 travel 45m place Town Hall`, Ann visits at 12:00 and 15:10, and it's "All
   covered". Her briefing only says `No set tasks: check in, and be on hand`, so she'd go to an empty home.
4. **Should an option move an activity so as to escape its own gap?** With `up fixed 8-9`, `dinner fixed 18-19`
   and `pills movable 9-18 10m gap 2h`, option 2 moves pills to 17:50, and saves 2h50m by leaving me alone from
   09:00 until then. The rules allow it, and the line names the move, but not that the visits have gone.
5. **Should an activity fit inside two nested background ones?** `trip fixed 9-17 background` and
   `work fixed 10-15 background during trip` are accepted. Lunch at 12 then can't be entered at all: `during work`
   "clashes with trip", and `during trip` "clashes with work".
6. **Should README.md say to stop the server before restoring its data?** When I swapped the folder for a copy
   while it ran, the next change was answered OK, and was missing after a restart. One 12 s later was refused.
   That's the store library's way.
