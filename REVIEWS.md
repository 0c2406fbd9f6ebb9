# Reviews

## 2027-01-09, of cae1640

Two small bugs, both in which options a day's `review` offers. In both, the option's own figures are
right. I found no lost data, panic, leak, wrong total or hidden lack of cover, and no bug in `give`.

### What I tried
All of it was on the built server.
- About 1,600 random six-day histories of reviews, week reviews, team changes, leavers and gives, some
  across the line where days become over. Each ended with a kill and a restart. A separate checker read
  the replies for hours, breaks across 04:00, pay, funding, weekly hours, whom to tell, and that a refused
  `give` changes no plan. About 8,000 gives were accepted and 50,000 refused.
- About 38,000 small days, comparing the options with each other and with `review week`.
- Six gives of one shift at once, an assistant typing my commands, a leaver's code tried 40 times, a line
  cut off by a disconnect, a second server on the same data, and data files cut short.
- The first and last dates of the calendar, huge numbers, and odd Unicode in names and notes.
- 16 assistants and 48 activities with tiny gaps: 3 s for `review`, and 13 s for seven such days.

### Bugs
Each starts on a fresh server, with `day 2031-03-03`.

**1. An option with moved activities is offered though it gains nothing, or covers less.**

    assistant Ann minimum 3h longest 4h weekly 8h
    assistant Bo
    available Ann mon 7-23
    available Bo mon 17-18
    add work fixed 8-13 background gap 3h
    add post movable 14-21 1h
    review

- Right: no such option. NOTES.md says that it's "offered only if it covers more, or as much for fewer
  hours". `review week` on the same input doesn't offer it.
- Seen: both options are 8h paid, and both leave me alone from 23:00. Besides that, option 1 has 3h
  UNCOVERED (work, 08:00-11:00). Option 2 moves post to 20:00 and has 5h: work 08:00-09:00, and a new
  `alone 13:00-17:00`.

It happens without weekly hours too:

    assistant Ann
    available Ann mon 7-10 15-17 22-23
    add wash fixed 8-9 gap 2h
    add nap movable 9-21 1h helpers 0 gap 45m
    add bed fixed 22-23
    review

Option 2 moves nap from 09:00 to 18:15, with exactly option 1's shifts, pay and UNCOVERED lines.

**2. An option with fewer shifts spends more than 2h to save one.**

    assistant Bo weekly 6h
    assistant Cy travel 30m
    available Bo mon 7-23
    available Cy mon 7-23
    add wash fixed 9-10
    add lunch fixed 12-13
    add club fixed 16-19 background
    review

- Right: no option of 2 shifts that costs over 7h. NOTES.md says that it "spends up to 2h more for each
  that it saves". `review week` on the same input doesn't offer it.
- Seen: option 1 is `3 shifts, 5h paid`, and option 2 is `2 shifts, 8h paid`. Both are all covered.

### For the owner to decide
These look deliberate, but could hurt. I saw each one, except where it says otherwise.

1. **Should a change of pay terms reach the coming plans?** With `funding 4h`, confirm two 1h shifts for
   Ann on a coming day, and type `assistant Ann minimum 3h travel 30m`. Nothing warns, and nothing is
   marked CHANGED. `week` still says `2h paid in all. Leaves 2h`, though those shifts come to 8h on her new
   terms. Rule 6 of NOTES.md could be read either way, and no other rule there mentions it.
2. **Should `review week` plan yesterday?** Yesterday isn't over yet, and can't be left out of the review.
   - Ann had confirmed shifts yesterday, today and tomorrow. `leaver Ann` withdrew yesterday's too. After
     `review week` and `confirm 1`, Bo was paid for yesterday, and `week` had no line for Ann, so the record
     of the hour that she had worked was gone.
   - With `weekly 2h` and an unplanned 1h task on each of those days, her hours went to yesterday and
     today, and tomorrow was UNCOVERED.
3. **Should `confirm` need `anyway` while the night before has an unconfirmed change?** Ann is available
   8-23. Confirm Monday with `bed fixed 22-23 gap 10h`, and then `change bed gap 6h`. Tuesday's review, with
   `up fixed 8-9`, says "All covered", and plain `confirm 1` is accepted. Only that reply, and then `plan`
   and `week`, show `alone 04:00-08:00`.
4. **Should `review week` say "All covered" if a gap runs into an empty day?** With `bed fixed 22-23 gap 8h`
   on Monday, nothing on Tuesday and a task on Wednesday, it does, though nobody comes for 33 hours. The
   option's line doesn't say that someone is due by 07:00 on Tuesday. The reply to `confirm` does.
5. **Should a place be refused if it has `needs` and a skill that nobody has?**
   `add swim fixed 10-11 place Pool needs hoist` is then accepted with no skill, and is "All covered" by
   someone who can't hoist. That's just when I'd need to see UNCOVERED.
6. **Should an old review undo a `give`?** After `review`, `confirm 1` and `give Ann 8 to Bo`, typing
   `confirm 1` again hands the shift back to Ann. The reply does say to tell Bo.
7. **Should a day that's over forget that a shift was withdrawn?** By NOTES.md, a shift that nobody worked
   then counts as covered, and as paid to whoever dropped out. I didn't wait for a day to end to see it.
8. **Should `review` search harder when weekly hours run out?** It may say UNCOVERED where `review week`
   covers the same day at the same times. That was 2 of the 38,000 small days.
