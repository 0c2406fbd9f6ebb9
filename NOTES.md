# Notes

## Open questions about the spec
- **What is an activity's "longest acceptable gap"?** It's taken as the longest that the employer may
  be left alone, from the start of that activity until the next one that needs a helper.
- **What is "travel"?** Both readings are supported: the employer's journeys to and from an activity,
  on which its helpers come along, and an assistant's paid travel to and from each shift.
- **Over what period are hours funded?** One figure for each week, Monday to Sunday.
- **How many employers share a server?** One.

## Rules that must always hold
1. My fixed activities are never dropped or moved, whatever that would save.
2. A movable activity is never dropped either, and stays inside the window that I gave it.
3. A task that needs two assistants has the same two for its whole length, or I'm told that it's
   uncovered. So is any other missing help, and any time that I'd be alone for too long.
4. An assistant's briefing has only their own duties, and the notes that I shared with them.
5. Nobody is booked when they can't work, in two shifts at once, or for help that they can't give.
6. The hours that I compare with my funding include every minimum paid length and all paid travel.
7. What I confirm is exactly what I reviewed, and once confirmed it isn't lost.
