# Notes

## Open questions
- **Does the new desk accept a negative credit?** A ticket can have more time left than its new
  policy allows in all. Only a negative credit keeps that deadline, or a paused ticket's minutes, so
  one is written, and reported.
- **Does the old desk count seconds?** The spec speaks of minutes, so the seconds of every time are
  dropped. Beside a desk that counts them, a clock can differ by under a minute for each stretch in
  which it ran, in either direction.
- **Did a change of priority restart the old clocks?** We assume not: a ticket's present priority
  applies from the time when it was opened.
- **What is the "closest" policy?** We compare targets in working minutes, and not in elapsed time,
  so a four-hour policy goes to a four-hour policy even if their calendars differ.

## Rules that must always hold
1. No running ticket's deadline moves later.
2. An overdue ticket stays overdue.
3. A paused ticket keeps exactly its remaining working minutes.
4. A deadline inside the new working hours doesn't move. One outside them moves to the nearest
   earlier working minute, and no further.
5. Every clock, pause and promise that the new desk can't represent is in the report.
6. No ticket is lost: all of them are written, or none is.
