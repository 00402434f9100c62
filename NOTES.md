# Notes

## Open questions
- **Does the old desk count seconds?** The spec speaks of minutes, so the seconds of every time are
  dropped. Beside a desk that counts them, a clock can differ by under a minute for each stretch in
  which it ran, in either direction. So by such a desk a deadline could move later, or a ticket
  that's just overdue arrive with time left, with no note. Counting seconds would be as wrong for a
  desk that doesn't.

## Rules that must always hold
1. No running ticket's deadline moves later.
2. An overdue ticket stays overdue.
3. A paused ticket keeps exactly its remaining working minutes.
4. A deadline inside the new working hours doesn't move. One outside them moves to the nearest
   earlier working minute, and no further.
5. Every clock, pause and promise that the new desk can't represent is in the report.
6. No ticket is lost: all of them are written, or none is.

## Other rules
- A clock is due when its last working minute ends, so closing time can be a deadline and opening
  time can't. A deadline outside the new hours moves back to the closing time before it.
- If that closing time is at or before the cutover, the ticket arrives overdue, and the report says
  NOW OVERDUE.
- A clock is overdue once it has no working minute left, even if it's paused. A response in the
  minute of its deadline is on time.
- An overdue clock that's running is due when it first ran out, whatever pauses came later.
- A ticket's present priority applies from its opening.
- Every policy needs a resolution target.
- The closest policy is judged by working minutes, and not by elapsed time, so a four-hour policy
  goes to a four-hour policy even if their calendars differ.
- The closest policy has the nearest resolution target. Ties go to one that has a response clock just
  if the old one has, then the nearest response target, then the shorter resolution target. Then
  they go to the same calendar, or else to the one whose working minutes differ least from the old
  one's in the 365 days after the cutover, then to the same priority, and then to the first listed.
- A ticket that's owed a response takes the closest policy that has a response clock, if any has.
- If only the new policy has a response clock, an unanswered ticket starts it with no credit, at the
  cutover or when its pause ends. An answered one is `met`.
- If a ticket's status has no counterpart, or the counterpart would pause a running clock, it gets
  the new desk's first status that pauses nothing. A paused ticket never takes an unrelated status
  to keep its pause. The lost pause is reported.
- A paused clock that the new status doesn't pause runs from the cutover, with the same minutes.
- A clock with more time left than its new policy allows gets a negative credit, which is written
  and reported.
- Working hours follow the wall clock. An hour that a clock change skips isn't worked, and one that
  it repeats is worked twice. A holiday is a whole local date, and shifts may overlap.
- The report gives times in the zone of the ticket's new calendar, and the output file in UTC.
- One faulty ticket stops the whole move, as does a deadline outside the years 0 to 9999.
- A JSON object can't repeat a name, even inside `details`.
- `--out` replaces an existing file, unless that's one of the inputs.
