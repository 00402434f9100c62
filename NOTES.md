# Notes

## Open questions
None.

## Rules that must always hold
The old desk's clocks are measured to the second. These hold under any plan and any tolerance, and
with none.
1. No running ticket's deadline moves later.
2. An overdue ticket stays overdue.
3. A paused clock gains no time, and keeps exactly its remaining whole working minutes.
4. Rounding takes less than a minute from a clock, however often it was paused.
5. Once it's rounded, a deadline inside the new working hours doesn't move. One outside them moves
   to the nearest earlier working minute, and no further.
6. Every clock, pause and promise that the new desk can't represent is in the report, as a row or in
   the count of moves within the tolerance.
7. A clock that the move makes overdue has a row that ends NOW OVERDUE.
8. No ticket is lost: all of them are written, or none is.
9. A response that's owed stays timed, if any new policy can time it.
10. A ticket with a list in the plan gets a usable policy on it, and no other usable one there would
    make fewer of its clocks overdue.
11. Every rounded deadline that moves is either listed or counted, and never both.
12. The written file is the same with any tolerance as with none.
13. `--tolerance 0` gives the same answers as no `--tolerance`, and counts nothing.
14. Rewriting a new calendar, with the same working minutes, changes no ticket's priority and no
    advice.
15. No option is silently ignored. One that's given twice is refused, even with the same value.

## Other rules
- Fractions of a second are only dropped for counting. So an `--at` of 12:00:00.5 isn't on a whole
  minute, and a history that's out of order by a fraction of a second is refused.
- Once an old clock is worked out, its deadline or its time left is rounded down to the minute, even
  if it's untracked: 39m59s becomes 39, and an overrun of 10 seconds becomes -1. The move, and the
  report's rows, start from the rounded clock.
- Rounding alone is no note, unless it makes a clock overdue. Then the clock has a row under
  Promises, after any that moves its deadline, which says that it has under a minute left.
- The line after "Overdue:" counts the running and paused old clocks that rounding changed, and is
  left out if there are none.
- `--tolerance` takes 0 to 1440 minutes. A deadline that moves earlier by that much elapsed time or
  less, from where it was rounded to, is counted and is no note, unless it moves from after the
  cutover to the cutover or before. A move that makes its clock overdue is always listed, and isn't
  counted.
- So a small move is counted if its clock was overdue already, or if rounding had made it overdue.
  That clock keeps its row about having under a minute left.
- A clock is due when its last working minute ends, so closing time can be a deadline and opening
  time can't. A deadline outside the new hours moves back to the closing time before it, and so does
  one that's under a minute after opening time.
- If that closing time is at or before the cutover, the ticket arrives overdue, and the report says
  NOW OVERDUE.
- A clock is overdue once it has no working time left, even if it's paused. On the old desk, that's
  judged to the second, and so is a response: one at its deadline is met, and a second later missed.
- An overdue clock that's running is due when it first ran out, whatever pauses came later.
- A ticket's present priority applies from its opening.
- Every policy needs a resolution target.
- The closest policy is judged by working minutes, and not by elapsed time, so a four-hour policy
  goes to a four-hour policy even if their calendars differ.
- The closest policy has the nearest resolution target. Ties go to one that has a response clock just
  if the old one has, then the nearest response target, then the shorter resolution target. Then
  they go to the calendar whose working minutes differ least from the old one's in the 365 days after
  the cutover, then to the same priority, and then to the first listed. Advice breaks ties likewise.
- A ticket is owed a response if its old policy times one and it has had none, even if that clock is
  paused or overdue. Only policies with a response clock are then usable, if there are any.
- A ticket with no list takes the closest usable policy. One with a list takes the usable entry that
  makes the fewest of its clocks overdue, and the first of those. Its own list replaces its old
  priority's.
- A clock that rounding makes overdue counts alike under every policy, so it never decides a choice.
- A deadline outside the years 0 to 9999 plays no part in a choice or in advice. It only stops the
  move if it's under the policy that the ticket gets.
- Missing a list's first entry is a note. Advice is given only with a plan, even `{}`, and is no note.
  An id in the plan that matches no ticket makes the exit code 1, and changes no total.
- A plan is checked after the desks and the tickets, and all of its lists are, used or not. Every
  wrong name is reported. If there's none, so is every ticket with no usable policy on its list.
- If only the new policy has a response clock, an unanswered ticket starts it with no credit, at the
  cutover or when its pause ends. An answered one is `met`.
- If a ticket's status has no counterpart, or the counterpart would pause a running clock, it gets
  the new desk's first status that pauses nothing. A paused ticket never takes an unrelated status
  to keep its pause. The lost pause is reported.
- A paused clock that the new status doesn't pause runs from the cutover, with the same minutes.
- A clock with more time left than its new policy allows gets a negative credit, which is written
  and reported.
- Working hours follow the wall clock. An hour that a clock change skips isn't worked, and one that
  it repeats is worked twice. A holiday is a whole local date, and shifts may overlap.
- The report gives times in the zone of the ticket's new calendar, and the output file in UTC.
- One faulty ticket stops the whole move, as does a deadline outside the years 0 to 9999.
- A JSON object can't repeat a name, even inside `details`. There, each repeated name is given with
  its ticket's id, before the tickets are checked against the old desk.
- A fault in a calendar is given with the calendar's name, up to its first 100 bytes.
- A file that isn't UTF-8 is refused with the line and column of its first invalid byte, whatever else
  is wrong in it. Both count from 1. Columns count characters, and a byte-order mark has none.
- `--out` replaces an existing file, unless that's one of the inputs, such as the plan.
