# Notes

## Open questions
None.

## Rules that must always hold
The old desk's clocks are measured to the second. These hold under any plan and any tolerance, and
with none.
1. No running ticket's deadline moves later. Once it's rounded, a deadline inside the new working
   hours doesn't move, and one outside them moves to the nearest earlier working minute.
2. An overdue ticket stays overdue.
3. Rounding gives a clock no time, and takes less than a minute from it, however often it was paused.
   A paused clock keeps exactly its remaining whole working minutes.
4. Every clock, pause and promise that the new desk can't represent is in the report, either as a row
   or in the count of moves within the tolerance, and never both.
5. A clock that the move makes overdue has a row that ends NOW OVERDUE.
6. No ticket is lost: all of them are written, or none is.
7. A response that's owed stays timed, if any new policy can time it.
8. A ticket with a list in the plan gets a usable policy on it, and no other usable one there would
   make fewer of its clocks overdue.
9. The tolerance has no effect on the written file.
10. Rewriting a new calendar, with the same working minutes, changes no ticket's priority and no
    advice.
11. No option is silently ignored. One that's given twice is refused, even with the same value.

## Other rules
These are the ones that neither SPEC.md nor README.md gives.

### Clocks
- Fractions of a second are only dropped for counting. So an `--at` of 12:00:00.5 isn't on a whole
  minute, and a history that's out of order by a fraction of a second is refused.
- An hour that a clock change skips isn't worked, and one that it repeats is worked twice. A holiday
  is a whole local date, and shifts may overlap.
- A clock is overdue once it has no working time left, even if it's paused. On the old desk, that's
  judged to the second, and so is a response: one at its deadline is met, and a second later missed.
- An overdue clock that's running is due when it first ran out, whatever pauses came later.
- An untracked clock is rounded like any other, and so is an overrun: 10 seconds over becomes -1.
- If only the new policy has a response clock, an unanswered ticket starts it with no credit, at the
  cutover or when its pause ends.
- A ticket whose status has a counterpart that would pause a running clock gets the new desk's first
  status that pauses nothing. A paused ticket never takes an unrelated status to keep its pause.
- A paused clock that the new status doesn't pause runs from the cutover, with the same minutes.

### Choosing a policy
- The nearest targets are those with the nearest resolution target. Ties go to a policy that has a
  response clock just if the old one has, then to the nearest response target, and then to the
  shorter resolution target.
- A ticket is owed a response if its old policy times one and it has had none, even if that clock is
  overdue.
- A clock that rounding makes overdue counts alike under every policy, so it never decides a choice.
- A deadline outside the years 0 to 9999 plays no part in a choice or in advice. It only stops the
  move if it's under the policy that the ticket gets.

### The report
- The report gives times in the zone of the ticket's new calendar, and the written file in UTC.
- Its rows start from the rounded clock. The row for a clock that has under a minute left comes after
  any that moves its deadline.
- The count of rounded clocks takes in the running and the paused, and is left out if it's 0.
- A move within the tolerance is counted if its clock was overdue already, or if rounding had made it
  overdue. That clock keeps its row about having under a minute left.

### Refusals and files
- A plan is checked after the desks and the tickets. Every wrong name in it is reported, and only if
  there's none are the tickets that have no usable policy on their lists.
- Each name that's repeated inside `details` is given with its ticket's id, before the tickets are
  checked against the old desk.
- A fault in a calendar is given with the calendar's name, up to its first 100 bytes.
- A name in `replaces` isn't checked against the old desk's statuses.
- A file that isn't UTF-8 is refused with the line and column of its first invalid byte, whatever else
  is wrong in it. Both count from 1. Columns count characters, and a byte-order mark has none.
- `--out` replaces an existing file, unless that's one of the inputs. If standard output is sent to
  the same file, the report is lost, and the exit code doesn't show it.
