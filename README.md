# Open Tickets Keep Their Clocks

`keep-clocks` moves open service tickets to a desk with different priorities, working hours and
pause rules. It works out where each response and resolution clock stands on the old desk, chooses
the closest new policy, and gives each clock the starting credit that keeps its deadline. It writes
the tickets, and prints a report of what the new desk can't represent.

    stet build -o tmp/keep-clocks
    tmp/keep-clocks example/tickets.json --from example/old-desk.json --to example/new-desk.json \
      --at 2027-01-08T18:00:00Z --out tmp/moved.json

`--at` is the cutover, when the new desk takes over. That example prints
[example/report.txt](example/report.txt).

| Exit code | Meaning |
|-|-|
| 0 | Every ticket moved exactly. |
| 1 | Every ticket moved, and the report has notes to read. |
| 2 | An option or an input is wrong. Nothing was written. |
| 3 | The tickets or the report couldn't be written. |

## What it reads
All three files are JSON, and [example/](example) has one of each. An unknown field is an error.

A **desk** has:
- `calendars`, by name. Each has a `zone`, `hours` for `mon` to `sun`, and optional `holidays`. Write
  a night shift as two, such as `22:00-24:00` and the next day's `00:00-06:00`.
- `policies`. Each has a `priority`, a `calendar`, `resolution_minutes` and optional
  `response_minutes`, which count working time.
- `statuses`. Each has a `name`, and may list the clocks that it `pauses`. At least one has to pause
  nothing. A new status stands for the old ones that it `replaces`, and otherwise for its namesake.

A **ticket** has an `id`, a `priority`, and a `history` of statuses that starts when it was opened
and ends by the cutover. `responded` is the time of its first response, if any, and `details` may
hold anything else. Times need an offset, as in `2027-01-08T14:00:00Z`.

## What it writes
Each ticket has its new `priority` and `status`, whether it's `overdue`, its `response` and
`resolution` clocks, and the whole `original` ticket. A clock looks like this:

    {"state": "running", "target_minutes": 480, "credit_minutes": 420, "minutes_left": 60,
     "deadline": "2027-01-11T10:00:00Z"}

The credit is the working time that the new desk should count as used at the cutover. A `paused`
clock has no deadline. A response that has been given is `met` or `missed`. One that's still owed,
but that no new policy times, is `untracked`, and has its old deadline or minutes.

## What's proved, and what's tested
Proved, for every ticket that moves, of its old clocks as they were worked out:
- No running deadline moves later, and the new status doesn't pause its clock.
- An overdue ticket stays overdue, with a credit that uses up all of the new target.
- A paused clock keeps exactly its remaining working minutes.
- The one exception to those is an untracked clock, which has no credit. That only happens if no new
  policy has such a clock, and it still makes its ticket overdue.

Proved of the two calculations by themselves, given the list of a calendar's working minutes:
- An old clock has its target left, less the working minutes of the statuses that didn't pause it.
- A running clock's credit makes it due at the end of the last new working minute that ends by its
  old deadline.

Only tested:
- Listing those minutes from shifts, holidays and time zones, and giving each calculation the right
  calendar and clock.
- The time at which an overdue clock ran out, and whether a response was late.
- The choice of policy and status, beyond the rules above.
- That valid tickets are accepted, the JSON is written correctly and the report is complete.
- That a crash leaves no half-written output.

The tests compare moves with clocks that tick a minute at a time, and check 5,000 tickets against a
separate model in Python. The program moves those in about half a second.
