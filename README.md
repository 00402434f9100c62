# Open Tickets Keep Their Clocks

`keep-clocks` moves open service tickets to a desk with different priorities, working hours and
pause rules. It works out where each response and resolution clock stands on the old desk, chooses
the closest new policy or one from your [plan](#plans), and gives each clock the starting credit that
keeps its deadline. It writes the tickets, and prints a report of what the new desk can't represent.

    stet build -o tmp/keep-clocks
    tmp/keep-clocks example/tickets.json --from example/old-desk.json --to example/new-desk.json \
      --at 2027-01-08T18:00:00Z --out tmp/moved.json

`--at` is the cutover, when the new desk takes over, and has to be on a whole minute. That example
prints [example/report.txt](example/report.txt).

| Exit code | Meaning |
|-|-|
| 0 | Every ticket moved exactly, apart from rounding and moves within the [tolerance](#tolerance). |
| 1 | Every ticket moved, and the report has notes to read, or an id in the plan that matches no ticket. |
| 2 | An input is wrong, or an option is wrong or given twice. Nothing was written. |
| 3 | The tickets or the report couldn't be written. |

## What it reads
All of the files are JSON in UTF-8, and [example/](example) has one of each. An unknown field is an
error, and so is a name that an object repeats, even inside `details`.

A **desk** has:
- `calendars`, by name. Each has a `zone`, `hours` for `mon` to `sun`, and optional `holidays`. Write
  a night shift as two, such as `22:00-24:00` and the next day's `00:00-06:00`.
- `policies`. Each has a `priority`, a `calendar`, `resolution_minutes` and optional
  `response_minutes`, which count working time.
- `statuses`. Each has a `name`, and may list the clocks that it `pauses`. At least one has to pause
  nothing. A new status stands for the old ones that it `replaces`, and otherwise for its namesake.

A **ticket** has an `id` that isn't blank, a `priority`, and a `history` of statuses that starts
when it was opened and ends by the cutover. `responded` is the time of its first response, if any,
and `details` may hold anything else. Times need an offset, as in `2027-01-08T14:00:00Z`.
The old clocks count working time to the second. Fractions of a second are dropped from each time.

## The closest policy
The closest new policy is the one with the nearest targets. Where several tie, it's the one whose
working minutes differ least from the old calendar's in the 365 days after the cutover, then the one
with the same priority, and then the first listed. How a calendar is written makes no difference.

Targets and hours count for more than the name. If Acme's new hours are shorter and Zenith's policy
has the old ones, Acme's tickets go to `Zenith`, and that's no note. **Only a plan is sure to keep a
customer on their own policy,** as `{"priorities": {"Acme": ["Acme"]}}` does.

## Plans
`--plan FILE` says where tickets may go. This is [example/plan.json](example/plan.json):

    {
      "priorities": {"P1": ["High", "Weekend"], "P2": ["High", "Weekend"]},
      "tickets": {"INC-103": ["High"], "INC-99": ["Normal"]}
    }

Each list gives the new priorities that a ticket may take, best first. A ticket's own list replaces
its old priority's, and a ticket with neither takes the closest policy. Both fields are optional.

A ticket takes the *usable* policy on its list under which the move makes the fewest of its clocks
overdue, and ties go to the first listed. Clocks that were overdue already don't count, and nor do
closeness, moved deadlines or negative credits. Every policy is usable, with one exception: if the
ticket is owed a response, running or paused, and any new policy times responses, only those that
do are.

Add `--plan example/plan.json` to the command above, and INC-102 keeps its Saturday deadline. The
summary of [that report](example/planned-report.txt) counts the tickets that have a list, and those
that didn't get its first entry. Its last section is:

    Plan
      INC-102  priority is "Weekend", since "High" would make a clock overdue
      INC-99   isn't among the tickets

| A row under Plan | When | Effect |
|-|-|-|
| `priority is "B", since "A" has no response clock` | The first entry wasn't usable. | A note. |
| `priority is "B", since "A" would make a clock overdue` | A later entry did better. | A note. |
| `"C" would make fewer clocks overdue` | A usable policy would do better than the one that the ticket got, whether or not it has a list. C is the closest of those that do best. | Only advice. The plan `{}` gets you this, and moves nothing differently. |
| `isn't among the tickets` | An id in the plan matches no ticket. | The exit code is 1, but no total changes. |

These are refused, with exit code 2:
- A priority that its desk lacks, even in a list that no ticket uses.
- An empty list, a name that's repeated in one, an unknown field, or a plan that can't be read.
- An `--out` that is the plan.
- Tickets that have no usable policy on their lists. Each one is named.

## Tolerance
`--tolerance MINUTES` counts small deadline moves instead of listing them. It takes a whole number
from 0 to 1440, and anything else is refused with exit code 2. The default is 0, which lists every
move. The written file is the same with any tolerance.

A deadline that moves earlier by that many minutes or fewer gets no `moves from` row. That's elapsed
time, from the rounded old deadline to the new one. If the new desk closes at 17:00, then under
`--tolerance 30` deadlines of 17:20 and 17:30:59 are counted, while 17:31 is listed, and so is 08:10
the next morning if the desk is still shut. The summary has the count, unless there are none:

    Moved earlier within the tolerance: 2 deadlines.

Each clock is judged by itself, so a ticket can count twice. A counted move is no note: a ticket
with no other note counts as moved exactly, and the exit code is 0 if nothing else is left to
report. The ticket's other rows stay, such as one for a negative credit.

**A move that makes its clock overdue is always listed,** however small, and isn't counted. With a
cutover at 17:10, the move from 17:20 to 17:00 keeps its row, which ends NOW OVERDUE.

## What it writes
Each ticket has its new `priority` and `status`, whether it's `overdue`, its `response` and
`resolution` clocks, and the whole `original` ticket. A clock looks like this:

    {"state": "running", "target_minutes": 480, "credit_minutes": 420, "minutes_left": 60,
     "deadline": "2027-01-11T10:00:00Z"}

The credit is the working time that the new desk should count as used at the cutover. A `paused`
clock has no deadline. A response that has been given is `met` or `missed`. One that's still owed,
but that no new policy times, is `untracked`, and has its old deadline or minutes.

The new desk takes whole minutes. So once an old clock is worked out, its deadline is rounded down
to the minute, or its time left if it's paused. The report counts the clocks that this changed.
Rounding alone is no note, and the ticket still counts as moved exactly, unless a clock had under a
minute left. That one arrives overdue, and its row ends NOW OVERDUE.

## Limits
- The new desk has to accept a negative credit. A ticket can have more time left than its new policy
  allows in all, and nothing else keeps that time. Each one is reported.
- Every policy needs a resolution target. A huge number in its place is taken at its word. In office
  hours, 999,999 minutes costs little, 99,999,999 takes half a second for each ticket, and
  999,999,999 is past the year 9999.
- A ticket's present priority applies from its opening, even if it had another one then.
- A ticket whose status has no counterpart takes the first new status that pauses nothing, even if
  that's "Closed". So the order of the statuses matters.
- A deadline that's seconds after opening time moves back to the last closing time, even between
  identical desks.
- Closeness goes by targets before names, and ignores elapsed time. So Critical can become Low with
  no note, and an unanswered Low can become Critical, if only Critical times responses. A plan's
  lists limit where a ticket can go.
- An overdue clock that loses its pause keeps its overrun, and not the date that it missed.
- A response that was given, but that the old desk didn't time, is written as `met`.
- Name a zone by its place, as in `America/New_York`, since `EST` has no summer time. The zone data
  that's built in may differ from a desk's.

## What's proved, and what's tested
The proofs start from the desks, tickets and plan once they've been read from JSON. They end at the
tickets before they're turned back into JSON, and at which rows the report has. A working minute is
one that begins during a shift, by the wall clock of the calendar's zone, on a day that's no holiday.

Proved, for every ticket that's written, under any plan or none:
- Its old clocks are just what its history, its old policy and that policy's calendar give, to the
  second. A running clock is due once its target is used up, and a response after that is late.
- Rounding gives a clock no time, and takes less than a minute from it, however often it was paused.
- No running deadline moves later. Once it's rounded, one inside the new hours stays, and any other
  moves back to the closing time before it. Closing time counts as inside, and opening time doesn't.
- The credit, counted on from the cutover in the new policy's calendar, gives just the deadline
  that's written.
- A clock is paused just when its new status pauses it. One that was running keeps running.
- A paused clock keeps exactly its remaining whole working minutes.
- A ticket that was overdue, even by a second, stays overdue. The overdue clock's credit uses up all
  of its new target.
- The one exception is an untracked response, which has no credit, and which the new desk won't
  time. That only happens if no new policy times responses. If it was overdue, its ticket is still
  written as overdue.

Proved of the choice of policy and status:
- A response that's owed stays timed, if any new policy can time it.
- A ticket with a list gets the usable policy on it that makes the fewest of its clocks overdue, and
  ties go to the first listed.
- With a plan, a ticket has advice just if a usable policy would make fewer of its clocks overdue,
  and the advice names one that makes fewest. With no plan, there's no advice.
- A ticket with no list gets a policy whose resolution target is at least as near to its old one as
  any usable policy's. It keeps its targets, and its working minutes in the 365 days after the
  cutover, if a new policy has them.
- Where the nearest targets tie, such a ticket gets the [closest](#the-closest-policy) policy by
  working minutes, then by name and then by order, unless that one can't time a response that's owed.
- A ticket gets the new status that stands for its old one, unless there's none or that would pause
  a running clock.

Proved of the output and the report:
- The output has every ticket of the input, in order, with its original. It's saved once, at
  `--out`, and no other file is changed. With exit code 2, nothing is saved.
- Each rounded deadline that moves is either listed or counted, and never both. It's counted just if
  it moves by no more than the tolerance, and that move doesn't make it overdue.
- A clock that the move makes overdue, by rounding or otherwise, has a row that ends NOW OVERDUE,
  under any tolerance.
- The report also has a row for each:
  - negative credit, pause that the move ends, and clock that's untracked or added
  - ticket that didn't get the status that stands for its old one
  - ticket that didn't get the first policy on its list or, with no list, the closest
  - piece of advice, and id in the plan that matches no ticket.
- Once the tickets are saved and the report is printed, the exit code is 1 if any of the rows above
  is needed, and otherwise 0. With 0, every rounded clock has kept its pause and its minutes, or its
  deadline to within the tolerance.

Proved of the checks on the tickets and the plan, once their JSON has been read:
- The tickets fail their check just for a repeated id, a priority or status that the old desk lacks,
  an empty history, or a time that's out of order or after the cutover. Then nothing is saved.
- After that, a ticket's move only fails for a deadline outside the years 0 to 9999.
- A plan fails its check just if it has a priority that its desk lacks, repeats a name in a list, or
  leaves a ticket with no usable policy on its list.

Only tested:
- That the command as a whole accepts valid input, and stops for a plan that fails its check. Also
  that a refusal exits with 2 and not 3, and names what's at fault.
- Reading the options and the JSON, including shifts such as `09:00-17:00`, an `--at` that isn't on
  a whole minute and an option that's given twice.
- Turning the moved tickets into JSON.
- What the report's rows say, apart from the ticket's id and NOW OVERDUE, and that it prints no
  extra row. Also its order, layout and totals. The count of moves within the tolerance is proved,
  but printing it is only tested.
- That the written file is the same with any tolerance, and that a ticket with no list moves just as
  it would with no plan.
- Ties that the rules above leave open: how response targets count when resolution targets are
  equally near, which policy stands in for a closest one that can't time a response, and which of
  several equally good ones is advised.
- That rewriting a new calendar, with the same working minutes, changes no priority and no advice.
- Which status a ticket gets if it can't have the one that stands for its old one.
- That `--out` can't be an input or the plan, and that a crash leaves no half-written output.
- That the program finishes without a panic. It checks a few of its own facts as it runs, such as
  that a ticket's statuses follow each other with no gap, and would panic if one were false.

The proofs take on trust the time zone data that's built in, and the claims of Stet's libraries.
That data is as old as the toolchain that built the program.

The tests compare moves with clocks that tick, a second at a time on the old desk. They also check
5,000 tickets and every line about them in the report against a separate model in Python, across
two cutovers, with and without seconds, a plan and a tolerance. The program moves those in about
half a second. A plan's choices and advice are also compared with trial moves to every usable
policy. Another model checks the choices and advice for 5,000 tickets on desks of 200 policies, with
and without ties and long lists. Each of those moves takes under a second.
