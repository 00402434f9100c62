# Open Tickets Keep Their Clocks

`keep-clocks` is for a service desk that's changing systems with tickets still open. Each ticket has
been promised a resolution, and often a first response, within so many working minutes. A *clock*
counts the minutes for each promise, and stops while the ticket is paused. If the new desk has other
priorities, working hours or pause rules, simply importing the tickets would change their deadlines.

This command works out where each clock stands on the old desk, and chooses the ticket's new
priority and status. It then gives each clock a *credit*: the working minutes that the new desk
should count as already used, so that the deadline stays where it was. It writes the tickets to a
file, and prints a report of whatever the new desk can't represent.

## Running a move
You need three JSON files, which describe the old desk, the new desk and the open tickets.
[example/](example) has one of each. From the top of this project, run:

    stet build -o tmp/keep-clocks
    tmp/keep-clocks example/tickets.json --from example/old-desk.json --to example/new-desk.json \
      --at 2027-01-08T18:00:00Z --out tmp/moved.json

`--at` is the *cutover*, when the new desk takes over, and has to be on a whole minute. Here it's a
Friday evening. The command writes the tickets to `tmp/moved.json`, prints
[the report](#the-report), and exits with 1, which means that the report has something to read.

### The desks
Both desks are described in the same way. This is the example's old desk:

    {
      "calendars": {
        "office": {
          "zone": "Europe/London",
          "hours": {
            "mon": ["08:00-18:00"], "tue": ["08:00-18:00"], "wed": ["08:00-18:00"],
            "thu": ["08:00-18:00"], "fri": ["08:00-18:00"], "sat": ["09:00-13:00"]
          },
          "holidays": ["2026-12-25", "2026-12-26", "2026-12-28", "2027-01-01"]
        }
      },
      "policies": [
        {"priority": "P1", "calendar": "office", "response_minutes": 30, "resolution_minutes": 240},
        {"priority": "P2", "calendar": "office", "response_minutes": 60, "resolution_minutes": 600},
        {"priority": "P3", "calendar": "office", "response_minutes": 240, "resolution_minutes": 1800}
      ],
      "statuses": [
        {"name": "open"},
        {"name": "waiting for requester", "pauses": ["response", "resolution"]},
        {"name": "scheduled", "pauses": ["resolution"]},
        {"name": "with supplier"}
      ]
    }

- A **calendar** says when the desk works. It has a `zone`, `hours` for any of `mon` to `sun`, and
  optional `holidays`. Write a night shift as two, such as `22:00-24:00` and the next day's
  `00:00-06:00`.
- A **policy** says what a `priority` promises. Its *targets* are `resolution_minutes` and the
  optional `response_minutes`, and they count working time in its `calendar`.
- A **status** has a `name`, and may list the clocks that it `pauses`. At least one status has to
  pause nothing. On the new desk, a status may list the old ones that it `replaces`. An old status's
  *counterpart* is the new one that replaces it, or else the one with the same name.

The example's [new desk](example/new-desk.json) opens later and closes earlier, and only its Weekend
priority works on Saturdays.

### The tickets
The [tickets file](example/tickets.json) is a list. This is the first of the example's five:

    {
      "id": "INC-101", "priority": "P2", "responded": "2027-01-08T14:20:00Z",
      "history": [{"at": "2027-01-08T14:00:00Z", "status": "open"}],
      "details": {"subject": "Laptop won't charge"}
    }

A ticket has an `id` that isn't blank, a `priority`, and a `history` of statuses that starts when it
was opened and ends by the cutover. `responded` is the time of its first response, if it has had
one, and `details` may hold anything else. Times need an offset, such as `Z`. In all of the files,
the text has to be UTF-8. An unknown field is an error, and so is a name that an object repeats,
even inside `details`.

### The written tickets
INC-101 has used 4 of its 10 hours by the cutover, so the old desk has it due on Monday at 10:00.
The written file has the `cutover` and a list of `tickets`, where INC-101 has this resolution clock:

    {"state": "running", "target_minutes": 480, "credit_minutes": 420, "minutes_left": 60,
     "deadline": "2027-01-11T10:00:00Z"}

Its new policy allows 480 minutes. The credit of 420 leaves 60, and the new desk opens on Monday at
09:00, so the ticket is still due at 10:00.

Each written ticket has its `id`, its new `priority` and `status`, whether it's `overdue`, its
`response` and `resolution` clocks, and the whole `original` ticket. A `paused` clock has no
deadline. A response that has been given is `met` or `missed`. One that's still owed, but that no
new policy times, is `untracked`, and has its old deadline or minutes so that you can watch it by
hand.

### The report
The example prints this:

    Moved 5 tickets: 2 exactly, 3 with notes.
    Overdue: 1 before the move, 2 after.

    Policies
      P1  ->  High    1 ticket
      P2  ->  High    1 ticket
      P3  ->  Normal  3 tickets

    Promises
      INC-102  resolution moves from Sat 2027-01-09 11:00 GMT, outside the new hours, to Fri 2027-01-08 17:00 GMT, and is NOW OVERDUE
      INC-104  resolution has 5h00m more than its policy allows, so its credit is negative

    Pauses
      INC-104  resolution is no longer paused: it has 29h00m left, and is due Thu 2027-01-14 14:00 GMT
      INC-105  status is "Active", since "Pending" would pause a running clock

The report begins with totals, and with how many tickets went from each old priority to each new
one. In the sections after that, each line is a *row* about one ticket. A row that tells of
something that couldn't be carried over as it was is a *note*, and a ticket with no notes has moved
*exactly*. A section with no rows is left out.
- **Promises** lists the deadlines that moved, and the clocks that have more time left than their
  new policy allows in all. A deadline outside the new working hours moves back to the closing time
  before it. If that makes the clock overdue, as it does for INC-102, the row ends NOW OVERDUE.
- **Pauses** lists the clocks that are no longer paused, and the tickets whose status has no
  counterpart, or has one that would pause a running clock.
- **Clocks** lists the responses that only one of the desks times, and the tickets that passed over
  the closest policy to keep their response timed.

| Exit code | Meaning |
|-|-|
| 0 | Every ticket moved, and none has a note. |
| 1 | Every ticket moved, and the report has notes to read, or an id in the [plan](#plans) matches no ticket. |
| 2 | An input is wrong, or an option is wrong or given twice. Nothing was written. |
| 3 | The tickets or the report couldn't be written. |

### Seconds and rounding
The old clocks count working time to the second, once any fraction of a second has been dropped from
each time. The new desk takes whole minutes. So when an old clock has been worked out, it's
*rounded*: its deadline goes down to a whole minute, or its time left does if it's paused.

The report's totals count the clocks that this changed. Rounding alone is no note, unless a clock
had under a minute left. That one arrives overdue, and has a row under Promises that ends NOW
OVERDUE.

## The closest policy
Unless you give a plan, each ticket goes to the new policy that's closest to its old one. A ticket
that's still owed a response goes to the closest one that times responses, if any does.

The closest new policy is the one with the nearest targets. Where several tie, it's the one whose
working minutes differ least from the old calendar's in the 365 days after the cutover, then the one
with the same priority, and then the first listed. How a calendar is written makes no difference.

Targets and hours count for more than the name. If Acme's new hours are shorter and Zenith's policy
has the old ones, Acme's tickets go to `Zenith`, and that's no note. **Only a plan is sure to keep a
customer on their own policy,** as `{"priorities": {"Acme": ["Acme"]}}` does.

## Plans
`--plan FILE` says where tickets may go. This is [example/plan.json](example/plan.json):

    {
      "priorities": {"P1": ["High", "Weekend"], "P2": ["High", "Weekend"]},
      "tickets": {"INC-103": ["High"], "INC-99": ["Normal"]}
    }

Each list gives the new priorities that a ticket may take, best first. A ticket's own list replaces
its old priority's, and a ticket with neither takes the closest policy. Both fields are optional.

A ticket takes the *usable* policy on its list under which the move makes the fewest of its clocks
overdue, and ties go to the first listed. Clocks that were overdue already don't count, and nor do
closeness, moved deadlines or negative credits. Every policy is usable, with one exception: if the
ticket is owed a response, running or paused, and any new policy times responses, only those that
do are.

    tmp/keep-clocks example/tickets.json --from example/old-desk.json --to example/new-desk.json \
      --at 2027-01-08T18:00:00Z --out tmp/moved.json --plan example/plan.json

With that plan, INC-102 keeps its Saturday deadline. The summary of
[the report](example/planned-report.txt) counts the tickets that have a list, and those that didn't
get its first entry. Its last section is:

    Plan
      INC-102  priority is "Weekend", since "High" would make a clock overdue
      INC-99   isn't among the tickets

| A row under Plan | When | Effect |
|-|-|-|
| `priority is "B", since "A" has no response clock` | The first entry wasn't usable. | A note. |
| `priority is "B", since "A" would make a clock overdue` | A later entry did better. | A note. |
| `"C" would make fewer clocks overdue` | A usable policy would do better than the one that the ticket got, whether or not it has a list. C is the closest of those that do best. | Only advice. The plan `{}` gets you this, and moves nothing differently. |
| `isn't among the tickets` | An id in the plan matches no ticket. | The exit code is 1, but no total changes. |

The program refuses each of these, with exit code 2:
- A priority that its desk lacks, even in a list that no ticket uses.
- An empty list, a name that's repeated in one, an unknown field, or a plan that can't be read.
- An `--out` that is the plan.
- Tickets that have no usable policy on their lists. Each one is named.

## Tolerance
`--tolerance MINUTES` counts small deadline moves instead of listing them. It takes a whole number
from 0 to 1440, and anything else is refused with exit code 2. The default is 0, which lists every
move. The written file is the same with any tolerance.

A deadline that moves earlier by that many minutes or fewer gets no `moves from` row. That's elapsed
time, from the rounded old deadline to the new one. If the new desk closes at 17:00, then under
`--tolerance 30` deadlines of 17:20 and 17:30:59 are counted, while 17:31 is listed, and so is 08:10
the next morning if the desk is still shut. The summary has the count, unless there are none:

    Moved earlier within the tolerance: 2 deadlines.

Each clock is judged by itself, so a ticket can count twice. A counted move is no note: a ticket
with no other note counts as moved exactly, and the exit code is 0 if nothing else is left to
report. The ticket's other rows stay, such as one for a negative credit.

**A move that makes its clock overdue is always listed,** however small, and isn't counted. With a
cutover at 17:10, the move from 17:20 to 17:00 keeps its row, which ends NOW OVERDUE.

## Limits
- The new desk has to accept a negative credit. A ticket can have more time left than its new policy
  allows in all, and nothing else keeps that time. Each one is reported.
- Every policy needs a resolution target. A huge number in its place is taken at its word. In office
  hours, 999,999 minutes costs little, 99,999,999 takes half a second for each ticket, and
  999,999,999 is past the year 9999.
- A ticket's present priority applies from its opening, even if it had another one then.
- A ticket whose status has no counterpart takes the first new status that pauses nothing, even if
  that's "Closed". So the order of the statuses matters.
- A deadline that's seconds after opening time moves back to the last closing time, even between
  identical desks.
- Closeness goes by targets before names, and ignores elapsed time. So Critical can become Low with
  no note, and an unanswered Low can become Critical, if only Critical times responses. A plan's
  lists limit where a ticket can go.
- An overdue clock that loses its pause keeps its overrun, and not the date that it missed.
- A response that was given, but that the old desk didn't time, is written as `met`.
- Name a zone by its place, as in `America/New_York`, since `EST` has no summer time. The zone data
  that's built in may differ from a desk's.

## What's proved, and what's only tested
The program is written in Stet, whose compiler can prove that a rule holds for every input. A test
only shows that it holds for the inputs that were tried. `stet prove --thorough` checks the proofs,
and `stet test --thorough --scripts` runs the tests.

In short, the work on the clocks is proved, and so is most of the choice of policy. Reading and
writing JSON, and the report's wording, are only tested. The proofs start from the desks, tickets
and plan once they've been read. They end at the tickets before they're turned back into JSON, and
at which rows the report has. They take on trust the claims of Stet's libraries, and the built-in
time zone data, which is as old as the toolchain that built the program.

### Proved: the clocks
These hold for every ticket that's written, under any plan or none. A working minute is one that
begins during a shift, by the wall clock of the calendar's zone, on a day that's no holiday.
- **No running deadline moves later.** Once it's rounded, one inside the new hours stays, and any
  other moves back to the closing time before it. Closing time counts as inside, and opening time
  doesn't.
- **An overdue ticket stays overdue,** even if it was only a second over. The overdue clock's credit
  uses up all of its new target.
- **A paused clock keeps exactly its remaining whole working minutes.**
- **A running clock keeps running.** A clock is paused just when its new status pauses it.
- **The credit gives the written deadline,** when it's counted on from the cutover in the new
  policy's calendar.
- **The old clocks are right to the second,** by the ticket's history, its old policy and that
  policy's calendar. A running clock is due once its target is used up, and a response after that is
  late.
- **Rounding gives a clock no time,** and takes less than a minute from it, however often it was
  paused.

The one exception is an untracked response, which has no credit, and which the new desk won't time.
That only happens if no new policy times responses. If it was overdue, its ticket is still written
as overdue.

### Proved: the choice of policy and status
- **A response that's owed stays timed,** if any new policy can time it.
- **A ticket with no list gets the nearest resolution target** of any usable policy. It keeps its
  targets, and its working minutes in the 365 days after the cutover, if one new policy has both.
- **Where the nearest targets tie,** such a ticket gets the closest policy by working minutes, then
  by name and then by order, unless that one can't time a response that's owed.
- **A ticket with a list gets the usable entry that makes the fewest of its clocks overdue.** Ties
  go to the first listed.
- **With a plan, a ticket has advice just if a usable policy would make fewer of its clocks
  overdue.** The advice names one that makes fewest. With no plan, there's no advice.
- **A ticket gets its status's counterpart,** unless there's none or that would pause a running
  clock.

### Proved: the output and the report
- **No ticket is lost.** The output has every ticket of the input, in order, with its original.
- **Only `--out` is changed.** It's saved once, and with exit code 2, nothing is saved.
- **A clock that the move makes overdue has a row that ends NOW OVERDUE,** under any tolerance, and
  even if rounding did it.
- **Each rounded deadline that moves is either listed or counted,** and never both. It's counted
  just if it moves by no more than the tolerance, and that move doesn't make it overdue.
- **Each of these has a row too:**
  - a negative credit, a pause that the move ends, and a clock that's untracked or added
  - a ticket that didn't get its status's counterpart
  - a ticket that didn't get the first policy on its list or, with no list, the closest
  - a piece of advice, and an id in the plan that matches no ticket.
- **The exit code is 1 if any of those rows is needed, and otherwise 0,** once the tickets are saved
  and the report is printed. With 0, every rounded clock has kept its pause and its minutes, or its
  deadline to within the tolerance.

### Proved: the checks on the tickets and the plan
- **The tickets fail their check** just for a repeated id, a priority or status that the old desk
  lacks, an empty history, or a time that's out of order or after the cutover. Then nothing is saved.
- **After that, a ticket's move only fails** for a deadline outside the years 0 to 9999.
- **A plan fails its check** just if it has a priority that its desk lacks, repeats a name in a list,
  or leaves a ticket with no usable policy on its list.

### Only tested
- **Reading.** The options and the JSON are read correctly, including shifts such as `09:00-17:00`.
  The command as a whole accepts valid input.
- **Refusing.** The command stops for a plan that fails its check, an `--at` that isn't on a whole
  minute, an option that's given twice, and an `--out` that's an input or the plan. A refusal exits
  with 2 and not 3, and names what's at fault.
- **Writing.** The moved tickets are turned into JSON correctly, and the file is the same with any
  tolerance. A crash leaves no half-written output.
- **The report's text.** Its order, layout and totals are right, and it prints no extra row. Of what
  a row says, only the ticket's id and NOW OVERDUE are proved. The count of moves within the
  tolerance is proved, but printing it isn't.
- **The remaining choices.** The proofs leave open:
  - how response targets count when resolution targets are equally near
  - which policy stands in for a closest one that can't time a response
  - which of several equally good policies is advised
  - which status a ticket gets if it can't have its counterpart.
- **What makes no difference.** A ticket with no list moves just as it would with no plan. Rewriting
  a new calendar, with the same working minutes, changes no priority and no advice.
- **Finishing.** The program ends without a panic, which is Stet's word for stopping at an internal
  error. It checks a few of its own facts as it runs, such as that a ticket's statuses follow each
  other with no gap, and would panic if one were false.

### Where the tests are
- Each module's tests are beside it in [src/](src). Those in `moving.tests` compare moves with clocks
  that tick, a second at a time on the old desk. They also compare a plan's choices and advice with
  trial moves to every usable policy.
- `src/main.tests` and [src/command/](src/command) run the whole command, with a file for each
  subject.
- `test/large_desk.py` checks 5,000 tickets, and every line about them in the report, against a
  separate model. It tries two cutovers, with and without seconds, a plan and a tolerance. The
  program moves those tickets in about half a second.
- `test/many_policies.py` checks the choices and advice for 5,000 tickets on desks of 200 policies,
  with and without ties and long lists. Each of those moves takes under a second.
- `test/example.sh` runs this page's two examples.
