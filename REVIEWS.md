# Reviews

## 2027-01-07, at 4077c51
One bug, which is slowness. I found no wrong deadline, credit or exit code, no lost ticket and no
panic.

### Bug: minutes of work when many policies have the same targets
**Input.** A desk with a policy for each of 200 customers, `C0` to `C199`. All have
`"response_minutes": 60`, `"resolution_minutes": 480` and one calendar, Monday to Friday
`09:00-17:00` in Europe/London. The one status is `open`. That file is both `--from` and `--to`.
There are 5,000 tickets, spread evenly over the policies and all opened at 2027-01-08T16:00:00Z,
with `--at 2027-01-08T18:00:00Z` and no plan.

**Right answer.** All move exactly, in a second or so. README.md gives half a second for 5,000
tickets, and no limit on policies. The same run takes 0.3 s if the resolution targets are 480, 481,
482 and so on.

**What it did.** It moved them all exactly, but took 142 s. At the spec's size, 600 tickets, it took
18 s. With 40 such policies, each on its own calendar, 600 tickets took 4 s and 5,000 took 32 s.

### For the owner to decide
README.md or NOTES.md allows each of these, and I saw each happen.
1. **A ticket can be given a status such as "Closed".** If its status has no counterpart, it gets the
   first that pauses nothing. With new statuses `Closed`, `open` and `Pending`, in that order, a
   waiting ticket was written as `Closed`. A misspelled name in `replaces` is accepted, and also
   sends tickets to that first status. Each ticket has a row, but README.md doesn't say that the
   order of the statuses matters.
2. **A few seconds can cost a weekend, even between identical desks.** With hours of 09:00-17:00 and
   a target of 240 minutes, a ticket opened on Friday at 13:00:30 is due on Monday at 09:00:30. After
   a cutover on Saturday it's due on Friday at 17:00, and its row ends NOW OVERDUE.
3. **An unanswered ticket can jump to the top priority.** If only `Critical` times responses on the
   new desk, an unanswered `Low` ticket goes there, although the new `Low` has its resolution target.
   It has a row, and keeps its deadlines by negative credits.
4. **A second `--plan` drops the first without a word.** Someone who passes one plan for priorities
   and one for ids loses the first. Likewise, `--tolerance bad --tolerance 5` is accepted.
5. **The time zone data may differ from the desks'.** The program's (2026f) keeps Havana on summer
   time through the winter of 2026-27, and 2025b doesn't. If a desk has the older data, its clocks
   there can be an hour out from the program's. Nothing that's printed names the version.
6. **`--tolerance` lists a small move that makes its clock overdue,** though the ticket says that
   every small move is counted. This is the open question in NOTES.md. I'd keep it, since otherwise
   a ticket would become overdue with exit code 0.
7. **One name that's repeated inside `details` stops the whole move,** and the message, "has a
   duplicate key in an object", names neither the ticket nor the key.

### What I tried
- 150,000 random tickets over 1,000 pairs of desks, against a model of my own. They had seconds,
  pauses, plans, tolerances, overlapping shifts, and clock changes in 14 zones. Every written ticket,
  `moves from` row, count within the tolerance, number of NOW OVERDUE rows and exit code agreed, once
  the model had the program's data for Havana. No two policies of a desk tied.
- The tolerance's edges, with the cutover before, at and after closing time, and 13 odd values.
- JSON that's empty, cut short, doubled, deeply nested or has a byte-order mark. Huge numbers, escapes
  and a whole export inside `details`. Odd ids, shifts, zones, holidays, targets and plans, and times
  in the years 0, 1, 1900 and 9999.
- `--out` as an input by a symbolic link, a hard link and /dev/stdin, and as a folder, a device or a
  dangling link. Input from a pipe, the output as input, and a full disk for the report.
- 100,000 tickets with a plan and a tolerance (22 s), a history of 100,000 entries, and huge targets.

## 2027-01-07, at 1fbff23
A second review of the same code, which looked where the first didn't. Two bugs: a wrong priority,
and slowness. I found no wrong deadline or credit, no lost ticket and no panic.

### Bug: the order of a calendar's holidays changes a ticket's priority
**Input.** Both desks have the policies `Acme` and `Zenith`, in that order, each with
`"resolution_minutes": 480` and its own calendar, `acme` or `zenith`. All four calendars are Monday
to Friday `09:00-17:00` in Europe/London, with the holidays `["2026-12-25", "2027-01-01"]`, except
that the new `acme` lists them as `["2027-01-01", "2026-12-25"]`. One `Acme` ticket has been `open`
since 2027-01-08T16:00:00Z, with `--at 2027-01-08T18:00:00Z` and no plan.

**Right answer.** `Acme`, as it is when the holidays are in the first order. Both new policies have
the ticket's targets, zone, hours and holidays, and NOTES.md gives that tie to the same priority.

**What it did.** It wrote the ticket under `Zenith`, the other customer's policy, counted it as
moved exactly and exited with 0. The only sign is `Acme  ->  Zenith` under Policies. The same
happens if the new `acme` repeats a holiday, writes its day as `09:00-13:00` and `13:00-17:00`, or
calls its zone `GB`.

### Bug: advice takes over a minute on a desk with many policies
No two policies have the same targets here, unlike in the first review's bug.

**Input.** Both desks have the policies `C0` to `C199`, with `"response_minutes": 60` and resolution
targets of 480, 481, 482 and so on. The old desk works every day `00:00-24:00`, and the new one
Monday to Friday `09:00-17:00`, both in Europe/London. The new desk also has `Cover`, with targets of
30 and 240 and the old hours. There are 5,000 unanswered tickets, spread evenly over the policies and
all `open` since 2027-01-08T17:30:00Z, with `--at 2027-01-08T18:00:00Z` and the plan `{}`.

**Right answer.** Each ticket is advised `Cover`, in a second or so. The same move takes 0.3 s with
no plan, and 0.7 s with a plan that lists each priority's namesake and then `Cover`.

**What it did.** The advice was right, but took 84 s. 600 tickets took 11 s. With only `C0` to `C9`
and `Cover`, 5,000 took 5 s.

### For the owner to decide
README.md and NOTES.md allow each of these, or don't speak of it, and I saw each happen.
1. **A `Critical` ticket can become `Low` with exit code 0.** A waiting ticket had 1,440 minutes left
   around the clock. It went to `Low`, with 1,440 office minutes, and not to `Critical`, with 1,200
   around the clock. So its one day becomes three working days. It has no row and no advice.
2. **An overdue ticket that loses its pause gets a later deadline than the one it missed.** One ran
   out on 1 December and was paused a working hour later. With no such pause on the new desk, it was
   written as due on 8 January at 16:00. It stays overdue and has a row, but neither that nor its
   clock gives the first date.
3. **The zone `EST` is accepted, and has no summer time.** With that for an old desk in New York, a
   deadline in July was written an hour later than with America/New_York, with exit code 0.
   README.md doesn't say how to name a zone.
4. **Dropping past holidays can change a ticket's priority.** In the first bug's input, a new `acme`
   with neither holiday also loses its ticket to `Zenith`, though both dates are before the cutover.
5. **A response that nothing timed is written as `met`,** even one that took a year and goes to a
   policy that allows 30 minutes. That could flatter the new desk's figures.
6. **Some refusals don't say where to look.** A bad zone or shift is at `calendars.*`, without the
   calendar's name. One Latin-1 byte in a ticket gives only "must be JSON in UTF-8".
7. **`--out moved.json > moved.json` loses the report without a word.** The tickets are written, and
   the exit code is the usual 1, and not 3.

### What I tried
- 72,000 random tickets over 3,000 pairs of desks whose policies often tied, with random statuses,
  `replaces`, plans and tolerances, and cutovers near clock changes, a leap day and in 2040. Every
  written ticket, exit code and line of the report, in order, agreed with a model of my own. Like
  the program, the model took two calendars to be the same only if they were written alike.
- A deadline on each day of 2027 in 598 zones, against Python's data (2025b). 585 agreed. The rest
  are Havana, as before, and zones in Morocco and in western and central Canada, such as Vancouver,
  whose clocks don't change that year in the program's data. I couldn't check which data is right.
- 20,000 random `details` with odd spacing, escapes and numbers, which all came through. Control
  characters in ids and names, UTF-16, repeated names in a desk or a plan, and 5,000 faults at once.
- 60 runs that were sent a signal, of which 27 were cut short, eight runs at once with one `--out`,
  and a limit on file size. The output was always the old file or the whole new one.
- Odd file names and orders of options, `--out /dev/stdout`, and a closed standard output.
- 3,000 holidays, tickets opened in 1970, and huge targets on paused tickets. A target of
  999,999,999 is accepted for those, and takes nearly a second each.
