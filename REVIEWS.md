# Reviews

## 2027-01-07, at 4077c51
One bug, which is slowness. I found no wrong deadline, credit or exit code, no lost ticket and no
panic.

### Bug: minutes of work when many policies have the same targets
**Input.** A desk with a policy for each of 200 customers, `C0` to `C199`. All have
`"response_minutes": 60`, `"resolution_minutes": 480` and one calendar, Monday to Friday
`09:00-17:00` in Europe/London. The one status is `open`. That file is both `--from` and `--to`.
There are 5,000 tickets, spread evenly over the policies and all opened at 2027-01-08T16:00:00Z,
with `--at 2027-01-08T18:00:00Z` and no plan.

**Right answer.** All move exactly, in a second or so. README.md gives half a second for 5,000
tickets, and no limit on policies. The same run takes 0.3 s if the resolution targets are 480, 481,
482 and so on.

**What it did.** It moved them all exactly, but took 142 s. At the spec's size, 600 tickets, it took
18 s. With 40 such policies, each on its own calendar, 600 tickets took 4 s and 5,000 took 32 s.

### For the owner to decide
README.md or NOTES.md allows each of these, and I saw each happen.
1. **A ticket can be given a status such as "Closed".** If its status has no counterpart, it gets the
   first that pauses nothing. With new statuses `Closed`, `open` and `Pending`, in that order, a
   waiting ticket was written as `Closed`. A misspelled name in `replaces` is accepted, and also
   sends tickets to that first status. Each ticket has a row, but README.md doesn't say that the
   order of the statuses matters.
2. **A few seconds can cost a weekend, even between identical desks.** With hours of 09:00-17:00 and
   a target of 240 minutes, a ticket opened on Friday at 13:00:30 is due on Monday at 09:00:30. After
   a cutover on Saturday it's due on Friday at 17:00, and its row ends NOW OVERDUE.
3. **An unanswered ticket can jump to the top priority.** If only `Critical` times responses on the
   new desk, an unanswered `Low` ticket goes there, although the new `Low` has its resolution target.
   It has a row, and keeps its deadlines by negative credits.
4. **A second `--plan` drops the first without a word.** Someone who passes one plan for priorities
   and one for ids loses the first. Likewise, `--tolerance bad --tolerance 5` is accepted.
5. **The time zone data may differ from the desks'.** The program's (2026f) keeps Havana on summer
   time through the winter of 2026-27, and 2025b doesn't. If a desk has the older data, its clocks
   there can be an hour out from the program's. Nothing that's printed names the version.
6. **`--tolerance` lists a small move that makes its clock overdue,** though the ticket says that
   every small move is counted. This is the open question in NOTES.md. I'd keep it, since otherwise
   a ticket would become overdue with exit code 0.
7. **One name that's repeated inside `details` stops the whole move,** and the message, "has a
   duplicate key in an object", names neither the ticket nor the key.

### What I tried
- 150,000 random tickets over 1,000 pairs of desks, against a model of my own. They had seconds,
  pauses, plans, tolerances, overlapping shifts, and clock changes in 14 zones. Every written ticket,
  `moves from` row, count within the tolerance, number of NOW OVERDUE rows and exit code agreed, once
  the model had the program's data for Havana. No two policies of a desk tied.
- The tolerance's edges, with the cutover before, at and after closing time, and 13 odd values.
- JSON that's empty, cut short, doubled, deeply nested or has a byte-order mark. Huge numbers, escapes
  and a whole export inside `details`. Odd ids, shifts, zones, holidays, targets and plans, and times
  in the years 0, 1, 1900 and 9999.
- `--out` as an input by a symbolic link, a hard link and /dev/stdin, and as a folder, a device or a
  dangling link. Input from a pipe, the output as input, and a full disk for the report.
- 100,000 tickets with a plan and a tolerance (22 s), a history of 100,000 entries, and huge targets.
