Moved 5 tickets: 2 exactly, 3 with notes.
Overdue: 1 before the move, 2 after.

Policies
  P1  ->  High    1 ticket
  P2  ->  High    1 ticket
  P3  ->  Normal  3 tickets

Promises
  INC-102  resolution moves from Sat 2027-01-09 11:00 GMT, outside the new hours, to Fri 2027-01-08 17:00 GMT, and is NOW OVERDUE
  INC-104  resolution has 5h00m more than its policy allows, so its credit is negative

Pauses
  INC-104  resolution is no longer paused: it has 29h00m left, and is due Thu 2027-01-14 14:00 GMT
  INC-105  status is "Active", since "Pending" would pause a running clock
