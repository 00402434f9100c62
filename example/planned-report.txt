Moved 5 tickets: 1 exactly, 4 with notes.
Overdue: 1 before the move, 1 after.
Placed by the plan: 3 tickets, 1 by a later choice.

Policies
  P1  ->  Weekend  1 ticket
  P2  ->  High     1 ticket
  P3  ->  High     1 ticket
  P3  ->  Normal   2 tickets

Promises
  INC-103  resolution has 9h00m more than its policy allows, so its credit is negative
  INC-104  resolution has 5h00m more than its policy allows, so its credit is negative

Pauses
  INC-104  resolution is no longer paused: it has 29h00m left, and is due Thu 2027-01-14 14:00 GMT
  INC-105  status is "Active", since "Pending" would pause a running clock

Plan
  INC-102  priority is "Weekend", since "High" would make a clock overdue
  INC-99   isn't among the tickets
