// Which moves of a deadline --tolerance counts, and which it leaves listed.
import server/scenarios { CommandResult }
import ../desk { Desk, Status }
import ../main { move_at, placements, with_inputs }
import ../samples { answered_on, friday, office, thursday, ticket_json, ticket_on }
import ./desks { office_desk, open_status, policy, utc_desk }

const long_day_desk = Desk {
  ..utc_desk(
    [
      policy("P2", "office", response: 60, resolution: 480),
      policy("P3", "office", response: 60, resolution: 660),
    ],
    shift: "08:00-18:00",
  ),
  statuses: [open_status, Status { name: "supplier" }],
}

const short_day_desk = Desk {
  ..utc_desk(
    [
      policy("High", "office", response: 60, resolution: 480),
      policy("Urgent", "office", response: 15, resolution: 240),
    ],
    shift: "09:00-17:00",
  ),
  statuses: [
    open_status,
    Status { name: "Pending", pauses: [:response, :resolution], replaces: ["supplier"] },
  ],
}

test "a move of up to the tolerance is counted, and one of a minute more is listed" with scenarios {
  tickets = [
    answered_on(thursday, "A", "P2", "09:20 open"),
    answered_on(thursday, "B-30", "P2", "09:30 open"),
    answered_on(thursday, "C", "P2", "09:31 open"),
  ]
  with_inputs(long_day_desk, short_day_desk, tickets, () => {
    expect move_at(thursday, "12:00", tolerance: 30) == CommandResult {
      exit_code: 1,
      stdout: `
        Moved 3 tickets: 2 exactly, 1 with notes.
        Overdue: 0 before the move, 0 after.
        Moved earlier within the tolerance: 2 deadlines.

        Policies
          P2  ->  High  3 tickets

        Promises
          C  resolution moves from Thu 2027-01-07 17:31 UTC, outside the new hours, to Thu 2027-01-07 17:00 UTC

        `,
    }

    expect placements() == ["High 180", "High 180", "High 180"]
  })
}

test "a counted move is no note" with scenarios {
  with_inputs(
    long_day_desk,
    short_day_desk,
    [answered_on(thursday, "A", "P2", "09:20 open")],
    () => {
      expect move_at(thursday, "12:00", tolerance: 1440) == CommandResult {
        stdout: `
          Moved 1 ticket: 1 exactly, 0 with notes.
          Overdue: 0 before the move, 0 after.
          Moved earlier within the tolerance: 1 deadline.

          Policies
            P2  ->  High  1 ticket

          `,
      }

      expect placements() == ["High 180"]
    },
  )
}

test "a move is measured in elapsed time, and not in working time" with scenarios {
  with_inputs(
    long_day_desk,
    short_day_desk,
    [answered_on(thursday, "D", "P2", "10:10 open")],
    () => {
      expect move_at(thursday, "12:00", tolerance: 120) == CommandResult {
        exit_code: 1,
        stdout: `
          Moved 1 ticket: 0 exactly, 1 with notes.
          Overdue: 0 before the move, 0 after.

          Policies
            P2  ->  High  1 ticket

          Promises
            D  resolution moves from Fri 2027-01-08 08:10 UTC, outside the new hours, to Thu 2027-01-07 17:00 UTC

          `,
      }

      expect placements() == ["High 180"]
    },
  )
}

test "a move is measured from the rounded deadline, and its clock's other rows stay"
    with scenarios {
  with_inputs(
    long_day_desk,
    short_day_desk,
    [answered_on(thursday, "E", "P2", "09:30:59 open")],
    () => {
      plan = `{"tickets": {"E": ["Urgent"]}}`
      expect move_at(thursday, "12:00", plan, tolerance: 30) == CommandResult {
        exit_code: 1,
        stdout: `
          Moved 1 ticket: 0 exactly, 1 with notes.
          Overdue: 0 before the move, 0 after.
          Rounded down to a whole minute: 1 clock.
          Moved earlier within the tolerance: 1 deadline.
          Placed by the plan: 1 ticket, 0 by a later choice.

          Policies
            P2  ->  Urgent  1 ticket

          Promises
            E  resolution has 1h00m more than its policy allows, so its credit is negative

          `,
      }

      expect placements() == ["Urgent -60"]
    },
  )
}

test "each of a ticket's clocks is counted, even one that was overdue already" with scenarios {
  with_inputs(
    long_day_desk,
    short_day_desk,
    [ticket_json("F", "P3", ["2027-01-06 16:15 supplier"])],
    () => {
      expect move_at(thursday, "12:00", tolerance: 15) == CommandResult {
        exit_code: 1,
        stdout: `
          Moved 1 ticket: 0 exactly, 1 with notes.
          Overdue: 1 before the move, 1 after.
          Moved earlier within the tolerance: 2 deadlines.

          Policies
            P3  ->  High  1 ticket

          Pauses
            F  status is "open", since "Pending" would pause a running clock

          `,
      }

      expect placements() == ["High 180"]
    },
  )
}

test "a tolerance of 0 counts nothing, just like none" with scenarios {
  with_inputs(
    long_day_desk,
    short_day_desk,
    [
      answered_on(thursday, "G", "P2", "09:01 open"),
      answered_on(thursday, "H", "P2", "09:00 open"),
    ],
    () => {
      expect move_at(thursday, "12:00", tolerance: each(some(0), none)) == CommandResult {
        exit_code: 1,
        stdout: `
          Moved 2 tickets: 1 exactly, 1 with notes.
          Overdue: 0 before the move, 0 after.

          Policies
            P2  ->  High  2 tickets

          Promises
            G  resolution moves from Thu 2027-01-07 17:01 UTC, outside the new hours, to Thu 2027-01-07 17:00 UTC

          `,
      }

      expect placements() == ["High 180", "High 180"]
    },
  )
}

test "no tolerance hides a move that makes its clock overdue" with scenarios {
  // It moves from 17:20 to 17:00.
  with_inputs(
    long_day_desk,
    short_day_desk,
    [answered_on(thursday, "A", "P2", "09:20 open")],
    () => {
      at = each("17:00", "17:10", "17:19")
      outcome = move_at(thursday, at, tolerance: each(20, 1440))
      expect outcome.exit_code == 1 and outcome.stdout.ends_with(", and is NOW OVERDUE\n")
      expect outcome == move_at(thursday, at)
    },
  )
}

test "of two small moves to closing time, only the one that passes the cutover is listed"
    with scenarios {
  from = office_desk(response: none, resolution: 480, hours: office("08:00-18:00"))
  to = office_desk(response: none, resolution: 480, hours: office("09:00-17:00"))
  tickets = [
    ticket_on(friday, "A", "P1", ["09:20 open"]),
    ticket_on(friday, "B", "P1", ["09:05 open"]),
  ]

  with_inputs(from, to, tickets, () => {
    expect move_at(friday, "17:10", tolerance: 30) == CommandResult {
      exit_code: 1,
      stdout: `
        Moved 2 tickets: 1 exactly, 1 with notes.
        Overdue: 1 before the move, 2 after.
        Moved earlier within the tolerance: 1 deadline.

        Policies
          P1  ->  P1  2 tickets

        Promises
          A  resolution moves from Fri 2027-01-08 17:20 GMT, outside the new hours, to Fri 2027-01-08 17:00 GMT, and is NOW OVERDUE

        `,
    }

    expect placements() == ["P1 480", "P1 480"]
  })
}

test "a clock that rounding makes overdue keeps that row, and its move is counted" with scenarios {
  with_inputs(
    long_day_desk,
    short_day_desk,
    [answered_on(thursday, "A", "P2", "09:20:30 open")],
    () => {
      expect move_at(thursday, "17:20", tolerance: 20) == CommandResult {
        exit_code: 1,
        stdout: `
          Moved 1 ticket: 0 exactly, 1 with notes.
          Overdue: 0 before the move, 1 after.
          Rounded down to a whole minute: 1 clock.
          Moved earlier within the tolerance: 1 deadline.

          Policies
            P2  ->  High  1 ticket

          Promises
            A  resolution has under a minute left, and is NOW OVERDUE

          `,
      }
    },
  )
}
