// The advice that the report gives when there's a plan.
import server/scenarios { CommandResult }
import ../calendar { Calendar }
import ../main { move_at, placements, with_inputs }
import ../samples { always_open, friday, office, thursday, ticket_on }
import ./desks { desk_of, five_policy_desk, policy, two_policy_desk, with_policy }

test "a ticket is told of a policy that would save a promise, list or no list" with scenarios {
  tickets = ["B", "B2"].map(id => ticket_on(thursday, id, "P2", ["07:00 open"], responded: "07:10"))
  with_inputs(two_policy_desk, five_policy_desk, tickets, () => {
    expect move_at(thursday, "18:00", plan: `{"tickets": {"B": ["High", "Normal"]}}`)
      == CommandResult {
        exit_code: 1,
        stdout: `
          Moved 2 tickets: 0 exactly, 2 with notes.
          Overdue: 0 before the move, 2 after.
          Placed by the plan: 1 ticket, 0 by a later choice.

          Policies
            P2  ->  High    1 ticket
            P2  ->  Normal  1 ticket

          Promises
            B   resolution moves from Fri 2027-01-08 07:00 UTC, outside the new hours, to Thu 2027-01-07 17:00 UTC, and is NOW OVERDUE
            B2  resolution moves from Fri 2027-01-08 07:00 UTC, outside the new hours, to Thu 2027-01-07 17:00 UTC, and is NOW OVERDUE

          Plan
            B   "Cover" would make fewer clocks overdue
            B2  "Cover" would make fewer clocks overdue

          `,
      }

    expect placements() == ["High 480", "Normal 1440"]
  })
}

test "an empty plan adds its line and its advice, and changes nothing else" with scenarios {
  tickets = [
    ticket_on(thursday, "A", "P2", ["12:00 open"], responded: "12:10"),
    ticket_on(thursday, "B", "P2", ["07:00 open"], responded: "07:10"),
  ]

  with_inputs(two_policy_desk, five_policy_desk, tickets, () => {
    planned = move_at(thursday, "18:00", plan: "\{}")
    saved = scenarios.read_file("moved")
    plain = move_at(thursday, "18:00")
    expect scenarios.read_file("moved") == saved
    line = "Placed by the plan: 0 tickets, 0 by a later choice.\n"
    advice = "\nPlan\n  B  \"Cover\" would make fewer clocks overdue\n"
    expect planned == CommandResult {
      ..plain,
      stdout: plain.stdout.replace(" after.\n", " after.\n{line}") + advice,
    }
  })
}

test "a later choice can have advice too, which names a policy that loses fewest" with scenarios {
  // It's due at 18:30, and at 08:00 the next day. High loses both, and Early only the first.
  ticket = ticket_on(thursday, "A", "P2", ["17:30 open"])
  from = with_policy(two_policy_desk, policy("P2", "always", response: 60, resolution: 870))
  var to = five_policy_desk
  to.calendars["early"] = office("07:00-17:00")
  to.policies.push(policy("Early", "early", response: 240, resolution: 870))
  with_inputs(from, to, [ticket], () => {
    plan = `{"tickets": {"A": ["High", "Early"]}}`
    expect move_at(thursday, "18:00", plan).stdout.ends_with(`
      Plan
        A  priority is "Early", since "High" would make a clock overdue
        A  "Cover" would make fewer clocks overdue

      `)
  })
}

test "advice goes by working minutes too, and by each ticket's own clocks" with scenarios {
  tickets = [
    ticket_on(friday, "A", "P1", ["17:30 open"]),
    ticket_on(friday, "B", "P1", ["17:30 open"], responded: "17:40"),
    ticket_on(friday, "C", "P1", ["09:00 open"], responded: "09:10"),
  ]

  calendars: List<(Text, Calendar)> = [
    ("office", office()),
    ("evening", office("20:00-22:00")),
    ("utc", always_open("UTC")),
    ("always", always_open()),
  ]

  from =
    desk_of([("always", always_open())], [policy("P1", "always", response: 60, resolution: 480)])
  to = desk_of(calendars, [
    policy("Office", "office", response: 60, resolution: 480),
    policy("Cover", "utc", response: 30, resolution: 240),
    policy("Spare", "always", response: 30, resolution: 240),
    policy("Evening", "evening", response: 60, resolution: 600),
  ])

  with_inputs(from, to, tickets, () => {
    expect move_at(friday, "18:00", plan: "\{}") == CommandResult {
      exit_code: 1,
      stdout: `
        Moved 3 tickets: 1 exactly, 2 with notes.
        Overdue: 1 before the move, 3 after.
        Placed by the plan: 0 tickets, 0 by a later choice.

        Policies
          P1  ->  Office  3 tickets

        Promises
          A  response moves from Fri 2027-01-08 18:30 GMT, outside the new hours, to Fri 2027-01-08 17:00 GMT, and is NOW OVERDUE
          A  resolution moves from Sat 2027-01-09 01:30 GMT, outside the new hours, to Fri 2027-01-08 17:00 GMT, and is NOW OVERDUE
          B  resolution moves from Sat 2027-01-09 01:30 GMT, outside the new hours, to Fri 2027-01-08 17:00 GMT, and is NOW OVERDUE

        Plan
          A  "Cover" would make fewer clocks overdue
          B  "Evening" would make fewer clocks overdue

        `,
    }

    expect placements() == ["Office 480", "Office 480", "Office 480"]
  })
}
