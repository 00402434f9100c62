// Where a plan's lists send tickets, and the ids in a plan that match no ticket.
import server/scenarios { CommandResult }
import ../main { move_at, placements, with_inputs }
import ../samples { thursday, ticket_json, ticket_on }
import ./desks { five_policy_desk, policy, two_policy_desk, with_policy }

// In office hours, A's deadline can be kept, and B's moves back past the cutover.
const ticket_a = ticket_on(thursday, "A", "P2", ["12:00 open"], responded: "12:10")
const ticket_b = ticket_on(thursday, "B", "P2", ["07:00 open"], responded: "07:10")
const ticket_g = ticket_on(thursday, "G", "P3", ["09:00 open"], responded: "09:30")

test "a ticket takes its first entry, unless a later one saves a promise" with scenarios {
  ticket_c = ticket_on(thursday, "C", "P2", ["17:30 open"], responded: "17:40")
  with_inputs(two_policy_desk, five_policy_desk, [ticket_a, ticket_b, ticket_c], () => {
    expect move_at(thursday, "18:00", plan: `{"priorities": {"P2": ["High", "Urgent", "Cover"]}}`)
      == CommandResult {
        exit_code: 1,
        stdout: `
          Moved 3 tickets: 1 exactly, 2 with notes.
          Overdue: 0 before the move, 0 after.
          Placed by the plan: 3 tickets, 1 by a later choice.

          Policies
            P2  ->  High    2 tickets
            P2  ->  Urgent  1 ticket

          Promises
            B  resolution has 9h00m more than its policy allows, so its credit is negative
            C  resolution moves from Fri 2027-01-08 17:30 UTC, outside the new hours, to Fri 2027-01-08 17:00 UTC

          Plan
            B  priority is "Urgent", since "High" would make a clock overdue

          `,
      }

    expect placements() == ["High 300", "Urgent -540", "High 0"]
  })
}

test "getting the first entry is no note, and a ticket with no list takes the closest"
    with scenarios {
  with_inputs(two_policy_desk, five_policy_desk, [ticket_a, ticket_g], () => {
    expect move_at(thursday, "18:00", plan: `{"priorities": {"P2": ["High"]}}`) == CommandResult {
      stdout: `
        Moved 2 tickets: 2 exactly, 0 with notes.
        Overdue: 0 before the move, 0 after.
        Placed by the plan: 1 ticket, 0 by a later choice.

        Policies
          P2  ->  High    1 ticket
          P3  ->  Normal  1 ticket

        `,
    }

    expect placements() == ["High 300", "Normal 480"]
  })
}

test "an overdue response hides no other clock, and rounding decides nothing" with scenarios {
  tickets = [
    ticket_on(thursday, "D", "P2", ["07:00 open"]),
    ticket_json("E", "P2", ["2027-01-06 18:00:30 open"], responded: "2027-01-06 18:10"),
  ]

  with_inputs(two_policy_desk, five_policy_desk, tickets, () => {
    expect move_at(thursday, "18:00", plan: `{"priorities": {"P2": ["High", "Cover"]}}`)
      == CommandResult {
        exit_code: 1,
        stdout: `
          Moved 2 tickets: 0 exactly, 2 with notes.
          Overdue: 1 before the move, 2 after.
          Rounded down to a whole minute: 1 clock.
          Placed by the plan: 2 tickets, 1 by a later choice.

          Policies
            P2  ->  Cover  1 ticket
            P2  ->  High   1 ticket

          Promises
            D  resolution has 1h00m more than its policy allows, so its credit is negative
            E  resolution moves from Thu 2027-01-07 18:00 UTC, outside the new hours, to Thu 2027-01-07 17:00 UTC
            E  resolution has under a minute left, and is NOW OVERDUE

          Plan
            D  priority is "Cover", since "High" would make a clock overdue

          `,
      }

    expect placements() == ["Cover -60", "High 480"]
  })
}

test "a response that's owed, running or paused, skips an entry that can't time it" with scenarios {
  tickets = [
    ticket_on(thursday, "F", "P3", ["16:00 open"]),
    ticket_g,
    ticket_on(thursday, "H", "P3", ["15:00 open", "15:30 waiting"]),
  ]

  with_inputs(two_policy_desk, five_policy_desk, tickets, () => {
    expect move_at(thursday, "18:00", plan: `{"priorities": {"P3": ["Low", "Normal"]}}`)
      == CommandResult {
        exit_code: 1,
        stdout: `
          Moved 3 tickets: 1 exactly, 2 with notes.
          Overdue: 0 before the move, 0 after.
          Placed by the plan: 3 tickets, 2 by a later choice.

          Policies
            P3  ->  Low     1 ticket
            P3  ->  Normal  2 tickets

          Plan
            F  priority is "Normal", since "Low" has no response clock
            H  priority is "Normal", since "Low" has no response clock

          `,
      }

    expect placements() == ["Normal 60", "Low 3840", "Normal 30"]
  })
}

test "only a ticket with no list has a row about its priority under Clocks" with scenarios {
  // Low is now the closest to P3.
  var to = with_policy(five_policy_desk, policy("Low", "office", response: none, resolution: 1440))
  to = with_policy(to, policy("Normal", "office", response: 240, resolution: 1500))
  tickets = ["listed", "unlisted"].map(id => ticket_on(thursday, id, "P3", ["16:00 open"]))
  with_inputs(two_policy_desk, to, tickets, () => {
    expect move_at(thursday, "18:00", plan: `{"tickets": {"listed": ["Normal"]}}`).stdout.ends_with(
      "\nClocks\n  unlisted  priority is \"Normal\", since \"Low\" has no response clock\n"
    )
  })
}

test "an id that matches no ticket makes the exit code 1, and changes no total" with scenarios {
  with_inputs(two_policy_desk, five_policy_desk, [ticket_a], () => {
    plan = `{"priorities": {"P2": ["High"]}, "tickets": {"Z9": ["Low"], "A": ["Normal"], "Z10": ["High"]}}`
    expect move_at(thursday, "18:00", plan) == CommandResult {
      exit_code: 1,
      stdout: `
        Moved 1 ticket: 1 exactly, 0 with notes.
        Overdue: 0 before the move, 0 after.
        Placed by the plan: 1 ticket, 0 by a later choice.

        Policies
          P2  ->  Normal  1 ticket

        Plan
          Z10  isn't among the tickets
          Z9   isn't among the tickets

        `,
    }

    expect placements() == ["Normal 1260"]
  })
}

test "ids that match no ticket come last, in code point order" with scenarios {
  with_inputs(two_policy_desk, five_policy_desk, [ticket_b], () => {
    lists = ["😀", "b", "Ａ", "é", "A"].map(id => "\"{id}\": [\"Low\"]")
    expect move_at(thursday, "18:00", plan: `{"tickets": {` + lists.join(", ") + "}}").stdout
      .ends_with(`
        Plan
          B   "Cover" would make fewer clocks overdue
          A   isn't among the tickets
          b   isn't among the tickets
          é   isn't among the tickets
          Ａ  isn't among the tickets
          😀  isn't among the tickets

        `)
  })
}
