// The old desk's seconds, and how they're rounded to the new desk's minutes.
import server/scenarios { CommandResult }
import ../desk { Desk }
import ../main { move_at, with_inputs, written }
import ../samples { friday, old_desk, ticket_json, ticket_on }
import ./desks { office_desk, open_status }

const hour_desk = office_desk(response: none, resolution: 60)

// What's written for a resolution clock on that desk. One with no deadline is paused.
fn resolution(credit: Int, due: Str? = none) -> Text {
  (state, deadline) = match due {
    some(time) => ("running", `,"deadline":"2027-01-08T` + time + `:00Z"`)
    none => ("paused", "")
  }

  `"resolution":{"state":"`
    + state
    + `","target_minutes":60,`
    + "\"credit_minutes\":{credit},\"minutes_left\":{60 - credit}{deadline}}"
}

// The report on one ticket that had one clock rounded, and wasn't overdue before the move.
fn noted(overdue_after: Int, section: Str, rows: [Str]) -> CommandResult {
  CommandResult {
    exit_code: 1,
    stdout: "Moved 1 ticket: 0 exactly, 1 with notes.\n"
      + "Overdue: 0 before the move, {overdue_after} after.\n"
      + "Rounded down to a whole minute: 1 clock.\n\nPolicies\n  P1  ->  P1  1 ticket\n"
      + "\n{section}\n{rows.map(row => "  A  {row}\n").join("")}",
  }
}

test "the seconds of each stretch add up, and can make a ticket overdue" with scenarios {
  history = ["09:00 open", "09:29:59 waiting", "10:00 open", "10:20:59 waiting", "11:50 open"]
  with_inputs(hour_desk, hour_desk, [ticket_on(friday, "A", "P1", history)], () => {
    expect move_at(friday, "12:00") == CommandResult {
      stdout: "Moved 1 ticket: 1 exactly, 0 with notes.\nOverdue: 1 before the move, 1 after.\n"
        + "Rounded down to a whole minute: 1 clock.\n\nPolicies\n  P1  ->  P1  1 ticket\n",
    }

    expect written(0).contains(`"overdue":true,` + resolution(61, due: "11:59"))
  })
}

test "a paused clock with 30 seconds left arrives overdue" with scenarios {
  with_inputs(
    hour_desk,
    hour_desk,
    [ticket_on(friday, "A", "P1", ["09:00 open", "09:59:30 waiting"])],
    () => {
      expect move_at(friday, "12:00")
        == noted(1, "Promises", ["resolution has under a minute left, and is NOW OVERDUE"])
      expect written(0).contains(`"overdue":true,` + resolution(60))
    },
  )
}

test "a running clock with 20 seconds left arrives overdue" with scenarios {
  with_inputs(hour_desk, hour_desk, [ticket_on(friday, "A", "P1", ["11:00:20 open"])], () => {
    expect move_at(friday, "12:00")
      == noted(1, "Promises", ["resolution has under a minute left, and is NOW OVERDUE"])
    expect written(0).contains(`"overdue":true,` + resolution(60, due: "12:00"))
  })
}

test "a deadline 30 seconds after opening time moves back to closing time" with scenarios {
  with_inputs(hour_desk, hour_desk, [ticket_on(friday, "A", "P1", ["16:00:30 open"])], () => {
    row = "resolution moves from Mon 2027-01-11 09:00 GMT, outside the new hours, to Fri 2027-01-08 17:00 GMT"
    expect move_at(friday, "16:30") == noted(0, "Promises", [row])
    expect written(0).contains(`"overdue":false,` + resolution(30, due: "17:00"))
  })
}

test "fractions, and seconds outside working hours, leave nothing to round" with scenarios {
  tickets = [
    ticket_on(friday, "A", "P1", ["09:00:40.900 open", "09:20:40.100 waiting"]),
    ticket_on(friday, "B", "P1", ["08:59:30 open", "09:10 waiting"]),
  ]

  with_inputs(hour_desk, hour_desk, tickets, () => {
    expect move_at(friday, "12:00") == CommandResult {
      stdout: "Moved 2 tickets: 2 exactly, 0 with notes.\nOverdue: 0 before the move, 0 after.\n"
        + "\nPolicies\n  P1  ->  P1  2 tickets\n",
    }

    expect written(0).contains(resolution(20)) and written(1).contains(resolution(10))
  })
}

test "a response at its deadline is met, and one a second later is missed" with scenarios {
  timed = office_desk(response: 30, resolution: 60)
  tickets = [
    ticket_on(friday, "A", "P1", ["11:10:30 open"], responded: "11:40:30"),
    ticket_on(friday, "B", "P1", ["11:10:30 open"], responded: "11:40:31"),
  ]

  with_inputs(timed, timed, tickets, () => {
    expect move_at(friday, "12:00") == CommandResult {
      stdout: "Moved 2 tickets: 2 exactly, 0 with notes.\nOverdue: 0 before the move, 0 after.\n"
        + "Rounded down to a whole minute: 2 clocks.\n\nPolicies\n  P1  ->  P1  2 tickets\n",
    }

    expect written(0).contains(`"response":{"state":"met"},` + resolution(50, due: "12:10"))
    expect written(1).contains(`"response":{"state":"missed"},` + resolution(50, due: "12:10"))
  })
}

test "a clock that loses its pause runs on with its whole minutes" with scenarios {
  no_pauses = Desk { ..hour_desk, statuses: [open_status] }
  with_inputs(
    hour_desk,
    no_pauses,
    [ticket_on(friday, "A", "P1", ["09:00 open", "09:20:01 waiting"])],
    () => {
      expect move_at(friday, "12:00") == noted(0, "Pauses", [
        `status is "open", since nothing replaces "waiting"`,
        "resolution is no longer paused: it has 0h39m left, and is due Fri 2027-01-08 12:39 GMT",
      ])
      expect written(0).contains(resolution(21, due: "12:39"))
    },
  )
}

test "a deadline in the last minute of the year 9999 is rounded like any other" with scenarios {
  opened = each("9999-12-31 19:59", "9999-12-31 19:59:01", "9999-12-31 19:59:59")
  with_inputs(
    old_desk(),
    old_desk(),
    [ticket_json("A", "P1", ["{opened} open"], responded: opened)],
    () => {
      expect move_at("9999-12-31", "23:00").exit_code == 0
      expect written(0).contains(`"deadline":"9999-12-31T23:59:00Z"`)
    },
  )
}
