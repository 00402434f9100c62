// Clocks that the new desk times differently: its responses, its pauses and its working hours.
import json
import server/scenarios { CommandResult }
import ../calendar { Calendar }
import ../desk { Desk, Status }
import ../main { move_at, placements, with_inputs, written }
import ../samples { always_json, friday, office, office_json, ticket_json, ticket_on }
import ./desks { desk_of, office_desk, open_status, policy }

test "a response that no new policy times is reported as it stood" with scenarios {
  from = office_desk(response: 60, resolution: 480)
  to = office_desk(response: none, resolution: 480)
  tickets = [
    ticket_on(friday, "A", "P1", ["15:00 open"]),
    ticket_on(friday, "B", "P1", ["16:00 open", "16:20 waiting"]),
  ]

  with_inputs(from, to, tickets, () => {
    expect move_at(friday, "18:00") == CommandResult {
      exit_code: 1,
      stdout: `
        Moved 2 tickets: 0 exactly, 2 with notes.
        Overdue: 1 before the move, 1 after.

        Policies
          P1  ->  P1  2 tickets

        Clocks
          A  response isn't timed by any new policy: it's due Fri 2027-01-08 16:00 GMT
          B  response isn't timed by any new policy: it has 0h40m left

        `,
    }

    expect placements() == ["P1 120", "P1 20"]
    expect written(1).contains(`"response":{"state":"untracked","minutes_left":40}`)
  })
}

test "a response that only the new policy times starts afresh, or is met" with scenarios {
  from = office_desk(response: none, resolution: 480)
  to = office_desk(response: 60, resolution: 480)
  tickets = [
    ticket_on(friday, "A", "P1", ["15:00 open"]),
    ticket_on(friday, "B", "P1", ["16:00 open", "16:20 waiting"]),
    ticket_on(friday, "C", "P1", ["15:00 open"], responded: "16:30"),
  ]

  with_inputs(from, to, tickets, () => {
    expect move_at(friday, "18:00") == CommandResult {
      exit_code: 1,
      stdout: `
        Moved 3 tickets: 1 exactly, 2 with notes.
        Overdue: 0 before the move, 0 after.

        Policies
          P1  ->  P1  3 tickets

        Clocks
          A  response is timed from the cutover, since the old policy didn't time it
          B  response is timed once its pause ends, since the old policy didn't time it

        `,
    }

    expect placements() == ["P1 120", "P1 20", "P1 120"]
    expect written(2).contains(`"response":{"state":"met"}`)
  })
}

test "an unanswered ticket takes the only policy that times responses" with scenarios {
  from = desk_of([("office", office())], [policy("Low", "office", response: 480, resolution: 2400)])
  to = desk_of(
    [("office", office())],
    [
      policy("Critical", "office", response: 15, resolution: 240),
      policy("Low", "office", response: none, resolution: 2400),
    ],
  )

  tickets = [
    ticket_on(friday, "A", "Low", ["16:00 open"]),
    ticket_on(friday, "B", "Low", ["16:00 open"], responded: "16:10"),
  ]

  with_inputs(from, to, tickets, () => {
    expect move_at(friday, "18:00") == CommandResult {
      exit_code: 1,
      stdout: `
        Moved 2 tickets: 1 exactly, 1 with notes.
        Overdue: 0 before the move, 0 after.

        Policies
          Low  ->  Critical  1 ticket
          Low  ->  Low       1 ticket

        Promises
          A  response has 6h45m more than its policy allows, so its credit is negative
          A  resolution has 35h00m more than its policy allows, so its credit is negative

        Clocks
          A  priority is "Critical", since "Low" has no response clock

        `,
    }

    expect placements() == ["Critical -2100", "Low 60"]
  })
}

test "an overdue clock that loses its pause keeps its overrun" with scenarios {
  from = office_desk(response: none, resolution: 480)
  to = Desk { ..from, statuses: [Status { name: "New" }, open_status] }
  tickets = [ticket_json("A", "P1", ["2027-01-04 09:00 open", "2027-01-05 10:00 waiting"])]
  with_inputs(from, to, tickets, () => {
    expect move_at(friday, "18:00") == CommandResult {
      exit_code: 1,
      stdout: `
        Moved 1 ticket: 0 exactly, 1 with notes.
        Overdue: 1 before the move, 1 after.

        Policies
          P1  ->  P1  1 ticket

        Pauses
          A  status is "New", since nothing replaces "waiting"
          A  resolution is no longer paused: it has overrun by 1h00m, and is due Fri 2027-01-08 16:00 GMT

        `,
    }

    expect placements() == ["P1 540"]
  })
}

test "a new holiday moves a running clock, and leaves a paused one as it was" with scenarios {
  from = Desk {
    ..office_desk(response: 240, resolution: 480),
    statuses: [open_status, Status { name: "parked", pauses: [:resolution] }],
  }

  monday_off = json.decode_strict<Calendar>(office_json.replace("2027-01-01", "2027-01-11"))
  to = Desk {
    ..office_desk(response: 240, resolution: 480, hours: monday_off),
    statuses: [
      open_status,
      Status { name: "Pending", pauses: [:resolution], replaces: ["parked"] },
    ],
  }

  tickets = [ticket_on(friday, "A", "P1", ["15:00 open", "15:30 parked"])]
  with_inputs(from, to, tickets, () => {
    expect move_at(friday, "16:00") == CommandResult {
      exit_code: 1,
      stdout: `
        Moved 1 ticket: 0 exactly, 1 with notes.
        Overdue: 0 before the move, 0 after.

        Policies
          P1  ->  P1  1 ticket

        Promises
          A  response moves from Mon 2027-01-11 11:00 GMT, outside the new hours, to Fri 2027-01-08 17:00 GMT

        `,
    }

    expect placements() == ["P1 30"]
  })
}

fn every_day(shifts: Str, zone: Str) -> Calendar {
  Calendar { ..json.decode_strict<Calendar>(always_json.replace(`"00:00-24:00"`, shifts)), zone }
}

test "a night shift's deadline crosses a clock change, and moves to another zone's hours"
    with scenarios {
  nights = every_day(`"00:00-06:00", "22:00-24:00"`, "Europe/London")
  days = every_day(`"09:00-17:00"`, "America/New_York")
  from = office_desk(response: none, resolution: 480, hours: nights)
  to = office_desk(response: none, resolution: 480, hours: days)
  tickets = [ticket_json("A", "P1", ["2027-03-27 22:00 open"])]
  with_inputs(from, to, tickets, () => {
    expect move_at("2027-03-27", "23:00") == CommandResult {
      exit_code: 1,
      stdout: `
        Moved 1 ticket: 0 exactly, 1 with notes.
        Overdue: 0 before the move, 0 after.

        Policies
          P1  ->  P1  1 ticket

        Promises
          A  resolution moves from Sun 2027-03-28 18:00 EDT, outside the new hours, to Sun 2027-03-28 17:00 EDT

        `,
    }

    expect placements() == ["P1 0"]
  })
}
