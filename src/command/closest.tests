// Which policy a ticket takes when there's no plan.
import json
import server/scenarios { CommandResult }
import ../calendar { Calendar }
import ../desk { Desk }
import ../main { move_at, placements, with_inputs }
import ../samples { friday, new_desk, office, office_json, old_desk, ticket_json, ticket_on }
import ./desks { desk_of, office_desk, policy, with_policy }

const festive_json = office_json.replace(`"2027-01-01"`, `"2026-12-25", "2027-01-01"`)

// Each customer has a policy and a calendar, and they differ at most in Acme's calendar.
fn customers_desk(acme: Str = festive_json) -> Desk {
  desk_of(
    [
      ("acme", json.decode_strict<Calendar>(acme)),
      ("zenith", json.decode_strict<Calendar>(festive_json)),
    ],
    [policy("Acme", "acme", none, 480), policy("Zenith", "zenith", none, 480)],
  )
}

const customers_tickets: List<Text> = [
  ticket_json("A", "Acme", ["2027-01-08 16:00 open"]),
  ticket_json("Z", "Zenith", ["2027-01-08 16:00 open"]),
]

const two_exactly =
  "Moved 2 tickets: 2 exactly, 0 with notes.\nOverdue: 0 before the move, 0 after.\n"

test "of two policies with the same targets, a ticket takes the one with its hours" with scenarios {
  // Normal now differs from Urgent only in working all day, as P1 does.
  to = with_policy(new_desk(), policy("Normal", "always", response: 30, resolution: 240))
  ticket = ticket_json("A", "P1", ["2027-01-08 16:00 open"], responded: "2027-01-08 16:10")
  with_inputs(old_desk(), to, [ticket], () => {
    expect move_at(friday, "18:00") == CommandResult {
      stdout: "Moved 1 ticket: 1 exactly, 0 with notes.\nOverdue: 0 before the move, 0 after.\n"
        + "\nPolicies\n  P1  ->  Normal  1 ticket\n",
    }
  })
}

test "a customer keeps their policy, however its calendar is written" with scenarios {
  halves = festive_json.replace(`"09:00-17:00"`, `"09:00-13:00", "13:00-17:00"`)
  holidays = `"2026-12-25", "2027-01-01"`
  acme = each(
    festive_json.replace(holidays, `"2027-01-01", "2026-12-25"`),
    festive_json.replace(holidays, holidays + `, "2026-12-25"`),
    festive_json.replace(holidays, ""),
    festive_json.replace("Europe/London", "GB"),
    halves,
    halves.replace("Europe/London", "GB").replace(`"holidays": [` + holidays + "],", ""),
  )

  with_inputs(customers_desk(), customers_desk(acme), customers_tickets, () => {
    expect move_at(friday, "18:00") == CommandResult {
      stdout: two_exactly
        + "\nPolicies\n  Acme    ->  Acme    1 ticket\n  Zenith  ->  Zenith  1 ticket\n",
    }

    expect placements() == ["Acme 60", "Zenith 60"]
  })
}

test "the same hours count for more than the same priority" with scenarios {
  shorter = customers_desk(acme: festive_json.replace("09:00-17:00", "09:00-16:00"))
  with_inputs(customers_desk(), shorter, customers_tickets, () => {
    expect move_at(friday, "18:00") == CommandResult {
      stdout: two_exactly
        + "\nPolicies\n  Acme    ->  Zenith  1 ticket\n  Zenith  ->  Zenith  1 ticket\n",
    }

    expect placements() == ["Zenith 60", "Zenith 60"]
  })
}

test "of policies with the same working minutes and other names, the first is taken"
    with scenarios {
  halves = office_json.replace(`"09:00-17:00"`, `"09:00-13:00", "13:00-17:00"`)
  from = office_desk(response: none, resolution: 480)
  to = desk_of(
    [("halves", json.decode_strict<Calendar>(halves)), ("office", office())],
    [policy("Gold", "halves", none, 480), policy("Silver", "office", none, 480)],
  )

  with_inputs(from, to, [ticket_on(friday, "A", "P1", ["16:00 open"])], () => {
    expect move_at(friday, "18:00") == CommandResult {
      stdout: "Moved 1 ticket: 1 exactly, 0 with notes.\nOverdue: 0 before the move, 0 after.\n"
        + "\nPolicies\n  P1  ->  Gold  1 ticket\n",
    }

    expect placements() == ["Gold 60"]
  })
}
