import ./samples {
  answered_on, friday, move_alone, new_desk, old_desk, read_at_cutover, ticket_json,
  without_response_targets,
}

fn report_on(tickets: [Text], from: Desk = old_desk(), to: Desk = new_desk()) -> Text {
  report(read_at_cutover(tickets, from).map(ticket => move_alone(ticket, from, to)), to).text
}

test "promises and pauses" {
  expect report_on([
    answered_on(friday, "A", "P2", "10:00 open"),
    answered_on(friday, "B", "P1", "16:00 open"),
    answered_on(friday, "C", "P1", "10:00 waiting"),
    answered_on(friday, "D", "P1", "10:00 parked"),
    answered_on(friday, "E", "P1", "04:00 vendor"),
  ]) == `
    Moved 5 tickets: 1 exactly, 4 with notes.
    Overdue: 1 before the move, 2 after.

    Policies
      P1  ->  Urgent  4 tickets
      P2  ->  Normal  1 ticket

    Promises
      A  resolution has 54h00m more than its policy allows, so its credit is negative
      B  resolution moves from Fri 2027-01-08 20:00 GMT, outside the new hours, to Fri 2027-01-08 17:00 GMT, and is NOW OVERDUE
      E  resolution moves from Fri 2027-01-08 08:00 GMT, outside the new hours, to Thu 2027-01-07 17:00 GMT

    Pauses
      D  status is "open", since nothing replaces "parked"
      D  resolution is no longer paused: it has 4h00m left, and is due Mon 2027-01-11 13:00 GMT
      E  status is "open", since "pending" would pause a running clock

    `
}

test "clocks" {
  tickets = [
    ticket_json("A", "P1", ["2027-01-08 10:00 open", "2027-01-08 10:35 waiting"]),
    ticket_json("B", "P1", ["2027-01-08 10:00 open"]),
  ]

  only_normal = without_response_targets(new_desk(), ["Urgent"])
  neither = without_response_targets(new_desk(), ["Urgent", "Normal"])
  expect report_on(tickets, to: only_normal)
    .contains(`  A  priority is "Normal", since "Urgent" has no response clock`)
  expect report_on(tickets, from: without_response_targets(old_desk(), ["P1"]))
    .contains("  B  response is timed from the cutover, since the old policy didn't time it")
  expect report_on(tickets, to: neither).ends_with(`
    Clocks
      A  response isn't timed by any new policy: it has overrun by 0h05m
      B  response isn't timed by any new policy: it's due Fri 2027-01-08 10:30 GMT

    `)
}

test "times are in the zone of the ticket's own new calendar" {
  var in_tokyo = new_desk()
  in_tokyo.calendars["always"].zone = "Asia/Tokyo"
  expect report_on([answered_on(friday, "A", "P2", "10:00 parked")], to: in_tokyo)
    .contains("it has 8h00m left, and is due Sat 2027-01-09 11:00 JST")
}

test "a clock that's due at the cutover was overdue already, and a minute later it wasn't" {
  expect report_on([answered_on(friday, "A", "P1", "14:00 open")])
    .ends_with("to Fri 2027-01-08 17:00 GMT\n")
  expect report_on([answered_on(friday, "A", "P1", "14:01 open")])
    .ends_with("to Fri 2027-01-08 17:00 GMT, and is NOW OVERDUE\n")
}

test "an untracked response only makes its ticket overdue once its time is gone" {
  untimed = without_response_targets(new_desk(), ["Urgent", "Normal"])
  (paused_at, overdue, left) = each(("10:29", 0, "0h01m"), ("10:30", 1, "0h00m"))
  ticket = ticket_json("A", "P1", ["2027-01-08 10:00 open", "2027-01-08 {paused_at} waiting"[..]])
  text = report_on([ticket], to: untimed)
  expect text.contains("Overdue: {overdue} before the move, {overdue} after.")
  expect text.ends_with("isn't timed by any new policy: it has {left} left\n")
}

test "an id can't send control codes to the terminal" {
  expect not report_on([answered_on(friday, `\u001b[2J`, "P1", "16:00 open")]).has(27)
}

test "an added response clock that's paused isn't said to be timed from the cutover" {
  ticket = ticket_json("A", "P1", ["2027-01-08 10:00 waiting"])
  expect report_on([ticket], from: without_response_targets(old_desk(), ["P1"]))
    .ends_with("  A  response is timed once its pause ends, since the old policy didn't time it\n")
}

test "a clock with under a minute left is NOW OVERDUE, besides any other row" {
  moves = "  A  resolution moves from Fri 2027-01-08 18:00 GMT, outside the new hours, to Fri 2027-01-08 17:00 GMT\n"
  text = report_on([answered_on(friday, "A", "P1", each("14:00:01 open", "14:00:59 open"))])
  expect text.contains("Overdue: 0 before the move, 1 after.")
  expect text.ends_with(
    "Promises\n{moves}  A  resolution has under a minute left, and is NOW OVERDUE\n"
  )
}

test "an untracked response is rounded too, and may be left with no time" {
  untimed = without_response_targets(new_desk(), ["Urgent", "Normal"])
  ticket = ticket_json("A", "P1", ["2027-01-08 10:00 open", "2027-01-08 10:29:01 waiting"])
  text = report_on([ticket], to: untimed)
  expect text.contains("Overdue: 0 before the move, 1 after.")
  expect text.ends_with(`
    Promises
      A  response has under a minute left, and is NOW OVERDUE

    Clocks
      A  response isn't timed by any new policy: it has 0h00m left

    `)
}

test "a deadline that's seconds after the next opening time has just the row that moves it" {
  expect report_on([answered_on(friday, "A", "P2", "09:00:30 open")], to: old_desk()).ends_with(`
    Promises
      A  resolution moves from Mon 2027-01-11 09:00 GMT, outside the new hours, to Fri 2027-01-08 17:00 GMT, and is NOW OVERDUE

    `)
}

test "each clock that rounding changes is counted, but not a response that's been given" {
  opened = "2027-01-08 16:00:30 open"
  tickets = [
    ticket_json("both", "P2", [opened]),
    ticket_json("answered", "P2", [opened], responded: "2027-01-08 16:10:10"),
    ticket_json("overrun", "P2", ["2027-01-04 09:00 open", "2027-01-06 09:00:10 waiting"]),
    ticket_json("neither", "P2", [opened, "2027-01-08 16:10:30 waiting"]),
  ]

  expect report_on(tickets).contains(" after.\nRounded down to a whole minute: 5 clocks.\n\n")
}
