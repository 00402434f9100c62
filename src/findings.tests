import ./samples {
  answered_on, at, friday, move_alone, new_desk, old_desk, read_at_cutover, ticket_json,
  without_response_targets,
}

fn found(ticket: Text, from: Desk = old_desk(), to: Desk = new_desk()) -> List<Finding> {
  findings(move_alone(read_at_cutover([ticket], from)[0], from, to), to)
}

test "a move between like desks has nothing to report" {
  status = each("open", "waiting", "parked", "vendor")
  history = ["2027-01-08 16:30 open", "2027-01-08 16:45 {status}"[..]]
  expect found(ticket_json("A", each("P1", "P2"), history), to: old_desk()) == []
}

test "promises: a deadline that moves, and one that's beyond the policy" {
  expect found(answered_on(friday, "A", "P1", "16:00 open"))
    == [:clock(:resolution, :due_earlier(at("2027-01-08 20:00"), at("2027-01-08 17:00")))]
  expect found(answered_on(friday, "A", "P2", "10:00 open"))
    == [:clock(:resolution, :negative_credit(600 - 64 * 60))]
}

test "pauses: one that's kept, one that's lost, and one that would be new" {
  expect found(answered_on(friday, "A", "P1", "10:00 waiting")) == []
  expect found(answered_on(friday, "A", "P1", "10:00 parked"))
    == [:no_such_status, :clock(:resolution, :pause_lost(240, at("2027-01-11 13:00")))]
  expect found(answered_on(friday, "A", "P1", "10:00 vendor")) == [:status_would_pause("pending")]
}

test "clocks: a response that only some policies time" {
  ticket = ticket_json("A", "P1", ["2027-01-08 10:00 waiting"])
  only_normal = without_response_targets(new_desk(), ["Urgent"])
  neither = without_response_targets(new_desk(), ["Urgent", "Normal"])
  untimed = without_response_targets(old_desk(), ["P1"])
  expect found(ticket, to: only_normal) == [:closest_has_no_response("Urgent")]
  expect found(ticket, to: neither) == [:clock(:response, :untracked(:paused(30)))]
  expect found(ticket, from: untimed) == [:clock(:response, :added_paused)]
  expect found(ticket.replace("waiting", "open"), from: untimed)
    == [:clock(:response, :added_running)]

  // Once there's been a response, it doesn't matter which policies time it.
  expect found(answered_on(friday, "A", "P1", "10:00 waiting"), to: only_normal) == []
  expect found(answered_on(friday, "A", "P1", "10:00 waiting"), from: untimed) == []
}
