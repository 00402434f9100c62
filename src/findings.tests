import ./desk { read_desk }
import ./minutes { timestamp_of }
import ./samples { at, cutover, move_alone, new_desk_json, old_desk_json, ticket_json }
import ./ticket { read_tickets }

fn found(ticket: Str, from: Str = old_desk_json, to: Str = new_desk_json) -> List<Finding> {
  (old_desk, new_desk) = (read_desk(from), read_desk(to))
  tickets = read_tickets("[{ticket}]", old_desk, timestamp_of(cutover))
  findings(move_alone(tickets[0], old_desk, new_desk), new_desk)
}

// A ticket that's answered as it's opened.
fn answered(priority: Str, opened: Str, status: Str) -> Text {
  ticket_json("A", priority, ["{opened} {status}"], responded: opened)
}

test "a move between like desks has nothing to report" {
  status = each("open", "waiting", "parked", "vendor")
  history = ["2027-01-08 16:30 open", "2027-01-08 16:45 {status}"[..]]
  expect found(ticket_json("A", each("P1", "P2"), history), to: old_desk_json) == []
}

test "promises: a deadline that moves, and one that's beyond the policy" {
  expect found(answered("P1", "2027-01-08 16:00", "open"))
    == [:clock(:resolution, :due_earlier(at("2027-01-08 20:00"), at("2027-01-08 17:00")))]
  expect found(answered("P2", "2027-01-08 10:00", "open"))
    == [:clock(:resolution, :negative_credit(600 - 64 * 60))]
}

test "pauses: one that's kept, one that's lost, and one that would be new" {
  expect found(answered("P1", "2027-01-08 10:00", "waiting")) == []
  expect found(answered("P1", "2027-01-08 10:00", "parked"))
    == [:no_such_status, :clock(:resolution, :pause_lost(240, at("2027-01-11 13:00")))]
  expect found(answered("P1", "2027-01-08 10:00", "vendor")) == [:status_would_pause("pending")]
}

test "clocks: a response that only some policies time" {
  ticket = ticket_json("A", "P1", ["2027-01-08 10:00 waiting"])
  only_normal = new_desk_json.replace(`"response_minutes": 30,`, "")
  neither = only_normal.replace(`"response_minutes": 90,`, "")
  untimed = old_desk_json.replace(`"response_minutes": 30,`, "")
  expect found(ticket, to: only_normal) == [:closest_has_no_response("Urgent")]
  expect found(ticket, to: neither) == [:clock(:response, :untracked)]
  expect found(ticket, from: untimed) == [:clock(:response, :added_paused)]
  expect found(ticket.replace("waiting", "open"), from: untimed)
    == [:clock(:response, :added_running)]

  // Once there's been a response, it doesn't matter which policies time it.
  expect found(answered("P1", "2027-01-08 10:00", "waiting"), to: only_normal) == []
  expect found(answered("P1", "2027-01-08 10:00", "waiting"), from: untimed) == []
}
