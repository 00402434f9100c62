import ./samples { at, cutover, office, old_desk, read_at_cutover, ticket_json }

// P2 has an hour for the response and eight for the resolution, in office hours.
fn clock(kind: ClockKind, history: [Str], responded: Str? = none) -> RoundedClock {
  ticket = read_at_cutover([ticket_json("A", "P2", history, responded)], old_desk())[0]
  Clocks { response, resolution } = read_clocks(ticket, office())
  if kind == :response { response.rounded() } else { resolution.rounded() }
}

test "a running clock skips the weekend" {
  expect clock(:resolution, ["2027-01-08 15:00 open"]) == :running(at("2027-01-11 15:00"))
}

test "a clock that runs out at closing time is due then, and not the next morning" {
  expect clock(:resolution, ["2027-01-08 17:30 open"]) == :running(at("2027-01-11 17:00"))
  expect clock(:resolution, ["2027-01-08 09:00 open"]) == :running(at("2027-01-08 17:00"))
}

test "time spent waiting isn't counted" {
  history = ["2027-01-06 09:00 open", "2027-01-06 10:00 waiting", "2027-01-08 16:00 open"]
  expect clock(:resolution, history) == :running(at("2027-01-11 15:00"))
  expect clock(:resolution, history[..2]) == :paused(420)
}

test "a status may pause one clock and not the other" {
  history = ["2027-01-08 16:30 open", "2027-01-08 16:40 parked"]
  expect clock(:response, history) == :running(at("2027-01-11 09:30"))
  expect clock(:resolution, history) == :paused(470)
}

test "a pause after the deadline doesn't move it" {
  history = ["2027-01-04 10:00 open", "2027-01-05 11:00 waiting", "2027-01-08 16:00 open"]
  expect clock(:resolution, history) == :running(at("2027-01-05 10:00"))
  expect clock(:resolution, history[..2]) == :paused(-60)
}

test "a response is late from the second after its deadline, even if the office is shut" {
  history = ["2027-01-07 16:00 open"]
  expect clock(:response, history, responded: "2027-01-07 17:00") == :finished(false)
  expect clock(:response, history, responded: "2027-01-07 17:00:00.9") == :finished(false)
  expect clock(:response, history, responded: "2027-01-07 17:00:01") == :finished(true)
  expect clock(:response, history, responded: "2027-01-07 17:01") == :finished(true)
}

test "a paused clock's time left is rounded down, even if it has overrun" {
  (paused_at, left) = each(("09:20:01", 39), ("09:59:59", 0), ("10:00:10", -1), ("10:01:00", -1))
  history = ["2027-01-08 09:00 open", "2027-01-08 {paused_at} waiting"[..]]
  expect clock(:response, history) == :paused(left)
}

test "a clock is rounded once, however often it was paused" {
  history = List
    .filled_by(50, minute => minute.zero_pad(2))
    .flat_map(minute => ["2027-01-08 09:{minute}:30 open", "2027-01-08 09:{minute}:31 waiting"])

  expect clock(:resolution, history.map(entry => entry[..])) == :paused(479)
}

expect RoundedClock.running(cutover).is_overdue(cutover)
  and RoundedClock.paused(0).is_overdue(cutover)

expect not RoundedClock.running(cutover + 1).is_overdue(cutover)
expect not RoundedClock.paused(1).is_overdue(cutover)
expect ExactClock.running(cutover * 60).is_overdue(cutover)
expect ExactClock.paused(0).is_overdue(cutover)
expect not ExactClock.running(cutover * 60 + 1).is_overdue(cutover)
expect not ExactClock.paused(1).is_overdue(cutover)
