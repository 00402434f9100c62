// Reads the old desk's open tickets, and checks them against that desk and the cutover.
import json { Json }
import time
import ./desk { Desk, Policy, Status }
import ./minutes { Minute, minute_of }

// A ticket as it's exported. Unknown fields are refused, since a misspelled `responded` would
// restart a clock. Whatever else has to travel with the ticket goes in `details`.
data Exported {
  id: Text,
  priority: Text,
  history: List<StatusChange>,
  responded: time.Timestamp?,
  details: json.RawJson?,
}

data StatusChange { at: time.Timestamp, status: Text }

Exported is Json

// The time that a ticket spent in one status.
pub data Stay { start: Minute, end: Minute, status: Status } where start <= end

pub data Ticket {
  id: Text,
  policy: Policy,
  stays: Stays,
  responded: Minute?,
  original: json.RawJson,
}

// The first begins when the ticket was opened, and the last ends at the cutover.
pub type Stays = List<Stay> where it.size > 0 and it.all(stay => stay.end <= it[it.size - 1].end)

pub fn Ticket.opened(self) -> Minute { @stays[0].start }

pub fn Ticket.cutover(self) -> Minute { @stays[@stays.size - 1].end }

pub fn Ticket.status(self) -> read Status { @stays[@stays.size - 1].status }

// If the file has the right shape, there's a line for each ticket at fault, so that one run finds
// them all.
pub data InvalidTickets { reasons: List<Text> }

data Flaw { reason: Text }

pub fn read_tickets(source: [u8], desk: Desk, cutover: time.Timestamp) -> List<Ticket> {
  (exports, originals) = (
    json.decode_strict<List<Exported>>(source),
    json.decode_strict<List<json.RawJson>>(source),
  ) catch e {
    fail InvalidTickets { reasons: ["{e}"] }
  }

  var tickets = List<Ticket>(), reasons = List<Text>(), ids = Set<Text>()
  for index, exported in exports {
    name = "ticket {json.quote(exported.id)}"
    if ids.has(exported.id) { reasons.push("{name}: it's listed more than once") }
    ids.add(exported.id)
    tickets.push(exported.checked(originals[index], desk, cutover) catch flaw {
      reasons.push("{name}: {flaw.reason}")
      continue
    })
  }

  if not reasons.is_empty() { fail InvalidTickets { reasons } }
  tickets
}

fn Exported.checked(self, original: json.RawJson, desk: Desk, cutover: time.Timestamp) -> Ticket {
  policy = desk.policies.first_where(each => each.priority == @priority)
    else fail Flaw { reason: "the old desk has no priority {json.quote(@priority)}" }

  opening = @history.first() else fail Flaw { reason: "its history is empty" }
  if @history.any(change => change.at > cutover) {
    fail Flaw { reason: "its history goes on after the cutover" }
  }

  if @responded is some(responded) and not (opening.at <= responded <= cutover) {
    fail Flaw { reason: "its response isn't between its opening and the cutover" }
  }

  var stays = List<Stay>()
  for index, change in @history {
    until = @history.get(index + 1)?.at else cutover
    if until < change.at {
      fail Flaw { reason: "its history isn't in order, oldest first" }
    }

    status = desk.statuses.first_where(each => each.name == change.status)
      else fail Flaw { reason: "the old desk has no status {json.quote(change.status)}" }
    stays.push(Stay { start: minute_of(change.at), end: minute_of(until), status })
  }

  Ticket { id: @id, policy, stays, responded: @responded.map(at => minute_of(at)), original }
}
