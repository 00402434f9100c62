// Reads the old desk's open tickets, and checks them against that desk and the cutover.
import json { Json }
import time
import ./desk { Desk, Policy, Status }
import ./minutes { Cutover, Minute, Second, minute_of, second_of }
import ./refusal { Fault, Refusal }

// A ticket as it's exported. Unknown fields are refused, since a misspelled `responded` would
// restart a clock. Whatever else has to travel with the ticket goes in `details`.
data Exported {
  id: Id,
  priority: Text,
  history: List<StatusChange>,
  responded: time.Timestamp?,
  details: json.RawJson?,
}

data StatusChange { at: time.Timestamp, status: Text }

Exported is Json

// The time that a ticket spent in one status.
pub data Stay { start: Second, end: Second, status: Status } where start <= end

// The report names a ticket by its id alone.
pub type Id = Text where not it.is_blank(), "can't be blank"

pub data Ticket { id: Id, policy: Policy, stays: Stays, responded: Second?, original: json.RawJson }

// The first begins when the ticket was opened, each ends as the next begins, and the last ends at
// the cutover, which is on a whole minute.
pub type Stays = List<Stay>
  where it.size > 0
    and it[it.size - 1].end.floor_mod(60) == 0
    and it.all(stay => stay.end <= it[it.size - 1].end)
    and every i in 1..it.size { it[i - 1].end == it[i].start }

pub fn Ticket.opened(self) -> Second { @stays[0].start }

pub fn Ticket.cutover(self) -> Minute { @stays[@stays.size - 1].end.floor_div(60) }

pub fn Ticket.status(self) -> read Status { @stays[@stays.size - 1].status }

// Its response clock is running or paused.
pub fn Ticket.is_owed_response(self) -> Bool {
  @policy.response_minutes is not none and @responded is none
}

data Flaw { reason: Text }

// The ticket says what the export does, with the old desk's own policy and statuses.
spec fn Ticket.is_read_from(self, exported: Exported, desk: Desk, cutover: Cutover) -> Bool {
  @id == exported.id
    and desk.policies.has(@policy)
    and @policy.priority == exported.priority
    and @responded == exported.responded.map(at => second_of(at))
    and @cutover() == minute_of(cutover)
    and @stays.size == exported.history.size
    and exported.history.last()?.status == @status().name
    and every index, stay in @stays {
      stay.start == second_of(exported.history[index].at)
        and desk.statuses.has(stay.status)
        and stay.status.name == exported.history[index].status
    }
}

spec fn Exported.is_valid(self, desk: Desk, cutover: Cutover) -> Bool {
  (any policy in desk.policies { policy.priority == @priority })
    and @history.size > 0
    and (if @responded is some(responded) { @history[0].at <= responded <= cutover })
    and (every index in 1..@history.size { @history[index - 1].at <= @history[index].at })
    and every change in @history {
      change.at <= cutover and any status in desk.statuses { status.name == change.status }
    }
}

spec fn are_valid(exports: [Exported], desk: Desk, cutover: Cutover) -> Bool {
  every index, exported in exports {
    exported.is_valid(desk, cutover)
      and every earlier in 0..index { exports[earlier].id != exported.id }
  }
}

// If the file has the right shape, a refusal names each ticket at fault, so that one run finds them
// all.
pub fn read_tickets(source: [u8], desk: Desk, cutover: Cutover) -> List<Ticket> {
  // Every ticket in the file is read, in order, or else none is.
  claim if succeeds {
    json.decode_strict<List<Exported>>(source) returns exports
      and json.decode_strict<List<json.RawJson>>(source) returns originals
      and result.size == exports.size
      and every index, ticket in result {
        ticket.is_read_from(exports[index], desk, cutover)
          and originals.get(index) == ticket.original
      }
  }

  // A file that has the right shape is only refused for a ticket that's at fault.
  claim if json.decode_strict<List<Exported>>(source) returns exports
      and json.decode_strict<List<json.RawJson>>(source) returns _ {
    succeeds == are_valid(exports, desk, cutover)
  }

  (exports, originals) = (
    json.decode_strict<List<Exported>>(source),
    json.decode_strict<List<json.RawJson>>(source),
  ) catch e {
    fail Refusal { faults: faults_behind(e, source) }
  }

  var tickets = List<Ticket>(), faults = List<Fault>(), ids = Set<Text>()
  for index, exported in exports {
    invariant every id: Text {
      ids.has(id) == any at in 0..index { exports[at].id == id }
    }

    invariant faults.is_empty() == are_valid(exports[..index], desk, cutover)
    invariant if faults.is_empty() {
      tickets.size == index and every at, ticket in tickets {
        ticket.is_read_from(exports[at], desk, cutover) and originals.get(at) == ticket.original
      }
    }

    if ids.has(exported.id) {
      faults.push(:in_ticket(exported.id, "it's listed more than once"))
    }

    ids.add(exported.id)
    tickets.push(exported.checked(originals[index], desk, cutover) catch flaw {
      faults.push(:in_ticket(exported.id, flaw.reason))
      continue
    })
  }

  if not faults.is_empty() { fail Refusal { faults } }
  tickets
}

// The error for a name that's repeated inside `details` says neither which nor where. So this reads
// the tickets again, with a reader that doesn't look inside them.
fn faults_behind(error: json.Error, source: [u8]) -> List<Fault> {
  if error.cause != :duplicate_name or not error.path.is_empty() { return [:malformed(error)] }
  exports = json.decode<List<Exported>>(source) catch e { return [:malformed(e)] }
  var faults = List<Fault>()
  for exported in exports {
    for name in repeated_names(exported.details else continue) {
      faults.push(:in_ticket(exported.id, "its details repeat the name {json.quote(name)}"))
    }
  }

  faults
}

// Returns each name that any one object in this value has more than once.
fn repeated_names(value: json.RawJson) -> Set<Text> {
  options = json.Options {
    allow_duplicates: true,
    max_depth: Int.max_value(),
    keep_deeper_raw: true,
  }

  document = json.parse_with(value.text(), options) catch _ { panic("a RawJson is valid JSON") }
  var repeated = Set<Text>(), pending: List<json.Node> = [document.root()]
  while pending.pop() is some(node) {
    for item in node.as_list() else json.no_items { pending.push(item) }
    var seen = Set<Text>()
    for member in node.as_object() else json.no_members {
      if seen.has(member.name) { repeated.add(member.name) }
      seen.add(member.name)
      pending.push(member.value)
    }
  }

  repeated
}

fn Exported.checked(self, original: json.RawJson, desk: Desk, cutover: Cutover) -> Ticket {
  claim succeeds == @is_valid(desk, cutover)
  claim if succeeds {
    result.is_read_from(self, desk, cutover) and result.original == original
  }

  policy = desk.policies.first_where(each => each.priority == @priority)
    else fail Flaw { reason: "the old desk has no priority {json.quote(@priority)}" }

  opening = @history.first() else fail Flaw { reason: "its history is empty" }
  if @history.any(change => change.at > cutover) {
    fail Flaw { reason: "its history goes on after the cutover" }
  }

  if @responded is some(responded) and not (opening.at <= responded <= cutover) {
    fail Flaw { reason: "its response isn't between its opening and the cutover" }
  }

  var stays = List<Stay>()
  for index, change in @history {
    until = @history.get(index + 1)?.at else cutover
    if until < change.at {
      fail Flaw { reason: "its history isn't in order, oldest first" }
    }

    status = desk.statuses.first_where(each => each.name == change.status)
      else fail Flaw { reason: "the old desk has no status {json.quote(change.status)}" }
    stays.push(Stay { start: second_of(change.at), end: second_of(until), status })
  }

  Ticket { id: @id, policy, stays, responded: @responded.map(at => second_of(at)), original }
}
