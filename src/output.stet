// Writes the moved tickets as JSON, for the new desk to import.
import json { Json }
import time
import ./minutes { Minute, timestamp_of }
import ./moving { MovedTicket }
import ./new_clock { Allowance, NewClock }

data Document { cutover: time.Timestamp, tickets: List<WrittenTicket> }

data WrittenTicket {
  id: Text,
  priority: Text,
  status: Text,
  overdue: Bool,
  response: WrittenClock?,
  resolution: WrittenClock?,
  original: json.RawJson,
}

data WrittenClock {
  state: State,
  target_minutes: Int? = none,
  credit_minutes: Int? = none,
  minutes_left: Int? = none,
  deadline: time.Timestamp? = none,
}

type State = running | paused | met | missed | untracked

Document is Json

spec fn WrittenTicket.says(self, moved: MovedTicket) -> Bool {
  @id == moved.ticket.id
    and @priority == moved.policy.priority
    and @status == moved.status.name
    and @original == moved.ticket.original
    and @overdue == moved.is_overdue()
    and is_written_as(moved.response.carried, @response)
    and is_written_as(moved.resolution.carried, @resolution)
}

spec fn is_written_as(clock: NewClock, entry: WrittenClock?) -> Bool {
  written = entry else return clock is :absent
  match clock {
    :absent => false
    :finished(was_late) => written == WrittenClock { state: if was_late { :missed } else { :met } }
    :paused(allowance) =>
      written.state is :paused and written.has(allowance) and written.deadline is none
    :running(allowance, due) =>
      written.state is :running and written.has(allowance) and written.deadline == timestamp_of(due)
    :untracked(stood) => written.state is :untracked
      and written.credit_minutes is none
      and match stood {
        :running(due) => written.deadline == timestamp_of(due)
        :paused(minutes_left) => written.minutes_left == minutes_left
      }
  }
}

spec fn WrittenClock.has(self, allowance: Allowance) -> Bool {
  @target_minutes == allowance.target
    and @credit_minutes == allowance.credit
    and @minutes_left is some(left)
    and left == allowance.target - allowance.credit
}

pub fn write_tickets(moves: [MovedTicket], cutover: Minute) -> Text {
  // This only says what's encoded. The encoder has no claim about a type that holds RawJson.
  claim result == json.pretty(json.encode(document(moves, cutover))) + "\n"

  json.pretty(json.encode(document(moves, cutover))) + "\n"
}

fn document(moves: [MovedTicket], cutover: Minute) -> Document {
  // Every ticket is written, in order, with what its move came to.
  claim result.cutover == timestamp_of(cutover)
  claim result.tickets.size == moves.size
  claim every index, ticket in result.tickets { ticket.says(moves[index]) }

  tickets = moves.map(moved => WrittenTicket {
    id: moved.ticket.id,
    priority: moved.policy.priority,
    status: moved.status.name,
    overdue: moved.is_overdue(),
    response: written(moved.response.carried),
    resolution: written(moved.resolution.carried),
    original: moved.ticket.original,
  })

  Document { cutover: timestamp_of(cutover), tickets }
}

fn written(clock: NewClock) -> WrittenClock? {
  match clock {
    :absent => none
    :finished(was_late) => WrittenClock { state: if was_late { :missed } else { :met } }
    :paused(allowance) => with_allowance(:paused, allowance, none)
    :running(allowance, deadline) => with_allowance(:running, allowance, timestamp_of(deadline))
    :untracked(:running(deadline)) => WrittenClock {
      state: :untracked,
      deadline: timestamp_of(deadline),
    }
    :untracked(:paused(minutes_left)) => WrittenClock { state: :untracked, minutes_left }
  }
}

fn with_allowance(state: State, allowance: Allowance, deadline: time.Timestamp?) -> WrittenClock {
  WrittenClock {
    state,
    target_minutes: allowance.target,
    credit_minutes: allowance.credit,
    minutes_left: allowance.minutes_left(),
    deadline,
  }
}
