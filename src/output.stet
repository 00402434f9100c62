// Writes the moved tickets as JSON, for the new desk to import.
import json { Json }
import time
import ./minutes { Minute, timestamp_of }
import ./moving { MovedClock, MovedTicket }
import ./new_clock { Allowance }

data Document { cutover: time.Timestamp, tickets: List<WrittenTicket> }

data WrittenTicket {
  id: Text,
  priority: Text,
  status: Text,
  overdue: Bool,
  response: WrittenClock?,
  resolution: WrittenClock?,
  original: json.RawJson,
}

data WrittenClock {
  state: State,
  target_minutes: Int? = none,
  credit_minutes: Int? = none,
  minutes_left: Int? = none,
  deadline: time.Timestamp? = none,
}

type State = running | paused | met | missed | untracked

Document is Json

pub fn write_tickets(moves: [MovedTicket], cutover: Minute) -> Text {
  tickets = moves.map(moved => WrittenTicket {
    id: moved.ticket.id,
    priority: moved.policy.priority,
    status: moved.status.name,
    overdue: moved.is_overdue(),
    response: written(moved.response),
    resolution: written(moved.resolution),
    original: moved.ticket.original,
  })

  json.pretty(json.encode(Document { cutover: timestamp_of(cutover), tickets })) + "\n"
}

fn written(clock: MovedClock) -> WrittenClock? {
  match clock.after {
    :absent => none
    :finished(was_late) => WrittenClock { state: if was_late { :missed } else { :met } }
    :paused(allowance) => with_allowance(:paused, allowance, none)
    :running(allowance, deadline) => with_allowance(:running, allowance, timestamp_of(deadline))

    // The old clock is written, so that someone can watch it by hand.
    :untracked => match clock.before {
      :running(deadline) => WrittenClock { state: :untracked, deadline: timestamp_of(deadline) }
      :paused(minutes_left) => WrittenClock { state: :untracked, minutes_left }
      :absent | :finished(_) => panic("only a running or paused clock is untracked")
    }
  }
}

fn with_allowance(state: State, allowance: Allowance, deadline: time.Timestamp?) -> WrittenClock {
  WrittenClock {
    state,
    target_minutes: allowance.target,
    credit_minutes: allowance.credit,
    minutes_left: allowance.minutes_left(),
    deadline,
  }
}
