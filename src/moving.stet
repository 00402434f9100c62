// Moves one ticket: reads its old clocks, places it on the new desk and carries the clocks over.
import ./desk { ClockKind, Desk, Policy, Status }
import ./minutes { Minute }
import ./new_clock { NewClock, Terms, carry }
import ./old_clock { OldClock, read_clocks }
import ./placement { choose_policy, choose_status }
import ./ticket { Ticket }

pub data MovedClock { before: OldClock, after: NewClock }

pub data MovedTicket {
  ticket: Ticket,
  policy: Policy,
  status: Status,
  response: MovedClock,
  resolution: MovedClock,
}

pub fn MovedTicket.clock(self, kind: ClockKind) -> MovedClock {
  match kind {
    :response => @response
    :resolution => @resolution
  }
}

// A clock that the new desk can't track still makes its ticket overdue.
pub fn MovedClock.is_overdue(self, cutover: Minute) -> Bool {
  match @after {
    :absent | :finished(_) => false
    :untracked => @before.is_overdue(cutover)
    :running(allowance, _) | :paused(allowance) => allowance.minutes_left() <= 0
  }
}

pub fn MovedTicket.was_overdue(self) -> Bool {
  @response.before.is_overdue(@ticket.cutover()) or @resolution.before.is_overdue(@ticket.cutover())
}

pub fn MovedTicket.is_overdue(self) -> Bool {
  @response.is_overdue(@ticket.cutover()) or @resolution.is_overdue(@ticket.cutover())
}

pub fn move_ticket(ticket: Ticket, old_desk: Desk, new_desk: Desk) -> MovedTicket {
  // No running deadline moves later, and the new status doesn't stop its clock.
  claim if succeeds {
    every kind: ClockKind {
      if result.clock(kind).before is :running(promised) {
        match result.clock(kind).after {
          :running(_, deadline) => deadline <= promised and not result.status.pauses.has(kind)
          :untracked => every policy in new_desk.policies { policy.target(kind) is none }
          else => false
        }
      }
    }
  }

  // A paused clock keeps exactly its minutes.
  claim if succeeds {
    every kind: ClockKind {
      if result.clock(kind).before is :paused(minutes_left) {
        match result.clock(kind).after {
          :paused(allowance) | :running(allowance, _) => result.policy.target(kind)
              == some(allowance.target)
            and allowance.target - allowance.credit == minutes_left
          :untracked => every policy in new_desk.policies { policy.target(kind) is none }
          else => false
        }
      }
    }
  }

  // An overdue ticket stays overdue: its credit uses up the whole of the new target.
  claim if succeeds {
    every kind: ClockKind {
      if result.clock(kind).before.is_overdue(ticket.cutover()) {
        result.is_overdue() and match result.clock(kind).after {
          :paused(allowance) | :running(allowance, _) =>
            result.policy.target(kind) is some(target) and allowance.credit >= target
          else => result.clock(kind).after is :untracked
        }
      }
    }
  }

  cutover = ticket.cutover()
  (response, resolution) = read_clocks(ticket, old_desk.calendar_of(ticket.policy))

  is_owed_response = response is :running(_) | :paused(_)
  policy = choose_policy(ticket.policy, new_desk.policies, is_owed_response)
  var must_run = List<ClockKind>()
  if response is :running(_) and policy.response_minutes is not none { must_run.push(:response) }
  if resolution is :running(_) { must_run.push(:resolution) }
  status = choose_status(ticket.status(), new_desk.statuses, must_run)

  calendar = new_desk.calendar_of(policy)
  new_response = carry(response, terms(:response, policy, status), calendar, cutover)
  new_resolution = carry(resolution, terms(:resolution, policy, status), calendar, cutover)
  MovedTicket {
    ticket,
    policy,
    status,
    response: MovedClock { before: response, after: new_response },
    resolution: MovedClock { before: resolution, after: new_resolution },
  }
}

fn terms(kind: ClockKind, policy: Policy, status: Status) -> Terms {
  Terms { target: policy.target(kind), is_paused: status.pauses.has(kind) }
}
