// Finds what a move couldn't carry over as it was.
import ./desk { ClockKind, Desk }
import ./minutes { Minute }
import ./moving { MovedClock, MovedTicket }
import ./placement { closest_policy, counterpart }

pub type Finding =
  | clock(ClockKind, ClockChange)
  | no_such_status
  | status_would_pause(counterpart: Text)
  | closest_has_no_response(priority: Text)

pub type ClockChange =
  | due_earlier(from: Minute, to: Minute)
  | negative_credit(Int)
  | pause_lost(minutes_left: Int, deadline: Minute)
  | untracked
  | added

pub fn findings(moved: MovedTicket, new_desk: Desk) -> List<Finding> {
  var found = List<Finding>()
  closest = closest_policy(moved.ticket.policy, new_desk.policies)
  if closest.priority != moved.policy.priority {
    found.push(:closest_has_no_response(closest.priority))
  }

  match counterpart(moved.ticket.status(), new_desk.statuses) {
    none => found.push(:no_such_status)
    some(status) => if status.name != moved.status.name {
      found.push(:status_would_pause(status.name))
    }
  }

  for kind in ClockKind.all {
    for change in changes(moved.clock(kind)) { found.push(:clock(kind, change)) }
  }

  found
}

fn changes(clock: MovedClock) -> List<ClockChange> {
  // A deadline is reported exactly when it moves, and so is a pause that ends.
  claim if clock.before is :running(from) and clock.after is :running(_, to) {
    result.has(:due_earlier(from, to)) == (from != to)
  }

  claim result.any(change => change is :pause_lost(_, _))
    == (clock.before is :paused(_) and clock.after is :running(_, _))
  claim result.has(:untracked) == (clock.after is :untracked)

  var found = List<ClockChange>()
  match (clock.before, clock.after) {
    (:running(from), :running(_, to)) if from != to => found.push(:due_earlier(from, to))
    (:paused(left), :running(_, deadline)) => found.push(:pause_lost(left, deadline))
    (_, :untracked) => found.push(:untracked)
    (:absent, :running(_, _) | :paused(_)) => found.push(:added)
    else => {}
  }

  if clock.after is :running(allowance, _) | :paused(allowance) and allowance.credit < 0 {
    found.push(:negative_credit(allowance.credit))
  }

  found
}
