// Chooses a ticket's policy and status on the new desk.
import ./desk { ClockKind, Policies, Policy, Status, Statuses }

// How far a new policy is from an old one. The parts are compared in order, and the last settles a
// tie in favor of the stricter policy.
fn distance(from: Policy, to: Policy) -> (Int, Bool, Int, Int) {
  resolution_gap = (from.resolution_minutes - to.resolution_minutes).abs()
  (has_other_clocks, response_gap) = match (from.response_minutes, to.response_minutes) {
    (some(before), some(after)) => (false, (before - after).abs())
    (none, none) => (false, 0)
    else => (true, 0)
  }

  (resolution_gap, has_other_clocks, response_gap, to.resolution_minutes)
}

pub fn closest_policy(old_policy: Policy, policies: Policies) -> Policy {
  policies.min_by(policy => distance(old_policy, policy)) else panic("a desk has a policy")
}

// A ticket that's still owed a response takes the closest policy that has a response clock, if any
// has, since its deadline would otherwise be lost.
pub fn choose_policy(old_policy: Policy, policies: Policies, is_owed_response: Bool) -> Policy {
  claim policies.has(result)
  claim if is_owed_response and result.response_minutes is none {
    every policy in policies { policy.response_minutes is none }
  }

  claim every policy in policies {
    (is_owed_response and policy.response_minutes is none and result.response_minutes is not none)
      or (old_policy.resolution_minutes - result.resolution_minutes).abs()
        <= (old_policy.resolution_minutes - policy.resolution_minutes).abs()
  }

  if not is_owed_response { return closest_policy(old_policy, policies) }
  policies.min_by(policy => (policy.response_minutes is none, distance(old_policy, policy)))
    else panic("a desk has a policy")
}

// Returns the new status that says it replaces the old one, or else the one with the same name.
pub fn counterpart(old_status: Status, statuses: Statuses) -> Status? {
  spec is_replaced = any status in statuses { status.replaces.has(old_status.name) }
  claim match result {
    some(found) => statuses.has(found)
      and if is_replaced {
        found.replaces.has(old_status.name)
      } else {
        found.name == old_status.name
      }
    none => not is_replaced and every status in statuses { status.name != old_status.name }
  }

  statuses.first_where(status => status.replaces.has(old_status.name))
    else statuses.first_where(status => status.name == old_status.name)
}

// A ticket goes to its status's counterpart, unless there's none or it would pause a clock that has
// to keep running. Then it goes to the first status that pauses nothing.
pub fn choose_status(old_status: Status, statuses: Statuses, must_run: [ClockKind]) -> Status {
  claim statuses.has(result)
  claim every kind in must_run { not result.pauses.has(kind) }
  claim counterpart(old_status, statuses) == result or result.pauses.is_empty()

  if counterpart(old_status, statuses) is some(status)
      and not must_run.any(kind => status.pauses.has(kind)) {
    return status
  }

  statuses.first_where(status => status.pauses.is_empty())
    else panic("a desk has a status that pauses no clock")
}
