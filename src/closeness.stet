// Finds the new policy that's closest to an old one.
import ./calendar { Calendar }
import ./desk { Policies, Policy }
import ./survey { Destination, Survey }

// How far a new policy's targets are from an old one's. The parts are compared in order, and the
// last settles a tie in favor of the stricter policy.
fn target_distance(from: Policy, to: Policy) -> (Int, Bool, Int, Int) {
  resolution_gap = (from.resolution_minutes - to.resolution_minutes).abs()
  (has_other_clocks, response_gap) = match (from.response_minutes, to.response_minutes) {
    (some(before), some(after)) => (false, (before - after).abs())
    (none, none) => (false, 0)
    else => (true, 0)
  }

  (resolution_gap, has_other_clocks, response_gap, to.resolution_minutes)
}

// How far a new policy is from an old one: by its targets, then its working minutes, then its name.
spec fn overall_distance(
  policy: Policy,
  old_policy: Policy,
  old_calendar: Calendar,
  to: Destination,
) -> ((Int, Bool, Int, Int), Int, Bool) {
  apart = to.desk.calendars.get(policy.calendar)?.count_apart(old_calendar, to.cutover) else 0
  (target_distance(old_policy, policy), apart, policy.priority != old_policy.priority)
}

// The closest of these policies is the first of those at the least overall distance.
pub spec fn is_closest(
  policy: Policy,
  policies: [Policy],
  old_policy: Policy,
  old_calendar: Calendar,
  to: Destination,
) -> Bool {
  place = policies.find(policy) else return false
  every other_place, other in policies {
    (overall_distance(policy, old_policy, old_calendar, to), place)
      <= (overall_distance(other, old_policy, old_calendar, to), other_place)
  }
}

// Among the policies with the nearest targets, the closest is the one with the nearest hours.
pub fn closest_of(policies: Policies, old_policy: Policy, edit survey: Survey) -> Policy {
  spec to = (old survey).destination()
  claim policies.has(result)
  claim every policy in policies {
    target_distance(old_policy, result) <= target_distance(old_policy, policy)
  }

  claim if survey.old_desk.calendars.get(old_policy.calendar) is some(old_calendar) {
    is_closest(result, policies, old_policy, old_calendar, to) and every policy in policies {
      if to.desk.promises_the_same(policy, old_policy, old_calendar, to.cutover) {
        to.desk.promises_the_same(result, old_policy, old_calendar, to.cutover)
      }
    }
  }

  nearest =
    policies.min_by(policy => target_distance(old_policy, policy)) else panic("there's a policy")
  tied = policies.filter(
    policy => target_distance(old_policy, policy) == target_distance(old_policy, nearest)
  )
  if tied.size == 1 { return nearest }  // Comparing hours is slow.
  ranks = tied.map(policy => {
    (survey.minutes_apart(old_policy, policy), policy.priority != old_policy.priority)
  })

  best = ranks.find_min_by(rank => rank) else panic("the nearest ties with itself")
  spec old_calendar = survey.old_desk.calendars[old_policy.calendar]
  prove every place, policy in tied {
    overall_distance(policy, old_policy, old_calendar, to)
      == (target_distance(old_policy, nearest), ranks[place].0, ranks[place].1)
  }

  tied[best]
}
