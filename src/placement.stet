// Chooses a ticket's policy on the new desk.
import ./closeness { closest_of, closest_policy, places_in }
import ./desk { Policy, is_usable, usable_policies }
import ./forecast { count_for_each, made_overdue }
import ./old_clock { Clocks }
import ./plan { Choices }
import ./survey { Destination, Survey }

// A ticket with no list takes the closest policy that it can use.
pub fn choose_policy(old_policy: Policy, edit survey: Survey, is_owed_response: Bool) -> Policy {
  spec desk = (old survey).new_desk
  claim desk.policies.has(result)
  claim if is_owed_response and result.response_minutes is none {
    every policy in desk.policies { policy.response_minutes is none }
  }

  claim every policy in desk.policies {
    (is_owed_response and policy.response_minutes is none and result.response_minutes is not none)
      or (old_policy.resolution_minutes - result.resolution_minutes).abs()
        <= (old_policy.resolution_minutes - policy.resolution_minutes).abs()
  }

  closest = closest_policy(old_policy, edit survey)
  if not is_owed_response or closest.response_minutes is not none { return closest }
  usable = usable_policies(survey.new_desk, is_owed_response)
  if usable.has(closest) { closest } else { closest_of(usable, old_policy, edit survey) }
}

// A ticket with a list takes the usable entry that makes the fewest of its clocks overdue, and the
// first of those.
pub spec fn is_best_listed(policy: Policy, list: Choices, clocks: Clocks, to: Destination) -> Bool {
  place = list.find(policy.priority) else return false
  lost = made_overdue(clocks, policy, to)
  to.desk.policies.has(policy)
    and is_usable(policy, to.desk, clocks.is_owed_response())
    and every other in to.desk.policies {
      if list.find(other.priority) is some(other_place)
          and is_usable(other, to.desk, clocks.is_owed_response()) {
        lost < made_overdue(clocks, other, to)
          or (lost == made_overdue(clocks, other, to) and place <= other_place)
      }
    }
}

pub fn choose_listed(list: Choices, clocks: Clocks, edit survey: Survey) -> Policy {
  claim is_best_listed(result, list, clocks, survey.destination())

  usable = usable_policies(survey.new_desk, clocks.is_owed_response())
  listed = usable.filter(policy => list.has(policy.priority))
  lost = count_for_each(listed, clocks, edit survey)
  best = places_in(listed).min_by(at => {
    (lost[at], list.find(listed[at].priority) else panic("it's on the list"))
  }) else panic("read_plan checks that a ticket's list has a usable policy")

  listed[best]
}
