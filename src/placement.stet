// Chooses a ticket's policy on the new desk, from its list in the plan or else by closeness.
import ./advice { better_policy }
import ./closeness { closest_of }
import ./desk { Policy, is_usable, usable_policies }
import ./forecast { forecast_each, newly_overdue_under }
import ./old_clock { Clocks }
import ./plan { Choices, Plan }
import ./survey { Destination, Survey }
import ./ticket { Ticket }

// Where a ticket goes if nothing stands in the way. That's the first entry if it has a list.
pub type FirstChoice = closest(Policy) | listed(priority: Text)

pub data Placement { policy: Policy, first_choice: FirstChoice, advice: Policy? = none }

pub fn place_ticket(ticket: Ticket, clocks: Clocks, plan: Plan?, edit survey: Survey) -> Placement {
  var placement = match plan?.list_for(ticket) {
    some(list) => Placement {
      policy: choose_listed(list, clocks, edit survey),
      first_choice: :listed(list[0]),
    }
    none => place_by_closeness(ticket.policy, clocks, edit survey)
  }

  if plan is not none {
    placement.advice = better_policy(placement.policy, clocks, ticket.policy, edit survey)
  }

  placement
}

// A ticket with no list takes the closest policy that it can use.
fn place_by_closeness(old_policy: Policy, clocks: Clocks, edit survey: Survey) -> Placement {
  spec desk = (old survey).new_desk
  claim desk.policies.has(result.policy)
    and is_usable(result.policy, desk, clocks.is_owed_response())
  claim every other in desk.policies {
    if is_usable(other, desk, clocks.is_owed_response()) {
      (old_policy.resolution_minutes - result.policy.resolution_minutes).abs()
        <= (old_policy.resolution_minutes - other.resolution_minutes).abs()
    }
  }

  new_desk = survey.new_desk
  closest = closest_of(new_desk.policies, old_policy, edit survey)
  var policy = closest
  if clocks.is_owed_response() and closest.response_minutes is none {
    usable = usable_policies(new_desk, is_owed_response: true)
    if not usable.has(closest) { policy = closest_of(usable, old_policy, edit survey) }
  }

  Placement { policy, first_choice: :closest(closest) }
}

// A ticket with a list takes the usable entry that makes the fewest of its clocks overdue, and the
// first of those.
pub spec fn is_best_listed(policy: Policy, list: Choices, clocks: Clocks, to: Destination) -> Bool {
  place = list.find(policy.priority) else return false
  lost = newly_overdue_under(clocks, policy, to)
  to.desk.policies.has(policy)
    and is_usable(policy, to.desk, clocks.is_owed_response())
    and every other in to.desk.policies {
      if list.find(other.priority) is some(other_place)
          and is_usable(other, to.desk, clocks.is_owed_response()) {
        lost < newly_overdue_under(clocks, other, to)
          or (lost == newly_overdue_under(clocks, other, to) and place <= other_place)
      }
    }
}

fn choose_listed(list: Choices, clocks: Clocks, edit survey: Survey) -> Policy {
  claim is_best_listed(result, list, clocks, survey.destination())

  usable = usable_policies(survey.new_desk, clocks.is_owed_response())
  listed = usable.filter(policy => list.has(policy.priority))
  lost = forecast_each(listed, clocks, edit survey)
  ranks = List.filled_by(listed.size, at => {
    (lost[at], list.find(listed[at].priority) else panic("it's on the list"))
  })

  best = ranks.find_min_by(rank => rank)
    else panic("read_plan checks that a ticket's list has a usable policy")
  listed[best]
}
