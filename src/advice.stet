// Finds a policy that would make fewer of a ticket's clocks overdue than the one that it got.
import ./closeness { closest_of }
import ./desk { Policy, is_usable, usable_policies }
import ./forecast { forecast_each, forecast_overdue, newly_overdue_under }
import ./old_clock { Clocks }
import ./survey { Destination, Survey }

// There's advice just if a usable policy would make fewer clocks overdue than `taken` does. It
// names one of those that make fewest.
pub spec fn is_right_advice(
  advice: Policy?,
  taken: Policy,
  clocks: Clocks,
  to: Destination,
) -> Bool {
  fewest = newly_overdue_under(clocks, advice else taken, to)
  (every other in to.desk.policies {
    if is_usable(other, to.desk, clocks.is_owed_response()) {
      fewest <= newly_overdue_under(clocks, other, to)
    }
  })
    and if advice is some(better) {
      to.desk.policies.has(better)
        and is_usable(better, to.desk, clocks.is_owed_response())
        and fewest < newly_overdue_under(clocks, taken, to)
    }
}

// Of the policies that would be right to advise, this returns the closest.
pub fn better_policy(
  taken: Policy,
  clocks: Clocks,
  old_policy: Policy,
  edit survey: Survey,
) -> Policy? {
  claim is_right_advice(result, taken, clocks, survey.destination())

  lost = forecast_overdue(clocks, taken, edit survey)
  if lost == 0 { return none }
  usable = usable_policies(survey.new_desk, clocks.is_owed_response())
  counts = forecast_each(usable, clocks, edit survey)
  fewest = counts.min() else panic("there's a policy")
  if fewest >= lost { return none }
  var tied = List<Policy>()
  for place, policy in usable {
    if counts[place] == fewest { tied.push(policy) }
  }

  closest_of(tied, old_policy, edit survey)
}
