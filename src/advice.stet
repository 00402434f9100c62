// Finds a policy that would make fewer of a ticket's clocks overdue than the one that it got.
import ./closeness { closest_of, places_in }
import ./desk { Desk, Policy, is_usable, usable_policies }
import ./forecast { Clocks, count_for_each, count_made_overdue, made_overdue }
import ./survey { Survey }

// There's advice just if a usable policy would make fewer clocks overdue than `taken` does. It
// names one of those that make fewest.
pub spec fn is_right_advice(
  advice: Policy?,
  taken: Policy,
  clocks: Clocks,
  desk: Desk,
  cutover: Int,
  is_owed_response: Bool,
) -> Bool {
  fewest = made_overdue(clocks, advice else taken, desk, cutover)
  (every other in desk.policies {
    if is_usable(other, desk, is_owed_response) {
      fewest <= made_overdue(clocks, other, desk, cutover)
    }
  })
    and if advice is some(better) {
      desk.policies.has(better)
        and is_usable(better, desk, is_owed_response)
        and fewest < made_overdue(clocks, taken, desk, cutover)
    }
}

// Of the policies that would be right to advise, this returns the closest.
pub fn better_policy(
  taken: Policy,
  clocks: Clocks,
  old_policy: Policy,
  edit survey: Survey,
  is_owed_response: Bool,
) -> Policy? {
  claim is_right_advice(result, taken, clocks, survey.new_desk, survey.cutover, is_owed_response)

  lost = count_made_overdue(clocks, taken, edit survey)
  if lost == 0 { return none }
  usable = usable_policies(survey.new_desk, is_owed_response)
  counts = count_for_each(usable, clocks, edit survey)
  fewest = counts.min() else panic("there's a policy")
  if fewest >= lost { return none }
  tied = places_in(usable).filter(at => counts[at] == fewest).map(at => usable[at])
  closest_of(tied, old_policy, edit survey)
}
