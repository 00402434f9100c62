// Foresees which of a ticket's clocks a move to a policy would make overdue.
import ./desk { ClockKind, Desk, Policy }
import ./old_clock { ExactClock }
import ./survey { Survey }

// The clock isn't overdue yet, but it has under a minute left, or it's running and the new policy
// has no working minute before it's due.
pub spec fn is_made_overdue(
  clock: ExactClock,
  kind: ClockKind,
  policy: Policy,
  desk: Desk,
  cutover: Int,
) -> Bool {
  match clock {
    :absent | :finished(_) => false
    :paused(seconds_left) => 0 < seconds_left < 60
    :running(deadline) => deadline > cutover * 60
      and (deadline < cutover * 60 + 60
        or (policy.target(kind) is not none
          and desk.calendars.get(policy.calendar) is some(calendar)
          and calendar.minutes_between(cutover, deadline.floor_div(60)) <= 0))
  }
}

// A ticket's response clock, and then its resolution clock.
pub type Clocks = (ExactClock, ExactClock)

pub spec fn made_overdue(clocks: Clocks, policy: Policy, desk: Desk, cutover: Int) -> Int {
  Int(is_made_overdue(clocks.0, :response, policy, desk, cutover))
    + Int(is_made_overdue(clocks.1, :resolution, policy, desk, cutover))
}

// How many of these clocks a move to `policy` would make overdue. It doesn't try the move, since a
// policy that the ticket never takes could make that slow, or put a deadline out of range.
pub fn count_made_overdue(clocks: Clocks, policy: Policy, edit survey: Survey) -> Int {
  claim result == made_overdue(clocks, policy, survey.new_desk, survey.cutover)

  Int(would_make_overdue(clocks.0, :response, policy, edit survey))
    + Int(would_make_overdue(clocks.1, :resolution, policy, edit survey))
}

pub fn count_for_each(policies: [Policy], clocks: Clocks, edit survey: Survey) -> List<Int> {
  claim result.size == policies.size
  claim every place, policy in policies {
    result[place] == made_overdue(clocks, policy, survey.new_desk, survey.cutover)
  }

  policies.map(policy => count_made_overdue(clocks, policy, edit survey))
}

fn would_make_overdue(
  clock: ExactClock,
  kind: ClockKind,
  policy: Policy,
  edit survey: Survey,
) -> Bool {
  claim result == is_made_overdue(clock, kind, policy, survey.new_desk, survey.cutover)

  if clock.is_overdue(survey.cutover) { return false }
  rounded = clock.rounded()
  rounded.is_overdue(survey.cutover)
    or (rounded is :running(deadline)
      and policy.target(kind) is not none
      and not survey.works_before(policy, deadline))
}
