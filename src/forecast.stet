// Foresees which of a ticket's clocks a move to a policy would make overdue.
import ./desk { ClockKind, Policy }
import ./old_clock { Clocks, ExactClock }
import ./survey { Destination, Survey }

// The clock isn't overdue yet, but it has under a minute left, or it's running and the new policy
// has no working minute before it's due.
pub spec fn is_made_overdue(
  clock: ExactClock,
  kind: ClockKind,
  policy: Policy,
  to: Destination,
) -> Bool {
  match clock {
    :absent | :finished(_) => false
    :paused(seconds_left) => 0 < seconds_left < 60
    :running(deadline) => deadline > to.cutover * 60
      and (deadline < to.cutover * 60 + 60
        or (policy.target(kind) is not none
          and to.desk.calendars.get(policy.calendar) is some(calendar)
          and calendar.minutes_between(to.cutover, deadline.floor_div(60)) <= 0))
  }
}

pub spec fn made_overdue(clocks: Clocks, policy: Policy, to: Destination) -> Int {
  Int(is_made_overdue(clocks.response, :response, policy, to))
    + Int(is_made_overdue(clocks.resolution, :resolution, policy, to))
}

// How many of these clocks a move to `policy` would make overdue. It doesn't try the move, since a
// policy that the ticket never takes could make that slow, or put a deadline out of range.
pub fn count_made_overdue(clocks: Clocks, policy: Policy, edit survey: Survey) -> Int {
  claim result == made_overdue(clocks, policy, survey.destination())

  Int(would_make_overdue(clocks.response, :response, policy, edit survey))
    + Int(would_make_overdue(clocks.resolution, :resolution, policy, edit survey))
}

pub fn count_for_each(policies: [Policy], clocks: Clocks, edit survey: Survey) -> List<Int> {
  claim result.size == policies.size
  claim every place, policy in policies {
    result[place] == made_overdue(clocks, policy, survey.destination())
  }

  policies.map(policy => count_made_overdue(clocks, policy, edit survey))
}

fn would_make_overdue(
  clock: ExactClock,
  kind: ClockKind,
  policy: Policy,
  edit survey: Survey,
) -> Bool {
  claim result == is_made_overdue(clock, kind, policy, survey.destination())

  if clock.is_overdue(survey.cutover) { return false }
  rounded = clock.rounded()
  rounded.is_overdue(survey.cutover)
    or (rounded is :running(deadline)
      and policy.target(kind) is not none
      and not survey.works_before(policy, deadline))
}
