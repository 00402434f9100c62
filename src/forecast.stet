// Foresees which of a ticket's clocks a move to a policy would make overdue.
import ./desk { ClockKind, Policy }
import ./old_clock { Clocks, ExactClock }
import ./survey { Destination, Survey }

// The clock isn't overdue yet, but it has under a minute left, or it's running and the new policy
// has no working minute before it's due.
pub spec fn would_become_overdue(
  clock: ExactClock,
  kind: ClockKind,
  policy: Policy,
  to: Destination,
) -> Bool {
  match clock {
    :absent | :finished(_) => false
    :paused(seconds_left) => 0 < seconds_left < 60
    :running(deadline) => deadline > to.cutover * 60
      and (deadline < to.cutover * 60 + 60
        or (policy.target(kind) is not none
          and to.desk.calendars.get(policy.calendar) is some(calendar)
          and calendar.minutes_between(to.cutover, deadline.floor_div(60)) <= 0))
  }
}

pub spec fn newly_overdue_under(clocks: Clocks, policy: Policy, to: Destination) -> Int {
  Int(would_become_overdue(clocks.response, :response, policy, to))
    + Int(would_become_overdue(clocks.resolution, :resolution, policy, to))
}

// How many of these clocks a move to `policy` would make overdue. It doesn't try the move, since a
// policy that the ticket never takes could make that slow, or put a deadline out of range.
pub fn forecast_overdue(clocks: Clocks, policy: Policy, edit survey: Survey) -> Int {
  claim result == newly_overdue_under(clocks, policy, survey.destination())

  Int(forecast_clock(clocks.response, :response, policy, edit survey))
    + Int(forecast_clock(clocks.resolution, :resolution, policy, edit survey))
}

pub fn forecast_each(policies: [Policy], clocks: Clocks, edit survey: Survey) -> List<Int> {
  claim result.size == policies.size
  claim every place, policy in policies {
    result[place] == newly_overdue_under(clocks, policy, survey.destination())
  }

  policies.map(policy => forecast_overdue(clocks, policy, edit survey))
}

fn forecast_clock(clock: ExactClock, kind: ClockKind, policy: Policy, edit survey: Survey) -> Bool {
  claim result == would_become_overdue(clock, kind, policy, survey.destination())

  if clock.is_overdue(survey.cutover) { return false }
  rounded = clock.rounded()
  rounded.is_overdue(survey.cutover)
    or (rounded is :running(deadline)
      and policy.target(kind) is not none
      and not survey.works_before(policy, deadline))
}
