// Chooses a ticket's policy and status on the new desk.
import ./calendar { Calendar }
import ./desk { ClockKind, Desk, Policies, Policy, Status, Statuses }
import ./old_clock { ExactClock }
import ./survey { Survey }

// How far a new policy's targets are from an old one's. The parts are compared in order, and the
// last settles a tie in favor of the stricter policy.
fn distance(from: Policy, to: Policy) -> (Int, Bool, Int, Int) {
  resolution_gap = (from.resolution_minutes - to.resolution_minutes).abs()
  (has_other_clocks, response_gap) = match (from.response_minutes, to.response_minutes) {
    (some(before), some(after)) => (false, (before - after).abs())
    (none, none) => (false, 0)
    else => (true, 0)
  }

  (resolution_gap, has_other_clocks, response_gap, to.resolution_minutes)
}

// How far a new policy is from an old one: by its targets, then its working minutes, then its name.
spec fn remoteness(
  policy: Policy,
  old_policy: Policy,
  old_calendar: Calendar,
  desk: Desk,
  cutover: Int,
) -> ((Int, Bool, Int, Int), Int, Bool) {
  apart = desk.calendars.get(policy.calendar)?.count_apart(old_calendar, cutover) else 0
  (distance(old_policy, policy), apart, policy.priority != old_policy.priority)
}

// The closest of these policies is the first of those that are least remote.
pub spec fn is_closest(
  policy: Policy,
  policies: [Policy],
  old_policy: Policy,
  old_calendar: Calendar,
  desk: Desk,
  cutover: Int,
) -> Bool {
  place = policies.find(policy) else return false
  every other_place, other in policies {
    (remoteness(policy, old_policy, old_calendar, desk, cutover), place)
      <= (remoteness(other, old_policy, old_calendar, desk, cutover), other_place)
  }
}

fn places_in(policies: [Policy]) -> List<Int> {
  claim result.size == policies.size
  claim every place, _ in policies { result[place] == place }

  List.filled_by(policies.size, place => place)
}

pub fn closest_policy(old_policy: Policy, edit survey: Survey) -> Policy {
  desk = survey.new_desk
  closest_of(desk.policies, old_policy, edit survey)
}

// Among the policies with the nearest targets, the closest is the one with the nearest hours.
fn closest_of(policies: Policies, old_policy: Policy, edit survey: Survey) -> Policy {
  spec desk = (old survey).new_desk
  spec cutover = (old survey).cutover
  claim policies.has(result)
  claim every policy in policies { distance(old_policy, result) <= distance(old_policy, policy) }
  claim if survey.old_desk.calendars.get(old_policy.calendar) is some(old_calendar) {
    is_closest(result, policies, old_policy, old_calendar, desk, cutover)
      and every policy in policies {
        if desk.promises_the_same(policy, old_policy, old_calendar, cutover) {
          desk.promises_the_same(result, old_policy, old_calendar, cutover)
        }
      }
  }

  nearest = policies.min_by(policy => distance(old_policy, policy)) else panic("there's a policy")
  tied = policies.filter(policy => distance(old_policy, policy) == distance(old_policy, nearest))
  if tied.size == 1 { return nearest }  // Comparing hours is slow.
  gaps = tied.map(policy => survey.minutes_apart(old_policy, policy))
  best = places_in(tied).min_by(place => (gaps[place], tied[place].priority != old_policy.priority))
    else panic("the nearest ties with itself")
  spec old_calendar = survey.old_desk.calendars[old_policy.calendar]
  prove every place, policy in tied {
    remoteness(policy, old_policy, old_calendar, desk, cutover)
      == (distance(old_policy, nearest), gaps[place], policy.priority != old_policy.priority)
  }

  prove is_closest(tied[best], tied, old_policy, old_calendar, desk, cutover)
  tied[best]
}

// A ticket that's still owed a response can only use a policy that has a response clock, if any
// has, since its deadline would otherwise be lost.
pub spec fn is_usable(policy: Policy, desk: Desk, is_owed_response: Bool) -> Bool {
  not is_owed_response
    or policy.response_minutes is not none
    or every other in desk.policies { other.response_minutes is none }
}

pub fn usable_policies(desk: Desk, is_owed_response: Bool) -> Policies {
  claim every policy: Policy {
    result.has(policy) == (desk.policies.has(policy) and is_usable(policy, desk, is_owed_response))
  }

  timed = desk.policies.filter(policy => policy.response_minutes is not none)
  if is_owed_response and not timed.is_empty() { timed } else { desk.policies }
}

// A ticket with no list takes the closest policy that it can use.
pub fn choose_policy(old_policy: Policy, edit survey: Survey, is_owed_response: Bool) -> Policy {
  spec desk = (old survey).new_desk
  claim desk.policies.has(result)
  claim if is_owed_response and result.response_minutes is none {
    every policy in desk.policies { policy.response_minutes is none }
  }

  claim every policy in desk.policies {
    (is_owed_response and policy.response_minutes is none and result.response_minutes is not none)
      or (old_policy.resolution_minutes - result.resolution_minutes).abs()
        <= (old_policy.resolution_minutes - policy.resolution_minutes).abs()
  }

  closest = closest_policy(old_policy, edit survey)
  if not is_owed_response or closest.response_minutes is not none { return closest }
  usable = usable_policies(survey.new_desk, is_owed_response)
  if usable.has(closest) { closest } else { closest_of(usable, old_policy, edit survey) }
}

// The clock isn't overdue yet, but it has under a minute left, or it's running and the new policy
// has no working minute before it's due.
pub spec fn is_made_overdue(
  clock: ExactClock,
  kind: ClockKind,
  policy: Policy,
  desk: Desk,
  cutover: Int,
) -> Bool {
  match clock {
    :absent | :finished(_) => false
    :paused(seconds_left) => 0 < seconds_left < 60
    :running(deadline) => deadline > cutover * 60
      and (deadline < cutover * 60 + 60
        or (policy.target(kind) is not none
          and desk.calendars.get(policy.calendar) is some(calendar)
          and calendar.minutes_between(cutover, deadline.floor_div(60)) <= 0))
  }
}

// A ticket's response clock, and then its resolution clock.
pub type Clocks = (ExactClock, ExactClock)

pub spec fn made_overdue(clocks: Clocks, policy: Policy, desk: Desk, cutover: Int) -> Int {
  Int(is_made_overdue(clocks.0, :response, policy, desk, cutover))
    + Int(is_made_overdue(clocks.1, :resolution, policy, desk, cutover))
}

// How many of these clocks a move to `policy` would make overdue. It doesn't try the move, since a
// policy that the ticket never takes could make that slow, or put a deadline out of range.
pub fn count_made_overdue(clocks: Clocks, policy: Policy, edit survey: Survey) -> Int {
  claim result == made_overdue(clocks, policy, survey.new_desk, survey.cutover)

  Int(would_make_overdue(clocks.0, :response, policy, edit survey))
    + Int(would_make_overdue(clocks.1, :resolution, policy, edit survey))
}

fn count_for_each(policies: [Policy], clocks: Clocks, edit survey: Survey) -> List<Int> {
  claim result.size == policies.size
  claim every place, policy in policies {
    result[place] == made_overdue(clocks, policy, survey.new_desk, survey.cutover)
  }

  policies.map(policy => count_made_overdue(clocks, policy, edit survey))
}

fn would_make_overdue(
  clock: ExactClock,
  kind: ClockKind,
  policy: Policy,
  edit survey: Survey,
) -> Bool {
  claim result == is_made_overdue(clock, kind, policy, survey.new_desk, survey.cutover)

  if clock.is_overdue(survey.cutover) { return false }
  rounded = clock.rounded()
  rounded.is_overdue(survey.cutover)
    or (rounded is :running(deadline)
      and policy.target(kind) is not none
      and not survey.works_before(policy, deadline))
}

// The new priorities that a ticket may take, best first.
pub type Choices = List<Text> where it.size > 0, "can't be empty"

// A ticket with a list takes the usable entry that makes the fewest of its clocks overdue, and the
// first of those.
pub spec fn is_best_listed(
  policy: Policy,
  list: Choices,
  clocks: Clocks,
  desk: Desk,
  cutover: Int,
  is_owed_response: Bool,
) -> Bool {
  place = list.find(policy.priority) else return false
  lost = made_overdue(clocks, policy, desk, cutover)
  desk.policies.has(policy)
    and is_usable(policy, desk, is_owed_response)
    and every other in desk.policies {
      if list.find(other.priority) is some(other_place)
          and is_usable(other, desk, is_owed_response) {
        lost < made_overdue(clocks, other, desk, cutover)
          or (lost == made_overdue(clocks, other, desk, cutover) and place <= other_place)
      }
    }
}

pub fn choose_listed(
  list: Choices,
  clocks: Clocks,
  edit survey: Survey,
  is_owed_response: Bool,
) -> Policy {
  claim is_best_listed(result, list, clocks, survey.new_desk, survey.cutover, is_owed_response)

  usable = usable_policies(survey.new_desk, is_owed_response)
  listed = usable.filter(policy => list.has(policy.priority))
  lost = count_for_each(listed, clocks, edit survey)
  best = places_in(listed).min_by(at => {
    (lost[at], list.find(listed[at].priority) else panic("it's on the list"))
  }) else panic("read_plan checks that a ticket's list has a usable policy")

  listed[best]
}

// There's advice just if a usable policy would make fewer clocks overdue than `taken` does. It
// names one of those that make fewest.
pub spec fn is_right_advice(
  advice: Policy?,
  taken: Policy,
  clocks: Clocks,
  desk: Desk,
  cutover: Int,
  is_owed_response: Bool,
) -> Bool {
  fewest = made_overdue(clocks, advice else taken, desk, cutover)
  (every other in desk.policies {
    if is_usable(other, desk, is_owed_response) {
      fewest <= made_overdue(clocks, other, desk, cutover)
    }
  })
    and if advice is some(better) {
      desk.policies.has(better)
        and is_usable(better, desk, is_owed_response)
        and fewest < made_overdue(clocks, taken, desk, cutover)
    }
}

// Of the policies that would be right to advise, this returns the closest.
pub fn better_policy(
  taken: Policy,
  clocks: Clocks,
  old_policy: Policy,
  edit survey: Survey,
  is_owed_response: Bool,
) -> Policy? {
  claim is_right_advice(result, taken, clocks, survey.new_desk, survey.cutover, is_owed_response)

  lost = count_made_overdue(clocks, taken, edit survey)
  if lost == 0 { return none }
  usable = usable_policies(survey.new_desk, is_owed_response)
  counts = count_for_each(usable, clocks, edit survey)
  fewest = counts.min() else panic("there's a policy")
  if fewest >= lost { return none }
  tied = places_in(usable).filter(at => counts[at] == fewest).map(at => usable[at])
  closest_of(tied, old_policy, edit survey)
}

// Returns the new status that says it replaces the old one, or else the one with the same name.
pub fn counterpart(old_status: Status, statuses: Statuses) -> Status? {
  spec is_replaced = any status in statuses { status.replaces.has(old_status.name) }
  claim match result {
    some(found) => statuses.has(found)
      and if is_replaced {
        found.replaces.has(old_status.name)
      } else {
        found.name == old_status.name
      }
    none => not is_replaced and every status in statuses { status.name != old_status.name }
  }

  statuses.first_where(status => status.replaces.has(old_status.name))
    else statuses.first_where(status => status.name == old_status.name)
}

// A ticket goes to its status's counterpart, unless there's none or it would pause a clock that has
// to keep running. Then it goes to the first status that pauses nothing.
pub fn choose_status(old_status: Status, statuses: Statuses, must_run: [ClockKind]) -> Status {
  claim statuses.has(result)
  claim every kind in must_run { not result.pauses.has(kind) }
  claim counterpart(old_status, statuses) == result or result.pauses.is_empty()

  if counterpart(old_status, statuses) is some(status)
      and not must_run.any(kind => status.pauses.has(kind)) {
    return status
  }

  statuses.first_where(status => status.pauses.is_empty())
    else panic("a desk has a status that pauses no clock")
}
