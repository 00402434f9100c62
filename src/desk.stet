// How a service desk is set up. The old desk and the new one are described in the same way.
import json { Json }
import ./calendar { Calendar }
import ./minutes { first_minute, last_minute }
import ./refusal { Refusal }

pub type ClockKind = response | resolution

// The working minutes that a clock is allowed. No deadline could be written for a longer one.
pub type Target = Int where 1 <= it <= last_minute - first_minute

pub data Policy {
  priority: Text,
  calendar: Text,
  response_minutes: Target?,
  resolution_minutes: Target,
}

pub fn Policy.target(self, kind: ClockKind) -> Target? {
  match kind {
    :response => @response_minutes
    :resolution => @resolution_minutes
  }
}

// The claims about clocks only know a policy's targets through `target`.
claim every policy: Policy {
  policy.target(:response) == policy.response_minutes
    and policy.target(:resolution) == policy.resolution_minutes
}

pub data Status {
  name: Text,
  pauses: List<ClockKind> = [],
  replaces: List<Text> = [],  // On the new desk, the old statuses that become this one.
}

pub data Desk { calendars: Map<Text, Calendar>, policies: Policies, statuses: Statuses }

pub type Policies = List<Policy> where it.size > 0, "must have at least one policy"

pub type Statuses = List<Status>
  where it.any(status => status.pauses.is_empty()), "must have a status that pauses no clock"

Desk is Json

pub spec fn has_no_repeats(names: [Text]) -> Bool {
  every i in 0..names.size {
    every j in 0..i { names[j] != names[i] }
  }
}

pub fn read_desk(source: [u8]) -> Desk {
  // Tickets name their priority and status, so each name has to mean just one thing.
  claim if succeeds {
    has_no_repeats(result.policies.map(policy => policy.priority))
      and has_no_repeats(result.statuses.map(status => status.name))
      and every policy in result.policies { result.calendars.has(policy.calendar) }
  }

  desk = json.decode_strict<Desk>(source) catch e { fail Refusal(:malformed(e)) }
  for policy in desk.policies {
    if not desk.calendars.has(policy.calendar) {
      fail Refusal(:in_file("there's no calendar {json.quote(policy.calendar)}"))
    }
  }

  refuse_repeats(desk.policies.map(policy => policy.priority), "has more than one policy")
  refuse_repeats(desk.statuses.map(status => status.name), "names more than one status")
  refuse_repeats(desk.statuses.flat_map(status => status.replaces), "is replaced more than once")
  desk
}

fn refuse_repeats(names: [Text], complaint: Str) {
  claim succeeds == has_no_repeats(names)

  var seen = Set<Text>()
  for index, name in names {
    invariant every each: Text {
      seen.has(each) == any at in 0..index { names[at] == each }
    }

    if seen.has(name) { fail Refusal(:in_file("{json.quote(name)} {complaint}")) }

    seen.add(name)
  }
}

// In the 365 days after the cutover, this desk's `policy` promises just what `other` does, when
// that's timed by `calendar`.
pub spec fn Desk.promises_the_same(
  self,
  policy: Policy,
  other: Policy,
  calendar: Calendar,
  cutover: Int,
) -> Bool {
  policy.response_minutes == other.response_minutes
    and policy.resolution_minutes == other.resolution_minutes
    and @calendars.get(policy.calendar) is some(own)
    and own.works_like(calendar, cutover)
}

pub fn Desk.has_priority(self, name: Str) -> Bool {
  claim result == @policies.map(policy => policy.priority).has(name)

  @policies.any(policy => policy.priority == name)
}

pub fn Desk.calendar_of(self, policy: Policy) -> read Calendar {
  @calendars.get(policy.calendar) else panic("read_desk checks that a policy's calendar exists")
}

// A ticket that's still owed a response can only use a policy that has a response clock, if any
// has, since its deadline would otherwise be lost.
pub spec fn is_usable(policy: Policy, desk: Desk, is_owed_response: Bool) -> Bool {
  not is_owed_response
    or policy.response_minutes is not none
    or every other in desk.policies { other.response_minutes is none }
}

pub fn usable_policies(desk: Desk, is_owed_response: Bool) -> Policies {
  claim every policy: Policy {
    result.has(policy) == (desk.policies.has(policy) and is_usable(policy, desk, is_owed_response))
  }

  timed = desk.policies.filter(policy => policy.response_minutes is not none)
  if is_owed_response and not timed.is_empty() { timed } else { desk.policies }
}
