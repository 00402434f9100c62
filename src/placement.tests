import json
import ./calendar { Calendar }
import ./desk { Desk, Policies, Status }
import ./old_clock { ExactClock }
import ./samples { always_json, cutover, office, office_json }

fn policy(priority: Str, response: Int?, resolution: Int) -> Policy {
  Policy {
    priority,
    calendar: "office",
    response_minutes: response,
    resolution_minutes: resolution,
  }
}

fn office_desk(policies: Policies) -> Desk {
  Desk {
    calendars: Map.of_pairs([("office", office())]),
    policies,
    statuses: [Status { name: "open" }],
  }
}

// Chooses for a policy in office hours.
fn choose_on(desk: Desk, old_policy: Policy, is_owed_response: Bool) -> Policy {
  old_desk = office_desk([old_policy])
  var survey = Survey(old_desk, desk, cutover)
  response: ExactClock = if is_owed_response { :paused(60) } else { :finished(false) }
  place_by_closeness(old_policy, Clocks { response, resolution: :paused(60) }, edit survey).policy
}

// Chooses among policies that all have the old one's calendar.
fn choose_by_targets(old_policy: Policy, policies: Policies, is_owed_response: Bool) -> Policy {
  choose_on(office_desk(policies), old_policy, is_owed_response)
}

fn chosen(response: Int?, resolution: Int, is_owed_response: Bool = false) -> Text {
  policies: Policies = [
    policy("low", none, 2400),
    policy("normal", 120, 600),
    policy("prompt", 30, 600),
    policy("prompt again", 30, 600),
    policy("quiet", none, 600),
    policy("high", 120, 200),
  ]

  choose_by_targets(policy("old", response, resolution), policies, is_owed_response).priority
}

test "the resolution target counts first, and then the response target" {
  expect chosen(30, 240) == "high"
  expect chosen(100, 480) == "normal"
  expect chosen(none, 480) == "quiet"
}

test "a tie goes to the stricter policy, and then to the first" {
  expect chosen(120, 400) == "high"
  expect chosen(30, 600) == "prompt"
}

test "a nearer response target counts before a stricter resolution target" {
  policies: Policies = [policy("strict", 10, 200), policy("near", 60, 600)]
  expect choose_by_targets(policy("old", 60, 400), policies, false).priority == "near"
}

test "a response that's owed keeps a clock, if any policy has one" {
  expect chosen(240, 2400) == "low"
  expect chosen(240, 2400, is_owed_response: true) == "normal"
  without: Policies = [policy("high", none, 200), policy("low", none, 2400)]
  expect choose_by_targets(policy("old", 240, 2400), without, true).priority == "low"
}

test "of policies with the same targets, the one with the nearest hours is chosen" {
  // The first two differ only in the past. Each of the rest is further from the office's hours than
  // the one before.
  calendars = [
    office_json,
    office_json.replace("2027-01-01", "2026-01-01"),
    office_json.replace("2027-01-01", "2027-11-30"),
    office_json.replace("09:00", "08:00"),
    office_json.replace("Europe/London", "Australia/Sydney"),
    always_json,
  ]

  // A nearer policy that has no response clock is passed over if a response is owed.
  nearest = each(0..calendars.size)
  is_owed_response = each(false, true)
  var desk = office_desk([policy("untimed", none, if is_owed_response { 480 } else { 900 })])
  for index in reverse nearest..calendars.size {
    desk.calendars["{index}"] = json.decode_strict<Calendar>(calendars[index])
    desk.policies.push(Policy { ..policy("{index}", 60, 600), calendar: "{index}" })
  }

  // They're listed in reverse, so the second wins its tie with the first.
  expect choose_on(desk, policy("old", 60, 480), is_owed_response).priority == "{max(nearest, 1)}"
}

// With so few targets, policies often tie.
type Few = Int where 1 <= it <= 4
type Targets = List<(Few?, Few)> where 1 <= it.size <= 6

// Keeps the policies that have the least score.
fn best(policies: [Policy], score: fn(Policy) -> Int) -> List<Policy> {
  least = policies.map(score).min()
  policies.filter(each => score(each) == least)
}

test "the choice of policy agrees with narrowing them down by each rule in turn" (
  response: Few?,
  resolution: Few,
  targets: Targets,
  is_owed_response: Bool,
) {
  var policies = List<Policy>()
  for index, target in targets { policies.push(policy("{index}", target.0, target.1)) }

  var left = best(policies, each => Int(is_owed_response and each.response_minutes is none))
  left = best(left, each => (each.resolution_minutes - resolution).abs())
  left = best(left, each => Int((each.response_minutes is none) != (response is none)))
  left = best(left, each => match (each.response_minutes, response) {
    (some(offered), some(wanted)) => (offered - wanted).abs()
    else => 0
  })

  left = best(left, each => each.resolution_minutes)
  expect choose_by_targets(policy("old", response, resolution), policies, is_owed_response)
    == left[0]
}
