// Builds the desks that the command's tests move tickets between.
import ../calendar { Calendar }
import ../desk { Desk, Policies, Policy, Status, Statuses }
import ../samples { always_open, office }

pub const open_status = Status { name: "open" }
pub const waiting_status = Status { name: "waiting", pauses: [:response, :resolution] }

pub fn policy(priority: Str, calendar: Str, response: Int?, resolution: Int) -> Policy {
  Policy { priority, calendar, response_minutes: response, resolution_minutes: resolution }
}

pub fn desk_of(
  calendars: [(Text, Calendar)],
  policies: Policies,
  statuses: Statuses = [open_status, waiting_status],
) -> Desk {
  Desk { calendars: Map.of_pairs(calendars), policies, statuses }
}

// Its one policy is P1, which has these targets.
pub fn office_desk(response: Int?, resolution: Int, hours: Calendar = office()) -> Desk {
  desk_of([("office", hours)], [policy("P1", "office", response, resolution)])
}

// The same desk, with this policy in place of the one that has its priority.
pub fn with_policy(take desk: Desk, changed: Policy) -> Desk {
  place = desk.policies.find_where(each => each.priority == changed.priority)
    else panic("the desk has that priority")
  desk.policies[place] = changed
  desk
}

// Its calendars are "office", which works this shift, and "always".
pub fn utc_desk(policies: Policies, shift: Str = "09:00-17:00") -> Desk {
  desk_of([("office", office(shift, "UTC")), ("always", always_open("UTC"))], policies)
}

// A move between these two gives a plan something to choose from.
pub const two_policy_desk = utc_desk([
  policy("P2", "always", response: 60, resolution: 1440),
  policy("P3", "office", response: 240, resolution: 1440),
])

pub const five_policy_desk = utc_desk([
  policy("Urgent", "always", response: 15, resolution: 240),
  policy("Cover", "always", response: 60, resolution: 720),
  policy("High", "office", response: 60, resolution: 480),
  policy("Normal", "office", response: 240, resolution: 1440),
  policy("Low", "office", response: none, resolution: 4800),
])
