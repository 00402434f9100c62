// Builds the desks that the command's tests move tickets between.
import ../calendar { Calendar }
import ../desk { Desk, Policies, Policy, Status, Statuses }
import ../samples { office }

pub const open_status = Status { name: "open" }
pub const waiting_status = Status { name: "waiting", pauses: [:response, :resolution] }

pub fn policy(priority: Str, calendar: Str, response: Int?, resolution: Int) -> Policy {
  Policy { priority, calendar, response_minutes: response, resolution_minutes: resolution }
}

pub fn desk_of(
  calendars: [(Text, Calendar)],
  policies: Policies,
  statuses: Statuses = [open_status, waiting_status],
) -> Desk {
  Desk { calendars: Map.of_pairs(calendars), policies, statuses }
}

// Its one policy is P1, which has these targets.
pub fn office_desk(response: Int?, resolution: Int, hours: Calendar = office()) -> Desk {
  desk_of([("office", hours)], [policy("P1", "office", response, resolution)])
}

// The same desk, with this policy in place of the one that has its priority.
pub fn with_policy(take desk: Desk, changed: Policy) -> Desk {
  place = desk.policies.find_where(each => each.priority == changed.priority)
    else panic("the desk has that priority")
  desk.policies[place] = changed
  desk
}
