// Chooses a ticket's status on the new desk.
import ./desk { ClockKind, Status, Statuses }

// Returns the new status that says it replaces the old one, or else the one with the same name.
pub fn counterpart(old_status: Status, statuses: Statuses) -> Status? {
  spec is_replaced = any status in statuses { status.replaces.has(old_status.name) }
  claim match result {
    some(found) => statuses.has(found)
      and if is_replaced {
        found.replaces.has(old_status.name)
      } else {
        found.name == old_status.name
      }
    none => not is_replaced and every status in statuses { status.name != old_status.name }
  }

  statuses.first_where(status => status.replaces.has(old_status.name))
    else statuses.first_where(status => status.name == old_status.name)
}

// A ticket goes to its status's counterpart, unless there's none or it would pause a clock that has
// to keep running. Then it goes to the first status that pauses nothing.
pub fn choose_status(old_status: Status, statuses: Statuses, must_run: [ClockKind]) -> Status {
  claim statuses.has(result)
  claim every kind in must_run { not result.pauses.has(kind) }
  claim counterpart(old_status, statuses) == result or result.pauses.is_empty()

  if counterpart(old_status, statuses) is some(status)
      and not must_run.any(kind => status.pauses.has(kind)) {
    return status
  }

  statuses.first_where(status => status.pauses.is_empty())
    else panic("a desk has a status that pauses no clock")
}
