import ./samples { office_json, old_desk, old_desk_json }

test "a desk is read" {
  desk = old_desk()
  expect desk.policies[1]
    == Policy { priority: "P2", calendar: "office", response_minutes: 60, resolution_minutes: 480 }
  expect desk.statuses[2] == Status { name: "parked", pauses: [:resolution] }
  expect desk.calendar_of(desk.policies[1]).holidays.size == 1
}

// Says why the old desk is refused after this change to its file.
fn why_refused(before: Str, after: Str) -> Text {
  _ = read_desk(old_desk_json.replace(before, after)) catch e {
    return e.messages(:old_desk).join("\n").trim_prefix("the old desk: ")
  }

  "accepted"
}

test "a desk that's unclear is refused" {
  expect why_refused(`"calendar": "office"`, `"calendar": "lab"`) == `there's no calendar "lab"`
  expect why_refused("P2", "P1") == `"P1" has more than one policy`
  expect why_refused("parked", "open") == `"open" names more than one status`
  expect why_refused(`"pauses"`, `"replaces": ["held"], "pauses"`)
    == `"held" is replaced more than once`
  expect why_refused("240", "0").contains("policies[0].resolution_minutes")
  expect why_refused("pauses", "pause").contains("pause isn't allowed here")
  expect why_refused(`"}`, `", "pauses": ["response"]}`)
    == `"statuses": must have a status that pauses no clock`
}

table Slip     | before: Str                | after: Str              | field: Str {
  zone         | "Europe/London"            | "Europe/Lndon"          | "zone"
  shift        | "09:00-17:00"              | "17:00-09:00"           | "hours.mon[0]"
  holiday      | "2027-01-01"               | "2027-02-30"            | "holidays[0]"
  day          | `"mon"`                    | `"monday"`              | "hours.monday"
  missing_zone | `"zone": "Europe/London",` | ""                      | "zone"
  second_zone  | `"zone"`                   | `"zone": "UTC", "zone"` | "zone"
}

type Letter = Int where 0 <= it < 7
type Letters = List<Letter> where 1 <= it.size <= 20

test "whatever is wrong in a calendar, the refusal names it" (slip: Slip, letters: Letters) {
  name = letters.map(letter => ["a", "Z", " ", ".", "*", "é", ","][letter]).join("")
  calendar = office_json.replace(slip.before, slip.after)
  next = each(`"office": `, `"always": `)
  reason = why_refused(next, "\"{name}\": {calendar}, {next}")
  expect reason.starts_with("\"calendars.{name}.{slip.field}")
}
