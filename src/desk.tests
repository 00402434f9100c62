import ./samples { old_desk, old_desk_json }

test "a desk is read" {
  desk = old_desk()
  expect desk.policies[1]
    == Policy { priority: "P2", calendar: "office", response_minutes: 60, resolution_minutes: 480 }
  expect desk.statuses[2] == Status { name: "parked", pauses: [:resolution] }
  expect desk.calendar_of(desk.policies[1]).holidays.size == 1
}

// Says why the old desk is refused after this change to its file.
fn refusal(before: Str, after: Str) -> Text {
  _ = read_desk(old_desk_json.replace(before, after)) catch e { return e.reason }
  "accepted"
}

test "a desk that's unclear is refused" {
  expect refusal(`"calendar": "office"`, `"calendar": "lab"`) == `there's no calendar "lab"`
  expect refusal("P2", "P1") == `"P1" has more than one policy`
  expect refusal("parked", "open") == `"open" names more than one status`
  expect refusal(`"pauses"`, `"replaces": ["held"], "pauses"`)
    == `"held" is replaced more than once`
  expect refusal("240", "0").contains("policies[0].resolution_minutes")
  expect refusal("pauses", "pause").contains("pause isn't allowed here")
  expect refusal(`"}`, `", "pauses": ["response"]}`)
    == `"statuses": must have a status that pauses no clock`
}
