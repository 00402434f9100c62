fn status_for(name: Str, must_run: [ClockKind]) -> Text {
  statuses: Statuses = [
    Status { name: "pending", pauses: [:resolution], replaces: ["waiting"] },
    Status { name: "open" },
    Status { name: "waiting" },
    Status { name: "review" },
  ]

  choose_status(Status { name }, statuses, must_run).name
}

test "a status goes to the one that replaces it, or else keeps its name" {
  expect status_for("waiting", [:response]) == "pending"
  expect status_for("review", [:response, :resolution]) == "review"
}

test "a status that's missing, or would pause a running clock, gives way to one that runs" {
  expect status_for("parked", []) == "open"
  expect status_for("waiting", [:response, :resolution]) == "open"
}
