// These tests run the real main on a simulated machine, and check what it writes and how it exits.
// The tests in command/ run it in the same way, and have a file for each other subject.
import json
import server/scenarios {
  CommandResult, check_all_or_nothing, start_command, run_command, write_file,
}
import ./samples {
  friday, new_desk, old_desk, ticket_json, tickets_json, with_details, without_response_targets,
}

// Runs the scene on a machine that has the files "old", "new" and "tickets".
pub fn with_inputs(from: Desk, to: Desk, tickets: [Text], scene: fn()) {
  scenarios.run(main, autostart: false, () => {
    write_file("old", json.pretty(json.encode(from)))
    write_file("new", json.pretty(json.encode(to)))
    write_file("tickets", tickets_json(tickets))
    scene()
  })
}

// The command that moves those tickets to the file "moved", with a cutover at this time in UTC.
pub fn command_at(day: Str, time: Str) -> Text {
  "tickets --from old --to new --at {day}T{time}:00Z --out moved"
}

pub fn move_at(day: Str, time: Str, plan: Str? = none, tolerance: Int? = none) -> CommandResult {
  var arguments = command_at(day, time)
  if plan is some(source) {
    write_file("plan", source)
    arguments += " --plan plan"
  }

  if tolerance is some(minutes) { arguments += " --tolerance {minutes}" }
  run_command(arguments)
}

// Returns a ticket that was written, with no white space.
pub fn written(index: Int) -> Text {
  moved = json.parse(scenarios.read_file("moved") else panic("the tickets were written"))
  moved.at("tickets").item(index).json().words().list().join("")
}

// Returns each written ticket's priority and resolution credit.
pub fn placements() -> List<Text> {
  moved = json.parse(scenarios.read_file("moved") else panic("the tickets were written"))
  moved.at("tickets").items().map(ticket => {
    "{ticket.at("priority").text()} {ticket.at("resolution").at("credit_minutes").int()}"
  })
}

test "a ticket is written with its new clocks, and all that it came with" with scenarios {
  history = ["2027-01-08 16:00 open", "2027-01-08 16:45 waiting"]
  ticket = with_details(
    ticket_json("A", "P2", history, responded: "2027-01-08 16:10"),
    `{"cost": 1.50, "tags": [null, "é,{"]}`,
  )
  with_inputs(old_desk(), new_desk(), [ticket], () => {
    expect move_at(friday, "18:00").exit_code == 0
    expect written(0)
      == `{"id":"A","priority":"Normal","status":"pending","overdue":false,`
        + `"response":{"state":"met"},`
        + `"resolution":{"state":"paused","target_minutes":600,"credit_minutes":165,`
        + `"minutes_left":435},"original":`
        + ticket.replace(" ", "")
        + "}"
  })
}

test "an overdue clock that the new desk can't track keeps its ticket overdue" with scenarios {
  untimed = without_response_targets(new_desk(), ["Urgent", "Normal"])
  with_inputs(old_desk(), untimed, [ticket_json("A", "P2", ["2027-01-08 15:00 open"])], () => {
    _ = move_at(friday, "18:00")
    expect written(0).contains(
      `"overdue":true,"response":{"state":"untracked","deadline":"2027-01-08T16:00:00Z"},`
        + `"resolution":{"state":"running","target_minutes":600,"credit_minutes":-3540,`
        + `"minutes_left":4140,"deadline":"2027-01-11T15:00:00Z"}`
    )
  })
}

test "a cutover on a whole minute may be written in any way" with scenarios {
  cutover = each("2027-01-08T18:00:00.000Z", "2027-01-08T23:45:00+05:45", "1969-12-31T23:59:00Z")
  with_inputs(old_desk(), new_desk(), [], () => {
    expect run_command("tickets --from old --to new --at {cutover} --out moved").exit_code == 0
  })
}

test "whatever fails, the output is whole or isn't there" with scenarios {
  ticket = ticket_json("A", "P2", ["2027-01-08 16:00 waiting"])
  with_inputs(
    old_desk(),
    new_desk(),
    [ticket],
    () => check_all_or_nothing(command_at(friday, "18:00")),
  )
}

test "with no tickets, there's nothing to report" with scenarios {
  with_inputs(old_desk(), new_desk(), [], () => {
    expect move_at(friday, "18:00") == CommandResult {
      stdout: "Moved 0 tickets: 0 exactly, 0 with notes.\nOverdue: 0 before the move, 0 after.\n",
    }
  })
}

test "a report with notes exits with 1, and one that's lost with 3" with scenarios {
  with_inputs(old_desk(), new_desk(), [ticket_json("A", "P1", ["2027-01-08 17:50 open"])], () => {
    outcome = move_at(friday, "18:00")
    expect outcome.exit_code == 1 and outcome.stdout.contains("NOW OVERDUE")
    process = start_command(command_at(friday, "18:00"))
    process.close_output()
    expect process.wait_for_exit(1m) == 3
  })
}
