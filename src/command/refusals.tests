// What the command refuses with exit code 2, and what it says. The options come first, and then
// files, desks, tickets, plans and deadlines that are out of range.
import json
import server/scenarios { CommandResult, run_command, write_file }
import ../desk { Desk, Policies }
import ../main { command_at, move_at, placements, with_inputs }
import ../samples {
  answered_on, friday, new_desk, office_json, old_desk, thursday, ticket_json, ticket_on,
  with_details,
}
import ./desks { five_policy_desk, office_desk, open_status, policy, two_policy_desk, with_policy }

const command = command_at(friday, "18:00")

fn refusal(message: Str) -> CommandResult {
  CommandResult { exit_code: 2, stderr: "keep-clocks: {message}\n" }
}

test "a cutover that isn't on a whole minute is refused" with scenarios {
  with_inputs(old_desk(), new_desk(), [ticket_json("A", "P1", ["2027-01-08 16:00 open"])], () => {
    outcome = run_command(command.replace(":00Z", each(":01Z", ":30Z", ":59Z", ":00.000000001Z")))
    expect outcome == refusal("--at: must be on a whole minute (see --help)")
    expect scenarios.read_file("moved") is none
  })
}

test "a tolerance that isn't a whole number from 0 to 1440 is refused" with scenarios {
  (value, why) = each(
    ("1441", "must be 0 to 1440"),
    ("-1", "must be 0 to 1440"),
    ("7.5", "has to be an integer"),
    ("30m", "has to be an integer"),
    ("", "needs a value after it: MINUTES"),
  )

  with_inputs(old_desk(), new_desk(), [answered_on(thursday, "A", "P2", "09:20 open")], () => {
    expect run_command("{command} --tolerance {value}") == refusal("--tolerance {why} (see --help)")
    expect scenarios.read_file("moved") is none
  })
}

test "any option that's given twice is refused, even with the same value" with scenarios {
  with_inputs(old_desk(), new_desk(), [], () => {
    write_file("plan", "\{}")
    full_command = "{command} --plan plan --tolerance 5"
    words = full_command.words().list()[1..]
    pair = words.chunks(2).list()[each(0..6)]
    again = pair.join(each(" ", "="))
    expect run_command(each("{full_command} {again}", "{again} {full_command}"))
      == refusal("{pair[0]} was given twice (see --help)")
    expect scenarios.read_file("moved") is none
  })
}

test "a second plan is refused, and doesn't replace the first" with scenarios {
  tickets = [
    ticket_on(friday, "A", "P1", ["16:00 open"]),
    ticket_on(friday, "Z", "P2", ["16:00 open"]),
  ]
  with_inputs(old_desk(), new_desk(), tickets, () => {
    write_file("first", `{"priorities": {"P1": ["Normal"]}}`)
    write_file("second", `{"tickets": {"Z": ["Urgent"]}}`)
    expect run_command("{command} --plan first --plan second")
      == refusal("--plan was given twice (see --help)")
    expect scenarios.read_file("moved") is none
  })
}

test "files that can't be used" with scenarios {
  with_inputs(old_desk(), new_desk(), [], () => {
    expect run_command(command.replace("moved", each("tickets", "./old", "new")))
      == refusal("--out is one of the inputs")
    expect run_command(command.replace("old", "gone")) == refusal(`"gone": no such file or folder`)
    expect run_command(command.replace("moved", "gone/moved")).exit_code == 3
    urgent = policy("Urgent", "office", response: 30, resolution: 240)
    policies: Policies = [urgent, policy("Urgent", "always", response: 90, resolution: 600)]
    write_file("new", json.encode(Desk { ..new_desk(), policies }))
    expect run_command(command) == refusal(`the new desk: "Urgent" has more than one policy`)
  })
}

test "an --out that's the tickets changes no file" with scenarios {
  from = office_desk(response: 60, resolution: 480)
  to = office_desk(response: none, resolution: 480)
  tickets = [
    ticket_on(friday, "A", "P1", ["15:00 open"]),
    ticket_on(friday, "B", "P1", ["16:00 open", "16:20 waiting"]),
  ]

  with_inputs(from, to, tickets, () => {
    names = ["tickets", "old", "new", "moved"]
    before = names.map(name => scenarios.read_file(name))
    expect run_command(command.replace("--out moved", "--out tickets"))
      == refusal("--out is one of the inputs")
    expect names.map(name => scenarios.read_file(name)) == before
  })
}

test "tickets that aren't JSON are refused, by name" with scenarios {
  with_inputs(old_desk(), new_desk(), ["["], () => {
    expect run_command(command) == refusal("the tickets: must be JSON, but ends too soon")
  })
}

table Input | label: Str {
  tickets   | "the tickets"
  old       | "the old desk"
  new       | "the new desk"
}

test "whichever input is damaged, and wherever, the refusal names it" (
  input: Input,
  place: Size,
  is_cut_short: Bool,
) with scenarios {
  with_inputs(old_desk(), new_desk(), [ticket_json("A", "P1", ["2027-01-08 16:00 open"])], () => {
    whole = (scenarios.read_file(input.name) else panic("each input was written")).trim()
    at = place % whole.size
    write_file(
      input.name,
      if is_cut_short { "{whole[..at]}" } else { "{whole[..at]}\u{1}{whole[at..]}" },
    )
    outcome = run_command(command)
    expect outcome.exit_code == 2 and outcome.stderr.starts_with("keep-clocks: {input.label}: ")
  })
}

fn bad_byte(label: Str, line: Int, column: Int) -> CommandResult {
  refusal("{label}: must be JSON in UTF-8, but has an invalid byte at line {line}, column {column}")
}

test "a Latin-1 letter in a ticket is given by its line and column" with scenarios {
  with_inputs(old_desk(), new_desk(), [], () => {
    write_file("tickets", concat(["[\n  \{\"id\": \"caf", [0xe9], "\"}\n]"]))
    expect run_command(command) == bad_byte("the tickets", 2, 14)
  })
}

test "whichever input has bytes that aren't UTF-8, and wherever, the first one's place is given" (
  place: Size,
  is_from_windows: Bool,
) with scenarios {
  (name, label) = each(
    ("tickets", "the tickets"),
    ("old", "the old desk"),
    ("new", "the new desk"),
    ("plan", "the plan"),
  )

  ticket = ticket_on(friday, "é😀", "P1", ["16:00 open"])
  with_inputs(old_desk(), new_desk(), [with_details(ticket, "\n\t[\"Ａ\",\n\"é\"]")], () => {
    write_file("plan", "\{\"tickets\":\n  \{\"é😀\": [\"Normal\"]}}")
    text = scenarios.read_file(name) else panic("each input was written")
    chars = (if is_from_windows { text.replace("\n", "\r\n") } else { text }).char_list()
    at = place % (chars.size + 1)
    var bytes = concat([if is_from_windows { "\u{feff}" } else { "" }]), line = 1, column = 1
    for char in chars[..at] {
      bytes.extend("{char}")
      (line, column) = if char == '\n' { (line + 1, 1) } else { (line, column + 1) }
    }

    bytes.push([u8(0xe9), 0xa0, 0xff][place % 3])
    for char in chars[at..] { bytes.extend("{char}") }
    write_file(name, concat([bytes, [0xe9]]))
    expect run_command("{command} --plan plan") == bad_byte(label, line, column)
  })
}

test "a calendar with a bad zone is named" with scenarios {
  lisbon = office_json.replace("Europe/London", "Europe/Lisbn")
  source = `{"calendars": {"acme": ` + office_json + `, "lisbon": ` + lisbon + `
    }, "policies": [{"priority": "Acme", "calendar": "acme", "resolution_minutes": 480}],
    "statuses": [{"name": "open"}]}
    `

  with_inputs(old_desk(), new_desk(), [], () => {
    write_file("new", source)
    expect run_command(command) == refusal(
      `the new desk: "calendars.lisbon.zone, line 3": `
        + "must be a time zone, such as Europe/London or UTC"
    )
  })
}

test "if any ticket is at fault, none is written" with scenarios {
  history = ["2027-01-08 16:00 open"]
  with_inputs(
    old_desk(),
    new_desk(),
    ["P8", "P1", "P9"].map(priority => ticket_json(priority, priority, history)),
    () => {
      expect run_command(command) == refusal(
        `ticket "P8": the old desk has no priority "P8"`
          + "\n"
          + `keep-clocks: ticket "P9": the old desk has no priority "P9"`
      )
      expect scenarios.read_file("moved") is none
    },
  )
}

test "a name that's repeated inside details is given, with its ticket's id" with scenarios {
  tickets = [
    with_details(ticket_on(friday, "INC-41", "P1", ["16:00 open"]), `{"tag": "vpn"}`),
    `{"id": "INC-42", "priority": "P1", "details": {"fields": {"tag": "vpn", "tag": "wifi"}}, `
      + `"history": [{"at": "2027-01-08T16:00:00Z", "status": "open"}]}`,
  ]

  with_inputs(old_desk(), new_desk(), tickets, () => {
    expect run_command(command) == refusal(`ticket "INC-42": its details repeat the name "tag"`)
    expect scenarios.read_file("moved") is none
  })
}

test "a plan is refused for each ticket that can use nothing on its list" with scenarios {
  tickets = [
    ticket_on(thursday, "G", "P3", ["09:00 open"], responded: "09:30"),
    ticket_on(thursday, "INC-41", "P3", ["16:00 open"]),
    ticket_on(thursday, "INC-42", "P3", ["15:00 open", "15:30 waiting"]),
  ]

  with_inputs(two_policy_desk, five_policy_desk, tickets, () => {
    why = "is owed a response, and no policy on its list has a response clock"
    expect move_at(thursday, "18:00", plan: `{"priorities": {"P3": ["Low"]}}`) == refusal(
      "the plan: ticket \"INC-41\" {why}\nkeep-clocks: the plan: ticket \"INC-42\" {why}"
    )
    expect scenarios.read_file("moved") is none
  })
}

test "a plan is refused for a misspelled priority that no ticket would take" with scenarios {
  ticket = ticket_on(thursday, "A", "P2", ["12:00 open"], responded: "12:10")
  with_inputs(two_policy_desk, five_policy_desk, [ticket], () => {
    expect move_at(
      thursday,
      "18:00",
      plan: `{"priorities": {"P2": ["High"], "P3": ["Normal", "Lwo"]}}`,
    ) == refusal(`the plan: priority "P3": the new desk has no priority "Lwo"`)
    expect scenarios.read_file("moved") is none
  })
}

test "a plan that's malformed, missing or the output is refused" with scenarios {
  ticket = ticket_on(thursday, "A", "P2", ["12:00 open"], responded: "12:10")
  with_inputs(two_policy_desk, five_policy_desk, [ticket], () => {
    expect move_at(thursday, "18:00", plan: "\{")
      == refusal("the plan: must be JSON, but ends too soon")
    expect run_command("{command} --plan gone") == refusal(`"gone": no such file or folder`)
    write_file("plan", "\{}")
    expect run_command("{command} --plan plan".replace("moved", each("plan", "./plan")))
      == refusal("--out is the plan")
    expect scenarios.read_file("moved") is none and scenarios.read_file("plan") == "\{}"
  })
}

test "a deadline after the year 9999 is refused" with scenarios {
  with_inputs(old_desk(), new_desk(), [ticket_json("A", "P1", ["9999-12-31 22:00 open"])], () => {
    expect move_at("9999-12-31", "23:00")
      == refusal(`ticket "A": a deadline is outside the years 0 to 9999`)
  })
}

test "a deadline just as the year 9999 ends is refused, on either desk" with scenarios {
  ticket = each(
    ticket_json("A", "P1", ["9999-12-31 20:00 open"]),
    ticket_json("A", "P1", ["9999-12-31 20:00 open", "9999-12-31 23:00 waiting"]),
  )

  no_pauses = Desk { ..old_desk(), statuses: [open_status] }
  with_inputs(old_desk(), no_pauses, [ticket], () => {
    expect move_at("9999-12-31", "23:00")
      == refusal(`ticket "A": a deadline is outside the years 0 to 9999`)
  })
}

test "a deadline that's out of range only matters under the policy that's taken" with scenarios {
  // Its pause is lost, and the office has closed for the last time.
  last_day = "9999-12-31"
  from = with_policy(two_policy_desk, policy("P3", "office", response: 30, resolution: 120))
  to = Desk { ..five_policy_desk, statuses: [open_status] }
  with_inputs(from, to, [ticket_on(last_day, "A", "P3", ["16:00 waiting"])], () => {
    expect move_at(last_day, "18:00", plan: `{"tickets": {"A": ["Cover", "High"]}}`).exit_code == 1
    expect placements() == ["Cover 600"]
    expect move_at(last_day, "18:00", plan: `{"tickets": {"A": ["High", "Cover"]}}`)
      == refusal(`ticket "A": a deadline is outside the years 0 to 9999`)
  })
}
