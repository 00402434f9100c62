// These tests run the real main on a simulated machine.
import server/scenarios {
  CommandResult, check_all_or_nothing, start_command, run_command, write_file,
}
import ./samples {
  always_json, answered_on, friday, new_desk_json, office_json, old_desk_json, thursday,
  ticket_json, ticket_on, tickets_json, with_details,
}

const command = "tickets --from old --to new --at 2027-01-08T18:00:00Z --out moved"

fn with_tickets(tickets: [Text], scene: fn()) {
  scenarios.run(main, autostart: false, () => {
    write_file("old", old_desk_json)
    write_file("new", new_desk_json)
    write_file("tickets", "[{tickets.join(",")}]")
    scene()
  })
}

// Runs the scene on a machine that has the files "old", "new" and "tickets".
pub fn with_inputs(from: Desk, to: Desk, tickets: [Text], scene: fn()) {
  scenarios.run(main, autostart: false, () => {
    write_file("old", json.pretty(json.encode(from)))
    write_file("new", json.pretty(json.encode(to)))
    write_file("tickets", tickets_json(tickets))
    scene()
  })
}

// The command that moves those tickets to the file "moved", with a cutover at this time in UTC.
pub fn command_at(day: Str, time: Str) -> Text {
  "tickets --from old --to new --at {day}T{time}:00Z --out moved"
}

pub fn move_at(day: Str, time: Str, plan: Str? = none, tolerance: Int? = none) -> CommandResult {
  var arguments = command_at(day, time)
  if plan is some(source) {
    write_file("plan", source)
    arguments += " --plan plan"
  }

  if tolerance is some(minutes) { arguments += " --tolerance {minutes}" }
  run_command(arguments)
}

// Returns a ticket that was written, with no white space.
pub fn written(index: Int) -> Text {
  moved = json.parse(scenarios.read_file("moved") else panic("the tickets were written"))
  moved.at("tickets").item(index).json().words().list().join("")
}

// Returns each written ticket's priority and resolution credit.
pub fn placements() -> List<Text> {
  moved = json.parse(scenarios.read_file("moved") else panic("the tickets were written"))
  moved.at("tickets").items().map(ticket => {
    "{ticket.at("priority").text()} {ticket.at("resolution").at("credit_minutes").int()}"
  })
}

fn refusal(message: Str) -> CommandResult {
  CommandResult { exit_code: 2, stderr: "keep-clocks: {message}\n" }
}

test "a ticket is written with its new clocks, and all that it came with" with scenarios {
  history = ["2027-01-08 16:00 open", "2027-01-08 16:45 waiting"]
  ticket = with_details(
    ticket_json("A", "P2", history, responded: "2027-01-08 16:10"),
    `{"cost": 1.50, "tags": [null, "é,{"]}`,
  )
  with_tickets([ticket], () => {
    expect run_command(command).exit_code == 0
    expect written(0)
      == `{"id":"A","priority":"Normal","status":"pending","overdue":false,`
        + `"response":{"state":"met"},`
        + `"resolution":{"state":"paused","target_minutes":600,"credit_minutes":165,`
        + `"minutes_left":435},"original":`
        + ticket.replace(" ", "")
        + "}"
  })
}

test "an overdue clock that the new desk can't track keeps its ticket overdue" with scenarios {
  with_tickets([ticket_json("A", "P2", ["2027-01-08 15:00 open"])], () => {
    untimed = new_desk_json.replace(`"response_minutes": 30,`, "")
    write_file("new", untimed.replace(`"response_minutes": 90,`, ""))
    _ = run_command(command)
    expect written(0).contains(
      `"overdue":true,"response":{"state":"untracked","deadline":"2027-01-08T16:00:00Z"},`
        + `"resolution":{"state":"running","target_minutes":600,"credit_minutes":-3540,`
        + `"minutes_left":4140,"deadline":"2027-01-11T15:00:00Z"}`
    )
  })
}

test "if any ticket is at fault, none is written" with scenarios {
  history = ["2027-01-08 16:00 open"]
  with_tickets(["P8", "P1", "P9"].map(priority => ticket_json(priority, priority, history)), () => {
    expect run_command(command) == refusal(
      `ticket "P8": the old desk has no priority "P8"`
        + "\n"
        + `keep-clocks: ticket "P9": the old desk has no priority "P9"`
    )
    expect scenarios.read_file("moved") is none
  })
}

test "a deadline after the year 9999 is refused" with scenarios {
  with_tickets([ticket_json("A", "P1", ["9999-12-31 22:00 open"])], () => {
    expect run_command(command.replace("2027-01-08T18", "9999-12-31T23"))
      == refusal(`ticket "A": a deadline is outside the years 0 to 9999`)
  })
}

test "a deadline just as the year 9999 ends is refused, on either desk" with scenarios {
  ticket = each(
    ticket_json("A", "P1", ["9999-12-31 20:00 open"]),
    ticket_json("A", "P1", ["9999-12-31 20:00 open", "9999-12-31 23:00 waiting"]),
  )

  with_tickets([ticket], () => {
    write_file("new", old_desk_json.replace("waiting", "on hold"))
    expect run_command(command.replace("2027-01-08T18", "9999-12-31T23"))
      == refusal(`ticket "A": a deadline is outside the years 0 to 9999`)
  })
}

test "a cutover that isn't on a whole minute is refused" with scenarios {
  with_tickets([ticket_json("A", "P1", ["2027-01-08 16:00 open"])], () => {
    outcome = run_command(command.replace(":00Z", each(":01Z", ":30Z", ":59Z", ":00.000000001Z")))
    expect outcome == refusal("--at: must be on a whole minute (see --help)")
    expect scenarios.read_file("moved") is none
  })
}

test "a cutover on a whole minute may be written in any way" with scenarios {
  cutover = each("2027-01-08T18:00:00.000Z", "2027-01-08T23:45:00+05:45", "1969-12-31T23:59:00Z")
  with_tickets([], () => {
    expect run_command(command.replace("2027-01-08T18:00:00Z", cutover)).exit_code == 0
  })
}

test "files that can't be used" with scenarios {
  with_tickets([], () => {
    expect run_command(command.replace("moved", each("tickets", "./old", "new")))
      == refusal("--out is one of the inputs")
    expect run_command(command.replace("old", "gone")) == refusal(`"gone": no such file or folder`)
    expect run_command(command.replace("moved", "gone/moved")).exit_code == 3
    write_file("new", new_desk_json.replace("Normal", "Urgent"))
    expect run_command(command) == refusal(`the new desk: "Urgent" has more than one policy`)
  })
}

test "whatever fails, the output is whole or isn't there" with scenarios {
  ticket = ticket_json("A", "P2", ["2027-01-08 16:00 waiting"])
  with_tickets([ticket], () => check_all_or_nothing(command))
}

test "with no tickets, there's nothing to report" with scenarios {
  with_tickets([], () => {
    expect run_command(command) == CommandResult {
      stdout: "Moved 0 tickets: 0 exactly, 0 with notes.\nOverdue: 0 before the move, 0 after.\n",
    }
  })
}

test "a report with notes exits with 1, and one that's lost with 3" with scenarios {
  with_tickets([ticket_json("A", "P1", ["2027-01-08 17:50 open"])], () => {
    outcome = run_command(command)
    expect outcome.exit_code == 1 and outcome.stdout.contains("NOW OVERDUE")
    process = start_command(command)
    process.close_output()
    expect process.wait_for_exit(1m) == 3
  })
}

test "tickets that aren't JSON are refused, by name" with scenarios {
  with_tickets(["["], () => {
    expect run_command(command) == refusal("the tickets: must be JSON, but ends too soon")
  })
}

table Input | label: Str {
  tickets   | "the tickets"
  old       | "the old desk"
  new       | "the new desk"
}

test "whichever input is damaged, and wherever, the refusal names it" (
  input: Input,
  place: Size,
  is_cut_short: Bool,
) with scenarios {
  with_tickets([ticket_json("A", "P1", ["2027-01-08 16:00 open"])], () => {
    whole = (scenarios.read_file(input.name) else panic("each input was written")).trim()
    at = place % whole.size
    write_file(
      input.name,
      if is_cut_short { "{whole[..at]}" } else { "{whole[..at]}\u{1}{whole[at..]}" },
    )
    outcome = run_command(command)
    expect outcome.exit_code == 2 and outcome.stderr.starts_with("keep-clocks: {input.label}: ")
  })
}

// The desks of the cases that came with the request for plans.
const utc_calendars = (
  `{"calendars": {"office": ` + office_json + `, "always": ` + always_json + "},"
).replace("Europe/London", "UTC")

const two_statuses =
  `"statuses": [{"name": "open"}, {"name": "waiting", "pauses": ["response", "resolution"]}]}`

const two_policy_desk = utc_calendars
  + `
    "policies": [
      {"priority": "P2", "calendar": "always", "response_minutes": 60, "resolution_minutes": 1440},
      {"priority": "P3", "calendar": "office", "response_minutes": 240, "resolution_minutes": 1440}
    ],
    `
  + two_statuses

const five_policy_desk = utc_calendars
  + `
    "policies": [
      {"priority": "Urgent", "calendar": "always", "response_minutes": 15, "resolution_minutes": 240},
      {"priority": "Cover", "calendar": "always", "response_minutes": 60, "resolution_minutes": 720},
      {"priority": "High", "calendar": "office", "response_minutes": 60, "resolution_minutes": 480},
      {"priority": "Normal", "calendar": "office", "response_minutes": 240, "resolution_minutes": 1440},
      {"priority": "Low", "calendar": "office", "resolution_minutes": 4800}
    ],
    `
  + two_statuses

const planned_command =
  "tickets --from old --to new --at 2027-01-07T18:00:00Z --out moved --plan plan"

fn move_by(plan: Str, to: Str = five_policy_desk) -> CommandResult {
  write_file("old", two_policy_desk)
  write_file("new", to)
  write_file("plan", plan)
  run_command(planned_command)
}

const ticket_a = ticket_on(thursday, "A", "P2", ["12:00 open"], responded: "12:10")
const ticket_g = ticket_on(thursday, "G", "P3", ["09:00 open"], responded: "09:30")

test "a plan is refused for each ticket that can use nothing on its list" with scenarios {
  tickets = [
    ticket_g,
    ticket_on(thursday, "INC-41", "P3", ["16:00 open"]),
    ticket_on(thursday, "INC-42", "P3", ["15:00 open", "15:30 waiting"]),
  ]

  with_tickets(tickets, () => {
    why = "is owed a response, and no policy on its list has a response clock"
    expect move_by(`{"priorities": {"P3": ["Low"]}}`) == refusal(
      "the plan: ticket \"INC-41\" {why}\nkeep-clocks: the plan: ticket \"INC-42\" {why}"
    )
    expect scenarios.read_file("moved") is none
  })
}

test "a plan is refused for a misspelled priority that no ticket would take" with scenarios {
  with_tickets([ticket_a], () => {
    expect move_by(`{"priorities": {"P2": ["High"], "P3": ["Normal", "Lwo"]}}`)
      == refusal(`the plan: priority "P3": the new desk has no priority "Lwo"`)
    expect scenarios.read_file("moved") is none
  })
}

test "a plan that's malformed, missing or the output is refused" with scenarios {
  with_tickets([ticket_a], () => {
    expect move_by("\{") == refusal("the plan: must be JSON, but ends too soon")
    expect run_command(planned_command.replace("plan plan", "plan gone"))
      == refusal(`"gone": no such file or folder`)
    write_file("plan", "\{}")
    expect run_command(planned_command.replace("moved", each("plan", "./plan")))
      == refusal("--out is the plan")
    expect scenarios.read_file("moved") is none and scenarios.read_file("plan") == "\{}"
  })
}

test "a deadline that's out of range only matters under the policy that's taken" with scenarios {
  with_tickets([ticket_json("A", "P3", ["9999-12-31 16:00 waiting"])], () => {
    // Its pause is lost, and the office has closed for the last time.
    write_file("old", two_policy_desk.replace("1440", "120").replace("240", "30"))
    write_file("new", five_policy_desk.replace("waiting", "on hold"))
    last_day = planned_command.replace("2027-01-07", "9999-12-31")
    write_file("plan", `{"tickets": {"A": ["Cover", "High"]}}`)
    expect run_command(last_day).exit_code == 1 and placements() == ["Cover 600"]
    write_file("plan", `{"tickets": {"A": ["High", "Cover"]}}`)
    expect run_command(last_day) == refusal(`ticket "A": a deadline is outside the years 0 to 9999`)
  })
}

test "a tolerance that isn't a whole number from 0 to 1440 is refused" with scenarios {
  (value, why) = each(
    ("1441", "must be 0 to 1440"),
    ("-1", "must be 0 to 1440"),
    ("7.5", "has to be an integer"),
    ("30m", "has to be an integer"),
    ("", "needs a value after it: MINUTES"),
  )

  with_tickets([answered_on(thursday, "A", "P2", "09:20 open")], () => {
    expect run_command("{command} --tolerance {value}") == refusal("--tolerance {why} (see --help)")
    expect scenarios.read_file("moved") is none
  })
}

// Writes a desk whose one status is "open".
fn desk_json(calendars: [(Text, Text)], policies: [Text]) -> Text {
  members = calendars.map(((name, calendar)) => "\"{name}\": {calendar}")
  "\{\"calendars\": \{{members.join(", ")}}, \"policies\": [{policies.join(", ")}], "
    + `"statuses": [{"name": "open"}]}`
}

fn policy_json(priority: Str, calendar: Str, resolution: Int = 480, response: Int? = none) -> Text {
  json.object()
    .put("priority", priority)
    .put("calendar", calendar)
    .put("resolution_minutes", resolution)
    .put("response_minutes", response)
    .finish()
}

const festive_json = office_json.replace(`"2027-01-01"`, `"2026-12-25", "2027-01-01"`)

// Each customer has a policy and a calendar, and they differ at most in Acme's calendar.
fn customers_desk(acme: Str = festive_json) -> Text {
  desk_json(
    [("acme", acme), ("zenith", festive_json)],
    [policy_json("Acme", "acme"), policy_json("Zenith", "zenith")],
  )
}

const customers_tickets: List<Text> = [
  ticket_json("A", "Acme", ["2027-01-08 16:00 open"]),
  ticket_json("Z", "Zenith", ["2027-01-08 16:00 open"]),
]

test "a second plan is refused, and doesn't replace the first" with scenarios {
  with_tickets(customers_tickets, () => {
    write_file("old", customers_desk())
    write_file("new", customers_desk())
    write_file("first", `{"priorities": {"Acme": ["Zenith"]}}`)
    write_file("second", `{"tickets": {"Z": ["Acme"]}}`)
    expect run_command("{command} --plan first --plan second")
      == refusal("--plan was given twice (see --help)")
    expect scenarios.read_file("moved") is none
  })
}

test "any option that's given twice is refused, even with the same value" with scenarios {
  with_tickets([], () => {
    write_file("plan", "\{}")
    full_command = "{command} --plan plan --tolerance 5"
    words = full_command.words().list()[1..]
    pair = words.chunks(2).list()[each(0..6)]
    again = pair.join(each(" ", "="))
    expect run_command(each("{full_command} {again}", "{again} {full_command}"))
      == refusal("{pair[0]} was given twice (see --help)")
    expect scenarios.read_file("moved") is none
  })
}

test "a name that's repeated inside details is given, with its ticket's id" with scenarios {
  tickets = [
    with_details(ticket_on(friday, "INC-41", "P1", ["16:00 open"]), `{"tag": "vpn"}`),
    `{"id": "INC-42", "priority": "P1", "details": {"fields": {"tag": "vpn", "tag": "wifi"}}, `
      + `"history": [{"at": "2027-01-08T16:00:00Z", "status": "open"}]}`,
  ]

  with_tickets(tickets, () => {
    expect run_command(command) == refusal(`ticket "INC-42": its details repeat the name "tag"`)
    expect scenarios.read_file("moved") is none
  })
}

test "a calendar with a bad zone is named" with scenarios {
  lisbon = office_json.replace("Europe/London", "Europe/Lisbn")
  with_tickets([], () => {
    to = desk_json([("acme", office_json), ("lisbon", lisbon)], [policy_json("Acme", "acme")])
    write_file("new", to)
    expect run_command(command) == refusal(
      `the new desk: "calendars.lisbon.zone, line 3": `
        + "must be a time zone, such as Europe/London or UTC"
    )
  })
}

fn bad_byte(label: Str, line: Int, column: Int) -> CommandResult {
  refusal("{label}: must be JSON in UTF-8, but has an invalid byte at line {line}, column {column}")
}

test "a Latin-1 letter in a ticket is given by its line and column" with scenarios {
  with_tickets([], () => {
    write_file("tickets", concat(["[\n  \{\"id\": \"caf", [0xe9], "\"}\n]"]))
    expect run_command(command) == bad_byte("the tickets", 2, 14)
  })
}

test "whichever input has bytes that aren't UTF-8, and wherever, the first one's place is given" (
  place: Size,
  is_from_windows: Bool,
) with scenarios {
  (name, label) = each(
    ("tickets", "the tickets"),
    ("old", "the old desk"),
    ("new", "the new desk"),
    ("plan", "the plan"),
  )

  ticket = ticket_on(friday, "é😀", "P1", ["16:00 open"])
  with_tickets([with_details(ticket, "\n\t[\"Ａ\",\n\"é\"]")], () => {
    write_file("plan", "\{\"tickets\":\n  \{\"é😀\": [\"Normal\"]}}")
    text = scenarios.read_file(name) else panic("each input was written")
    chars = (if is_from_windows { text.replace("\n", "\r\n") } else { text }).char_list()
    at = place % (chars.size + 1)
    var bytes = concat([if is_from_windows { "\u{feff}" } else { "" }]), line = 1, column = 1
    for char in chars[..at] {
      bytes.extend("{char}")
      (line, column) = if char == '\n' { (line + 1, 1) } else { (line, column + 1) }
    }

    bytes.push([u8(0xe9), 0xa0, 0xff][place % 3])
    for char in chars[at..] { bytes.extend("{char}") }
    write_file(name, concat([bytes, [0xe9]]))
    expect run_command("{command} --plan plan") == bad_byte(label, line, column)
  })
}
