import ./samples { at, cutover, old_desk, read_at_cutover, ticket_json, with_details }

fn read(tickets: [Text]) -> List<Ticket> { read_at_cutover(tickets, old_desk()) }

fn refusals(tickets: [Text]) -> List<Text> {
  _ = read(tickets) catch Refusal(e) { return e.messages(:tickets) }
  []
}

test "a history becomes stays that reach the cutover" {
  history = ["2027-01-07 10:00 open", "2027-01-07 11:00:59.9 waiting"]
  tickets = read([ticket_json("A", "P2", history, responded: "2027-01-07 10:20:01")])
  expect tickets[0].policy.resolution_minutes == 480
  expect tickets[0].responded == at("2027-01-07 10:20") * 60 + 1
  expect tickets[0].stays.map(stay => (stay.start, stay.end, stay.status.name)) == [
    (at("2027-01-07 10:00") * 60, at("2027-01-07 11:00") * 60 + 59, "open"),
    (at("2027-01-07 11:00") * 60 + 59, cutover * 60, "waiting"),
  ]
}

test "a ticket may be opened, answered and paused at the cutover" {
  history = ["2027-01-08 18:00 open", "2027-01-08 18:00 waiting"]
  expect read([ticket_json("A", "P1", history, "2027-01-08 18:00")])[0].status().name == "waiting"
}

test "every ticket that's at fault is named" {
  opened = "2027-01-07 10:00 open"
  expect refusals([
    ticket_json("A", "P1", [opened]),
    ticket_json("A", "P1", [opened]),
    ticket_json("B", "P9", [opened]),
    ticket_json("C", "P1", []),
    ticket_json("D", "P1", ["2027-01-07 10:00 lost"]),
    ticket_json("E", "P1", [opened, "2027-01-07 09:59 waiting"]),
    ticket_json("F", "P1", [opened, "2027-01-08 18:01 waiting"]),
    ticket_json("G", "P1", [opened], responded: "2027-01-07 09:59"),
    ticket_json("H", "P1", [opened], responded: "2027-01-08 18:01"),
  ])
    == [
      `ticket "A": it's listed more than once`,
      `ticket "B": the old desk has no priority "P9"`,
      `ticket "C": its history is empty`,
      `ticket "D": the old desk has no status "lost"`,
      `ticket "E": its history isn't in order, oldest first`,
      `ticket "F": its history goes on after the cutover`,
      `ticket "G": its response isn't between its opening and the cutover`,
      `ticket "H": its response isn't between its opening and the cutover`,
    ]
}

test "a misspelled field, or a time with no offset, is refused" {
  ticket = ticket_json("A", "P1", ["2027-01-07 10:00 open"], responded: "2027-01-07 10:30")
  expect refusals([ticket.replace("responded", "replied")])[0].contains("isn't allowed here")
  expect refusals([ticket.replace(":00Z", ":00")])[0].contains("[0].history[0].at")
}

test "a ticket with a blank id is refused" {
  tickets =
    ["A", each("", " ", `\t`, `\u00a0`)].map(id => ticket_json(id, "P1", ["2027-01-07 10:00 open"]))
  expect refusals(tickets) == [`the tickets: "[1].id": can't be blank`]
}

type Layer = in_list | in_object

// Each layer has other values too, and names that are only repeated in other objects.
fn buried(value: Str, layers: [Layer]) -> Text {
  openings = layers.map(layer => if layer == :in_list { `[{"a": 1}, ` } else { `{"a": {}, "b": ` })
  closings = layers.map(layer => if layer == :in_list { `, {"a": 2}]` } else { `, "c": []}` })
  openings.join("") + value + closings.reversed().join("")
}

test "every ticket whose details repeat a name is given, with that name" (
  details: List<(Text?, List<Layer>)>,
) {
  var tickets = List<Text>(), expected = List<Text>()
  for index, (repeated, layers) in details {
    var value = `{"a": 1, "A": 2}`
    if repeated is some(name) {
      value = "\{{json.quote(name)}: 1, {json.quote("not {name}")}: 2, {json.quote(name)}: 1}"
      expected.push("ticket \"T{index}\": its details repeat the name {json.quote(name)}")
    }

    ticket = ticket_json("T{index}", "P1", ["2027-01-07 10:00 open"])
    tickets.push(with_details(ticket, buried(value, layers)))
  }

  expect refusals(tickets) == expected
}

test "a repeated name is found at any depth, however it's spelled" {
  layers = List.filled(each(0, 100, 9_990), each(Layer.all))
  ticket = ticket_json("A", "P1", ["2027-01-07 10:00 open"])
  expect refusals([with_details(ticket, buried(`{"tag": 1, "t\u0061g": 2, "tag": 3}`, layers))])
    == [`ticket "A": its details repeat the name "tag"`]
}
