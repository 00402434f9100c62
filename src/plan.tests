import ./samples { new_desk, old_desk, read_at_cutover, ticket_json, without_response_targets }

fn tickets() -> List<Ticket> {
  opened = "2027-01-08 10:00"
  source = [
    ticket_json("running", "P1", ["{opened} open"]),
    ticket_json("answered", "P1", ["{opened} open"], responded: opened),
    ticket_json("paused", "P1", ["{opened} waiting"]),
    ticket_json("other", "P2", ["{opened} open"]),
  ]

  read_at_cutover(source, old_desk())
}

// Says why a plan is refused, if it is.
fn refusals(source: Str, to: Desk = new_desk()) -> List<Text> {
  _ = read_plan(source, old_desk(), to, tickets()) catch Refusal(e) {
    return e.messages(:plan).map(message => "{message.trim_prefix("the plan: ")}")
  }

  []
}

test "a ticket's own list replaces its priority's, and it may have neither" {
  source = `{"priorities": {"P1": ["Normal", "Urgent"]}, "tickets": {"paused": ["Urgent"]}}`
  plan = read_plan(source, old_desk(), new_desk(), tickets())
  expect tickets().map(ticket => plan.list_for(ticket)?.join(" ") else "none")
    == ["Normal Urgent", "Normal Urgent", "Urgent", "none"]
}

test "both fields are optional" {
  expect refusals(each("\{}", `{"priorities": {}}`, `{"tickets": {"gone": ["Normal"]}}`)) == []
}

test "every wrong name is refused, even in a list that no ticket uses" {
  source = `{"priorities": {"P9": ["Normal"], "P1": ["Urgent", "P1", "Urgent"]},`
    + `"tickets": {"gone": ["normal"]}}`
  expect refusals(source) == [
    `the old desk has no priority "P9"`,
    `priority "P1": the new desk has no priority "P1"`,
    `priority "P1": "Urgent" is listed more than once`,
    `ticket "gone": the new desk has no priority "normal"`,
  ]
}

test "a plan of the wrong shape is refused" {
  expect refusals(`{"priorities": {"P1": []}}`) == [`"priorities.P1": can't be empty`]
  expect refusals(`{"tickets": {"INC-7": []}}`) == [`"tickets.INC-7": can't be empty`]
  expect refusals(`{"priority": {}}`)
    == [`"priority": line 1: the name at column 2 isn't allowed here`]
  expect refusals(`{"tickets": {"A": ["Normal"], "A": ["Urgent"]}}`)
    == [`"tickets.A": appears twice`]
  expect refusals(each("", "[]", "null", `{"tickets": null}`, `{"tickets": {"A": "Normal"}}`)).size
    == 1
}

test "every ticket with no usable policy on its list is named" {
  only_normal = without_response_targets(new_desk(), ["Urgent"])
  source = `{"priorities": {"P1": ["Urgent"], "P2": ["Urgent", "Normal"]}}`
  expect refusals(source, to: only_normal) == ["running", "paused"].map(id => {
    "ticket \"{id}\" is owed a response, and no policy on its list has a response clock"
  })

  // If no policy times responses, they're all usable.
  expect refusals(source, to: without_response_targets(new_desk(), ["Urgent", "Normal"])) == []
}
