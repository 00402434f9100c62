// Reads a plan, which says where tickets may go, and checks it against the desks and the tickets.
import json { Json }
import ./desk { Desk, has_no_repeats, is_usable, usable_policies }
import ./refusal { Fault, Refusal }
import ./ticket { Ticket }

pub data Plan {
  priorities: Map<Text, Choices> = Map(),  // By the old desk's priority.
  tickets: Map<Text, Choices> = Map(),     // By id.
}

// The new priorities that a ticket may take, best first.
pub type Choices = List<Text> where it.size > 0, "can't be empty"

Plan is Json

pub fn Plan.list_for(self, ticket: Ticket) -> read Choices? {
  // A ticket's own list replaces its old priority's.
  claim result
    == if @tickets.has(ticket.id) {
      @tickets.get(ticket.id)
    } else {
      @priorities.get(ticket.policy.priority)
    }

  @tickets.get(ticket.id) else @priorities.get(ticket.policy.priority)
}

// Returns the plan's ids that aren't among these, in code point order.
pub fn Plan.ids_missing_from(self, ids: [Text]) -> List<Text> {
  claim every id: Text { result.has(id) == (@tickets.has(id) and not ids.has(id)) }

  present = Set.of(ids)
  @tickets.keys().filter(id => not present.has(id)).sorted()
}

spec fn is_valid_list(list: [Text], new_desk: Desk) -> Bool {
  has_no_repeats(list) and every name in list { new_desk.has_priority(name) }
}

spec fn Plan.has_right_names(self, old_desk: Desk, new_desk: Desk) -> Bool {
  (every priority, list in @priorities {
    old_desk.has_priority(priority) and is_valid_list(list, new_desk)
  }) and every _, list in @tickets { is_valid_list(list, new_desk) }
}

spec fn Plan.can_place(self, ticket: Ticket, new_desk: Desk) -> Bool {
  list = @list_for(ticket) else return true
  any policy in new_desk.policies {
    list.has(policy.priority) and is_usable(policy, new_desk, ticket.is_owed_response())
  }
}

pub fn read_plan(source: [u8], old_desk: Desk, new_desk: Desk, tickets: [Ticket]) -> Plan {
  claim if succeeds {
    json.decode_strict<Plan>(source) returns decoded and identical(result, decoded)
  }

  // A plan that has the right shape is refused just for a wrong name, or a ticket with nowhere to
  // go.
  claim if json.decode_strict<Plan>(source) returns decoded {
    succeeds
      == (decoded.has_right_names(old_desk, new_desk)
        and every ticket in tickets { decoded.can_place(ticket, new_desk) })
  }

  plan = json.decode_strict<Plan>(source) catch e { fail Refusal(:malformed(e)) }

  // Names come first, since one that's misspelled could leave every ticket with nowhere to go.
  refuse(plan.wrong_names(old_desk, new_desk))
  refuse(tickets.filter(ticket => plan.strands(ticket, new_desk)).map(ticket => {
    "ticket {json.quote(ticket.id)} is owed a response, and no policy on its list has a response clock"
  }))

  plan
}

fn refuse(reasons: [Text]) {
  if not reasons.is_empty() {
    fail Refusal { faults: reasons.map(reason => Fault.in_file(reason)) }
  }
}

fn Plan.wrong_names(self, old_desk: Desk, new_desk: Desk) -> List<Text> {
  claim result.is_empty() == @has_right_names(old_desk, new_desk)

  var reasons = List<Text>()
  for priority, list in @priorities {
    if not old_desk.has_priority(priority) {
      reasons.push("the old desk has no priority {json.quote(priority)}")
    }

    reasons.append(wrong_names_in(list, "priority {json.quote(priority)}", new_desk))
  }

  for id, list in @tickets {
    reasons.append(wrong_names_in(list, "ticket {json.quote(id)}", new_desk))
  }

  reasons
}

fn wrong_names_in(list: Choices, owner: Str, new_desk: Desk) -> List<Text> {
  claim result.is_empty() == is_valid_list(list, new_desk)

  var reasons = List<Text>()
  for index, name in list {
    if not new_desk.has_priority(name) {
      reasons.push("{owner}: the new desk has no priority {json.quote(name)}")
    } else if list[..index].has(name) {
      reasons.push("{owner}: {json.quote(name)} is listed more than once")
    }
  }

  reasons
}

// The ticket has a list, and can use nothing on it.
fn Plan.strands(self, ticket: Ticket, new_desk: Desk) -> Bool {
  claim result == not @can_place(ticket, new_desk)

  list = @list_for(ticket) else return false
  not usable_policies(new_desk, ticket.is_owed_response()).any(policy => list.has(policy.priority))
}
