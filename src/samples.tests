// Values that the tests of several modules share.
import json
import time
import ./calendar { Calendar }
import ./desk { Desk, Policy, read_desk }
import ./minutes { Minute, minute_of, timestamp_of }
import ./moving { MovedTicket, move_ticket }
import ./plan { Plan }
import ./survey { Survey }
import ./ticket { Ticket, read_tickets }

// The tests' times are in UTC, and may leave out their seconds, as "2027-01-08 16:00" does.
fn in_full(text: Str) -> Text {
  if text.count(":") == 1 { "{text}:00Z" } else { "{text}Z" }
}

pub fn at(text: Str) -> Minute {
  minute_of(time.Timestamp.parse(in_full(text)) catch _ { panic("a test's time is valid") })
}

pub const thursday = "2027-01-07"
pub const friday = "2027-01-08"

// A Friday evening, after the office has closed.
pub const cutover = at("2027-01-08 18:00")

pub const office_json = """
  \{"zone": "Europe/London", "holidays": ["2027-01-01"], "hours": \{
    "mon": ["09:00-17:00"], "tue": ["09:00-17:00"], "wed": ["09:00-17:00"],
    "thu": ["09:00-17:00"], "fri": ["09:00-17:00"]}}
  """

pub const always_json = """
  \{"zone": "Europe/London", "hours": \{
    "mon": ["00:00-24:00"], "tue": ["00:00-24:00"], "wed": ["00:00-24:00"], "thu": ["00:00-24:00"],
    "fri": ["00:00-24:00"], "sat": ["00:00-24:00"], "sun": ["00:00-24:00"]}}
  """

// It works this shift from Monday to Friday.
pub fn office(shift: Str = "09:00-17:00", zone: Str = "Europe/London") -> Calendar {
  Calendar { ..json.decode_strict<Calendar>(office_json.replace("09:00-17:00", shift)), zone }
}

pub fn always_open(zone: Str = "Europe/London") -> Calendar {
  Calendar { ..json.decode_strict<Calendar>(always_json), zone }
}

const calendars_json = `"calendars": {"office": ` + office_json + `, "always": ` + always_json + "}"

pub const old_desk_json = "\{" + calendars_json + `
  , "policies": [
    {"priority": "P1", "calendar": "always", "response_minutes": 30, "resolution_minutes": 240},
    {"priority": "P2", "calendar": "office", "response_minutes": 60, "resolution_minutes": 480}
  ], "statuses": [
    {"name": "open"},
    {"name": "waiting", "pauses": ["response", "resolution"]},
    {"name": "parked", "pauses": ["resolution"]},
    {"name": "vendor"}
  ]}
  `

pub fn old_desk() -> Desk { read_desk(old_desk_json) }

// Urgent and Normal are P1 and P2 with each other's calendars, and "vendor" now pauses the clocks.
const new_desk_json = "\{" + calendars_json + `
  , "policies": [
    {"priority": "Urgent", "calendar": "office", "response_minutes": 30, "resolution_minutes": 240},
    {"priority": "Normal", "calendar": "always", "response_minutes": 90, "resolution_minutes": 600}
  ], "statuses": [
    {"name": "open"},
    {"name": "pending", "pauses": ["response", "resolution"], "replaces": ["waiting", "vendor"]}
  ]}
  `

pub fn new_desk() -> Desk { read_desk(new_desk_json) }

// The same desk, but the policies for these priorities don't time responses.
pub fn without_response_targets(take desk: Desk, priorities: [Str]) -> Desk {
  for priority in priorities {
    edit policy = desk.policies.first_where(each => each.priority == priority)
      else panic("the desk has that priority")
    policy.response_minutes = none
  }

  desk
}

// Writes a ticket. Each entry of its history is a time in UTC and a status, such as
// "2027-01-08 16:00 open".
pub fn ticket_json(id: Str, priority: Str, history: [Str], responded: Str? = none) -> Text {
  changes = history.map(entry => {
    (when, status) = entry.cut_last(' ')
    "\{\"at\": \"{in_full(when)}\", \"status\": \"{status else panic("an entry has a status")}\"}"
  })

  response = if responded is some(when) { ", \"responded\": \"{in_full(when)}\"" } else { "" }
  "\{\"id\": \"{id}\", \"priority\": \"{priority}\", \"history\": [{changes.join(", ")}]{response}}"
}

// Writes a ticket whose times are all on one day, so that an entry is just "16:00 open".
pub fn ticket_on(day: Str, id: Str, priority: Str, history: [Str], responded: Str? = none) -> Text {
  entries = history.map(entry => "{day} {entry}")
  response = responded.map(time => "{day} {time}")
  ticket_json(id, priority, entries.map(entry => entry[..]), response)
}

// Writes a ticket that was answered as it was opened, and has just that entry in its history.
pub fn answered_on(day: Str, id: Str, priority: Str, entry: Str) -> Text {
  ticket_on(day, id, priority, [entry], responded: entry.cut(' ').0)
}

// The details come first, so a reader meets them before it knows the ticket's id.
pub fn with_details(ticket: Str, details: Str) -> Text { "\{\"details\": {details}, {ticket[1..]}" }

pub fn tickets_json(tickets: [Text]) -> Text { "[{tickets.join(",")}]" }

pub fn read_at_cutover(tickets: [Text], desk: Desk) -> List<Ticket> {
  read_tickets(tickets_json(tickets), desk, timestamp_of(cutover))
}

// Moves a ticket as if it were the only one.
pub fn move_alone(ticket: Ticket, from: Desk, to: Desk, plan: Plan? = none) -> MovedTicket {
  var survey = Survey(from, to, ticket.cutover())
  move_ticket(ticket, edit survey, plan)
}
