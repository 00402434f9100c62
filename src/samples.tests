// Values that the tests of several modules share.
import json
import time
import ./calendar { Calendar }
import ./desk { Desk, read_desk }
import ./minutes { Minute, minute_of }
import ./moving { MovedTicket, move_ticket }
import ./plan { Plan }
import ./survey { Survey }
import ./ticket { Ticket }

// The tests' times are in UTC, and may leave out their seconds, as "2027-01-08 16:00" does.
fn in_full(text: Str) -> Text {
  if text.count(":") == 1 { "{text}:00Z" } else { "{text}Z" }
}

pub fn at(text: Str) -> Minute {
  minute_of(time.Timestamp.parse(in_full(text)) catch _ { panic("a test's time is valid") })
}

pub const office_json = """
  \{"zone": "Europe/London", "holidays": ["2027-01-01"], "hours": \{
    "mon": ["09:00-17:00"], "tue": ["09:00-17:00"], "wed": ["09:00-17:00"],
    "thu": ["09:00-17:00"], "fri": ["09:00-17:00"]}}
  """

pub const always_json = """
  \{"zone": "Europe/London", "hours": \{
    "mon": ["00:00-24:00"], "tue": ["00:00-24:00"], "wed": ["00:00-24:00"], "thu": ["00:00-24:00"],
    "fri": ["00:00-24:00"], "sat": ["00:00-24:00"], "sun": ["00:00-24:00"]}}
  """

pub fn office() -> Calendar { json.decode_strict<Calendar>(office_json) }

pub fn always_open() -> Calendar { json.decode_strict<Calendar>(always_json) }

const calendars_json = `"calendars": {"office": ` + office_json + `, "always": ` + always_json + "}"

pub const old_desk_json = "\{" + calendars_json + `
  , "policies": [
    {"priority": "P1", "calendar": "always", "response_minutes": 30, "resolution_minutes": 240},
    {"priority": "P2", "calendar": "office", "response_minutes": 60, "resolution_minutes": 480}
  ], "statuses": [
    {"name": "open"},
    {"name": "waiting", "pauses": ["response", "resolution"]},
    {"name": "parked", "pauses": ["resolution"]},
    {"name": "vendor"}
  ]}
  `

pub fn old_desk() -> Desk { read_desk(old_desk_json) }

// Writes a ticket. Each entry of its history is a time in UTC and a status, such as
// "2027-01-08 16:00 open".
pub fn ticket_json(id: Str, priority: Str, history: [Str], responded: Str? = none) -> Text {
  changes = history.map(entry => {
    (when, status) = entry.cut_last(' ')
    "\{\"at\": \"{in_full(when)}\", \"status\": \"{status else panic("an entry has a status")}\"}"
  })

  response = if responded is some(when) { ", \"responded\": \"{in_full(when)}\"" } else { "" }
  "\{\"id\": \"{id}\", \"priority\": \"{priority}\", \"history\": [{changes.join(", ")}]{response}}"
}

// A Friday evening, after the office has closed.
pub const cutover = at("2027-01-08 18:00")

// Urgent and Normal are P1 and P2 with each other's calendars, and "vendor" now pauses the clocks.
pub const new_desk_json = "\{" + calendars_json + `
  , "policies": [
    {"priority": "Urgent", "calendar": "office", "response_minutes": 30, "resolution_minutes": 240},
    {"priority": "Normal", "calendar": "always", "response_minutes": 90, "resolution_minutes": 600}
  ], "statuses": [
    {"name": "open"},
    {"name": "pending", "pauses": ["response", "resolution"], "replaces": ["waiting", "vendor"]}
  ]}
  `

// Moves a ticket as if it were the only one.
pub fn move_alone(ticket: Ticket, from: Desk, to: Desk, plan: Plan? = none) -> MovedTicket {
  var survey = Survey(from, to, ticket.cutover())
  move_ticket(ticket, edit survey, plan)
}
