// Values that the tests of several modules share.
import json
import time
import ./calendar { Calendar }
import ./minutes { Minute, minute_of }

// Reads a time in UTC, such as "2027-01-08 16:00".
pub fn at(text: Str) -> Minute {
  minute_of(time.Timestamp.parse("{text}:00Z") catch _ { panic("a test's time is valid") })
}

pub const office_json = """
  \{"zone": "Europe/London", "holidays": ["2027-01-01"], "hours": \{
    "mon": ["09:00-17:00"], "tue": ["09:00-17:00"], "wed": ["09:00-17:00"],
    "thu": ["09:00-17:00"], "fri": ["09:00-17:00"]}}
  """

pub const always_json = """
  \{"zone": "Europe/London", "hours": \{
    "mon": ["00:00-24:00"], "tue": ["00:00-24:00"], "wed": ["00:00-24:00"], "thu": ["00:00-24:00"],
    "fri": ["00:00-24:00"], "sat": ["00:00-24:00"], "sun": ["00:00-24:00"]}}
  """

pub fn office() -> Calendar { json.decode_strict<Calendar>(office_json) }

pub fn always_open() -> Calendar { json.decode_strict<Calendar>(always_json) }
