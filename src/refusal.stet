// Why an input is refused, and how the user is told.
import json

pub table Input | label: Str {
  old_desk      | "the old desk"
  new_desk      | "the new desk"
  tickets       | "the tickets"
  plan          | "the plan"
}

pub type Fault =
  | malformed(json.Error)
  | in_file(reason: Text)
  | in_ticket(id: Text, reason: Text)  // The id says where to look, so no file is named.

// Each reader fails with this, and leaves it to its caller to say which input it was reading.
pub data Refusal { faults: List<Fault> }

pub fn Refusal.new(take fault: Fault) -> Refusal { Refusal { faults: [fault] } }

pub fn Refusal.messages(self, input: Input) -> List<Text> {
  @faults.map(fault => match fault {
    :malformed(error) => "{input.label}: {explain(error, input)}"
    :in_file(reason) => "{input.label}: {reason}"
    :in_ticket(id, reason) => "ticket {json.quote(id)}: {reason}"
  })
}

fn explain(error: json.Error, input: Input) -> Text {
  place = hidden_place(error, input) else return "{error}"
  "{json.quote(place)}: {error.reason}"
}

// An error's own text has a * for each name that the user chose. This gives its place in full, if
// those names say which calendar, or which of a plan's lists or fields, is at fault.
fn hidden_place(error: json.Error, input: Input) -> Text? {
  match input {
    :old_desk | :new_desk => {
      (shown_path, line) = error.logged_path().cut(',')
      if not shown_path.starts_with("calendars.*") { return none }
      if line is some(rest) { "{error.path},{rest}" } else { error.path }
    }
    :plan => if error.path.is_empty() { none } else { error.path }
    :tickets => none
  }
}
