// keep-clocks TICKETS --from OLD --to NEW --at TIME --out FILE [--plan FILE] [--tolerance MINUTES]
//
// This is the only module that touches files. It writes nothing unless every ticket can be moved.
import cli
import io
import scan
import system
import ./desk { Desk, read_desk }
import ./findings { Tolerance }
import ./minutes { Cutover, Minute, minute_of }
import ./moving { MovedTicket, move_ticket }
import ./output { write_tickets }
import ./plan { Plan, read_plan }
import ./refusal { Input, Refusal }
import ./report { has_nothing_to_report, report }
import ./survey { Survey }
import ./ticket { Ticket, read_tickets }

// Moves open tickets to a new service desk, keeping their deadlines.
data Options {
  tickets: cli.File,         // the old desk's open tickets
  old_desk: cli.File,        // the old desk's calendars, policies and statuses
  new_desk: cli.File,        // the same for the new desk
  cutover: Cutover,          // when the new desk takes over, such as 2027-01-08T18:00:00Z
  out: cli.File,             // where to write the moved tickets
  plan: cli.File?,           // the new priorities that tickets may take, by old priority or by id
  tolerance: Tolerance = 0,  // count deadline moves this small, instead of listing them
}

Options is cli.Cli {
  tickets as "TICKETS",
  old_desk as "--from OLD",
  new_desk as "--to NEW",
  cutover as "--at TIME",
  out as "--out FILE",
  plan as "--plan FILE",
  tolerance as "--tolerance MINUTES"
}

type Failure = bad_input(List<Text>) | cannot_write(Text)

fn refuse(input: Input, refusal: Refusal) -> Failure { :bad_input(refusal.messages(input)) }

// Every input is JSON, whose reader wouldn't say where a byte isn't UTF-8.
fn read_file(file: cli.File, input: Input) -> List<u8> {
  source = io.read(file.path()) catch e { fail Failure.bad_input(["{e}"]) }
  at = source.find_invalid_utf8() else return source
  before = source[..at].utf8() else panic("what's before the first invalid byte is valid")
  visible = before.trim_prefix("\u{feff}")  // An editor gives a byte-order mark no column.
  scan.Position { line, column } = scan.position(visible, visible.size)
  reason = "must be JSON in UTF-8, but has an invalid byte at line {line}, column {column}"
  fail refuse(input, Refusal(:in_file(reason)))
}

fn load_desk(file: cli.File, input: Input) -> Desk {
  source = read_file(file, input)
  read_desk(source) catch e { fail refuse(input, e) }
}

fn load_plan(file: cli.File, old_desk: Desk, new_desk: Desk, tickets: [Ticket]) -> Plan {
  source = read_file(file, :plan)
  read_plan(source, old_desk, new_desk, tickets) catch e { fail refuse(:plan, e) }
}

fn is_same_file(first: cli.File, second: cli.File) -> Bool {
  io.is_same_file(first.path(), second.path()) catch e { fail Failure.bad_input(["{e}"]) }
}

fn refuse_to_overwrite_input(options: Options) {
  for input in [options.tickets, options.old_desk, options.new_desk] {
    if is_same_file(input, options.out) { fail Failure.bad_input(["--out is one of the inputs"]) }
  }

  if options.plan is some(plan) and is_same_file(plan, options.out) {
    fail Failure.bad_input(["--out is the plan"])
  }
}

fn move_all(
  tickets: [Ticket],
  old_desk: Desk,
  new_desk: Desk,
  plan: Plan?,
  cutover: Minute,
) -> List<MovedTicket> {
  proved require every ticket in tickets { ticket.cutover() == cutover }

  claim if succeeds {
    result.map(moved => moved.ticket.id) == tickets.map(ticket => ticket.id)
  }

  claim if succeeds {
    every index, moved in result { moved.is_move_of(tickets[index], old_desk, new_desk) }
  }

  claim if succeeds {
    every moved in result { moved.follows(plan, new_desk) }
  }

  var survey = Survey(old_desk, new_desk, cutover)
  tickets.map(ticket => move_ticket(ticket, edit survey, plan) catch _ {
    reason = "a deadline is outside the years 0 to 9999"
    fail refuse(:tickets, Refusal(:in_ticket(ticket.id, reason)))
  })
}

// Returns the exit code, which is 1 if the report has something to look at.
fn run(options: Options) -> u8 {
  // What's saved is every ticket of the file that was named, moved from --from to --to at --at,
  // by the plan that was named, if any.
  claim before io.save(path, contents, _) {
    path == options.out.path()
      and last write_tickets(written, at) returned text
      and contents == text.bytes
      and at == minute_of(options.cutover)
      and last move_all(given, from, to, followed, _) returned moved
      and identical(written, moved)
      and last read_tickets(bytes, checked_by, cutover) returned read
      and identical(given, read)
      and identical(checked_by, from)
      and cutover == options.cutover
      and (any read_file(file, _) returned held { file == options.tickets and held == bytes })
      and (any load_desk(file, _) returned loaded {
        file == options.old_desk and identical(loaded, from)
      })
      and (any load_desk(file, _) returned loaded {
        file == options.new_desk and identical(loaded, to)
      })
      and match options.plan {
        none => followed is none
        some(named) => any load_plan(file, _, _, _) returned loaded {
          file == named and identical(followed, some(loaded))
        }
      }
  }

  claim never uses files except [files.read, io.save]
  claim io.save.calls.size <= 1

  // The report is about those moves, it's printed in full, and the exit code says if it has notes.
  claim if succeeds {
    io.save returned _
      and last move_all(_, _, to, followed, _) returned moved
      and io.printed() == report(moved, to, followed, options.tolerance).text.bytes
      and result
        == if has_nothing_to_report(moved, to, followed, options.tolerance) { 0 } else { 1 }
  }

  refuse_to_overwrite_input(options)
  old_desk = load_desk(options.old_desk, :old_desk)
  new_desk = load_desk(options.new_desk, :new_desk)
  source = read_file(options.tickets, :tickets)
  tickets = read_tickets(source, old_desk, options.cutover) catch e { fail refuse(:tickets, e) }

  plan = options.plan.map(file => load_plan(file, old_desk, new_desk, tickets))
  moves = move_all(tickets, old_desk, new_desk, plan, minute_of(options.cutover))
  io.save(options.out.path(), write_tickets(moves, minute_of(options.cutover))) catch e {
    fail Failure.cannot_write("{e}")
  }

  outcome = report(moves, new_desk, plan, options.tolerance)
  io.write_stdout(outcome.text) catch e {
    fail Failure.cannot_write("the tickets were written, but the report was lost: {e}")
  }

  if outcome.needs_attention { 1 } else { 0 }
}

fn complain(exit_code: u8, messages: [Text]) -> u8 {
  for message in messages {
    _ = io.report(exit_code, "keep-clocks: {system.unquoted_line(message)}")
  }

  exit_code
}

fn main() -> u8 {
  // No file is changed but by the save in `run`, and none at all if the exit code is 2.
  claim never uses files except [files.read, run]
  claim io.save.calls.size <= 1
  claim if result == 2 { io.save never called }
  claim if run returned _ { last run returned code and result == code }
  claim if run failed _ { result is 2 | 3 }

  options = cli.read<Options>("keep-clocks", reject_repeats: true) catch e { return cli.report(e) }
  run(options) catch failure {
    match failure {
      :bad_input(messages) => complain(2, messages)
      :cannot_write(message) => complain(3, [message])
    }
  }
}
