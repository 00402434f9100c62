// Tells the people who run the desk what the move did, and what it couldn't carry over.
import unicode
import zone
import ./desk { ClockKind, Desk }
import ./findings { ClockChange, Finding, Tolerance, counted_deadlines, findings, moved_deadlines }
import ./minutes { Minute, moment_of }
import ./moving { MovedTicket }
import ./plan { Plan }

// It needs attention if a ticket has a note, or an id in the plan matches no ticket.
pub data Report { text: Text, needs_attention: Bool }

table Section | heading: Str {
  promises    | "Promises"
  pauses      | "Pauses"
  clocks      | "Clocks"
  plan        | "Plan"
}

// A line is about a finding on a ticket, or about an id in the plan that matches no ticket.
type Topic = finding(Finding) | missing_ticket

spec fn Topic.is_a_move(self) -> Bool { self is :finding(finding) and finding.is_a_move() }

fn section_of(topic: Topic) -> Section {
  claim if topic is :missing_ticket { result == :plan }

  :finding(finding) = topic else return :plan
  match finding {
    :clock(_, :due_earlier(_, _) | :under_a_minute | :negative_credit(_)) => :promises
    :clock(_, :pause_lost(_, _)) | :no_such_status | :status_would_pause(_) => :pauses
    :clock(_, :untracked(_) | :added_running | :added_paused) | :closest_has_no_response(_) =>
      :clocks
    :first_entry_has_no_response(_) | :first_entry_makes_overdue(_) | :fewer_overdue_under(_) =>
      :plan
  }
}

data Line { topic: Topic, id: Text, message: Text }

fn missing_ticket_line(id: Text) -> Line {
  Line { topic: :missing_ticket, id, message: "isn't among the tickets" }
}

spec fn has_no_notes(moves: [MovedTicket], new_desk: Desk, tolerance: Tolerance) -> Bool {
  every moved in moves {
    every finding: Finding { not finding.needs_row(moved, new_desk, tolerance) }
  }
}

// The plan has a list for this id, and no ticket has it.
spec fn is_missing(id: Text, moves: [MovedTicket], plan: Plan?) -> Bool {
  plan is some(given) and given.tickets.has(id) and every moved in moves { moved.ticket.id != id }
}

pub spec fn has_nothing_to_report(
  moves: [MovedTicket],
  new_desk: Desk,
  plan: Plan?,
  tolerance: Tolerance,
) -> Bool {
  has_no_notes(moves, new_desk, tolerance) and every id: Text { not is_missing(id, moves, plan) }
}

pub fn report(
  moves: [MovedTicket],
  new_desk: Desk,
  plan: Plan? = none,
  tolerance: Tolerance = 0,
) -> Report {
  claim result.needs_attention == not has_nothing_to_report(moves, new_desk, plan, tolerance)

  // The text has a table for each section, which has all of that section's lines.
  claim every section in Section.all {
    result.text.contains(
      block(section.heading, notes_on(moves, new_desk, plan, tolerance).rows(section))
    )
  }

  notes = notes_on(moves, new_desk, plan, tolerance)
  var text = summary(moves, notes.tickets_with_notes)
  text.add(tolerance_line(notes.tolerated))
  if plan is not none { text.add(plan_line(moves)) }
  text.add(block("Policies", policy_rows(moves)))
  for section in Section.all { text.add(block(section.heading, notes.rows(section))) }

  Report { text, needs_attention: not notes.lines.is_empty() }
}

// `tolerated` counts the moved deadlines that have no line.
data Notes { lines: List<Line>, tickets_with_notes: Int, tolerated: Int }

fn Notes.rows(self, section: Section) -> List<List<Text>> {
  claim every line in @lines {
    if section_of(line.topic) == section { result.has(["", line.id, line.message]) }
  }

  @lines.filter(line => section_of(line.topic) == section).map(line => row([line.id, line.message]))
}

spec fn needs_overdue_warning(finding: Finding, moved: MovedTicket) -> Bool {
  finding is :clock(_, :under_a_minute)
    or (finding is :clock(_, :due_earlier(from, to)) and to <= moved.ticket.cutover() < from)
}

spec fn has_line(lines: [Line], moved: MovedTicket, finding: Finding) -> Bool {
  any line in lines {
    line.id == moved.ticket.id
      and line.topic == :finding(finding)
      and if needs_overdue_warning(finding, moved) { line.message.ends_with("NOW OVERDUE") }
  }
}

fn notes_on(moves: [MovedTicket], new_desk: Desk, plan: Plan?, tolerance: Tolerance) -> Notes {
  claim (result.tickets_with_notes > 0) == not has_no_notes(moves, new_desk, tolerance)
  claim result.lines.is_empty() == has_nothing_to_report(moves, new_desk, plan, tolerance)
  claim every id: Text {
    result.lines.has(Line { topic: :missing_ticket, id, message: "isn't among the tickets" })
      == is_missing(id, moves, plan)
  }

  claim every moved in moves {
    every finding: Finding {
      if finding.needs_row(moved, new_desk, tolerance) { has_line(result.lines, moved, finding) }
    }
  }

  // No tolerance hides that a clock is now overdue.
  claim every moved in moves {
    every finding: Finding {
      if finding.is_true_of(moved, new_desk) and needs_overdue_warning(finding, moved) {
        has_line(result.lines, moved, finding)
      }
    }
  }

  // Every deadline that moves is either listed or counted, and never both.
  claim result.tolerated == moves.sum(moved => counted_deadlines(moved, tolerance))
  claim result.lines.count(line => line.topic.is_a_move()) + result.tolerated
    == moves.sum(moved => moved_deadlines(moved))

  var lines = List<Line>(), tickets_with_notes = 0, tolerated = 0
  for index, moved in moves {
    invariant tickets_with_notes >= 0
      and (tickets_with_notes > 0) == not has_no_notes(moves[..index], new_desk, tolerance)
    invariant lines.is_empty() == (tickets_with_notes == 0)
    invariant every line in lines { line.topic is :finding(_) }
    invariant every earlier in moves[..index] {
      every finding: Finding {
        if finding.needs_row(earlier, new_desk, tolerance) { has_line(lines, earlier, finding) }
      }
    }

    invariant tolerated == moves[..index].sum(earlier => counted_deadlines(earlier, tolerance))
    invariant lines.count(line => line.topic.is_a_move()) + tolerated
      == moves[..index].sum(earlier => moved_deadlines(earlier))

    found = findings(moved, new_desk)
    listed = found.filter(finding => not finding.is_tolerated(tolerance, moved.ticket.cutover()))
    tolerated += found.size - listed.size
    prove listed.count(finding => finding.is_a_move())
      == moved_deadlines(moved) - counted_deadlines(moved, tolerance)
    if listed.is_empty() { continue }
    tickets_with_notes += 1
    time_zone = new_desk.calendar_of(moved.policy).time_zone()
    lines.append(listed.map(finding => Line {
      topic: :finding(finding),
      id: moved.ticket.id,
      message: describe(finding, moved, time_zone),
    }))
  }

  missing_ids = plan?.ids_missing_from(moves.map(moved => moved.ticket.id)) else List<Text>()
  lines.append(missing_ids.map(id => missing_ticket_line(id)))
  Notes { lines, tickets_with_notes, tolerated }
}

fn summary(moves: [MovedTicket], tickets_with_notes: Int) -> Text {
  overdue_before = moves.count(moved => moved.was_overdue())
  overdue_after = moves.count(moved => moved.is_overdue())
  "Moved {moves.size.with_noun("ticket", "tickets")}: {moves.size - tickets_with_notes} exactly, "
    + "{tickets_with_notes} with notes.\nOverdue: {overdue_before} before the move, {overdue_after} after.\n"
    + rounding_line(moves)
}

fn rounding_line(moves: [MovedTicket]) -> Text {
  count = moves.sum(moved => {
    ClockKind.all.count(kind => moved.clock(kind).exact.is_changed_by_rounding())
  })

  if count == 0 { return "" }
  "Rounded down to a whole minute: {count.with_noun("clock", "clocks")}.\n"
}

fn tolerance_line(count: Int) -> Text {
  if count == 0 { return "" }
  "Moved earlier within the tolerance: {count.with_noun("deadline", "deadlines")}.\n"
}

fn plan_line(moves: [MovedTicket]) -> Text {
  listed = moves.count(moved => moved.first_choice is :listed(_))
  later = moves.count(moved => moved.missed_entry() is not none)
  "Placed by the plan: {listed.with_noun("ticket", "tickets")}, {later} by a later choice.\n"
}

fn policy_rows(moves: [MovedTicket]) -> List<List<Text>> {
  var counts = Map<(Text, Text), Int>()
  for moved in moves {
    counts.increment((moved.ticket.policy.priority, moved.policy.priority))
  }

  counts.entry_list().sorted_by(entry => entry.key).map(entry => {
    row([entry.key.0, "->", entry.key.1, entry.value.with_noun("ticket", "tickets")])
  })
}

// The empty cell indents the row.
fn row(cells: [Text]) -> List<Text> { [""] + cells }

fn block(heading: Str, rows: [List<Text>]) -> Text {
  claim rows.is_empty() or result.ends_with(unicode.format_table(rows, []))

  if rows.is_empty() { "" } else { "\n{heading}\n{unicode.format_table(rows, [])}" }
}

fn describe(finding: Finding, moved: MovedTicket, time_zone: zone.Zone) -> Text {
  claim if needs_overdue_warning(finding, moved) { result.ends_with("NOW OVERDUE") }

  (old_status, new_status) = (moved.ticket.status().name, moved.status.name)
  match finding {
    :clock(kind, change) => {
      is_now_overdue = change.makes_clock_overdue(moved.ticket.cutover())
      warning = if is_now_overdue { ", and is NOW OVERDUE" } else { "" }
      "{kind.name} {describe_change(change, time_zone)}{warning}"
    }
    :no_such_status => "status is \"{new_status}\", since nothing replaces \"{old_status}\""
    :status_would_pause(counterpart) =>
      "status is \"{new_status}\", since \"{counterpart}\" would pause a running clock"
    :closest_has_no_response(first) | :first_entry_has_no_response(first) =>
      "priority is \"{moved.policy.priority}\", since \"{first}\" has no response clock"
    :first_entry_makes_overdue(first) =>
      "priority is \"{moved.policy.priority}\", since \"{first}\" would make a clock overdue"
    :fewer_overdue_under(better) => "\"{better}\" would make fewer clocks overdue"
  }
}

fn describe_change(change: ClockChange, time_zone: zone.Zone) -> Text {
  match change {
    :due_earlier(from, to) =>
      "moves from {local(from, time_zone)}, outside the new hours, to {local(to, time_zone)}"
    :under_a_minute => "has under a minute left"
    :negative_credit(credit) =>
      "has {length(-credit)} more than its policy allows, so its credit is negative"
    :pause_lost(minutes_left, deadline) => "is no longer paused: it has {remaining(minutes_left)}, and is due {local(deadline, time_zone)}"
    :added_running => "is timed from the cutover, since the old policy didn't time it"
    :added_paused => "is timed once its pause ends, since the old policy didn't time it"
    :untracked(stood) => "isn't timed by any new policy: " + match stood {
      :running(deadline) => "it's due {local(deadline, time_zone)}"
      :paused(minutes_left) => "it has {remaining(minutes_left)}"
    }
  }
}

fn local(minute: Minute, time_zone: zone.Zone) -> Text {
  time_zone.format("%a %Y-%m-%d %H:%M %Z", moment_of(minute))
}

fn remaining(minutes: Int) -> Text {
  if minutes < 0 { "overrun by {length(-minutes)}" } else { "{length(minutes)} left" }
}

fn length(minutes: Int) -> Text { "{minutes / 60}h{(minutes % 60).zero_pad(2)}m" }
