// Tells the people who run the desk what the move did, and what it couldn't carry over.
import unicode
import zone
import ./desk { Desk }
import ./findings { ClockChange, Finding, findings }
import ./minutes { Minute, moment_of }
import ./moving { MovedClock, MovedTicket }

pub data Report { text: Text, has_findings: Bool }

table Section | heading: Str {
  promises    | "Promises"
  pauses      | "Pauses"
  clocks      | "Clocks"
}

fn section_of(finding: Finding) -> Section {
  match finding {
    :clock(_, :due_earlier(_, _) | :negative_credit(_)) => :promises
    :clock(_, :pause_lost(_, _)) | :no_such_status | :status_would_pause(_) => :pauses
    :clock(_, :untracked | :added) | :closest_has_no_response(_) => :clocks
  }
}

data Line { section: Section, id: Text, message: Text }

pub fn report(moves: [MovedTicket], new_desk: Desk) -> Report {
  var lines = List<Line>(), changed = 0
  for moved in moves {
    found = findings(moved, new_desk)
    if found.is_empty() { continue }
    changed += 1
    time_zone = new_desk.calendar_of(moved.policy).time_zone()
    for finding in found {
      message = describe(finding, moved, time_zone)
      lines.push(Line { section: section_of(finding), id: moved.ticket.id, message })
    }
  }

  var text = summary(moves, changed) + block("Policies", policy_rows(moves))
  for section in Section.all {
    rows = lines.filter(line => line.section == section).map(line => row([line.id, line.message]))
    text.add(block(section.heading, rows))
  }

  Report { text, has_findings: changed > 0 }
}

fn summary(moves: [MovedTicket], changed: Int) -> Text {
  overdue_before = moves.count(moved => moved.was_overdue())
  overdue_after = moves.count(moved => moved.is_overdue())
  "Moved {moves.size.with_noun("ticket", "tickets")}: {moves.size - changed} exactly, "
    + "{changed} with notes.\nOverdue: {overdue_before} before the move, {overdue_after} after.\n"
}

fn policy_rows(moves: [MovedTicket]) -> List<List<Text>> {
  var counts = Map<(Text, Text), Int>()
  for moved in moves {
    counts.increment((moved.ticket.policy.priority, moved.policy.priority))
  }

  counts.entry_list().sorted_by(entry => entry.key).map(entry => {
    row([entry.key.0, "->", entry.key.1, entry.value.with_noun("ticket", "tickets")])
  })
}

// The empty cell indents the row.
fn row(cells: [Text]) -> List<Text> { [""] + cells }

fn block(heading: Str, rows: [List<Text>]) -> Text {
  if rows.is_empty() { "" } else { "\n{heading}\n{unicode.format_table(rows, [])}" }
}

fn describe(finding: Finding, moved: MovedTicket, time_zone: zone.Zone) -> Text {
  (old_status, new_status) = (moved.ticket.status().name, moved.status.name)
  match finding {
    :clock(kind, change) =>
      "{kind.name} {describe_change(change, moved.clock(kind), moved.ticket.cutover(), time_zone)}"
    :no_such_status => "status is \"{new_status}\", since nothing replaces \"{old_status}\""
    :status_would_pause(counterpart) =>
      "status is \"{new_status}\", since \"{counterpart}\" would pause a running clock"
    :closest_has_no_response(closest) =>
      "priority is \"{moved.policy.priority}\", since \"{closest}\" has no response clock"
  }
}

fn describe_change(
  change: ClockChange,
  clock: MovedClock,
  cutover: Minute,
  time_zone: zone.Zone,
) -> Text {
  match change {
    :due_earlier(from, to) => {
      warning = if to <= cutover < from { ", and is NOW OVERDUE" } else { "" }
      "moves from {local(from, time_zone)}, outside the new hours, to {local(to, time_zone)}{warning}"
    }
    :negative_credit(credit) =>
      "has {length(-credit)} more than its policy allows, so its credit is negative"
    :pause_lost(minutes_left, deadline) => "is no longer paused: it has {remaining(minutes_left)}, and is due {local(deadline, time_zone)}"
    :added => "is timed from the cutover, since the old policy didn't time it"
    :untracked => "isn't timed by any new policy: " + match clock.before {
      :running(deadline) => "it's due {local(deadline, time_zone)}"
      :paused(minutes_left) => "it has {remaining(minutes_left)}"
      :absent | :finished(_) => panic("only a running or paused clock is untracked")
    }
  }
}

fn local(minute: Minute, time_zone: zone.Zone) -> Text {
  time_zone.format("%a %Y-%m-%d %H:%M %Z", moment_of(minute))
}

fn remaining(minutes: Int) -> Text {
  if minutes < 0 { "overrun by {length(-minutes)}" } else { "{length(minutes)} left" }
}

fn length(minutes: Int) -> Text { "{minutes / 60}h{(minutes % 60).zero_pad(2)}m" }
