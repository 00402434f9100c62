// Works out where a ticket's clocks stand at the cutover, by the old desk's rules.
import ./desk { ClockKind, Target }
import ./minutes { Minute }
import ./ticket { Stay, Ticket }
import ./timetable { Timetable }

pub type OldClock =
  | absent                    // The policy has no such clock.
  | finished(was_late: Bool)  // The ticket has had its response.
  | running(deadline: Minute)
  | paused(minutes_left: Int)

// A clock is overdue once it has no working minute left.
pub fn OldClock.is_overdue(self, cutover: Minute) -> Bool {
  match self {
    :absent | :finished(_) => false
    :running(deadline) => deadline <= cutover
    :paused(minutes_left) => minutes_left <= 0
  }
}

// A deadline falls outside the years 0 to 9999, so it can't be written.
pub data DeadlineOutOfRange {}

// The working minutes that a ticket spent in statuses that don't pause this clock.
spec fn minutes_used(stays: [Stay], kind: ClockKind, timetable: Timetable) -> Int {
  stays.sum(stay => {
    if stay.status.pauses.has(kind) {
      0
    } else {
      timetable.count_before(stay.end) - timetable.count_before(stay.start)
    }
  })
}

data Usage { minutes: Int, ran_out: Minute? }

fn add_up(stays: [Stay], kind: ClockKind, target: Target, timetable: Timetable) -> Usage {
  claim result.minutes == minutes_used(stays, kind, timetable)
  claim (result.ran_out is not none) == (result.minutes >= target)
  claim if result.ran_out is some(deadline) {
    any stay in stays { deadline <= stay.end }
  }

  var minutes = 0, ran_out: Minute? = none
  for stay in stays {
    if stay.status.pauses.has(kind) { continue }
    before = timetable.worked_by(stay.start)
    worked = timetable.worked_by(stay.end) - before
    if minutes < target <= minutes + worked {
      ran_out =
        timetable.end_of_minute(before + target - minutes) else panic("that minute is in the stay")
    }

    minutes += worked
  }

  Usage { minutes, ran_out }
}

pub fn read_clock(ticket: Ticket, kind: ClockKind, timetable: Timetable) -> OldClock {
  claim if succeeds and ticket.policy.target(kind) is some(allowed) and result is not :finished(_) {
    spec left = allowed - minutes_used(ticket.stays, kind, timetable)
    result.is_overdue(ticket.cutover()) == (left <= 0) and match result {
      :paused(kept) => ticket.status().pauses.has(kind) and kept == left
      :running(due) => not ticket.status().pauses.has(kind)
        and (left <= 0
          or timetable.count_before(due) - timetable.count_before(ticket.cutover()) == left)
      else => false
    }
  }

  responded = if kind == :response { ticket.responded } else { none }
  target = ticket.policy.target(kind)
    else return if responded is none { :absent } else { :finished(false) }
  usage = add_up(ticket.stays, kind, target, timetable)
  if responded is some(response) {
    return :finished(usage.ran_out is some(deadline) and deadline < response)
  }

  minutes_left = target - usage.minutes
  if ticket.status().pauses.has(kind) { return :paused(minutes_left) }
  if usage.ran_out is some(deadline) { return :running(deadline) }
  :running(
    timetable.end_of_minute(timetable.worked_by(ticket.cutover()) + minutes_left)
      else fail DeadlineOutOfRange {}
  )
}
