// Works out where a ticket's clocks stand at the cutover, by the old desk's rules. It counts
// seconds, so a clock is worked out to the second, and only then rounded for the new desk.
import ./calendar { Calendar, counts_each_second, reaches_far_enough, seconds_agree }
import ./desk { ClockKind }
import ./minutes { Minute, Second, end_of_time }
import ./ticket { Stay, Stays, Ticket }
import ./timetable { Timetable }

pub type ExactClock =
  | absent                    // The policy has no such clock.
  | finished(was_late: Bool)  // The ticket has had its response.
  | running(deadline: Second)
  | paused(seconds_left: Int)

// Where a ticket's two clocks stand on the old desk.
pub data Clocks { response: ExactClock, resolution: ExactClock }

pub fn Clocks.is_owed_response(self) -> Bool { @response is :running(_) | :paused(_) }

// The same clock in whole minutes, which is what's carried to the new desk.
pub type RoundedClock =
  | absent
  | finished(was_late: Bool)
  | running(deadline: Minute)
  | paused(minutes_left: Int)

// A clock is overdue once it has no working second left.
pub fn ExactClock.is_overdue(self, cutover: Minute) -> Bool {
  match self {
    :absent | :finished(_) => false
    :running(deadline) => deadline <= cutover * 60
    :paused(seconds_left) => seconds_left <= 0
  }
}

pub fn RoundedClock.is_overdue(self, cutover: Minute) -> Bool {
  match self {
    :absent | :finished(_) => false
    :running(deadline) => deadline <= cutover
    :paused(minutes_left) => minutes_left <= 0
  }
}

// Rounding gives a clock no time, takes less than a minute from it, and changes nothing else.
pub spec fn RoundedClock.is_rounded_from(self, exact: ExactClock) -> Bool {
  match (exact, self) {
    (:absent, :absent) => true
    (:finished(was_late), :finished(is_late)) => is_late == was_late
    (:running(promised), :running(deadline)) => 0 <= promised - deadline * 60 < 60
    (:paused(seconds_left), :paused(minutes_left)) => 0 <= seconds_left - minutes_left * 60 < 60
    else => false
  }
}

pub fn ExactClock.rounded(self) -> RoundedClock {
  claim result.is_rounded_from(self)

  match self {
    :absent => :absent
    :finished(was_late) => :finished(was_late)
    :running(deadline) => :running(deadline.floor_div(60))
    :paused(seconds_left) => :paused(seconds_left.floor_div(60))
  }
}

pub fn ExactClock.is_changed_by_rounding(self) -> Bool {
  match self {
    :absent | :finished(_) => false
    :running(deadline) => deadline % 60 != 0
    :paused(seconds_left) => seconds_left % 60 != 0
  }
}

// A deadline falls outside the years 0 to 9999, so it can't be written.
pub data DeadlineOutOfRange {}

// The working seconds before `time` that a ticket spent in statuses that don't pause this clock.
spec fn used_in(stays: [Stay], kind: ClockKind, calendar: Calendar, time: Int) -> Int {
  stays.sum(stay => {
    if stay.status.pauses.has(kind) {
      0
    } else {
      calendar.seconds_between(min(stay.start, time), min(stay.end, time))
    }
  })
}

// The working seconds that the old desk has counted by `time`, if the ticket stays as it is after
// the cutover.
pub spec fn used_by(ticket: Ticket, kind: ClockKind, calendar: Calendar, time: Int) -> Int {
  cutover = ticket.cutover() * 60
  since_cutover = calendar.seconds_between(cutover, max(cutover, time))
  used_in(ticket.stays, kind, calendar, time)
    + if ticket.status().pauses.has(kind) { 0 } else { since_cutover }
}

// The old desk's rules. They allow just one clock for each ticket.
pub spec fn ExactClock.is_read_from(
  self,
  ticket: Ticket,
  kind: ClockKind,
  calendar: Calendar,
) -> Bool {
  responded = if kind == :response { ticket.responded } else { none }
  target = ticket.policy.target(kind)
    else return if responded is none { self == :absent } else { self == :finished(false) }
  is_paused = ticket.status().pauses.has(kind)
  match self {
    :absent => false
    :finished(was_late) => responded is some(response)
      and was_late == (used_in(ticket.stays, kind, calendar, response - 1) >= target * 60)
    :paused(seconds_left) => responded is none
      and is_paused
      and seconds_left == target * 60 - used_by(ticket, kind, calendar, ticket.cutover() * 60)
    // It's due at the first time by which its whole target is used.
    :running(deadline) => responded is none
      and not is_paused
      and used_by(ticket, kind, calendar, deadline) == target * 60
      and every time: Int {
        (used_by(ticket, kind, calendar, time) >= target * 60) == (time >= deadline)
      }
  }
}

// An old clock is overdue just when it's still open, and has used its whole target by the cutover.
pub proof fn overdue_means_used_up(
  clock: ExactClock,
  ticket: Ticket,
  kind: ClockKind,
  calendar: Calendar,
) {
  require clock.is_read_from(ticket, kind, calendar)
  claim clock.is_overdue(ticket.cutover())
    == (ticket.policy.target(kind) is some(target)
      and not (kind == :response and ticket.responded is not none)
      and used_by(ticket, kind, calendar, ticket.cutover() * 60) >= target * 60)
}

// A running clock would still have time left in the last second of the year 9999.
spec fn never_runs_out(ticket: Ticket, kind: ClockKind, calendar: Calendar) -> Bool {
  ticket.policy.target(kind) is some(target)
    and not (kind == :response and ticket.responded is not none)
    and not ticket.status().pauses.has(kind)
    and used_by(ticket, kind, calendar, end_of_time * 60 - 1) < target * 60
}

pub fn read_clocks(ticket: Ticket, calendar: Calendar) -> Clocks {
  claim fails
    == (never_runs_out(ticket, :response, calendar)
      or never_runs_out(ticket, :resolution, calendar))
  claim if succeeds {
    result.response.is_read_from(ticket, :response, calendar)
      and result.resolution.is_read_from(ticket, :resolution, calendar)
  }

  longest = max(ticket.policy.resolution_minutes, ticket.policy.response_minutes else 0)
  timetable =
    calendar.timetable(ticket.opened().floor_div(60), ticket.cutover(), before: 0, after: longest)
  Clocks {
    response: read_clock(ticket, :response, timetable, proof_only(calendar)),
    resolution: read_clock(ticket, :resolution, timetable, proof_only(calendar)),
  }
}

fn read_clock(
  ticket: Ticket,
  kind: ClockKind,
  timetable: Timetable,
  calendar: ProofOnly<Calendar>,
) -> ExactClock {
  proved require calendar.is_listed_in(timetable, ticket.opened().floor_div(60), ticket.cutover())
  proved require if ticket.policy.target(kind) is some(allowed) {
    timetable.count_before(end_of_time) - timetable.count_before(ticket.cutover())
      >= min(allowed, calendar.minutes_between(ticket.cutover(), end_of_time))
  }

  claim fails == never_runs_out(ticket, kind, calendar)
  claim if succeeds { result.is_read_from(ticket, kind, calendar) }

  responded = if kind == :response { ticket.responded } else { none }
  target = ticket.policy.target(kind)
    else return if responded is none { :absent } else { :finished(false) }
  usage = add_up(ticket.stays, kind, target * 60, timetable, calendar)
  if responded is some(response) {
    return :finished(usage.ran_out is some(deadline) and deadline < response)
  }

  seconds_left = target * 60 - usage.seconds
  if ticket.status().pauses.has(kind) { return :paused(seconds_left) }
  if usage.ran_out is some(ran_out) { return :running(ran_out) }
  spec (first, last) = (ticket.opened().floor_div(60), ticket.cutover())
  proof reaches_far_enough(calendar, timetable, first, last, target)
  deadline = timetable.end_of_second(
    timetable.seconds_worked_by(ticket.cutover() * 60) + seconds_left
  ) else fail DeadlineOutOfRange {}
  proof seconds_agree(calendar, timetable, first, last, deadline)
  proof counts_each_second(calendar, deadline - 1)
  :running(deadline)
}

data Usage { seconds: Int, ran_out: Second? }

// What the stays up to `now` add up to.
spec fn Usage.is_total_of(
  self,
  stays: [Stay],
  now: Int,
  kind: ClockKind,
  target: Int,
  calendar: Calendar,
) -> Bool {
  (every time: Int {
    used = used_in(stays, kind, calendar, time)
    used <= @seconds
      and (if time >= now { used == @seconds })
      and (used >= target) == (@ran_out is some(deadline) and deadline <= time)
  })
    and @seconds >= 0
    and if @ran_out is some(deadline) {
      deadline <= now and used_in(stays, kind, calendar, deadline) == target
    }
}

// `target` is in seconds.
fn add_up(
  stays: Stays,
  kind: ClockKind,
  target: Int,
  timetable: Timetable,
  calendar: ProofOnly<Calendar>,
) -> Usage {
  proved require target > 0
  proved require calendar.is_listed_in(
    timetable,
    stays[0].start.floor_div(60),
    stays[stays.size - 1].end.floor_div(60),
  )
  claim result.is_total_of(stays, stays[stays.size - 1].end, kind, target, calendar)

  spec (first, last) = (stays[0].start.floor_div(60), stays[stays.size - 1].end.floor_div(60))
  var usage = Usage { seconds: 0, ran_out: none }
  for index, stay in stays {
    invariant index == 0 or stays[0].start <= stays[index - 1].end
    invariant usage.is_total_of(
      stays[..index],
      if index == 0 { stays[0].start } else { stays[index - 1].end },
      kind,
      target,
      calendar,
    )

    prove every time: Int {
      used_in(stays[..index + 1], kind, calendar, time)
        == used_in(stays[..index], kind, calendar, time)
          + if stay.status.pauses.has(kind) {
            0
          } else {
            calendar.seconds_between(min(stay.start, time), min(stay.end, time))
          }
    }

    if stay.status.pauses.has(kind) { continue }
    before = timetable.seconds_worked_by(stay.start)
    worked = timetable.seconds_worked_by(stay.end) - before
    proof seconds_agree(calendar, timetable, first, last, stay.start)
    proof seconds_agree(calendar, timetable, first, last, stay.end)
    prove worked == calendar.seconds_between(stay.start, stay.end)
    if usage.seconds < target <= usage.seconds + worked {
      deadline = timetable.end_of_second(before + target - usage.seconds)
        else panic("that second is in the stay")
      proof seconds_agree(calendar, timetable, first, last, deadline)
      proof counts_each_second(calendar, deadline - 1)
      prove calendar.seconds_between(stay.start, deadline) == target - usage.seconds
      prove calendar.seconds_between(stay.start, deadline - 1) == target - usage.seconds - 1
      prove stay.start < deadline <= stay.end
      usage.ran_out = deadline
    }

    usage.seconds += worked
  }

  usage
}
