// Finds what a move couldn't carry over as it was.
import ./desk { ClockKind, Desk, is_usable, usable_policies }
import ./minutes { Minute, minutes_per_day }
import ./moving { MovedClock, MovedTicket }
import ./new_clock { UntrackedClock, credit_settles_deadline }
import ./plan { Plan }
import ./status_choice { counterpart }

pub type Finding =
  | clock(ClockKind, ClockChange)
  | no_such_status
  | status_would_pause(counterpart: Text)
  | closest_has_no_response(priority: Text)
  | first_entry_has_no_response(priority: Text)
  | first_entry_makes_overdue(priority: Text)
  // This is advice and no note, but a ticket that has it always has a note for an overdue clock.
  | fewer_overdue_under(priority: Text)

pub type ClockChange =
  | due_earlier(from: Minute, to: Minute)
  | under_a_minute  // It wasn't overdue, and is once it's rounded.
  | negative_credit(Int)
  | pause_lost(minutes_left: Int, deadline: Minute)
  | untracked(UntrackedClock)
  | added_running
  | added_paused

// The clock wasn't overdue until this change, and now it is.
pub fn ClockChange.makes_clock_overdue(self, cutover: Minute) -> Bool {
  self is :under_a_minute or (self is :due_earlier(from, to) and to <= cutover < from)
}

// How many elapsed minutes earlier a deadline may move, and be counted instead of listed.
pub type Tolerance = Int where 0 <= it <= minutes_per_day

// A move back past the cutover is never tolerated, since only its row says that the clock is now
// overdue.
pub fn Finding.is_tolerated(self, tolerance: Tolerance, cutover: Minute) -> Bool {
  self is :clock(_, change)
    and change is :due_earlier(from, to)
    and 0 < from - to <= tolerance
    and not change.makes_clock_overdue(cutover)
}

// A change is only true of a clock that's in the state that its row in the report speaks of.
spec fn ClockChange.is_true_of(self, clock: MovedClock, cutover: Minute) -> Bool {
  match self {
    :due_earlier(from, to) => clock.rounded == :running(from)
      and clock.carried is :running(_, due)
      and due == to
      and to != from
    :under_a_minute => match clock.exact {
      :running(deadline) => 0 < deadline - cutover * 60 < 60
      :paused(seconds_left) => 0 < seconds_left < 60
      :absent | :finished(_) => false
    }
    :negative_credit(credit) => credit < 0
      and clock.carried is :running(allowance, _) | :paused(allowance)
      and allowance.credit == credit
    :pause_lost(minutes_left, deadline) => clock.rounded == :paused(minutes_left)
      and clock.carried is :running(_, due)
      and due == deadline
    :untracked(stood) => clock.carried == :untracked(stood)
    :added_running => clock.rounded is :absent and clock.carried is :running(_, _)
    :added_paused => clock.rounded is :absent and clock.carried is :paused(_)
  }
}

pub spec fn Finding.is_true_of(self, moved: MovedTicket, new_desk: Desk) -> Bool {
  match self {
    :clock(kind, change) => change.is_true_of(moved.clock(kind), moved.ticket.cutover())
    :no_such_status => counterpart(moved.ticket.status(), new_desk.statuses) is none
    :status_would_pause(name) => name != moved.status.name
      and counterpart(moved.ticket.status(), new_desk.statuses) is some(status)
      and status.name == name
    :closest_has_no_response(priority) => priority != moved.policy.priority
      and moved.first_choice is :closest(closest)
      and closest.priority == priority
    :first_entry_has_no_response(priority) =>
      missed_first(moved, priority) and not could_use(moved, priority, new_desk)
    :first_entry_makes_overdue(priority) =>
      missed_first(moved, priority) and could_use(moved, priority, new_desk)
    :fewer_overdue_under(priority) => moved.advice?.priority == priority
  }
}

spec fn missed_first(moved: MovedTicket, priority: Str) -> Bool {
  moved.first_choice is :listed(first) and first == priority and moved.policy.priority != priority
}

spec fn could_use(moved: MovedTicket, priority: Str, new_desk: Desk) -> Bool {
  any policy in new_desk.policies {
    policy.priority == priority and is_usable(policy, new_desk, moved.ticket.is_owed_response())
  }
}

spec fn has_moved(clock: MovedClock) -> Bool {
  clock.rounded is :running(from) and clock.carried is :running(_, to) and from != to
}

spec fn is_counted(clock: MovedClock, tolerance: Tolerance, cutover: Minute) -> Bool {
  clock.rounded is :running(from)
    and clock.carried is :running(_, to)
    and to < from <= to + tolerance
    and (from <= cutover or cutover < to)
}

pub spec fn moved_deadlines(moved: MovedTicket) -> Int {
  ClockKind.all.count(kind => has_moved(moved.clock(kind)))
}

pub spec fn counted_deadlines(moved: MovedTicket, tolerance: Tolerance) -> Int {
  ClockKind.all.count(kind => is_counted(moved.clock(kind), tolerance, moved.ticket.cutover()))
}

pub spec fn Finding.is_a_move(self) -> Bool { self is :clock(_, :due_earlier(_, _)) }

pub spec fn Finding.needs_row(
  self,
  moved: MovedTicket,
  new_desk: Desk,
  tolerance: Tolerance,
) -> Bool {
  claim if tolerance == 0 { result == @is_true_of(moved, new_desk) }

  @is_true_of(moved, new_desk)
    and if self is :clock(kind, :due_earlier(_, _)) {
      not is_counted(moved.clock(kind), tolerance, moved.ticket.cutover())
    }
}

// Once it's rounded, the clock has the same deadline or one that's earlier within the tolerance, or
// the same pause and minutes, and fits in its new policy.
spec fn is_kept(clock: MovedClock, tolerance: Tolerance) -> Bool {
  match clock.rounded {
    :absent => clock.carried is :absent
    :finished(was_late) => clock.carried == :finished(was_late)
    :running(promised) => clock.carried is :running(allowance, due)
      and 0 <= promised - due <= tolerance
      and allowance.credit >= 0
    :paused(minutes_left) => clock.carried is :paused(allowance)
      and allowance.target - allowance.credit == minutes_left
      and allowance.credit >= 0
  }
}

// A move that needs no row has kept each clock.
pub proof fn nothing_changes_unreported(
  moved: MovedTicket,
  old_desk: Desk,
  new_desk: Desk,
  kind: ClockKind,
  tolerance: Tolerance,
) {
  require moved.is_move_of(moved.ticket, old_desk, new_desk)

  spec has_no_row = every finding in findings(moved, new_desk) {
    not finding.needs_row(moved, new_desk, tolerance)
  }

  claim if has_no_row { is_kept(moved.clock(kind), tolerance) }

  clock = moved.clock(kind)
  cutover = moved.ticket.cutover()
  if has_no_row {
    prove every change: ClockChange {
      if change.is_true_of(clock, cutover) {
        change is :due_earlier(_, _) and is_counted(clock, tolerance, cutover)
      }
    } by {
      prove not Finding.clock(kind, change).needs_row(moved, new_desk, tolerance)
    }

    if clock.carried is :untracked(stood) {
      prove not ClockChange.untracked(stood).is_true_of(clock, cutover)
    }

    prove not ClockChange.added_running.is_true_of(clock, cutover)
    prove not ClockChange.added_paused.is_true_of(clock, cutover)
    if clock.carried is :running(allowance, _) | :paused(allowance) {
      prove not ClockChange.negative_credit(allowance.credit).is_true_of(clock, cutover)
    }

    if clock.carried is :running(_, due) {
      prove if clock.rounded is :running(from) {
        not ClockChange.due_earlier(from, due).is_true_of(clock, cutover)
          or is_counted(clock, tolerance, cutover)
      }

      prove if clock.rounded is :paused(left) {
        not ClockChange.pause_lost(left, due).is_true_of(clock, cutover)
      }
    }
  }
}

// A clock that the move makes overdue had under a minute left, or has a deadline that's moved back
// past the cutover.
pub proof fn newly_overdue_is_found(
  moved: MovedTicket,
  old_desk: Desk,
  new_desk: Desk,
  kind: ClockKind,
) {
  require moved.is_move_of(moved.ticket, old_desk, new_desk)

  spec clock = moved.clock(kind)
  spec cutover = moved.ticket.cutover()
  claim (clock.is_overdue(cutover) and not clock.exact.is_overdue(cutover))
    == (findings(moved, new_desk).has(:clock(kind, :under_a_minute))
      or (clock.rounded is :running(from)
        and clock.carried is :running(_, to)
        and to <= cutover < from
        and findings(moved, new_desk).has(:clock(kind, :due_earlier(from, to)))))

  if clock.carried is :running(allowance, due) {
    credit_settles_deadline(allowance, due, new_desk.calendars[moved.policy.calendar], cutover)
  }
}

// Advice never decides whether a ticket has notes, since it only comes with a clock that the move
// makes overdue.
pub proof fn advice_is_never_alone(
  moved: MovedTicket,
  plan: Plan,
  old_desk: Desk,
  new_desk: Desk,
  tolerance: Tolerance,
) {
  require moved.is_move_of(moved.ticket, old_desk, new_desk) and moved.follows(plan, new_desk)
  claim if moved.advice is not none {
    any finding in findings(moved, new_desk) {
      finding is :clock(_, _) and finding.needs_row(moved, new_desk, tolerance)
    }
  }

  newly_overdue_is_found(moved, old_desk, new_desk, :response)
  newly_overdue_is_found(moved, old_desk, new_desk, :resolution)
}

pub fn findings(moved: MovedTicket, new_desk: Desk) -> List<Finding> {
  // It finds all that's true, and nothing else.
  claim every finding: Finding { result.has(finding) == finding.is_true_of(moved, new_desk) }

  // It finds each moved deadline just once.
  spec cutover = moved.ticket.cutover()
  claim result.count(finding => finding.is_a_move()) == moved_deadlines(moved)
  claim every tolerance: Tolerance {
    result.count(finding => finding.is_tolerated(tolerance, cutover))
      == counted_deadlines(moved, tolerance)
  }

  var found = List<Finding>()
  if moved.first_choice is :closest(closest) and closest.priority != moved.policy.priority {
    found.push(:closest_has_no_response(closest.priority))
  }

  if moved.missed_entry() is some(first) {
    usable = usable_policies(new_desk, moved.ticket.is_owed_response())
    if usable.any(policy => policy.priority == first) {
      found.push(:first_entry_makes_overdue(first))
    } else {
      found.push(:first_entry_has_no_response(first))
    }
  }

  if moved.advice is some(better) { found.push(:fewer_overdue_under(better.priority)) }

  match counterpart(moved.ticket.status(), new_desk.statuses) {
    none => found.push(:no_such_status)
    some(status) => if status.name != moved.status.name {
      found.push(:status_would_pause(status.name))
    }
  }

  for index, kind in ClockKind.all {
    invariant every finding: Finding {
      found.has(finding)
        == (finding.is_true_of(moved, new_desk)
          and if finding is :clock(each, _) { ClockKind.all[..index].has(each) })
    }

    invariant found.count(finding => finding.is_a_move())
      == ClockKind.all[..index].count(each => has_moved(moved.clock(each)))
    invariant every tolerance: Tolerance {
      found.count(finding => finding.is_tolerated(tolerance, cutover))
        == ClockKind.all[..index].count(each => is_counted(moved.clock(each), tolerance, cutover))
    }

    found.append(
      changes(moved.clock(kind), moved.ticket.cutover()).map(change => Finding.clock(kind, change))
    )
  }

  found
}

fn changes(clock: MovedClock, cutover: Minute) -> List<ClockChange> {
  claim every change: ClockChange { result.has(change) == change.is_true_of(clock, cutover) }

  var found = List<ClockChange>()
  match (clock.rounded, clock.carried) {
    (:running(from), :running(_, to)) if from != to => found.push(:due_earlier(from, to))
    (:paused(left), :running(_, deadline)) => found.push(:pause_lost(left, deadline))
    (_, :untracked(stood)) => found.push(:untracked(stood))
    (:absent, :running(_, _)) => found.push(:added_running)
    (:absent, :paused(_)) => found.push(:added_paused)
    else => {}
  }

  if not clock.exact.is_overdue(cutover) and clock.exact.rounded().is_overdue(cutover) {
    found.push(:under_a_minute)
  }

  if clock.carried is :running(allowance, _) | :paused(allowance) and allowance.credit < 0 {
    found.push(:negative_credit(allowance.credit))
  }

  found
}
