// Works out the starting credit that carries a clock over to the new desk.
//
// The credit is the working minutes that the new desk should count as already used. So a clock has
// its target less its credit left at the cutover, and is due when the last of those minutes ends.
// If none are left, that was at or before the cutover.
import ./calendar { Calendar, counts_each_minute }
import ./desk { Target }
import ./minutes { Minute, first_minute, last_minute }
import ./old_clock { DeadlineOutOfRange, RoundedClock }
import ./timetable { Timetable }

pub type NewClock =
  | absent                     // Neither policy has such a clock.
  | untracked(UntrackedClock)  // Only the old policy has it.
  | finished(was_late: Bool)
  | running(allowance: Allowance, deadline: Minute)
  | paused(allowance: Allowance)

// Where a rounded clock stood on the old desk, so that someone can watch it by hand.
pub type UntrackedClock = running(deadline: Minute) | paused(minutes_left: Int)

// The credit is negative if the clock has more time left than the policy allows in all.
pub data Allowance { target: Target, credit: Int }

pub fn Allowance.minutes_left(self) -> Int { @target - @credit }

// When the new desk, given just this credit at the cutover, would make a running clock due.
pub spec fn Allowance.is_due_at(self, due: Int, calendar: Calendar, cutover: Int) -> Bool {
  calendar.is_working(due - 1) and calendar.minutes_between(cutover, due) == @target - @credit
}

// A credit stands for just one deadline, which has passed just if the credit uses up the target.
pub proof fn credit_settles_deadline(
  allowance: Allowance,
  due: Int,
  calendar: Calendar,
  cutover: Int,
) {
  require allowance.is_due_at(due, calendar, cutover)
  claim every other: Int {
    if allowance.is_due_at(other, calendar, cutover) { other == due }
  }

  claim (due <= cutover) == (allowance.credit >= allowance.target)

  counts_each_minute(calendar, due - 1)
  prove every other: Int {
    if allowance.is_due_at(other, calendar, cutover) { other == due }
  } by {
    counts_each_minute(calendar, other - 1)
  }
}

// `due` is the end of the last working minute that ends by `promised`.
pub spec fn is_nearest_earlier(due: Int, promised: Int, calendar: Calendar) -> Bool {
  due <= promised
    and calendar.is_working(due - 1)
    and every minute in due..promised { not calendar.is_working(minute) }
}

// What the new desk's policy and status mean for one clock.
pub data Terms { target: Target?, is_paused: Bool }

// The clock has the target of its terms, is paused just when they say, and is due when its credit
// says.
pub spec fn NewClock.fits(self, terms: Terms, calendar: Calendar, cutover: Int) -> Bool {
  match self {
    :finished(_) => true
    :absent | :untracked(_) => terms.target is none
    :paused(allowance) => terms.target == some(allowance.target) and terms.is_paused
    :running(allowance, due) => terms.target == some(allowance.target)
      and not terms.is_paused
      and allowance.is_due_at(due, calendar, cutover)
  }
}

pub spec fn NewClock.is_carried_from(self, rounded: RoundedClock, calendar: Calendar) -> Bool {
  match (rounded, self) {
    (:finished(was_late), :finished(is_late)) => is_late == was_late
    (:absent, :absent) => true
    (:running(promised), :untracked(:running(due))) => due == promised
    (:paused(minutes_left), :untracked(:paused(kept))) => kept == minutes_left
    (:absent, :paused(allowance) | :running(allowance, _)) => allowance.credit == 0
    (:paused(minutes_left), :paused(allowance) | :running(allowance, _)) =>
      allowance.target - allowance.credit == minutes_left
    (:running(promised), :running(_, due)) => is_nearest_earlier(due, promised, calendar)
    else => false
  }
}

// The new clock would have to be due before the year 0 or after the year 9999.
pub spec fn is_out_of_range(
  rounded: RoundedClock,
  terms: Terms,
  calendar: Calendar,
  cutover: Int,
) -> Bool {
  target = terms.target else return false
  earliest = 1 - calendar.minutes_between(first_minute, cutover)
  latest = calendar.minutes_between(cutover, last_minute)
  match rounded {
    :finished(_) => false
    :absent => not terms.is_paused and target > latest
    :paused(minutes_left) => not terms.is_paused and not (earliest <= minutes_left <= latest)
    :running(deadline) => calendar.minutes_between(first_minute, deadline) == 0
  }
}

pub fn carry(rounded: RoundedClock, terms: Terms, calendar: Calendar, cutover: Minute) -> NewClock {
  // Pausing a running clock would put its deadline off for as long as the pause lasts.
  proved require not (rounded is :running(_) and terms.is_paused and terms.target is not none)

  // The new clock is the one that the new desk would make of its terms and its credit.
  claim if succeeds { result.fits(terms, calendar, cutover) }
  claim if succeeds { result.is_carried_from(rounded, calendar) }
  claim fails == is_out_of_range(rounded, terms, calendar, cutover)

  match rounded {
    :finished(was_late) => :finished(was_late)
    :absent => {
      target = terms.target else return :absent
      keep_minutes(Allowance { target, credit: 0 }, terms.is_paused, calendar, cutover)
    }
    :paused(minutes_left) => {
      target = terms.target else return :untracked(:paused(minutes_left))
      allowance = Allowance { target, credit: target - minutes_left }
      keep_minutes(allowance, terms.is_paused, calendar, cutover)
    }
    :running(deadline) => {
      target = terms.target else return :untracked(:running(deadline))

      // One more minute is needed in case none is worked between the two times.
      timetable = calendar.timetable(min(deadline, cutover), max(deadline, cutover), 1, 0)
      keep_deadline(deadline, target, timetable, cutover)
    }
  }
}

fn keep_deadline(
  deadline: Minute,
  target: Target,
  timetable: Timetable,
  cutover: Minute,
) -> NewClock {
  claim fails == (timetable.count_before(deadline) == 0)
  claim if succeeds {
    result is :running(allowance, due)
      and allowance.target == target
      // The credit leaves just the working minutes that there are until the clock is due.
      and target - allowance.credit == timetable.count_before(due) - timetable.count_before(cutover)
      // It's due at the end of the last working minute before the old deadline.
      and due <= deadline
      and timetable.is_working(due - 1)
      and every minute in due..deadline { not timetable.is_working(minute) }
  }

  minutes_left = timetable.worked_by(deadline) - timetable.worked_by(cutover)
  start(Allowance { target, credit: target - minutes_left }, timetable, cutover)
}

fn keep_minutes(
  allowance: Allowance,
  is_paused: Bool,
  calendar: Calendar,
  cutover: Minute,
) -> NewClock {
  claim fails
    == (not is_paused
      and not (1 - calendar.minutes_between(first_minute, cutover)
        <= allowance.target - allowance.credit
        <= calendar.minutes_between(cutover, last_minute)))
  claim if succeeds {
    if is_paused {
      result == :paused(allowance)
    } else {
      result is :running(kept, due)
        and kept == allowance
        and allowance.is_due_at(due, calendar, cutover)
    }
  }

  if is_paused { return :paused(allowance) }
  minutes_left = allowance.minutes_left()
  timetable = calendar.timetable(cutover, cutover, before: 1 - minutes_left, after: minutes_left)
  start(allowance, timetable, cutover)
}

fn start(allowance: Allowance, timetable: Timetable, cutover: Minute) -> NewClock {
  deadline = timetable.end_of_minute(timetable.worked_by(cutover) + allowance.minutes_left())
    else fail DeadlineOutOfRange {}
  :running(allowance, Minute.of(deadline) else fail DeadlineOutOfRange {})
}
