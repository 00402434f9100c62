// Works out the starting credit that carries a clock over to the new desk.
//
// The credit is the working minutes that the new desk should count as already used. So a clock has
// its target less its credit left at the cutover, and is due when the last of those minutes ends.
// If none are left, that was at or before the cutover.
import ./calendar { Calendar }
import ./desk { Target }
import ./minutes { Minute }
import ./old_clock { DeadlineOutOfRange, OldClock }
import ./timetable { Timetable }

pub type NewClock =
  | absent     // Neither policy has such a clock.
  | untracked  // Only the old policy has it.
  | finished(was_late: Bool)
  | running(allowance: Allowance, deadline: Minute)
  | paused(allowance: Allowance)

// The credit is negative if the clock has more time left than the policy allows in all.
pub data Allowance { target: Target, credit: Int }

pub fn Allowance.minutes_left(self) -> Int { @target - @credit }

// What the new desk's policy and status mean for one clock.
pub data Terms { target: Target?, is_paused: Bool }

pub fn carry(old_clock: OldClock, terms: Terms, calendar: Calendar, cutover: Minute) -> NewClock {
  // Pausing a running clock would put its deadline off for as long as the pause lasts.
  proved require not (old_clock is :running(_) and terms.is_paused and terms.target is not none)

  match old_clock {
    :finished(was_late) => :finished(was_late)
    :absent => {
      target = terms.target else return :absent
      keep_minutes(Allowance { target, credit: 0 }, terms.is_paused, calendar, cutover)
    }
    :paused(minutes_left) => {
      target = terms.target else return :untracked
      allowance = Allowance { target, credit: target - minutes_left }
      keep_minutes(allowance, terms.is_paused, calendar, cutover)
    }
    :running(deadline) => {
      target = terms.target else return :untracked

      // One more minute is needed in case none is worked between the two times.
      timetable = calendar.timetable(min(deadline, cutover), max(deadline, cutover), 1, 0)
      keep_deadline(deadline, target, timetable, cutover)
    }
  }
}

fn keep_deadline(
  deadline: Minute,
  target: Target,
  timetable: Timetable,
  cutover: Minute,
) -> NewClock {
  claim fails == (timetable.count_before(deadline) == 0)
  claim if succeeds {
    result is :running(allowance, due)
      and allowance.target == target
      // The credit leaves just the working minutes that there are until the clock is due.
      and target - allowance.credit == timetable.count_before(due) - timetable.count_before(cutover)
      // It's due at the end of the last working minute before the old deadline.
      and due <= deadline
      and timetable.is_working(due - 1)
      and every minute in due..deadline { not timetable.is_working(minute) }
  }

  minutes_left = timetable.worked_by(deadline) - timetable.worked_by(cutover)
  start(Allowance { target, credit: target - minutes_left }, timetable, cutover)
}

fn keep_minutes(
  allowance: Allowance,
  is_paused: Bool,
  calendar: Calendar,
  cutover: Minute,
) -> NewClock {
  if is_paused { return :paused(allowance) }
  minutes_left = allowance.minutes_left()
  timetable = calendar.timetable(cutover, cutover, before: 1 - minutes_left, after: minutes_left)
  start(allowance, timetable, cutover)
}

fn start(allowance: Allowance, timetable: Timetable, cutover: Minute) -> NewClock {
  deadline = timetable.end_of_minute(timetable.worked_by(cutover) + allowance.minutes_left())
    else fail DeadlineOutOfRange {}
  :running(allowance, deadline)
}
