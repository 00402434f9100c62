import ./minutes { first_minute }
import ./samples { always_open, at, cutover, office }

const running_terms = Terms { target: 480, is_paused: false }

fn to_office(rounded: RoundedClock) -> NewClock { carry(rounded, running_terms, office(), cutover) }

fn due(credit: Int, deadline: Str) -> NewClock {
  :running(Allowance { target: 480, credit }, at(deadline))
}

test "a deadline inside the new hours is kept" {
  expect to_office(:running(at("2027-01-11 11:00"))) == due(360, "2027-01-11 11:00")
  expect to_office(:running(at("2027-01-11 17:00"))) == due(0, "2027-01-11 17:00")
}

test "a deadline outside the new hours moves back to closing time" {
  deadline = each("2027-01-11 17:01", "2027-01-11 23:00", "2027-01-12 09:00")
  expect to_office(:running(at(deadline))) == due(0, "2027-01-11 17:00")
}

test "with no working minute before its deadline, a clock arrives overdue" {
  expect to_office(:running(at("2027-01-09 12:00"))) == due(480, "2027-01-08 17:00")
}

test "an overdue clock keeps its deadline" {
  expect to_office(:running(at("2027-01-07 16:00"))) == due(480 + 540, "2027-01-07 16:00")
}

test "a deadline beyond the new target takes a negative credit" {
  expect carry(:running(at("2027-01-09 18:00")), running_terms, always_open(), cutover)
    == due(-960, "2027-01-09 18:00")
}

test "a paused clock keeps its minutes" {
  minutes_left = each(-30, 0, 1, 480, 500)
  expect carry(:paused(minutes_left), Terms { target: 480, is_paused: true }, office(), cutover)
    == :paused(Allowance { target: 480, credit: 480 - minutes_left })
}

test "a paused clock that has to run starts with the same minutes" {
  expect to_office(:paused(60)) == due(420, "2027-01-11 10:00")
  expect to_office(:paused(0)) == due(480, "2027-01-08 17:00")
  expect to_office(:paused(-960)) == due(1440, "2027-01-06 17:00")
}

test "a clock that only one policy has" {
  expect to_office(:absent) == due(0, "2027-01-11 17:00")
  no_clock = Terms { target: none, is_paused: false }
  expect carry(:paused(5), no_clock, office(), cutover) == :untracked(:paused(5))
  expect carry(:running(cutover), no_clock, office(), cutover) == :untracked(:running(cutover))
  expect carry(:absent, no_clock, office(), cutover) == :absent
}

test "a finished clock doesn't start again" { expect to_office(:finished(true)) == :finished(true) }

test "a deadline before the year 0 is refused" {
  expect carry(
    :running(first_minute + 5),
    running_terms,
    office(),
    first_minute + 9,
  ) fails DeadlineOutOfRange {}
}
