import ./samples { always_open, at, office }

fn worked(calendar: Calendar, from: Str, until: Str) -> Int {
  calendar.lay_out(at(from), at(until)).total()
}

fn in_london(hours: Str) -> Calendar {
  json.decode_strict<Calendar>(`{"zone": "Europe/London", "hours": ` + hours + "}")
}

test "evenings, weekends and holidays aren't worked" {
  expect worked(office(), "2027-01-08 16:00", "2027-01-11 09:30") == 90
  expect worked(office(), "2026-12-31 16:00", "2027-01-04 09:30") == 90
}

test "hours follow the wall clock into summer time" {
  expect worked(office(), "2027-03-26 08:00", "2027-03-26 09:00") == 0
  expect worked(office(), "2027-03-29 08:00", "2027-03-29 09:00") == 60
}

test "a skipped hour isn't worked, and a repeated one is worked twice" {
  night = in_london(`{"sun": ["01:15-01:45"]}`)
  expect worked(night, "2027-03-27 12:00", "2027-03-28 12:00") == 0
  expect worked(night, "2027-10-30 12:00", "2027-10-31 12:00") == 60
  expect worked(always_open(), "2027-01-01 00:00", "2028-01-01 00:00") == 365 * 24 * 60
}

test "a minute that's in two shifts counts once" {
  overlapping = in_london(`{"mon": ["12:00-18:00", "08:00-14:00", "09:00-10:00"]}`)
  expect worked(overlapping, "2027-01-04 00:00", "2027-01-05 00:00") == 600
}

test "a shift may open or close at any minute of the day" {
  for minute in 1..minutes_per_day {
    face = time.format(moment_of(minute))[11..16]
    expect Shift.read("00:00-{face}") == Shift { opens: 0, closes: minute }
    expect Shift.read("{face}-24:00") == Shift { opens: minute, closes: minutes_per_day }
  }
}

test "a calendar that makes no sense is refused" {
  shift = each("17:00-09:00", "09:00-09:00", "9:00-17:00", "09:00-24:01", "09:00", "09:00:30-10:00")
  expect Shift.read(shift) is none
  expect in_london(`{"mon": []}`) fails json.Error { path: "hours", .. }
  expect in_london(`{"monday": ["09:00-17:00"]}`) fails json.Error { .. }
  expect json.decode_strict<Calendar>(
    `{"zone": "Mars", "hours": {"mon": ["09:00-17:00"]}}`
  ) fails json.Error { path: "zone", .. }
}

test "a timetable reaches as far as it's asked to" {
  now = at("2027-01-07 12:00")
  timetable = in_london(`{"mon": ["09:00-09:01"]}`).timetable(now, now, before: 100, after: 200)
  expect timetable.worked_by(now) >= 100
  expect timetable.total() - timetable.worked_by(now) >= 200
}

test "a timetable stops at the years 0 and 9999" {
  expect always_open().timetable(first_minute, first_minute, 9, 0).worked_by(first_minute) == 0
  late = always_open().timetable(last_minute, last_minute, 0, 9)
  expect late.total() == late.worked_by(last_minute) + 1
}

fn Calendar.minutes_apart(self, other: Calendar, start: Minute) -> Int {
  @year_from(start).minutes_apart(other.year_from(start))
}

test "two calendars are as far apart as the minutes that just one of them works in a year" {
  monday = at("2027-01-04 00:00")
  (early, late) = (in_london(`{"tue": ["08:00-12:00"]}`), in_london(`{"tue": ["09:00-12:30"]}`))
  expect early.minutes_apart(early, monday) == 0
  expect early.minutes_apart(late, monday) == 52 * 90
  expect late.minutes_apart(early, monday) == 52 * 90
  expect early.minutes_apart(late, last_minute) == 0
  expect early.minutes_apart(always_open(), last_minute) == 1

  // In 31 of those weeks, London is an hour ahead.
  expect early.minutes_apart(Calendar { ..early, zone: "UTC" }, monday) == 31 * 120
}

// Each has a day on which the clocks do something odd.
table Oddity         | zone: Str             | eve: Str {
  spring             | "Europe/London"       | "2027-03-27 00:00"
  autumn             | "America/New_York"    | "2027-11-06 00:00"
  half_an_hour       | "Australia/Lord_Howe" | "2027-04-02 12:00"
  skips_midnight     | "America/Santiago"    | "2026-09-05 00:00"
  goes_back_a_date   | "America/St_Johns"    | "2010-11-06 00:00"
  skips_a_day        | "Pacific/Apia"        | "2011-12-29 00:00"
  offset_has_seconds | "Africa/Monrovia"     | "1972-01-06 00:00"
}

test "a timetable agrees with looking at the wall clock every minute" (
  oddity: Oddity,
  hours: Hours,
  has_holiday: Bool,
) {
  start = at(oddity.eve)
  end = start + 2 * minutes_per_day
  var calendar = Calendar { zone: oddity.zone, hours }
  if has_holiday {
    calendar.holidays.push(time.date(moment_of(start + minutes_per_day)))
  }

  timetable = calendar.lay_out(start, end)
  time_zone = calendar.time_zone()
  week = [hours.mon, hours.tue, hours.wed, hours.thu, hours.fri, hours.sat, hours.sun]
  for minute in start..end {
    wall = time_zone.to_local(moment_of(minute))
    face = Int(wall.time.hour) * 60 + Int(wall.time.minute)
    is_working = not calendar.holidays.has(wall.date)
      and week[wall.date.weekday() - 1].any(shift => shift.opens <= face < shift.closes)
    expect (timetable.worked_by(minute + 1) > timetable.worked_by(minute)) == is_working
  }
}

test "the office doesn't work between Friday's closing and Monday's opening" {
  closing = at("2027-01-08 17:00")
  opening = at("2027-01-11 09:00")
  expect office().next_working(closing - 1) == closing - 1
  expect office().next_working(each(closing, opening - 1, opening)) == opening
}

test "a calendar may never work again" {
  expect office().next_working(at("9999-12-31 17:00")) is none
  expect always_open().next_working(last_minute) == last_minute
}
