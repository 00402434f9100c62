// Lemmas about a calendar's working minutes.
part of calendar

// `is_working` says the same as the libraries' own local dates, weekdays and times of day. Within a
// week of the ends of the years 0 to 9999, those may be clamped.
pub proof fn follows_the_wall_clock(calendar: Calendar, minute: Minute) {
  require first_minute + 8 * minutes_per_day <= minute <= last_minute - 8 * minutes_per_day
  claim if tzdata.load(calendar.zone) is some(time_zone) {
    spec wall = time_zone.to_local(moment_of(minute))
    spec hours = calendar.hours
    spec week = [hours.mon, hours.tue, hours.wed, hours.thu, hours.fri, hours.sat, hours.sun]
    calendar.is_working(minute)
      == (not calendar.holidays.has(wall.date)
        and is_in_shift(
          week[wall.date.weekday() - 1],
          Int(wall.time.hour) * 60 + Int(wall.time.minute),
        ))
  }
}

pub proof fn counts_each_minute(calendar: Calendar, minute: Int) {
  claim calendar.minutes_between(minute, minute + 1)
    == if calendar.is_working(minute) { 1 } else { 0 }
}

pub proof fn counts_forward(calendar: Calendar, earlier: Int, later: Int) {
  about calendar.count_before(earlier), calendar.count_before(later)
  claim if earlier <= later { calendar.minutes_between(earlier, later) >= 0 }

  decreases later - earlier

  if earlier < later { counts_forward(calendar, earlier, later - 1) }
}

pub proof fn counts_each_second(calendar: Calendar, second: Int) {
  claim calendar.seconds_between(second, second + 1)
    == if calendar.is_working(second.floor_div(60)) { 1 } else { 0 }
}

pub proof fn counts_seconds_forward(calendar: Calendar, earlier: Int, later: Int) {
  about calendar.seconds_before(earlier), calendar.seconds_before(later)
  claim if earlier <= later { calendar.seconds_between(earlier, later) >= 0 }

  decreases later - earlier

  if earlier < later { counts_seconds_forward(calendar, earlier, later - 1) }
}

// Where a timetable lists a calendar's working minutes, it has its count of seconds too.
pub proof fn seconds_agree(
  calendar: Calendar,
  timetable: Timetable,
  start: Minute,
  end: Minute,
  time: Second,
) {
  require calendar.is_listed_in(timetable, start, end)
  require start * 60 <= time <= end * 60 or timetable.is_working((time - 1).floor_div(60))
  claim timetable.seconds_before(time) - timetable.count_before(start) * 60
    == calendar.seconds_before(time) - calendar.count_before(start) * 60

  minute = time.floor_div(60)
  counts_each_minute(calendar, minute)
  counts_working_minutes(timetable, minute)
}

// A timetable that reaches `after` minutes on from `end`, or as far as the calendar does, does so
// in seconds too.
pub proof fn reaches_far_enough(
  calendar: Calendar,
  timetable: Timetable,
  start: Minute,
  end: Minute,
  after: Int,
) {
  require start <= end and calendar.is_listed_in(timetable, start, end)
  require timetable.count_before(end_of_time) - timetable.count_before(end)
    >= min(after, calendar.minutes_between(end, end_of_time))

  spec last_second = end_of_time * 60 - 1
  claim timetable.seconds_before(last_second) - timetable.seconds_before(end * 60)
    >= min(after * 60, calendar.seconds_between(end * 60, last_second))

  counts_each_minute(calendar, last_minute)
  counts_working_minutes(timetable, last_minute)
}

// A timetable that has a calendar's working minutes from `from` to `until` has its counts too.
proof fn counts_agree(
  calendar: Calendar,
  timetable: Timetable,
  from: Minute,
  until: MinuteEnd,
  time: MinuteEnd,
) {
  require from <= until
  require every minute: Int {
    timetable.is_working(minute) == (from <= minute < until and calendar.is_working(minute))
  }

  claim timetable.count_before(time) == calendar.minutes_between(from, max(from, min(time, until)))
  decreases time - first_minute

  if time > first_minute {
    counts_agree(calendar, timetable, from, until, time - 1)
    counts_working_minutes(timetable, time - 1)
  }
}

// Two timetables that have two calendars' working minutes from `from` to `until` differ as they do.
proof fn differences_agree(
  first: Calendar,
  second: Calendar,
  ours: Timetable,
  theirs: Timetable,
  from: Minute,
  until: Int,
  time: Int,
) {
  require every minute: Int {
    ours.is_working(minute) == (from <= minute < until and first.is_working(minute))
      and theirs.is_working(minute) == (from <= minute < until and second.is_working(minute))
  }

  claim ours.count_before(time) + theirs.count_before(time) - 2 * ours.shared_before(theirs, time)
    == count_differences(first, second, from, min(time, until))
  decreases time - first_minute

  if time > first_minute {
    differences_agree(first, second, ours, theirs, from, until, time - 1)
    counts_working_minutes(ours, time - 1)
    counts_shared_minutes(ours, theirs, time - 1)
  }
}
