// Lemmas about a calendar's working minutes.
part of calendar

// `is_working` says the same as the libraries' own local dates, weekdays and times of day. Within a
// week of the ends of the years 0 to 9999, those may be clamped.
pub proof fn follows_the_wall_clock(calendar: Calendar, minute: Minute) {
  require first_minute + 8 * minutes_per_day <= minute <= last_minute - 8 * minutes_per_day
  claim if tzdata.load(calendar.zone) is some(time_zone) {
    spec wall = time_zone.to_local(moment_of(minute))
    spec hours = calendar.hours
    spec week = [hours.mon, hours.tue, hours.wed, hours.thu, hours.fri, hours.sat, hours.sun]
    calendar.is_working(minute)
      == (not calendar.holidays.has(wall.date)
        and is_in_shift(
          week[wall.date.weekday() - 1],
          Int(wall.time.hour) * 60 + Int(wall.time.minute),
        ))
  }
}

pub proof fn counts_each_minute(calendar: Calendar, minute: Int) {
  claim calendar.minutes_between(minute, minute + 1)
    == if calendar.is_working(minute) { 1 } else { 0 }
}

pub proof fn counts_forward(calendar: Calendar, earlier: Int, later: Int) {
  about calendar.count_before(earlier), calendar.count_before(later)
  claim if earlier <= later { calendar.minutes_between(earlier, later) >= 0 }

  decreases later - earlier

  if earlier < later { counts_forward(calendar, earlier, later - 1) }
}

pub proof fn counts_each_second(calendar: Calendar, second: Int) {
  claim calendar.seconds_between(second, second + 1)
    == if calendar.is_working(second.floor_div(60)) { 1 } else { 0 }
}

// A timetable that has a calendar's working minutes from `from` to `until` has its counts too.
proof fn counts_agree(
  calendar: Calendar,
  timetable: Timetable,
  from: Minute,
  until: MinuteEnd,
  time: MinuteEnd,
) {
  require from <= until
  require every minute: Int {
    timetable.is_working(minute) == (from <= minute < until and calendar.is_working(minute))
  }

  claim timetable.count_before(time) == calendar.minutes_between(from, max(from, min(time, until)))
  decreases time - first_minute

  if time > first_minute {
    counts_agree(calendar, timetable, from, until, time - 1)
    counts_working_minutes(timetable, time - 1)
  }
}
