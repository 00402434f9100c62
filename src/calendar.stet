// A desk's working hours, as the clock on its wall shows them. A minute is a working minute if that
// clock is inside a shift, on a day that isn't a holiday. So an hour that a clock change skips
// isn't worked, and one that it repeats is worked twice.
part proofs/calendar

import json { Json }
import time
import tzdata
import zone
import ./minutes {
  Minute, MinuteEnd, Second, end_of_time, first_minute, last_minute, minutes_per_day, moment_of,
}
import ./timetable { Timetable, counts_shared_minutes, counts_working_minutes }

pub data Calendar { zone: ZoneName, hours: Hours, holidays: List<time.Date> = [] }

Calendar is Json

type ZoneName = Text
  where tzdata.load(it) is not none, "must be a time zone, such as Europe/London or UTC"

// With no working minute in the week, no clock would ever run out.
pub data Hours {
  mon: List<Shift> = [],
  tue: List<Shift> = [],
  wed: List<Shift> = [],
  thu: List<Shift> = [],
  fri: List<Shift> = [],
  sat: List<Shift> = [],
  sun: List<Shift> = [],
}
  where mon.size + tue.size + wed.size + thu.size + fri.size + sat.size + sun.size > 0,
    "must have a shift on at least one day"

type MinuteOfDay = Int where 0 <= it <= minutes_per_day

pub data Shift { opens: MinuteOfDay, closes: MinuteOfDay } where opens < closes

Shift is Shown {
  fn text(self) -> Text { "{clock_face(@opens)}-{clock_face(@closes)}" }
}

pub Shift is FromText {
  misfit = "must be a shift within one day, such as 09:00-17:00 or 22:00-24:00"

  fn read(text: Str) -> Shift? {
    (start, end) = text.cut('-')
    opens = try read_clock_face(start)
    closes = try read_clock_face(try end)
    if opens < closes { Shift { opens, closes } } else { none }
  }
}

fn clock_face(minute: MinuteOfDay) -> Text {
  "{(minute / 60).zero_pad(2)}:{(minute % 60).zero_pad(2)}"
}

fn read_clock_face(text: Str) -> MinuteOfDay? {
  if text == "24:00" { return minutes_per_day }
  if text.size != "HH:MM".size { return none }
  face = try time.TimeOfDay.parse(text)
  Int(face.hour) * 60 + Int(face.minute)
}

// Monday comes first, and each day's shifts are in the order in which they open.
fn Hours.by_weekday(self) -> List<List<Shift>> {
  claim result.size == 7
  claim every weekday in 0..7 {
    is_in_order(result[weekday]) and is_permutation(result[weekday], @on_day(weekday - 3))
  }

  [@mon, @tue, @wed, @thu, @fri, @sat, @sun].map(shifts => shifts.sorted_by(shift => shift.opens))
}

pub fn Calendar.time_zone(self) -> zone.Zone {
  tzdata.load(@zone) else panic("a ZoneName names a zone")
}

// Days are counted from the first of 1970, which was a Thursday.
spec fn Hours.on_day(self, day: Int) -> [Shift] {
  match day.floor_mod(7) {
    0 => @thu
    1 => @fri
    2 => @sat
    3 => @sun
    4 => @mon
    5 => @tue
    else => @wed
  }
}

// `wall` is what the clock on the wall shows, in minutes since it showed the start of 1970.
spec fn Calendar.is_open_at(self, wall: Int) -> Bool {
  day = wall.floor_div(minutes_per_day)
  face = wall.floor_mod(minutes_per_day)
  (every holiday in @holidays { time.epoch_day(holiday) != day })
    and is_in_shift(@hours.on_day(day), face)
}

spec fn is_in_shift(shifts: [Shift], face: Int) -> Bool {
  any shift in shifts { shift.opens <= face < shift.closes }
}

spec fn is_in_order(shifts: [Shift]) -> Bool {
  every i in 0..shifts.size {
    every j in 0..i { shifts[j].opens <= shifts[i].opens }
  }
}

// This is the rule at the top of this file, and what every claim about a clock means by a working
// minute.
pub spec fn Calendar.is_working(self, minute: Int) -> Bool {
  opaque
  first_minute <= minute <= last_minute
    and tzdata.load(@zone) is some(time_zone)
    and @is_open_at((minute * 60 + time_zone.offset_at(moment_of(minute)).seconds).floor_div(60))
}

// How many working minutes there are from the year 0 until `time`.
pub spec fn Calendar.count_before(self, time: Int) -> Int {
  opaque
  range_list(first_minute, time).count(minute => @is_working(minute))
}

// How many working minutes there are from `start` to `end`. It's negative if `end` comes first.
pub spec fn Calendar.minutes_between(self, start: Int, end: Int) -> Int {
  @count_before(end) - @count_before(start)
}

// How many working seconds there are from the year 0 until the second `time`. `counts_each_second`
// shows that they're just the seconds of the working minutes.
pub spec fn Calendar.seconds_before(self, time: Int) -> Int {
  opaque
  minute = time.floor_div(60)
  @count_before(minute) * 60 + if @is_working(minute) { time.floor_mod(60) } else { 0 }
}

pub spec fn Calendar.seconds_between(self, start: Int, end: Int) -> Int {
  @seconds_before(end) - @seconds_before(start)
}

// The timetable lists only working minutes. It leaves none out from `start` to `end`, or between
// those times and any minute that it lists.
pub spec fn Calendar.is_listed_in(self, timetable: Timetable, start: Int, end: Int) -> Bool {
  (every minute: Int {
    if timetable.is_working(minute) { @is_working(minute) }
  })
    and every time: MinuteEnd {
      if start <= time <= end or timetable.is_working(time - 1) {
        timetable.count_before(time) - timetable.count_before(start)
          == @minutes_between(start, time)
      }
    }
}

// Lists the working minutes from `start` up to but not including `end`.
fn Calendar.lay_out(self, start: Minute, end: MinuteEnd) -> Timetable {
  claim every minute: Int {
    result.is_working(minute) == (start <= minute < end and @is_working(minute))
  }

  time_zone = @time_zone()
  week = @hours.by_weekday()
  holidays = Set.of(@holidays.map(date => Int(date.day_number())))
  var timetable = Timetable.new(), done: Int = start

  // Each turn covers the rest of a local day, or the part of it before the clocks change.
  while done < end {
    invariant start <= done <= max(start, end)
    invariant every minute: Int {
      timetable.is_working(minute) == (start <= minute < done and @is_working(minute))
    }

    now = moment_of(done)
    offset = Int(time_zone.offset_at(now).seconds).floor_div(60)
    day = (done + offset).floor_div(minutes_per_day)
    midnight = day * minutes_per_day - offset
    var stop = min(midnight + minutes_per_day, end)
    if time_zone.next_change(now) is some(change) {
      stop = min(stop, change.seconds().ceil_div(60))
    }

    weekday = (day + 3).floor_mod(7)  // Day 0 was a Thursday.
    prove holidays.has(day) == any holiday in @holidays { time.epoch_day(holiday) == day }
    prove every face: Int {
      is_in_shift(week[weekday], face) == is_in_shift(@hours.on_day(day), face)
    }

    prove every minute in done..stop {
      @is_working(minute)
        == (not holidays.has(day) and is_in_shift(week[weekday], minute - midnight))
    } by {
      prove time_zone.offset_at(moment_of(minute)) == time_zone.offset_at(now)
      prove @is_working(minute) == @is_open_at(minute + offset)
      prove (minute + offset).floor_div(minutes_per_day) == day
      prove (minute + offset).floor_mod(minutes_per_day) == minute - midnight
    }

    if not holidays.has(day) {
      add_shifts(edit timetable, week[weekday], midnight, done, stop)
    }

    done = stop
  }

  timetable
}

// Adds the part of one day's shifts that's from `start` up to but not including `end`.
fn add_shifts(
  edit timetable: Timetable,
  shifts: [Shift],
  midnight: Int,
  start: Minute,
  end: MinuteEnd,
) {
  proved require is_in_order(shifts)
  claim every minute: Int {
    timetable.is_working(minute)
      == ((old timetable).is_working(minute)
        or (start <= minute < end and is_in_shift(shifts, minute - midnight)))
  }

  var done: Int = start
  for index, shift in shifts {
    invariant start <= done <= max(start, end)

    // The shifts so far have been added.
    invariant every minute: Int {
      timetable.is_working(minute)
        == ((old timetable).is_working(minute)
          or (start <= minute < end and is_in_shift(shifts[..index], minute - midnight)))
    }

    // Shifts open in order, so what this one has before `done` was in an earlier one.
    invariant done == start or any earlier in shifts[..index] { done <= midnight + earlier.closes }

    opens = max(midnight + shift.opens, done)  // Shifts may overlap.
    closes = min(midnight + shift.closes, end)
    if opens < closes {
      timetable.add(opens, closes)
      done = closes
    }
  }
}

// Lists the working minutes from `start` to `end`, with at least `before` more before that and
// `after` more after it. It has fewer only where the years 0 to 9999 do.
pub fn Calendar.timetable(self, start: Minute, end: Minute, before: Int, after: Int) -> Timetable {
  proved require start <= end
  claim @is_listed_in(result, start, end)
  claim result.count_before(start) >= min(before, @minutes_between(first_minute, start))
  claim result.count_before(end_of_time) - result.count_before(end)
    >= min(after, @minutes_between(end, end_of_time))

  var reach_back = minutes_per_day, reach_on = minutes_per_day
  loop {
    invariant reach_back > 0 and reach_on > 0

    from = max(start - reach_back, first_minute)
    until = min(end + reach_on, end_of_time)
    timetable = @lay_out(from, until)
    prove every time: MinuteEnd {
      timetable.count_before(time) == @minutes_between(from, max(from, min(time, until)))
    } by {
      counts_agree(self, timetable, from, until, time)
    }

    needs_earlier = from > first_minute and timetable.worked_by(start) < before
    needs_later = until < end_of_time and timetable.total() - timetable.worked_by(end) < after
    if not needs_earlier and not needs_later { return timetable }
    if needs_earlier { reach_back *= 4 }
    if needs_later { reach_on *= 4 }
  }
}

// The first working minute from `start` on, unless there's none before the year 9999 ends.
pub fn Calendar.next_working(self, start: Minute) -> Minute? {
  claim @is_next_working(result, start)

  timetable = @timetable(start, start, before: 0, after: 1)
  end = try timetable.end_of_minute(timetable.worked_by(start) + 1)
  prove @minutes_between(start, end) == 1
  proof counts_each_minute(self, end - 1)
  prove @minutes_between(start, end - 1) == 0
  end - 1
}

pub spec fn Calendar.is_next_working(self, next: Minute?, start: Int) -> Bool {
  every end: Minute {
    (@minutes_between(start, end) > 0) == (next is some(first) and first < end)
  }
}

// Calendars are compared over 365 days, which is long enough to take in holidays and clock changes.
const minutes_compared = 365 * minutes_per_day

// The two calendars have the same working minutes in the 365 days from `start`.
pub spec fn Calendar.works_like(self, other: Calendar, start: Int) -> Bool {
  every minute in start..start + minutes_compared {
    @is_working(minute) == other.is_working(minute)
  }
}

// How many minutes only one of the two calendars works, in the 365 days from `start`.
pub spec fn Calendar.count_apart(self, other: Calendar, start: Int) -> Int {
  opaque

  claim result >= 0
  claim (result == 0) == @works_like(other, start)

  count_differences(self, other, start, min(start + minutes_compared, end_of_time))
}

spec fn count_differences(first: Calendar, second: Calendar, start: Int, end: Int) -> Int {
  claim result >= 0
  claim (result == 0)
    == every minute in start..end { first.is_working(minute) == second.is_working(minute) }
  decreases end - start

  if end <= start { return 0 }
  count_differences(first, second, start, end - 1)
    + Int(first.is_working(end - 1) != second.is_working(end - 1))
}

// A calendar's working minutes in the 365 days from `start`.
pub type Year { timetable: Timetable, start: Minute, calendar: ProofOnly<Calendar> }
  claim every minute: Int {
    @timetable.is_working(minute)
      == (@start <= minute < @start + minutes_compared and @calendar.is_working(minute))
  }

pub spec fn Year.is_of(self, calendar: Calendar, start: Int) -> Bool {
  @calendar == calendar and @start == start
}

pub fn Calendar.year_from(self, start: Minute) -> Year {
  claim result.is_of(self, start)

  timetable = @lay_out(start, min(start + minutes_compared, end_of_time))
  Year { timetable, start, calendar: proof_only(self) }
}

pub fn Year.minutes_apart(self, other: Year) -> Int {
  proved require @start == other.start
  claim result == @calendar.count_apart(other.calendar, @start)

  (ours, theirs) = (@timetable, other.timetable)
  spec end = min(@start + minutes_compared, end_of_time)
  proof differences_agree(@calendar, other.calendar, ours, theirs, @start, end, end_of_time)
  ours.total() + theirs.total() - 2 * ours.shared_with(theirs)
}
