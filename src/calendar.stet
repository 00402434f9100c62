// A desk's working hours, as the clock on its wall shows them. A minute is a working minute if that
// clock is inside a shift, on a day that isn't a holiday. So an hour that a clock change skips
// isn't worked, and one that it repeats is worked twice.
import json { Json }
import time
import tzdata
import zone
import ./minutes { Minute, first_minute, last_minute, minutes_per_day, moment_of }
import ./timetable { Timetable }

pub data Calendar { zone: ZoneName, hours: Hours, holidays: List<time.Date> = [] }

Calendar is Json

type ZoneName = Text
  where tzdata.load(it) is not none, "must be a time zone, such as Europe/London or UTC"

// With no working minute in the week, no clock would ever run out.
pub data Hours {
  mon: List<Shift> = [],
  tue: List<Shift> = [],
  wed: List<Shift> = [],
  thu: List<Shift> = [],
  fri: List<Shift> = [],
  sat: List<Shift> = [],
  sun: List<Shift> = [],
}
  where mon.size + tue.size + wed.size + thu.size + fri.size + sat.size + sun.size > 0,
    "must have a shift on at least one day"

type MinuteOfDay = Int where 0 <= it <= minutes_per_day

pub data Shift { opens: MinuteOfDay, closes: MinuteOfDay } where opens < closes

Shift is Shown {
  fn text(self) -> Text { "{clock_face(@opens)}-{clock_face(@closes)}" }
}

pub Shift is FromText {
  misfit = "must be a shift within one day, such as 09:00-17:00 or 22:00-24:00"

  fn read(text: Str) -> Shift? {
    (start, end) = text.cut('-')
    opens = try read_clock_face(start)
    closes = try read_clock_face(try end)
    if opens < closes { Shift { opens, closes } } else { none }
  }
}

fn clock_face(minute: MinuteOfDay) -> Text {
  "{(minute / 60).zero_pad(2)}:{(minute % 60).zero_pad(2)}"
}

fn read_clock_face(text: Str) -> MinuteOfDay? {
  if text == "24:00" { return minutes_per_day }
  if text.size != "HH:MM".size { return none }
  face = try time.TimeOfDay.parse(text)
  Int(face.hour) * 60 + Int(face.minute)
}

// Monday comes first, and each day's shifts are in the order in which they open.
fn Hours.by_weekday(self) -> List<List<Shift>> {
  [@mon, @tue, @wed, @thu, @fri, @sat, @sun].map(shifts => shifts.sorted_by(shift => shift.opens))
}

pub fn Calendar.time_zone(self) -> zone.Zone {
  tzdata.load(@zone) else panic("a ZoneName names a zone")
}

// Lists the working minutes from `start` up to but not including `end`.
fn Calendar.lay_out(self, start: Minute, end: Minute) -> Timetable {
  time_zone = @time_zone()
  week = @hours.by_weekday()
  holidays = Set.of(@holidays.map(date => Int(date.day_number())))
  var timetable = Timetable.new(), done: Int = start

  // Each turn covers the rest of a local day, or the part of it before the clocks change.
  while done < end {
    now = moment_of(done)
    offset = Int(time_zone.offset_at(now).seconds).floor_div(60)
    day = (done + offset).floor_div(minutes_per_day)
    midnight = day * minutes_per_day - offset
    var stop = min(midnight + minutes_per_day, end)
    if time_zone.next_change(now) is some(change) {
      stop = min(stop, change.seconds().ceil_div(60))
    }

    if not holidays.has(day) {
      for shift in week[(day + 3).floor_mod(7)] {  // Day 0 was a Thursday.
        opens = max(midnight + shift.opens, done)  // Shifts may overlap.
        closes = min(midnight + shift.closes, stop)
        if opens < closes {
          timetable.add(opens, closes)
          done = closes
        }
      }
    }

    done = stop
  }

  timetable
}

// Lists the working minutes from `start` to `end`, with at least `before` more before that and
// `after` more after it. It has fewer only where the years 0 to 9999 do.
pub fn Calendar.timetable(self, start: Minute, end: Minute, before: Int, after: Int) -> Timetable {
  var reach_back = minutes_per_day, reach_on = minutes_per_day
  loop {
    from = max(start - reach_back, first_minute)
    until = min(end + reach_on, last_minute)
    timetable = @lay_out(from, until)
    needs_earlier = from > first_minute and timetable.worked_by(start) < before
    needs_later = until < last_minute and timetable.total() - timetable.worked_by(end) < after
    if not needs_earlier and not needs_later { return timetable }
    if needs_earlier { reach_back *= 4 }
    if needs_later { reach_on *= 4 }
  }
}
