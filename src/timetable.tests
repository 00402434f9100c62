// A gap of 0 makes two spans touch, as one day's hours and the next day's do at midnight.
type Gap = Int where 0 <= it <= 4
type Length = Int where 1 <= it <= 4

test "a timetable agrees with a list of its working minutes" (pieces: List<(Gap, Length)>) {
  var timetable = Timetable.new(), working = List<Int>(), end = -10
  for (gap, length) in pieces {
    start = end + gap
    end = start + length
    timetable.add(start, end)
    for minute in start..end { working.push(minute) }
  }

  expect timetable.total() == working.size
  for time in -12..end + 2 {
    expect timetable.worked_by(time) == working.count(minute => minute < time)
  }

  for index, minute in working { expect timetable.end_of_minute(index + 1) == minute + 1 }
  expect timetable.end_of_minute(0) is none
  expect timetable.end_of_minute(working.size + 1) is none

  var seconds = 0
  for time in -12 * 60..(end + 2) * 60 {
    expect timetable.seconds_worked_by(time) == seconds
    if working.has(time.floor_div(60)) {
      seconds += 1
      expect timetable.end_of_second(seconds) == time + 1
    }
  }

  expect timetable.end_of_second(0) is none
  expect timetable.end_of_second(seconds + 1) is none
}
