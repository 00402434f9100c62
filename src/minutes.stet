// The old desk counts seconds, so a ticket's times are turned into Seconds as they come in. Working
// hours, the cutover and the new desk's clocks are in whole Minutes.
import time

// A time, in minutes since 1970 began in UTC. Where it names a working minute, it's the minute that
// begins at that time.
pub type Minute = Int where first_minute <= it <= last_minute

// Timestamps can be written for the years 0 to 9999.
pub const first_minute = -1_036_120_320
pub const last_minute = 4_223_371_679

// Where a run of minutes stops. That may be as the year 9999 ends, which no timestamp can name.
pub type MinuteEnd = Int where first_minute <= it <= end_of_time

pub const end_of_time = last_minute + 1

// A time, in seconds since 1970 began in UTC.
pub type Second = Int where first_minute * 60 <= it < end_of_time * 60

pub const minutes_per_day = 24 * 60

// The new desk takes whole minutes, so it can't take over in the middle of one.
pub type Cutover = time.Timestamp
  where it.to_parts().0.floor_mod(60) == 0 and it.to_parts().1 == 0, "must be on a whole minute"

// Drops any fraction of a second.
pub fn second_of(timestamp: time.Timestamp) -> Second {
  claim result == timestamp.to_parts().0

  timestamp.moment().seconds()
}

pub fn minute_of(timestamp: Cutover) -> Minute {
  claim result * 60 == timestamp.to_parts().0

  second_of(timestamp).floor_div(60)
}

pub fn moment_of(minute: Minute) -> Moment { Moment.from_seconds(minute * 60) }

pub fn timestamp_of(minute: Minute) -> time.Timestamp {
  claim result.to_parts() == (minute * 60, 0)

  time.Timestamp.of(moment_of(minute))
}

test "seconds and minutes cover every timestamp" {
  expect second_of(time.Timestamp.parse("0000-01-01T00:00:00Z")) == first_minute * 60
  expect second_of(time.Timestamp.parse("9999-12-31T23:59:59.999Z")) == last_minute * 60 + 59
}

test "fractions of a second are dropped, even before 1970" {
  expect second_of(time.Timestamp.parse("1970-01-01T01:01:59.9+01:00")) == 119
  expect second_of(time.Timestamp.parse("1969-12-31T23:59:59.5Z")) == -1
}

test "a minute survives being written as a timestamp" (minute: Minute) {
  expect minute_of(timestamp_of(minute)) == minute
}
