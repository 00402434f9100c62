// Clocks count whole minutes, so every time is turned into a Minute as it comes in.
import time

// A time, in minutes since 1970 began in UTC. Where it names a working minute, it's the minute that
// begins at that time.
pub type Minute = Int where first_minute <= it <= last_minute

// Timestamps can be written for the years 0 to 9999.
pub const first_minute = -1_036_120_320
pub const last_minute = 4_223_371_679

pub const minutes_per_day = 24 * 60

// The new desk takes whole minutes, so it can't take over in the middle of one.
pub type Cutover = time.Timestamp
  where it.to_parts().0.floor_mod(60) == 0 and it.to_parts().1 == 0, "must be on a whole minute"

// Drops the seconds.
pub fn minute_of(timestamp: time.Timestamp) -> Minute {
  claim result * 60 <= timestamp.to_parts().0 < (result + 1) * 60

  timestamp.moment().seconds().floor_div(60)
}

pub fn moment_of(minute: Minute) -> Moment { Moment.from_seconds(minute * 60) }

pub fn timestamp_of(minute: Minute) -> time.Timestamp {
  claim result.to_parts() == (minute * 60, 0)

  time.Timestamp.of(moment_of(minute))
}

test "minutes cover every timestamp" {
  expect minute_of(time.Timestamp.parse("0000-01-01T00:00:00Z")) == first_minute
  expect minute_of(time.Timestamp.parse("9999-12-31T23:59:59.999Z")) == last_minute
}

test "seconds are dropped, even before 1970" {
  expect minute_of(time.Timestamp.parse("1970-01-01T01:01:59+01:00")) == 1
  expect minute_of(time.Timestamp.parse("1969-12-31T23:59:59.5Z")) == -1
}

test "a minute survives being written as a timestamp" (minute: Minute) {
  expect minute_of(timestamp_of(minute)) == minute
}
