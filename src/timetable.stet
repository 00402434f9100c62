// The working minutes of a calendar over a stretch of time, in UTC. All of the clock arithmetic
// rests on two questions: how many working minutes have passed by a given time, and at what time a
// given number of them have passed. The old desk asks the same of seconds.
import ./minutes { Minute, MinuteEnd, Second, end_of_time }

// An unbroken run of working minutes, from `start` up to but not including `end`.
data Span { start: Minute, end: MinuteEnd, worked_before: Int } where start < end

pub type Timetable { spans: List<Span> = [] }
  claim every i in 0..@spans.size {
    every j in 0..i { @spans[j].end <= @spans[i].start }
  }
  claim every i in 0..@spans.size { @spans[i].worked_before == length_of(@spans[..i]) }

spec fn length_of(spans: [Span]) -> Int { spans.sum(span => span.end - span.start) }

spec fn length_before(spans: [Span], time: Int) -> Int {
  spans.sum(span => max(0, min(time, span.end) - span.start))
}

pub spec fn Timetable.is_working(self, minute: Int) -> Bool {
  any span in @spans { span.start <= minute < span.end }
}

// How many working minutes come before `time`. `counts_working_minutes` shows that it's that.
pub spec fn Timetable.count_before(self, time: Int) -> Int { length_before(@spans, time) }

// How many working seconds come before the second `time`.
pub spec fn Timetable.seconds_before(self, time: Int) -> Int {
  opaque
  minute = time.floor_div(60)
  @count_before(minute) * 60 + if @is_working(minute) { time.floor_mod(60) } else { 0 }
}

pub fn Timetable.new() -> Timetable { Timetable {} }

// Makes the minutes from `start` up to `end` working minutes. They come after all earlier ones.
pub fn Timetable.add(edit self, start: Minute, end: MinuteEnd) {
  require start < end
  require if @spans.last() is some(last) { last.end <= start }
  claim every minute: Int {
    @is_working(minute) == ((old self).is_working(minute) or start <= minute < end)
  }

  @spans.push(Span { start, end, worked_before: @total() })
}

pub fn Timetable.total(self) -> Int {
  claim result == length_of(@spans)

  last = @spans.last() else return 0
  last.worked_before + (last.end - last.start)
}

pub fn Timetable.worked_by(self, time: MinuteEnd) -> Int {
  claim result == @count_before(time)

  at = @spans.partition_point(span => span.end <= time)
  span = @spans.get(at) else return @total()
  span.worked_before + max(0, time - span.start)
}

// Returns the time at which the working minute number `count` ends, counting from 1.
pub fn Timetable.end_of_minute(self, count: Int) -> MinuteEnd? {
  claim (result is not none) == (1 <= count <= @total())
  claim if result is some(end) { @count_before(end) == count and @is_working(end - 1) }

  if count < 1 or count > @total() { return none }
  span = @spans[@spans.partition_point(each => each.worked_before < count) - 1]
  span.start + (count - span.worked_before)
}

pub fn Timetable.seconds_worked_by(self, time: Second) -> Int {
  claim result == @seconds_before(time)

  minute = time.floor_div(60)
  at = @spans.partition_point(span => span.end <= minute)
  span = @spans.get(at) else return @total() * 60
  span.worked_before * 60 + max(0, time - span.start * 60)
}

// Returns the time at which the working second number `count` ends, counting from 1, unless that's
// after the year 9999.
pub fn Timetable.end_of_second(self, count: Int) -> Second? {
  claim (result is not none) == (1 <= count <= @seconds_before(end_of_time * 60 - 1))
  claim if result is some(end) {
    @seconds_before(end) == count and @is_working((end - 1).floor_div(60))
  }

  minutes = count.ceil_div(60)
  end = try @end_of_minute(minutes)
  Second.of(end * 60 - (minutes * 60 - count))
}

// How many minutes before `time` are working minutes in both timetables. `counts_shared_minutes`
// shows that it's that.
pub spec fn Timetable.shared_before(self, other: Timetable, time: Int) -> Int {
  @spans.sum(span => {
    other.count_before(min(time, span.end)) - other.count_before(min(time, span.start))
  })
}

// How many minutes are working minutes in both timetables.
pub fn Timetable.shared_with(self, other: Timetable) -> Int {
  claim result == @shared_before(other, end_of_time)

  @spans.sum(span => other.worked_by(span.end) - other.worked_by(span.start))
}

pub proof fn counts_working_minutes(timetable: Timetable, minute: Int) {
  claim timetable.count_before(minute + 1)
    == timetable.count_before(minute) + if timetable.is_working(minute) { 1 } else { 0 }
}

pub proof fn counts_shared_minutes(ours: Timetable, theirs: Timetable, minute: Int) {
  claim ours.shared_before(theirs, minute + 1)
    == ours.shared_before(theirs, minute)
      + Int(ours.is_working(minute) and theirs.is_working(minute))

  counts_working_minutes(theirs, minute)
}
