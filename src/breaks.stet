// The times when a counter calls nobody. Here, a `time` is how long after midnight it is by the
// office's clock.

// A time that's written HH:MM, in minutes after midnight. The last is 24:00.
pub type Minute = distinct Int where 0 <= it <= 24 * 60

pub Minute is Shown {
  fn text(self) -> Text {
    "{(Int(self) / 60).zero_pad(2)}:{(Int(self) % 60).zero_pad(2)}"
  }
}

pub fn Minute.read(text: Str) -> Minute? {
  (hours, rest) = text.cut(':')
  minutes = try rest
  if hours.size != 2 or minutes.size != 2 { return none }
  (hour, minute) = (try hours.parse_digits(10), try minutes.parse_digits(10))
  if minute < 60 { Minute.of(60 * hour + minute) } else { none }
}

pub fn Minute.time(self) -> Duration { 1m * Int(self) }

pub data Break { start: Minute, end: Minute } where start < end

pub Break is Shown {
  fn text(self) -> Text { "{@start}-{@end}" }
}

pub Break is FromText {
  misfit = "must be like 13:00-13:30, from 00:00 to 24:00, with the earlier time first"

  fn read(text: Str) -> Break? {
    (first, second) = text.cut('-')
    (start, end) = (try Minute.read(first), try Minute.read(try second))
    if start < end { Break { start, end } } else { none }
  }
}

// One counter's breaks.
pub type Breaks = List<Break> where it.size <= 8

pub fn Break.is_over(self, time: Duration) -> Bool { @end.time() <= time }

pub fn Break.is_under_way(self, time: Duration) -> Bool { @start.time() <= time < @end.time() }

// Whether it's under way at either time, or at any in between. The two may be in either order.
pub fn Break.falls_between(self, one: Duration, other: Duration) -> Bool {
  @start.time() <= max(one, other) and min(one, other) < @end.time()
}

pub fn not_over(breaks: [Break], time: Duration) -> List<Break> {
  breaks.filter(each => not each.is_over(time))
}

// Whether one of the breaks is under way.
pub spec fn cover(breaks: [Break], time: Duration) -> Bool {
  any each in breaks { 1m * Int(each.start) <= time < 1m * Int(each.end) }
}

// Joins the breaks that overlap or touch, and puts the earliest first.
pub fn joined(breaks: [Break]) -> List<Break> {
  claim every time: Duration { cover(result, time) == cover(breaks, time) }
  claim every i in 1..result.size { result[i - 1].end < result[i].start }

  var apart = List<Break>()
  sorted = breaks.sorted_by(each => each.start)
  for at, next in sorted {
    invariant every time: Duration { cover(apart, time) == cover(sorted[..at], time) }
    invariant every each in apart {
      every i in at..sorted.size { each.start <= sorted[i].start }
    }

    if apart.last() is some(last) and next.start <= last.end {
      apart[apart.size - 1] = Break { start: last.start, end: max(last.end, next.end) }
    } else {
      apart.push(next)
    }
  }

  apart
}
