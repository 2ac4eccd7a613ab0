// The times when a counter calls nobody. They go by the office's clock.

// A time that's written HH:MM, in minutes after midnight. The last is 24:00.
pub type Minute = distinct Int where 0 <= it <= 24 * 60

pub Minute is Shown {
  fn text(self) -> Text {
    "{(Int(self) / 60).zero_pad(2)}:{(Int(self) % 60).zero_pad(2)}"
  }
}

pub fn Minute.read(text: Str) -> Minute? {
  (hours, rest) = text.cut(':')
  minutes = try rest
  if hours.size != 2 or minutes.size != 2 { return none }
  (hour, minute) = (try hours.parse_digits(10), try minutes.parse_digits(10))
  if minute < 60 { Minute.of(60 * hour + minute) } else { none }
}

pub fn Minute.since_midnight(self) -> Duration { 1m * Int(self) }

pub data Break { start: Minute, end: Minute } where start < end

pub Break is Shown {
  fn text(self) -> Text { "{@start}-{@end}" }
}

pub Break is FromText {
  misfit = "must be like 13:00-13:30, from 00:00 to 24:00, with the earlier time first"

  fn read(text: Str) -> Break? {
    (first, second) = text.cut('-')
    (start, end) = (try Minute.read(first), try Minute.read(try second))
    if start < end { Break { start, end } } else { none }
  }
}

// One counter's breaks.
pub type Breaks = List<Break> where it.size <= 8

pub fn Break.is_over(self, since_midnight: Duration) -> Bool {
  @end.since_midnight() <= since_midnight
}

pub fn Break.is_under_way(self, since_midnight: Duration) -> Bool {
  @start.since_midnight() <= since_midnight < @end.since_midnight()
}

// Whether it's under way at either time, or at any in between. The two may be in either order.
pub fn Break.falls_between(self, one: Duration, other: Duration) -> Bool {
  @start.since_midnight() <= max(one, other) and min(one, other) < @end.since_midnight()
}

pub fn not_over(breaks: [Break], since_midnight: Duration) -> List<Break> {
  breaks.filter(each => not each.is_over(since_midnight))
}

// Whether one of the breaks is under way.
pub spec fn cover(breaks: [Break], since_midnight: Duration) -> Bool {
  any each in breaks { 1m * Int(each.start) <= since_midnight < 1m * Int(each.end) }
}

// Joins the breaks that overlap or touch, and puts the earliest first.
pub fn joined(breaks: [Break]) -> List<Break> {
  claim every since_midnight: Duration {
    cover(result, since_midnight) == cover(breaks, since_midnight)
  }

  claim every i in 1..result.size { result[i - 1].end < result[i].start }

  var apart = List<Break>()
  sorted = breaks.sorted_by(each => each.start)
  for at, next in sorted {
    invariant every since_midnight: Duration {
      cover(apart, since_midnight) == cover(sorted[..at], since_midnight)
    }

    invariant every each in apart {
      every i in at..sorted.size { each.start <= sorted[i].start }
    }

    if apart.last() is some(last) and next.start <= last.end {
      apart[apart.size - 1] = Break { start: last.start, end: max(last.end, next.end) }
    } else {
      apart.push(next)
    }
  }

  apart
}
