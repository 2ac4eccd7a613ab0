// The office file, which describes the desks, the services and the hours.
import json { Json }
import time
import ./breaks { Break, Breaks, joined, not_over }
import ./rejection { Rejection }
import ./terms { Name, Route }

pub type Minutes = Int where 1 <= it <= 240

// `minutes` is how long a counter usually takes over one visitor.
pub data Desk { minutes: Minutes }

const weekdays = ["monday", "tuesday", "wednesday", "thursday", "friday", "saturday", "sunday"]

pub type Weekday = Text where weekdays.has(it), "must be a day of the week, in lower case"

pub data Office {
  desks: Map<Name, Desk>,
  services: Map<Name, Route>,
  closing: time.TimeOfDay,
  closing_on: Map<Weekday, time.TimeOfDay> = Map(),  // For days with other hours.
  utc_offset_minutes: time.Offset = 345,             // Nepal's is 5:45, all year.
  breaks: List<Break> = [],                          // Each counter gets these when it opens.
}
  where services.all((_, route) => route.all(desk => desks.has(desk))),
    "a service goes to a desk that isn't among the desks",
    Breaks.of(joined(breaks)) is not none, "there are more than eight breaks"

pub Office is Json

pub fn Office.route(self, service: Name) -> Route {
  @services.get(service) else fail Rejection.no_such_service
}

// Returns the moment whose date and time in UTC are what the office's clock shows.
fn Office.wall_clock(self, now: Moment) -> Moment { now + 1m * @utc_offset_minutes }

pub fn Office.date_at(self, now: Moment) -> time.Date { time.date(@wall_clock(now)) }

pub fn Office.time_at(self, now: Moment) -> time.TimeOfDay { time.time_of_day(@wall_clock(now)) }

// A moment, and what the office's clock shows then. Only `Office.instant` makes one, so the two
// agree.
pub type Instant { pub readonly moment: Moment, pub readonly since_midnight: Duration }

pub fn Office.instant(self, moment: Moment) -> Instant {
  Instant { moment, since_midnight: 1us * @wall_clock(moment).micros().floor_mod(24h.micros()) }
}

// Returns the daily breaks that aren't over.
pub fn Office.breaks_left(self, now: Instant) -> Breaks {
  not_over(joined(@breaks), now.since_midnight)
}

pub fn Office.closing_time(self, date: time.Date) -> time.TimeOfDay {
  @closing_on.get(weekdays[date.weekday() - 1]) else @closing
}

// This is negative from closing time until midnight.
pub fn Office.until_closing(self, now: Moment) -> Duration {
  today = @date_at(now)
  today.at(@closing_time(today)) - @wall_clock(now)
}
