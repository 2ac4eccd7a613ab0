// Projects everyone's wait, by playing out the rest of the day with the rule that real calls use.
// It assumes that nobody else arrives or leaves, and that the open counters stay open.
import ./breaks { Breaks }
import ./line { Waiter }
import ./office { Instant }
import ./terms { Counter, Name, Number }
import ./visitor { Visitor }

// The counters that serve a desk, with their breaks, and how long one takes over a visitor.
pub data Staffing { counters: Map<Counter, Breaks>, pace: Duration }

pub data Estimate {
  call_in: Duration,  // Until the next call. It's 0 for someone who is at a counter.
  done_in: Duration,  // Until the last desk has finished with them.

  // The same, on a day when the work takes a quarter longer and the breaks are where they are.
  slow_done_in: Duration,

  // The first desk on their way that no counter serves. The times assume that one opens now.
  unstaffed_desk: Name?,
}

// An unstaffed desk is played out with this counter. Another desk may have one of the same number.
const assumed_counter = Counter(1)

data Desk {
  pace: Duration,
  counters: Map<Counter, Breaks>,
  idle_counters: Heap<Counter> = Heap(),  // A break isn't noticed until it's the counter's turn.
  waiters: List<Waiter> = [],
}

// The end of a step, or of a break if there's no number. `at` is counted from the start of the
// forecast.
data Ending { at: Duration, desk: Name, counter: Counter, number: Number? }

data Day {
  start: Duration,  // This is counted from midnight, as breaks are.
  desks: Map<Name, Desk> = Map(),
  visitors: Map<Number, Visitor>,
  endings: Heap<Ending> = Heap(),
  first_calls: Map<Number, Duration> = Map(),
  finishes: Map<Number, Duration> = Map(),
}

// `hall` has everyone who is waiting or at a counter, and `staffing` has every desk that they need.
pub fn project(
  hall: Map<Number, Visitor>,
  staffing: Map<Name, Staffing>,
  daily_breaks: Breaks,
  now: Instant,
) -> Map<Number, Estimate> {
  var day = Day.new(hall, staffing, daily_breaks, now)

  // With no breaks, a slow day has the same calls in the same order, so it needn't be played.
  var slow_day = if day.has_breaks() { some(day.slowed()) } else { none }
  if edit slow_day is some(slow) { slow.play_out() }
  day.play_out()

  var estimates = Map<Number, Estimate>()
  for number, visitor in hall {
    done_in = day.finishes[number]
    estimates[number] = Estimate {
      call_in: day.first_calls[number],
      done_in,
      slow_done_in: if slow_day is some(slow) { slow.finishes[number] } else { slower(done_in) },
      unstaffed_desk: visitor.route.first_where(desk => staffing[desk].counters.is_empty()),
    }
  }

  estimates
}

// A step that overruns is never taken to be over, so a quarter of the usual time is always left.
// `elapsed` is negative if the clock was set back.
fn time_left(pace: Duration, elapsed: Duration) -> Duration {
  max(pace - max(elapsed, 0s), pace / 4)
}

fn Day.new(
  hall: Map<Number, Visitor>,
  staffing: Map<Name, Staffing>,
  daily_breaks: Breaks,
  now: Instant,
) -> Day {
  var day = Day { start: now.since_midnight, visitors: hall }, busy = Set<(Name, Counter)>()
  for name, staff in staffing {
    var desk = Desk { pace: staff.pace, counters: staff.counters }
    if desk.counters.is_empty() { desk.counters[assumed_counter] = daily_breaks }
    day.desks[name] = desk
  }

  for number, visitor in hall {
    edit desk = day.desks[visitor.desk()]
    match visitor.place {
      :waiting => desk.waiters.push(visitor.as_waiter(number))
      :called(counter, since) => {
        busy.add((visitor.desk(), counter))
        day.first_calls[number] = 0s
        at = time_left(desk.pace, now.moment - since)
        day.endings.push(Ending { at, desk: visitor.desk(), counter, number }, ends_sooner)
      }
      :away(_, _) => panic("someone who is away isn't in the hall")
    }
  }

  for name, edit desk in day.desks {
    idle = desk.counters.keys().filter(counter => not busy.has((name, counter)))
    desk.idle_counters = Heap.of(idle, calls_first)
  }

  day
}

fn Day.has_breaks(self) -> Bool {
  @desks.any((_, desk) => desk.counters.any((_, own) => own.any(each => not each.is_over(@start))))
}

fn slower(work: Duration) -> Duration { work + work / 4 }

// Call this before the day is played out, when only steps are under way.
fn Day.slowed(self) -> Day {
  var day = copy self
  for _, edit desk in day.desks { desk.pace = slower(desk.pace) }
  endings = @endings.unordered().map(ending => Ending { ..ending, at: slower(ending.at) })
  day.endings = Heap.of(endings, ends_sooner)
  day
}

fn ends_sooner(a: Ending, b: Ending) -> Bool { a.at < b.at }

fn calls_first(a: Counter, b: Counter) -> Bool { a < b }

fn Day.play_out(edit self) {
  var since_start = 0s
  loop {
    @call_visitors(since_start)
    since_start = @endings.peek()?.at else return

    // Everyone who moves on at this instant joins their next line before any counter picks.
    while @endings.peek()?.at == since_start and @endings.pop(ends_sooner) is some(ending) {
      @desks[ending.desk].idle_counters.push(ending.counter, calls_first)
      if ending.number is some(number) { @finish_step(number, since_start) }
    }
  }
}

fn Day.call_visitors(edit self, since_start: Duration) {
  for name, edit desk in @desks {
    while not desk.waiters.is_empty() and desk.idle_counters.pop(calls_first) is some(counter) {
      if desk.counters[counter].first_where(each => each.is_under_way(@start + since_start))
          is some(rest) {
        at = rest.end.since_midnight() - @start
        @endings.push(Ending { at, desk: name, counter, number: none }, ends_sooner)
        continue
      }

      next = line.next_in(desk.waiters) else panic("someone is waiting")
      desk.waiters.retain(waiter => waiter.number != next.number)
      for edit waiter in desk.waiters {
        if waiter.number < next.number {
          edit passed = @visitors[waiter.number]
          passed.count_overtake()
          waiter = passed.as_waiter(waiter.number)
        }
      }

      if not @first_calls.has(next.number) { @first_calls[next.number] = since_start }
      at = since_start + desk.pace
      @endings.push(Ending { at, desk: name, counter, number: next.number }, ends_sooner)
    }
  }
}

fn Day.finish_step(edit self, number: Number, since_start: Duration) {
  edit visitor = @visitors[number]
  if visitor.route.size == 1 {
    @finishes[number] = since_start
  } else {
    visitor.move_to_next_desk()
    @desks[visitor.desk()].waiters.push(visitor.as_waiter(number))
  }
}
