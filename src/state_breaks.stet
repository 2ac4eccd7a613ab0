// Planning a counter's breaks.
part of state

fn OpenCounter.is_on_break(self, now: Instant) -> Bool {
  @breaks.any(each => each.is_under_way(now.since_midnight))
}

pub fn State.plan_break(edit self, counter: Counter, planned: Break, now: Instant) {
  // From now on, the counter is on a break when it would have been, and during the new one.
  claim if succeeds {
    every later: Duration {
      if later >= now.since_midnight {
        promises.is_on_break(self, counter, later)
          == (promises.is_on_break(old self, counter, later) or breaks.cover([planned], later))
      }
    }
  }

  open = @counters.get(counter) else fail Rejection.counter_closed
  if planned.is_over(now.since_midnight) { fail Rejection.break_over }
  joined = breaks.joined(breaks.not_over(open.breaks, now.since_midnight) + [planned])
  @set_breaks(counter, Breaks.of(joined) else fail Rejection.too_many_breaks, now)
}

pub fn State.remove_break(edit self, counter: Counter, start: Minute, now: Instant) {
  claim if succeeds {
    every each: Break {
      promises.breaks_of(self, counter).has(each)
        == (promises.breaks_of(old self, counter).has(each) and each.start != start)
    }
  }

  open = @counters.get(counter) else fail Rejection.counter_closed
  if not open.breaks.any(each => each.start == start and not each.is_over(now.since_midnight)) {
    fail Rejection.no_such_break
  }

  @set_breaks(counter, open.breaks.filter(each => each.start != start), now)
}

fn State.set_breaks(edit self, counter: Counter, planned: Breaks, now: Instant) {
  claim promises.leaves_out_idle_time(old self, self)

  @drop_gap_if_rested(counter, now)
  @counters.put(counter, OpenCounter { ..@known_counter(counter), breaks: planned })
}
