// Planning a counter's breaks. `time` is what the office's clock shows `now`, counted from
// midnight.
part of state

fn OpenCounter.is_on_break(self, time: Duration) -> Bool {
  @breaks.any(each => each.is_under_way(time))
}

pub fn State.plan_break(edit self, counter: Counter, planned: Break, now: Moment, time: Duration) {
  // From now on, the counter is on a break when it would have been, and during the new one.
  claim if succeeds {
    every later: Duration {
      if later >= time {
        promises.is_on_break(self, counter, later)
          == (promises.is_on_break(old self, counter, later) or breaks.cover([planned], later))
      }
    }
  }

  open = @counters.get(counter) else fail Rejection.counter_closed
  if planned.is_over(time) { fail Rejection.break_over }
  joined = breaks.joined(breaks.not_over(open.breaks, time) + [planned])
  @set_breaks(counter, Breaks.of(joined) else fail Rejection.too_many_breaks, now, time)
}

pub fn State.remove_break(edit self, counter: Counter, start: Minute, now: Moment, time: Duration) {
  claim if succeeds {
    every each: Break {
      promises.breaks_of(self, counter).has(each)
        == (promises.breaks_of(old self, counter).has(each) and each.start != start)
    }
  }

  open = @counters.get(counter) else fail Rejection.counter_closed
  if not open.breaks.any(each => each.start == start and not each.is_over(time)) {
    fail Rejection.no_such_break
  }

  @set_breaks(counter, open.breaks.filter(each => each.start != start), now, time)
}

fn State.set_breaks(edit self, counter: Counter, planned: Breaks, now: Moment, time: Duration) {
  claim promises.leaves_out_idle_time(old self, self)

  @drop_gap_if_rested(counter, now, time)
  @counters.put(counter, OpenCounter { ..@known_counter(counter), breaks: planned })
}
