// Finding the counters that were left open with no clerk. The server can't see a clerk, so it goes
// by the steps that a counter sits out while its desk's other counters work.
part of state

const max_steps_sat_out = 10

pub type StepsSatOut = Int where 0 <= it <= max_steps_sat_out

pub fn OpenCounter.is_unattended(self) -> Bool { @steps_sat_out == max_steps_sat_out }

// Call this for a step that counts toward the desk's pace, while its visitor is still at a counter.
fn State.count_sitting_out(edit self, desk: Name, now: Instant) {
  claim every counter: Counter { @counted_sitting_out(old self, counter, desk, now) }

  if not @has_line(desk) { return }
  counters = @counters.all().keys()
  for at, counter in counters {
    invariant every each: Counter {
      if counters[at..].has(each) {
        @counters.row(each) == (old @counters).row(each)
      } else {
        @counted_sitting_out(old self, each, desk, now)
      }
    }

    open = @known_counter(counter)
    if open.desk == desk
        and not open.is_unattended()
        and not open.is_on_break(now)
        and @number_at(counter) is none {
      @counters.put(counter, OpenCounter { ..open, steps_sat_out: open.steps_sat_out + 1 })
    }
  }
}

// Whether a counter is as it was `before`, but has sat out one more step if it could have called.
spec fn State.counted_sitting_out(
  self,
  before: State,
  counter: Counter,
  desk: Name,
  now: Instant,
) -> Bool {
  was = before.counters.row(counter) else return @counters.row(counter) is none
  if was.is_unattended() or not promises.could_call(before, counter, desk, now) {
    return @counters.row(counter) == some(was)
  }

  @counters.row(counter) == some(OpenCounter { ..was, steps_sat_out: was.steps_sat_out + 1 })
}

fn State.mark_attended(edit self, counter: Counter) {
  @counters.put(counter, OpenCounter { ..@known_counter(counter), steps_sat_out: 0 })
}
