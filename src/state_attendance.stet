// Finding the counters that were left open with no clerk. The server can't see a clerk, so it goes
// by the steps that a counter sits out while its desk's other counters work.
part of state

const max_steps_sat_out = 10

pub type StepsSatOut = Int where 0 <= it <= max_steps_sat_out

pub fn OpenCounter.is_unattended(self) -> Bool { @steps_sat_out == max_steps_sat_out }

// Call this for a step that counts toward the desk's pace, while its visitor is still at a counter.
fn State.count_sitting_out(edit self, desk: Name, time: Duration) {
  if not @has_line(desk) { return }
  for counter in @counters.all().keys() {
    open = @known_counter(counter)
    if open.desk == desk
        and not open.is_unattended()
        and not open.is_on_break(time)
        and @number_at(counter) is none {
      @counters.put(counter, OpenCounter { ..open, steps_sat_out: open.steps_sat_out + 1 })
    }
  }
}

fn State.mark_attended(edit self, counter: Counter) {
  @counters.put(counter, OpenCounter { ..@known_counter(counter), steps_sat_out: 0 })
}
