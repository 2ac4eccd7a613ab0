// Timing the steps that make a desk's pace. A step includes the gap before its CALL, if someone was
// waiting for all of that.
part of state

fn State.has_line(self, desk: Name) -> Bool { @visitors.count_by(it => it.line, desk) > 0 }

// Changes a counter that is known to be open.
fn State.edit_counter(edit self, counter: Counter, change: fn(edit OpenCounter)) {
  if not @counters.update(counter, open => change(edit open)) { panic("the counter is open") }
}

// Call this after the counter's visitor has moved on, since they may have rejoined the same line.
fn State.begin_gap(edit self, counter: Counter, desk: Name, now: Moment) {
  gap_began = if @has_line(desk) { some(now) } else { none }
  @edit_counter(counter, open => { open.gap_began = gap_began })
}

// Call this whenever someone leaves a line. If they were the last, its free counters are now idle.
fn State.drop_gaps_if_idle(edit self, desk: Name) {
  if @has_line(desk) { return }
  for (counter, open) in @counters.all().to_list() {
    if open.desk == desk and open.gap_began is not none and @number_at(counter) is none {
      @drop_gap(counter)
    }
  }
}

fn State.drop_gap(edit self, counter: Counter) {
  @edit_counter(counter, open => { open.gap_began = none })
}

// A long step is taken for an interruption, and left out, unless its counter's last was long too.
fn State.time_step(
  edit self,
  counter: Counter,
  desk: Name,
  usual: Duration,
  called: Moment,
  now: Moment,
) {
  open = @counters.get(counter) else panic("a counter that has a visitor is open")
  took = now - (open.gap_began else called)
  if open.was_last_step_long or not is_long(took, usual) {
    var pace = @paces.get(desk) else Pace.new()
    pace.record(took)
    @paces.put(desk, pace)
  }

  @counters.put(counter, OpenCounter { ..open, was_last_step_long: is_long(took, usual) })
}
