// Timing the steps that make a desk's pace. A step includes the gap before its CALL, if someone was
// waiting for all of that, and the counter had no break in it.
part of state

fn State.has_line(self, desk: Name) -> Bool {
  claim result == any number: Number { @waits_at(number, desk) }

  @visitors.count_by(it => it.line, desk) > 0
}

fn State.known_counter(self, counter: Counter) -> OpenCounter {
  @counters.get(counter) else panic("the counter was in use earlier in this change")
}

// Call this after the counter's visitor has moved on, since they may have rejoined the same line.
fn State.begin_gap(edit self, counter: Counter, now: Instant) {
  open = @known_counter(counter)
  gap_began = if @has_line(open.desk) { some(now.moment) } else { none }
  @counters.put(counter, OpenCounter { ..open, gap_began })
}

// Call this whenever someone leaves a line. If they were the last, its free counters are now idle.
fn State.drop_gaps_if_idle(edit self, desk: Name) {
  claim every counter: Counter { @dropped_gap_if_idle(old self, counter, desk) }

  if @has_line(desk) { return }
  counters = @counters.all().keys()
  for at, counter in counters {
    invariant every each: Counter {
      @dropped_gap_if_idle(old self, each, desk)
        or (not counters[..at].has(each) and @counters.row(each) == (old @counters).row(each))
    }

    if @counters.get(counter) is some(open)
        and open.desk == desk
        and open.gap_began is not none
        and @number_at(counter) is none {
      @drop_gap(counter)
    }
  }
}

// Whether a counter is as it was `before`, but with no gap if it's idle at this desk.
spec fn State.dropped_gap_if_idle(self, before: State, counter: Counter, desk: Name) -> Bool {
  was = before.counters.row(counter) else return @counters.row(counter) is none
  is_idle = was.desk == desk and every number: Number {
    not before.waits_at(number, desk)
      and not (before.visitors.row(number)?.place is some(:called(at, _)) and at == counter)
  }

  @counters.row(counter) == some(if is_idle { OpenCounter { ..was, gap_began: none } } else { was })
}

fn State.drop_gap(edit self, counter: Counter) {
  @counters.put(counter, OpenCounter { ..@known_counter(counter), gap_began: none })
}

// Nothing is saved when a break begins, so call this before a new CALL, and before any of the
// counter's breaks is forgotten.
fn State.drop_gap_if_rested(edit self, counter: Counter, now: Instant) {
  claim promises.leaves_out_idle_time(old self, self)
  claim @counters.differs_only_at(old @counters, counter)
  claim (old @counters).row(counter) is some(was)
    and if promises.has_rested(old self, counter, now) {
      @counters.row(counter) == some(OpenCounter { ..was, gap_began: none })
    } else {
      @counters.row(counter) == some(was)
    }

  open = @known_counter(counter)
  began = open.gap_began else return
  freed = now.since_midnight - (now.moment - began)
  has_rested = open.breaks.any(each => each.falls_between(freed, now.since_midnight))
  if has_rested and @number_at(counter) is none { @drop_gap(counter) }
}

// Call this at a DONE, while the visitor is still at the counter.
fn State.learn_from_step(edit self, visitor: Visitor, desks: Map<Name, Desk>, now: Instant) {
  :called(counter, called) = visitor.place else panic("the visitor is at a counter")
  desk = visitor.desk()
  open = @known_counter(counter)
  step = Step {
    took: now.moment - (open.gap_began else called),
    usual: 1m * desks[desk].minutes,
    follows_long_step: open.was_last_step_long,
  }

  if step.counts() {
    @count_sitting_out(desk, now)
    @add_to_pace(desk, step)
  }

  @counters.put(counter, OpenCounter { ..open, was_last_step_long: step.is_long() })
}

fn State.add_to_pace(edit self, desk: Name, step: Step) {
  var pace = @paces.get(desk) else Pace.new()
  pace.record(step)
  @paces.put(desk, pace)
}
