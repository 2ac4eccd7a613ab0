// Opening and closing a counter, and freeing it of its visitor.
part of state

fn State.number_at(self, counter: Counter) -> Number? {
  (number, _) = try @visitors.find(it => it.counter, counter)
  number
}

// A clerk names the number as well as the counter, so that a command that's sent twice can't act on
// the next visitor.
fn State.visitor_at(self, counter: Counter, number: Number) -> Visitor {
  visitor = @visitors.get(number) else fail Rejection.not_at_counter
  if visitor.place is :called(at, _) and at == counter { return visitor }
  fail Rejection.not_at_counter
}

pub fn State.open_counter(edit self, counter: Counter, desk: Name, daily: Breaks = []) {
  match @counters.get(counter) {
    some(open) => if open.desk != desk { fail Rejection.counter_in_use }
    none => @counters.put(counter, OpenCounter { desk, breaks: daily })
  }
}

// Someone who was at the counter goes back to their place in the line.
pub fn State.close_counter(edit self, counter: Counter) {
  if @number_at(counter) is some(number) { @edit_visitor(number, visitor => visitor.rejoin_line()) }
  @counters.remove(counter)
}

// Returns the visitor's next desk, or none if that was their last.
pub fn State.finish_step(
  edit self,
  counter: Counter,
  number: Number,
  desks: Map<Name, Desk>,
  now: Instant,
) -> Name? {
  claim if succeeds { promises.leaves_out_idle_time(old self, self) }
  claim if succeeds {
    promises.counts_steps_sat_out(old self, desks, :done(counter, number), now, self)
  }

  var visitor = @visitor_at(counter, number)
  :called(_, since) = visitor.place else panic("the visitor is at a counter")
  desk = visitor.desk()
  next_desk: Name? = visitor.route.get(1)
  was_counted = @time_step(counter, desk, 1m * desks[desk].minutes, since, now)
  prove every each: Counter {
    promises.could_call(self, each, desk, now) == promises.could_call(old self, each, desk, now)
  }

  if was_counted { @count_sitting_out(desk, now) }

  if next_desk is none {
    @visitors.remove(number)
  } else {
    visitor.move_to_next_desk()
    @visitors.put(number, visitor)
  }

  @begin_gap(counter, now)
  prove @visitors.differs_only_at(old @visitors, number)
  prove every other: Counter {
    if other != counter {
      promises.gap_began(self, other) == promises.gap_began(old self, other)
        and @counters.row(other)?.desk == (old @counters).row(other)?.desk
    }
  }

  next_desk
}

// Frees the counter. The visitor is in no line until they come back.
pub fn State.send_away(
  edit self,
  counter: Counter,
  number: Number,
  absence: Absence,
  now: Instant,
) {
  claim if succeeds { promises.leaves_out_idle_time(old self, self) }

  claim if succeeds {
    (old @visitors).row(number) is some(was)
      and @visitors.row(number) is some(sent)
      and sent.place is :away(_, _)
      and sent.has_standing_of(was)
      and @visitors.differs_only_at(old @visitors, number)
  }

  var visitor = @visitor_at(counter, number)
  visitor.step_out(absence, @nights)
  @visitors.put(number, visitor)
  @begin_gap(counter, now)
}
