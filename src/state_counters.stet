// Opening and closing a counter, and freeing it of its visitor.
part of state

fn State.number_at(self, counter: Counter) -> Number? {
  (number, _) = try @visitors.find(it => it.counter, counter)
  number
}

// A clerk names the number as well as the counter, so that a command that's sent twice can't act on
// the next visitor.
fn State.visitor_at(self, counter: Counter, number: Number) -> Visitor {
  visitor = @visitors.get(number) else fail Rejection.not_at_counter
  if visitor.place is :called(at, _) and at == counter { return visitor }
  fail Rejection.not_at_counter
}

pub fn State.open_counter(edit self, counter: Counter, desk: Name, daily: Breaks = []) {
  match @counters.get(counter) {
    some(open) => if open.desk != desk { fail Rejection.counter_in_use }
    none => @counters.put(counter, OpenCounter { desk, breaks: daily })
  }
}

// Someone who was at the counter goes back to their place in the line.
pub fn State.close_counter(edit self, counter: Counter) {
  if @number_at(counter) is some(number) { @edit_visitor(number, visitor => visitor.rejoin_line()) }
  @counters.remove(counter)
}

// Returns the visitor's next desk, or none if that was their last.
pub fn State.finish_step(
  edit self,
  counter: Counter,
  number: Number,
  desks: Map<Name, Desk>,
  now: Instant,
) -> Name? {
  claim if succeeds { promises.leaves_out_idle_time(old self, self) }
  claim if succeeds {
    promises.counts_steps_sat_out(old self, desks, :done(counter, number), now, self)
  }

  visitor = @visitor_at(counter, number)
  @learn_from_step(visitor, desks, now)
  next_desk = @move_on(number, visitor)
  @begin_gap(counter, now)
  next_desk
}

// Puts the visitor in the line of their next desk, and returns it. After their last, they leave.
fn State.move_on(edit self, number: Number, take visitor: Visitor) -> Name? {
  if visitor.route.size == 1 {
    @visitors.remove(number)
    return none
  }

  visitor.move_to_next_desk()
  next_desk = visitor.desk()
  @visitors.put(number, visitor)
  next_desk
}

// Frees the counter. The visitor is in no line until they come back.
pub fn State.send_away(
  edit self,
  counter: Counter,
  number: Number,
  absence: Absence,
  now: Instant,
) {
  claim if succeeds { promises.leaves_out_idle_time(old self, self) }

  claim if succeeds {
    (old @visitors).row(number) is some(was)
      and @visitors.row(number) is some(sent)
      and sent.place is :away(_, _)
      and sent.has_standing_of(was)
      and @visitors.differs_only_at(old @visitors, number)
  }

  var visitor = @visitor_at(counter, number)
  visitor.step_out(absence, @nights)
  @visitors.put(number, visitor)
  @begin_gap(counter, now)
}
