// The saved queue, and the changes that can be made to it. A change that fails is discarded whole.
import server/saved_state
import server/store
import ./line
import ./rejection { Rejection }
import ./terms { Counter, Name, Number }
import ./visitor { Absence, Visitor }

const max_visitors = 100_000

pub data OpenCounter { desk: Name }

pub data VisitorIndexes { line: store.Index<Name>, counter: store.Index<Counter> }

pub VisitorIndexes is store.Indexes<Number, Visitor> {
  fn add_keys(edit self, _number: Number, visitor: Visitor) {
    match visitor.place {
      :waiting => @line.add(visitor.desk())
      :called(counter) => @counter.add_unique(counter)
      :away(_) => {}
    }
  }
}

pub type State {
  pub readonly next_number: Number = 1,

  // Everyone whose application is unfinished.
  pub readonly visitors: store.Table<Number, Visitor, store.InMemory, VisitorIndexes> =
    store.Table(max_rows: max_visitors),

  pub readonly counters: store.Table<Counter, OpenCounter> = store.Table(),
}

pub State is store.Tables

pub const database = saved_state.Database<State>.new()

pub fn State.new() -> State { State {} }

pub State is saved_state.Stored {
  fn rules(_before: State, _after: State, edit _tx: saved_state.Tx) {}
}

// ## Visitors

pub fn State.admit(edit self, visitor: Visitor) -> Number {
  if @visitors.size() >= max_visitors { fail Rejection.full }
  number = @next_number
  @visitors.insert(number, visitor)
  @next_number += 1
  number
}

pub fn State.visitor(self, number: Number) -> Visitor {
  @visitors.get(number) else fail Rejection.no_such_number
}

// Puts someone who was away back in line, and returns their desk.
pub fn State.welcome_back(edit self, number: Number) -> Name {
  var visitor = @visitor(number)
  if visitor.place is not :away(_) { fail Rejection.not_away }
  visitor.rejoin_line()
  @visitors.put(number, visitor)
  visitor.desk()
}

pub fn State.cancel(edit self, number: Number) {
  if not @visitors.has(number) { fail Rejection.no_such_number }
  @visitors.remove(number)
}

// Changes a visitor who is known to exist.
fn State.edit_visitor(edit self, number: Number, change: fn(edit Visitor)) {
  if not @visitors.update(number, visitor => change(edit visitor)) {
    panic("the visitor was found earlier in this change")
  }
}

// ## Counters

pub fn State.number_at(self, counter: Counter) -> Number? {
  (number, _) = try @visitors.find(it => it.counter, counter)
  number
}

// A clerk names the number as well as the counter, so that a command that's sent twice can't act on
// the next visitor.
fn State.visitor_at(self, counter: Counter, number: Number) -> Visitor {
  visitor = @visitors.get(number) else fail Rejection.not_at_counter
  if visitor.place is :called(at) and at == counter { return visitor }
  fail Rejection.not_at_counter
}

pub fn State.open_counter(edit self, counter: Counter, desk: Name) {
  if @counters.get(counter) is some(open) and open.desk != desk { fail Rejection.counter_in_use }
  @counters.put(counter, OpenCounter { desk })
}

// Someone who was at the counter goes back to their place in the line.
pub fn State.close_counter(edit self, counter: Counter) {
  if @number_at(counter) is some(number) { @edit_visitor(number, visitor => visitor.rejoin_line()) }
  @counters.remove(counter)
}

// Returns the number that the counter is to serve. If it has one already, that's called again.
pub fn State.call(edit self, counter: Counter) -> Number {
  open = @counters.get(counter) else fail Rejection.counter_closed
  @number_at(counter) else @call_next(counter, open.desk)
}

fn State.call_next(edit self, counter: Counter, desk: Name) -> Number {
  waiting = @visitors.all_with_key(it => it.line, desk).to_list()
  waiters = waiting.map(((number, visitor)) => visitor.as_waiter(number))
  next = line.next_in(waiters) else fail Rejection.nobody_waiting
  for waiter in waiters {
    if waiter.number < next.number {
      @edit_visitor(waiter.number, visitor => visitor.count_overtake())
    }
  }

  @edit_visitor(next.number, visitor => visitor.call_to(counter))
  next.number
}

// Returns the visitor's next desk, or none if that was their last.
pub fn State.finish_step(edit self, counter: Counter, number: Number) -> Name? {
  var visitor = @visitor_at(counter, number)
  if visitor.route.size == 1 {
    @visitors.remove(number)
    return none
  }

  visitor.move_to_next_desk()
  @visitors.put(number, visitor)
  visitor.desk()
}

// Frees the counter. The visitor is in no line until they come back.
pub fn State.send_away(edit self, counter: Counter, number: Number, absence: Absence) {
  var visitor = @visitor_at(counter, number)
  visitor.step_out(absence)
  @visitors.put(number, visitor)
}
