// Who is in the queue: giving numbers, returning, canceling and changing lane.
part of state

// Returns everyone who is waiting or at a counter, by number.
pub fn State.hall(self) -> Map<Number, Visitor> {
  Map.of_pairs(@hall_numbers().map(number => {
    (number, @visitors.get(number) else panic("an index has only numbers that are in the table"))
  }))
}

pub fn State.hall_numbers(self) -> List<Number> {
  claim result.strictly_sorted((a, b) => a < b)
  claim every number: Number { result.has(number) == @is_in_hall(number) }

  var numbers = @visitors.all_by(it => it.line).keys() + @visitors.all_by(it => it.counter).keys()
  numbers.sort()
  numbers.dedup()  // Nobody is listed twice, but a proof doesn't know that of an index.
  numbers
}

spec fn State.is_in_hall(self, number: Number) -> Bool {
  @visitors.row(number)?.place is some(:waiting | :called(_, _))
}

fn State.check_room_in_hall(self) {
  present = @visitors.all_by(it => it.line).count() + @visitors.all_by(it => it.counter).count()
  if present >= max_in_hall { fail Rejection.full }
}

pub fn State.admit(edit self, visitor: Visitor) -> Number {
  claim if succeeds { promises.leaves_out_idle_time(old self, self) }

  @check_room_in_hall()
  if @visitors.size() >= max_visitors { fail Rejection.full }
  number = @next_number
  @visitors.insert(number, visitor)
  @next_number += 1
  number
}

pub fn State.visitor(self, number: Number) -> Visitor {
  @visitors.get(number) else fail Rejection.no_such_number
}

// Puts someone who was away back in line, and returns their desk.
pub fn State.welcome_back(edit self, number: Number) -> Name {
  claim if succeeds { promises.leaves_out_idle_time(old self, self) }

  // They wait under the same number, at the same desk, and nobody else is affected.
  claim if succeeds {
    (old @visitors).row(number) is some(was)
      and @visitors.row(number) is some(now)
      and now.place is :waiting
      and now.has_standing_of(was)
      and @visitors.differs_only_at(old @visitors, number)
  }

  // However long they were away, only a full hall can make them wait to get back in.
  claim if (old @visitors).row(number)?.place is some(:away(_, _)) { succeeds or fails :full }

  var visitor = @visitor(number)
  if visitor.place is not :away(_, _) { fail Rejection.not_away }
  @check_room_in_hall()
  visitor.rejoin_line()
  @visitors.put(number, visitor)
  visitor.desk()
}

pub fn State.cancel(edit self, number: Number) {
  claim if succeeds { promises.leaves_out_idle_time(old self, self) }

  visitor = @visitor(number)
  @visitors.remove(number)
  match visitor.place {
    :waiting => @drop_gaps_if_idle(visitor.desk())
    :called(counter, _) => @drop_gap(counter)
    :away(_, _) => {}
  }
}

// This gives no place in the line by itself. The next CALL goes by the lane, and so keeps the limit
// on overtaking.
pub fn State.set_lane(edit self, number: Number, is_priority: Bool) {
  var visitor = @visitor(number)
  visitor.set_lane(is_priority)
  @visitors.put(number, visitor)
}

// Changes a visitor who is known to exist.
fn State.edit_visitor(edit self, number: Number, change: fn(edit Visitor)) {
  if not @visitors.update(number, visitor => change(edit visitor)) {
    panic("the visitor was found earlier in this change")
  }
}
