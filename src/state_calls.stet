// Calling the next number to a counter.
part of state

// Returns the number that the counter is to serve. If it has one already, that's called again.
pub fn State.call(edit self, counter: Counter, now: Instant) -> Number {
  // `commands.run` claims these too, but they're far quicker to prove here.
  claim if succeeds { @follows(old self) }
  claim if succeeds { promises.about_calls(old self, :call(counter), self) }
  claim if succeeds { promises.about_breaks(old self, :call(counter), now, self) }
  claim if succeeds { promises.counts_gaps(old self, :call(counter), now, self) }

  claim if succeeds {
    promises.learns_only_from_steps(old self, :call(counter), self)
  }

  claim if succeeds { promises.leaves_out_idle_time(old self, self) }

  // The number that's announced is at this counter, and at no other.
  claim if succeeds {
    @visitors.row(result)?.place is some(:called(at, _)) and at == counter
  }

  open = @counters.get(counter) else fail Rejection.counter_closed
  if @number_at(counter) is some(number) { return number }
  if open.is_on_break(now) { fail Rejection.on_break }
  @drop_gap_if_rested(counter, now)
  called = @call_next(counter, open.desk, now)
  @mark_attended(counter)
  called
}

spec fn State.waits_at(self, number: Number, desk: Name) -> Bool {
  @visitors.row(number) is some(visitor) and visitor.place is :waiting and visitor.desk() == desk
}

fn State.call_next(edit self, counter: Counter, desk: Name, now: Instant) -> Number {
  // Whoever is called was waiting at this desk, and so wasn't at any counter.
  claim if succeeds { (old self).waits_at(result, desk) }
  claim if succeeds {
    @visitors.row(result)?.place == some(:called(counter, now.moment))
  }

  // Anyone who is passed is an ordinary visitor, passed by a priority one. Their count goes up, and
  // its type stops at three.
  claim if succeeds {
    every number: Number {
      if number < result and (old self).waits_at(number, desk) {
        (old @visitors).row(result)?.is_priority == true
          and (old @visitors).row(number) is some(was)
          and @visitors.row(number) is some(passed)
          and not was.is_priority
          and passed.overtakes_at(desk) == was.overtakes_at(desk) + 1
      }
    }
  }

  // The call fails only if the line is empty.
  claim if fails {
    every number: Number { not (old self).waits_at(number, desk) }
  }

  claim if succeeds { promises.leaves_out_idle_time(old self, self) }

  waiters = @line_at(desk)
  next = line.next_in(waiters) else fail Rejection.nobody_waiting
  @count_overtakes(waiters, next.number)
  @edit_visitor(next.number, visitor => visitor.call_to(counter, now.moment))
  @drop_gaps_if_idle(desk)
  next.number
}

fn State.line_at(self, desk: Name) -> List<Waiter> {
  claim every waiter in result {
    @waits_at(waiter.number, desk)
      and @visitors.row(waiter.number) is some(visitor)
      and waiter == visitor.as_waiter(waiter.number)
  }

  claim every number: Number {
    if @waits_at(number, desk) {
      any waiter in result { waiter.number == number }
    }
  }

  claim has_no_repeats(result)

  waiting = @visitors.all_with_key(it => it.line, desk).to_list()
  waiting.map(((number, visitor)) => visitor.as_waiter(number))
}

spec fn has_no_repeats(waiters: [Waiter]) -> Bool {
  every i in 0..waiters.size {
    every j in 0..i { waiters[i].number != waiters[j].number }
  }
}

// Counts one overtaking for each waiter who is senior to the number that's being called.
fn State.count_overtakes(edit self, waiters: [Waiter], called: Number) {
  proved require has_no_repeats(waiters)
  claim every number: Number {
    @counted(old self, number, number < called and waiters.any(waiter => waiter.number == number))
  }

  claim @next_number == old @next_number

  for at, waiter in waiters {
    invariant every number: Number {
      @counted(
        old self,
        number,
        number < called and waiters[..at].any(each => each.number == number),
      )
    }

    if waiter.number < called {
      @edit_visitor(waiter.number, visitor => visitor.count_overtake())
    }
  }
}

// Whether a number's row is as it was `before`, but with one more overtaking if it `was_passed`.
spec fn State.counted(self, before: State, number: Number, was_passed: Bool) -> Bool {
  if not was_passed {
    return identical(@visitors.row(number), before.visitors.row(number))
  }

  before.visitors.row(number) is some(was)
    and @visitors.row(number) is some(now)
    and now.is_overtaken_version_of(was)
}
