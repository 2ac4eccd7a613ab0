// What a command may do to the queue, in a visitor's terms. `commands.run` is proved to keep each
// of these whenever it succeeds. They're written from NOTES.md, and call none of the commands'
// code.
import ./protocol { Command }
import ./state { State }
import ./terms { Counter, Number }
import ./visitor { Visitor }

spec fn is_at(visitor: Visitor, counter: Counter) -> Bool {
  visitor.place is :called(at, _) and at == counter
}

// My number leaves the queue exactly when it's canceled, or my last desk has finished with me.
pub spec fn ends_only_when_over(before: State, command: Command, after: State) -> Bool {
  every me: Number {
    if before.visitors.row(me) is some(was) {
      is_finished = command is :done(counter, number)
        and number == me
        and is_at(was, counter)
        and was.route.size == 1
      (after.visitors.row(me) is none) == (is_finished or command == :cancel(me))
    }
  }
}
