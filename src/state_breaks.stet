// Planning a counter's breaks.
part of state

pub fn State.plan_break(edit self, counter: Counter, planned: Break, time: Duration) {
  var open = @counters.get(counter) else fail Rejection.counter_closed
  if planned.is_over(time) { fail Rejection.break_over }
  open.breaks = Breaks.of(breaks.joined(breaks.not_over(open.breaks, time) + [planned]))
    else fail Rejection.too_many_breaks
  @counters.put(counter, open)
}

pub fn State.remove_break(edit self, counter: Counter, start: Minute, time: Duration) {
  var open = @counters.get(counter) else fail Rejection.counter_closed
  if not open.breaks.any(each => each.start == start and not each.is_over(time)) {
    fail Rejection.no_such_break
  }

  open.breaks = open.breaks.filter(each => each.start != start)
  @counters.put(counter, open)
}
