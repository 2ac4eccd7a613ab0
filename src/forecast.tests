import random
import ./office { in_utc }
import ./state { State }
import ./terms { Route }

const noon = Moment.epoch() + 12h

fn ordinary(route: Route) -> Visitor { Visitor("any", route, false) }

fn priority(route: Route) -> Visitor { Visitor("any", route, true) }

// Numbers the visitors from 1, and returns the minutes until each is called and is done. Desk "a"
// takes 10 minutes, and desk "b" takes 4.
fn minutes(visitors: [Visitor], at_a: Size = 1, at_b: Size = 1) -> List<(Int, Int)> {
  estimates(visitors, at_a, at_b).map(e => (e.call_in.seconds() / 60, e.done_in.seconds() / 60))
}

fn counters(count: Size, first: Int = 1) -> Map<Counter, Breaks> {
  var open = Map<Counter, Breaks>()
  for i in 0..count { open[Counter(first + i)] = [] }
  open
}

fn estimates(visitors: [Visitor], at_a: Size, at_b: Size) -> List<Estimate> {
  var hall = Map<Number, Visitor>(), staffing = Map<Name, Staffing>()
  for i, visitor in visitors { hall[i + 1] = visitor }
  staffing["a"] = Staffing { counters: counters(at_a), pace: 10m }
  staffing["b"] = Staffing { counters: counters(at_b), pace: 4m }
  project(hall, staffing, [], in_utc(noon)).values()
}

test "a second counter shortens the wait" {
  three = List.filled(3, ordinary(["a"]))
  expect minutes([]) == []
  expect minutes(three) == [(0, 10), (10, 20), (20, 30)]
  expect minutes(three, at_a: 2) == [(0, 10), (0, 10), (10, 20)]
}

test "a wait includes those who will come from another desk with an earlier number" {
  visitors = [ordinary(["b", "a"]), ordinary(["a"]), ordinary(["a"])]
  expect minutes(visitors) == [(0, 20), (0, 10), (20, 30)]
}

test "a wait includes just three priority visitors" {
  visitors = [ordinary(["b"])] + List.filled(4, priority(["b"]))
  expect minutes(visitors) == [(12, 16), (0, 4), (4, 8), (8, 12), (16, 20)]
}

test "a step that's under way has part of its time left, even if it overruns or the clock went back" {
  (elapsed, left) = each((0m, 4), (1m, 3), (3h, 1), (-5h, 4))
  var first = ordinary(["b"])
  first.call_to(Counter(1), noon - elapsed)
  expect minutes([first, ordinary(["b"])]) == [(0, left), (left, left + 4)]
}

test "a desk with no counter is named, and the times are as if one opened now" {
  visitors = [ordinary(["a", "b"]), ordinary(["a"])]
  expect minutes(visitors, at_b: 0) == [(0, 14), (10, 20)]
  expect estimates(visitors, 1, 0).map(e => e.unstaffed_desk else "none") == ["b", "none"]
}

test "on a slow day, the time left at a counter is a quarter longer, and a break doesn't move" {
  (elapsed, done_in, slow_done_in) =
    each((2m, 18m, 72m + 30s), (2m + 4s, 17m + 56s, 22m + 25s), (1h, 12m + 30s, 937_500ms))
  var first = ordinary(["a"]), staff = Staffing { counters: Map(), pace: 10m }
  first.call_to(Counter(1), noon - elapsed)
  staff.counters[Counter(1)] = [breaks.Break.read("12:10-13:00") else panic("not a break")]

  hall: Map<Number, Visitor> = Map.of_pairs([(1, first), (2, ordinary(["a"]))])
  estimates = project(hall, Map.of_pairs([("a", staff)]), [], in_utc(noon))
  expect (estimates[2].done_in, estimates[2].slow_done_in) == (done_in, slow_done_in)
}

// This runs the real queue a minute at a time, with clerks who keep exactly to their pace.
test "the forecast comes true if nothing unforeseen happens" (seed: u32) {
  var rng = random.new(seed), state = State.new(), staffing = Map<Name, Staffing>()
  desks: List<Name> = ["a", "b", "c"]
  for i, desk in desks {
    open = counters(1 + rng.below(3), first: 10 * i + 1)
    staffing[desk] = Staffing { counters: open, pace: 1m * (1 + rng.below(4)) }
    for counter in open.keys() { state.open_counter(counter, desk) }
  }

  for _ in 0..25 {
    route = List.filled_by(1 + rng.below(4), _ => desks[rng.below(3)])
    _ = state.admit(Visitor("any", route, rng.below(3) == 0))
  }

  usual = Map.of(desks, desk => (desk, office.Desk { minutes: staffing[desk].pace.seconds() / 60 }))
  expected = project(state.hall(), staffing, [], in_utc(noon))
  var since_noon = 0m, seen = Set<Number>()
  while state.visitors.size() > 0 {
    for number, visitor in state.hall() {
      :called(counter, since) = visitor.place else continue
      if noon + since_noon - since < staffing[visitor.desk()].pace { continue }
      if state.finish_step(counter, number, usual, in_utc(noon + since_noon)) is none {
        expect expected[number].done_in == since_noon
      }
    }

    for counter in state.counters.all().keys() {
      number = state.call(counter, in_utc(noon + since_noon)) catch :nobody_waiting { continue }
      if seen.add(number) { expect expected[number].call_in == since_noon }
    }

    since_noon += 1m
  }
}
