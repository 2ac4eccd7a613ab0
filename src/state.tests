// These tests change a State directly, with no server or store.
import random
import ./office { in_utc }
import ./terms

const noon = in_utc(Moment.epoch() + 12h)

// ## The store's rules
// These tests break each rule in `State.rules` on purpose, which the commands never do.

// Returns whether the rules allow this edit. It starts with number 1 at counter 1, and numbers 2, 3
// and 4 waiting. Number 4 has priority, and number 2 has been overtaken once.
fn is_allowed(make_edit: fn(edit State) fails Rejection) -> Bool {
  var before = State.new()
  for number in 1..=4 {
    _ = before.admit(Visitor("passport", ["verify", "pay", "photo"], number == 4))
  }

  for counter in [Counter(1), Counter(2)] { before.open_counter(counter, "verify") }
  before.edit_visitor(1, visitor => visitor.call_to(Counter(1), noon.moment))
  before.edit_visitor(2, visitor => visitor.count_overtake())

  var after = copy before, tx = saved_state.fake_tx("", Moment.epoch())
  make_edit(edit after)
  saved_state.run_rules(before, after, edit tx)
  tx.broken_rule is none
}

test "a number can't go from one counter straight to another" {
  expect is_allowed(state => state.close_counter(Counter(1)))
  expect not is_allowed(state => state.edit_visitor(1, visitor => {
    visitor.rejoin_line()
    visitor.call_to(Counter(2), noon.moment)
  }))
}

test "a desk can't be skipped" {
  expect is_allowed(state => state.edit_visitor(1, visitor => visitor.move_to_next_desk()))
  expect not is_allowed(state => state.edit_visitor(2, visitor => visitor.move_to_next_desk()))
  expect not is_allowed(state => {
    for _ in 0..2 {
      state.edit_visitor(1, visitor => visitor.move_to_next_desk())
    }
  })
}

test "a visitor can't be given a fresh count, in either lane" {
  route: terms.Route = ["verify", "pay", "photo"]
  is_priority = each(false, true)
  expect not is_allowed(state => state.visitors.put(2, Visitor("passport", route, is_priority)))
}

test "a lane can't change along with the visitor's place, or with anyone else" {
  for number in 1..=4 {
    expect is_allowed(state => state.set_lane(number, number != 4))
  }

  expect not is_allowed(state => {
    state.set_lane(1, true)
    state.close_counter(Counter(1))
  })

  expect not is_allowed(state => {
    state.set_lane(2, true)
    state.set_lane(3, true)
  })
}

test "a number can't be given again" {
  expect not is_allowed(state => { state.next_number = 4 })
  expect not is_allowed(state => state.visitors.put(5, Visitor("fee", ["pay"], false)))
}

test "a number can't be dropped along with a change to someone else, or at night without lapsing" {
  expect is_allowed(state => state.cancel(3))
  expect not is_allowed(state => {
    state.cancel(3)
    state.cancel(4)
  })

  expect not is_allowed(state => {
    desks: Map<Name, Desk> = Map.of_pairs([("verify", Desk { minutes: 4 })])
    _ = state.finish_step(Counter(1), 1, desks, noon)
    state.cancel(3)
  })

  tomorrow = time.Date { year: 1970, month: 1, day: 2 }
  expect is_allowed(state => state.note_date(tomorrow))
  expect not is_allowed(state => {
    state.note_date(tomorrow)
    state.cancel(3)
  })
}

test "a call can't pass anyone unfairly, or without counting it" {
  expect is_allowed(state => { _ = state.call(Counter(2), noon) })
  expect not is_allowed(
    state => state.edit_visitor(4, visitor => visitor.call_to(Counter(2), noon.moment))
  )
  expect not is_allowed(state => {
    state.edit_visitor(2, visitor => visitor.count_overtake())
    state.edit_visitor(3, visitor => visitor.call_to(Counter(2), noon.moment))
  })
}

test "an overtaking can't be counted for someone who wasn't passed" {
  expect not is_allowed(state => state.edit_visitor(3, visitor => visitor.count_overtake()))

  // Number 4 is called past 2 and 3. Number 1 is senior too, but isn't waiting.
  expect not is_allowed(state => {
    _ = state.call(Counter(2), noon)
    state.edit_visitor(1, visitor => visitor.count_overtake())
  })

  expect not is_allowed(state => {
    state.edit_visitor(2, visitor => visitor.call_to(Counter(2), noon.moment))
    state.edit_visitor(3, visitor => visitor.count_overtake())
  })

  expect not is_allowed(state => {
    var newcomer = Visitor("fee", ["pay"], false)
    newcomer.count_overtake()
    _ = state.admit(newcomer)
  })
}

// ## Nights

fn pass_nights(edit state: State, count: Int) {
  for _ in 0..count {
    state.note_date(state.latest_date.plus_days(1) else panic("the calendar ran out"))
  }
}

test "a number lapses at its 31st night away, unless it's waiting for a paper" {
  var state = State.new()
  state.note_date(time.Date { year: 2027, month: 3, day: 1 })
  state.open_counter(Counter(1), "pay")
  for _ in 0..3 { _ = state.admit(Visitor("fee", ["pay"], false)) }
  state.send_away(Counter(1), state.call(Counter(1), noon), :missing_paper("voucher"), noon)
  state.send_away(Counter(1), state.call(Counter(1), noon), :missed_call, noon)

  pass_nights(edit state, 30)
  expect state.visitors.all().keys() == [1, 2, 3]
  state.note_date(time.Date { year: 2027, month: 4, day: 1 })
  expect state.visitors.all().keys() == [1]
  state.note_date(time.Date { year: 9999, month: 12, day: 31 })
  expect state.welcome_back(1) == "pay"
}

// How far the date moves at once. Most are midnights, and the rest are a wrong clock or a spell
// with the server off.
const date_jumps = [1, 1, 1, 1, 1, 1, 0, 2, 14, 15, 31, 60, 400, 20_700, -1, -31, -400, -20_700]

// This tells a night by its closing the counter, and counts each number's nights for itself.
test "whatever dates the clock shows, a number lapses at its 31st night away" (seed: u32) {
  var rng = random.new(seed), state = State.new(), nights_away = Map<Number, Int>()
  var date = time.Date { year: 5_000, month: 1, day: 1 }
  state.note_date(date)
  for _ in 0..120 {
    state.open_counter(Counter(1), "pay")
    nights_away[state.admit(Visitor("fee", ["pay"], false))] = 0
    if rng.choice(nights_away.keys()) is some(number) and nights_away[number] > 0 {
      expect state.welcome_back(number) == "pay"
      nights_away[number] = 0
    }

    if rng.below(2) == 0 {
      state.send_away(Counter(1), state.call(Counter(1), noon), :missed_call, noon)
    }

    date = date.plus_days(date_jumps[rng.below(date_jumps.size)]) else date
    before = copy state
    state.note_date(date)
    if not state.counters.has(Counter(1)) {
      for _, edit nights in nights_away { nights += 1 }
      nights_away.retain((_, nights) => nights < 31)
    }

    expect state.visitors.all().keys() == nights_away.keys()

    var tx = saved_state.fake_tx("", Moment.epoch())
    saved_state.run_rules(before, state, edit tx)
    expect tx.broken_rule is none
  }
}

test "a date that stays the same or goes back isn't a night" {
  var state = State.new()
  state.note_date(time.Date { year: 2027, month: 3, day: 2 })
  state.open_counter(Counter(1), "pay")
  _ = state.admit(Visitor("fee", ["pay"], false))

  state.note_date(time.Date { year: 2027, month: 3, day: each(1, 2) })
  expect state.latest_date.day == 2
  expect state.call(Counter(1), noon) == 1
}

// ## Quotas

test "a full hall takes nobody else until someone leaves, and a returner loses nothing by that" {
  var state = State.new()
  state.open_counter(Counter(1), "pay")
  _ = state.admit(Visitor("fee", ["pay"], false))
  state.send_away(Counter(1), state.call(Counter(1), noon), :missing_paper("voucher"), noon)
  for _ in 0..max_in_hall { _ = state.admit(Visitor("fee", ["pay"], false)) }

  expect state.call(Counter(1), noon) == 2
  expect state.admit(Visitor("fee", ["pay"], false)) fails :full
  expect state.welcome_back(1) fails :full
  state.cancel(2)
  expect state.welcome_back(1) == "pay"
  expect state.call(Counter(1), noon) == 1
}

test "100,000 unfinished applications stop new ones, but not a return, until some lapse" {
  set_time_limit(120s)
  var state = State.new(), absent = Visitor("fee", ["pay"], false)
  absent.step_out(:missed_call, state.nights)
  for number in 1..100_000 { state.visitors.put(number, absent) }
  state.next_number = 100_000

  expect state.admit(Visitor("fee", ["pay"], false)) == 100_000
  expect state.admit(Visitor("fee", ["pay"], false)) fails :full
  expect state.welcome_back(1) == "pay"

  pass_nights(edit state, 30)
  expect state.visitors.size() == 100_000
  pass_nights(edit state, 1)
  expect state.visitors.size() == 90_000
  expect state.admit(Visitor("fee", ["pay"], false)) == 100_001
}
