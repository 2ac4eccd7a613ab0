// These tests break each rule in `State.rules` on purpose, which the commands never do.

import ./terms

// Returns whether the rules allow this edit. It starts with number 1 at counter 1, and numbers 2, 3
// and 4 waiting. Number 4 has priority, and number 2 has been overtaken once.
fn is_allowed(make_edit: fn(edit State) fails Rejection) -> Bool {
  var before = State.new()
  for number in 1..=4 {
    _ = before.admit(Visitor("passport", ["verify", "pay", "photo"], number == 4))
  }

  for counter in [Counter(1), Counter(2)] { before.open_counter(counter, "verify") }
  before.edit_visitor(1, visitor => visitor.call_to(Counter(1)))
  before.edit_visitor(2, visitor => visitor.count_overtake())

  var after = copy before, tx = saved_state.fake_tx("", Moment.epoch())
  make_edit(edit after)
  saved_state.run_rules(before, after, edit tx)
  tx.broken_rule is none
}

test "a number can't go from one counter straight to another" {
  expect is_allowed(state => state.close_counter(Counter(1)))
  expect not is_allowed(state => state.edit_visitor(1, visitor => {
    visitor.rejoin_line()
    visitor.call_to(Counter(2))
  }))
}

test "a desk can't be skipped" {
  expect is_allowed(state => state.edit_visitor(1, visitor => visitor.move_to_next_desk()))
  expect not is_allowed(state => state.edit_visitor(2, visitor => visitor.move_to_next_desk()))
  expect not is_allowed(state => {
    for _ in 0..2 {
      state.edit_visitor(1, visitor => visitor.move_to_next_desk())
    }
  })
}

test "a visitor can't be given priority later, or a fresh count" {
  route: terms.Route = ["verify", "pay", "photo"]
  expect not is_allowed(state => state.visitors.put(3, Visitor("passport", route, true)))
  expect not is_allowed(state => state.visitors.put(2, Visitor("passport", route, false)))
}

test "a number can't be given again" {
  expect not is_allowed(state => { state.next_number = 4 })
  expect not is_allowed(state => state.visitors.put(5, Visitor("fee", ["pay"], false)))
}

test "a call can't pass anyone unfairly, or without counting it" {
  expect is_allowed(state => { _ = state.call(Counter(2)) })
  expect not is_allowed(state => state.edit_visitor(4, visitor => visitor.call_to(Counter(2))))
  expect not is_allowed(state => {
    state.edit_visitor(2, visitor => visitor.count_overtake())
    state.edit_visitor(3, visitor => visitor.call_to(Counter(2)))
  })
}
