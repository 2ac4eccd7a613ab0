fn ordinary(number: Number, overtakes: Overtakes = 0) -> Waiter {
  Waiter { number, is_priority: false, overtakes }
}

fn priority(number: Number) -> Waiter { Waiter { number, is_priority: true, overtakes: 0 } }

fn next_number(line: [Waiter]) -> Number? { next_in(line)?.number }

test "the most senior goes first, wherever they stand" {
  expect next_number([]) is none
  expect next_number([ordinary(7), ordinary(2), ordinary(9)]) == 2
  expect next_number([priority(7), ordinary(1), priority(4)]) == 4
}

test "a priority visitor overtakes someone three times, and no more" {
  expect next_number([ordinary(1, overtakes: 2), priority(5)]) == 5
  expect next_number([ordinary(1, overtakes: 3), priority(5)]) == 1
}

test "someone at the limit holds priority visitors back, even from the middle of the line" {
  expect next_number([ordinary(1), ordinary(2, overtakes: 3), priority(5)]) == 1
}

test "someone at the limit doesn't hold back a priority visitor who arrived before them" {
  expect next_number([ordinary(1), priority(2), ordinary(3, overtakes: 3)]) == 2
}
