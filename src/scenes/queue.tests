// Giving and calling numbers, with several clerks at once. commands.tests has the order of calls.
import tasks
import server/scenarios
import ./helpers { run_all, send, sign_in, with_server }

with scenarios

test "people who arrive at once each get a different number" {
  with_server(() => {
    for i in 0..3 { sign_in("door-{i}") }
    replies = simulate(only: [], () => tasks.map_index(3, i => send("door-{i}", "TICKET fee")))
    expect replies.sorted() == ["OK 1", "OK 2", "OK 3"]
  })
}

test "when three counters call at once, two visitors are each called to just one" {
  with_server(() => {
    run_all("door", ["TICKET fee", "TICKET fee"])
    for i in 1..=3 { run_all("clerk-{i}", ["OPEN {i} pay"]) }
    replies = simulate(only: [], () => tasks.map([1, 2, 3], i => send("clerk-{i}", "CALL {i}")))
    expect replies.sorted() == ["ERR nobody_waiting", "OK 1", "OK 2"]
  })
}
