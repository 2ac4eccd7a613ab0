// Giving and calling numbers. The order of calls is tested in commands.tests.
import tasks
import server/scenarios
import ./helpers { run_all, send, send_at, sign_in, status, with_morning, with_server }

with scenarios

test "people who arrive at once each get a different number" {
  with_server(() => {
    for i in 0..3 { sign_in("door-{i}") }
    replies = simulate(only: [], () => tasks.map_index(3, i => send("door-{i}", "TICKET fee")))
    expect replies.sorted() == ["OK 1", "OK 2", "OK 3"]
  })
}

test "when three counters call at once, two visitors are each called to just one" {
  with_server(() => {
    run_all("door", ["TICKET fee", "TICKET fee"])
    for i in 1..=3 { run_all("clerk-{i}", ["OPEN {i} pay"]) }
    replies = simulate(only: [], () => tasks.map([1, 2, 3], i => send("clerk-{i}", "CALL {i}")))
    expect replies.sorted() == ["ERR nobody_waiting", "OK 1", "OK 2"]
  })
}

test "closing time stops nothing" {
  with_morning(counters: 0, numbers: 0, () => {
    evening = 17h + 30m
    expect send_at(evening, "OPEN 1 verify") == "OK"
    expect send_at(evening, "TICKET id") == "OK 1"
    expect status(1).ends_with(" call_in=0 done_in=4 outlook=late")
    expect send_at(evening, "CALL 1") == "OK 1"
    expect send_at(evening, "DONE 1 1") == "OK finished"
  })
}
