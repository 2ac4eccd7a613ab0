// Correcting a visitor's lane.
import tasks
import server/scenarios { checkpoint, move_clock, power_loss, start }
import ./helpers {
  letters_file, pushed, run_all, run_at, send, serve_in_order, sign_in, status, with_morning,
  with_server,
}

with scenarios

test "someone who gets priority is called next, their phone is told, and the log says who did it" {
  with_morning(counters: 1, numbers: 5, () => {
    expect send("mine", "WATCH 4").contains(" call_in=12 done_in=16 ")
    since = checkpoint()
    expect send("clerk", "LANE 4 priority") == "OK"
    expect since.was_logged("sita") and since.was_logged("set_lane(4, true)")
    expect pushed("mine")
      == "VISITOR 4 waiting desk=verify lane=priority call_in=0 done_in=4 outlook=ok"
    expect status(1).contains(" call_in=4 done_in=8 ")
    expect status(5).contains(" call_in=16 done_in=20 ")
    serve_in_order("clerk", [4, 1, 2, 3, 5])
  })
}

test "someone who gets priority goes by their number among priority visitors" {
  with_morning(counters: 1, numbers: 0, () => {
    run_at(10h, ["TICKET id priority", "TICKET id", "TICKET id", "TICKET id", "TICKET id priority"])
    expect send("clerk", "LANE 4 priority") == "OK"
    expect status(4).contains(" call_in=4 done_in=8 ")
    serve_in_order("clerk", [1, 4, 5, 2, 3])
  })
}

test "someone who gets priority doesn't overtake anyone a fourth time" {
  with_morning(counters: 1, numbers: 1, () => {
    run_at(10h, List.filled(3, "TICKET id priority"))
    run_at(10h, ["TICKET id", "TICKET id"])
    serve_in_order("clerk", [2, 3, 4])
    expect send("clerk", "LANE 6 priority") == "OK"
    expect status(1).contains(" lane=ordinary call_in=0 ")
    expect status(6).contains(" lane=priority call_in=4 ")
    serve_in_order("clerk", [1, 6, 5])
  })
}

test "someone who's made ordinary waits by their number, and resending is safe" {
  with_morning(counters: 1, numbers: 2, () => {
    run_at(10h, ["TICKET id priority", "TICKET id"])
    for _ in 0..2 { expect send("clerk", "LANE 3 ordinary") == "OK" }
    expect status(3).contains(" lane=ordinary call_in=8 done_in=12 ")
    serve_in_order("clerk", [1, 2, 3, 4])
  })
}

test "someone whose lane changes at a counter stays there, and takes it to the next desk" {
  with_morning(counters: 1, numbers: 0, office: letters_file, () => {
    run_at(10h, List.filled(2, "TICKET letter"))
    run_at(10h, ["OPEN 2 officer", "CALL 1", "DONE 1 1", "CALL 1", "LANE 2 priority"])
    expect status(2)
      == "VISITOR 2 called counter=1 desk=verify lane=priority call_in=0 done_in=20 outlook=ok"
    expect send("clerk", "CALL 1") == "OK 2"
    expect send("clerk", "DONE 1 2") == "OK next=officer"
    expect send("clerk", "CALL 2") == "OK 2"
  })
}

test "someone whose lane changes keeps the desks that they've finished" {
  with_morning(counters: 1, numbers: 0, office: letters_file, () => {
    run_at(10h, List.filled(3, "TICKET letter"))
    run_at(10h, ["OPEN 2 officer"])
    for number in 1..=3 { run_at(10h, ["CALL 1", "DONE 1 {number}"]) }
    expect send("clerk", "LANE 3 priority") == "OK"
    expect send("clerk", "SHOW 3") == "OK service=letter route=officer"
    expect send("clerk", "CALL 2") == "OK 3"
  })
}

test "someone who's away stays away, and comes back in the new lane after a power cut" {
  with_morning(counters: 1, numbers: 2, () => {
    run_at(10h, ["CALL 1", "SKIP 1 1", "CALL 1", "SENDBACK 1 2 photo", "LANE 2 priority"])
    expect status(2) == "VISITOR 2 away reason=missing_paper desk=verify lane=priority"
    expect send("clerk", "SHOW 2") == "OK service=id route=verify paper=photo"

    power_loss()
    move_clock(24h)
    start([])
    run_all("morning", ["OPEN 1 verify", "RETURN 1", "RETURN 2"])
    expect send("morning", "CALL 1") == "OK 2"
  })
}

test "a change of lane is refused for the first reason that fits" {
  with_morning(counters: 1, numbers: 1, () => {
    for client in ["phone", "clerk"] {
      for request in ["LANE 1", "LANE 1 urgent"] {
        expect send(client, request) == "ERR bad_arguments"
      }
    }

    for number in 1..=2 {
      expect send("phone", "LANE {number} priority") == "ERR staff_only"
    }

    expect status(1).contains(" lane=ordinary ")

    expect send("clerk", "LANE 2 priority") == "ERR no_such_number"
    expect send("clerk", "CANCEL 1") == "OK"
    expect send("clerk", "LANE 1 priority") == "ERR no_such_number"
  })
}

test "whatever fails, a lane that was confirmed is kept, and one that wasn't can be sent again" {
  (was, lane) = each(("ordinary", "priority"), ("priority", "ordinary"))
  with_server(() => {
    run_all("clerk", ["OPEN 1 pay", "TICKET fee {was.trim_prefix("ordinary")}", "CALL 1"])
    reply = simulate(() => send("clerk", "LANE 1 {lane}"))
    if reply != "OK" {
      expect reply is "" | "ERR not_saved" | "ERR maybe_saved"
      if reply == "ERR not_saved" { expect send("later", "STATUS 1").contains(" lane={was} ") }
      run_all("later", ["LANE 1 {lane}"])
    }

    power_loss()
    start([])
    expect status(1).starts_with("VISITOR 1 called counter=1 desk=pay lane={lane} ")
  })
}

test "when lanes change as a counter calls, every change is kept and one visitor is called" {
  with_morning(counters: 1, numbers: 3, () => {
    for i in 0..3 { sign_in("clerk-{i}") }
    requests = ["CALL 1", "LANE 2 priority", "LANE 3 priority"]
    replies = simulate(only: [], () => tasks.map_index(3, i => send("clerk-{i}", requests[i])))
    expect replies[1..] == ["OK", "OK"]
    serve_in_order("clerk", match replies[0] {
      "OK 1" => [1, 2, 3]
      "OK 2" => [2, 3, 1]
      "OK 3" => [3, 2, 1]
      else => panic("nobody was called")
    })
  })
}
