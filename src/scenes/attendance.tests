// Counters that are left open with no clerk.
import tasks
import server/scenarios { move_clock }
import ./helpers {
  pass_midnights, pushed, restart, run_at, send, send_at, serve_steps, shown_at, sign_in, status,
  with_morning,
}

with scenarios

test "a counter that's left open with no clerk hides the warning for just ten steps" {
  after_each_step = each("nothing", "restart", "OPEN")
  with_morning(counters: 2, numbers: 120, () => {
    for number in 1..=10 {
      if number == 10 {
        expect send("mine", "WATCH 120").ends_with(" call_in=220 done_in=224 outlook=ok\nOK")
      }

      serve_steps(number, number)
      if number == 10 {
        expect pushed("mine").ends_with(" call_in=436 done_in=440 outlook=late")
      }

      match after_each_step {
        "restart" => restart()
        "OPEN" => expect send("clerk", "OPEN 2 verify") == "OK"
        else => {}
      }
    }

    expect status(120).ends_with(" call_in=436 done_in=440 outlook=late")
    expect shown_at(10h + 40m, "DESK verify") == "counters=2 waiting=110 pace=4"
    expect shown_at(10h + 40m, "COUNTER 2") == "desk=verify unattended"

    expect send_at(10h + 40m, "CALL 2") == "OK 11"
    expect shown_at(10h + 40m, "COUNTER 2") == "desk=verify serving=11"
    expect status(120).ends_with(" call_in=216 done_in=220 outlook=ok")
  })
}

test "a desk whose only counter is unattended is stalled, until that's opened afresh" {
  with_morning(counters: 2, numbers: 60, () => {
    serve_steps(1, 10)
    run_at(10h + 40m, ["CLOSE 1"])
    expect status(60).ends_with(" call_in=196 done_in=200 outlook=stalled unstaffed=verify")
    run_at(10h + 40m, ["CLOSE 2", "OPEN 2 verify"])
    expect status(60).ends_with(" call_in=196 done_in=200 outlook=ok")
  })
}

test "the steps that a counter has sat out are forgotten at night" {
  with_morning(counters: 2, numbers: 12, () => {
    serve_steps(1, 9)
    pass_midnights(1)
    run_at(10h, ["OPEN 1 verify", "OPEN 2 verify"])
    run_at(10h, List.filled(12, "TICKET id"))
    for step in 1..=10 {
      run_at(10h + 4m * (step - 1), ["CALL 1"])
      run_at(10h + 4m * step, ["DONE 1 {12 + step}"])
      expect shown_at(10h + 4m * step, "COUNTER 2")
        == if step < 10 { "desk=verify" } else { "desk=verify unattended" }
    }
  })
}

test "a counter sits out no step during its break, and a break doesn't make it attended" {
  with_morning(counters: 2, numbers: 120, () => {
    run_at(10h, ["BREAK 2 10:00-10:58"])
    serve_steps(1, 23)
    expect status(120).ends_with(" call_in=192 done_in=196 outlook=ok")
    serve_steps(24, 24)
    expect status(120).ends_with(" call_in=380 done_in=384 outlook=late")

    run_at(11h + 36m, ["BREAK 2 13:00-13:30"])
    expect status(120).ends_with(" call_in=380 done_in=384 outlook=late")
    expect shown_at(11h + 36m, "COUNTER 2") == "desk=verify breaks=13:00-13:30 unattended"
    expect send_at(13h, "CALL 2") == "ERR on_break"
    expect shown_at(13h, "COUNTER 2") == "desk=verify breaks=13:00-13:30 unattended"
  })
}

test "a counter sits out no step while nobody waits for it" {
  with_morning(counters: 2, numbers: 0, () => {
    for number in 1..=12 {
      run_at(10h + 4m * (number - 1), ["TICKET id"])
      serve_steps(number, number)
    }

    expect shown_at(10h + 48m, "COUNTER 2") == "desk=verify"
  })
}

test "a counter sits out no step that's too short to count" {
  with_morning(counters: 2, numbers: 150, () => {
    serve_steps(1, 10, 29s)
    expect shown_at(10h + 290s, "COUNTER 2") == "desk=verify"
    expect status(150).ends_with(" call_in=276 done_in=280 outlook=ok")
  })
}

test "a counter that calls just as another finishes its tenth step isn't unattended" {
  with_morning(counters: 2, numbers: 12, () => {
    serve_steps(1, 9)
    run_at(10h + 36m, ["CALL 1"])
    move_clock(4m)
    for i in 0..2 { sign_in("clerk-{i}") }
    requests = ["DONE 1 10", "CALL 2"]
    replies = simulate(only: [], () => tasks.map_index(2, i => send("clerk-{i}", requests[i])))
    expect replies == ["OK finished", "OK 11"]
    expect shown_at(10h + 40m, "COUNTER 2") == "desk=verify serving=11"
  })
}
