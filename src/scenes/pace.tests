// How a desk's pace is learned. With 4 `minutes`, a step is long beyond 23 minutes.
import server/scenarios { move_clock }
import ./helpers {
  first_three_done, forecast_at, restart, run_all, run_at, send, send_at, serve_steps, status,
  three_calls, with_morning, with_server,
}

with scenarios

test "waits follow the pace that a desk really keeps" {
  with_server(() => {
    run_all("clerk", ["OPEN 1 pay", "TICKET fee", "TICKET fee", "TICKET fee", "TICKET fee"])
    for number in 1..=3 {
      expect send("clerk", "CALL 1") == "OK {number}"
      move_clock(12m)
      expect send("clerk", "DONE 1 {number}") == "OK finished"
    }

    expect status(4).contains("call_in=0 done_in=6 ")
  })
}

// ## Gaps between visitors

test "the time between visitors counts, so someone who can't finish today is warned" {
  in_each_gap = each("nothing", "restart", "OPEN", "refusals")
  with_morning(counters: 1, numbers: 80, () => {
    for number in 1..=10 {
      called = 10h + 6m * (number - 1)
      run_at(called, ["CALL 1"])
      run_at(called + 4m, ["DONE 1 {number}"])
      match in_each_gap {
        "restart" => restart()
        "OPEN" => run_at(called + 4m, ["OPEN 1 verify"])
        "refusals" => for verb in ["DONE", "SKIP"] {
          expect send_at(called + 5m, "{verb} 1 {number}") == "ERR not_at_counter"
        }
        else => {}
      }
    }

    expect forecast_at(10h + 58m) == "pace=6 VISITOR 80 call_in=414 done_in=420 outlook=late"
  })
}

test "a gap doesn't count if the counter was closed in it" {
  with_morning(counters: 1, numbers: 80, () => {
    for number in 1..=10 {
      called = 10h + 6m * (number - 1)
      run_at(called, ["CALL 1"])
      run_at(called + 4m, ["DONE 1 {number}", "CLOSE 1", "OPEN 1 verify"])
    }

    expect forecast_at(10h + 58m) == "pace=4 VISITOR 80 call_in=276 done_in=280 outlook=ok"
  })
}

test "a gap doesn't count if the line was empty for a moment of it" {
  with_morning(counters: 1, numbers: 2, () => {
    for i in 0..10 {
      called = 10h + 6m * i
      if i > 0 {
        run_at(called - 1m, ["CANCEL {2 * i}", "TICKET id", "TICKET id"])
      }

      run_at(called, ["CALL 1"])
      run_at(called + 4m, ["DONE 1 {2 * i + 1}"])
    }

    expect forecast_at(10h + 58m) == "pace=4 VISITOR 20 call_in=0 done_in=4 outlook=ok"
  })
}

test "after someone is sent away, the next step is timed from then" {
  (verb, paper) = each(("SKIP", ""), ("SENDBACK", "photo"))
  with_morning(counters: 1, numbers: 80, () => {
    for i in 0..10 {
      called = 10h + 8m * i
      if i > 0 {
        run_at(called - 4m, ["CALL 1"])
        run_at(called - 1m, ["{verb} 1 {2 * i} {paper}"])
      }

      run_at(called, ["CALL 1"])
      run_at(called + 4m, ["DONE 1 {2 * i + 1}"])
    }

    expect forecast_at(11h + 16m) == "pace=5 VISITOR 80 call_in=300 done_in=305 outlook=tight"
  })
}

test "the time left at a counter goes by the CALL, and not by the gap before it" {
  with_morning(counters: 1, numbers: 3, () => {
    run_at(10h, ["CALL 1"])
    run_at(10h + 4m, ["DONE 1 1"])
    run_at(10h + 6m, ["CALL 1"])
    run_at(10h + 7m, ["TICKET id"])
    expect forecast_at(10h + 7m) == "pace=4 VISITOR 4 call_in=7 done_in=11 outlook=ok"
  })
}

// ## Long steps

test "a power cut that stops three counters sends nobody home" {
  is_switched_off = each(false, true)
  with_morning(counters: 3, numbers: 60, () => {
    run_at(10h, three_calls)
    if is_switched_off { restart() }
    run_at(12h, first_three_done)
    expect forecast_at(12h) == "pace=4 VISITOR 60 call_in=72 done_in=76 outlook=ok"
  })
}

test "a step counts up to twice the desk's minutes plus 15, and not a second beyond" {
  (took, pace) = each((23m, 9), (23m + 1s, 4))
  with_morning(counters: 3, numbers: 60, () => {
    run_at(10h, three_calls)
    run_at(10h + took, first_three_done)
    expect forecast_at(10h + took).starts_with("pace={pace} ")
  })
}

test "a lunch between visitors is left out" {
  with_morning(counters: 3, numbers: 60, () => {
    run_at(10h, three_calls)
    run_at(10h + 4m, first_three_done)
    run_at(10h + 34m, three_calls)
    run_at(10h + 38m, ["DONE 1 4", "DONE 2 5", "DONE 3 6"])
    expect forecast_at(10h + 38m) == "pace=4 VISITOR 60 call_in=68 done_in=72 outlook=ok"
  })
}

test "a desk that stays slow shows it" {
  is_restarted = each(false, true)
  with_morning(counters: 1, numbers: 30, () => {
    for i, pace in [4, 4, 9, 14] {
      called = 10h + 44m * i
      run_at(called, ["CALL 1"])
      if is_restarted { restart() }
      run_at(called + 44m, ["DONE 1 {i + 1}"])
      expect forecast_at(called + 44m).starts_with("pace={pace} ")
    }

    expect forecast_at(12h + 56m) == "pace=14 VISITOR 30 call_in=350 done_in=364 outlook=late"
  })
}

// ## Short steps

test "catching up on entries takes no warning away" {
  with_morning(counters: 1, numbers: 150, () => {
    serve_steps(1, 9, 5s)
    expect forecast_at(10h + 45s) == "pace=4 VISITOR 150 call_in=560 done_in=564 outlook=late"
  })
}

test "a step counts from 30 seconds, and not a second sooner" {
  (took, expected) = each(
    (29s, "pace=4 VISITOR 150 call_in=556 done_in=560 outlook=late"),
    (30s, "pace=1 VISITOR 150 call_in=70 done_in=70 outlook=ok"),
  )
  with_morning(counters: 1, numbers: 150, () => {
    serve_steps(1, 10, took)
    expect forecast_at(10h + took * 10) == expected
  })
}

test "long steps that never come two in a row aren't learned, even if those between are short" {
  with_morning(counters: 1, numbers: 30, () => {
    var time = 10h
    for i, took in [44m, 5s, 44m, 5s, 44m, 5s] {
      run_at(time, ["CALL 1"])
      time += took
      run_at(time, ["DONE 1 {i + 1}"])
    }

    expect forecast_at(12h + 12m + 15s) == "pace=4 VISITOR 30 call_in=92 done_in=96 outlook=ok"
  })
}
