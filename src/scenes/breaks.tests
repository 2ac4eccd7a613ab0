// Counters' breaks, whether a clerk plans them or the office file does.
import tasks
import server/scenarios { checkpoint, move_clock, send_sigterm, start_command, wait, write_file }
import ./helpers {
  first_three_done, forecast_at, letters_file, move_days, pushed, restart, run_at, send, send_at,
  shown_at, sign_in, status, three_calls, with_morning, with_server,
}

with scenarios

// ## Planning and taking a break

test "a break is refused for the first reason that fits, and a counter has at most eight" {
  with_morning(counters: 0, numbers: 0, () => {
    for request in ["BREAK 1 11:00-12:00", "BREAK 1 09:00-10:00", "UNBREAK 1 11:00"] {
      expect send("phone", request) == "ERR staff_only"
      expect send_at(10h, request) == "ERR counter_closed"
    }

    run_at(10h, ["OPEN 1 verify"])
    for times in ["9:00-11:00", "12:00-12:00", "23:00-24:01"] {
      expect send("phone", "BREAK 1 {times}") == "ERR bad_arguments"
      expect send_at(10h, "BREAK 1 {times}") == "ERR bad_arguments"
    }

    expect send_at(10h, "BREAK 1 09:00-10:00") == "ERR break_over"
    for hour in 11..=18 { expect send_at(10h, "BREAK 1 {hour}:00-{hour}:10") == "OK" }
    expect send_at(10h, "BREAK 1 09:00-10:00") == "ERR break_over"
    expect send_at(10h, "BREAK 1 19:00-19:10") == "ERR too_many_breaks"
    run_at(10h, ["BREAK 1 11:00-11:10", "BREAK 1 09:00-12:00"])
    afternoon = "13:00-13:10,14:00-14:10,15:00-15:10,16:00-16:10,17:00-17:10,18:00-18:10"
    expect shown_at(10h, "COUNTER 1") == "desk=verify breaks=09:00-12:10,{afternoon}"
    expect send_at(10h, "CALL 1") == "ERR on_break"
  })
}

test "a break that's over isn't shown, removed, joined or counted" {
  with_morning(counters: 1, numbers: 0, () => {
    for hour in 11..=18 { run_at(10h, ["BREAK 1 {hour}:00-{hour}:10"]) }
    move_clock(70m)
    wait(5s)  // With no command, the board takes this long to be refreshed.
    expect shown_at(11h + 10m, "COUNTER 1").starts_with("desk=verify breaks=12:00-12:10,")
    expect send_at(11h + 10m, "UNBREAK 1 11:00") == "ERR no_such_break"
    run_at(11h + 10m, ["BREAK 1 11:05-11:20"])
    expect shown_at(11h + 10m, "COUNTER 1").starts_with("desk=verify breaks=11:05-11:20,12:00-")
  })
}

test "breaks that three clerks plan at once are all kept" {
  with_morning(counters: 1, numbers: 0, () => {
    for i in 0..3 { sign_in("clerk-{i}") }
    times = ["11:00-12:00", "13:00-14:00", "12:00-13:00"]
    replies =
      simulate(only: [], () => tasks.map_index(3, i => send("clerk-{i}", "BREAK 1 {times[i]}")))
    expect replies == ["OK", "OK", "OK"]
    expect shown_at(10h, "COUNTER 1") == "desk=verify breaks=11:00-14:00"
  })
}

test "a counter finishes with its visitor during a break, and calls nobody else until it ends" {
  is_restarted = each(false, true)
  with_morning(counters: 1, numbers: 2, () => {
    run_at(10h, ["CALL 1", "BREAK 1 10:02-10:30"])
    expect send_at(10h + 3m, "CALL 1") == "OK 1"
    expect shown_at(10h + 3m, "COUNTER 1") == "desk=verify serving=1 breaks=10:02-10:30"
    expect send_at(10h + 4m, "DONE 1 1") == "OK finished"
    expect send_at(10h + 4m, "CALL 1") == "ERR on_break"
    expect shown_at(10h + 4m, "DESK verify") == "counters=1 waiting=1 pace=4"
    expect status(2).ends_with(" call_in=26 done_in=30 outlook=ok")
    if is_restarted {
      move_clock(6m)
      restart()
    }

    expect send_at(10h + 29m + 59s, "CALL 1") == "ERR on_break"
    expect send_at(10h + 30m, "CALL 1") == "OK 2"
    expect shown_at(10h + 30m, "COUNTER 1") == "desk=verify serving=2"
  })
}

test "breaks follow a clock that's set back, whatever its date" {
  with_morning(counters: 1, numbers: 1, () => {
    run_at(10h, ["BREAK 1 10:10-10:20"])
    run_at(10h + 25m, ["TICKET id"])
    expect shown_at(10h + 25m, "COUNTER 1") == "desk=verify"
    move_days(each(0, -400))
    expect send_at(10h + 15m, "CALL 1") == "ERR on_break"
    expect send_at(10h + 9m, "CALL 1") == "OK 1"
  })
}

// ## Breaks and the pace

// Three counters call at 10:00, finish at 10:04, call at 10:20 and finish at 10:24. Each is also
// sent these requests, with its number for the #, at so many minutes past ten. They come after a
// DONE in the same minute, and before a CALL. Returns the pace and the last forecast.
fn forecast_after(requests: [(Int, Str)]) -> Text {
  var shown = ""
  with_morning(counters: 3, numbers: 60, () => {
    for minute in 0..24 {
      time = 10h + 1m * minute
      if minute == 4 { run_at(time, first_three_done) }
      for (at, request) in requests {
        if at != minute { continue }
        for counter in 1..=3 {
          expect send_at(time, request.replace("#", "{counter}")).starts_with("OK")
        }
      }

      if minute is 0 | 20 { run_at(time, three_calls) }
    }

    run_at(10h + 24m, ["DONE 1 4", "DONE 2 5", "DONE 3 6"])
    shown = forecast_at(10h + 24m)
  })

  shown
}

test "a step begins at its CALL if there was a break in the gap before it" {
  requests: List<(Int, Str)> = each(
    [(4, "BREAK # 10:05-10:19")],
    [(4, "BREAK # 10:05-11:00"), (20, "UNBREAK # 10:05")],
    [(4, "BREAK # 10:05-10:10"), (12, "BREAK # 13:00-13:30")],
    [(1, "BREAK # 10:02-10:30"), (4, "UNBREAK # 10:02")],
    [(18, "BREAK # 09:00-10:20")],
  )
  expect forecast_after(requests) == "pace=4 VISITOR 60 call_in=68 done_in=72 outlook=ok"
}

test "a gap still counts if no break was under way in it" {
  requests: List<(Int, Str)> = each(
    [],
    [(4, "BREAK # 10:05-11:00"), (4, "UNBREAK # 10:05")],
    [(1, "BREAK # 10:02-10:04")],
    [(21, "BREAK # 10:05-11:00"), (22, "UNBREAK # 10:05")],
  )
  expect forecast_after(requests) == "pace=8 VISITOR 60 call_in=136 done_in=144 outlook=ok"
}

test "a step that runs into a break is timed as usual, and doesn't move the break" {
  expect forecast_after([(4, "BREAK # 10:21-11:00"), (22, "CALL #")])
    == "pace=8 VISITOR 60 call_in=172 done_in=180 outlook=ok"
}

// ## Daily breaks

fn file_with_break(times: Str) -> Text {
  letters_file.replace(`"closing"`, `"breaks": ["TIMES"], "closing"`).replace("TIMES", times)
}

test "a counter that opens gets the daily breaks that aren't over, as its own" {
  with_morning(counters: 0, numbers: 0, office: file_with_break("13:00-13:30"), () => {
    run_at(12h + 58m, ["OPEN 1 verify", "TICKET letter"])
    expect shown_at(12h + 58m, "COUNTER 1") == "desk=verify breaks=13:00-13:30"
    expect status(1).ends_with(" call_in=0 done_in=42 outlook=stalled unstaffed=officer")

    run_at(12h + 58m, ["OPEN 2 verify", "UNBREAK 1 13:00", "OPEN 1 verify"])
    restart()
    expect shown_at(12h + 58m, "COUNTER 1") == "desk=verify"
    expect shown_at(12h + 58m, "COUNTER 2") == "desk=verify breaks=13:00-13:30"

    run_at(13h + 10m, ["BREAK 1 15:00-16:00", "CLOSE 1", "OPEN 1 verify"])
    expect send_at(13h + 10m, "CALL 1") == "ERR on_break"
    expect shown_at(13h + 10m, "COUNTER 1") == "desk=verify breaks=13:00-13:30"
    run_at(13h + 30m, ["OPEN 3 verify", "BREAK 1 15:00-24:00"])
    expect shown_at(13h + 30m, "COUNTER 3") == "desk=verify"

    move_days(1)
    run_at(10h, ["OPEN 1 verify"])
    expect shown_at(10h, "COUNTER") == "1 desk=verify breaks=13:00-13:30"
  })
}

test "the server won't start with a bad daily break" {
  with_server(() => {
    send_sigterm()
    write_file("bad.json", file_with_break("13:30-13:00"))

    since = checkpoint()
    server = start_command("--listen 127.0.0.1:8090 --office bad.json")
    expect server.wait_for_exit(10s) == 2
    expect since.was_logged("with the earlier time first")
  })
}

// ## Breaks in the forecast

test "waits are revised as breaks are planned and removed" {
  with_morning(counters: 1, numbers: 5, () => {
    expect send("mine", "WATCH 4").ends_with(" call_in=12 done_in=16 outlook=ok\nOK")
    run_at(10h, ["BREAK 1 10:10-10:40"])
    expect shown_at(10h, "COUNTER 1") == "desk=verify breaks=10:10-10:40"
    expect status(3).contains(" call_in=8 done_in=12 ")
    expect pushed("mine").ends_with(" call_in=40 done_in=44 outlook=ok")

    run_at(10h, ["BREAK 1 10:08-10:10"])
    expect shown_at(10h, "COUNTER 1") == "desk=verify breaks=10:08-10:40"
    expect status(3).contains(" call_in=40 done_in=44 ")

    expect send_at(10h, "UNBREAK 1 10:10") == "ERR no_such_break"
    expect send_at(10h, "UNBREAK 1 10:08") == "OK"
    expect shown_at(10h, "COUNTER 1") == "desk=verify"
    expect status(4).contains(" call_in=12 done_in=16 ")
  })
}

test "of two counters that are free, the forecast has the lowest-numbered call first" {
  (resting, done_in) = each((3, 24), (2, 18))
  (first, second) = each((2, 3), (3, 2))
  with_morning(counters: 1, numbers: 0, office: letters_file, () => {
    run_at(10h, ["OPEN {first} officer", "OPEN {second} officer"])
    run_at(10h, ["TICKET letter", "TICKET letter", "BREAK {resting} 10:06-11:00"])
    expect status(2).contains(" done_in={done_in} ")
  })
}

test "someone who would miss the officer on a slower day is warned" {
  with_morning(counters: 1, numbers: 0, office: letters_file, () => {
    run_at(10h, ["OPEN 2 officer"])
    run_at(10h, List.filled(7, "TICKET letter"))
    run_at(10h, ["BREAK 2 11:00-24:00"])
    expect status(5).ends_with(" call_in=16 done_in=54 outlook=ok")
    expect status(6).ends_with(" call_in=20 done_in=64 outlook=tight")
    expect status(7).ends_with(" call_in=24 done_in=850 outlook=late")

    run_at(10h, ["OPEN 3 officer"])
    expect status(6).ends_with(" done_in=38 outlook=ok")
    expect status(7).ends_with(" done_in=44 outlook=ok")
  })
}
