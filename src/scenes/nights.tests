// Clearing the hall at night, and lapsing, whether the clock is right or wrong.
import server/scenarios { move_clock, power_loss, set_disk_fault, start, wait }
import ./helpers {
  move_days, pass_midnights, restart, run_all, run_at, send, serve_in_order, sign_in, status,
  with_morning, with_server,
}

with scenarios

// ## Midnight

test "at midnight the hall is cleared, and those who come back go ahead of the new day's numbers" {
  is_switched_off = each(false, true)
  with_server(() => {
    run_all("clerk", ["OPEN 1 pay", "TICKET fee", "TICKET fee", "TICKET fee", "CALL 1"])
    run_all("clerk", ["SENDBACK 1 1 voucher", "CALL 1"])
    move_clock(9h + 13m)
    wait(10s)
    expect status(3).starts_with("VISITOR 3 waiting")

    if is_switched_off { power_loss() }
    move_clock(2m)
    if is_switched_off { start([]) } else { wait(10s) }
    expect send("morning", "STATUS 2")
      == "VISITOR 2 away reason=overnight desk=pay lane=ordinary\nOK"

    sign_in("morning")
    expect send("morning", "CALL 1") == "ERR counter_closed"
    run_all("morning", ["OPEN 1 pay", "TICKET fee", "RETURN 3", "RETURN 1"])
    for number in [1, 3, 4] {
      expect send("morning", "CALL 1") == "OK {number}"
      expect send("morning", "DONE 1 {number}") == "OK finished"
    }
  })
}

test "a midnight that can't be saved is tried again" {
  with_server(() => {
    run_all("clerk", ["OPEN 1 pay", "TICKET fee", "TICKET fee", "CALL 1", "SKIP 1 1"])
    set_disk_fault(:full)
    move_clock(10h)
    wait(10s)
    expect status(2).starts_with("VISITOR 2 waiting")

    set_disk_fault(:ok)
    wait(10s)
    expect status(1) == "VISITOR 1 away reason=missed_call desk=pay lane=ordinary"
    expect status(2) == "VISITOR 2 away reason=overnight desk=pay lane=ordinary"
    expect send("clerk", "SHOW 2") == "OK service=fee route=pay"
  })
}

test "whatever fails at midnight, everyone keeps their number and their paper" {
  with_server(() => {
    run_all("clerk", ["OPEN 1 pay", "TICKET fee", "TICKET fee", "TICKET fee", "CALL 1"])
    run_all("clerk", ["SENDBACK 1 1 voucher", "CALL 1"])
    simulate(() => {
      move_clock(10h)
      wait(6s)
    })

    wait(6s)
    sign_in("morning")
    expect send("morning", "SHOW 1") == "OK service=fee route=pay paper=voucher"
    expect send("morning", "CALL 1") == "ERR counter_closed"
    run_all("morning", ["OPEN 1 pay", "TICKET fee", "RETURN 3", "RETURN 2", "RETURN 1"])
    serve_in_order("morning", [1, 2, 3, 4])
  })
}

// ## Lapsing

test "with a right clock, a number that's left waiting lapses at the 31st midnight" {
  is_restarted = each(false, true)
  with_morning(counters: 1, numbers: 1, () => {
    pass_midnights(30)
    if is_restarted { restart() }
    expect send("clerk", "STATUS 1").starts_with("VISITOR 1 away reason=overnight ")
    pass_midnights(1)
    expect status(1) == "VISITOR 1 gone"
  })
}

test "a LANE doesn't put off the night when a number lapses" {
  with_morning(counters: 1, numbers: 1, () => {
    run_at(10h, ["CALL 1", "SKIP 1 1"])
    pass_midnights(30)
    expect send("clerk", "LANE 1 priority") == "OK"
    expect status(1) == "VISITOR 1 away reason=missed_call desk=verify lane=priority"
    pass_midnights(1)
    expect status(1) == "VISITOR 1 gone"
  })
}

test "60 days with the server off don't end an application" {
  with_morning(counters: 1, numbers: 1, () => {
    power_loss()
    move_clock(24h * 60)
    start([])
    pass_midnights(1)
    sign_in("morning")
    expect send("morning", "RETURN 1") == "OK next=verify"
  })
}

// ## Wrong dates

// Nepal's own calendar is this far ahead, and is the one that a clerk is likeliest to type in.
const days_to_bikram_sambat = 20_700

test "a clock that's set back and then corrected doesn't clear the hall" {
  with_server(() => {
    run_all("clerk", ["OPEN 1 pay", "TICKET fee"])
    for jump in [-24h * 400, 24h * 400] {
      move_clock(jump)
      wait(10s)
      expect status(1).starts_with("VISITOR 1 waiting")
    }
  })
}

test "a clock that's set to the year 2083 for a moment costs nobody their number" {
  with_server(() => {
    run_all("clerk", ["OPEN 1 pay", "TICKET fee", "CALL 1", "SKIP 1 1"])
    move_days(days_to_bikram_sambat)
    move_days(-days_to_bikram_sambat)
    expect send("clerk", "RETURN 1") == "OK next=pay"
  })
}

test "the hall is still cleared at midnight after the clock was set to 2083 and corrected" {
  with_server(() => {
    move_days(days_to_bikram_sambat)
    move_days(-days_to_bikram_sambat)
    run_all("clerk", ["OPEN 1 pay", "TICKET fee"])
    move_days(1)
    expect status(1).starts_with("VISITOR 1 away reason=overnight")
  })
}

test "after a wrong date has cleared the hall, README.md's steps put everyone back in their place" {
  with_server(() => {
    run_all("clerk", ["OPEN 1 pay", "TICKET fee", "TICKET fee", "TICKET fee", "CALL 1"])
    move_days(days_to_bikram_sambat)
    move_days(-days_to_bikram_sambat)
    expect send("clerk", "CALL 1") == "ERR counter_closed"
    run_all("clerk", ["OPEN 1 pay", "RETURN 3", "RETURN 1", "RETURN 2"])
    serve_in_order("clerk", [1, 2, 3])
  })
}

// Puts one new visitor in line, has the date move on, and returns whether that cleared the hall.
fn is_cleared_by(number: Int, move_date: fn()) -> Bool {
  run_all("evening-{number}", ["OPEN 1 pay", "TICKET fee"])
  move_date()
  board = send("morning-{number}", "BOARD")
  expect board.contains("VISITOR {number} ") == board.contains("COUNTER 1 ")
  not board.contains("VISITOR")
}

test "whatever date the clock showed for a while, nobody is lost, and later nights clear the hall" {
  set_time_limit(120s)
  error = each(-days_to_bikram_sambat, -31, -1, 1, 2, 15, 31, days_to_bikram_sambat)
  is_switched_off = each(false, true)
  with_server(() => {
    run_all("clerk", ["OPEN 1 pay", "TICKET fee", "CALL 1", "SKIP 1 1"])
    move_days(error)
    expect not is_cleared_by(2, () => move_days(-error))

    // The office shuts for a night, for a festival, and for a night again.
    var days_passed = 0
    for i, days in [1, 14, 1] {
      is_cleared = is_cleared_by(3 + i, () => {
        if not is_switched_off { return move_days(days) }
        power_loss()
        move_clock(24h * days)
        start([])
      })

      // The date that the clock showed too early has had its night already.
      days_passed += days
      expect is_cleared == (days_passed != error)
    }

    run_all("last", ["RETURN 1", "RETURN 2"])
  })
}

test "a date of 2083 that's left over a midnight uses up just two of a number's 31 nights" {
  with_morning(counters: 1, numbers: 2, () => {
    run_at(10h, ["CALL 1", "SKIP 1 1"])
    move_days(days_to_bikram_sambat)
    pass_midnights(1)
    move_days(-days_to_bikram_sambat)
    for midnights in [0, 28] {
      pass_midnights(midnights)
      expect send("clerk", "STATUS 1").starts_with("VISITOR 1 away reason=missed_call ")
      expect send("clerk", "STATUS 2").starts_with("VISITOR 2 away reason=overnight ")
    }

    pass_midnights(1)
    for number in 1..=2 { expect status(number) == "VISITOR {number} gone" }
  })
}

test "correcting a clock that was behind for a month doesn't end a new application" {
  with_morning(counters: 1, numbers: 0, () => {
    move_days(-400)
    pass_midnights(31)
    expect send("clerk", "TICKET id") == "OK 1"
    move_days(400)
    pass_midnights(1)
    expect send("clerk", "RETURN 1") == "OK next=verify"
  })
}
