// What displays and phones are shown.
import tasks
import server/scenarios { move_clock, set_disk_fault, wait, write_bytes_until }
import ./helpers { pushed, run_all, run_at, send, sign_in, status, with_morning, with_server }

with scenarios

// ## Asking

test "anyone can see the board, and a phone gets its own line of it" {
  with_server(() => {
    run_all("clerk", ["OPEN 1 verify", "OPEN 7 pay", "TICKET passport", "TICKET passport priority"])
    run_all("clerk", ["TICKET fee", "CALL 1"])
    board = send("display", "BOARD")
    expect board == """
      BOARD time=14:45 closing=17:00
      DESK verify counters=1 waiting=1 pace=10
      DESK pay counters=1 waiting=1 pace=4
      COUNTER 1 desk=verify serving=2
      COUNTER 7 desk=pay
      VISITOR 1 waiting desk=verify lane=ordinary call_in=10 done_in=24 outlook=ok
      VISITOR 2 called counter=1 desk=verify lane=priority call_in=0 done_in=14 outlook=ok
      VISITOR 3 waiting desk=pay lane=ordinary call_in=0 done_in=4 outlook=ok
      END
      OK
      """
    for number in 1..=3 { expect board.lines().has(status(number)) }

    run_all("clerk", ["SENDBACK 1 2 birth certificate", "CANCEL 3"])
    expect status(2) == "VISITOR 2 away reason=missing_paper desk=verify lane=priority"
    expect status(3) == "VISITOR 3 gone"
    expect status(4) == "ERR no_such_number"
  })
}

test "waits are revised as counters open and close" {
  with_server(() => {
    run_all("clerk", ["OPEN 1 pay", "TICKET fee", "TICKET fee"])
    expect status(2).contains("call_in=4 done_in=8")
    run_all("clerk", ["OPEN 2 pay"])
    expect status(2).contains("call_in=0 done_in=4")
    run_all("clerk", ["CLOSE 1", "CLOSE 2"])
    expect status(2).contains("call_in=4 done_in=8 outlook=stalled unstaffed=pay")
  })
}

test "those who are unlikely to finish are warned hours before closing, until a counter opens" {
  with_server(() => {
    run_all("clerk", ["OPEN 1 verify", "OPEN 2 pay"])
    for _ in 0..14 { run_all("clerk", ["TICKET passport"]) }

    // There are 135 minutes left.
    expect status(10).ends_with("done_in=104 outlook=ok")
    expect status(11).ends_with("done_in=114 outlook=tight")
    expect status(13).ends_with("done_in=134 outlook=tight")
    expect status(14).ends_with("done_in=144 outlook=late")

    run_all("clerk", ["OPEN 3 verify"])
    expect status(14).ends_with("done_in=78 outlook=ok")
  })
}

// ## Pushes

test "a phone is told of each change to its own line, and of nothing else" {
  with_server(() => {
    run_all("clerk", ["OPEN 1 pay", "TICKET fee"])
    expect send("mine", "WATCH 2") == "ERR no_such_number"
    expect send("mine", "WATCH 1")
      == "VISITOR 1 waiting desk=pay lane=ordinary call_in=0 done_in=4 outlook=ok\nOK"

    run_all("clerk", ["TICKET fee"])
    expect pushed("mine") == ""
    run_all("clerk", ["CALL 1"])
    expect pushed("mine")
      == "VISITOR 1 called counter=1 desk=pay lane=ordinary call_in=0 done_in=4 outlook=ok"
    run_all("clerk", ["DONE 1 1"])
    expect pushed("mine") == "VISITOR 1 gone"
  })
}

test "a second WATCH replaces the first, and a STATUS doesn't" {
  with_morning(counters: 1, numbers: 2, () => {
    expect send("mine", "WATCH").ends_with("END\nOK")
    expect send("mine", "WATCH 2").ends_with(" call_in=4 done_in=8 outlook=ok\nOK")
    run_at(10h, ["TICKET id"])
    expect pushed("mine") == ""

    expect send("mine", "STATUS 1")
      == "VISITOR 1 waiting desk=verify lane=ordinary call_in=0 done_in=4 outlook=ok\nOK"
    run_at(10h, ["CANCEL 1"])
    expect pushed("mine")
      == "VISITOR 2 waiting desk=verify lane=ordinary call_in=0 done_in=4 outlook=ok"
  })
}

test "a phone isn't told of a call that couldn't be saved" {
  with_server(() => {
    run_all("clerk", ["OPEN 1 pay", "OPEN 2 pay", "TICKET fee"])
    expect send("mine", "WATCH 1").ends_with("OK")
    set_disk_fault(:full)
    expect send("clerk", "CALL 1") == "ERR not_saved"
    expect pushed("mine") == ""

    set_disk_fault(:ok)
    expect send("clerk", "CALL 2") == "OK 1"
    expect pushed("mine")
      == "VISITOR 1 called counter=2 desk=pay lane=ordinary call_in=0 done_in=4 outlook=ok"
  })
}

test "a warning is pushed as closing time nears, even though nothing has happened" {
  with_server(() => {
    run_all("clerk", ["OPEN 1 verify", "OPEN 2 pay", "TICKET passport"])
    expect send("mine", "WATCH 1").ends_with("done_in=14 outlook=ok\nOK")
    move_clock(2h)
    wait(2m)
    expect pushed("mine").lines().map(line => line.cut_last(' ').1 else "")
      == ["outlook=tight", "outlook=late"]
  })
}

test "displays and phones end up with the same queue, however the clerks' commands overlap" {
  with_server(() => {
    run_all("clerk-0", ["OPEN 1 verify", "TICKET passport", "TICKET passport", "TICKET fee"])
    for i in 1..3 { sign_in("clerk-{i}") }
    for (client, request) in [("display", "WATCH"), ("mine", "WATCH 2")] {
      expect send(client, request).ends_with("OK")
    }

    requests = ["CALL 1", "OPEN 2 pay", "TICKET passport priority"]
    _ = simulate(only: [], () => tasks.map_index(3, i => send("clerk-{i}", requests[i])))

    mirrored = "BOARD{pushed("display").split_text("BOARD").last() else ""}"
    expect "{mirrored}\nOK" == send("newcomer", "BOARD")
    expect pushed("mine").lines().last() is some(line) and mirrored.lines().has(line)
  })
}

test "a display that stops reading holds up nobody, and catches up later" {
  with_server(() => {
    run_all("clerk", ["OPEN 1 pay"])
    expect send("stuck", "WATCH").ends_with("END\nOK")
    for number in 1..=70 { expect send("clerk", "TICKET fee") == "OK {number}" }

    expect status(70).starts_with("VISITOR 70 waiting")
    mirrored = write_bytes_until("stuck", "", 5s, reply => reply.contains("VISITOR 70 ")).bytes()
    expect mirrored.contains("VISITOR 70 ") and mirrored.ends_with("END\n")
    expect mirrored.utf8_lossy().count("END") < 70
  })
}
