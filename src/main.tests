// These tests run the real main on a simulated network, disk and clock.
import fake_net
import io
import json
import net
import tasks
import server/scenarios {
  checkpoint, close, kill, move_clock, power_loss, send_sigterm, set_disk_fault, start,
  start_command, wait, write_bytes, write_bytes_until, write_file,
}
import ./scenes/helpers {
  move_days, office_file, pass_midnights, pushed, restart, run_all, run_at, send, serve_in_order,
  sign_in, status, token, with_morning, with_server,
}

with scenarios

test "numbers are given in order, and carry on after a power cut" {
  with_server(() => {
    sign_in("door")
    expect send("door", "TICKET passport") == "OK 1"
    expect send("door", "TICKET visa") == "ERR no_such_service"
    expect send("door", "TICKET fee urgent") == "ERR bad_arguments"
    expect send("door", "TICKET fee priority") == "OK 2"

    power_loss()
    start([])
    sign_in("later")
    expect send("later", "TICKET fee") == "OK 3"
  })
}

test "people who arrive at once each get a different number" {
  with_server(() => {
    for i in 0..3 { sign_in("door-{i}") }
    replies = simulate(only: [], () => tasks.map_index(3, i => send("door-{i}", "TICKET fee")))
    expect replies.sorted() == ["OK 1", "OK 2", "OK 3"]
  })
}

test "a number that can't be saved isn't given" {
  with_server(() => {
    sign_in("door")
    set_disk_fault(:full)
    expect send("door", "TICKET fee") == "ERR not_saved"
    set_disk_fault(:ok)
    expect send("door", "TICKET fee") == "OK 1"
  })
}

test "a line that isn't a request closes the connection, and the lines after it aren't run" {
  with_server(() => {
    sign_in("door")
    reply = write_bytes("stranger", "HELLO\nSTAFF {token}\nTICKET fee\n", 1s)
    expect reply.bytes() == "ERR unknown_command\n"
    expect reply.is_closed()
    expect send("talker", "TICKET {"x".repeat(2_000)}") == "ERR line_too_long"
    expect send("door", "TICKET fee") == "OK 1"
  })
}

test "a shutdown doesn't wait for an idle clerk or a display" {
  with_server(() => {
    sign_in("door")
    expect send("door", "TICKET fee") == "OK 1"
    expect send("display", "WATCH").ends_with("OK")
    since = checkpoint()
    send_sigterm()
    expect since.exit_codes() == [0]
    expect checkpoint().at - since.at < 1000
  })
}

test "only staff can change the queue, and the log says who did" {
  with_server(() => {
    since = checkpoint()
    expect send("phone", "TICKET fee priority") == "ERR staff_only"
    reply = write_bytes("phone", "STAFF guess\nSTAFF {token}\n", 1s)
    expect reply.bytes() == "ERR bad_token\n"
    expect reply.is_closed()

    sign_in("door")
    wait(2h)  // A clerk who is silent stays connected.
    expect send("door", "TICKET fee priority") == "OK 1"
    expect since.was_logged("sita")
    expect since.places_reached(token) == []
  })
}

// Sends the lines on a new connection from this address, since a scene's own clients are all local.
// Returns all that comes back.
fn send_from(address: Str, lines: Str) -> Text {
  fake_net.at(address)
  socket = net.connect("127.0.0.1", 8090)
  _ = Net.write(socket, lines)
  _ = tasks.sleep(20ms)

  var received = List<u8>()
  _ = Net.read(socket, edit received, 1_024)
  received.utf8_lossy()
}

test "an address that keeps guessing is told to try later, and that locks no clerk out" {
  with_server(() => {
    for _ in 0..30 {
      expect send_from("8.8.8.8", "STAFF guess\n") == "ERR bad_token\n"
    }

    expect send_from("8.8.8.8", "STAFF guess\nSTAFF {token}\nTICKET fee\n") == "ERR try_later\n"

    expect send_from("8.8.4.4", "STAFF guess\n") == "ERR bad_token\n"
    expect send_from("8.8.8.8", "STAFF {token}\nTICKET fee\n") == "OK\nOK 1\n"
    wait(2s)
    expect send_from("8.8.8.8", "STAFF guess\n") == "ERR bad_token\n"
  })
}

test "when three counters call at once, two visitors are each called to just one" {
  with_server(() => {
    run_all("door", ["TICKET fee", "TICKET fee"])
    for i in 1..=3 { run_all("clerk-{i}", ["OPEN {i} pay"]) }
    replies = simulate(only: [], () => tasks.map([1, 2, 3], i => send("clerk-{i}", "CALL {i}")))
    expect replies.sorted() == ["ERR nobody_waiting", "OK 1", "OK 2"]
  })
}

test "a missing paper can be named in Nepali, and only staff see it" {
  with_server(() => {
    since = checkpoint()
    paper = "दोहोर्\u{200d}याएर प्रमाणित नागरिकता"  // Nepali spelling needs the zero-width joiner.
    run_all("clerk", ["TICKET passport", "OPEN 1 verify", "CALL 1", "SENDBACK 1 1 {paper}"])
    expect send("clerk", "SHOW 1") == "OK service=passport route=verify,pay paper={paper}"
    expect send("clerk", "SHOW 2") == "ERR no_such_number"
    expect send("phone", "SHOW 1") == "ERR staff_only"
    expect since.was_logged("missing_paper") and not since.was_logged("नागरिकता")
  })
}

// This runs many times, each with a different fault inside `simulate`: a crash, a power loss, a
// full disk or a failed sync, at each write and sync in turn.
test "whatever fails, a step that was confirmed is kept, and no number is lost or called twice" {
  with_server(() => {
    run_all("clerk", ["TICKET passport", "TICKET passport", "OPEN 1 verify", "OPEN 2 verify"])
    expect send("clerk", "CALL 1") == "OK 1"
    reply = simulate(() => send("clerk", "DONE 1 1"))

    run_all("later", ["OPEN 3 pay"])
    expect send("later", "CALL 2") == "OK 2"
    calls = (send("later", "CALL 1"), send("later", "CALL 3"))
    was_saved = calls.0 == "ERR nobody_waiting" and calls.1 == "OK 1"
    was_dropped = calls.0 == "OK 1" and calls.1 == "ERR nobody_waiting"
    expect was_saved or (was_dropped and reply != "OK next=pay")
  })
}

// Returns the open counters, and where each of the first four numbers is.
fn whereabouts(connection: Str) -> Text {
  counters = send(connection, "BOARD").lines().filter(line => line.starts_with("COUNTER"))
  visitors = [1, 2, 3, 4].map(number => send(connection, "STATUS {number}"))
  (
    counters.map(line => copy line)
      + visitors.map(line => copy line.trim_suffix("\nOK").cut_text(" lane=").0)
  ).join("\n")
}

test "whatever fails, a command is kept whole or not at all, as its reply says" {
  set_time_limit(120s)
  (request, edits) = each(
    ("TICKET fee", "ERR no_such_number -> VISITOR 4 waiting desk=pay"),
    ("OPEN 3 pay", "VISITOR 1 -> COUNTER 3 desk=pay\nVISITOR 1"),
    ("CLOSE 1", "COUNTER 1 desk=verify serving=2\n -> ; 2 called counter=1 -> 2 waiting"),
    ("CALL 2", "3 waiting -> 3 called counter=2; breaks= -> serving=3 breaks="),
    ("SENDBACK 1 2 voucher", "2 called counter=1 -> 2 away reason=missing_paper;  serving=2 -> "),
    ("SKIP 1 2", "2 called counter=1 -> 2 away reason=missed_call;  serving=2 -> "),
    ("RETURN 1", "1 away reason=missing_paper -> 1 waiting"),
    ("CANCEL 3", "3 waiting desk=verify -> 3 gone"),
    ("BREAK 2 16:30-17:00", "16:00-16:30 -> 16:00-17:00"),
    ("UNBREAK 2 16:00", " breaks=16:00-16:30 -> "),
  )
  with_server(() => {
    run_all("clerk", ["OPEN 1 verify", "OPEN 2 verify", "TICKET passport", "TICKET passport"])
    run_all("clerk", ["TICKET passport", "CALL 1", "SENDBACK 1 1 photo", "CALL 1"])
    run_all("clerk", ["BREAK 2 16:00-16:30"])
    before = whereabouts("clerk")
    var after = copy before
    for each_edit in edits.split_text("; ") {
      (was, becomes) = each_edit.cut_text(" -> ")
      expect before.contains(was)
      after = after.replace(was, becomes else "")
    }

    reply = simulate(() => send("clerk", request))
    shown = whereabouts("later")
    if reply.starts_with("OK") {
      expect shown == after
    } else if reply == "ERR not_saved" {
      expect shown == before
    } else {
      expect reply is "" | "ERR maybe_saved"
      expect shown == before or shown == after
    }

    // What has been shown is on the disk, and is a sound base for the next change.
    run_all("later", ["OPEN 2 verify"])
    power_loss()
    start([])
    expect whereabouts("last") == shown
  })
}

// Gives number 1 to an ordinary visitor, and numbers 2 to 5 to priority visitors.
fn line_up_for_overtaking(connection: Str) {
  run_all(connection, ["OPEN 1 pay", "TICKET fee"])
  run_all(connection, List.filled(4, "TICKET fee priority"))
}

test "a count of overtakings outlasts every kind of restart, and a night" {
  with_server(() => {
    line_up_for_overtaking("first")
    serve_in_order("first", [2])
    kill()
    start([])
    serve_in_order("second", [3])
    send_sigterm()
    move_clock(24h)
    start([])
    run_all("third", ["OPEN 1 pay", "RETURN 5", "RETURN 4", "RETURN 1"])
    serve_in_order("third", [4])
    power_loss()
    start([])
    serve_in_order("fourth", [1, 5])
  })
}

test "whatever fails, a CALL that's sent again counts its overtaking just once" {
  with_server(() => {
    line_up_for_overtaking("clerk")
    serve_in_order("clerk", [2])
    _ = simulate(() => send("clerk", "CALL 1"))
    serve_in_order("later", [3, 4, 1, 5])
  })
}

test "whatever fails at midnight, everyone keeps their number and their paper" {
  with_server(() => {
    run_all("clerk", ["OPEN 1 pay", "TICKET fee", "TICKET fee", "TICKET fee", "CALL 1"])
    run_all("clerk", ["SENDBACK 1 1 voucher", "CALL 1"])
    simulate(() => {
      move_clock(10h)
      wait(6s)
    })

    wait(6s)
    sign_in("morning")
    expect send("morning", "SHOW 1") == "OK service=fee route=pay paper=voucher"
    expect send("morning", "CALL 1") == "ERR counter_closed"
    run_all("morning", ["OPEN 1 pay", "TICKET fee", "RETURN 3", "RETURN 2", "RETURN 1"])
    serve_in_order("morning", [1, 2, 3, 4])
  })
}

test "anyone can see the board, and a phone gets its own line of it" {
  with_server(() => {
    run_all("clerk", ["OPEN 1 verify", "OPEN 7 pay", "TICKET passport", "TICKET passport priority"])
    run_all("clerk", ["TICKET fee", "CALL 1"])
    board = send("display", "BOARD")
    expect board == """
      BOARD time=14:45 closing=17:00
      DESK verify counters=1 waiting=1 pace=10
      DESK pay counters=1 waiting=1 pace=4
      COUNTER 1 desk=verify serving=2
      COUNTER 7 desk=pay
      VISITOR 1 waiting desk=verify lane=ordinary call_in=10 done_in=24 outlook=ok
      VISITOR 2 called counter=1 desk=verify lane=priority call_in=0 done_in=14 outlook=ok
      VISITOR 3 waiting desk=pay lane=ordinary call_in=0 done_in=4 outlook=ok
      END
      OK
      """
    for number in 1..=3 { expect board.lines().has(status(number)) }

    run_all("clerk", ["SENDBACK 1 2 birth certificate", "CANCEL 3"])
    expect status(2) == "VISITOR 2 away reason=missing_paper desk=verify lane=priority"
    expect status(3) == "VISITOR 3 gone"
    expect status(4) == "ERR no_such_number"
  })
}

test "waits are revised as counters open and close" {
  with_server(() => {
    run_all("clerk", ["OPEN 1 pay", "TICKET fee", "TICKET fee"])
    expect status(2).contains("call_in=4 done_in=8")
    run_all("clerk", ["OPEN 2 pay"])
    expect status(2).contains("call_in=0 done_in=4")
    run_all("clerk", ["CLOSE 1", "CLOSE 2"])
    expect status(2).contains("call_in=4 done_in=8 outlook=stalled unstaffed=pay")
  })
}

test "the server won't start with an office file that would strand someone" {
  with_server(() => {
    run_all("clerk", [each("TICKET passport", "OPEN 1 verify")])
    send_sigterm()
    write_file("small.json", office_file.replace("verify", "check"))

    since = checkpoint()
    server = start_command("--listen 127.0.0.1:8090 --office small.json")
    expect server.wait_for_exit(10s) == 2
    expect since.was_logged("the office file lacks the desk")
  })
}

test "those who are unlikely to finish are warned hours before closing, until a counter opens" {
  with_server(() => {
    run_all("clerk", ["OPEN 1 verify", "OPEN 2 pay"])
    for _ in 0..14 { run_all("clerk", ["TICKET passport"]) }

    // There are 135 minutes left.
    expect status(10).ends_with("done_in=104 outlook=ok")
    expect status(11).ends_with("done_in=114 outlook=tight")
    expect status(13).ends_with("done_in=134 outlook=tight")
    expect status(14).ends_with("done_in=144 outlook=late")

    run_all("clerk", ["OPEN 3 verify"])
    expect status(14).ends_with("done_in=78 outlook=ok")
  })
}

test "a phone is told of each change to its own line, and of nothing else" {
  with_server(() => {
    run_all("clerk", ["OPEN 1 pay", "TICKET fee"])
    expect send("mine", "WATCH 2") == "ERR no_such_number"
    expect send("mine", "WATCH 1")
      == "VISITOR 1 waiting desk=pay lane=ordinary call_in=0 done_in=4 outlook=ok\nOK"

    run_all("clerk", ["TICKET fee"])
    expect pushed("mine") == ""
    run_all("clerk", ["CALL 1"])
    expect pushed("mine")
      == "VISITOR 1 called counter=1 desk=pay lane=ordinary call_in=0 done_in=4 outlook=ok"
    run_all("clerk", ["DONE 1 1"])
    expect pushed("mine") == "VISITOR 1 gone"
  })
}

test "a phone isn't told of a call that couldn't be saved" {
  with_server(() => {
    run_all("clerk", ["OPEN 1 pay", "OPEN 2 pay", "TICKET fee"])
    expect send("mine", "WATCH 1").ends_with("OK")
    set_disk_fault(:full)
    expect send("clerk", "CALL 1") == "ERR not_saved"
    expect pushed("mine") == ""

    set_disk_fault(:ok)
    expect send("clerk", "CALL 2") == "OK 1"
    expect pushed("mine")
      == "VISITOR 1 called counter=2 desk=pay lane=ordinary call_in=0 done_in=4 outlook=ok"
  })
}

test "a warning is pushed as closing time nears, even though nothing has happened" {
  with_server(() => {
    run_all("clerk", ["OPEN 1 verify", "OPEN 2 pay", "TICKET passport"])
    expect send("mine", "WATCH 1").ends_with("done_in=14 outlook=ok\nOK")
    move_clock(2h)
    wait(2m)
    expect pushed("mine").lines().map(line => line.cut_last(' ').1 else "")
      == ["outlook=tight", "outlook=late"]
  })
}

test "displays and phones end up with the same queue, however the clerks' commands overlap" {
  with_server(() => {
    run_all("clerk-0", ["OPEN 1 verify", "TICKET passport", "TICKET passport", "TICKET fee"])
    for i in 1..3 { sign_in("clerk-{i}") }
    for (client, request) in [("display", "WATCH"), ("mine", "WATCH 2")] {
      expect send(client, request).ends_with("OK")
    }

    requests = ["CALL 1", "OPEN 2 pay", "TICKET passport priority"]
    _ = simulate(only: [], () => tasks.map_index(3, i => send("clerk-{i}", requests[i])))

    mirrored = "BOARD{pushed("display").split_text("BOARD").last() else ""}"
    expect "{mirrored}\nOK" == send("newcomer", "BOARD")
    expect pushed("mine").lines().last() is some(line) and mirrored.lines().has(line)
  })
}

test "a display that stops reading holds up nobody, and catches up later" {
  with_server(() => {
    run_all("clerk", ["OPEN 1 pay"])
    expect send("stuck", "WATCH").ends_with("END\nOK")
    for number in 1..=70 { expect send("clerk", "TICKET fee") == "OK {number}" }

    expect status(70).starts_with("VISITOR 70 waiting")
    mirrored = write_bytes_until("stuck", "", 5s, reply => reply.contains("VISITOR 70 ")).bytes()
    expect mirrored.contains("VISITOR 70 ") and mirrored.ends_with("END\n")
    expect mirrored.utf8_lossy().count("END") < 70
  })
}

test "at midnight the hall is cleared, and those who come back go ahead of the new day's numbers" {
  is_switched_off = each(false, true)
  with_server(() => {
    run_all("clerk", ["OPEN 1 pay", "TICKET fee", "TICKET fee", "TICKET fee", "CALL 1"])
    run_all("clerk", ["SENDBACK 1 1 voucher", "CALL 1"])
    move_clock(9h + 13m)
    wait(10s)
    expect status(3).starts_with("VISITOR 3 waiting")

    if is_switched_off { power_loss() }
    move_clock(2m)
    if is_switched_off { start([]) } else { wait(10s) }
    expect send("morning", "STATUS 2")
      == "VISITOR 2 away reason=overnight desk=pay lane=ordinary\nOK"

    sign_in("morning")
    expect send("morning", "CALL 1") == "ERR counter_closed"
    run_all("morning", ["OPEN 1 pay", "TICKET fee", "RETURN 3", "RETURN 1"])
    for number in [1, 3, 4] {
      expect send("morning", "CALL 1") == "OK {number}"
      expect send("morning", "DONE 1 {number}") == "OK finished"
    }
  })
}

test "a clock that's set back and then corrected doesn't clear the hall" {
  with_server(() => {
    run_all("clerk", ["OPEN 1 pay", "TICKET fee"])
    for jump in [-24h * 400, 24h * 400] {
      move_clock(jump)
      wait(10s)
      expect status(1).starts_with("VISITOR 1 waiting")
    }
  })
}

// Nepal's own calendar is this far ahead, and is the one that a clerk is likeliest to type in.
const days_to_bikram_sambat = 20_700

test "a clock that's set to the year 2083 for a moment costs nobody their number" {
  with_server(() => {
    run_all("clerk", ["OPEN 1 pay", "TICKET fee", "CALL 1", "SKIP 1 1"])
    move_days(days_to_bikram_sambat)
    move_days(-days_to_bikram_sambat)
    expect send("clerk", "RETURN 1") == "OK next=pay"
  })
}

test "the hall is still cleared at midnight after the clock was set to 2083 and corrected" {
  with_server(() => {
    move_days(days_to_bikram_sambat)
    move_days(-days_to_bikram_sambat)
    run_all("clerk", ["OPEN 1 pay", "TICKET fee"])
    move_days(1)
    expect status(1).starts_with("VISITOR 1 away reason=overnight")
  })
}

test "after a wrong date has cleared the hall, README.md's steps put everyone back in their place" {
  with_server(() => {
    run_all("clerk", ["OPEN 1 pay", "TICKET fee", "TICKET fee", "TICKET fee", "CALL 1"])
    move_days(days_to_bikram_sambat)
    move_days(-days_to_bikram_sambat)
    expect send("clerk", "CALL 1") == "ERR counter_closed"
    run_all("clerk", ["OPEN 1 pay", "RETURN 3", "RETURN 1", "RETURN 2"])
    serve_in_order("clerk", [1, 2, 3])
  })
}

// Puts one new visitor in line, has the date move on, and returns whether that cleared the hall.
fn is_cleared_by(number: Int, move_date: fn()) -> Bool {
  run_all("evening-{number}", ["OPEN 1 pay", "TICKET fee"])
  move_date()
  board = send("morning-{number}", "BOARD")
  expect board.contains("VISITOR {number} ") == board.contains("COUNTER 1 ")
  not board.contains("VISITOR")
}

test "whatever date the clock showed for a while, nobody is lost, and later nights clear the hall" {
  set_time_limit(120s)
  error = each(-days_to_bikram_sambat, -31, -1, 1, 2, 15, 31, days_to_bikram_sambat)
  is_switched_off = each(false, true)
  with_server(() => {
    run_all("clerk", ["OPEN 1 pay", "TICKET fee", "CALL 1", "SKIP 1 1"])
    move_days(error)
    expect not is_cleared_by(2, () => move_days(-error))

    // The office shuts for a night, for a festival, and for a night again.
    var days_passed = 0
    for i, days in [1, 14, 1] {
      is_cleared = is_cleared_by(3 + i, () => {
        if not is_switched_off { return move_days(days) }
        power_loss()
        move_clock(24h * days)
        start([])
      })

      // The date that the clock showed too early has had its night already.
      days_passed += days
      expect is_cleared == (days_passed != error)
    }

    run_all("last", ["RETURN 1", "RETURN 2"])
  })
}

test "a date of 2083 that's left over a midnight uses up just two of a number's 31 nights" {
  with_morning(counters: 1, numbers: 2, () => {
    run_at(10h, ["CALL 1", "SKIP 1 1"])
    move_days(days_to_bikram_sambat)
    pass_midnights(1)
    move_days(-days_to_bikram_sambat)
    for midnights in [0, 28] {
      pass_midnights(midnights)
      expect send("clerk", "STATUS 1").starts_with("VISITOR 1 away reason=missed_call ")
      expect send("clerk", "STATUS 2").starts_with("VISITOR 2 away reason=overnight ")
    }

    pass_midnights(1)
    for number in 1..=2 { expect status(number) == "VISITOR {number} gone" }
  })
}

test "correcting a clock that was behind for a month doesn't end a new application" {
  with_morning(counters: 1, numbers: 0, () => {
    move_days(-400)
    pass_midnights(31)
    expect send("clerk", "TICKET id") == "OK 1"
    move_days(400)
    pass_midnights(1)
    expect send("clerk", "RETURN 1") == "OK next=verify"
  })
}

test "60 days with the server off don't end an application" {
  with_morning(counters: 1, numbers: 1, () => {
    power_loss()
    move_clock(24h * 60)
    start([])
    pass_midnights(1)
    sign_in("morning")
    expect send("morning", "RETURN 1") == "OK next=verify"
  })
}

test "with a right clock, a number that's left waiting lapses at the 31st midnight" {
  is_restarted = each(false, true)
  with_morning(counters: 1, numbers: 1, () => {
    pass_midnights(30)
    if is_restarted { restart() }
    expect send("clerk", "STATUS 1").starts_with("VISITOR 1 away reason=overnight ")
    pass_midnights(1)
    expect status(1) == "VISITOR 1 gone"
  })
}

test "a midnight that can't be saved is tried again" {
  with_server(() => {
    run_all("clerk", ["OPEN 1 pay", "TICKET fee", "TICKET fee", "CALL 1", "SKIP 1 1"])
    set_disk_fault(:full)
    move_clock(10h)
    wait(10s)
    expect status(2).starts_with("VISITOR 2 waiting")

    set_disk_fault(:ok)
    wait(10s)
    expect status(1) == "VISITOR 1 away reason=missed_call desk=pay lane=ordinary"
    expect status(2) == "VISITOR 2 away reason=overnight desk=pay lane=ordinary"
    expect send("clerk", "SHOW 2") == "OK service=fee route=pay"
  })
}

test "a malformed question is refused, and one that isn't text closes the connection" {
  with_server(() => {
    for request in ["STATUS", "STATUS 0", "STATUS one", "WATCH 1 2", "BOARD 1", "STAFF"] {
      expect send("phone", request) == "ERR bad_arguments"
    }

    reply = write_bytes("phone", concat(["STATUS ", [0xff], "\n"]), 1s)
    expect reply.bytes() == "ERR unknown_command\n"
    expect reply.is_closed()
  })
}

// Plays a day and a night in which number 1 is missing this paper. Returns all that the public is
// sent, whether they ask or watch, and all that's logged.
fn public_view_of(paper: Str) -> Text {
  var heard = ""
  with_server(() => {
    run_all("clerk", ["OPEN 1 verify", "TICKET passport", "TICKET passport", "CALL 1"])
    since = checkpoint()
    heard.add(send("display", "WATCH") + send("mine", "WATCH 1") + send("theirs", "WATCH 2"))

    for step in [
      "SENDBACK 1 1 {paper}",
      "CALL 1",
      "LANE 1 priority",
      "night",
      "RETURN 2",
      "restart",
      "RETURN 1",
    ] {
      match step {
        "night" => {
          move_clock(12h)
          wait(10s)
        }
        "restart" => {
          power_loss()
          start([])
          for client in ["clerk", "phone", "display", "mine", "theirs"] { close(client) }
          heard.add(send("display", "WATCH") + send("mine", "WATCH 1") + send("theirs", "WATCH 2"))
        }
        else => run_all("clerk", [step])
      }

      for watcher in ["display", "mine", "theirs"] { heard.add("\n{watcher}: {pushed(watcher)}") }
      for request in [
        "BOARD", "STATUS 1", "STATUS 3", "SHOW 1", "SHOW 3", "RETURN 1", "SENDBACK 1 1 photo",
      ] {
        heard.add("\n{request}: {send("phone", request)}")
      }
    }

    heard.add(since.log_lines().filter(line => line.contains("sita")).join("\n"))
    expect since.places_reached(paper) == []
  })

  heard
}

test "the public can't tell which paper is missing, from any reply or push" {
  heard = public_view_of("photo")
  expect heard.contains("mine: VISITOR 1 away reason=missing_paper")
  expect public_view_of("नागरिकता".repeat(25)) == heard
}

// ## Tokens

// Returns the server's exit code with this STAFF_TOKENS, or none if it runs, in which case `secret`
// has to sign in. If it exits, it has to give this `reason`, and do nothing else.
fn exit_code_with(staff_tokens: Str, secret: Str, reason: Str = "at least 16 bytes") -> Int? {
  var exit_code: Int? = none
  scenarios.run(
    main,
    autostart: false,
    settings: ["STAFF_TOKENS={staff_tokens}"],
    files: [("office.json", office_file)],
    () => {
      since = checkpoint()
      server = start_command("--listen 127.0.0.1:8090 --office office.json --data queue")
      exit_code = server.wait_for_exit(5s)
      for word in secret.words() {
        expect since.places_reached(word) == [] and not since.output().contains(word)
      }

      expect since.output().contains("listening") == (exit_code is none)
      expect io.exists("queue") == (exit_code is none)
      if exit_code is none {
        expect send("clerk", "STAFF {secret}") == "OK"
      } else {
        expect since.was_logged(reason)
      }
    },
  )

  exit_code
}

test "the server won't start with a token of four digits" {
  expect exit_code_with("sita:4821", "4821") == 2
}

test "the server runs exactly when every token has 16 bytes, however the tokens are written" {
  size = each(15, 16)
  beginning = each("", "a:b:", "नेपाल")
  secret = "{beginning}{"7".repeat(size - beginning.size)}"
  staff_tokens = each(
    "sita:{secret}",
    "a-clerk-with-a-long-name:{secret}",
    "sita:{token},ram:{secret}",
    "sita:{secret},sita:{token}",
    `{"SECRET": "a-clerk-with-a-long-name"}`.replace("SECRET", secret),
    ` {"TOKEN": "sita", "SECRET": "ram"} `.replace("TOKEN", token).replace("SECRET", secret),
    `{"SECRET": "sita"}`.replace("SECRET", secret.replace("7", `\u0037`)),
  )
  expect exit_code_with(staff_tokens, secret) == if size < 16 { some(2) } else { none }
}

const cant_sign_in = "one word of at most 1018 bytes"

test "the server won't start with a token that's several words" {
  phrase = "correct horse battery staple"
  staff_tokens = each("sita:{phrase}", `{"PHRASE":"sita"}`.replace("PHRASE", phrase))
  expect exit_code_with(staff_tokens, phrase, cant_sign_in) == 2
}

// The library that reads the tokens refuses a control character, in words of its own.
test "whatever character a token holds, the server refuses it or it can sign in" {
  code = each(0..=160)
  secret = "{token[..16]}{Char(u8(code))}{token[16..]}"
  staff_tokens = json.encode(Map.of_pairs([(copy token, "sita"), (secret, "ram")]))
  reason = if code == 32 { cant_sign_in } else { "STAFF_TOKENS: " }
  expect exit_code_with(staff_tokens, secret, reason)
    == if code is 0..=32 | 127 { some(2) } else { none }
}

test "however long a token is, the server runs exactly when it can sign in" {
  size = each(1_018, 1_019, 20_000)
  beginning = each("", "नेपाल")
  secret = "{beginning}{"7".repeat(size - beginning.size)}"
  staff_tokens = each(
    "sita:{secret}",
    "sita:{token},ram:{secret}",
    `{"SECRET": "sita"}`.replace("SECRET", secret.replace("7", `\u0037`)),
  )
  expect exit_code_with(staff_tokens, secret, cant_sign_in)
    == if size > 1_018 { some(2) } else { none }
}
