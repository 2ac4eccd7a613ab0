// What's kept through restarts, crashes and disk faults.
import server/scenarios {
  checkpoint, kill, move_clock, power_loss, send_sigterm, set_disk_fault, start, start_command,
  write_file,
}
import ./helpers { office_file, run_all, send, serve_in_order, sign_in, with_server }

with scenarios

// ## Restarts

test "numbers are given in order, and carry on after a power cut" {
  with_server(() => {
    sign_in("door")
    expect send("door", "TICKET passport") == "OK 1"
    expect send("door", "TICKET visa") == "ERR no_such_service"
    expect send("door", "TICKET fee urgent") == "ERR bad_arguments"
    expect send("door", "TICKET fee priority") == "OK 2"

    power_loss()
    start([])
    sign_in("later")
    expect send("later", "TICKET fee") == "OK 3"
  })
}

// Gives number 1 to an ordinary visitor, and numbers 2 to 5 to priority visitors.
fn line_up_for_overtaking(connection: Str) {
  run_all(connection, ["OPEN 1 pay", "TICKET fee"])
  run_all(connection, List.filled(4, "TICKET fee priority"))
}

test "a count of overtakings outlasts every kind of restart, and a night" {
  with_server(() => {
    line_up_for_overtaking("first")
    serve_in_order("first", [2])
    kill()
    start([])
    serve_in_order("second", [3])
    send_sigterm()
    move_clock(24h)
    start([])
    run_all("third", ["OPEN 1 pay", "RETURN 5", "RETURN 4", "RETURN 1"])
    serve_in_order("third", [4])
    power_loss()
    start([])
    serve_in_order("fourth", [1, 5])
  })
}

test "the server won't start with an office file that would strand someone" {
  with_server(() => {
    run_all("clerk", [each("TICKET passport", "OPEN 1 verify")])
    send_sigterm()
    write_file("small.json", office_file.replace("verify", "check"))

    since = checkpoint()
    server = start_command("--listen 127.0.0.1:8090 --office small.json")
    expect server.wait_for_exit(10s) == 2
    expect since.was_logged("the office file lacks the desk")
  })
}

// ## Faults during a command

test "a number that can't be saved isn't given" {
  with_server(() => {
    sign_in("door")
    set_disk_fault(:full)
    expect send("door", "TICKET fee") == "ERR not_saved"
    set_disk_fault(:ok)
    expect send("door", "TICKET fee") == "OK 1"
  })
}

// This runs many times, each with a different fault inside `simulate`: a crash, a power loss, a
// full disk or a failed sync, at each write and sync in turn.
test "whatever fails, a step that was confirmed is kept, and no number is lost or called twice" {
  with_server(() => {
    run_all("clerk", ["TICKET passport", "TICKET passport", "OPEN 1 verify", "OPEN 2 verify"])
    expect send("clerk", "CALL 1") == "OK 1"
    reply = simulate(() => send("clerk", "DONE 1 1"))

    run_all("later", ["OPEN 3 pay"])
    expect send("later", "CALL 2") == "OK 2"
    calls = (send("later", "CALL 1"), send("later", "CALL 3"))
    was_saved = calls.0 == "ERR nobody_waiting" and calls.1 == "OK 1"
    was_dropped = calls.0 == "OK 1" and calls.1 == "ERR nobody_waiting"
    expect was_saved or (was_dropped and reply != "OK next=pay")
  })
}

// Returns the open counters, and where each of the first four numbers is.
fn whereabouts(connection: Str) -> Text {
  counters = send(connection, "BOARD").lines().filter(line => line.starts_with("COUNTER"))
  visitors = [1, 2, 3, 4].map(number => send(connection, "STATUS {number}"))
  (
    counters.map(line => copy line)
      + visitors.map(line => copy line.trim_suffix("\nOK").cut_text(" lane=").0)
  ).join("\n")
}

test "whatever fails, a command is kept whole or not at all, as its reply says" {
  set_time_limit(120s)
  (request, edits) = each(
    ("TICKET fee", "ERR no_such_number -> VISITOR 4 waiting desk=pay"),
    ("OPEN 3 pay", "VISITOR 1 -> COUNTER 3 desk=pay\nVISITOR 1"),
    ("CLOSE 1", "COUNTER 1 desk=verify serving=2\n -> ; 2 called counter=1 -> 2 waiting"),
    ("CALL 2", "3 waiting -> 3 called counter=2; breaks= -> serving=3 breaks="),
    ("SENDBACK 1 2 voucher", "2 called counter=1 -> 2 away reason=missing_paper;  serving=2 -> "),
    ("SKIP 1 2", "2 called counter=1 -> 2 away reason=missed_call;  serving=2 -> "),
    ("RETURN 1", "1 away reason=missing_paper -> 1 waiting"),
    ("CANCEL 3", "3 waiting desk=verify -> 3 gone"),
    ("BREAK 2 16:30-17:00", "16:00-16:30 -> 16:00-17:00"),
    ("UNBREAK 2 16:00", " breaks=16:00-16:30 -> "),
  )
  with_server(() => {
    run_all("clerk", ["OPEN 1 verify", "OPEN 2 verify", "TICKET passport", "TICKET passport"])
    run_all("clerk", ["TICKET passport", "CALL 1", "SENDBACK 1 1 photo", "CALL 1"])
    run_all("clerk", ["BREAK 2 16:00-16:30"])
    before = whereabouts("clerk")
    var after = copy before
    for each_edit in edits.split_text("; ") {
      (was, becomes) = each_edit.cut_text(" -> ")
      expect before.contains(was)
      after = after.replace(was, becomes else "")
    }

    reply = simulate(() => send("clerk", request))
    shown = whereabouts("later")
    if reply.starts_with("OK") {
      expect shown == after
    } else if reply == "ERR not_saved" {
      expect shown == before
    } else {
      expect reply is "" | "ERR maybe_saved"
      expect shown == before or shown == after
    }

    // What has been shown is on the disk, and is a sound base for the next change.
    run_all("later", ["OPEN 2 verify"])
    power_loss()
    start([])
    expect whereabouts("last") == shown
  })
}

test "whatever fails, a CALL that's sent again counts its overtaking just once" {
  with_server(() => {
    line_up_for_overtaking("clerk")
    serve_in_order("clerk", [2])
    _ = simulate(() => send("clerk", "CALL 1"))
    serve_in_order("later", [3, 4, 1, 5])
  })
}
