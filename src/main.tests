// These tests run the real main on a simulated network, disk and clock.
import tasks
import server/scenarios { checkpoint, power_loss, send_sigterm, set_disk_fault, start, write_bytes }

with scenarios

const office_file = """
  \{
    "desks": \{ "verify": \{ "minutes": 10 }, "pay": \{ "minutes": 4 } },
    "services": \{ "passport": ["verify", "pay"], "fee": ["pay"] }
  }
  """

fn with_server(scene: fn()) {
  scenarios.run(
    main,
    settings: ["--listen", "127.0.0.1:8090", "--office", "office.json"],
    files: [("office.json", office_file)],
    scene,
  )
}

// Sends a request on the named connection, which stays open. Returns the reply, which is empty if
// there wasn't one.
fn send(connection: Str, request: Str) -> Text {
  write_bytes(connection, "{request}\n", 10s).bytes().utf8_lossy().trim_end()
}

test "numbers are given in order, and carry on after a power cut" {
  with_server(() => {
    expect send("door", "TICKET passport") == "OK 1"
    expect send("door", "TICKET visa") == "ERR no_such_service"
    expect send("door", "TICKET fee urgent") == "ERR bad_arguments"
    expect send("door", "TICKET fee priority") == "OK 2"

    power_loss()
    start([])
    expect send("later", "TICKET fee") == "OK 3"
  })
}

test "people who arrive at once each get a different number" {
  with_server(() => {
    replies = simulate(only: [], () => tasks.map_index(3, i => send("door-{i}", "TICKET fee")))
    expect replies.sorted() == ["OK 1", "OK 2", "OK 3"]
  })
}

test "a number that can't be saved isn't given" {
  with_server(() => {
    set_disk_fault(:full)
    expect send("door", "TICKET fee") == "ERR not_saved"
    set_disk_fault(:ok)
    expect send("door", "TICKET fee") == "OK 1"
  })
}

test "a line that isn't a request closes the connection, and the lines after it aren't run" {
  with_server(() => {
    reply = write_bytes("stranger", "HELLO\nTICKET fee\n", 1s)
    expect reply.bytes() == "ERR unknown_command\n"
    expect reply.is_closed()
    expect send("talker", "TICKET {"x".repeat(2_000)}") == "ERR line_too_long"
    expect send("door", "TICKET fee") == "OK 1"
  })
}

test "a shutdown doesn't wait for an idle client" {
  with_server(() => {
    expect send("door", "TICKET fee") == "OK 1"
    since = checkpoint()
    send_sigterm()
    expect since.exit_codes() == [0]
    expect checkpoint().at - since.at < 1000
  })
}
