// Requests that are malformed, and how connections end.
import server/scenarios { checkpoint, send_sigterm, write_bytes }
import ./helpers { send, sign_in, token, with_server }

with scenarios

test "a line that isn't a request closes the connection, and the lines after it aren't run" {
  with_server(() => {
    sign_in("door")
    reply = write_bytes("stranger", "HELLO\nSTAFF {token}\nTICKET fee\n", 1s)
    expect reply.bytes() == "ERR unknown_command\n"
    expect reply.is_closed()
    expect send("talker", "TICKET {"x".repeat(2_000)}") == "ERR line_too_long"
    expect send("door", "TICKET fee") == "OK 1"
  })
}

test "a malformed question is refused, and one that isn't text closes the connection" {
  with_server(() => {
    for request in ["STATUS", "STATUS 0", "STATUS one", "WATCH 1 2", "BOARD 1", "STAFF"] {
      expect send("phone", request) == "ERR bad_arguments"
    }

    reply = write_bytes("phone", concat(["STATUS ", [0xff], "\n"]), 1s)
    expect reply.bytes() == "ERR unknown_command\n"
    expect reply.is_closed()
  })
}

test "a shutdown doesn't wait for an idle clerk or a display" {
  with_server(() => {
    sign_in("door")
    expect send("door", "TICKET fee") == "OK 1"
    expect send("display", "WATCH").ends_with("OK")
    since = checkpoint()
    send_sigterm()
    expect since.exit_codes() == [0]
    expect checkpoint().at - since.at < 1000
  })
}
