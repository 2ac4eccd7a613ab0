// Requests that are malformed, and how connections end.
import server/scenarios { checkpoint, send_sigterm, wait, write_bytes }
import ./helpers { send, sign_in, token, with_morning, with_server }

with scenarios

test "a line that isn't a request closes the connection, and the lines after it aren't run" {
  with_server(() => {
    sign_in("door")
    reply = write_bytes("stranger", "HELLO\nSTAFF {token}\nTICKET fee\n", 1s)
    expect reply.bytes() == "ERR unknown_command\n"
    expect reply.is_closed()
    expect send("talker", "TICKET {"x".repeat(2_000)}") == "ERR line_too_long"
    expect send("door", "TICKET fee") == "OK 1"
  })
}

test "a malformed question is refused, and one that isn't text closes the connection" {
  with_server(() => {
    for request in ["STATUS", "STATUS 0", "STATUS one", "WATCH 1 2", "BOARD 1", "STAFF"] {
      expect send("phone", request) == "ERR bad_arguments"
    }

    reply = write_bytes("phone", concat(["STATUS ", [0xff], "\n"]), 1s)
    expect reply.bytes() == "ERR unknown_command\n"
    expect reply.is_closed()
  })
}

test "a line may end in CR LF or have 1,024 bytes, but one that's longer or empty is the last" {
  with_morning(counters: 1, numbers: 1, () => {
    for request in ["STATUS 1\r", "STATUS 1".pad_end(1_024)] {
      expect send("phone", request)
        == "VISITOR 1 waiting desk=verify lane=ordinary call_in=0 done_in=4 outlook=ok\nOK"
    }

    too_long = write_bytes("phone", "{"STATUS 1".pad_end(1_025)}\n", 1s)
    expect too_long.bytes() == "ERR line_too_long\n"
    expect too_long.is_closed()

    for client in ["stranger", "clerk"] {
      empty = write_bytes(client, "\n", 1s)
      expect empty.bytes() == "ERR unknown_command\n"
      expect empty.is_closed()
    }
  })
}

test "a client is closed after a minute of silence, unless it watches or has signed in" {
  with_morning(counters: 1, numbers: 1, () => {
    answer = send("mine", "WATCH 1")
    expect send("phone", "STATUS 1") == answer
    for (pause, is_closed) in [(50s, false), (20s, true)] {
      wait(pause)
      heard = write_bytes("phone", "", 10ms)
      expect heard.bytes() == ""
      expect heard.is_closed() == is_closed
    }

    for client in ["mine", "clerk"] { expect send(client, "STATUS 1") == answer }
  })
}

test "a shutdown doesn't wait for an idle clerk or a display" {
  with_server(() => {
    sign_in("door")
    expect send("door", "TICKET fee") == "OK 1"
    expect send("display", "WATCH").ends_with("OK")
    since = checkpoint()
    send_sigterm()
    expect since.exit_codes() == [0]
    expect checkpoint().at - since.at < 1000
  })
}
