// What only staff may do and see, and the tokens that they sign in with.
import fake_net
import io
import json
import net
import tasks
import server/scenarios {
  checkpoint, close, move_clock, power_loss, start, start_command, wait, write_bytes,
}
import ../main
import ./helpers { office_file, pushed, run_all, send, sign_in, token, with_morning, with_server }

with scenarios

// ## Signing in

test "only staff can change the queue, and the log says who did" {
  with_server(() => {
    since = checkpoint()
    expect send("phone", "TICKET fee priority") == "ERR staff_only"
    reply = write_bytes("phone", "STAFF guess\nSTAFF {token}\n", 1s)
    expect reply.bytes() == "ERR bad_token\n"
    expect reply.is_closed()

    sign_in("door")
    wait(2h)  // A clerk who is silent stays connected.
    expect send("door", "TICKET fee priority") == "OK 1"
    expect since.was_logged("sita")
    expect since.places_reached(token) == []
  })
}

// Sends the lines on a new connection from this address, since a scene's own clients are all local.
// Returns all that comes back.
fn send_from(address: Str, lines: Str) -> Text {
  fake_net.at(address)
  socket = net.connect("127.0.0.1", 8090)
  _ = Net.write(socket, lines)
  _ = tasks.sleep(20ms)

  var received = List<u8>()
  _ = Net.read(socket, edit received, 1_024)
  received.utf8_lossy()
}

test "an address that keeps guessing is told to try later, and that locks no clerk out" {
  with_server(() => {
    for _ in 0..30 {
      expect send_from("8.8.8.8", "STAFF guess\n") == "ERR bad_token\n"
    }

    expect send_from("8.8.8.8", "STAFF guess\nSTAFF {token}\nTICKET fee\n") == "ERR try_later\n"

    expect send_from("8.8.4.4", "STAFF guess\n") == "ERR bad_token\n"
    expect send_from("8.8.8.8", "STAFF {token}\nTICKET fee\n") == "OK\nOK 1\n"
    wait(2s)
    expect send_from("8.8.8.8", "STAFF guess\n") == "ERR bad_token\n"
  })
}

test "an address on a private network is never told to try later" {
  with_morning(counters: 1, numbers: 0, () => {
    for _ in 0..40 {
      expect send_from("192.168.1.20", "STAFF guess\n") == "ERR bad_token\n"
    }
  })
}

// ## Missing papers

test "a missing paper can be named in Nepali, and only staff see it" {
  with_server(() => {
    since = checkpoint()
    paper = "दोहोर्\u{200d}याएर प्रमाणित नागरिकता"  // Nepali spelling needs the zero-width joiner.
    run_all("clerk", ["TICKET passport", "OPEN 1 verify", "CALL 1", "SENDBACK 1 1 {paper}"])
    expect send("clerk", "SHOW 1") == "OK service=passport route=verify,pay paper={paper}"
    expect send("clerk", "SHOW 2") == "ERR no_such_number"
    expect send("phone", "SHOW 1") == "ERR staff_only"
    expect since.was_logged("missing_paper") and not since.was_logged("नागरिकता")
  })
}

// Plays a day and a night in which number 1 is missing this paper. Returns all that the public is
// sent, whether they ask or watch, and all that's logged.
fn public_view_of(paper: Str) -> Text {
  var heard = ""
  with_server(() => {
    run_all("clerk", ["OPEN 1 verify", "TICKET passport", "TICKET passport", "CALL 1"])
    since = checkpoint()
    heard.add(send("display", "WATCH") + send("mine", "WATCH 1") + send("theirs", "WATCH 2"))

    for step in [
      "SENDBACK 1 1 {paper}",
      "CALL 1",
      "LANE 1 priority",
      "night",
      "RETURN 2",
      "restart",
      "RETURN 1",
    ] {
      match step {
        "night" => {
          move_clock(12h)
          wait(10s)
        }
        "restart" => {
          power_loss()
          start([])
          for client in ["clerk", "phone", "display", "mine", "theirs"] { close(client) }
          heard.add(send("display", "WATCH") + send("mine", "WATCH 1") + send("theirs", "WATCH 2"))
        }
        else => run_all("clerk", [step])
      }

      for watcher in ["display", "mine", "theirs"] { heard.add("\n{watcher}: {pushed(watcher)}") }
      for request in [
        "BOARD", "STATUS 1", "STATUS 3", "SHOW 1", "SHOW 3", "RETURN 1", "SENDBACK 1 1 photo",
      ] {
        heard.add("\n{request}: {send("phone", request)}")
      }
    }

    heard.add(since.log_lines().filter(line => line.contains("sita")).join("\n"))
    expect since.places_reached(paper) == []
  })

  heard
}

test "the public can't tell which paper is missing, from any reply or push" {
  heard = public_view_of("photo")
  expect heard.contains("mine: VISITOR 1 away reason=missing_paper")
  expect public_view_of("नागरिकता".repeat(25)) == heard
}

// ## Tokens at startup

// Returns the server's exit code with this STAFF_TOKENS, or none if it runs, in which case `secret`
// has to sign in. If it exits, it has to give this `reason`, and do nothing else.
fn exit_code_with(staff_tokens: Str, secret: Str, reason: Str = "at least 16 bytes") -> Int? {
  var exit_code: Int? = none
  scenarios.run(
    main.main,
    autostart: false,
    settings: ["STAFF_TOKENS={staff_tokens}"],
    files: [("office.json", office_file)],
    () => {
      since = checkpoint()
      server = start_command("--listen 127.0.0.1:8090 --office office.json --data queue")
      exit_code = server.wait_for_exit(5s)
      for word in secret.words() {
        expect since.places_reached(word) == [] and not since.output().contains(word)
      }

      expect since.output().contains("listening") == (exit_code is none)
      expect io.exists("queue") == (exit_code is none)
      if exit_code is none {
        expect send("clerk", "STAFF {secret}") == "OK"
      } else {
        expect since.was_logged(reason)
      }
    },
  )

  exit_code
}

test "the server won't start with a token of four digits" {
  expect exit_code_with("sita:4821", "4821") == 2
}

test "the server runs exactly when every token has 16 bytes, however the tokens are written" {
  size = each(15, 16)
  beginning = each("", "a:b:", "नेपाल")
  secret = "{beginning}{"7".repeat(size - beginning.size)}"
  staff_tokens = each(
    "sita:{secret}",
    "a-clerk-with-a-long-name:{secret}",
    "sita:{token},ram:{secret}",
    "sita:{secret},sita:{token}",
    `{"SECRET": "a-clerk-with-a-long-name"}`.replace("SECRET", secret),
    ` {"TOKEN": "sita", "SECRET": "ram"} `.replace("TOKEN", token).replace("SECRET", secret),
    `{"SECRET": "sita"}`.replace("SECRET", secret.replace("7", `\u0037`)),
  )
  expect exit_code_with(staff_tokens, secret) == if size < 16 { some(2) } else { none }
}

const cant_sign_in = "one word of at most 1018 bytes"

test "the server won't start with a token that's several words" {
  phrase = "correct horse battery staple"
  staff_tokens = each("sita:{phrase}", `{"PHRASE":"sita"}`.replace("PHRASE", phrase))
  expect exit_code_with(staff_tokens, phrase, cant_sign_in) == 2
}

// The library that reads the tokens refuses a control character, in words of its own.
test "whatever character a token holds, the server refuses it or it can sign in" {
  code = each(0..=160)
  secret = "{token[..16]}{Char(u8(code))}{token[16..]}"
  staff_tokens = json.encode(Map.of_pairs([(copy token, "sita"), (secret, "ram")]))
  reason = if code == 32 { cant_sign_in } else { "STAFF_TOKENS: " }
  expect exit_code_with(staff_tokens, secret, reason)
    == if code is 0..=32 | 127 { some(2) } else { none }
}

test "however long a token is, the server runs exactly when it can sign in" {
  size = each(1_018, 1_019, 20_000)
  beginning = each("", "नेपाल")
  secret = "{beginning}{"7".repeat(size - beginning.size)}"
  staff_tokens = each(
    "sita:{secret}",
    "sita:{token},ram:{secret}",
    `{"SECRET": "sita"}`.replace("SECRET", secret.replace("7", `\u0037`)),
  )
  expect exit_code_with(staff_tokens, secret, cant_sign_in)
    == if size > 1_018 { some(2) } else { none }
}
