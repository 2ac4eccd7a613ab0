// What the scenes in this folder share. A scene runs the real main on a simulated network, disk and
// clock.
import server/scenarios { checkpoint, close, move_clock, power_loss, start, wait, write_bytes }
import ../main as server

// ## Starting the server

pub const token = "5f0c1d7e9a2b4c6d8e0f1a3b5c7d9e1f"

const settings: List<Text> = [
  "--listen",
  "127.0.0.1:8090",
  "--office",
  "office.json",
  "STAFF_TOKENS=sita:{token}",
]

pub const office_file = `
  {
    "closing": "17:00",
    "desks": {"verify": {"minutes": 10}, "pay": {"minutes": 4}},
    "services": {"passport": ["verify", "pay"], "fee": ["pay"]}
  }
  `

// Plays the scene from an empty queue, on a Monday just after 14:45 in Nepal.
pub fn with_server(scene: fn()) {
  scenarios.run(server.main, settings: settings, files: [("office.json", office_file)], scene)
}

// A request takes a millisecond or two to arrive, which could round a step down by a second. So the
// server of a morning scene has a clock that shows only whole seconds, and `send_at` is exact.
shared type WholeSeconds {}

WholeSeconds is Clock {
  forward monotonic, monotonic_micros

  fn now(self) -> Moment { Moment.from_seconds(Clock.now().seconds()) }
}

// Only a function of this name is started afresh at each restart.
fn main() -> u8 {
  with Clock = WholeSeconds {} { server.main() }
}

const one_desk_file = `
  {"closing": "17:00", "desks": {"verify": {"minutes": 4}}, "services": {"id": ["verify"]}}
  `

pub const letters_file = `
  {
    "closing": "17:00",
    "desks": {"verify": {"minutes": 4}, "officer": {"minutes": 10}},
    "services": {"id": ["verify"], "letter": ["verify", "officer"]}
  }
  `

// At 10:00, signs "clerk" in, opens the counters for verify and gives the numbers for an id. Then
// it plays the scene.
pub fn with_morning(counters: Size, numbers: Size, office: Str = one_desk_file, scene: fn()) {
  scenarios.run(main, settings: settings, files: [("office.json", office)], () => {
    sign_in("clerk")
    for counter in 1..=counters { run_at(10h, ["OPEN {counter} verify"]) }
    run_at(10h, List.filled(numbers, "TICKET id"))
    scene()
  })
}

// Cuts the power, and has "clerk" sign in to the new server.
pub fn restart() {
  power_loss()
  start([])
  close("clerk")
  sign_in("clerk")
}

// ## Talking to it

// Sends a request on the named connection, which stays open. Returns the reply, which is empty if
// there wasn't one.
pub fn send(connection: Str, request: Str) -> Text {
  write_bytes(connection, "{request}\n", 10s).bytes().utf8_lossy().trim_end()
}

pub fn sign_in(connection: Str) { expect send(connection, "STAFF {token}") == "OK" }

// Sends each request on a signed-in connection, and expects it to be accepted.
pub fn run_all(connection: Str, requests: [Str]) {
  sign_in(connection)
  for request in requests { expect send(connection, request).starts_with("OK") }
}

// Has counter 1 call and finish these numbers, and expects them in this order.
pub fn serve_in_order(connection: Str, numbers: [Int]) {
  sign_in(connection)
  for number in numbers {
    expect send(connection, "CALL 1") == "OK {number}"
    expect send(connection, "DONE 1 {number}") == "OK finished"
  }
}

// Returns a visitor's line.
pub fn status(number: Int) -> Text { send("phone", "STATUS {number}").trim_suffix("\nOK") }

// Returns what has been pushed to the named connection, waiting a second for more.
pub fn pushed(connection: Str) -> Text {
  wait(1s)
  write_bytes(connection, "", 1s).bytes().utf8_lossy().trim_end()
}

// ## Setting its clock

// In a morning scene, sends the clerk's request when the office's clock shows this time, and
// returns the reply.
pub fn send_at(time: Duration, request: Str) -> Text {
  in_nepal = Duration.from_ms(checkpoint().at % 24h.ms()) + 5h + 45m
  move_clock(time - in_nepal)
  send("clerk", request)
}

// Sends each request at this time, and expects it to be accepted.
pub fn run_at(time: Duration, requests: [Str]) {
  for request in requests { expect send_at(time, request).starts_with("OK") }
}

// Has counter 1 serve each number from `first` to `last`, on a morning when its steps all take this
// long, with no gaps.
pub fn serve_steps(first: Int, last: Int, took: Duration = 4m) {
  for number in first..=last {
    run_at(10h + took * (number - 1), ["CALL 1"])
    run_at(10h + took * number, ["DONE 1 {number}"])
  }
}

// Returns the rest of the board's line that starts with these words.
pub fn shown_at(time: Duration, words: Str) -> Text {
  send_at(time, "BOARD").lines().filter_map(line => line.strip_prefix("{words} ")).join("\n")
}

// Returns the desk's pace, and the forecast for the last number in the hall.
pub fn forecast_at(time: Duration) -> Text {
  lines = send_at(time, "BOARD").lines()
  last = lines[lines.size - 3].replace(" waiting desk=verify lane=ordinary", "")
  "{lines[1].cut_last(' ').1 else ""} {last}"
}

// Moves the clock, and waits until the server has noticed.
pub fn move_days(days: Int) {
  move_clock(24h * days)
  wait(10s)
}

pub fn pass_midnights(count: Int) {
  for _ in 0..count { move_days(1) }
}

// These begin a morning with three counters.
pub const three_calls = ["CALL 1", "CALL 2", "CALL 3"]
pub const first_three_done = ["DONE 1 1", "DONE 2 2", "DONE 3 3"]
