// Compares the commands with the plain model in model.tests, over long random days.
import json
import random
import server/saved_state
import ./board { Board }
import ./commands
import ./model { Model, office_file }
import ./model_traffic { Clerk, clock_face, line_of, Traffic }
import ./office { Office }
import ./pace { Pace }
import ./protocol
import ./state { State }
import ./terms { Counter }

// Gives the next request to both the model and the real queue.
fn compare_step(
  edit model: Model,
  edit state: State,
  office: Office,
  traffic: Traffic,
  edit rng: random.Rng,
) {
  drawn = traffic.draw(model, edit rng)
  (request, expected) = (line_of(drawn), model.answer(drawn))
  :command(command) = protocol.parse(request) else panic("the model only makes commands")
  before = copy state
  reply = commands.run(edit state, office, command, model.now) catch reason { "ERR {reason.name}" }
  expect "{request} -> {reply}" == "{request} -> {expected}"

  var tx = saved_state.fake_tx("", Moment.epoch())
  saved_state.run_rules(before, state, edit tx)
  expect tx.broken_rule is none
}

test "every reply is the model's, and no rule refuses a fair change" (seed: u32) {
  office = json.decode<Office>(office_file)
  var rng = random.new(seed)
  var model = Model.new()
  traffic = Traffic { clerks: [each(Clerk.plain, Clerk.changes_lanes); 3] }
  var state = State.new()
  for _ in 0..300 {
    compare_step(edit model, edit state, office, traffic, edit rng)
  }
}

// The times between commands. A negative one is the clock being set back. 30s is the least that a
// step can take and count, and the last two are the most at each desk without being long.
const pauses = [0s, 0s, 0s, 400ms, 1s, 20s, 29s, 30s, 1m, 1m, 2m, -3m, 17m, 23m]

fn compare_paces(model: Model, state: State, office: Office) {
  for name, desk in office.desks {
    pace = state.paces.get(name) else Pace.new()
    expect pace.average(1m * desk.minutes) == model.pace(name, desk.minutes)
  }
}

// The crowd is small, so that lines often run out.
test "after any commands, pauses and nights, each desk's pace is the model's" (seed: u32) {
  office = json.decode<Office>(office_file)
  var rng = random.new(seed), state = State.new()
  var model = Model.new()
  traffic = Traffic {
    clerks: [each(Clerk.plain, Clerk.changes_lanes); 3],
    crowd: 2 + rng.below(10),
  }

  for _ in 0..400 {
    model.watch_for(pauses[rng.below(pauses.size)])
    compare_step(edit model, edit state, office, traffic, edit rng)
    if rng.below(200) == 0 {
      model.pass_night()
      state.begin_day(state.today.plus_days(1) else panic("it's still 1970"))
    }

    compare_paces(model, state, office)
  }
}

// The model sees a break by watching the minutes pass, so its clock only runs forward here.
fn pass_time(edit model: Model, edit state: State, office: Office, pause: Duration) {
  model.watch_for(pause)
  if office.date_at(model.now) != state.today {
    model.pass_night()
    state.begin_day(office.date_at(model.now))
  }
}

test "with breaks too, every reply, each pace and the board's breaks are the model's" (seed: u32) {
  lunch = `"breaks": ["13:00-13:30"], "closing"`
  office = json.decode<Office>(office_file.replace(`"closing"`, lunch))
  var rng = random.new(seed), state = State.new()
  var model = Model.new(List.filled_by(30, i => 13 * 60 + i))
  traffic = Traffic { clerks: [Clerk.plans_breaks; 3], crowd: 2 + rng.below(10) }

  for _ in 0..400 {
    pass_time(edit model, edit state, office, pauses[rng.below(pauses.size)].abs())
    compare_step(edit model, edit state, office, traffic, edit rng)
    compare_paces(model, state, office)

    counter = rng.choice(model.counters.keys()) else continue
    board = Board(Frozen.of(copy state), office, model.now)
    lines = board.text.lines().filter(line => line.starts_with("COUNTER {counter} "))
    expected = model.breaks(counter).map(each => "{clock_face(each.0)}-{clock_face(each.1)}")
    expect (lines[0].trim_suffix(" unattended").cut_text(" breaks=").1 else "")
      == expected.join(",")
  }
}

fn board_lines(state: State, office: Office, now: Moment, kind: Str) -> List<Text> {
  board = Board(Frozen.of(copy state), office, now)
  board.text.lines().filter(line => line.starts_with(kind)).map(line => copy line)
}

// Plays a day on which one clerk is mostly absent. Returns whether a counter was ever unattended.
fn compare_unattended(seed: Int) -> Bool {
  office = json.decode<Office>(office_file)
  var rng = random.new(seed), state = State.new(), was_any_unattended = false
  var model = Model.new()
  var traffic = Traffic { clerks: [Clerk.diligent; 3], crowd: 5 + rng.below(20) }
  traffic.clerks[rng.below(3)] = :absent
  for _ in 0..1_000 {
    pass_time(edit model, edit state, office, pauses[rng.below(pauses.size)].abs() / 3)
    compare_step(edit model, edit state, office, traffic, edit rng)

    var attended = copy state
    lines = board_lines(state, office, model.now, "COUNTER")
    for i, counter in model.counters.keys().sorted() {
      expect lines[i].ends_with(" unattended") == model.is_unattended(counter)
      if model.is_unattended(counter) { attended.close_counter(Counter(counter)) }
    }

    if attended.counters.size() == state.counters.size() { continue }
    was_any_unattended = true
    expect board_lines(state, office, model.now, "VISITOR")
      == board_lines(attended, office, model.now, "VISITOR")
  }

  was_any_unattended
}

test "the unattended counters are the model's, and the forecast is as if they were closed" (
  seed: u32,
) {
  _ = compare_unattended(seed)
}

test "a clerk's absence leaves a counter unattended on many of those days" {
  expect List.filled_by(20, seed => compare_unattended(seed)).count(was => was) >= 5
}
