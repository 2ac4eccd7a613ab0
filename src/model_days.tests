// Compares the commands with the plain model in model.tests, over long random days.
import json
import random
import server/saved_state
import ./board { Board }
import ./commands
import ./model { Model, Request, office_file }
import ./model_traffic { Clerk, clock_face, line_of, Traffic }
import ./office { Office }
import ./pace { Pace }
import ./protocol
import ./state { State }
import ./terms { Counter }

// What to play. One of the `pauses` passes before each request.
data Plan { traffic: Traffic, requests: Int, pauses: List<Duration>, has_daily_lunch: Bool = false }

// The model and the real queue, side by side.
data Pair { office: Office, model: Model, state: State = State.new() }

fn Pair.new(has_daily_lunch: Bool) -> Pair {
  if not has_daily_lunch {
    return Pair { office: json.decode<Office>(office_file), model: Model.new() }
  }

  Pair {
    office: json.decode<Office>(
      office_file.replace(`"closing"`, `"breaks": ["13:00-13:30"], "closing"`)
    ),
    model: Model.new(List.filled_by(30, i => 13 * 60 + i)),
  }
}

fn Pair.pass_time(edit self, pause: Duration) {
  @model.pass_time(pause)
  @state.note_date(@office.date_at(@model.now))
}

// Expects both to give the same reply, and the store's rules to allow the change.
fn Pair.send(edit self, request: Request) {
  line = line_of(request)
  expected = @model.answer(request)
  :command(command) = protocol.parse(line) else panic("the model takes only commands")
  before = copy @state
  reply = commands.run(edit @state, @office, command, @office.instant(@model.now)) catch reason {
    "ERR {reason.name}"
  }

  expect "{line} -> {reply}" == "{line} -> {expected}"

  var tx = saved_state.fake_tx("", Moment.epoch())
  saved_state.run_rules(before, @state, edit tx)
  expect tx.broken_rule is none
}

// Calls `check` after each request.
fn play(plan: Plan, edit rng: random.Rng, check: fn(Pair)) {
  var pair = Pair(plan.has_daily_lunch)
  for _ in 0..plan.requests {
    pair.pass_time(plan.pauses[rng.below(plan.pauses.size)])
    pair.send(plan.traffic.draw(pair.model, edit rng))
    check(pair)
  }
}

// ## What's compared

// Returns the lines of the real queue's board that start with this word.
fn Pair.board_lines(self, word: Str) -> List<Text> {
  board = Board(Frozen.of(copy @state), @office, @model.now)
  board.text.lines().filter(line => line.starts_with(word)).map(line => copy line)
}

fn Pair.compare_paces(self) {
  for name, desk in @office.desks {
    pace = @state.paces.get(name) else Pace.new()
    expect pace.average(1m * desk.minutes) == @model.pace(name, desk.minutes)
  }
}

fn Pair.compare_breaks(self) {
  lines = @board_lines("COUNTER")
  for i, counter in @model.counters.keys().sorted() {
    expected = @model.breaks(counter).map(each => "{clock_face(each.0)}-{clock_face(each.1)}")
    expect lines[i].starts_with("COUNTER {counter} ")
    expect (lines[i].trim_suffix(" unattended").cut_text(" breaks=").1 else "")
      == expected.join(",")
  }
}

// Returns whether any counter is unattended.
fn Pair.compare_unattended(self) -> Bool {
  counters = @model.counters.keys().sorted()
  unattended = counters.filter(counter => @model.is_unattended(counter))
  lines = @board_lines("COUNTER")
  for i, counter in counters {
    expect lines[i].ends_with(" unattended") == unattended.has(counter)
  }

  if unattended.is_empty() { return false }
  var closed = copy self
  for counter in unattended { closed.state.close_counter(Counter(counter)) }
  expect @board_lines("VISITOR") == closed.board_lines("VISITOR")
  true
}

// ## The days

// A negative pause is the clock being set back. 30s is the least that a step can take and count,
// and the last two are the most at each desk without being long.
const pauses: List<Duration> = [0s, 0s, 0s, 400ms, 1s, 20s, 29s, 30s, 1m, 1m, 2m, -3m, 17m, 23m]

test "every reply is the model's, and no rule refuses a fair change" (seed: u32) {
  var rng = random.new(seed)
  clerk = each(Clerk.plain, Clerk.changes_lanes)
  plan = Plan { traffic: Traffic { clerks: [clerk; 3] }, requests: 300, pauses: [0s] }
  play(plan, edit rng, _ => {})
}

// The crowd is small, so that lines often run out. About one pause in 200 is a whole day.
test "after any commands, pauses and nights, each desk's pace is the model's" (seed: u32) {
  var rng = random.new(seed)
  clerk = each(Clerk.plain, Clerk.changes_lanes)
  plan = Plan {
    traffic: Traffic { clerks: [clerk; 3], crowd: 2 + rng.below(10) },
    requests: 400,
    pauses: List.filled(14, pauses).join([]) + [24h],
  }

  play(plan, edit rng, pair => pair.compare_paces())
}

test "with breaks too, every reply, each pace and the board's breaks are the model's" (seed: u32) {
  var rng = random.new(seed)
  plan = Plan {
    traffic: Traffic { clerks: [Clerk.plans_breaks; 3], crowd: 2 + rng.below(10) },
    requests: 400,
    pauses: pauses.map(pause => pause.abs()),
    has_daily_lunch: true,
  }

  play(plan, edit rng, pair => {
    pair.compare_paces()
    pair.compare_breaks()
  })
}

// Plays a day on which one clerk is mostly absent. Returns whether a counter was ever unattended.
fn play_with_absent_clerk(seed: Int) -> Bool {
  var rng = random.new(seed), clerks = [Clerk.diligent; 3], was_any_unattended = false
  clerks[rng.below(3)] = :absent
  plan = Plan {
    traffic: Traffic { clerks, crowd: 5 + rng.below(20) },
    requests: 1_000,
    pauses: pauses.map(pause => pause.abs() / 3),
  }

  play(plan, edit rng, pair => {
    if pair.compare_unattended() { was_any_unattended = true }
  })

  was_any_unattended
}

test "the unattended counters are the model's, and the forecast is as if they were closed" (
  seed: u32,
) {
  _ = play_with_absent_clerk(seed)
}

test "a clerk's absence leaves a counter unattended on many of those days" {
  expect List.filled_by(20, seed => play_with_absent_clerk(seed)).count(was => was) >= 5
}
