// Plays the real queue out, and compares what happens with what the board said would happen.
import json
import random
import ./commands
import ./protocol

// A quarter of each pace is a whole number of minutes.
const office_file = `
  {
    "closing": "CLOSING",
    "utc_offset_minutes": 0,
    "desks": {"a": {"minutes": 4}, "b": {"minutes": 8}, "c": {"minutes": 12}},
    "services": {"a": ["a"], "ab": ["a", "b"], "cb": ["c", "b"], "bab": ["b", "a", "b"], "bca": ["b", "c", "a"]}
  }
  `

const noon = Moment.epoch() + 12h

data Hall { office: Office, state: State = State.new() }

// Returns whether the command was accepted.
fn Hall.send(edit self, request: Str, now: Moment) -> Bool {
  :command(command) = protocol.parse(request) else panic("not a command")
  _ = commands.run(edit @state, @office, command, @office.instant(now)) catch _ { return false }
  true
}

fn Hall.pace_for(self, visitor: Visitor) -> Duration { 1m * @office.desks[visitor.desk()].minutes }

// Leaves a hall in the middle of its day: some are at counters, even for too long, some have been
// overtaken, some are away or have come back, and a desk may have no counter.
fn Hall.play_morning(edit self, edit rng: random.Rng) {
  for _ in 0..250 {
    counter = 1 + rng.below(6)
    desk = ["a", "b", "c"][counter % 3]
    service = ["a", "ab", "cb", "bab", "bca"][rng.below(5)]
    serving = @state.hall().entry_list().first_where(entry => {
      entry.value.place is :called(at, _) and at == Counter(counter)
    })

    _ = match (rng.below(16), serving) {
      (0..=2, _) => @send("TICKET {service} {["", "priority"][rng.below(2)]}", noon)
      (3..=4, _) => @send("OPEN {counter} {desk}", noon)
      (5, _) => @send("CLOSE {counter}", noon)
      (6..=7, _) => @send("RETURN {1 + rng.below(@state.next_number)}", noon)
      (_, none) => @send("CALL {counter}", noon - 1m * rng.below(14))
      (8, some(entry)) => @send("SENDBACK {counter} {entry.key} photo", noon)
      (9, some(entry)) => @send("SKIP {counter} {entry.key}", noon)
      (_, some(entry)) => {
        // The step takes its usual time, with any gap before it, so the desk's pace stays the same.
        :called(_, since) = entry.value.place else panic("they're at the counter")
        began = @state.counters.get(Counter(counter))?.gap_began else since
        @send("DONE {counter} {entry.key}", began + @pace_for(entry.value))
      }
    }
  }
}

// Most of these start in the two hours after noon, and a few last until midnight.
fn any_break(edit rng: random.Rng) -> breaks.Break {
  start = 11 * 60 + 30 + rng.below(150)
  end = if rng.below(20) == 0 { 24 * 60 } else { start + 1 + rng.below(40) }
  breaks.Break { start: breaks.Minute(start), end: breaks.Minute(end) }
}

fn Hall.plan_breaks(edit self, edit rng: random.Rng) {
  for _ in 0..rng.below(3) { @office.breaks.push(any_break(edit rng)) }
  for _ in 0..rng.below(12) {
    _ = @send("BREAK {1 + rng.below(6)} {any_break(edit rng)}", noon - 15m)
  }
}

fn Hall.change_lanes(edit self, edit rng: random.Rng) {
  for number in @state.visitors.all().keys() {
    if rng.below(3) > 0 { continue }
    expect @send("LANE {number} {["priority", "ordinary"][rng.below(2)]}", noon)
  }
}

// Counted from noon.
data Visit { called: Duration, done: Duration = 0s }

// Runs the queue as NOTES.md says that the forecast assumes, with each minute's work taking
// `work_minute`. The clock moves on by a `tick` at a time.
fn Hall.play_afternoon(
  edit self,
  work_minute: Duration = 1m,
  tick: Duration = 1m,
) -> Map<Number, Visit> {
  for (counter, open) in @state.counters.all().to_list() {
    if open.is_unattended() { expect @send("CLOSE {counter}", noon) }
  }

  for i, desk in ["a", "b", "c"] {
    if not @state.counters.all().values().any(open => open.desk == desk) {
      expect @send("OPEN {100 + i} {desk}", noon)
    }
  }

  var visits = Map<Number, Visit>(), now = noon
  while not @state.hall().is_empty() {
    for number, visitor in @state.hall() {
      :called(counter, since) = visitor.place else continue
      began = max(since, noon)
      worked = 1m * ((now - began) / work_minute)
      if began - since + worked < @pace_for(visitor) or worked < @pace_for(visitor) / 4 { continue }
      expect @send("DONE {counter} {number}", now)
      visits[number].done = now - noon
    }

    for counter in @state.counters.all().keys() {
      number = @state.call(counter, @office.instant(now)) catch :nobody_waiting | :on_break {
        continue
      }

      if not visits.has(number) { visits[number] = Visit { called: now - noon } }
    }

    now += tick
  }

  visits
}

test "from any hall, the board's times come true, and it warns just those who finish late" (
  seed: u32,
) {
  var rng = random.new(seed)
  hours_left = rng.below(4)
  var hall = Hall {
    office: json.decode<Office>(office_file.replace("CLOSING", "{12 + hours_left}:00")),
  }

  hall.play_morning(edit rng)
  if each(false, true) { hall.plan_breaks(edit rng) }
  if each(false, true) { hall.change_lanes(edit rng) }
  board = Board(Frozen.of(copy hall.state), hall.office, noon)

  visits = hall.play_afternoon()
  expect board.text.count("VISITOR") == visits.size
  for number, visit in visits {
    line = board.line_for(number)
    expect board.text.lines().has(line)
    expect line.contains(" call_in={visit.called / 1m} done_in={visit.done / 1m} ")
    expect line.contains("outlook=late") == (visit.done > 1h * hours_left)
  }
}

test "from any hall, just those with a quarter to spare who finish on a slow day too are ok" (
  seed: u32,
) {
  set_time_limit(120s)
  var rng = random.new(seed)
  hours_left = 1 + rng.below(5)
  var hall = Hall {
    office: json.decode<Office>(office_file.replace("CLOSING", "{12 + hours_left}:00")),
  }

  hall.play_morning(edit rng)
  if each(false, true) { hall.plan_breaks(edit rng) }
  board = Board(Frozen.of(copy hall.state), hall.office, noon)

  var slow_hall = copy hall
  slow_visits = slow_hall.play_afternoon(work_minute: 75s, tick: 15s)
  for number, visit in hall.play_afternoon() {
    line = board.line_for(number)
    is_worse = visit.done > 1h * hours_left or line.contains("unstaffed")
    is_at_risk = visit.done * 5 / 4 > 1h * hours_left or slow_visits[number].done > 1h * hours_left
    expect line.contains("outlook=tight") == (is_at_risk and not is_worse)
    expect line.contains("outlook=ok") == (not is_at_risk and not is_worse)
  }
}

test "a morning leaves the kinds of hall that the forecast is to be tried on" {
  var kinds = Set<Text>()
  for seed in 0..8 {
    var rng = random.new(seed)
    var hall = Hall { office: json.decode<Office>(office_file.replace("CLOSING", "17:00")) }
    hall.play_morning(edit rng)
    for visitor in hall.state.visitors.all().values() {
      kinds.add(match visitor.place {
        :waiting => "overtaken {visitor.overtakes_at(visitor.desk())}"
        :called(_, since) => if noon - since > hall.pace_for(visitor) {
          "overrunning"
        } else {
          "called"
        }
        :away(_, _) => "away"
      })
    }

    if Board(Frozen.of(copy hall.state), hall.office, noon).text.contains("unstaffed") {
      kinds.add("unstaffed")
    }
  }

  expect kinds.keys().sorted() == [
    "away", "called", "overrunning", "overtaken 0", "overtaken 1", "overtaken 2", "overtaken 3",
    "unstaffed",
  ]
}
