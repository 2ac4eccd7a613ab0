// Compares the commands with a plain model, which is written from NOTES.md and calls none of their
// code, over long random days.
import json
import random
import server/saved_state
import ./board { Board }
import ./commands
import ./office { Office }
import ./pace { Pace }
import ./protocol
import ./state { State }
import ./terms { Counter }

const office_file = `
  {
    "closing": "17:00",
    "desks": {"a": {"minutes": 1}, "b": {"minutes": 4}},
    "services": {"a": ["a"], "ab": ["a", "b"], "ba": ["b", "a"], "aba": ["a", "b", "a"]}
  }
  `

// A service's name spells its route. `counter` is 0 for someone who isn't at one.
data Person { number: Int, is_priority: Bool, desks: Text, counter: Int = 0, is_away: Bool = false }

// What the pace depends on, and whether a counter is unattended. Each Int is a counter.
type Event =
  | opened(Int)
  | called(Int)
  | freed(Int)
  | rested(Int)
  | sat_out(Int)
  | finished(Int, is_long: Bool)
  | nobody_waits(desk: Text)

data Model {
  crowd: Int = 1_000,  // With this many people, one is canceled for each that would have come.
  now: Moment = Moment.epoch(),
  issued: Int = 0,
  people: List<Person> = [],
  counters: Map<Int, Text> = Map(),
  overtakings: List<(Int, Text)> = [],  // Who was overtaken, and at which desk.
  diary: List<(Moment, Event)> = [],
  steps: List<(Text, Int)> = [],  // The desk and the seconds of each of today's steps that count.
  changes_lanes: Bool = false,
  plans_breaks: Bool = false,
  absent_at: Int? = none,  // This counter seldom calls, and the others mostly call and finish.
  daily_minutes_off: List<Int> = [],
  minutes_off: Map<Int, Set<Int>> = Map(),  // Each minute of the day that's in a counter's breaks.
}

fn Model.note(edit self, event: Event) { @diary.push((@now, event)) }

fn Model.line(self, desk: Text) -> List<Person> {
  @people.filter(p => p.counter == 0 and not p.is_away and p.desks.starts_with(desk))
}

// Returns the desk's counters that could call someone now.
fn Model.could_call(self, desk: Text) -> List<Int> {
  @counters.keys().filter(counter => {
    @counters[counter] == desk
      and not @people.any(p => p.counter == counter)
      and not @minutes_off[counter].has(@minute())
      and not @line(desk).is_empty()
  })
}

fn Model.is_unattended(self, counter: Int) -> Bool {
  afresh = @diary.find_last_where(each => each.1 is :opened(at) | :called(at) and at == counter)
    else panic("the counter isn't open")
  @diary[afresh..].count(each => each.1 == :sat_out(counter)) >= 10
}

// Reads back through the diary, to find when this step began, and whether it counts.
fn Model.time_step(edit self, counter: Int, desk: Text) {
  call = @diary.find_last_where(each => each.1 == :called(counter)) else panic("nobody was called")
  before_call = @diary[..call].last_where(each => match each.1 {
    :opened(at) | :called(at) | :freed(at) | :rested(at) => at == counter
    :nobody_waits(at) => at == desk
    :finished(_, _) | :sat_out(_) => false
  })

  began = if before_call is some((freed, :freed(_))) { freed } else { @diary[call].0 }
  seconds = (@now - began).seconds()
  is_long = seconds > 60 * if desk == "a" { 17 } else { 23 }
  previous = @diary.last_where(each => each.1 is :opened(at) | :finished(at, _) and at == counter)
  follows_long = previous is some((_, :finished(_, true)))
  if seconds >= 30 and (follows_long or not is_long) {
    @steps.push((desk, seconds))
    for other in @could_call(desk) { @note(:sat_out(other)) }
  }

  @note(:finished(counter, is_long))
}

fn Model.pace(self, desk: Text, minutes: Int) -> Duration {
  steps = List.filled(10, 60 * minutes) + @steps.filter(each => each.0 == desk).map(each => each.1)
  1s * steps.last_items(10).sorted()[1..9].sum() / 8
}

fn Model.pass_night(edit self) {
  @counters.clear()
  @steps.clear()
  for edit person in @people { person = Person { ..person, counter: 0, is_away: true } }
}

fn Model.may_pass(self, person: Person, senior: Person, desk: Text) -> Bool {
  times = @overtakings.count(each => each.0 == senior.number and each.1 == desk)
  person.is_priority and not senior.is_priority and times < 3
}

fn Model.call(edit self, counter: Int) -> Text {
  desk = @counters.get(counter) else return "ERR counter_closed"
  if @people.first_where(p => p.counter == counter) is some(same) { return "OK {same.number}" }
  if @minutes_off[counter].has(@minute()) { return "ERR on_break" }

  line = @line(desk)
  eligible = line.filter(p => line.all(q => q.number >= p.number or @may_pass(p, q, desk)))
  next = eligible.min_by(p => (not p.is_priority, p.number)) else return "ERR nobody_waiting"
  for person in line {
    if person.number < next.number { @overtakings.push((person.number, desk)) }
  }

  for edit person in @people {
    if person.number == next.number { person.counter = counter }
  }

  @note(:called(counter))
  "OK {next.number}"
}

fn Model.leave_counter(edit self, counter: Int, number: Int, is_done: Bool) -> Text {
  at = @people.find_where(p => p.number == number and p.counter == counter)
    else return "ERR not_at_counter"
  if is_done { @time_step(counter, copy @people[at].desks[..1]) }
  @people[at].counter = 0
  @people[at].is_away = not is_done
  @note(:freed(counter))
  if not is_done { return "OK" }

  rest = copy @people[at].desks[1..]
  @people[at].desks = rest
  @people.retain(p => p.desks != "")
  if rest == "" { "OK finished" } else { "OK next={rest[..1]}" }
}

// Makes up a request, and carries it out. Returns it, and the reply that it should get.
fn Model.step(edit self, edit rng: random.Rng) -> (Text, Text) {
  for desk in ["a", "b"] {
    if @line(desk).is_empty() { @note(:nobody_waits(desk)) }
  }

  counter = 1 + rng.below(3)
  if @plans_breaks and rng.below(4) == 0 { return @change_breaks(counter, edit rng) }

  anyone = 1 + rng.below(@issued + 1)
  if @changes_lanes and rng.below(5) == 0 {
    return @change_lane(rng.choice(@people.map(p => p.number) + [anyone]) else anyone, edit rng)
  }

  at_counter = @people.first_where(p => p.counter == counter)?.number else anyone
  number = if rng.below(8) == 0 { anyone } else { at_counter }
  match rng.below(24) {
    6..=12 if counter == @absent_at and rng.below(50) > 0 => @step(edit rng)
    6 | 18..=20 if @absent_at is not none and rng.below(4) > 0 => @step(edit rng)
    0..=3 if @people.size >= @crowd => {
      leaver = @people.remove(rng.below(@people.size))
      ("CANCEL {leaver.number}", "OK")
    }
    0..=3 => {
      service: Text = ["a", "ab", "ba", "aba"][rng.below(4)]
      is_priority = rng.below(5) < 2
      @issued += 1
      @people.push(Person { number: @issued, is_priority, desks: service })
      ("TICKET {service}{if is_priority { " priority" } else { "" }}", "OK {@issued}")
    }
    4..=5 => {
      desk: Text = ["a", "b"][rng.below(2)]
      if not @counters.has(counter) {
        @note(:opened(counter))
        @minutes_off[counter] = Set.of(@daily_minutes_off)
      }

      is_in_use = @counters.get_or_insert(counter, desk) != desk
      ("OPEN {counter} {desk}", if is_in_use { "ERR counter_in_use" } else { "OK" })
    }
    6 => {
      @counters.swap_remove(counter)
      for edit person in @people {
        if person.counter == counter { person.counter = 0 }
      }

      ("CLOSE {counter}", "OK")
    }
    7..=12 => ("CALL {counter}", @call(counter))
    13..=17 => ("DONE {counter} {number}", @leave_counter(counter, number, true))
    18 => ("SENDBACK {counter} {number} a copy", @leave_counter(counter, number, false))
    19 => ("SKIP {counter} {number}", @leave_counter(counter, number, false))
    20 => {
      was_there = @people.any(p => p.number == anyone)
      @people.retain(p => p.number != anyone)
      ("CANCEL {anyone}", if was_there { "OK" } else { "ERR no_such_number" })
    }
    else => {
      returner =
        rng.choice(@people.filter(p => p.is_away).map(p => p.number) + [anyone]) else anyone
      ("RETURN {returner}", @welcome_back(returner))
    }
  }
}

fn Model.welcome_back(edit self, number: Int) -> Text {
  edit person = @people.first_where(p => p.number == number) else return "ERR no_such_number"
  if not person.is_away { return "ERR not_away" }
  person.is_away = false
  "OK next={person.desks[..1]}"
}

fn Model.change_lane(edit self, number: Int, edit rng: random.Rng) -> (Text, Text) {
  lane = ["priority", "ordinary"][rng.below(2)]
  request = "LANE {number} {lane}"
  edit person =
    @people.first_where(p => p.number == number) else return (request, "ERR no_such_number")
  person.is_priority = lane == "priority"
  (request, "OK")
}

// The minute of the day in Nepal.
fn Model.minute(self) -> Int { (@now.seconds() / 60 + 345) % 1_440 }

fn clock_face(minute: Int) -> Text { "{(minute / 60).zero_pad(2)}:{(minute % 60).zero_pad(2)}" }

// A break is a run of minutes off. This returns the start and the end of each that isn't over.
fn Model.breaks(self, counter: Int) -> List<(Int, Int)> {
  off = @minutes_off[counter]
  starts = off.filter(minute => not off.has(minute - 1)).keys().sorted()
  lasts = off.filter(minute => not off.has(minute + 1)).keys().sorted()
  List.filled_by(starts.size, i => (starts[i], lasts[i] + 1)).filter(each => each.1 > @minute())
}

fn Model.change_breaks(edit self, counter: Int, edit rng: random.Rng) -> (Text, Text) {
  start = (@minute() - 8 + rng.below([20, 1_000][rng.below(2)])).clamp(0, 1_439)
  if rng.below(4) > 0 {
    end = min(start + 1 + rng.below(10), 1_440)
    request = "BREAK {counter} {clock_face(start)}-{clock_face(end)}"
    return (request, @plan_break(counter, start, end))
  }

  is_aimed = @counters.has(counter) and rng.below(3) > 0
  chosen = if is_aimed and @breaks(counter).first() is some(next) { next.0 } else { start }
  ("UNBREAK {counter} {clock_face(chosen)}", @remove_break(counter, chosen))
}

fn Model.plan_break(edit self, counter: Int, start: Int, end: Int) -> Text {
  if not @counters.has(counter) { return "ERR counter_closed" }
  if end <= @minute() { return "ERR break_over" }

  var off = Set<Int>()
  for each in @breaks(counter) + [(start, end)] {
    for minute in each.0..each.1 { off.add(minute) }
  }

  before = replace(edit @minutes_off[counter], off)
  if @breaks(counter).size <= 8 { return "OK" }
  @minutes_off[counter] = before
  "ERR too_many_breaks"
}

fn Model.remove_break(edit self, counter: Int, start: Int) -> Text {
  if not @counters.has(counter) { return "ERR counter_closed" }
  breaks = @breaks(counter)
  (_, end) = breaks.first_where(each => each.0 == start) else return "ERR no_such_break"
  @minutes_off[counter].retain(minute => not (start <= minute < end))
  "OK"
}

// Looks at every counter in every minute that passes, to see if it's on a break.
fn Model.watch_for(edit self, pause: Duration) {
  first = @minute()
  @now += pause
  for minute in first..=@minute() {
    for counter in @counters.keys() {
      if @minutes_off[counter].has(minute) { @note(:rested(counter)) }
    }
  }
}

// Gives the model's next request to the real queue too.
fn compare_step(edit model: Model, edit state: State, office: Office, edit rng: random.Rng) {
  (request, expected) = model.step(edit rng)
  :command(command) = protocol.parse(request) else panic("the model only makes commands")
  before = copy state
  reply = commands.run(edit state, office, command, model.now) catch reason { "ERR {reason.name}" }
  expect "{request} -> {reply}" == "{request} -> {expected}"

  var tx = saved_state.fake_tx("", Moment.epoch())
  saved_state.run_rules(before, state, edit tx)
  expect tx.broken_rule is none
}

test "every reply is the model's, and no rule refuses a fair change" (seed: u32) {
  office = json.decode<Office>(office_file)
  var rng = random.new(seed)
  var model = Model { changes_lanes: each(false, true) }
  var state = State.new()
  for _ in 0..300 { compare_step(edit model, edit state, office, edit rng) }
}

// The times between commands. A negative one is the clock being set back. 30s is the least that a
// step can take and count, and the last two are the most at each desk without being long.
const pauses = [0s, 0s, 0s, 400ms, 1s, 20s, 29s, 30s, 1m, 1m, 2m, -3m, 17m, 23m]

fn compare_paces(model: Model, state: State, office: Office) {
  for name, desk in office.desks {
    pace = state.paces.get(name) else Pace.new()
    expect pace.average(1m * desk.minutes) == model.pace(name, desk.minutes)
  }
}

// The crowd is small, so that lines often run out.
test "after any commands, pauses and nights, each desk's pace is the model's" (seed: u32) {
  office = json.decode<Office>(office_file)
  var rng = random.new(seed), state = State.new()
  var model = Model { crowd: 2 + rng.below(10), changes_lanes: each(false, true) }
  for _ in 0..400 {
    model.now += pauses[rng.below(pauses.size)]
    compare_step(edit model, edit state, office, edit rng)
    if rng.below(200) == 0 {
      model.pass_night()
      state.begin_day(state.today.plus_days(1) else panic("it's still 1970"))
    }

    compare_paces(model, state, office)
  }
}

// The model sees a break by watching the minutes pass, so its clock only runs forward here.
fn pass_time(edit model: Model, edit state: State, office: Office, pause: Duration) {
  model.watch_for(pause)
  if office.date_at(model.now) != state.today {
    model.pass_night()
    state.begin_day(office.date_at(model.now))
  }
}

test "with breaks too, every reply, each pace and the board's breaks are the model's" (seed: u32) {
  lunch = `"breaks": ["13:00-13:30"], "closing"`
  office = json.decode<Office>(office_file.replace(`"closing"`, lunch))
  var rng = random.new(seed), state = State.new()
  var model = Model {
    crowd: 2 + rng.below(10),
    plans_breaks: true,
    daily_minutes_off: List.filled_by(30, i => 13 * 60 + i),
  }

  for _ in 0..400 {
    pass_time(edit model, edit state, office, pauses[rng.below(pauses.size)].abs())
    compare_step(edit model, edit state, office, edit rng)
    compare_paces(model, state, office)

    counter = rng.choice(model.counters.keys()) else continue
    board = Board(Frozen.of(copy state), office, model.now)
    lines = board.text.lines().filter(line => line.starts_with("COUNTER {counter} "))
    expected = model.breaks(counter).map(each => "{clock_face(each.0)}-{clock_face(each.1)}")
    expect (lines[0].trim_suffix(" unattended").cut_text(" breaks=").1 else "")
      == expected.join(",")
  }
}

fn board_lines(state: State, office: Office, now: Moment, kind: Str) -> List<Text> {
  board = Board(Frozen.of(copy state), office, now)
  board.text.lines().filter(line => line.starts_with(kind)).map(line => copy line)
}

// Plays a day on which one clerk is mostly absent. Returns whether a counter was ever unattended.
fn compare_unattended(seed: Int) -> Bool {
  office = json.decode<Office>(office_file)
  var rng = random.new(seed), state = State.new(), was_any_unattended = false
  var model = Model { crowd: 5 + rng.below(20), absent_at: 1 + rng.below(3) }
  for _ in 0..1_000 {
    model.plans_breaks = rng.below(8) == 0
    pass_time(edit model, edit state, office, pauses[rng.below(pauses.size)].abs() / 3)
    compare_step(edit model, edit state, office, edit rng)

    var attended = copy state
    lines = board_lines(state, office, model.now, "COUNTER")
    for i, counter in model.counters.keys().sorted() {
      expect lines[i].ends_with(" unattended") == model.is_unattended(counter)
      if model.is_unattended(counter) { attended.close_counter(Counter(counter)) }
    }

    if attended.counters.size() == state.counters.size() { continue }
    was_any_unattended = true
    expect board_lines(state, office, model.now, "VISITOR")
      == board_lines(attended, office, model.now, "VISITOR")
  }

  was_any_unattended
}

test "the unattended counters are the model's, and the forecast is as if they were closed" (
  seed: u32,
) {
  _ = compare_unattended(seed)
}

test "a clerk's absence leaves a counter unattended on many of those days" {
  expect List.filled_by(20, seed => compare_unattended(seed)).count(was => was) >= 5
}
