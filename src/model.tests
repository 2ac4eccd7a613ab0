// A plain model of the queue, which is written from NOTES.md and README.md and calls none of the
// server's code. model_traffic.tests makes up requests for it, and model_days.tests compares the
// two.

pub const office_file = `
  {
    "closing": "17:00",
    "desks": {"a": {"minutes": 1}, "b": {"minutes": 4}},
    "services": {"a": ["a"], "ab": ["a", "b"], "ba": ["b", "a"], "aba": ["a", "b", "a"]}
  }
  `

// Times are minutes of the day.
pub type Request =
  | ticket(service: Text, is_priority: Bool)
  | open(counter: Int, desk: Text)
  | close(counter: Int)
  | call(counter: Int)
  | done(counter: Int, number: Int)
  | send_back(counter: Int, number: Int)
  | skip(counter: Int, number: Int)
  | welcome_back(number: Int)
  | cancel(number: Int)
  | set_lane(number: Int, is_priority: Bool)
  | plan_break(counter: Int, start: Int, end: Int)
  | remove_break(counter: Int, start: Int)

// A service's name spells its route. `counter` is 0 for someone who isn't at one.
pub data Person {
  number: Int,
  is_priority: Bool,
  desks: Text,
  counter: Int = 0,
  is_away: Bool = false,
}

// What the pace depends on, and whether a counter is unattended. Each Int is a counter.
type Event =
  | opened(Int)
  | called(Int)
  | freed(Int)
  | rested(Int)
  | sat_out(Int)
  | finished(Int, is_long: Bool)
  | nobody_waits(desk: Text)

pub type Model {
  daily_minutes_off: List<Int>,
  pub readonly now: Moment = Moment.epoch(),
  latest_date: Int = 0,
  pub readonly issued: Int = 0,
  pub readonly people: List<Person> = [],
  pub readonly counters: Map<Int, Text> = Map(),
  minutes_off: Map<Int, Set<Int>> = Map(),  // Each minute of the day that's in a counter's breaks.
  overtakings: List<(Int, Text)> = [],      // Who was overtaken, and at which desk.
  diary: List<(Moment, Event)> = [],
  steps: List<(Text, Int)> = [],  // The desk and the seconds of each of today's steps that count.
}

pub fn Model.new(daily_minutes_off: List<Int> = []) -> Model { Model { daily_minutes_off } }

// Carries out a request, and returns the reply that it should get.
pub fn Model.answer(edit self, request: Request) -> Text {
  for desk in ["a", "b"] {
    if @line(desk).is_empty() { @note(:nobody_waits(desk)) }
  }

  match request {
    :ticket(service, is_priority) => @give_ticket(service, is_priority)
    :open(counter, desk) => @open(counter, desk)
    :close(counter) => @close(counter)
    :call(counter) => @call(counter)
    :done(counter, number) => @leave_counter(counter, number, is_done: true)
    :send_back(counter, number) | :skip(counter, number) =>
      @leave_counter(counter, number, is_done: false)
    :welcome_back(number) => @welcome_back(number)
    :cancel(number) => @cancel(number)
    :set_lane(number, is_priority) => @set_lane(number, is_priority)
    :plan_break(counter, start, end) => @plan_break(counter, start, end)
    :remove_break(counter, start) => @remove_break(counter, start)
  }
}

fn Model.note(edit self, event: Event) { @diary.push((@now, event)) }

fn Model.line(self, desk: Text) -> List<Person> {
  @people.filter(p => p.counter == 0 and not p.is_away and p.desks.starts_with(desk))
}

// ## Visitors

fn Model.give_ticket(edit self, service: Text, is_priority: Bool) -> Text {
  @issued += 1
  @people.push(Person { number: @issued, is_priority, desks: service })
  "OK {@issued}"
}

fn Model.welcome_back(edit self, number: Int) -> Text {
  edit person = @people.first_where(p => p.number == number) else return "ERR no_such_number"
  if not person.is_away { return "ERR not_away" }
  person.is_away = false
  "OK next={person.desks[..1]}"
}

fn Model.cancel(edit self, number: Int) -> Text {
  if not @people.any(p => p.number == number) { return "ERR no_such_number" }
  @people.retain(p => p.number != number)
  "OK"
}

fn Model.set_lane(edit self, number: Int, is_priority: Bool) -> Text {
  edit person = @people.first_where(p => p.number == number) else return "ERR no_such_number"
  person.is_priority = is_priority
  "OK"
}

// ## Counters and calls

fn Model.open(edit self, counter: Int, desk: Text) -> Text {
  if @counters.get(counter) is some(own) {
    return if own == desk { "OK" } else { "ERR counter_in_use" }
  }

  @counters[counter] = desk
  @minutes_off[counter] = Set.of(@daily_minutes_off)
  @note(:opened(counter))
  "OK"
}

fn Model.close(edit self, counter: Int) -> Text {
  @counters.swap_remove(counter)
  for edit person in @people {
    if person.counter == counter { person.counter = 0 }
  }

  "OK"
}

fn Model.may_pass(self, person: Person, senior: Person, desk: Text) -> Bool {
  times = @overtakings.count(each => each.0 == senior.number and each.1 == desk)
  person.is_priority and not senior.is_priority and times < 3
}

fn Model.call(edit self, counter: Int) -> Text {
  desk = @counters.get(counter) else return "ERR counter_closed"
  if @people.first_where(p => p.counter == counter) is some(same) { return "OK {same.number}" }
  if @minutes_off[counter].has(@minute()) { return "ERR on_break" }

  line = @line(desk)
  eligible = line.filter(p => line.all(q => q.number >= p.number or @may_pass(p, q, desk)))
  next = eligible.min_by(p => (not p.is_priority, p.number)) else return "ERR nobody_waiting"
  for person in line {
    if person.number < next.number { @overtakings.push((person.number, desk)) }
  }

  for edit person in @people {
    if person.number == next.number { person.counter = counter }
  }

  @note(:called(counter))
  "OK {next.number}"
}

fn Model.leave_counter(edit self, counter: Int, number: Int, is_done: Bool) -> Text {
  at = @people.find_where(p => p.number == number and p.counter == counter)
    else return "ERR not_at_counter"
  if is_done { @time_step(counter, copy @people[at].desks[..1]) }
  @people[at].counter = 0
  @people[at].is_away = not is_done
  @note(:freed(counter))
  if not is_done { return "OK" }

  rest = copy @people[at].desks[1..]
  @people[at].desks = rest
  @people.retain(p => p.desks != "")
  if rest == "" { "OK finished" } else { "OK next={rest[..1]}" }
}

// ## The pace, and unattended counters

// Reads back through the diary, to find when this step began, and whether it counts.
fn Model.time_step(edit self, counter: Int, desk: Text) {
  call = @diary.find_last_where(each => each.1 == :called(counter)) else panic("nobody was called")
  before_call = @diary[..call].last_where(each => match each.1 {
    :opened(at) | :called(at) | :freed(at) | :rested(at) => at == counter
    :nobody_waits(at) => at == desk
    :finished(_, _) | :sat_out(_) => false
  })

  began = if before_call is some((freed, :freed(_))) { freed } else { @diary[call].0 }
  seconds = (@now - began).seconds()
  is_long = seconds > 60 * if desk == "a" { 17 } else { 23 }
  previous = @diary.last_where(each => each.1 is :opened(at) | :finished(at, _) and at == counter)
  follows_long = previous is some((_, :finished(_, true)))
  if seconds >= 30 and (follows_long or not is_long) {
    @steps.push((desk, seconds))
    for other in @could_call(desk) { @note(:sat_out(other)) }
  }

  @note(:finished(counter, is_long))
}

pub fn Model.pace(self, desk: Text, minutes: Int) -> Duration {
  steps = List.filled(10, 60 * minutes) + @steps.filter(each => each.0 == desk).map(each => each.1)
  1s * steps.last_items(10).sorted()[1..9].sum() / 8
}

// Returns the desk's counters that could call someone now.
fn Model.could_call(self, desk: Text) -> List<Int> {
  @counters.keys().filter(counter => {
    @counters[counter] == desk
      and not @people.any(p => p.counter == counter)
      and not @minutes_off[counter].has(@minute())
      and not @line(desk).is_empty()
  })
}

pub fn Model.is_unattended(self, counter: Int) -> Bool {
  afresh = @diary.find_last_where(each => each.1 is :opened(at) | :called(at) and at == counter)
    else panic("the counter isn't open")
  @diary[afresh..].count(each => each.1 == :sat_out(counter)) >= 10
}

// ## Breaks

// A break is a run of minutes off. This returns the start and the end of each that isn't over.
pub fn Model.breaks(self, counter: Int) -> List<(Int, Int)> {
  off = @minutes_off[counter]
  starts = off.filter(minute => not off.has(minute - 1)).keys().sorted()
  lasts = off.filter(minute => not off.has(minute + 1)).keys().sorted()
  List.filled_by(starts.size, i => (starts[i], lasts[i] + 1)).filter(each => each.1 > @minute())
}

fn Model.plan_break(edit self, counter: Int, start: Int, end: Int) -> Text {
  if not @counters.has(counter) { return "ERR counter_closed" }
  if end <= @minute() { return "ERR break_over" }

  var off = Set<Int>()
  for each in @breaks(counter) + [(start, end)] {
    for minute in each.0..each.1 { off.add(minute) }
  }

  before = replace(edit @minutes_off[counter], off)
  if @breaks(counter).size <= 8 { return "OK" }
  @minutes_off[counter] = before
  "ERR too_many_breaks"
}

fn Model.remove_break(edit self, counter: Int, start: Int) -> Text {
  if not @counters.has(counter) { return "ERR counter_closed" }
  breaks = @breaks(counter)
  (_, end) = breaks.first_where(each => each.0 == start) else return "ERR no_such_break"
  @minutes_off[counter].retain(minute => not (start <= minute < end))
  "OK"
}

// ## Time

// The minute of the day in Nepal.
pub fn Model.minute(self) -> Int { (@now.seconds() / 60 + 345) % 1_440 }

// The date in Nepal, in days since 1970.
fn Model.date(self) -> Int { (@now.seconds() / 60 + 345) / 1_440 }

// Looks at every counter in every minute that passes, to see if it's on a break. So with breaks,
// the pause mustn't be negative. The clock is never days behind here, so a night is just a date
// that it hasn't shown before.
pub fn Model.pass_time(edit self, pause: Duration) {
  first = @minute()
  @now += pause
  for minute in first..=@minute() {
    for counter in @counters.keys() {
      if @minutes_off[counter].has(minute) { @note(:rested(counter)) }
    }
  }

  if @date() > @latest_date { @pass_night() }
}

fn Model.pass_night(edit self) {
  @latest_date = @date()
  @counters.clear()
  @steps.clear()
  for edit person in @people { person = Person { ..person, counter: 0, is_away: true } }
}
