// Makes up the requests of a random day. It reads the model only to aim them, and has no rules.
import random
import ./model { Model, Person, Request }

// How often each kind of clerk sends each command. One who is absent seldom calls, and those who
// are diligent mostly call and finish, so that together they leave a counter unattended.
table Verb     | plain: Int | changes_lanes: Int | plans_breaks: Int | diligent: Int | absent: Int {
  ticket       | 4          | 4                  | 4                 | 800           | 800
  open         | 2          | 2                  | 2                 | 400           | 400
  close        | 1          | 1                  | 1                 | 50            | 1
  call         | 6          | 6                  | 6                 | 1_200         | 24
  done         | 5          | 5                  | 5                 | 1_000         | 1_000
  send_back    | 1          | 1                  | 1                 | 50            | 50
  skip         | 1          | 1                  | 1                 | 50            | 50
  welcome_back | 3          | 3                  | 3                 | 600           | 600
  cancel       | 1          | 1                  | 1                 | 50            | 50
  set_lane     | 0          | 6                  | 0                 | 0             | 0
  plan_break   | 0          | 0                  | 6                 | 111           | 111
  remove_break | 0          | 0                  | 2                 | 37            | 37
}

pub type Clerk = plain | changes_lanes | plans_breaks | diligent | absent

fn Clerk.weight_of(self, verb: Verb) -> Int {
  match self {
    :plain => verb.plain
    :changes_lanes => verb.changes_lanes
    :plans_breaks => verb.plans_breaks
    :diligent => verb.diligent
    :absent => verb.absent
  }
}

pub data Traffic {
  clerks: [Clerk; 3],  // They're at counters 1, 2 and 3.
  crowd: Int = 1_000,  // With this many people, one is canceled for each that would have come.
}

// Returns a counter, and the command that its clerk sends.
fn Traffic.draw_verb(self, edit rng: random.Rng) -> (Int, Verb) {
  var drawn = rng.below(@clerks.sum(clerk => Verb.all.sum(verb => clerk.weight_of(verb))))
  for i, clerk in @clerks {
    for verb in Verb.all {
      drawn -= clerk.weight_of(verb)
      if drawn < 0 { return (i + 1, verb) }
    }
  }

  panic("less was drawn than the sum of the weights")
}

pub fn Traffic.draw(self, model: Model, edit rng: random.Rng) -> Request {
  (counter, verb) = @draw_verb(edit rng)
  people = model.people
  match verb {
    :ticket if people.size >= @crowd => :cancel(people[rng.below(people.size)].number)
    :ticket => :ticket(["a", "ab", "ba", "aba"][rng.below(4)], rng.below(5) < 2)
    :open => :open(counter, ["a", "b"][rng.below(2)])
    :close => :close(counter)
    :call => :call(counter)
    :done => :done(counter, number_for(counter, model, edit rng))
    :send_back => :send_back(counter, number_for(counter, model, edit rng))
    :skip => :skip(counter, number_for(counter, model, edit rng))
    :welcome_back => :welcome_back(number_among(people.filter(p => p.is_away), model, edit rng))
    :cancel => :cancel(any_number(model, edit rng))
    :set_lane => :set_lane(number_among(people, model, edit rng), rng.below(2) == 0)
    :plan_break => {
      start = any_start(model, edit rng)
      :plan_break(counter, start, min(start + 1 + rng.below(10), 1_440))
    }
    :remove_break => :remove_break(counter, start_for(counter, model, edit rng))
  }
}

// This may be a number that has left, or the next to be given.
fn any_number(model: Model, edit rng: random.Rng) -> Int { 1 + rng.below(model.issued + 1) }

// This is usually the number that's at the counter.
fn number_for(counter: Int, model: Model, edit rng: random.Rng) -> Int {
  if rng.below(8) == 0 { return any_number(model, edit rng) }
  model.people.first_where(p => p.counter == counter)?.number else any_number(model, edit rng)
}

// This is usually the number of one of these people.
fn number_among(people: [Person], model: Model, edit rng: random.Rng) -> Int {
  people.get(rng.below(people.size + 1))?.number else any_number(model, edit rng)
}

// Half of these are within minutes of now, on either side.
fn any_start(model: Model, edit rng: random.Rng) -> Int {
  (model.minute() - 8 + rng.below([20, 1_000][rng.below(2)])).clamp(0, 1_439)
}

// This is usually the start of the counter's next break.
fn start_for(counter: Int, model: Model, edit rng: random.Rng) -> Int {
  is_aimed = model.counters.has(counter) and rng.below(3) > 0
  if is_aimed and model.breaks(counter).first() is some(next) { return next.0 }
  any_start(model, edit rng)
}

// Returns the request as a clerk would type it.
pub fn line_of(request: Request) -> Text {
  match request {
    :ticket(service, false) => "TICKET {service}"
    :ticket(service, true) => "TICKET {service} priority"
    :open(counter, desk) => "OPEN {counter} {desk}"
    :close(counter) => "CLOSE {counter}"
    :call(counter) => "CALL {counter}"
    :done(counter, number) => "DONE {counter} {number}"
    :send_back(counter, number) => "SENDBACK {counter} {number} a copy"
    :skip(counter, number) => "SKIP {counter} {number}"
    :welcome_back(number) => "RETURN {number}"
    :cancel(number) => "CANCEL {number}"
    :set_lane(number, false) => "LANE {number} ordinary"
    :set_lane(number, true) => "LANE {number} priority"
    :plan_break(counter, start, end) => "BREAK {counter} {clock_face(start)}-{clock_face(end)}"
    :remove_break(counter, start) => "UNBREAK {counter} {clock_face(start)}"
  }
}

pub fn clock_face(minute: Int) -> Text { "{(minute / 60).zero_pad(2)}:{(minute % 60).zero_pad(2)}" }
