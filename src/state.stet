// The saved queue, and the changes that can be made to it. A change that fails is discarded whole.
part state_attendance, state_breaks, state_calls, state_rules, state_timing

import time
import server/saved_state
import server/store
import ./breaks { Break, Breaks, Minute }
import ./line { Waiter }
import ./office { Desk }
import ./pace { is_long, Pace }
import ./promises
import ./rejection { Rejection }
import ./terms { Counter, Name, NightCount, Number }
import ./visitor { Absence, Visitor }

// These are quotas, far above what an office needs. The first bounds the work of a forecast.
const max_in_hall = 2_000
const max_visitors = 100_000  // This includes those who are away.

// How many nights a number outlasts for someone who missed their call, or was still waiting at
// night. One that's waiting for a paper is kept for good.
const nights_kept = 30
const max_lapses_per_night = 10_000  // This keeps the change short. Any others lapse later.

const max_days_shut = 14  // This is longer than the Dashain holidays.

pub data OpenCounter {
  desk: Name,

  // When the step that's under way began, or the next one if the counter is free. It's none if that
  // step is timed from its CALL.
  gap_began: Moment? = none,

  was_last_step_long: Bool = false,

  // These are joined, and in order. Nothing is saved when one ends, so some may be over.
  breaks: Breaks = [],

  steps_sat_out: StepsSatOut = 0,  // Since it opened, or last called a new number.
}

pub data VisitorIndexes {
  line: store.Index<Name>,
  counter: store.Index<Counter>,
  lapsing: store.Index<NightCount>,
}

pub VisitorIndexes is store.Indexes<Number, Visitor> {
  fn add_keys(edit self, _number: Number, visitor: Visitor) {
    match visitor.place {
      :waiting => @line.add(visitor.desk())
      :called(counter, _) => @counter.add_unique(counter)
      :away(:missed_call | :overnight, since) => @lapsing.add(since)
      :away(:missing_paper(_), _) => {}
    }
  }
}

pub type State {
  pub readonly revision: Int = 0,  // Counts the changes, to tell when a board is out of date.
  pub readonly next_number: Number = 1,

  // The latest date that the clock has ever shown, and the one that it showed last. They differ
  // once it has been set back.
  pub readonly latest_date: time.Date = time.Date { year: 1970, month: 1, day: 1 },
  pub readonly clock_date: time.Date = time.Date { year: 1970, month: 1, day: 1 },

  pub readonly nights: NightCount = 0,  // Each night adds one, however far the date moves.

  // Everyone whose application is unfinished.
  pub readonly visitors: store.Table<Number, Visitor, store.InMemory, VisitorIndexes> =
    store.Table(max_rows: max_visitors),

  pub readonly counters: store.Table<Counter, OpenCounter> = store.Table(),
  pub readonly paces: store.Table<Name, Pace> = store.Table(),
}

// Two fields are saved under the names that they first had.
pub State is store.Tables {
  latest_date as "today"
  nights as "day"
}

pub const database = saved_state.Database<State>.new()

pub fn State.new() -> State { State {} }

// ## Visitors

// Returns everyone who is waiting or at a counter, by number.
pub fn State.hall(self) -> Map<Number, Visitor> {
  Map.of_pairs(@hall_numbers().map(number => {
    (number, @visitors.get(number) else panic("an index has only numbers that are in the table"))
  }))
}

pub fn State.hall_numbers(self) -> List<Number> {
  claim result.strictly_sorted((a, b) => a < b)
  claim every number: Number { result.has(number) == @is_in_hall(number) }

  var numbers = @visitors.all_by(it => it.line).keys() + @visitors.all_by(it => it.counter).keys()
  numbers.sort()
  numbers.dedup()  // Nobody is listed twice, but a proof doesn't know that of an index.
  numbers
}

spec fn State.is_in_hall(self, number: Number) -> Bool {
  @visitors.row(number)?.place is some(:waiting | :called(_, _))
}

fn State.check_room_in_hall(self) {
  present = @visitors.all_by(it => it.line).count() + @visitors.all_by(it => it.counter).count()
  if present >= max_in_hall { fail Rejection.full }
}

pub fn State.admit(edit self, visitor: Visitor) -> Number {
  claim if succeeds { promises.leaves_out_idle_time(old self, self) }

  @check_room_in_hall()
  if @visitors.size() >= max_visitors { fail Rejection.full }
  number = @next_number
  @visitors.insert(number, visitor)
  @next_number += 1
  number
}

pub fn State.visitor(self, number: Number) -> Visitor {
  @visitors.get(number) else fail Rejection.no_such_number
}

// Puts someone who was away back in line, and returns their desk.
pub fn State.welcome_back(edit self, number: Number) -> Name {
  claim if succeeds { promises.leaves_out_idle_time(old self, self) }

  // They wait under the same number, at the same desk, and nobody else is affected.
  claim if succeeds {
    (old @visitors).row(number) is some(was)
      and @visitors.row(number) is some(now)
      and now.place is :waiting
      and now.has_standing_of(was)
      and @visitors.differs_only_at(old @visitors, number)
  }

  // However long they were away, only a full hall can make them wait to get back in.
  claim if (old @visitors).row(number)?.place is some(:away(_, _)) { succeeds or fails :full }

  var visitor = @visitor(number)
  if visitor.place is not :away(_, _) { fail Rejection.not_away }
  @check_room_in_hall()
  visitor.rejoin_line()
  @visitors.put(number, visitor)
  visitor.desk()
}

pub fn State.cancel(edit self, number: Number) {
  claim if succeeds { promises.leaves_out_idle_time(old self, self) }

  visitor = @visitor(number)
  @visitors.remove(number)
  match visitor.place {
    :waiting => @drop_gaps_if_idle(visitor.desk())
    :called(counter, _) => @drop_gap(counter)
    :away(_, _) => {}
  }
}

// This gives no place in the line by itself. The next CALL goes by the lane, and so keeps the limit
// on overtaking.
pub fn State.set_lane(edit self, number: Number, is_priority: Bool) {
  var visitor = @visitor(number)
  visitor.set_lane(is_priority)
  @visitors.put(number, visitor)
}

// Changes a visitor who is known to exist.
fn State.edit_visitor(edit self, number: Number, change: fn(edit Visitor)) {
  if not @visitors.update(number, visitor => change(edit visitor)) {
    panic("the visitor was found earlier in this change")
  }
}

// ## Counters

fn State.number_at(self, counter: Counter) -> Number? {
  (number, _) = try @visitors.find(it => it.counter, counter)
  number
}

// A clerk names the number as well as the counter, so that a command that's sent twice can't act on
// the next visitor.
fn State.visitor_at(self, counter: Counter, number: Number) -> Visitor {
  visitor = @visitors.get(number) else fail Rejection.not_at_counter
  if visitor.place is :called(at, _) and at == counter { return visitor }
  fail Rejection.not_at_counter
}

pub fn State.open_counter(edit self, counter: Counter, desk: Name, daily: Breaks = []) {
  match @counters.get(counter) {
    some(open) => if open.desk != desk { fail Rejection.counter_in_use }
    none => @counters.put(counter, OpenCounter { desk, breaks: daily })
  }
}

// Someone who was at the counter goes back to their place in the line.
pub fn State.close_counter(edit self, counter: Counter) {
  if @number_at(counter) is some(number) { @edit_visitor(number, visitor => visitor.rejoin_line()) }
  @counters.remove(counter)
}

// Returns the visitor's next desk, or none if that was their last. `time` is what the office's
// clock shows `now`, counted from midnight.
pub fn State.finish_step(
  edit self,
  counter: Counter,
  number: Number,
  desks: Map<Name, Desk>,
  now: Moment,
  time: Duration,
) -> Name? {
  claim if succeeds { promises.leaves_out_idle_time(old self, self) }
  claim if succeeds {
    promises.counts_steps_sat_out(old self, desks, :done(counter, number), now, time, self)
  }

  var visitor = @visitor_at(counter, number)
  :called(_, since) = visitor.place else panic("the visitor is at a counter")
  desk = visitor.desk()
  next_desk: Name? = visitor.route.get(1)
  was_counted = @time_step(counter, desk, 1m * desks[desk].minutes, since, now)
  prove every each: Counter {
    promises.could_call(self, each, desk, time) == promises.could_call(old self, each, desk, time)
  }

  if was_counted { @count_sitting_out(desk, time) }

  if next_desk is none {
    @visitors.remove(number)
  } else {
    visitor.move_to_next_desk()
    @visitors.put(number, visitor)
  }

  @begin_gap(counter, now)
  prove @visitors.differs_only_at(old @visitors, number)
  prove every other: Counter {
    if other != counter {
      promises.gap_began(self, other) == promises.gap_began(old self, other)
        and @counters.row(other)?.desk == (old @counters).row(other)?.desk
    }
  }

  next_desk
}

// Frees the counter. The visitor is in no line until they come back.
pub fn State.send_away(edit self, counter: Counter, number: Number, absence: Absence, now: Moment) {
  claim if succeeds { promises.leaves_out_idle_time(old self, self) }

  claim if succeeds {
    (old @visitors).row(number) is some(was)
      and @visitors.row(number) is some(sent)
      and sent.place is :away(_, _)
      and sent.has_standing_of(was)
      and @visitors.differs_only_at(old @visitors, number)
  }

  var visitor = @visitor_at(counter, number)
  visitor.step_out(absence, @nights)
  @visitors.put(number, visitor)
  @begin_gap(counter, now)
}

// ## Nights

// Whether a night has passed, now that the clock shows this date. A clock that's behind
// `latest_date` is either wrong now or was wrong before. Its midnights count in both cases, but
// it's taken to have been corrected if it leaps ahead or returns to `latest_date`, and that mustn't
// clear the hall.
pub fn State.is_night(self, date: time.Date) -> Bool {
  claim if date >= @latest_date { result == (date != @latest_date) }

  days_passed = date.day_number() - @clock_date.day_number()
  date > @latest_date or (date < @latest_date and 1 <= days_passed <= max_days_shut)
}

// Notes the clock's date. If that makes a night, it closes every counter, and has everyone in the
// hall step out with their seniority.
pub fn State.note_date(edit self, date: time.Date) {
  claim @follows(old self)

  // A night drops only someone who missed a call or a night, and has been away for 30 nights
  // already.
  claim every number: Number {
    if (old @visitors).row(number) is some(was) and @visitors.row(number) is none {
      has_lapsed(was, old @nights) and (old self).is_night(date)
    }
  }

  // However many nights pass, someone who was sent back for a paper isn't forgotten.
  claim every number: Number {
    if (old @visitors).row(number)?.place is some(:away(:missing_paper(_), _)) {
      identical(@visitors.row(number), (old @visitors).row(number))
    }
  }

  // Everyone in the hall keeps their standing, and this is their first night away. Those
  // who were away already are left as they were, so nobody's nights start early.
  claim every number: Number {
    if (old @visitors).row(number) is some(was) and @visitors.row(number) is some(now) {
      if (old self).is_night(date) and (old self).is_in_hall(number) {
        now.has_standing_of(was) and now.place == :away(:overnight, old @nights)
      } else {
        identical(now, was)
      }
    }
  }

  claim @latest_date == if date > old @latest_date { date } else { old @latest_date }
  claim @nights == old @nights + if (old self).is_night(date) { 1 } else { 0 }

  if @is_night(date) {
    if NightCount.of(@nights + 1 - nights_kept) is some(earliest_kept) {
      @drop_lapsed(earliest_kept)
    }

    @clear_hall()
    @counters.clear()
    @paces.clear()
    @nights += 1
  }

  // If `latest_date` went back with the clock, then correcting that would clear the hall.
  if date > @latest_date { @latest_date = date }
  @clock_date = date
}

fn State.drop_lapsed(edit self, earliest_kept: NightCount) {
  claim every number: Number {
    identical(@visitors.row(number), (old @visitors).row(number))
      or (@visitors.row(number) is none and (old self).was_away_before(number, earliest_kept))
  }

  lapsed = @visitors.all_by(it => it.lapsing).before(earliest_kept).keys()
  for number in lapsed.first_items(max_lapses_per_night) {
    // A proof doesn't know how an index orders days, so each one is compared here too.
    if @visitors.get(number)?.place is some(:away(_, since)) and since < earliest_kept {
      @visitors.remove(number)
    }
  }
}

spec fn State.was_away_before(self, number: Number, nights: NightCount) -> Bool {
  @visitors.row(number)?.place is some(:away(:missed_call | :overnight, since)) and since < nights
}

fn State.clear_hall(edit self) {
  claim @only_stepped_out(old self)
  claim every number: Number { not @is_in_hall(number) }

  nights = @nights
  numbers = @hall_numbers()
  for at, number in numbers {
    invariant @only_stepped_out(old self)
    invariant every i in 0..at { not @is_in_hall(numbers[i]) }

    @edit_visitor(number, visitor => visitor.step_out(:overnight, nights))
  }
}

spec fn State.only_stepped_out(self, before: State) -> Bool {
  every number: Number {
    match (before.visitors.row(number), @visitors.row(number)) {
      (some(was), some(now)) => identical(now, was)
        or (before.is_in_hall(number)
          and now.has_standing_of(was)
          and now.place == :away(:overnight, before.nights))
      (was, now) => was is none and now is none
    }
  }
}
