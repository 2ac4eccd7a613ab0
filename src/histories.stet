// Proves the spec's rules over every history of the queue, of any length. Nothing calls this code.
import time
import ./commands
import ./office { Instant, Office }
import ./promises
import ./protocol { Command }
import ./state { State }
import ./terms { Counter, Name, Number }

// All that can change the queue. Each command has its own office, since the file may be edited.
pub type Event = command(Office, Command, now: Moment) | clock_shows(time.Date)

// A command that's refused is discarded whole, as the store does.
fn after(before: State, event: Event) -> State {
  var state = copy before
  match event {
    :command(office, command, now) => {
      _ = commands.run(edit state, office, command, office.instant(now)) catch _ {
        return copy before
      }
    }
    :clock_shows(date) => state.note_date(date)
  }

  state
}

// From the day that the office opens, later numbers are called past me at most three times at a
// desk. This counts the calls themselves, so it doesn't trust the count that the queue keeps.
pub fn passed_at_most_three_times(events: [Event], me: Number, desk: Name) -> ProofOnly<Bool> {
  claim result

  var state = State.new()
  spec var times = 0
  for event in events {
    invariant every number: Number {
      if state.visitors.row(number) is not none { number < state.next_number }
    }

    invariant times <= match state.visitors.row(me) {
      some(visitor) => visitor.overtakes_at(desk)
      none => if me < state.next_number { 3 } else { 0 }
    }

    next = after(state, event)
    spec times += if promises.was_passed(state, next, me, desk) { 1 } else { 0 }
    state = next
  }

  proof_only(times <= 3)
}

// If I'm sent back for a paper, then whatever happens before my RETURN or CANCEL, and however many
// nights pass, a RETURN that's accepted puts me in the same desk's line with the same standing.
// Only my lane may differ, and it's the one that my last LANE named.
pub fn comes_back_as_they_left(
  start: State,
  office: Office,
  send_back: Command,
  meanwhile: [Event],
  now: Instant,
) -> ProofOnly<Bool> fails nothing {
  claim result

  :send_away(_, me, :missing_paper(_)) = send_back else return proof_only(true)
  var state = copy start
  _ = commands.run(edit state, office, send_back, now) catch _ { return proof_only(true) }

  spec var is_priority = promises.has_priority(start, me)
  for event in meanwhile {
    // I'm still away for the paper, with the progress that I left with.
    invariant state.visitors.row(me)?.place is some(:away(:missing_paper(_), _))
      and promises.keeps_progress(start, state, me)
      and promises.has_priority(state, me) == is_priority

    if event is :command(_, :welcome_back(number) | :cancel(number), _) and number == me { break }
    if event is :command(_, :set_lane(number, named), _) and number == me {
      spec is_priority = named
    }

    state = after(state, event)
  }

  _ = commands.run(edit state, office, :welcome_back(me), now) catch reason {
    return proof_only(reason is :full)
  }

  proof_only(
    state.visitors.row(me)?.place is some(:waiting)
      and promises.keeps_progress(start, state, me)
      and promises.has_priority(state, me) == is_priority
  )
}

// From the day that the office opens, and whatever dates the clock shows, no change of date drops
// my number before the 31st night since I was in the hall. This counts the nights themselves.
pub fn never_lapses_early(events: [Event], me: Number) -> ProofOnly<Bool> {
  claim result

  var state = State.new()
  spec var nights_away = 0
  spec var has_lapsed_early = false
  for event in events {
    invariant not has_lapsed_early
    invariant nights_away == match state.visitors.row(me)?.place {
      some(:away(_, since)) => state.nights - since
      else => 0
    }

    next = after(state, event)
    if event is :clock_shows(date) {
      spec nights_away += if state.is_night(date) { 1 } else { 0 }
      spec has_lapsed_early =
        state.visitors.row(me) is not none and next.visitors.row(me) is none and nights_away < 31
    }

    spec nights_away = if promises.is_away(next, me) { nights_away } else { 0 }
    state = next
  }

  proof_only(not has_lapsed_early)
}

// From the day that the office opens, no counter is being timed while it has nobody to serve.
pub fn idle_time_never_counts(events: [Event]) -> ProofOnly<Bool> {
  claim result

  var state = State.new()
  for event in events {
    invariant promises.times_no_idle_counter(state)

    state = after(state, event)
  }

  proof_only(promises.times_no_idle_counter(state))
}

// From the day that the office opens, nobody is ever at a counter that's unattended.
pub fn unattended_counter_is_empty(events: [Event], counter: Counter) -> ProofOnly<Bool> {
  claim result

  var state = State.new()
  for event in events {
    invariant if promises.is_busy(state, counter) { promises.steps_sat_out(state, counter) == 0 }

    state = after(state, event)
  }

  proof_only(
    not (promises.is_busy(state, counter) and promises.steps_sat_out(state, counter) == 10)
  )
}

// If a counter is free and on a break at some moment, then whatever is sent later that day, no step
// there is timed from before that moment.
pub fn break_is_never_timed(
  start: State,
  office: Office,
  counter: Counter,
  resting: Moment,
  later: [(Command, Moment)],
) -> ProofOnly<Bool> {
  proved require not promises.is_busy(start, counter)
  proved require promises.is_on_break(start, counter, office.instant(resting).since_midnight)
  claim result

  rested_at = office.instant(resting).since_midnight
  var state = copy start
  for (command, now) in later {
    // For as long as an earlier gap is kept, so is the break that will end it.
    invariant if promises.gap_began(state, counter) is some(began) and began < resting {
      not promises.is_busy(state, counter) and promises.is_on_break(state, counter, rested_at)
    }

    is_later_that_day =
      now >= resting and office.instant(now).since_midnight == rested_at + (now - resting)
    if not is_later_that_day { break }

    state = after(state, :command(copy office, command, now))
  }

  proof_only(
    not (promises.is_busy(state, counter)
      and promises.gap_began(state, counter) is some(began)
      and began < resting)
  )
}
