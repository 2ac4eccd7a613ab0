// What a command may do to the queue, in a visitor's terms. `commands.run` is proved to keep each
// of these whenever it succeeds, and an `about_` function gathers those of its section. They're
// written from NOTES.md and README.md, and call none of the commands' code.
import ./breaks { Break, cover }
import ./office { Desk, Instant, Office }
import ./protocol { Command }
import ./state { State }
import ./terms { Counter, Name, Number }

pub spec fn is_at(state: State, number: Number, counter: Counter) -> Bool {
  state.visitors.row(number)?.place is some(:called(at, _)) and at == counter
}

// ## Arriving, moving on and leaving

pub spec fn about_progress(
  before: State,
  office: Office,
  command: Command,
  after: State,
  reply: Text,
) -> Bool {
  admits(before, office, command, after, reply)
    and moves_on_only_when_done(before, command, after)
    and ends_only_when_over(before, command, after)
    and spares_bystanders(before, command, after)
}

// A TICKET puts one new number in the line of its service's first desk, with the priority that the
// clerk gave.
spec fn admits(before: State, office: Office, command: Command, after: State, reply: Text) -> Bool {
  if command is :ticket(service, is_priority) {
    number = before.next_number
    after.visitors.row(number) is some(visitor)
      and visitor.service == service
      and office.services.get(service) == some(visitor.route)
      and visitor.is_priority == is_priority
      and visitor.place is :waiting
      and after.next_number > number
      and reply == "OK {number}"
  }
}

// A DONE, at the counter that I'm at, puts me in the line of my next desk. Nothing else moves me
// on.
spec fn moves_on_only_when_done(before: State, command: Command, after: State) -> Bool {
  every me: Number {
    if before.visitors.row(me) is some(was) and after.visitors.row(me) is some(now) {
      if command is :done(counter, number) and number == me {
        is_at(before, me, counter) and now.route == was.route[1..] and now.place is :waiting
      } else {
        now.route == was.route
      }
    }
  }
}

// My number leaves the queue exactly when it's canceled, or my last desk has finished with me.
spec fn ends_only_when_over(before: State, command: Command, after: State) -> Bool {
  every me: Number {
    if before.visitors.row(me) is some(was) {
      is_finished = command is :done(counter, number)
        and number == me
        and is_at(before, me, counter)
        and was.route.size == 1
      (after.visitors.row(me) is none) == (is_finished or command == :cancel(me))
    }
  }
}

// A command leaves me exactly as I was, unless it names me, closes my counter, calls me, or calls
// someone past me. If I'm passed, I stay in the line. While I'm away, that leaves only my own
// RETURN, CANCEL or LANE.
spec fn spares_bystanders(before: State, command: Command, after: State) -> Bool {
  every me: Number {
    is_concerned = match command {
      :ticket(_, _) => me == before.next_number and before.visitors.row(me) is none
      :open(_, _) | :plan_break(_, _) | :remove_break(_, _) => false
      :close(counter) => is_at(before, me, counter)
      :call(counter) => before.counters.row(counter) is some(open)
        and (was_called(before, after, me, open.desk)
          or (was_passed(before, after, me, open.desk) and is_in_line(after, me, open.desk)))
      :done(counter, number) | :send_away(counter, number, _) =>
        number == me and is_at(before, me, counter)
      :welcome_back(number) | :cancel(number) | :set_lane(number, _) => number == me
    }

    is_concerned or identical(after.visitors.row(me), before.visitors.row(me))
  }
}

// ## Going away, coming back and changing lane

pub spec fn about_standing(before: State, command: Command, after: State) -> Bool {
  keeps_seniority(before, command, after)
    and sets_just_the_lane(before, command, after)
    and keeps_lanes(before, command, after)
}

// A SENDBACK or a SKIP changes nothing about me but my place, and nor does a RETURN, or the closing
// of my counter. My number is my seniority, so I'm back where I was in the same desk's line.
spec fn keeps_seniority(before: State, command: Command, after: State) -> Bool {
  match command {
    :send_away(counter, me, absence) => is_at(before, me, counter)
      and keeps_standing(before, after, me)
      and after.visitors.row(me)?.place == some(:away(absence, before.nights))
    :welcome_back(me) => is_away(before, me) and is_back_in_line(before, after, me)
    :close(counter) => every me: Number {
      if is_at(before, me, counter) { is_back_in_line(before, after, me) }
    }
    else => true
  }
}

pub spec fn is_away(state: State, number: Number) -> Bool {
  state.visitors.row(number)?.place is some(:away(_, _))
}

pub spec fn keeps_progress(before: State, after: State, me: Number) -> Bool {
  before.visitors.row(me) is some(was)
    and after.visitors.row(me) is some(now)
    and now.has_progress_of(was)
}

// My standing is my progress and my lane.
spec fn keeps_standing(before: State, after: State, me: Number) -> Bool {
  keeps_progress(before, after, me) and has_priority(after, me) == has_priority(before, me)
}

spec fn is_back_in_line(before: State, after: State, me: Number) -> Bool {
  keeps_standing(before, after, me) and after.visitors.row(me)?.place is some(:waiting)
}

// A LANE puts me in the lane that it names. It changes nothing else about me, and no counter.
spec fn sets_just_the_lane(before: State, command: Command, after: State) -> Bool {
  if command is :set_lane(me, is_priority) {
    before.visitors.row(me) is some(was)
      and after.visitors.row(me) is some(now)
      and now.is_priority == is_priority
      and now.place == was.place
      and now.has_progress_of(was)
      and identical(after.counters, before.counters)
  }
}

// My lane changes only by my own LANE.
spec fn keeps_lanes(before: State, command: Command, after: State) -> Bool {
  every me: Number {
    if before.visitors.row(me) is some(was) and after.visitors.row(me) is some(now) {
      now.is_priority == was.is_priority or command == :set_lane(me, now.is_priority)
    }
  }
}

// ## Calls

pub spec fn about_calls(before: State, command: Command, after: State) -> Bool {
  calls_only_from_line(before, command, after)
    and passes_only_with_priority(before, after)
    and counts_just_the_passed(before, after)
    and holds_back_only_at_limit(before, after)
}

spec fn is_in_line(state: State, number: Number, desk: Name) -> Bool {
  state.visitors.row(number) is some(visitor)
    and visitor.place is :waiting
    and visitor.route[0] == desk
}

pub spec fn has_priority(state: State, number: Number) -> Bool {
  state.visitors.row(number)?.is_priority == true
}

spec fn times_overtaken(state: State, number: Number, desk: Name) -> Int {
  visitor = state.visitors.row(number) else return 0
  visitor.overtakes.get(desk) else 0
}

// Whether `number` went from this desk's line to a counter.
spec fn was_called(before: State, after: State, number: Number, desk: Name) -> Bool {
  is_in_line(before, number, desk) and after.visitors.row(number)?.place is some(:called(_, _))
}

// Whether someone is waiting for this counter.
pub spec fn is_waited_for(state: State, counter: Counter) -> Bool {
  state.counters.row(counter) is some(open)
    and any number: Number { is_in_line(state, number, open.desk) }
}

// I get to a counter only by its CALL, from the line of its desk, and as the only one called.
spec fn calls_only_from_line(before: State, command: Command, after: State) -> Bool {
  every me: Number {
    if after.visitors.row(me)?.place is some(:called(counter, _))
        and not is_at(before, me, counter) {
      command == :call(counter)
        and before.counters.row(counter) is some(open)
        and is_in_line(before, me, open.desk)
        and every other: Number {
          if is_at(after, other, counter) { other == me }
        }
    }
  }
}

// The number in the reply to a CALL is at that counter.
pub spec fn announces(after: State, counter: Counter, reply: Text) -> Bool {
  any number: Number { is_at(after, number, counter) and reply == "OK {number}" }
}

// Whether a later number was called from the line that I was waiting in.
pub spec fn was_passed(before: State, after: State, me: Number, desk: Name) -> Bool {
  is_in_line(before, me, desk)
    and any later: Number { later > me and was_called(before, after, later, desk) }
}

// Only a priority visitor passes me, and only if I'm an ordinary one.
spec fn passes_only_with_priority(before: State, after: State) -> Bool {
  every me: Number, later: Number, desk: Name {
    if is_in_line(before, me, desk) and later > me and was_called(before, after, later, desk) {
      has_priority(before, later) and not has_priority(before, me)
    }
  }
}

// My count at a desk goes up by one each time that I'm passed there, and at no other time.
spec fn counts_just_the_passed(before: State, after: State) -> Bool {
  every me: Number, desk: Name {
    if after.visitors.row(me) is not none {
      times_overtaken(after, me, desk)
        == times_overtaken(before, me, desk)
          + if was_passed(before, after, me, desk) { 1 } else { 0 }
    }
  }
}

// If I have priority, an ordinary visitor is called from my line only for the sake of someone
// senior to me who has been passed three times there.
spec fn holds_back_only_at_limit(before: State, after: State) -> Bool {
  every me: Number, called: Number, desk: Name {
    if is_in_line(before, me, desk)
        and has_priority(before, me)
        and was_called(before, after, called, desk)
        and not has_priority(before, called) {
      any senior: Number {
        senior < me
          and is_in_line(before, senior, desk)
          and times_overtaken(before, senior, desk) == 3
      }
    }
  }
}

// ## Breaks

pub spec fn about_breaks(before: State, command: Command, now: Instant, after: State) -> Bool {
  calls_nobody_on_break(before, now, after) and keeps_breaks(before, command, after)
}

pub spec fn breaks_of(state: State, counter: Counter) -> [Break] {
  open = state.counters.row(counter) else return []
  open.breaks
}

pub spec fn is_on_break(state: State, counter: Counter, since_midnight: Duration) -> Bool {
  cover(breaks_of(state, counter), since_midnight)
}

// I'm never newly called to a counter during its break.
spec fn calls_nobody_on_break(before: State, now: Instant, after: State) -> Bool {
  every me: Number, counter: Counter {
    if is_at(after, me, counter) and not is_at(before, me, counter) {
      not is_on_break(before, counter, now.since_midnight)
    }
  }
}

// A counter's breaks change only by its own BREAK, UNBREAK or CLOSE, or the OPEN that opens it.
spec fn keeps_breaks(before: State, command: Command, after: State) -> Bool {
  every counter: Counter {
    match command {
      :plan_break(at, _) | :remove_break(at, _) if at == counter => true
      :open(at, _) if at == counter and before.counters.row(counter) is none => true
      :close(at) if at == counter => breaks_of(after, counter).is_empty()
      else => breaks_of(after, counter) == breaks_of(before, counter)
    }
  }
}

// ## The pace

pub spec fn about_pace(
  before: State,
  office: Office,
  command: Command,
  now: Instant,
  after: State,
) -> Bool {
  counts_gaps(before, command, now, after)
    and leaves_out_idle_time(before, after)
    and leaves_out_odd_steps(before, office, command, now, after)
    and learns_only_from_steps(before, command, after)
}

pub spec fn is_busy(state: State, counter: Counter) -> Bool {
  any number: Number { is_at(state, number, counter) }
}

pub spec fn gap_began(state: State, counter: Counter) -> Moment? {
  state.counters.row(counter)?.gap_began
}

// Whether a counter is free, and one of its breaks falls in the gap that's being timed.
pub spec fn has_rested(state: State, counter: Counter, now: Instant) -> Bool {
  opaque
  began = gap_began(state, counter) else return false
  freed = now.since_midnight - (now.moment - began)
  not is_busy(state, counter) and any each in breaks_of(state, counter) {
    1m * Int(each.start) <= max(freed, now.since_midnight)
      and 1m * Int(each.end) > min(freed, now.since_midnight)
  }
}

// A counter that's freed while I wait is timed from then. Its timing starts in no other way, and is
// lost only if it closes, has nobody to serve, has its visitor canceled, or has had a break.
pub spec fn counts_gaps(before: State, command: Command, now: Instant, after: State) -> Bool {
  every counter: Counter {
    began = gap_began(after, counter)
    if command is :done(at, _) | :send_away(at, _, _) and at == counter {
      began == if is_waited_for(after, counter) { some(now.moment) } else { none }
    } else {
      is_lost = command == :close(counter)
        or (command is :cancel(number) and is_at(before, number, counter))
        or (command is :call(at) | :plan_break(at, _) | :remove_break(at, _)
          and at == counter
          and has_rested(before, counter, now))
      if is_lost {
        began is none
      } else {
        began == gap_began(before, counter) or (began is none and is_idle(after, counter))
      }
    }
  }
}

spec fn is_idle(state: State, counter: Counter) -> Bool {
  not is_busy(state, counter) and not is_waited_for(state, counter)
}

// A counter that has nobody to serve isn't being timed.
pub spec fn times_no_idle_counter(state: State) -> Bool {
  opaque
  every counter: Counter {
    if is_idle(state, counter) { gap_began(state, counter) is none }
  }
}

pub spec fn leaves_out_idle_time(before: State, after: State) -> Bool {
  if times_no_idle_counter(before) { times_no_idle_counter(after) }
}

spec fn was_last_step_long(state: State, counter: Counter) -> Bool {
  state.counters.row(counter)?.was_last_step_long == true
}

data FinishedStep { desk: Name, seconds: Int, is_long: Bool, counts: Bool }

// Returns the step that this command finishes, if it's a DONE. A step counts unless it took under
// 30 seconds, or is the first long one in a row at its counter.
spec fn step_finished_by(
  before: State,
  desks: Map<Name, Desk>,
  command: Command,
  now: Instant,
) -> FinishedStep? {
  :done(counter, number) = command else return none
  visitor = try before.visitors.row(number)
  :called(_, called) = visitor.place else return none
  desk = try desks.get(visitor.route[0])
  seconds = (now.moment - (gap_began(before, counter) else called)).seconds()
  is_long = seconds > 60 * (2 * desk.minutes + 15)
  is_first_long = is_long and not was_last_step_long(before, counter)
  FinishedStep {
    desk: visitor.route[0],
    seconds,
    is_long,
    counts: not (seconds < 30 or is_first_long),
  }
}

// A DONE notes whether its step was long. If the step counts, its time becomes its desk's latest,
// and otherwise no pace changes at all.
spec fn leaves_out_odd_steps(
  before: State,
  office: Office,
  command: Command,
  now: Instant,
  after: State,
) -> Bool {
  if command is :done(counter, _) {
    step_finished_by(before, office.desks, command, now) is some(step)
      and was_last_step_long(after, counter) == step.is_long
      and if step.counts {
        after.paces.row(step.desk)?.latest_seconds.last() == some(step.seconds)
      } else {
        identical(after.paces, before.paces)
      }
  }
}

// Only a DONE changes a pace, and only a counter's own DONE or CLOSE changes whether its last step
// was long.
pub spec fn learns_only_from_steps(before: State, command: Command, after: State) -> Bool {
  (command is :done(_, _) or identical(after.paces, before.paces)) and every counter: Counter {
    if command == :close(counter) {
      not was_last_step_long(after, counter)
    } else {
      (command is :done(at, _) and at == counter)
        or was_last_step_long(after, counter) == was_last_step_long(before, counter)
    }
  }
}

// ## Unattended counters

pub spec fn steps_sat_out(state: State, counter: Counter) -> Int {
  state.counters.row(counter)?.steps_sat_out else 0
}

// Whether a counter is open for this desk, free and on no break, with someone waiting for it.
pub spec fn could_call(state: State, counter: Counter, desk: Name, now: Instant) -> Bool {
  state.counters.row(counter)?.desk == desk
    and not is_busy(state, counter)
    and not is_on_break(state, counter, now.since_midnight)
    and is_waited_for(state, counter)
}

// A counter's count goes up, as far as ten, for each step that it sits out. It starts afresh at its
// own CLOSE or CALL of a new number, and changes in no other way.
pub spec fn counts_steps_sat_out(
  before: State,
  desks: Map<Name, Desk>,
  command: Command,
  now: Instant,
  after: State,
) -> Bool {
  every counter: Counter {
    starts_afresh =
      command == :close(counter) or (command == :call(counter) and not is_busy(before, counter))
    sits_out = step_finished_by(before, desks, command, now) is some(step)
      and step.counts
      and could_call(before, counter, step.desk, now)
    steps_sat_out(after, counter)
      == if starts_afresh {
        0
      } else {
        min(steps_sat_out(before, counter) + if sits_out { 1 } else { 0 }, 10)
      }
  }
}
