// The public view of the queue at one moment. A phone is sent its own line of the very board that
// the displays show, so the two can't disagree.
import time
import server/store
import ./breaks
import ./forecast { Estimate, Staffing }
import ./office { Office }
import ./outlook { outlook_for }
import ./pace { Pace }
import ./protocol { View }
import ./state { OpenCounter, State }
import ./terms { Counter, Name, Number }
import ./visitor { Visitor }

pub type Board {
  pub readonly state: Frozen<State>,
  pub readonly text: Text,
  visitor_lines: Map<Number, Text>,  // For everyone who is in the hall.
}

pub fn Board.new(state: Frozen<State>, office: Office, now: Moment) -> Board {
  (text, visitor_lines) = draw(state.hall(), state.counters, state.paces, office, now)
  Board { state, text, visitor_lines }
}

// Returns the board, and each visitor's line of it. This isn't given anyone who is away, so it
// can't give away their paper, and privacy.stet's proof doesn't have to look inside it.
fn draw(
  hall: Map<Number, Visitor>,
  counters: store.Table<Counter, OpenCounter>,
  paces: store.Table<Name, Pace>,
  office: Office,
  now: Moment,
) -> (Text, Map<Number, Text>) {
  staffing = staffing_of(counters, paces, office)
  instant = office.instant(now)
  estimates = forecast.project(hall, staffing, office.breaks_left(instant), instant)
  until_closing = office.until_closing(now)

  closing = office.closing_time(office.date_at(now))
  var text =
    "BOARD time={hours_and_minutes(office.time_at(now))} closing={hours_and_minutes(closing)}\n"
  open_counters = counters.all().to_list()
  for desk, staff in staffing {
    opened = open_counters.count(((_, open)) => open.desk == desk)
    waiting = hall.count((_, visitor) => visitor.place is :waiting and visitor.desk() == desk)
    pace = minutes(staff.pace)
    text.add("DESK {desk} counters={opened} waiting={waiting} pace={pace}\n")
  }

  var at_counters = Map<Counter, Number>()
  for number, visitor in hall {
    if visitor.place is :called(counter, _) { at_counters[counter] = number }
  }

  for (counter, open) in open_counters {
    serving = if at_counters.get(counter) is some(number) { " serving={number}" } else { "" }
    planned = breaks.not_over(open.breaks, instant.since_midnight).map(each => "{each}")
    listed = if planned.is_empty() { "" } else { " breaks={planned.join(",")}" }
    unattended = if open.is_unattended() { " unattended" } else { "" }
    text.add("COUNTER {counter} desk={open.desk}{serving}{listed}{unattended}\n")
  }

  var visitor_lines = Map<Number, Text>()
  for number, visitor in hall {
    line = "{place_of(number, visitor)} {wait_of(estimates[number], until_closing)}"
    text.add("{line}\n")
    visitor_lines[number] = line
  }

  text.add("END\n")
  (text, visitor_lines)
}

// Returns one visitor's line, even if they're away or their application is over.
pub fn Board.line_for(self, number: Number) -> Text {
  require number < @state.next_number

  visitor = @state.visitors.get(number) else return "VISITOR {number} gone"
  @visitor_lines.get(number) else place_of(number, visitor)
}

pub fn Board.differs_from(self, other: Board, view: View) -> Bool {
  match view {
    :whole_board => @text != other.text
    :one_visitor(number) => @line_for(number) != other.line_for(number)
  }
}

fn staffing_of(
  counters: store.Table<Counter, OpenCounter>,
  paces: store.Table<Name, Pace>,
  office: Office,
) -> Map<Name, Staffing> {
  // The forecast is given each open counter that hasn't sat out ten steps, and no others.
  claim every desk, staff in result {
    every counter: Counter {
      staff.counters.has(counter)
        == (counters.row(counter) is some(open) and open.desk == desk and open.steps_sat_out < 10)
    }
  }

  var staffing = Map<Name, Staffing>()
  for name, desk in office.desks {
    invariant every _, staff in staffing { staff.counters.is_empty() }

    pace = paces.get(name) else Pace.new()
    staffing[name] = Staffing { counters: Map(), pace: pace.average(1m * desk.minutes) }
  }

  open_counters = counters.all().to_list()
  for at, (counter, open) in open_counters {
    invariant every desk, staff in staffing {
      every each: Counter {
        staff.counters.has(each) == any row in open_counters[..at] {
          row.0 == each and row.1.desk == desk and row.1.steps_sat_out < 10
        }
      }
    }

    if not open.is_unattended() { staffing[open.desk].counters[counter] = open.breaks }
  }

  staffing
}

fn place_of(number: Number, visitor: Visitor) -> Text {
  place = match visitor.place {
    :waiting => "waiting"
    :called(counter, _) => "called counter={counter}"
    :away(:missing_paper(_), _) => "away reason=missing_paper"
    :away(:missed_call, _) => "away reason=missed_call"
    :away(:overnight, _) => "away reason=overnight"
  }

  lane = if visitor.is_priority { "priority" } else { "ordinary" }
  "VISITOR {number} {place} desk={visitor.desk()} lane={lane}"
}

fn wait_of(estimate: Estimate, until_closing: Duration) -> Text {
  times = "call_in={minutes(estimate.call_in)} done_in={minutes(estimate.done_in)}"
  unstaffed = if estimate.unstaffed_desk is some(desk) { " unstaffed={desk}" } else { "" }
  "{times} outlook={outlook_for(estimate, until_closing).name}{unstaffed}"
}

fn hours_and_minutes(at: time.TimeOfDay) -> Text { "{at.hour.zero_pad(2)}:{at.minute.zero_pad(2)}" }

// Rounds up.
fn minutes(duration: Duration) -> Int { duration.ms().ceil_div(60_000) }
