// The saved queue. Its parts have the changes that can be made to it, and one that fails is
// discarded whole.
part state_attendance, state_breaks, state_calls, state_counters
part state_nights, state_rules, state_timing, state_visitors

import time
import server/saved_state
import server/store
import ./breaks { Break, Breaks, Minute }
import ./line { Waiter }
import ./office { Desk, Instant }
import ./pace { Pace, Step }
import ./promises
import ./rejection { Rejection }
import ./terms { Counter, Name, NightCount, Number }
import ./visitor { Absence, Visitor }

// These are quotas, far above what an office needs. The first bounds the work of a forecast.
const max_in_hall = 2_000
const max_visitors = 100_000  // This includes those who are away.

pub data OpenCounter {
  desk: Name,

  // When the step that's under way began, or the next one if the counter is free. It's none if that
  // step is timed from its CALL.
  gap_began: Moment? = none,

  was_last_step_long: Bool = false,

  // These are joined, and in order. Nothing is saved when one ends, so some may be over.
  breaks: Breaks = [],

  steps_sat_out: StepsSatOut = 0,  // Since it opened, or last called a new number.
}

pub data VisitorIndexes {
  line: store.Index<Name>,
  counter: store.Index<Counter>,
  lapsing: store.Index<NightCount>,
}

pub VisitorIndexes is store.Indexes<Number, Visitor> {
  fn add_keys(edit self, _number: Number, visitor: Visitor) {
    match visitor.place {
      :waiting => @line.add(visitor.desk())
      :called(counter, _) => @counter.add_unique(counter)
      :away(:missed_call | :overnight, since) => @lapsing.add(since)
      :away(:missing_paper(_), _) => {}
    }
  }
}

pub type State {
  pub readonly revision: Int = 0,  // Counts the changes, to tell when a board is out of date.
  pub readonly next_number: Number = 1,

  // The latest date that the clock has ever shown, and the one that it showed last. They differ
  // once it has been set back.
  pub readonly latest_date: time.Date = time.Date { year: 1970, month: 1, day: 1 },
  pub readonly clock_date: time.Date = time.Date { year: 1970, month: 1, day: 1 },

  pub readonly nights: NightCount = 0,  // Each night adds one, however far the date moves.

  // Everyone whose application is unfinished.
  pub readonly visitors: store.Table<Number, Visitor, store.InMemory, VisitorIndexes> =
    store.Table(max_rows: max_visitors),

  pub readonly counters: store.Table<Counter, OpenCounter> = store.Table(),
  pub readonly paces: store.Table<Name, Pace> = store.Table(),
}

// Two fields are saved under the names that they first had.
pub State is store.Tables {
  latest_date as "today"
  nights as "day"
}

pub const database = saved_state.Database<State>.new()

pub fn State.new() -> State { State {} }
