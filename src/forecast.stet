// Projects everyone's wait, by playing out the rest of the day with the rule that real calls use.
// It assumes that nobody else arrives or leaves, and that the open counters stay open.
import ./line { Waiter }
import ./terms { Name, Number }
import ./visitor { Visitor }

// How many counters serve a desk, and how long one takes over a visitor.
pub data Staffing { counters: Size, pace: Duration }

pub data Estimate {
  call_in: Duration,  // Until the next call. It's 0 for someone who is at a counter.
  done_in: Duration,  // Until the last desk has finished with them.

  // The first desk on their way that has no open counter. The times assume that one opens now.
  unstaffed_desk: Name?,
}

data Desk { pace: Duration, idle_counters: Int, waiters: List<Waiter> = [] }

// Times are counted from the start of the forecast.
data StepEnd { at: Duration, number: Number }

data Day {
  desks: Map<Name, Desk> = Map(),
  visitors: Map<Number, Visitor>,
  step_ends: Heap<StepEnd> = Heap(),
  first_calls: Map<Number, Duration> = Map(),
  finishes: Map<Number, Duration> = Map(),
}

// `hall` has everyone who is waiting or at a counter, and `staffing` has every desk that they need.
pub fn project(
  hall: Map<Number, Visitor>,
  staffing: Map<Name, Staffing>,
  now: Moment,
) -> Map<Number, Estimate> {
  var day = Day.new(hall, staffing, now)
  day.play_out()

  var estimates = Map<Number, Estimate>()
  for number, visitor in hall {
    estimates[number] = Estimate {
      call_in: day.first_calls[number],
      done_in: day.finishes[number],
      unstaffed_desk: visitor.route.first_where(desk => staffing[desk].counters == 0),
    }
  }

  estimates
}

// A step that overruns is never taken to be over, so a quarter of the usual time is always left.
// `elapsed` is negative if the clock was set back.
fn time_left(pace: Duration, elapsed: Duration) -> Duration {
  max(pace - max(elapsed, 0s), pace / 4)
}

fn Day.new(hall: Map<Number, Visitor>, staffing: Map<Name, Staffing>, now: Moment) -> Day {
  var day = Day { visitors: hall }
  for name, staff in staffing {
    day.desks[name] = Desk { pace: staff.pace, idle_counters: max(staff.counters, 1) }
  }

  for number, visitor in hall {
    edit desk = day.desks[visitor.desk()]
    match visitor.place {
      :waiting => desk.waiters.push(visitor.as_waiter(number))
      :called(_, since) => {
        desk.idle_counters -= 1
        day.first_calls[number] = 0s
        day.step_ends.push(StepEnd { at: time_left(desk.pace, now - since), number }, ends_sooner)
      }
      :away(_, _) => panic("someone who is away isn't in the hall")
    }
  }

  day
}

fn ends_sooner(a: StepEnd, b: StepEnd) -> Bool { a.at < b.at }

fn Day.play_out(edit self) {
  var time = 0s
  loop {
    @call_visitors(time)
    time = @step_ends.peek()?.at else return

    // Everyone who moves on at this instant joins their next line before any counter picks.
    while @step_ends.peek() is some(end) and end.at == time {
      @finish_step(end.number, time)
      @step_ends.pop(ends_sooner)
    }
  }
}

fn Day.call_visitors(edit self, time: Duration) {
  for _, edit desk in @desks {
    while desk.idle_counters > 0 and line.next_in(desk.waiters) is some(next) {
      desk.waiters.retain(waiter => waiter.number != next.number)
      for edit waiter in desk.waiters {
        if waiter.number < next.number {
          edit passed = @visitors[waiter.number]
          passed.count_overtake()
          waiter = passed.as_waiter(waiter.number)
        }
      }

      desk.idle_counters -= 1
      if not @first_calls.has(next.number) { @first_calls[next.number] = time }
      @step_ends.push(StepEnd { at: time + desk.pace, number: next.number }, ends_sooner)
    }
  }
}

fn Day.finish_step(edit self, number: Number, time: Duration) {
  edit visitor = @visitors[number]
  @desks[visitor.desk()].idle_counters += 1
  if visitor.route.size == 1 {
    @finishes[number] = time
  } else {
    visitor.move_to_next_desk()
    @desks[visitor.desk()].waiters.push(visitor.as_waiter(number))
  }
}
