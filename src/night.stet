// Clears the hall at midnight, so that the morning's waits don't count people who went home.
import tasks
import server/rules
import ./office { Office }
import ./state { database }

const check_interval = 5s

// Does nothing unless the date has changed. A failure is logged, and left for the next call.
pub fn begin_new_day(office: Office) {
  date = office.date_at(Clock.now())
  if date == database.state().clock_date { return }

  database.change(rules.no_caller(), (state, _) => state.begin_day(date)) catch e {
    Log.line("can't begin the day: {e}")
  }
}

// Runs until the server stops.
pub fn keep_days(office: Office) {
  while tasks.sleep(check_interval) is :woke { begin_new_day(office) }
}
