// Tells the queue of each change of date. One that's a night clears the hall, so that the morning's
// waits don't count people who went home.
import tasks
import server/rules
import ./office { Office }
import ./state { database }

const check_interval = 5s

// Does nothing unless the date has changed. A failure is logged, and left for the next call.
pub fn check_date(office: Office) {
  date = office.date_at(Clock.now())
  if date == database.state().clock_date { return }

  database.change(rules.no_caller(), (state, _) => state.note_date(date)) catch e {
    Log.line("can't begin the day: {e}")
  }
}

// Runs until the server stops.
pub fn watch_date(office: Office) {
  while tasks.sleep(check_interval) is :woke { check_date(office) }
}
