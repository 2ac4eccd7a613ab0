// Carries out the commands of the staff.
import server/rules
import ./office { Office }
import ./protocol { Command }
import ./rejection { Rejection }
import ./staff { Clerk }
import ./state { database, State }
import ./visitor { Visitor }

// Returns the reply once the change is on disk. The log says who did what, so that a supervisor can
// see who gave a priority number.
pub fn save(clerk: Clerk, office: Office, command: Command) -> Text {
  database.change(rules.no_caller(), (state, tx) => {
    reply = run(edit state, office, command)
    tx.log_after_commit("{clerk.name}: {command}: {reply}")
    reply
  })
}

fn run(edit state: State, office: Office, command: Command) -> Text {
  match command {
    :ticket(service, is_priority) => {
      "OK {state.admit(Visitor(service, office.route(service), is_priority))}"
    }
    :open(counter, desk) => {
      if not office.desks.has(desk) { fail Rejection.no_such_desk }
      state.open_counter(counter, desk)
      "OK"
    }
    :close(counter) => {
      state.close_counter(counter)
      "OK"
    }
    :call(counter) => "OK {state.call(counter)}"
    :done(counter, number) => {
      if state.finish_step(counter, number) is some(desk) {
        "OK next={desk}"
      } else {
        "OK finished"
      }
    }
  }
}
