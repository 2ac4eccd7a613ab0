// Carries out a command on a draft of the State. Nothing here waits.
import ./office { Office }
import ./protocol { Command }
import ./state { State }
import ./visitor { Visitor }

// Returns the reply.
pub fn run(edit state: State, office: Office, command: Command) -> Text {
  match command {
    :ticket(service, is_priority) => {
      "OK {state.admit(Visitor(service, office.route(service), is_priority))}"
    }
  }
}
