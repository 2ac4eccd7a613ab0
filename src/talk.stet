// Handles one connection. A command gets its reply only once it's safely on disk.
import error
import net
import server/config
import server/listener
import ./board { Board }
import ./commands
import ./office { Office }
import ./protocol
import ./rejection { Rejection }
import ./staff { Clerk }
import ./state { database }

const max_line_size = 1_024

pub const options: listener.Options = listener.Options {
  evict_when_full: :any_idle,
  read_timeout: 30s,
  request_read_timeout: 30s,
  shutdown_timeout: 4s,
}

// What the server remembers about a connection.
data Session { clerk: Clerk? = none }

fn Session.signed_in_clerk(self) -> Clerk { @clerk else fail Rejection.staff_only }

pub fn handle_connection(
  edit connection: listener.Connection,
  office: Office,
  tokens: config.Tokens,
) {
  var session = Session {}
  loop {
    connection.mark_idle()  // A shutdown doesn't wait for a connection that is between requests.
    line = connection.read_line(max_line_size)
    reply = respond(edit connection, edit session, protocol.parse(line), office, tokens) catch e {
      match e {
        Rejection(reason) => {
          if reason.ends_connection() { return connection.send("ERR {reason.name}\n") }
          "ERR {reason.name}"
        }
        error.Error(failure) => {
          Log.line("can't save a change: {failure}")
          if failure.had_no_effect() { "ERR not_saved" } else { "ERR maybe_saved" }
        }
      }
    }

    connection.send("{reply}\n")
  }
}

fn respond(
  edit connection: listener.Connection,
  edit session: Session,
  request: protocol.Request,
  office: Office,
  tokens: config.Tokens,
) -> Text {
  match request {
    :look(view) => "{Board(database.state(), office, Clock.now()).text_of(view)}\nOK"
    :sign_in(token) => {
      session.clerk = staff.sign_in(connection.socket, token, tokens)

      // A clerk is silent for as long as a visitor takes, and mustn't lose the place to a phone.
      connection.idle_timeout = forever
      connection.evict_when_full = :never
      "OK"
    }
    :show(number) => commands.show(session.signed_in_clerk(), number)
    :command(command) => commands.save(session.signed_in_clerk(), office, command)
  }
}

pub fn send_goodbye(socket: net.Conn, reason: listener.EndReason) {
  match reason {
    :full => _ = Net.write(socket, "ERR too_many_clients\n")
    :too_long => _ = Net.write(socket, "ERR line_too_long\n")
    :draining | :idle | :stopped(_) | :closed | :aborted => {}
  }
}
