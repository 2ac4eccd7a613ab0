// Handles one connection. A command gets its reply only once it's safely on disk.
import error
import net
import server/config
import server/listener
import ./board { Board }
import ./commands
import ./live { Boards, Edition }
import ./office { Office }
import ./protocol { max_line_size, View }
import ./rejection { Rejection }
import ./seats { Seat, Seats }
import ./staff { Clerk }

pub const options: listener.Options = listener.Options {
  evict_when_full: :any_idle,
  files_per_connection: 0,
  read_timeout: 30s,
  request_read_timeout: 30s,
  shutdown_timeout: 4s,
}

// A client that watches is only ever sent the latest board. One that reads slowly skips ahead, so
// it needs no outbox and holds up nobody.
data Watch { view: View, seen: Edition }

// What the server remembers about a connection.
type Session { clerk: Clerk? = none, watch: Watch? = none, seat: Seat? = none }

fn Session.signed_in_clerk(self) -> Clerk { @clerk else fail Rejection.staff_only }

fn Session.only_asks(self) -> Bool { @clerk is none and @seat is none }

pub fn handle_connection(
  edit connection: listener.Connection,
  office: Office,
  tokens: config.Tokens,
) {
  presence = Seats.enter(connection.source())
  var session = Session {}
  loop {
    line = next_line(edit connection, edit session)
    reply = respond(edit connection, edit session, protocol.parse(line), office, tokens) catch e {
      match e {
        listener.EndReason(reason) => fail reason
        Rejection(reason) => {
          if reason.ends_connection() { return connection.send("ERR {reason.name}\n") }
          "ERR {reason.name}"
        }
        error.Error(failure) => {
          Log.line("can't save a change: {failure}")
          if failure.had_no_effect() { "ERR not_saved" } else { "ERR maybe_saved" }
        }
      }
    }

    connection.send("{reply}\n")
    if session.only_asks() and Seats.is_crowded(presence) { return }
  }
}

// Waits for the next request, and meanwhile sends whatever changes in what the client watches.
fn next_line(edit connection: listener.Connection, edit session: Session) -> List<u8> {
  connection.mark_idle()  // A shutdown doesn't wait for a connection that is between requests.
  edit watch = session.watch else return connection.read_line(max_line_size)
  loop {
    latest = Boards.latest()
    has_changed =
      latest.serial != watch.seen.serial and latest.board.differs_from(watch.seen.board, watch.view)
    watch.seen = latest
    if has_changed { send_view(edit connection, latest.board, watch.view) }

    connection.mark_idle()
    return connection.read_line_or(
      max_line_size,
      live.new_edition,
      () => Boards.latest().serial != latest.serial,
    ) else continue
  }
}

fn send_view(edit connection: listener.Connection, board: Board, view: View) {
  match view {
    :whole_board => connection.send(board.text)
    :one_visitor(number) => connection.send("{board.line_for(number)}\n")
  }
}

// Returns the current edition, if it has this view.
fn edition_with(view: View, office: Office) -> Edition {
  edition = live.current(office)
  if view is :one_visitor(number) and number >= edition.board.state.next_number {
    fail Rejection.no_such_number
  }

  edition
}

// Returns the last line of the reply.
fn respond(
  edit connection: listener.Connection,
  edit session: Session,
  request: protocol.Request,
  office: Office,
  tokens: config.Tokens,
) -> Text {
  match request {
    :look(view) => {
      send_view(edit connection, edition_with(view, office).board, view)
      "OK"
    }
    :watch(view) => {
      edition = edition_with(view, office)
      if session.only_asks() {
        session.seat = Seats.reserve(connection.source()) else fail Rejection.too_many_watchers
      }

      send_view(edit connection, edition.board, view)
      session.watch = Watch { view, seen: edition }
      connection.idle_timeout = forever  // It may only listen. TCP keepalive drops a dead one.
      "OK"
    }
    :sign_in(token) => {
      session.clerk = staff.sign_in(connection.socket, token, tokens)
      session.seat = none  // Seats are for the public.

      // A clerk is silent for as long as a visitor takes, and mustn't lose the place to a phone.
      connection.idle_timeout = forever
      connection.evict_when_full = :never
      "OK"
    }
    :show(number) => commands.show(session.signed_in_clerk(), number)
    :command(command) => commands.save(session.signed_in_clerk(), office, command)
  }
}

pub fn send_goodbye(socket: net.Conn, reason: listener.EndReason) {
  match reason {
    :full => _ = Net.write(socket, "ERR too_many_clients\n")
    :too_long => _ = Net.write(socket, "ERR line_too_long\n")
    :draining | :idle | :stopped(_) | :closed | :aborted => {}
  }
}
