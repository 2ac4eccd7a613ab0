// queue-board --listen HOST:PORT --office FILE [--data DIR]
//
// The queue of a district office. README.md describes the protocol. STAFF_TOKENS has a
// `name:token` pair for each clerk, with commas between them.
import cli
import net
import settings
import system
import tasks
import server/config
import server/listener
import server/saved_state
import ./commands
import ./histories
import ./live
import ./night
import ./office { Office }
import ./privacy
import ./seats
import ./staff
import ./state { database }
import ./talk

// The queue is changed in just two places, so what's proved of `commands.run` and `State.note_date`
// covers all that's saved. `commands.save` takes a Clerk.
claim never uses saved_state.Database.change except [commands.save, night.check_date]

data Options is cli.Cli {
  listen: net.Address,  // where clerks, displays and phones connect
  office: cli.File,     // the JSON file that describes the office
  data: cli.File?,      // the folder that holds the queue (data by default)
}

fn load_office() -> Office {
  settings.load(() => settings.read_json<Office>(cli.given<Options>().office.path()))
}

// The office file may be edited between runs, but the saved queue has to fit it.
fn check_desks(office: Office) {
  saved = database.state()
  for (number, visitor) in saved.visitors.all().to_list() {
    desk = visitor.route.first_where(desk => not office.desks.has(desk)) else continue
    fail config.exit_error(2, "the office file lacks the desk {desk}, which number {number} needs")
  }

  for (counter, open) in saved.counters.all().to_list() {
    if office.desks.has(open.desk) { continue }
    fail config.exit_error(2, "the office file lacks the desk {open.desk} of counter {counter}")
  }
}

fn serve(address: net.Address, office: Office, tokens: config.Tokens) {
  has_listened = listener.serve(
    address.host,
    address.port,
    talk.options,
    port => Console.line("listening on {address.line_with_port(port)}"),
    connection => talk.handle_connection(edit connection, office, tokens),
    talk.send_goodbye,
    background: () => {
      _ = tasks.all(() => live.keep_current(office), () => night.watch_date(office))
    },
  )
  if not has_listened { tasks.quit(1) }
}

// The exit code is 2 for a bad setting, 3 if the data is in use, 4 if it's damaged, and 1 for any
// other failure.
fn main() {
  system.private_file_modes()  // so that this machine's other users can't read what it saves
  options = cli.read<Options>("queue-board")
  office = load_office()
  tokens = staff.read_tokens()
  data: Path = options.data?.path() else "data"
  with saved_state.Store = database.open_in(data, saved_state.Options {}) {
    night.check_date(office)
    check_desks(office)
    gallery = seats.Gallery.new(talk.options.effective_max_connections())
    with live.Boards = live.Shelf.new(office), seats.Seats = take gallery {
      database.upkeep().run(() => serve(options.listen, office, tokens))
    }
  }
}
