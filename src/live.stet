// The latest board, which every connection shares, so that a forecast is made once for all of them.
import tasks
import ./board { Board }
import ./office { Office }
import ./state { database }

const max_age = 5s     // Waits run down even when nothing happens.
const min_gap = 100ms  // A burst of changes is pushed as one.

pub const new_edition = tasks.Notify.new()

pub data Edition { serial: Int, made_at: MonotonicTime, board: Frozen<Board> }

pub shared port Boards = Shelf { latest, publish }

pub type Shelf { edition: Edition }

pub fn Shelf.new(office: Office) -> Shelf { Shelf { edition: make_edition(0, office) } }

fn Shelf.latest(self) -> Edition { @edition }

fn Shelf.publish(edit self, take edition: Edition) {
  @edition = edition
  new_edition.wake_all()
}

fn make_edition(serial: Int, office: Office) -> Edition {
  board = Frozen.of(Board(database.state(), office, Clock.now()))
  Edition { serial, made_at: Clock.monotonic(), board }
}

// Returns an edition that shows every confirmed change. This never waits, and the server runs on
// one core, so an older board can't replace a newer one.
pub fn current(office: Office) -> Edition {
  latest = Boards.latest()
  is_fresh = latest.board.state.revision == database.state().revision
    and Clock.monotonic() - latest.made_at < max_age
  if not is_fresh { Boards.publish(make_edition(latest.serial + 1, office)) }
  Boards.latest()
}

// Publishes after each change, and as time passes, until the server stops.
pub fn keep_current(office: Office) {
  while tasks.sleep(min_gap) is :woke {
    revision = current(office).board.state.revision
    news = database.watch(state => state.revision != revision) catch e {
      Log.line("can't watch the queue: {e}")
      continue
    }

    _ = news.key.wait_until(max_age, () => news.is_due())
  }
}
