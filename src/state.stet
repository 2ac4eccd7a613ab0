// The saved queue, and the changes that can be made to it. A change that fails is discarded whole.
import server/saved_state
import server/store
import ./rejection { Rejection }
import ./terms { Number }
import ./visitor { Visitor }

const max_visitors = 100_000

pub type State {
  pub readonly next_number: Number = 1,

  // Everyone whose application is unfinished.
  pub readonly visitors: store.Table<Number, Visitor> = store.Table(max_rows: max_visitors),
}

pub State is store.Tables

pub const database = saved_state.Database<State>.new()

pub State is saved_state.Stored {
  fn rules(_before: State, _after: State, edit _tx: saved_state.Tx) {}
}

pub fn State.admit(edit self, visitor: Visitor) -> Number {
  if @visitors.size() >= max_visitors { fail Rejection.full }
  number = @next_number
  @visitors.insert(number, visitor)
  @next_number += 1
  number
}
