// Limits how many of the public may watch at once. A full listener makes room by ending an idle
// connection, but never one that's watching, so without this a crowd could lock the clerks out.

pub shared port Seats = Gallery { reserve, release }

// A client's address, as `Connection.source` gives it.
pub type Source = u64

// Counts connections, in all and by address.
type Crowd { room: Int, by_source: Map<Source, Int> = Map() }

// An address may hold only as many as it leaves for the others, so it can't shut them out.
fn Crowd.has_room_for(self, source: Source) -> Bool { (@by_source.get(source) else 0) < @room }

fn Crowd.add(edit self, source: Source) {
  @room -= 1
  @by_source.get_or_insert(source, 0) += 1
}

fn Crowd.remove(edit self, source: Source) {
  @room += 1
  @by_source[source] -= 1
  if @by_source[source] == 0 { @by_source.swap_remove(source) }
}

pub type Gallery { watchers: Crowd }

// A quarter of the connections are left for clerks, and for clients that only ask.
pub fn Gallery.new(max_connections: Int) -> Gallery {
  Gallery { watchers: Crowd { room: max_connections * 3 / 4 } }
}

// However its connection ends, a Seat is dropped, and that frees it.
pub unique type Seat { source: Source } cleanup Seats.release(source)

fn Gallery.reserve(edit self, source: Source) -> Seat? {
  if not @watchers.has_room_for(source) { return none }
  @watchers.add(source)
  Seat { source }
}

fn Gallery.release(edit self, source: Source) { @watchers.remove(source) }
