// Limits how many of the public may stay connected. A full listener makes room by ending an idle
// connection, but never one that watches or keeps asking, so without this a crowd could lock the
// clerks out.

pub shared port Seats = Gallery { reserve, release, enter, leave, is_crowded }

// A client's address, as `Connection.source` gives it.
pub type Source = u64

// Counts connections, in all and by address.
type Crowd { room: Int, by_source: Map<Source, Int> = Map() }

// An address may hold only as many as it leaves for the others, so it can't shut them out.
fn Crowd.has_room_for(self, source: Source) -> Bool { (@by_source.get(source) else 0) < @room }

fn Crowd.add(edit self, source: Source) {
  @room -= 1
  @by_source.get_or_insert(source, 0) += 1
}

fn Crowd.remove(edit self, source: Source) {
  @room += 1
  @by_source[source] -= 1
  if @by_source[source] == 0 { @by_source.swap_remove(source) }
}

// Watchers are counted apart, so that those who only ask can't take their seats.
pub type Gallery { watchers: Crowd, everyone: Crowd }

// A quarter of the connections are left for clerks, and for clients that ask once.
pub fn Gallery.new(max_connections: Int) -> Gallery {
  room = max_connections * 3 / 4
  Gallery { watchers: Crowd { room }, everyone: Crowd { room } }
}

// However its connection ends, a Seat is dropped, and that frees it.
pub unique type Seat { source: Source } cleanup Seats.release(source)

fn Gallery.reserve(edit self, source: Source) -> Seat? {
  if not @watchers.has_room_for(source) { return none }
  @watchers.add(source)
  Seat { source }
}

fn Gallery.release(edit self, source: Source) { @watchers.remove(source) }

// Every connection has one. Nobody is refused it, since a newcomer may be a clerk.
pub unique type Presence { source: Source } cleanup Seats.leave(source)

fn Gallery.enter(edit self, source: Source) -> Presence {
  @everyone.add(source)
  Presence { source }
}

fn Gallery.leave(edit self, source: Source) { @everyone.remove(source) }

fn Gallery.is_crowded(self, presence: Presence) -> Bool {
  not @everyone.has_room_for(presence.source)
}
