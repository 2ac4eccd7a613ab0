// Limits how many of the public may watch at once. A full listener makes room by ending an idle
// connection, but never one that's watching, so without this a crowd could lock the clerks out.

pub shared port Seats = Gallery { reserve, release }

pub type Gallery { free: Int }

// A quarter of the connections are left for clerks, and for clients that only ask.
pub fn Gallery.new(max_connections: Int) -> Gallery { Gallery { free: max_connections * 3 / 4 } }

// However its connection ends, a Seat is dropped, and that frees it.
pub unique type Seat {} cleanup Seats.release()

fn Gallery.reserve(edit self) -> Seat? {
  if @free == 0 { return none }
  @free -= 1
  Seat {}
}

fn Gallery.release(edit self) { @free += 1 }
