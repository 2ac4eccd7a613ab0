// Why a request was rejected. The client gets "ERR" and the case's name.
pub type Rejection =
  | unknown_command
  | bad_arguments  // One is missing, extra, malformed or out of range.
  | bad_token
  | try_later  // Too many wrong tokens have come from this address.
  | staff_only
  | too_many_watchers
  | no_such_service
  | no_such_desk
  | counter_closed
  | counter_in_use  // It's open for another desk.
  | on_break
  | nobody_waiting
  | not_at_counter  // That number isn't the one at that counter.
  | no_such_number  // It was never given, or its application is over.
  | not_away
  | full  // The office has no room for another visitor.
  | break_over
  | too_many_breaks
  | no_such_break  // None starts at that time, or it's over.

// Such a client may be guessing tokens or speaking another protocol, so its later lines mustn't
// run.
pub fn Rejection.ends_connection(self) -> Bool {
  self is :unknown_command | :bad_token | :try_later
}
