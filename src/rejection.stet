// Why a request was rejected. The client gets "ERR" and the case's name.
pub type Rejection =
  | unknown_command  // This also closes the connection.
  | bad_arguments    // One is missing, extra, malformed or out of range.
  | no_such_service
  | full  // The office has no room for another visitor.
