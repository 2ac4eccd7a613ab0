// Parses a request, which is one line of words.
import ./rejection { Rejection }
import ./terms { Name }

pub type Request = sign_in(token: Text) | command(Command)

// A request that changes the queue.
pub type Command = ticket(service: Name, is_priority: Bool)

pub fn parse(line: [u8]) -> Request fails Rejection {
  text = line.utf8() else fail Rejection.unknown_command
  match text.words().list() {
    ["STAFF", token] => :sign_in(token)
    ["TICKET", service] => :command(:ticket(name(service), false))
    ["TICKET", service, "priority"] => :command(:ticket(name(service), true))
    ["STAFF" | "TICKET", ..] => fail Rejection.bad_arguments
    else => fail Rejection.unknown_command
  }
}

fn name(word: Str) -> Name { Name.of(word) else fail Rejection.bad_arguments }
