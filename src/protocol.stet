// Parses a request, which is one line of words.
import ./rejection { Rejection }
import ./terms { Name }

// A request that changes the queue.
pub type Command = ticket(service: Name, is_priority: Bool)

pub fn parse(line: [u8]) -> Command fails Rejection {
  text = line.utf8() else fail Rejection.unknown_command
  words = text.words().list()
  verb = words.first() else fail Rejection.unknown_command
  arguments = words[1..]
  match verb {
    "TICKET" => match arguments {
      [service] => :ticket(name(service), false)
      [service, "priority"] => :ticket(name(service), true)
      else => fail Rejection.bad_arguments
    }
    else => fail Rejection.unknown_command
  }
}

fn name(word: Str) -> Name { Name.of(word) else fail Rejection.bad_arguments }
