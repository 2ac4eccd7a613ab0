// Parses a request, which is one line of words.
import ./rejection { Rejection }
import ./terms { Counter, Name, Number }

pub type Request = sign_in(token: Text) | command(Command)

// A request that changes the queue.
pub type Command =
  | ticket(service: Name, is_priority: Bool)
  | open(Counter, desk: Name)
  | close(Counter)
  | call(Counter)
  | done(Counter, Number)

pub fn parse(line: [u8]) -> Request fails Rejection {
  text = line.utf8() else fail Rejection.unknown_command
  match text.words().list() {
    ["STAFF", token] => :sign_in(token)
    ["TICKET", service] => :command(:ticket(name(service), false))
    ["TICKET", service, "priority"] => :command(:ticket(name(service), true))
    ["OPEN", at, desk] => :command(:open(counter(at), name(desk)))
    ["CLOSE", at] => :command(:close(counter(at)))
    ["CALL", at] => :command(:call(counter(at)))
    ["DONE", at, who] => :command(:done(counter(at), number(who)))
    ["STAFF" | "TICKET" | "OPEN" | "CLOSE" | "CALL" | "DONE", ..] => fail Rejection.bad_arguments
    else => fail Rejection.unknown_command
  }
}

fn name(word: Str) -> Name { Name.of(word) else fail Rejection.bad_arguments }

fn counter(word: Str) -> Counter { Counter.of(digits(word)) else fail Rejection.bad_arguments }

fn number(word: Str) -> Number { Number.of(digits(word)) else fail Rejection.bad_arguments }

fn digits(word: Str) -> Int { word.parse_digits(10) else fail Rejection.bad_arguments }
