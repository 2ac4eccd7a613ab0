// Parses a request, which is one line of words.
import ./breaks { Break, Minute }
import ./rejection { Rejection }
import ./terms { Counter, Name, Number, Paper }
import ./visitor { Absence }

pub const max_line_size = 1_024
pub const max_token_size = max_line_size - "STAFF ".size

pub type Request = look(View) | watch(View) | sign_in(token: Text) | show(Number) | command(Command)

// The part of the board that a client wants.
pub type View = whole_board | one_visitor(Number)

// A request that changes the queue.
pub type Command =
  | ticket(service: Name, is_priority: Bool)
  | open(Counter, desk: Name)
  | close(Counter)
  | call(Counter)
  | done(Counter, Number)
  | send_away(Counter, Number, Absence)
  | welcome_back(Number)
  | cancel(Number)
  | set_lane(Number, is_priority: Bool)
  | plan_break(Counter, Break)
  | remove_break(Counter, start: Minute)

pub fn parse(line: [u8]) -> Request fails Rejection {
  text = line.utf8() else fail Rejection.unknown_command
  words = text.words().list()
  match words {
    ["BOARD"] => :look(:whole_board)
    ["STATUS", who] => :look(:one_visitor(number(who)))
    ["WATCH"] => :watch(:whole_board)
    ["WATCH", who] => :watch(:one_visitor(number(who)))
    ["STAFF", token] => :sign_in(token)
    ["SHOW", who] => :show(number(who))
    ["BOARD" | "STATUS" | "WATCH" | "STAFF" | "SHOW", ..] => fail Rejection.bad_arguments
    else => :command(parse_command(words))
  }
}

// Whether a STAFF request would bring this very token to the server.
pub fn can_carry_token(token: Str) -> Bool {
  if token.size > max_token_size { return false }
  request = parse("STAFF {token}") catch _ { return false }
  request == :sign_in(token)
}

fn parse_command(words: [Str]) -> Command {
  match words {
    ["TICKET", service] => :ticket(name(service), false)
    ["TICKET", service, "priority"] => :ticket(name(service), true)
    ["OPEN", at, desk] => :open(counter(at), name(desk))
    ["CLOSE", at] => :close(counter(at))
    ["CALL", at] => :call(counter(at))
    ["DONE", at, who] => :done(counter(at), number(who))
    ["SENDBACK", at, who, ..] =>
      :send_away(counter(at), number(who), :missing_paper(paper(words[3..])))
    ["SKIP", at, who] => :send_away(counter(at), number(who), :missed_call)
    ["RETURN", who] => :welcome_back(number(who))
    ["CANCEL", who] => :cancel(number(who))
    ["LANE", who, "priority"] => :set_lane(number(who), true)
    ["LANE", who, "ordinary"] => :set_lane(number(who), false)
    ["BREAK", at, times] =>
      :plan_break(counter(at), Break.read(times) else fail Rejection.bad_arguments)
    ["UNBREAK", at, start] =>
      :remove_break(counter(at), Minute.read(start) else fail Rejection.bad_arguments)
    [verb, ..] if command_verbs.has(verb) => fail Rejection.bad_arguments
    else => fail Rejection.unknown_command
  }
}

const command_verbs = [
  "TICKET", "OPEN", "CLOSE", "CALL", "DONE", "SENDBACK", "SKIP", "RETURN", "CANCEL", "LANE",
  "BREAK", "UNBREAK",
]

fn paper(words: [Str]) -> Paper { Paper.of(words.join(" ")) else fail Rejection.bad_arguments }

fn name(word: Str) -> Name { Name.of(word) else fail Rejection.bad_arguments }

fn counter(word: Str) -> Counter { Counter.of(digits(word)) else fail Rejection.bad_arguments }

fn number(word: Str) -> Number { Number.of(digits(word)) else fail Rejection.bad_arguments }

fn digits(word: Str) -> Int { word.parse_digits(10) else fail Rejection.bad_arguments }
