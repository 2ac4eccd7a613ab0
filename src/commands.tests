import json
import ./protocol

const sample: [u8] = embed "../office.json"

// Runs each line of the script in an empty office. A line is a request, " -> " and its reply.
fn play(script: Str) {
  office = json.decode<Office>(sample)
  var state = State.new()
  for line in script.lines() {
    (request, _) = line.cut_text(" -> ")
    expect "{request} -> {reply_to(edit state, office, request)}" == line
  }
}

fn reply_to(edit state: State, office: Office, request: Str) -> Text {
  {
    :command(command) = protocol.parse(request) else panic("a script has only commands")
    run(edit state, office, command, office.instant(Moment.epoch()))
  } catch reason {
    "ERR {reason.name}"
  }
}

test "a visitor goes through the desks in order" {
  play("""
    OPEN 1 officer -> OK
    OPEN 2 collect -> OK
    TICKET recommendation -> OK 1
    CALL 2 -> ERR nobody_waiting
    CALL 1 -> OK 1
    CALL 2 -> ERR nobody_waiting
    DONE 2 1 -> ERR not_at_counter
    DONE 1 1 -> OK next=collect
    CALL 1 -> ERR nobody_waiting
    CALL 2 -> OK 1
    DONE 2 1 -> OK finished
    CALL 2 -> ERR nobody_waiting
    """)
}

test "a visitor's place is carried to the next desk, even if they get there second" {
  play("""
    OPEN 1 officer -> OK
    OPEN 2 officer -> OK
    OPEN 3 collect -> OK
    TICKET recommendation -> OK 1
    TICKET recommendation -> OK 2
    CALL 1 -> OK 1
    CALL 2 -> OK 2
    DONE 2 2 -> OK next=collect
    DONE 1 1 -> OK next=collect
    CALL 3 -> OK 1
    """)
}

test "a counter's command does no harm if it's sent twice" {
  play("""
    OPEN 1 verify -> OK
    OPEN 1 verify -> OK
    TICKET passport -> OK 1
    TICKET passport -> OK 2
    CALL 1 -> OK 1
    CALL 1 -> OK 1
    DONE 1 1 -> OK next=payment
    CALL 1 -> OK 2
    DONE 1 1 -> ERR not_at_counter
    CLOSE 1 -> OK
    CLOSE 1 -> OK
    """)
}

test "a counter that closes gives its visitor back to the line, and may reopen for another desk" {
  play("""
    OPEN 1 verify -> OK
    OPEN 2 verify -> OK
    OPEN 1 payment -> ERR counter_in_use
    OPEN 3 tea -> ERR no_such_desk
    TICKET passport -> OK 1
    TICKET passport -> OK 2
    CALL 1 -> OK 1
    CLOSE 1 -> OK
    CALL 1 -> ERR counter_closed
    DONE 1 1 -> ERR not_at_counter
    CALL 2 -> OK 1
    OPEN 1 payment -> OK
    """)
}

test "overtaking is counted over all of a desk's counters, and starts again at the next desk" {
  play("""
    OPEN 1 officer -> OK
    OPEN 2 officer -> OK
    OPEN 3 collect -> OK
    TICKET recommendation -> OK 1
    TICKET recommendation priority -> OK 2
    TICKET recommendation priority -> OK 3
    TICKET recommendation priority -> OK 4
    TICKET recommendation priority -> OK 5
    CALL 1 -> OK 2
    CALL 2 -> OK 3
    DONE 1 2 -> OK next=collect
    DONE 2 3 -> OK next=collect
    CALL 1 -> OK 4
    CALL 2 -> OK 1
    DONE 2 1 -> OK next=collect
    CALL 2 -> OK 5
    CALL 3 -> OK 2
    """)
}

test "someone who was away comes back to the same desk, ahead of everyone who arrived after them" {
  leaving = each("SENDBACK 2 1 bank voucher", "SKIP 2 1")
  play("""
    OPEN 1 officer -> OK
    OPEN 2 collect -> OK
    TICKET recommendation -> OK 1
    TICKET recommendation -> OK 2
    CALL 1 -> OK 1
    DONE 1 1 -> OK next=collect
    CALL 2 -> OK 1
    RETURN 1 -> ERR not_away
    {leaving} -> OK
    {leaving} -> ERR not_at_counter
    CALL 2 -> ERR nobody_waiting
    CALL 1 -> OK 2
    DONE 1 2 -> OK next=collect
    RETURN 1 -> OK next=collect
    RETURN 1 -> ERR not_away
    CALL 2 -> OK 1
    """)
}

test "going away doesn't reset how often someone has been overtaken" {
  play("""
    OPEN 1 verify -> OK
    TICKET passport -> OK 1
    TICKET passport priority -> OK 2
    CALL 1 -> OK 2
    SKIP 1 2 -> OK
    RETURN 2 -> OK next=verify
    CALL 1 -> OK 2
    SKIP 1 2 -> OK
    CALL 1 -> OK 1
    SENDBACK 1 1 photo -> OK
    RETURN 1 -> OK next=verify
    RETURN 2 -> OK next=verify
    CALL 1 -> OK 2
    SKIP 1 2 -> OK
    RETURN 2 -> OK next=verify
    CALL 1 -> OK 1
    """)
}

test "changing lane and back doesn't reset how often someone has been overtaken" {
  play("""
    OPEN 1 verify -> OK
    TICKET passport -> OK 1
    TICKET passport -> OK 2
    LANE 2 priority -> OK
    CALL 1 -> OK 2
    SKIP 1 2 -> OK
    RETURN 2 -> OK next=verify
    CALL 1 -> OK 2
    SKIP 1 2 -> OK
    LANE 1 priority -> OK
    LANE 1 ordinary -> OK
    RETURN 2 -> OK next=verify
    CALL 1 -> OK 2
    SKIP 1 2 -> OK
    RETURN 2 -> OK next=verify
    CALL 1 -> OK 1
    """)
}

test "a canceled number frees its counter, and isn't given again" {
  play("""
    OPEN 1 verify -> OK
    TICKET passport -> OK 1
    CALL 1 -> OK 1
    CANCEL 1 -> OK
    CANCEL 1 -> ERR no_such_number
    RETURN 1 -> ERR no_such_number
    TICKET passport -> OK 2
    CALL 1 -> OK 2
    """)
}

test "arguments are checked" {
  play("""
    CALL -> ERR bad_arguments
    CALL 0 -> ERR bad_arguments
    CALL 1000 -> ERR bad_arguments
    CALL +1 -> ERR bad_arguments
    DONE 1 0 -> ERR bad_arguments
    DONE 1 99999999999999999999 -> ERR bad_arguments
    OPEN 1 Verify -> ERR bad_arguments
    SENDBACK 1 1 -> ERR bad_arguments
    SENDBACK 1 1 {"x".repeat(601)} -> ERR bad_arguments
    SENDBACK 1 1 photo{Char(u8(27))}[2J -> ERR bad_arguments
    LANE -> ERR bad_arguments
    LANE 0 priority -> ERR bad_arguments
    LANE 1 Priority -> ERR bad_arguments
    LANE priority 1 -> ERR bad_arguments
    LANE 1 priority ordinary -> ERR bad_arguments
    BREAK 1 -> ERR bad_arguments
    BREAK 0 11:00-12:00 -> ERR bad_arguments
    BREAK 1 11:00-12:00 13:00-14:00 -> ERR bad_arguments
    UNBREAK 1 -> ERR bad_arguments
    UNBREAK 1 9:00 -> ERR bad_arguments
    UNBREAK 1 24:01 -> ERR bad_arguments
    UNBREAK 1 11:00-12:00 -> ERR bad_arguments
    UNBREAK 1 24:00 -> ERR counter_closed
    call 1 -> ERR unknown_command
    """)
}
