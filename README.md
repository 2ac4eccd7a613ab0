# District Office Queue Board

A TCP server for an office where one application means visiting several desks in order. It picks
who's next at each counter, carries each visitor's place from desk to desk, projects everyone's
wait, and pushes the queue to hall displays and phones, with a warning for anyone who is unlikely to
finish before closing. NOTES.md has its rules, and the open questions.

## Running it

    stet build
    export TOKEN=$(od -An -N16 -tx1 /dev/urandom | tr -d ' \n')
    STAFF_TOKENS=sita:$TOKEN tmp/main --listen 127.0.0.1:7000 --office office.json --data data &

`STAFF_TOKENS` has a `name:token` pair for each clerk, with commas between them. The queue is saved
in the `--data` folder. Once it prints `listening`, try it from bash:

    exec 3<>/dev/tcp/127.0.0.1/7000
    printf '%s\n' "STAFF $TOKEN" 'OPEN 1 officer' 'OPEN 2 collect' 'TICKET recommendation' \
      'TICKET recommendation priority' 'CALL 1' BOARD >&3
    head -n 18 <&3

After a reply to each of the first six, that prints the board. At ten on a Monday it's this:

    BOARD time=10:00 closing=17:00
    DESK verify counters=0 waiting=0 pace=6
    DESK payment counters=0 waiting=0 pace=2
    DESK photo counters=0 waiting=0 pace=8
    DESK officer counters=1 waiting=1 pace=3
    DESK collect counters=1 waiting=0 pace=2
    COUNTER 1 desk=officer serving=2
    COUNTER 2 desk=collect
    VISITOR 1 waiting desk=officer lane=ordinary call_in=3 done_in=8 outlook=ok
    VISITOR 2 called counter=1 desk=officer lane=priority call_in=0 done_in=5 outlook=ok
    END
    OK

office.json is a sample of the office file. It has each desk's usual `minutes`, the desks that each
service goes through, the `closing` time, and `closing_on` for weekdays that differ. Times are
Nepal's, unless it sets `utc_offset_minutes`.

The protocol isn't encrypted. So connect clerks over the office's own wired network or through a TLS
tunnel, and not over the public's Wi-Fi, where a token could be read.

## The protocol
A request is one line of UTF-8, of at most 1,024 bytes. Its reply ends with a line that starts with
`OK` or `ERR`.

| Anyone may send | To |
|-|-|
| `BOARD` | Get the whole board, from `BOARD` to `END` |
| `STATUS number` | Get one `VISITOR` line |
| `WATCH`, `WATCH number` | Get the same, and get it again whenever it changes |
| `STAFF token` | Sign in |

A client that watches may still send requests, and pushes come between the replies. A second `WATCH`
replaces the first. Each push is complete, so a client that's slow or reconnects just takes the
latest.

| Staff may send | To | Reply |
|-|-|-|
| `TICKET service`, `TICKET service priority` | Give the next number | `OK number` |
| `OPEN counter desk` | Open a counter, from 1 to 999, for a desk's line | `OK` |
| `CLOSE counter` | Close it. Someone who was at it goes back in line | `OK` |
| `CALL counter` | Call the next number, or repeat the one that's there | `OK number` |
| `DONE counter number` | Finish this step | `OK next=desk` or `OK finished` |
| `SENDBACK counter number paper…` | Send someone for a missing paper | `OK` |
| `SKIP counter number` | Give up on someone who didn't come | `OK` |
| `RETURN number` | Put someone who was away back in line | `OK next=desk` |
| `CANCEL number` | End an application | `OK` |
| `SHOW number` | See the service, the desks left and any missing paper | `OK service=… route=… paper=…` |

A visitor is `waiting`, `called`, `away` (with a `reason` of `missing_paper`, `missed_call` or
`overnight`) or `gone`. The board lists the first two kinds. `call_in` is the minutes until their
next call, and `done_in` until their last desk is done. Their `outlook` is the first of these that
fits:

- `late`: they're projected to finish after closing.
- `stalled`: a desk that they need, named by `unstaffed`, has no open counter. The times assume that
  one opens now.
- `tight`: they would be late if things took a quarter longer.
- `ok`

src/rejection.stet lists the words that follow `ERR`, apart from `not_saved`, `maybe_saved`,
`line_too_long` and `too_many_clients`. After `maybe_saved` or a lost reply, send the command again.
That's safe for all but `TICKET`, which may give a second number.

## What's proved, and what's tested
These are proved, taking the store's word for what its tables do:
- No change takes a number from one counter straight to another. A new call picks someone who was
  waiting, and the number that it returns is at the counter that called.
- A call passes a more senior visitor in that line only if they're ordinary and the one called has
  priority. Each time is counted, the count never goes down, and it can't exceed three for a desk.
  The picking rule holds a priority visitor back only for someone at that limit, and always picks
  someone if anyone waits.
- Being sent away and returning change nothing but a visitor's place: not their number, which is
  their seniority, nor their desk. While they're away no command touches them but their own `RETURN`
  or `CANCEL`, and no night drops someone who is away for a paper.
- A visitor moves on by one desk at a time, and only from a counter. No number is given twice.
- Given an estimate and the time until closing, the outlook is `late` exactly when the estimate runs
  past closing, and `ok` exactly when every desk is staffed and there's a quarter to spare.

The store also checks on every change that no call was unfair, and that no counter has two numbers.

The rest is only tested. That includes the forecast (against the real queue, played out), the time
until closing, parsing and replies (against a plain model), sign-in, that phones and displays agree,
and that confirmed commands survive crashes and disk faults. test/full_hall.py runs the built server
with 2,000 visitors of 20 steps each, where a call reaches 220 watchers in about 0.3 s.
