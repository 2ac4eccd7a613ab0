# District Office Queue Board

This is a TCP server for the queue of a Nepali district office, where one application means visiting
several desks in order. It picks who's next at each counter, carries each visitor's place from desk
to desk, and forecasts everyone's wait. Hall displays and phones show the same queue, with an early
warning for anyone who is unlikely to finish before closing.

## Desks, counters and numbers
A *desk* is one step of an application, such as `verify` or `payment`, and has one line. A *counter*
is where a clerk sits. Each open counter serves one desk's line, and a desk may have any number of
counters. A *service*, such as `passport`, is a list of desks.

Each visitor gets a *number*, and keeps it until their last desk is done. The number is their
seniority in every line that they join, so numbers don't start again each morning. Someone who is
sent back for a paper, or misses their call, is *away*. They return to the same desk with the same
seniority, even on another day.

Staff put each visitor in the ordinary or the priority *lane*. Priority visitors are called first,
but an ordinary visitor is *overtaken*, by a later number being called from their line, at most
three times at each desk. An earlier number that comes back, or comes from another desk, goes ahead
by seniority, and that isn't an overtaking.

So in a long line, priority stops helping once those ahead have been overtaken three times. If 40
people wait and three priority visitors are called past them, the next one waits behind all 40.

## Try it
In bash, build the server, and start it with the sample office and an empty queue:

    stet build
    TOKEN=$(od -An -N16 -tx1 /dev/urandom | tr -d ' \n')
    STAFF_TOKENS=sita:$TOKEN tmp/main --listen 127.0.0.1:7000 --office office.json \
      --data "$(mktemp -d)" &
    sleep 1

Once it has printed `listening`, sign in as a clerk, and take one visitor through both desks of a
`recommendation`. The officer sends them back for a photo on the way.

    exec 3<>/dev/tcp/127.0.0.1/7000
    ask() {
      echo "$*" >&3
      while read -r line <&3; do echo "$line"; [[ $line =~ ^(OK|ERR) ]] && break; done
    }

    ask STAFF "$TOKEN"           # OK
    ask OPEN 1 officer           # OK
    ask OPEN 2 collect           # OK
    ask TICKET recommendation    # OK 1
    ask CALL 1                   # OK 1
    ask SENDBACK 1 1 photo       # OK
    ask STATUS 1                 # VISITOR 1 away reason=missing_paper desk=officer lane=ordinary
                                 # OK
    ask RETURN 1                 # OK next=officer
    ask CALL 1                   # OK 1
    ask BOARD                    # This prints the board below.
    ask DONE 1 1                 # OK next=collect
    ask CALL 2                   # OK 1
    ask DONE 2 1                 # OK finished
    kill $!

The board's first line and the `outlook` depend on the time. At ten on a Monday, it's this:

    BOARD time=10:00 closing=17:00
    DESK verify counters=0 waiting=0 pace=6
    DESK payment counters=0 waiting=0 pace=2
    DESK photo counters=0 waiting=0 pace=8
    DESK officer counters=1 waiting=0 pace=3
    DESK collect counters=1 waiting=0 pace=2
    COUNTER 1 desk=officer serving=1
    COUNTER 2 desk=collect
    VISITOR 1 called counter=1 desk=officer lane=ordinary call_in=0 done_in=5 outlook=ok
    END
    OK

## The commands
A request is one line of UTF-8, of at most 1,024 bytes. Its reply ends with a line that starts with
`OK` or `ERR`.

| Anyone may send | To |
|-|-|
| `BOARD` | Get the whole board, from `BOARD` to `END` |
| `STATUS number` | Get one `VISITOR` line |
| `WATCH`, `WATCH number` | Get the same, and get it again whenever it changes |
| `STAFF token` | Sign in |

A client that watches may still send requests, and pushes come between the replies. A second `WATCH`
replaces the first. Each push is complete, so a client that reconnects needs no earlier ones. A slow
display holds nobody up, but it first reads the boards that were already sent to it, so it may show
calls that are over.

| Staff may send | To | Reply |
|-|-|-|
| `TICKET service`, `TICKET service priority` | Give the next number | `OK number` |
| `OPEN counter desk` | Open a counter, from 1 to 999, for a desk's line | `OK` |
| `CLOSE counter` | Close it. Someone who was at it goes back in line | `OK` |
| `CALL counter` | Call the next number, or repeat the one that's there | `OK number` |
| `DONE counter number` | Finish this step | `OK next=desk` or `OK finished` |
| `SENDBACK counter number paper…` | Send someone for a missing paper | `OK` |
| `SKIP counter number` | Give up on someone who didn't come | `OK` |
| `RETURN number` | Put someone who was away back in line | `OK next=desk` |
| `CANCEL number` | End an application | `OK` |
| `LANE number priority`, `LANE number ordinary` | Correct a visitor's lane, for the rest of their application | `OK` |
| `BREAK counter 13:00-13:30` | Give an open counter a break | `OK` |
| `UNBREAK counter 13:00` | Remove the break that starts then, even if it's under way | `OK` |
| `SHOW number` | See the service, the desks left and any missing paper | `OK service=… route=… paper=…` |

Any clerk who has signed in may act at any counter, and the log says who made each change.

`LANE` moves nobody, whether they're waiting, at a counter or away. From then on they're called as
if their number had been given in that lane, so the limit on overtaking still holds.

src/rejection.stet lists the words that follow `ERR`, apart from `not_saved`, `maybe_saved`,
`line_too_long` and `too_many_clients`. After `maybe_saved` or a lost reply, send the command again.
That's safe for all but `TICKET`, which may give a second number.

## Reading the board
A visitor is `waiting`, `called`, `away` (with a `reason` of `missing_paper`, `missed_call` or
`overnight`) or `gone`. The board lists the first two kinds, who are *in the hall*. It shows
nobody's name, service or paper.

`call_in` is the minutes until a visitor's next call, and `done_in` until their last desk is done,
if nobody else arrives, returns or leaves. Their `outlook` is the first of these that fits:

- `late` means that they're forecast to finish after closing. It's only a warning, since numbers can
  still be given and called after that.
- `stalled` means that a desk that they need, named by `unstaffed`, has no open counter, or only
  unattended ones. The times assume that one opens now, with the daily breaks.
- `tight` means that they would be late if `done_in` were a quarter longer, or if all the work took
  a quarter longer and the breaks stayed where they are.
- `ok` means none of those.

### The pace
The times go by each desk's `pace`, which is learned from its last ten steps. A step includes the
gap since the counter's last visitor, if people were waiting throughout and no planned break fell in
it. Two kinds of step don't count:

- A *short* step takes under 30 seconds. Leaving it out lets a clerk catch up on entries after
  working on paper. Slower entries count as work, and work that's really so quick isn't learned.
- A *long* step takes more than twice the desk's usual `minutes`, plus 15. It's taken for an
  interruption, unless that counter's step before it was long too. So a very slow desk shows one
  step later at each counter. Long steps that never come two in a row aren't learned at all, and
  then a warning can come late.

The server can't tell a shorter interruption from slow work. So a brief break counts as work if it
wasn't planned, or if a visitor is left at the counter through it.

### Breaks
A break is written `13:00-13:30`, by today's office clock, with times from `00:00` to `24:00`. For a
daily lunch, put `"breaks": ["13:00-13:30"]` in the office file. A counter that opens gets those
that aren't over, as its own. Clerks plan the rest of the day:

| For | Send |
|-|-|
| A lunch at counter 1, if the file has none | `BREAK 1 13:00-13:30` |
| A later lunch at counter 2 | `UNBREAK 2 13:00`, then `BREAK 2 13:30-14:00` |
| An officer who comes late, at 11:30 | `OPEN 3 officer`, then `BREAK 3 00:00-11:30` |
| An officer who leaves for the day at 14:00 | `BREAK 3 14:00-24:00` |

Leave that officer's counter open. `CLOSE` drops a counter's breaks, as midnight does, and the
forecast for a desk with no counter assumes that one opens now.

Breaks that overlap or touch join into one, which `UNBREAK` removes whole. After joining, a counter
or the office file has at most eight. The board shows those that aren't over:

    COUNTER 1 desk=verify serving=4 breaks=13:00-13:30,15:00-24:00

During a break, `CALL` gets `ERR on_break`, but someone who is already at the counter stays there,
and `CALL` repeats their number. The counter is still open, so nobody is `stalled` by it.

### A counter with no clerk
The server can't see a clerk, so it watches the desk's other counters. A counter *sits out* a step
that counts toward its desk's pace if, just before that `DONE`, it was open, free and on no break,
with someone waiting for it. After sitting out ten, it's *unattended*:

    COUNTER 2 desk=verify unattended

The forecast and the outlook then treat it as closed. Otherwise it's open as before, and `counters=`
counts it. Only its own `CALL` of a new number, its `CLOSE` or a night starts its count afresh.

That has limits. It takes ten steps to show, and a desk's only counter, or one with a visitor left
at it, is never found out. So `CLOSE` a counter, or give it a `BREAK`, when its clerk leaves.

### Nights
At midnight the hall is cleared. The counters close, everyone in the hall becomes `away` with their
seniority, and the paces go back to the office file's. Any change of date that does this is a
*night*.

A number that's away for a missed call or overnight *lapses*, and is `gone`, at the 31st night since
it was last in the hall. One that's away for a paper never lapses.

## Running it in an office
Start it as in the example, but give `--data` a folder that lasts. By default, that's `data`.

The office file, of which office.json is a sample, has each desk's usual `minutes`, the desks that
each service goes through, the `closing` time, `closing_on` for weekdays that differ, and any daily
`breaks`. Times are Nepal's, unless it sets `utc_offset_minutes`.

`STAFF_TOKENS` has a `name:token` pair for each clerk, with commas between them. A token has 16 to
1,018 bytes, which is all that `STAFF` can carry, and no space or ASCII control character. Otherwise
the server exits with code 2, before it listens or touches the data. A token must also be random,
like the one in the example, since a long phrase can be guessed.

### The network
The protocol isn't encrypted. So connect clerks over the office's own wired network or through a TLS
tunnel, and not over the public's Wi-Fi, where a token could be read.

Clerks share the public's port, so the office's network has to stop a deliberate flood. One from
many addresses may keep clerks out, and about a dozen addresses can take all the watchers' seats.

The hard limit on open files (`ulimit -Hn`) decides how many clients fit. Allow four for each phone
that shares an address, as behind a router, so 8,192 for a full hall of 2,000.

### Backups and upgrades
To back up, stop the server with a plain `kill`, wait for it to exit with code 0, and copy the whole
data folder. Compare the two with `diff -r` before you start it again.

Don't rely on a copy that was made while the server ran, or after a crash. After a crash, a data
file that was cut short is accepted, so changes may be lost and numbers may be given again. After a
clean stop, such a file is refused, with exit code 4. Going back to any backup also forgets the
numbers that were given since, and gives them again.

Back up before you upgrade, since an older server may not open the data afterward. Data from an
older server still opens. If that server didn't count nights, anyone who is away gets 31 fresh
nights from the upgrade, with no wait for a future date that its clock had shown.

### If the date is wrong
The day follows the machine's clock, which has to show the Western date and not Bikram Sambat. The
server can't tell a wrong date from having been off, so check `date` before you start it.

- A date in the future clears the hall at once, as midnight does. So does correcting a clock that
  began the day in the past.
- Once a future date is corrected, midnights still clear the hall, except the one that begins that
  very date, or after over 14 days switched off.
- A night counts as one, however far the date moves. So a spell with the server off counts as one
  night at most, and numbers may be kept longer than a month.

To recover, correct the clock, and keep the data folder. The server needs no restart, and notices
within 5 seconds. Then `OPEN` each counter again, and `RETURN` each visitor who is still there, in
any order. If a morning finds the hall uncleared, `CLOSE` and `OPEN` each counter, and `SKIP` those
who don't come when they're called.

## What's proved, and what's only tested
`stet prove --thorough` checks the proofs, and `stet test --thorough --scripts` runs the tests.
NOTES.md lists the rules that must always hold, and the finer ones that this page leaves out.

### The three rules of SPEC.md are proved
1. **No number is called to two counters at once.** A number gets to a counter only by that
   counter's `CALL`, from its desk's line, and never straight from another counter.
2. **Someone who is sent back for a paper keeps their seniority.** Whatever happens to others, and
   however many nights pass, their `RETURN` puts them in the same desk's line with the same number,
   or gets `ERR full`. Telling whether the hall is full is only tested.
3. **An ordinary visitor is overtaken at most three times at a desk,** and so at each of its
   counters, in any history that starts from an empty office. Only priority visitors overtake.

### So are these
| Subject | This is proved | This is only tested |
|-|-|-|
| Calls | A `CALL` isn't refused if its counter is open and on no break, and someone waits for it. A priority visitor waits behind an ordinary one only if an earlier number has been overtaken three times there. | Which counters are open is compared with a plain model. |
| Numbers | No number is given twice. A visitor moves on one desk at a time, and only by a `DONE` at their counter. They leave the queue only by their last `DONE`, their `CANCEL` or lapsing. | Numbers and changes survive crashes and disk faults. |
| Bystanders | A command leaves a visitor as they were, unless it names them, closes their counter, calls them or overtakes them. | |
| Lanes | Only a visitor's own `LANE` changes their lane, and it changes nothing else about them. | |
| Nights | From an empty office on, and whatever dates the clock shows, no number lapses before its 31st night away. | The right changes of date are nights, and a number does lapse at its 31st. |
| Staff | Only two functions save changes. One notes the date, and the other needs a clerk whose token was accepted. | Tokens are checked, at startup and at signing in, and guesses are limited. |
| Papers | The board, each visitor's line and whether either has changed don't depend on which papers are missing. | Nothing else that's logged or sent to the public gives a paper away. |
| Warnings | The outlook is `late` exactly when the forecast runs past closing. It's `ok` exactly when, by the forecast, none of `late`, `stalled` and `tight` fits. | The forecast and the time until closing are right, and phones and displays agree. |
| The pace | No command but `DONE` changes a pace. A short step changes none, nor does a counter's first long one in a row, and any other becomes its desk's latest. From an empty office on, a free counter isn't timed while nobody waits. A break that a free counter takes is in no later step that day. | The last ten steps are kept and averaged, and the timing is right after a restart or a night. |
| Breaks | No command newly calls anyone to a counter during its break. No command changes an open counter's breaks but its own `BREAK`, `UNBREAK` or `CLOSE`. | The time of day is read rightly, a counter has the breaks that its clerk and the office file named, and the forecast keeps to them. |
| Unattended counters | A counter's count goes up, as far as ten, exactly when it sits out a step. The forecast is given just the open counters that haven't reached ten. | The count is right after a restart or a night, and the board marks those counters. |

The proofs start from a signed-in clerk's command that has been parsed. They trust the store to keep
its tables and to discard a change that fails, and they don't rule out a panic. src/promises.stet
has the exact claims about one command, src/histories.stet those about a whole history, and
src/privacy.stet those about papers.

A command that's proved to be accepted may still not be saved. The disk can fail, and the store
checks every change against the rules in src/state_rules.stet. That those never refuse a fair
command is only tested.

### The rest is only tested
That includes parsing, most replies and refusals, the limits on connections, and converting an older
server's visitors. Nothing checks whether the time that a reply takes could give a paper away.

- src/scenes/ runs the whole server on a simulated network, disk and clock.
- src/model_days.tests compares the replies, paces, breaks and unattended counters with a plain
  model's, over random days.
- src/board.tests plays the real queue out from random halls, and compares that with the forecast.
- test/full_hall.py runs the built server with 2,000 visitors of 20 steps each, where a call reaches
  220 watchers in about 0.3 s. While there are breaks to come, the forecast takes twice as long.
