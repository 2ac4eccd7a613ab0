# District Office Queue Board

A TCP server for an office where one application means visiting several desks in order. It picks
who's next at each counter, carries each visitor's place from desk to desk, projects everyone's
wait, and pushes the queue to hall displays and phones, with a warning for anyone who is unlikely to
finish before closing. NOTES.md has its rules.

## Running it

    stet build
    export TOKEN=$(od -An -N16 -tx1 /dev/urandom | tr -d ' \n')
    STAFF_TOKENS=sita:$TOKEN tmp/main --listen 127.0.0.1:7000 --office office.json --data data &

`STAFF_TOKENS` has a `name:token` pair for each clerk, with commas between them. A token has 16 to
1,018 bytes, which is all that `STAFF` can carry, and no space or ASCII control character. Otherwise
the server exits with code 2, before it listens or touches the data. A token must still be random,
like the one above: a long phrase can be guessed.

The queue is saved in the `--data` folder. Once the server prints `listening`, try it from bash:

    exec 3<>/dev/tcp/127.0.0.1/7000
    printf '%s\n' "STAFF $TOKEN" 'OPEN 1 officer' 'OPEN 2 collect' 'TICKET recommendation' \
      'TICKET recommendation priority' 'CALL 1' BOARD >&3
    head -n 18 <&3

After a reply to each of the first six, that prints the board. At ten on a Monday it's this:

    BOARD time=10:00 closing=17:00
    DESK verify counters=0 waiting=0 pace=6
    DESK payment counters=0 waiting=0 pace=2
    DESK photo counters=0 waiting=0 pace=8
    DESK officer counters=1 waiting=1 pace=3
    DESK collect counters=1 waiting=0 pace=2
    COUNTER 1 desk=officer serving=2
    COUNTER 2 desk=collect
    VISITOR 1 waiting desk=officer lane=ordinary call_in=3 done_in=8 outlook=ok
    VISITOR 2 called counter=1 desk=officer lane=priority call_in=0 done_in=5 outlook=ok
    END
    OK

office.json is a sample of the office file. It has each desk's usual `minutes`, the desks that each
service goes through, the `closing` time, and `closing_on` for weekdays that differ. Times are
Nepal's, unless it sets `utc_offset_minutes`. It may also have daily `breaks`, as shown below.

Data from an older server opens, and anyone who is away in it gets their 31 nights afresh. The older
server can't open it again afterward, so stop it and copy the folder before you upgrade.

The protocol isn't encrypted. So connect clerks over the office's own wired network or through a TLS
tunnel, and not over the public's Wi-Fi, where a token could be read.

Clerks share the public's port, so the office's network has to stop a deliberate flood. One from
many addresses may keep clerks out, and about a dozen addresses can take all the watchers' seats.

The hard limit on open files (`ulimit -Hn`) decides how many clients fit. Allow four for each phone
that shares an address, as behind a router, so 8,192 for a full hall.

### Breaks
A break is written `13:00-13:30`, by today's office clock, with times from `00:00` to `24:00`. For a
daily lunch, put this in the office file:

    "breaks": ["13:00-13:30"],

A counter that opens gets those that aren't over, as its own. Clerks plan the rest of the day:

| For | Send |
|-|-|
| A lunch at counter 1, if the file has none | `BREAK 1 13:00-13:30` |
| A later lunch at counter 2 | `UNBREAK 2 13:00`, then `BREAK 2 13:30-14:00` |
| An officer who comes late, at 11:30 | `OPEN 3 officer`, then `BREAK 3 00:00-11:30` |
| An officer who leaves for the day at 14:00 | `BREAK 3 14:00-24:00` |

Leave that officer's counter open. `CLOSE` drops a counter's breaks, as midnight does, and the
forecast for a desk with no counter assumes that one opens now.

Breaks that overlap or touch join into one, which `UNBREAK` removes whole. After joining, a counter
or the office file has at most eight. The board shows those that aren't over:

    COUNTER 1 desk=verify serving=4 breaks=13:00-13:30,15:00-24:00

During a break, `CALL` gets `ERR on_break`, but someone who is already at the counter stays there,
and `CALL` repeats their number. The counter is still open, so nobody is `stalled` by it.

### A counter with no clerk
The server can't see a clerk, so it watches the desk's other counters. A counter *sits out* a step
that counts toward its desk's pace if, just before that `DONE`, it was open, free and on no break,
with someone waiting for it. After sitting out ten, it's *unattended*:

    COUNTER 2 desk=verify unattended

The forecast and the outlook then treat it as closed. Otherwise it's open as before, and `counters=`
counts it. Its own `CALL` of a new number ends that, and so does its `CLOSE` or a night.

That has limits. It takes ten steps to show, and a desk's only counter, or one with a visitor left
at it, is never found out. So `CLOSE` a counter, or give it a `BREAK`, when its clerk leaves.

### If the date is wrong
The day follows the machine's clock, which has to show the Western date and not Bikram Sambat. The
server can't tell a wrong date from having been off, so check `date` before you start it.

- A date in the future clears the hall at once, as midnight does: the counters close, everyone
  becomes `away` with their seniority, and the paces go back to the office file's. So does
  correcting a clock that began the day in the past.
- Once a future date is corrected, midnights still clear the hall, except the one that begins that
  very date, or after over 14 days switched off.
- A number that's away for a missed call or overnight lapses at the 31st night since it was last in
  the hall. Each change of date that clears the hall counts as one night, however large it is. So a
  spell with the server off counts as one night at most, and numbers may be kept longer than 30
  days.

To recover, correct the clock, and keep the data folder. The server needs no restart, and notices
within 5 seconds. Then `OPEN` each counter again, and `RETURN` each visitor who is still there, in
any order. If a morning finds the hall uncleared, `CLOSE` and `OPEN` each counter, and `SKIP` those
who don't come when they're called.

## The protocol
A request is one line of UTF-8, of at most 1,024 bytes. Its reply ends with a line that starts with
`OK` or `ERR`.

| Anyone may send | To |
|-|-|
| `BOARD` | Get the whole board, from `BOARD` to `END` |
| `STATUS number` | Get one `VISITOR` line |
| `WATCH`, `WATCH number` | Get the same, and get it again whenever it changes |
| `STAFF token` | Sign in |

A client that watches may still send requests, and pushes come between the replies. A second `WATCH`
replaces the first. Each push is complete, so a client that's slow or reconnects just takes the
latest.

| Staff may send | To | Reply |
|-|-|-|
| `TICKET service`, `TICKET service priority` | Give the next number | `OK number` |
| `OPEN counter desk` | Open a counter, from 1 to 999, for a desk's line | `OK` |
| `CLOSE counter` | Close it. Someone who was at it goes back in line | `OK` |
| `CALL counter` | Call the next number, or repeat the one that's there | `OK number` |
| `DONE counter number` | Finish this step | `OK next=desk` or `OK finished` |
| `SENDBACK counter number paper…` | Send someone for a missing paper | `OK` |
| `SKIP counter number` | Give up on someone who didn't come | `OK` |
| `RETURN number` | Put someone who was away back in line | `OK next=desk` |
| `CANCEL number` | End an application | `OK` |
| `LANE number priority`, `LANE number ordinary` | Correct a visitor's lane, for the rest of their application | `OK` |
| `BREAK counter 13:00-13:30` | Give an open counter a break | `OK` |
| `UNBREAK counter 13:00` | Remove the break that starts then, even if it's under way | `OK` |
| `SHOW number` | See the service, the desks left and any missing paper | `OK service=… route=… paper=…` |

`LANE` moves nobody, whether they're waiting, at a counter or away. Someone who gets priority is
called ahead of their desk's ordinary visitors, and after priority visitors with earlier numbers.
But the limit on overtaking still holds: if an earlier number has been overtaken three times there,
they wait until it has been called. Someone who's made ordinary waits by their number.

A visitor is `waiting`, `called`, `away` (with a `reason` of `missing_paper`, `missed_call` or
`overnight`) or `gone`. The board lists the first two kinds. `call_in` is the minutes until their
next call, and `done_in` until their last desk is done. Their `outlook` is the first of these that
fits:

- `late`: they're projected to finish after closing.
- `stalled`: a desk that they need, named by `unstaffed`, has no open counter, or only unattended
  ones. The times assume that one opens now, with the daily breaks.
- `tight`: they would be late if `done_in` were a quarter longer, or if all the work took a quarter
  longer and the breaks stayed where they are.
- `ok`

The times go by each desk's `pace`, which is learned from its last ten steps. A step includes the
gap since the counter's last visitor, if people were waiting throughout and no planned break fell in
it. The server can't tell any other interruption from slow work. So it leaves out a step of more
than twice the desk's `minutes` plus 15, unless that counter's step before it was long too. That has
two limits: a very slow desk shows one step later at each counter, and a short break counts as work
if it wasn't planned, or a visitor is left at the counter through it.

A step of under 30 seconds is left out too, so that a clerk can catch up on entries after working on
paper. Slower entries count as work, and work that's really so quick isn't learned.

src/rejection.stet lists the words that follow `ERR`, apart from `not_saved`, `maybe_saved`,
`line_too_long` and `too_many_clients`. After `maybe_saved` or a lost reply, send the command again.
That's safe for all but `TICKET`, which may give a second number.

## What's proved, and what's tested
The proofs start from a signed-in clerk's command that has been parsed. They trust the store to keep
its tables and to discard a change that fails, and they don't rule out a panic.

Where a command is proved to be accepted, it may still not be saved. The disk can fail, and the
store makes checks of its own, listed below. That those never refuse a fair command is only tested.

**Proved of every command and every night** (src/promises.stet, src/state.stet):
- A number gets to a counter only by that counter's `CALL`, from the line of its desk, and never
  straight from another counter or to one that's taken. The number in the reply is at that counter.
  A `CALL` isn't refused if the counter is open and not on a break, and someone waits for it.
- A visitor is overtaken, by a later number being called from their line, only if they're ordinary
  and that number has priority. Their count of overtakings goes up exactly then.
- An ordinary visitor is called while a priority one waits only if someone in that line, with an
  earlier number than the priority one's, has been overtaken three times there.
- `SENDBACK`, `SKIP`, `RETURN`, `CLOSE` and a night change nothing about a visitor but their place:
  not their number, which is their seniority, nor their desk, priority or count.
- An accepted `TICKET` gives a number that was never given, with the route and priority that were
  asked for.
- A visitor moves on by one desk at a time, and only by a `DONE` at their counter. `DONE`,
  `SENDBACK` and `SKIP` are accepted exactly when that number is at that counter.
- A number leaves the queue only by its own `CANCEL`, by the `DONE` of its last desk, or by lapsing
  at night while it's away for a missed call or overnight.
- `LANE` is accepted exactly when that number is in the queue, and puts it in the lane that it
  names. The visitor keeps their number, the desks that are left and their counts, and is still
  waiting, at the same counter or away. No counter or pace changes. Nothing else changes a lane.
- A command leaves a visitor exactly as they were, unless it names them, closes their counter, calls
  them or overtakes them.
- Only two functions save changes: the night's, and one that needs a clerk whose token was accepted.

**Proved of every sequence of commands and nights** (src/histories.stet):
- Starting from an empty office, a visitor is overtaken at most three times at a desk. An earlier
  number that joins the line and goes ahead isn't an overtaking, even if it has priority.
- Starting from an empty office, and whatever dates the clock shows, no number lapses before the
  31st night since it was last in the hall. Which changes of date are nights is only tested.
- Whatever happens to others while someone is away for a paper, their `RETURN` puts them in the same
  desk's line with the same seniority, or gets `ERR full`. They're in the lane that they left in, or
  the one that their last `LANE` named. Counting the hall, to tell whether it's full, is only
  tested.

**Proved of the pace** (src/promises.stet, src/histories.stet):
- A counter that's freed by `DONE`, `SENDBACK` or `SKIP` while someone waits for it is timed from
  then. No other command undoes that, unless it closes the counter, cancels its visitor, leaves it
  with nobody to serve or finds that it has had a break while it was free. From an empty office on,
  a counter with nobody to serve is never timed.
- If a counter is free and on a break at some moment, no later step there is timed from before that
  moment, even if the break is removed. That's proved of any commands later in the same day.
- A step of under 30 seconds changes no pace. Nor does a long one, unless its counter's last
  finished step was long too. Any other step's time becomes its desk's latest. No command but `DONE`
  changes a pace. Keeping and averaging the ten steps is only tested, and so is what a restart or a
  midnight does to the timing.

**Proved of breaks** (src/promises.stet, src/state_breaks.stet, src/breaks.stet):
- No command newly calls anyone to a counter during its break. That the forecast doesn't either is
  only tested, and so is reading the time of day from the clock.
- `BREAK` and `UNBREAK` leave every visitor exactly as they were.
- No command changes an open counter's breaks, but its own `BREAK`, `UNBREAK` or `CLOSE`.
- Adding a break adds just its own times to the rest of the counter's day, however the breaks are
  joined. Removing one removes just that one. That `BREAK` and `UNBREAK` add or remove the very
  break that the clerk named is only tested.

**Proved of unattended counters** (src/promises.stet, src/histories.stet, src/board.stet):
- A counter's count goes up by one, as far as ten, exactly when it sits out a step. Its own `CALL`
  of a new number or its `CLOSE` starts the count afresh, and no other command changes it. What a
  restart or a night does to it is only tested.
- From an empty office on, nobody is ever at an unattended counter.
- The counters that the forecast is given for a desk are just its open ones that aren't unattended.
  What the forecast makes of them, and the word on the board, are only tested.

**Proved of the board** (src/privacy.stet, src/outlook.stet):
- In the saved queue, `SENDBACK` puts the paper only in its visitor's record. The board, each
  visitor's line and whether either has changed don't depend on which papers are missing. That the
  public is sent nothing else, and that neither the log nor a later command gives a paper away, is
  only tested. Nothing checks whether the time that a reply takes could give one away.
- The outlook is `late` exactly when the forecast runs past closing. It's `ok` exactly when the
  forecast has the visitor's desks all staffed, leaves a quarter to spare, and has them finishing in
  time on a slower day too. The forecast itself is only tested.

**Checked on every change,** by the store, which saves nothing otherwise: that only priority
visitors overtake, that each overtaking is counted and no others are, and that no counter has two
numbers. Its other rules, in src/state_rules.stet, are both checked and proved.

**Only tested:**
- The forecast and its warnings, against the real queue played out from random halls in the middle
  of a day, with and without breaks and on a slower day, and the time until closing.
- Parsing, the other replies and refusals, and which counters are open, against a plain model.
- That a number does lapse at its 31st night, and that midnight comes at the right time, even after
  the clock was wrong.
- Converting the visitors that an older server saved.
- Each desk's pace, against the plain model, over random commands, breaks, pauses and nights.
- Which counters are unattended, against the plain model, and that the forecast is then as if they
  were closed.
- The daily breaks, and the breaks that the board shows.
- Refusing to start with a token that's short or can't sign in, checking tokens and the limit on
  guesses.
- That phones and displays agree.
- That one address can't take every watcher's seat, and that a crowd of phones leaves room for the
  clerks.
- That each command, each count of overtakings and a midnight survive crashes and disk faults.

test/full_hall.py runs the built server with 2,000 visitors of 20 steps each, where a call reaches
220 watchers in about 0.3 s. While there are breaks to come, the forecast plays the day out twice,
and takes twice as long.
