# Reviews

## 2027-01-08, of 3c49fa7
**No bug found.**

### What was tried
With the built server, over real sockets:
- Random commands, including `LANE`, against a model written for this review. All of 5,221 calls
  agreed, and so did the hall after each kill, and 2,851 forecast lines from halls with no breaks.
  Breaks were tried by hand.
- Papers in Nepali with joiners, at 600 bytes and beyond, with control characters, and worded like a
  reply. Huge and odd numbers, lines of 1,024 and 1,025 bytes, a line cut short, and a push in the
  middle of a request. Odd `STAFF_TOKENS` and office files.
- A hall of 2,000 with 20 desks each, through a midnight. Fifty clerks at once sending 100,000 people
  away for a paper: no number was called twice, and a restart took 0.5 s.
- Fifteen kills and shutdowns under load, which lost no confirmed `TICKET` or `LANE`. A data file
  that was cut short, damaged, removed, replaced while in use or reached by a link, and a second
  server on the same data.
- Floods from one address, and a client that never reads. Clerks still got in, and in a full hall
  were answered within 0.2 s.

With the simulated clock: lapsing, wrong dates, and uneven steps. A flood of connections from many
addresses wasn't tried.

### For the owner to decide
Each of these was seen, and could hurt someone. All but 5 follow README.md or NOTES.md.

1. **In a long line, priority stops working after three calls.** One counter of 4 minutes, 40
   ordinary numbers, and three priority visitors who are called past them. The next priority number
   gets `call_in=160`, behind all 40. `LANE 40 priority` gets `OK`, but leaves number 40 at
   `call_in=156`, though the ticket has them called next. That's the open question in NOTES.md, and
   on a busy morning it's the usual case. One priority visitor who is called, skipped and returned
   three times uses up the limit too. Should the limit be higher, or `LANE` be an exception?
2. **Long steps that never come two in a row aren't learned, so a warning comes late.** One counter
   with `minutes` of 4, and 20 steps from 10:00 that take 4 and 24 minutes in turn. At 14:40 the pace
   is still 4, and number 40 has `done_in=80 outlook=ok`. At that rate they'd finish at 19:20, after
   closing at 17:00. README.md's "two limits" of the rule don't include this one.
3. **A short break that wasn't planned can send people home.** Three counters of 4 minutes all stop
   for 15, and then finish a step each. The pace doubles, and number 200 goes from `done_in=264
   outlook=ok` to `done_in=504 outlook=late`.
4. **A wrong date can end applications for good.** Set the clock to 2083, leave it over one midnight,
   and correct it: someone who was waiting is `gone`, though someone away for a paper is kept. If
   it's set to tomorrow for a moment, the next morning's board still has yesterday's hall.
5. **After a crash, a data file that's cut short is accepted.** Give 100 numbers, kill the server, and
   cut the live file in half, as a bad copy might. The server starts, logs only that it removed 45
   bytes, and gives number 38 again. After a clean stop, the same cut is refused with code 4. This is
   the store's behavior. README.md says nothing about backups.
6. **Strangers on the hall's Wi-Fi.** With a limit of 1,024 files, ten addresses took all 528
   watchers' seats, and a new phone's `WATCH` was refused. `STATUS` and signing in still worked. And
   200 wrong tokens in a row from a local address weren't slowed.
7. **A token with a space isn't refused at startup.** With `STAFF_TOKENS='a:correct horse battery
   staple'` the server listens, though `STAFF` takes just one word, so that clerk can't sign in.

## 2027-01-08, of 8ee07a6
**No bug found.** The code is the same as above, so this looked where that review didn't.

### What was tried
With the built server, over real sockets:
- The forecast with breaks, against a model written for this review: 400 random halls with daily,
  planned and removed breaks, changes of lane and unstaffed desks, from 10:00 to 23:20. The times and
  outlook agreed on all of 16,785 lines.
- Upgrading data saved by 51916e4 and by 00d1073, after a stop and after a kill. The board was the
  same, and the paper was kept. Going back to those builds was refused, and harmed nothing.
- Syncs and writes that fail, and a sync that takes 8 s. No confirmed number was lost, the display
  agreed, and phones were answered meanwhile. A log that's unread or closed stopped nothing.
- 999 counters with eight breaks each, and 999 desks, in a hall of 2,000 with 20 steps each. A change
  and its forecast took about 0.5 s at worst. 98,000 papers of 600 bytes all survived a kill and a
  night, in about 400 MB.
- Floods from 2,000 addresses, with a limit of 1,024 files: silent, with half a line, watching and
  asking. A new clerk got in within 0.4 s. But see point 12.
- A real midnight, clerks and watchers who are silent for two minutes, CRLF, blank lines, Nepali
  digits and clients that close their sending side.

With the simulated clock: a restart with the date years behind, and points 8 and 10. IPv6 wasn't
tried.

### For the owner to decide
These are numbered on from the list above. Each was seen, and follows README.md or NOTES.md, but
could hurt someone.

8. **A counter that's left open with no clerk counts as working all day.** At 10:00, open two
   counters of 4 minutes and give 120 numbers, and have just one counter call. Number 120 has
   `done_in=240 outlook=ok`, though they'd finish at 18:00, after closing at 17:00. They're first
   `tight` at 15:16, and `late` at 15:56. Should a counter that has called nobody for hours, with
   people waiting, still count?
9. **Catching up on entries takes the warnings away.** One counter of 4 minutes, and 150 numbers at
   10:00. The clerk enters nine steps, 5 seconds each, as after working on paper through a power cut.
   Number 150 goes from `done_in=600 outlook=late` to `done_in=12 outlook=ok`, with 140 people still
   ahead. A step can be too long to count, but never too short.
10. **Correcting a clock that was behind can end applications too.** Set the clock back 400 days,
    and run for 31 days. Give a number, and then correct the clock. After the next midnight that
    number is `gone`, one day after it was given, and `RETURN` gets `ERR no_such_number`. NOTES.md's
    rule on skipped days allows it, but README.md's "If the date is wrong" warns of early lapsing
    only for a future date.
11. **A slow display shows calls that are over.** With 400 numbers and a call every 2 seconds, a
    display that read 5 KB a second stayed 56 seconds and 27 calls behind. README.md has a slow
    client take the latest, but it first has to read the boards that were already sent.
12. **A flood that never reads keeps new clerks out,** as README.md says that one may. With a limit
    of 1,024 files and 500 numbers, 900 addresses each sent `BOARD` 200 times and read nothing.
    Three tries at `STAFF` all got `ERR too_many_clients`. A clerk and a phone that were connected
    already weren't affected.
