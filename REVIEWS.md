# Reviews

## 2027-01-08, of 3c49fa7
**No bug found.**

### What was tried
With the built server, over real sockets:
- Random commands, including `LANE`, against a model written for this review. All of 5,221 calls
  agreed, and so did the hall after each kill, and 2,851 forecast lines from halls with no breaks.
  Breaks were tried by hand.
- Papers in Nepali with joiners, at 600 bytes and beyond, with control characters, and worded like a
  reply. Huge and odd numbers, lines of 1,024 and 1,025 bytes, a line cut short, and a push in the
  middle of a request. Odd `STAFF_TOKENS` and office files.
- A hall of 2,000 with 20 desks each, through a midnight. Fifty clerks at once sending 100,000 people
  away for a paper: no number was called twice, and a restart took 0.5 s.
- Fifteen kills and shutdowns under load, which lost no confirmed `TICKET` or `LANE`. A data file
  that was cut short, damaged, removed, replaced while in use or reached by a link, and a second
  server on the same data.
- Floods from one address, and a client that never reads. Clerks still got in, and in a full hall
  were answered within 0.2 s.

With the simulated clock: lapsing, wrong dates, and uneven steps. A flood of connections from many
addresses wasn't tried.

### For the owner to decide
Each of these was seen, and could hurt someone. All but 5 follow README.md or NOTES.md.

1. **In a long line, priority stops working after three calls.** One counter of 4 minutes, 40
   ordinary numbers, and three priority visitors who are called past them. The next priority number
   gets `call_in=160`, behind all 40. `LANE 40 priority` gets `OK`, but leaves number 40 at
   `call_in=156`, though the ticket has them called next. That's the open question in NOTES.md, and
   on a busy morning it's the usual case. One priority visitor who is called, skipped and returned
   three times uses up the limit too. Should the limit be higher, or `LANE` be an exception?
2. **Long steps that never come two in a row aren't learned, so a warning comes late.** One counter
   with `minutes` of 4, and 20 steps from 10:00 that take 4 and 24 minutes in turn. At 14:40 the pace
   is still 4, and number 40 has `done_in=80 outlook=ok`. At that rate they'd finish at 19:20, after
   closing at 17:00. README.md's "two limits" of the rule don't include this one.
3. **A short break that wasn't planned can send people home.** Three counters of 4 minutes all stop
   for 15, and then finish a step each. The pace doubles, and number 200 goes from `done_in=264
   outlook=ok` to `done_in=504 outlook=late`.
4. **A wrong date can end applications for good.** Set the clock to 2083, leave it over one midnight,
   and correct it: someone who was waiting is `gone`, though someone away for a paper is kept. If
   it's set to tomorrow for a moment, the next morning's board still has yesterday's hall.
5. **After a crash, a data file that's cut short is accepted.** Give 100 numbers, kill the server, and
   cut the live file in half, as a bad copy might. The server starts, logs only that it removed 45
   bytes, and gives number 38 again. After a clean stop, the same cut is refused with code 4. This is
   the store's behavior. README.md says nothing about backups.
6. **Strangers on the hall's Wi-Fi.** With a limit of 1,024 files, ten addresses took all 528
   watchers' seats, and a new phone's `WATCH` was refused. `STATUS` and signing in still worked. And
   200 wrong tokens in a row from a local address weren't slowed.
7. **A token with a space isn't refused at startup.** With `STAFF_TOKENS='a:correct horse battery
   staple'` the server listens, though `STAFF` takes just one word, so that clerk can't sign in.
