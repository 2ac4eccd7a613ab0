# Notes

## Rules that must always hold
1. My number is never called to two counters at once.
2. If I'm sent back for a paper, I come back to the same desk with the seniority that I had.
3. Priority visitors overtake me at most three times at each desk, and nobody else overtakes me.
   That limit outranks a `LANE`.
4. I go through my desks in order.
5. My number stays in the queue until my last desk is done, a clerk cancels it, or it lapses.
   Whatever dates the clock shows, it doesn't lapse before my 31st night away.
6. Changing my lane never costs me my number, a desk that I've finished, or my place at a counter.
7. A change that got `OK` is kept, even after a power cut.
8. Only staff can change the queue, or see which paper I'm missing.
9. Every token that the server runs with has at least 16 bytes, and can sign in.
10. My phone and the hall's displays show the same queue.
11. If the forecast has me finishing after closing time, I'm warned.
12. While I wait, the ordinary time between one visitor and the next counts toward my forecast. Idle
    time when nobody was waiting doesn't, and nor does a planned break between two visitors.
13. A step of under 30 seconds never changes a pace. Nor does one long interruption, however many
    counters it stops, unless a counter's step before it was long too.
14. An unattended counter serves nobody in my forecast.
15. Nobody is newly called to a counter during its break, in the hall or in the forecast.
16. Planning or removing a break changes nobody's place, seniority or count of overtakings.

## Other rules
These are the ones that neither SPEC.md nor README.md gives.

### Who is next
- The next to be called is the most senior priority visitor, unless someone senior to them has been
  overtaken three times at that desk. Then, or if no priority visitor waits, it's the most senior.
- The count of overtakings lasts for the whole application, through going away, a second visit to
  the same desk and a change of lane.

### The forecast
- Someone at a counter has the desk's pace left, less the time since their `CALL`, and always at
  least a quarter of that pace. Minutes are rounded up, and refreshed every 5 to 10 seconds.
- A step that's begun before a break runs to its end, and doesn't move the break. Work resumes when
  the break ends, even at `24:00`, and tomorrow has no breaks.
- Of a desk's counters that could call at the same instant, the lowest-numbered calls first.

### The pace
- A desk's pace is the average of today's last ten steps that count, without the longest and the
  shortest. The office file's minutes stand in for steps that haven't happened yet.
- A step is timed in whole seconds, up to its `DONE`. It begins when its counter was last freed, if
  that was by `DONE`, `SENDBACK` or `SKIP`, the desk's line was never empty from just after that
  until the `CALL`, and the counter was on no break in that time, even one that was then removed.
  Otherwise it begins at the `CALL`, as after a `CANCEL` of the counter's visitor.
- A counter's previous step is the last that a `DONE` finished there, even if it didn't count. One
  that's under 30 seconds because the clock was set back is short like any other.
- Only `CLOSE` and a night make a counter start afresh: its next step begins at the `CALL`, and has
  no previous step.

### Breaks
- A break is under way from its start, and over from its end. One whose start has passed takes
  effect when it's planned. One that's over isn't shown, joined or counted, and its `UNBREAK` gets
  `ERR no_such_break`. `CALL` follows a break to the instant, but the board drops it at its next
  refresh.
- Breaks go by the time that the clock shows, whatever its date. If it's set back, a break that was
  over comes round again, unless the counter has been given a break since it ended.

### Nights
- A change to a date that's later than any that the clock has shown is a night. Setting the clock
  back isn't, and nor is putting it right again that day. While it's behind the latest date that it
  has shown, a night is when its date moves on by 1 to 14 days, except to that very date.
- At most 10,000 numbers lapse in a night, and any others lapse later.

### Limits
- The hall holds 2,000 people, and `TICKET` and `RETURN` get `ERR full` beyond that. `TICKET` also
  does once 100,000 applications are unfinished, which includes any that were abandoned for a paper
  and that no clerk has canceled.
- A service has at most 20 steps, and a paper's description at most 600 bytes.

### Connections
- Phones that watch and ask can't lock the clerks out. The public may watch on three quarters of the
  connections, and signed-in clients on any. One address, such as a router with phones behind it,
  gets at most half of what the others leave free.
- A client that neither watches nor signs in is closed after a minute of silence, or sooner if the
  server is full. It's closed after any reply once three quarters of the connections are taken, or
  its address has its half, so a clerk should sign in first.
- An unknown command, an empty or overlong line, or a refused token closes the connection.
- A public address may try 30 wrong tokens, and then one every 2 seconds. Beyond that it gets
  `ERR try_later`. A right token is always accepted, and an address on a private network is never
  limited, so it's the tokens' randomness that keeps the hall's Wi-Fi out.

### Starting up
- The office file is read at startup. A visitor keeps the route that they were given, so the server
  won't start if the file lacks a desk that an open counter or any unfinished application needs.
- In data from before counters could be unattended, each has sat out no steps.
