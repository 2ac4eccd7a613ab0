# Notes

## Rules that must always hold
1. My number is never called to two counters at once.
2. If I'm sent back for a paper, I come back to the same desk with the seniority that I had.
3. Priority visitors overtake me at most three times at each desk, and nobody else overtakes me.
   That limit outranks a `LANE`.
4. I go through my desks in order.
5. My number stays in the queue until my last desk is done, a clerk cancels it, or it lapses.
   Whatever dates the clock shows, it doesn't lapse before my 31st night away.
6. Changing my lane never costs me my number, a desk that I've finished, or my place at a counter.
7. A change that got `OK` is kept, even after a power cut.
8. Only staff can change the queue, or see which paper I'm missing.
9. Every token that the server runs with has at least 16 bytes, and can sign in.
10. My phone and the hall's displays show the same queue.
11. If the forecast has me finishing after closing time, I'm warned.
12. While I wait, the ordinary time between one visitor and the next counts toward my forecast. Idle
    time when nobody was waiting doesn't, and nor does a planned break between two visitors.
13. A step of under 30 seconds never changes a pace. Nor does one long interruption, however many
    counters it stops, unless a counter's step before it was long too.
14. An unattended counter serves nobody in my forecast.
15. Nobody is newly called to a counter during its break, in the hall or in the forecast.
16. Planning or removing a break changes nobody's place, seniority or count of overtakings.

## Other rules
- A *desk* is one step of an application, with one line, and any number of *counters* may serve that
  line. The limit on overtaking is kept for each desk, so it holds at each of its counters too.
- Being overtaken is waiting at a desk while a priority visitor with a *later* number is called
  there. Someone with an earlier number who comes back, or comes from another desk, goes ahead by
  seniority, and that isn't counted.
- Once an ordinary visitor has been overtaken three times, later priority visitors wait behind them,
  however long the line is.
- The next to be called is the most senior priority visitor, unless someone senior to them has been
  overtaken three times at that desk. Then, or if no priority visitor waits, it's the most senior.
- The count of overtakings isn't reset by going away, by a second visit to the same desk, or by a
  change of lane.
- Someone who is sent back for a paper keeps their seniority until they return, even on another day.
  So numbers don't start again each morning.
- Someone who missed their call keeps their seniority too. An office that finds this abused can
  cancel the number.
- Staff decide who has priority when they give the number, and may correct it with `LANE`. The board
  shows the lane, but nobody's name, service or paper.
- Someone whose lane is changed is called as if their number had been given in that lane, and those
  whom they pass count it as an overtaking. Calls that were made before the change still count.
- Someone who gets priority by `LANE` waits for a senior visitor who has been overtaken three times
  already, and for anyone senior to that visitor.
- A `LANE` for someone who is away doesn't restart the nights until their number lapses.
- Any signed-in clerk may act at any counter. The log says who gave each command.
- The forecast assumes that nobody else arrives, returns or leaves. A step that overruns always has a
  quarter of the desk's pace left. Minutes are rounded up, and refreshed every 5 to 10 seconds.
- In the forecast, a counter begins no step during its breaks. A step begun earlier runs to its end,
  and doesn't move the break. Work resumes when the break ends, even at `24:00`, and tomorrow has no
  breaks. Of a desk's counters that could call at the same instant, the lowest-numbered calls first.
- A desk's pace is the average of today's last ten steps that count, without the longest and the
  shortest. The office file's minutes stand in for steps that haven't happened yet.
- A step is timed in whole seconds, up to its `DONE`. It begins when its counter was last freed, if
  that was by `DONE`, `SENDBACK` or `SKIP`, the desk's line was never empty from just after that
  until the `CALL`, and the counter was on no break in that time, even one that was then removed.
  Otherwise it begins at the `CALL`, as after a `CANCEL` of the counter's visitor. A step that runs
  into a break is timed like any other.
- A step of under 30 seconds doesn't count, even if that's because the clock was set back. It's
  still its counter's previous finished step, and isn't long. One that an older server saved stays.
- A step is *long* if it takes more than twice its desk's `minutes`, plus 15 minutes. It counts only
  if that counter's previous finished step was long too. Only a `DONE` finishes a step.
- `CLOSE` and midnight make a counter start afresh: its next step begins at the `CALL`, and has no
  previous step. A repeated `OPEN` or `CALL`, a refused command and a restart don't.
- The time left for someone at a counter goes by their `CALL`.
- A counter's count of the steps that it has sat out starts afresh at its own `CALL` of a new
  number, its `CLOSE` or a night. A break, a repeated `OPEN`, a refused `CALL` and a restart leave
  it as it is. In data from before there was a count, it starts at zero.
- A break is under way from its start, and over from its end. One whose start has passed takes effect
  when it's planned, and changes nothing that has happened. One that's over isn't shown, joined or
  counted, and its `UNBREAK` gets `ERR no_such_break`. `CALL` follows a break to the instant, but the
  board drops it at its next refresh.
- Breaks go by the time that the clock shows, whatever its date. If it's set back, a break that was
  over comes round again, unless the counter has been given a break since it ended.
- Closing time stops nothing: numbers can still be given and called, and their outlook is `late`.
- The day follows the machine's clock, and no command begins it. At midnight every counter closes,
  and everyone in the hall becomes `away`, with their seniority.
- A *night* is a change of date that clears the hall. A date that's later than any that the clock
  has shown is one. Setting the clock back isn't, and nor is putting it right again that day. While
  it's behind the latest date that it has shown, a night is when its date moves on by 1 to 14 days,
  except to that very date.
- A number that's away for a missed call or overnight lapses at the 31st night since it was last in
  the hall. Each night counts as one, however far the date moves. At most 10,000 lapse in a night,
  and any others lapse later.
- A number that waits for a paper never lapses. An abandoned one counts toward the limit of 100,000,
  and keeps its desks in the office file, until a clerk cancels it.
- The hall holds 2,000 people, and `TICKET` and `RETURN` get `ERR full` beyond that. `TICKET` also
  does once 100,000 applications are unfinished. A service has at most 20 steps, and a paper's
  description at most 600 bytes.
- Clerks share the public's port. Phones that watch and ask can't lock them out.
- The public may watch on three quarters of the connections, and signed-in clients on any. One
  address, such as a router with phones behind it, gets at most half of what the others leave free.
- A client that neither watches nor signs in is closed after a minute of silence, or sooner if the
  server is full. It's closed after any reply once three quarters of the connections are taken, or
  its address has its half, so a clerk should sign in first.
- An unknown command or a refused token closes the connection.
- A public address may try 30 wrong tokens, and then one every 2 seconds. Beyond that it gets
  `ERR try_later`. A right token is always accepted, and an address on a private network is never
  limited, so it's the tokens' randomness that keeps the hall's Wi-Fi out.
- The office file is read at startup. A visitor keeps the route that they were given, so the server
  won't start if the file lacks a desk that a saved visitor or an open counter needs.
