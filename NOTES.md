# Notes

## Open questions
SPEC.md is a short brief. These are the readings that the owner should confirm.

- **Is a desk the same as a counter?** Here a *desk* is one step of an application, with one line,
  and any number of *counters* may serve that line. The limit on overtaking is kept for each desk,
  so it holds at each of its counters too.
- **How many times may someone be overtaken?** Three. It follows that once an ordinary visitor has
  been overtaken three times, later priority visitors wait behind them, however long the line is.
- **What counts as being overtaken?** Waiting at a desk while a priority visitor with a *later*
  number is called there. Someone with an earlier number who comes back, or comes from another desk,
  goes ahead by seniority, and that isn't counted.
- **How long does seniority last?** For someone sent back for a paper, until they return, even on
  another day. So numbers don't start again each morning.
- **Does someone who missed their call keep their seniority too?** Yes, since they may have travelled
  for hours. An office that finds this abused can cancel the number.

## Rules that must always hold
1. My number is never called to two counters at once.
2. If I'm sent back for a paper, I come back to the same desk with the seniority that I had.
3. Priority visitors overtake me at most three times at each desk, and nobody else overtakes me.
4. I go through my desks in order, and what a clerk was told is done stays done, even after a power
   cut.
5. My phone and the hall's displays show the same queue.
6. If the forecast has me finishing after closing time, I'm warned.
7. Only staff can change the queue, or see which paper I'm missing.

## Other rules
