// The early warning for someone who may not finish before the office closes.
import ./forecast { Estimate }

pub type Outlook =
  | ok
  | tight    // They would be late if things took a quarter longer than the forecast says.
  | stalled  // No counter serves one of their desks, so nobody knows when they'll finish.
  | late     // The forecast has them finishing after closing time.

// `until_closing` is negative after closing time.
pub fn outlook_for(estimate: Estimate, until_closing: Duration) -> Outlook {
  claim (result is :late) == (estimate.done_in > until_closing)

  // Nobody is told that all is well while one of their desks is shut, or with no time to spare.
  claim (result is :ok)
    == (estimate.unstaffed_desk is none
      and estimate.done_in <= until_closing
      and estimate.done_in + estimate.done_in / 4 <= until_closing
      and estimate.slow_done_in <= until_closing)

  if estimate.done_in > until_closing { return :late }
  if estimate.unstaffed_desk is not none { return :stalled }

  // The forecast can't see priority visitors and returners who have yet to come.
  margin = estimate.done_in / 4
  if max(estimate.done_in + margin, estimate.slow_done_in) > until_closing { :tight } else { :ok }
}
