// Learns how long a desk really takes, from its latest steps.
import server/store

const window = 10
const min_seconds = 30

// A step that a counter has finished. `usual` is its desk's `minutes` in the office file.
pub data Step { took: Duration, usual: Duration, follows_long_step: Bool }

// Whether it took so long, in whole seconds, that it may have been interrupted.
pub fn Step.is_long(self) -> Bool { @took.seconds() > (@usual * 2 + 15m).seconds() }

// Whether it counts toward the pace. A short step wasn't work, as when a clerk catches up on
// entries or the clock is set back. A long one is taken for an interruption, unless it follows
// another.
pub fn Step.counts(self) -> Bool {
  @took.seconds() >= min_seconds and (@follows_long_step or not @is_long())
}

pub type Pace { pub readonly latest_seconds: List<Size> = [] } where latest_seconds.size <= window

pub Pace is store.Row

pub fn Pace.new() -> Pace { Pace {} }

pub fn Pace.record(edit self, step: Step) {
  require step.counts()

  if @latest_seconds.size == window { @latest_seconds.remove(0) }
  @latest_seconds.push(step.took.seconds())
}

// Averages the last ten steps, with `usual` standing in for those that haven't happened yet. The
// longest and the shortest are left out, so one odd step doesn't move the whole hall's forecast.
pub fn Pace.average(self, usual: Duration) -> Duration {
  var steps = @latest_seconds.map(seconds => Duration.from_seconds(seconds))
  steps.grow_to(window, usual)
  steps.sort()

  var total = 0s
  for step in steps[1..window - 1] { total += step }

  total / (window - 2)
}
