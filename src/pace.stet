// Learns how long a desk really takes, from its latest steps.
import server/store

const window = 10
const min_seconds = 30

pub type Pace { pub readonly latest_seconds: List<Size> = [] } where latest_seconds.size <= window

pub Pace is store.Row

pub fn Pace.new() -> Pace { Pace {} }

// Whether a step took so long, in whole seconds, that it may have been interrupted.
pub fn is_long(took: Duration, usual: Duration) -> Bool {
  took.seconds() > (usual * 2 + 15m).seconds()
}

// Returns false if the step is too short to have been work, as when a clerk catches up on entries
// or the clock is set back.
pub fn Pace.record(edit self, took: Duration) -> Bool {
  seconds = took.seconds()
  if seconds < min_seconds { return false }
  if @latest_seconds.size == window { @latest_seconds.remove(0) }
  @latest_seconds.push(seconds)
  true
}

// Averages the last ten steps, with `usual` standing in for those that haven't happened yet. The
// longest and the shortest are left out, so one odd step doesn't move the whole hall's forecast.
pub fn Pace.average(self, usual: Duration) -> Duration {
  var steps = @latest_seconds.map(seconds => Duration.from_seconds(seconds))
  steps.grow_to(window, usual)
  steps.sort()

  var total = 0s
  for step in steps[1..window - 1] { total += step }

  total / (window - 2)
}
