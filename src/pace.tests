// The desk usually takes 4 minutes. Long steps count here, as if each followed another.
fn average_after(times: List<Duration>) -> Duration {
  var pace = Pace.new()
  for took in times {
    step = Step { took, usual: 4m, follows_long_step: true }
    if step.counts() { pace.record(step) }
  }

  pace.average(4m)
}

test average_after {
  []                                        => 4m
  [3h]                                      => 4m
  [0s]                                      => 4m
  [12m, 12m, 12m]                           => 6m
  [-1h, -1h, -1h]                           => 4m
  List.filled(9, 29_999ms)                  => 4m
  List.filled(9, 30s)                       => 30s
  List.filled(9, 12m)                       => 12m
  List.filled(30, 12m) + List.filled(9, 2m) => 2m
}

fn is_long(took: Duration, usual: Duration) -> Bool {
  Step { took, usual, follows_long_step: false }.is_long()
}

test is_long {
  23m, 4m           => false
  23m + 999ms, 4m   => false
  23m + 1s, 4m      => true
  -1h, 4m           => false
  8h + 15m, 4h      => false
  8h + 15m + 1s, 4h => true
}

fn counts(took: Duration, follows_long_step: Bool) -> Bool {
  Step { took, usual: 4m, follows_long_step }.counts()
}

test counts {
  29_999ms, false => false
  29_999ms, true  => false
  30s, false      => true
  23m, false      => true
  23m + 1s, false => false
  23m + 1s, true  => true
}
