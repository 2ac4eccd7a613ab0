// The desk usually takes 4 minutes.
fn average_after(steps: List<Duration>) -> Duration {
  var pace = Pace.new()
  for step in steps { _ = pace.record(step) }

  pace.average(4m)
}

test average_after {
  []                                        => 4m
  [3h]                                      => 4m
  [0s]                                      => 4m
  [12m, 12m, 12m]                           => 6m
  [-1h, -1h, -1h]                           => 4m
  List.filled(9, 29_999ms)                  => 4m
  List.filled(9, 30s)                       => 30s
  List.filled(9, 12m)                       => 12m
  List.filled(30, 12m) + List.filled(9, 2m) => 2m
}

test is_long {
  23m, 4m           => false
  23m + 999ms, 4m   => false
  23m + 1s, 4m      => true
  -1h, 4m           => false
  8h + 15m, 4h      => false
  8h + 15m + 1s, 4h => true
}
