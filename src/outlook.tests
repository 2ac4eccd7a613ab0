import ./terms

fn outlook(
  done_in: Duration,
  slow_done_in: Duration,
  until_closing: Duration,
  is_stalled: Bool,
) -> Outlook {
  unstaffed_desk: terms.Name? = if is_stalled { "photo" } else { none }
  outlook_for(Estimate { call_in: 0s, done_in, slow_done_in, unstaffed_desk }, until_closing)
}

test outlook {
  60m, 60m, 75m, false  => :ok
  60m, 60m, 74m, false  => :tight
  60m, 60m, 60m, false  => :tight
  60m, 60m, 59m, false  => :late
  1m, 1m, -1m, false    => :late
  60m, 60m, 9h, true    => :stalled
  60m, 60m, 59m, true   => :late
  60m, 180m, 3h, false  => :ok
  60m, 181m, 3h, false  => :tight
  60m, 181m, 3h, true   => :stalled
  60m, 181m, 59m, false => :late
}
