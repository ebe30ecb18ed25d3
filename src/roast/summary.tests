// Gives the shares of phases that last these many seconds.
fn shares_of(drying: Int, browning: Int, developing: Int) -> Text {
  shares = Shares.of(drying * 1s, (drying + browning) * 1s, (drying + browning + developing) * 1s)
  "{shares.drying} {shares.browning} {shares.developing}"
}

test shares_of {
  15, 15, 15 => "33.3 33.4 33.3"
  27, 12, 9  => "56.3 25.0 18.7"
  1, 0, 1999 => "0.1 0.0 99.9"
  1, 0, 2000 => "0.0 0.0 100.0"
  27, 0, 0   => "100.0 0.0 0.0"
  0, 0, 1    => "0.0 0.0 100.0"
  300_000_000_000, 300_000_000_000, 300_000_000_000 => "33.3 33.4 33.3"
}

test "each event's exact time since the charge is cut, and not the clock or the lengths" {
  start = each(0s, 700ms, -100.3s)
  events = [
    (EventKind.turning_point, 1.9s),
    (EventKind.dry_end, 2.999s),
    (EventKind.browning_end, 3s),
    (EventKind.dump, 4.5s),
  ].map(((kind, elapsed)) => Event { kind, time: start + elapsed, temperature: 100, announced: 1h })
  expect Summary.of(1, Charge { time: start, temperature: none }, events) is some(row)
    and [row.turn, row.drying, row.browning, row.developing, row.total] == [1s, 2s, 1s, 1s, 4s]
}
