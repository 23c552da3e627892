test "faults stop when the digging does" (seed: Int) {
  var rng = random.new(seed), weather = Weather.new(Settings { loss: 100, duration: 1m })
  expect weather.fate(edit rng, 1, 59s) == :lost
  expect weather.fate(edit rng, 1, 1m) is :arrives(trip) and 10ms <= trip <= 50ms
}

test "the network isn't quiet until every late copy has landed" {
  var rng = random.new(1)
  var weather = Weather.new(Settings { loss: 0, repeat: 100, delay: 1h, duration: 1m })
  var latest = 0s
  for _ in 0..50 {
    :arrives_twice(first, second) = weather.fate(edit rng, 1, 0s) else panic("all are repeated")
    latest = max(latest, max(first, second))
  }

  expect 1m < latest <= 1h + 50ms and weather.quiet_at == latest
}

test "an outage cuts off one tablet for a while, and a stranded one is cut off for good" (
  seed: Int,
) {
  var rng = random.new(seed), weather = Weather.new(Settings { tablets: 3, stranded: 1 })
  (away, back) = weather.start_outage(edit rng, 100s)
  other = if away == 1 { 2 } else { 1 }
  expect 100s <= back <= 2m
  expect weather.fate(edit rng, away, back - 1ms) == :lost
  expect weather.is_in_range(away, back) and weather.is_in_range(other, 100s)
  expect weather.fate(edit rng, 3, 24h) == :lost
}

test "a second outage never cuts the first one short" (seed: Int) {
  var rng = random.new(seed), weather = Weather.new(Settings { tablets: 1 })
  (_, first) = weather.start_outage(edit rng, 1s)
  (_, second) = weather.start_outage(edit rng, 1s)
  expect second >= first
  expect not weather.is_in_range(1, first - 1ms)
}
