fn relations(series: Series, keep: Keep) -> List<surrogates.Relation> {
  var rng = random.new(2)
  surrogates.test_pairs(
    series,
    pairs,
    Lags { lowest: -6, highest: 6 },
    keep,
    199,
    edit rng,
  ).relations
}

test "without their trend and seasons, only the rain and the river are related" {
  var rng = random.new(1)
  (_, keep) = each(choices[1..])
  found = relations(records(edit rng).without(:trend_and_seasons(12)), keep)
  expect found.map(pair => pair.adjusted_p <= 0.05) == [true, false, false]
  expect found[0].lag == 2
}

test "the best of 25 lags gives many false alarms only with a plain shuffle" {
  set_time_limit(120s)
  (_, keep) = each(choices)
  lags = Lags { lowest: -12, highest: 12 }
  var rng = random.new(1), alarms = 0
  for _ in 0..200 {
    series = Series.new([wandering(128, 0.7, edit rng), wandering(128, 0.7, edit rng)])
    findings = surrogates.test_pairs(series, [(0, 1)], lags, keep, 19, edit rng)
    if findings.relations[0].p <= 0.05 { alarms += 1 }
  }

  expect (alarms > 20) == (keep == :seasons(1))
}
