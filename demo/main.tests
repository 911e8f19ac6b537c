import math

fn relations(series: Series, keep: Keep) -> List<surrogates.Relation> {
  var rng = random.new(2)
  surrogates.test_pairs(
    series,
    pairs,
    Lags { lowest: -6, highest: 6 },
    keep,
    199,
    edit rng,
  ).relations
}

test "without their trend and seasons, only the rain and the river are related" {
  var rng = random.new(1)
  (_, keep) = each(choices[1..])
  found = relations(records(edit rng).without(:trend_and_seasons(12)), keep)
  expect found.map(pair => pair.adjusted_p <= 0.05) == [true, false, false]
  expect found[0].lag == 2
}

test "the best of 25 lags gives many false alarms only with a plain shuffle" {
  set_time_limit(120s)
  (_, keep) = each(choices)
  lags = Lags { lowest: -12, highest: 12 }
  var rng = random.new(1), alarms = 0
  for _ in 0..200 {
    series = Series.new([wandering(128, 0.7, edit rng), wandering(128, 0.7, edit rng)])
    findings = surrogates.test_pairs(series, [(0, 1)], lags, keep, 19, edit rng)
    if findings.relations[0].p <= 0.05 { alarms += 1 }
  }

  expect (alarms > 20) == (keep == :seasons(1))
}

// The rest try the demo's choices in a test that an analyst builds herself, from the look-alikes of
// one signal. README.md's advice on least shifts is about that test.

const days = 365

fn centered(values: [F64]) -> List<F64> {
  mean = math.sum(values) / F64(values.size)
  values.map(x => x - mean)
}

fn correlation(first: [F64], second: [F64]) -> F64 {
  (a, b) = (centered(first), centered(second))
  math.dot(a, b) / (math.dot(a, a) * math.dot(b, b)).sqrt()
}

// Returns the share of the look-alikes that correlate with `other` as strongly as `signal` does.
// The signal counts as one of them.
fn p_value(signal: [F64], other: [F64], keep: Keep, count: Size, edit rng: Rng) -> F64 {
  made = surrogates.make(Series.of(signal), keep, count, edit rng).surrogates
  observed = correlation(signal, other).abs()
  as_strong = made.count(one => correlation(one.channels[0].values, other).abs() >= observed)
  F64(1 + as_strong) / F64(1 + count)
}

// Unrelated signals should reach p <= 0.05 about 1 time in 20. This counts the pairs that do.
fn false_alarms(keep: Keep, pairs: Size = 60) -> Int {
  var rng = random.new(1), alarms = 0
  for _ in 0..pairs {
    (signal, other) = (wandering(128, 0.95, edit rng), wandering(128, 0.95, edit rng))
    if p_value(signal, other, keep, 19, edit rng) <= 0.05 { alarms += 1 }
  }

  alarms
}

test "a plain shuffle makes unrelated signals look related" {
  expect false_alarms(:seasons(1)) > 20
}

test "look-alikes that keep the rhythms seldom do" {
  set_time_limit(120s)
  expect false_alarms(each(Keep.sequence(1), Keep.rhythms, Keep.values_and_rhythms(5))) <= 9
}

test "every choice that the demo runs, but the plain shuffle, seldom gives a false alarm" {
  set_time_limit(120s)
  (_, keep) = each(choices)
  if keep != :seasons(1) { expect false_alarms(keep, 200) <= 20 }
}

fn demo_shifts() -> Keep {
  (_, keep) = choices.first_where(choice => choice.1 is :sequence(_)) else panic("no shifts")
  keep
}

test "the demo's shifts give unrelated signals p <= 0.01 about 1 time in 100" {
  set_time_limit(120s)
  keep = demo_shifts()
  var rng = random.new(1), alarms = 0
  for _ in 0..500 {
    (signal, other) = (wandering(days, 0.95, edit rng), wandering(days, 0.95, edit rng))
    if p_value(signal, other, keep, 99, edit rng) <= 0.01 { alarms += 1 }
  }

  expect alarms <= 13
}

// Counts the pairs, of 1,000 unrelated ones with 20 samples, that reach p <= 0.01.
fn short_false_alarms(keep: Keep) -> Int {
  var rng = random.new(1), alarms = 0
  for _ in 0..1000 {
    (signal, other) = (wandering(20, 0.95, edit rng), wandering(20, 0.95, edit rng))
    if p_value(signal, other, keep, 99, edit rng) <= 0.01 { alarms += 1 }
  }

  alarms
}

test "they do no worse in a short record, where leaving out the original does" {
  set_time_limit(120s)
  expect short_false_alarms(demo_shifts()) <= 10
  expect short_false_alarms(:sequence(1)) > 30
}

test "signals that are related are still found" {
  var rng = random.new(1)
  signal = wandering(days, 0.95, edit rng)
  echo = signal.map(x => x + rng.normal())
  keep = each(Keep.sequence(0), Keep.sequence(1), Keep.rhythms, Keep.values_and_rhythms(5))
  expect p_value(signal, echo, keep, 19, edit rng) == 0.05
}
