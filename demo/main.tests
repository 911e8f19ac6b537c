// Unrelated signals should reach p <= 0.05 about 1 time in 20. This counts the pairs that do.
fn false_alarms(keep: Keep, pairs: Size = 60) -> Int {
  var rng = random.new(1), alarms = 0
  for _ in 0..pairs {
    (signal, other) = (wandering(128, edit rng), wandering(128, edit rng))
    (p, _) = p_value(signal, other, keep, 19, edit rng)
    if p <= 0.05 { alarms += 1 }
  }

  alarms
}

test "a plain shuffle makes unrelated signals look related" {
  expect false_alarms(:seasons(1)) > 20
}

test "look-alikes that keep the rhythms seldom do" {
  set_time_limit(120s)
  expect false_alarms(each(Keep.sequence(1), Keep.rhythms, Keep.values_and_rhythms(5))) <= 9
}

test "every choice that the demo runs, but the plain shuffle, seldom gives a false alarm" {
  set_time_limit(120s)
  (_, keep) = each(choices)
  if keep != :seasons(1) { expect false_alarms(keep, 200) <= 20 }
}

fn demo_shifts() -> Keep {
  (_, keep) = choices.first_where(choice => choice.1 is :sequence(_)) else panic("no shifts")
  keep
}

test "the demo's shifts give unrelated signals p <= 0.01 about 1 time in 100" {
  set_time_limit(120s)
  keep = demo_shifts()
  var rng = random.new(1), alarms = 0
  for _ in 0..500 {
    (signal, other) = (wandering(days, edit rng), wandering(days, edit rng))
    if p_value(signal, other, keep, 99, edit rng).0 <= 0.01 { alarms += 1 }
  }

  expect alarms <= 13
}

// Counts the pairs, of 1,000 unrelated ones with 20 samples, that reach p <= 0.01.
fn short_false_alarms(keep: Keep) -> Int {
  var rng = random.new(1), alarms = 0
  for _ in 0..1000 {
    (signal, other) = (wandering(20, edit rng), wandering(20, edit rng))
    if p_value(signal, other, keep, 99, edit rng).0 <= 0.01 { alarms += 1 }
  }

  alarms
}

test "they do no worse in a short record, where leaving out the original does" {
  set_time_limit(120s)
  expect short_false_alarms(demo_shifts()) <= 10
  expect short_false_alarms(:sequence(1)) > 30
}

test "signals that are related are still found" {
  var rng = random.new(1)
  signal = wandering(days, edit rng)
  echo = signal.map(x => x + rng.normal())
  keep = each(Keep.sequence(0), Keep.sequence(1), Keep.rhythms, Keep.values_and_rhythms(5))
  expect p_value(signal, echo, keep, 19, edit rng).0 == 0.05
}
