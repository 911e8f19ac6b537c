const early: List<F64> = [1.0, -1.0, 0.0, 0.0, 0.0, 0.0]
const late: List<F64> = [0.0, 0.0, -1.0, 1.0, 0.0, 0.0]

fn Peak.is_at(self, lag: Int, correlation: F64) -> Bool {
  @lag == lag
    and @correlation.is_near(correlation, 1e-12)
    and @score.is_near(correlation.abs(), 1e-12)
}

test "the best lag is positive if the second channel follows, whatever their units" {
  (offset, unit) = each((0.0, 1.0), (1e12, 1e306), (-1e12, 5e-324))
  channels = each(
    [early.map(x => x + offset), late.map(x => x * unit)],
    [early.map(x => x * unit), late.map(x => x + offset)],
  )

  wide = peaks(channels, [(0, 1), (1, 0)], Lags { lowest: -3, highest: 3 })
  expect wide[0].is_at(2, -1.0) and wide[1].is_at(-2, -1.0)
  expect peaks(channels, [(0, 1)], Lags { lowest: 0, highest: 1 })[0].is_at(1, 0.5)
}

test "of the lags that tie, the nearest to 0 wins, and then the positive one" {
  channels: List<List<F64>> = [[0.0, 0.0, 1.0, -1.0, 0.0, 0.0], [-1.0, 0.0, 1.0, 1.0, 0.0, -1.0]]
  expect peaks(channels, [(0, 1)], Lags { lowest: -2, highest: 2 })[0].is_at(1, 0.125.sqrt())
  expect peaks(channels, [(0, 1)], Lags { lowest: -2, highest: 0 })[0].is_at(-1, -(0.125.sqrt()))
}

test "a lag ties within 1e-9 of the score itself, and not of another lag that ties" {
  // The correlations at lags 0, 1 and 2 rise from 0.5 by this step.
  (step, lag) = each((0.49e-9, 0), (0.51e-9, 1), (0.99e-9, 1), (1.01e-9, 2))
  second = List.filled_by(4, t => 0.5 + step * F64(t))
  found = peak([4.0, 0.0, 0.0, 0.0], second, Lags { lowest: 0, highest: 2 })
  expect found == Peak { score: second[2], lag, correlation: second[lag] }
}

test "a constant channel has a correlation of 0, at the lag nearest to 0" {
  (lowest, highest, lag) = each((-2, 2, 0), (1, 3, 1), (-3, -2, -2))
  for found in peaks([List.filled(6, 0.1), early], [(0, 1), (1, 0)], Lags { lowest, highest }) {
    expect found.lag == lag and found.score == 0.0 and found.correlation.bits() == 0
  }
}
