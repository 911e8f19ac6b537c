import random

const early: List<F64> = [1.0, -1.0, 0.0, 0.0, 0.0, 0.0]
const late: List<F64> = [0.0, 0.0, -1.0, 1.0, 0.0, 0.0]

fn peaks(channels: [List<F64>], pairs: [(Int, Int)], lags: Lags) -> List<Peak> {
  scorer = Scorer.new(channels, lags)
  pairs.map(pair => scorer.peak(pair))
}

fn Peak.is_at(self, lag: Int, correlation: F64) -> Bool {
  @lag == lag
    and @correlation.is_near(correlation, 1e-12)
    and @score.is_near(correlation.abs(), 1e-12)
}

test "the best lag is positive if the second channel follows, whatever their units" {
  (offset, unit) = each((0.0, 1.0), (1e12, 1e306), (-1e12, 5e-324))
  channels = each(
    [early.map(x => x + offset), late.map(x => x * unit)],
    [early.map(x => x * unit), late.map(x => x + offset)],
  )

  wide = peaks(channels, [(0, 1), (1, 0)], Lags { lowest: -3, highest: 3 })
  expect wide[0].is_at(2, -1.0) and wide[1].is_at(-2, -1.0)
  expect peaks(channels, [(0, 1)], Lags { lowest: 0, highest: 1 })[0].is_at(1, 0.5)
}

test "of the lags that tie, the nearest to 0 wins, and then the positive one" {
  channels: List<List<F64>> = [[0.0, 0.0, 1.0, -1.0, 0.0, 0.0], [-1.0, 0.0, 1.0, 1.0, 0.0, -1.0]]
  expect peaks(channels, [(0, 1)], Lags { lowest: -2, highest: 2 })[0].is_at(1, 0.125.sqrt())
  expect peaks(channels, [(0, 1)], Lags { lowest: -2, highest: 0 })[0].is_at(-1, -(0.125.sqrt()))
}

test "a lag ties within 1e-9 of the score itself, and not of another lag that ties" {
  // The correlations at lags 0, 1 and 2 rise from 0.5 by this step.
  (step, lag) = each((0.49e-9, 0), (0.51e-9, 1), (0.99e-9, 1), (1.01e-9, 2))
  figures = List.filled_by(3, at => 0.5 + step * F64(at))
  expect peak(figures, 0) == Peak { score: figures[2], lag, correlation: figures[lag] }
}

test "a constant channel has a correlation of 0, at the lag nearest to 0" {
  (lowest, highest, lag) = each((-2, 2, 0), (1, 3, 1), (-3, -2, -2))
  for found in peaks([List.filled(6, 0.1), early], [(0, 1), (1, 0)], Lags { lowest, highest }) {
    expect found.lag == lag and found.score == 0.0 and found.correlation.bits() == 0
  }
}

test "a transform gives the direct sums, for every range of lags" {
  var rng = random.new(1)
  for length in 2..=24 {
    first = List.filled_by(length, _ => rng.normal())
    second = List.filled_by(length, _ => rng.normal())
    for lowest in -(length / 2)..=length / 2 {
      for highest in lowest..=length / 2 {
        direct = direct_sums(first, second, Lags { lowest, highest })
        transformed = transformed_sums(first, second, Lags { lowest, highest })
        expect transformed.size == direct.size
        for at, sum in direct { expect (transformed[at] - sum).abs() < 1e-12 }
      }
    }
  }
}

test "past the limit of direct sums, ties and constant channels follow the same rules" {
  // The waves are a quarter of a period apart, so lags -1 and 1 tie.
  length = 2 * most_direct_lags + 3
  sine = List.filled_by(length, t => [0.0, 1.0, 0.0, -1.0][t % 4])
  cosine = List.filled_by(length, t => [1.0, 0.0, -1.0, 0.0][t % 4])
  lags = Lags { lowest: -most_direct_lags, highest: most_direct_lags }
  found = peaks([sine, cosine, List.filled(length, 0.1)], [(0, 1), (1, 0), (0, 2), (2, 1)], lags)
  expect found.map(one => one.lag) == [1, 1, 0, 0]
  expect found[0].correlation < -0.99 and found[1].correlation > 0.99
  expect found[2..].all(one => one.correlation.bits() == 0)
}
