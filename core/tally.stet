// Collects one pair's surrogate scores, until enough of them have done as well as the data.

import ./lags { Lags, Peak, beats_or_ties, standard_peak, standardized }

pub type Tally {
  pub readonly pair: (Int, Int),
  pub readonly observed: Peak,
  pub readonly enough: Int,
  pub readonly scores: List<F64> = [],
  // How many of the scores beat or tie the observed one.
  as_good: Size = 0,
}

pub fn Tally.new(pair: (Int, Int), observed: Peak, enough: Int) -> Tally {
  Tally { pair, observed, enough }
}

pub fn Tally.has_enough(self) -> Bool { @as_good == @enough }

// Scores one surrogate's channels, for each pair that hasn't had enough.
pub fn add_scores(edit tallies: [Tally], channels: [List<F64>], lags: Lags) {
  standard = channels.map(values => standardized(values))
  for edit tally in tallies {
    if not tally.has_enough() { tally.add(standard_peak(standard, tally.pair, lags).score) }
  }
}

fn Tally.add(edit self, score: F64) {
  @scores.push(score)
  if beats_or_ties(score, @observed.score) { @as_good += 1 }
}
