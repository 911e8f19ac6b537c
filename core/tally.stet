// Collects one pair's surrogate scores, until enough of them have done as well as the data.

import ./lags { Lags, Peak, Scorer, beats_or_ties, peak_of }
import ./p_values { PValue }

pub type Tally {
  pub readonly pair: (Int, Int),
  pub readonly observed: Peak,
  pub readonly enough: Int,
  pub readonly scores: List<F64> = [],
  // How many of the scores beat or tie the observed one.
  as_good: Size = 0,
}
  claim @as_good == count_as_good(@scores, @observed) and @as_good <= @enough
  claim are_all_needed(@scores, @observed, @enough)

// Scores the data's channels, and starts a tally for each pair.
pub fn start_tallies(
  channels: [List<F64>],
  pairs: [(Int, Int)],
  lags: Lags,
  enough: Int,
) -> List<Tally> {
  proved require enough >= 1

  claim result.size == pairs.size
  claim every at, pair in pairs {
    identical(result[at].observed, peak_of(channels, pair, lags))
  }

  scorer = Scorer.new(channels, lags)
  pairs.map(pair => Tally.new(pair, scorer.peak(pair), enough))
}

fn Tally.new(pair: (Int, Int), observed: Peak, enough: Int) -> Tally {
  proved require enough >= 1

  Tally { pair, observed, enough }
}

pub fn Tally.has_enough(self) -> Bool { @as_good == @enough }

// The data counts as one of the surrogates that did as well.
pub fn Tally.p_value(self) -> PValue {
  claim 1 <= result.numerator <= result.denominator and result.denominator == 1 + @scores.size

  PValue { numerator: 1 + @as_good, denominator: 1 + @scores.size }
}

// Scores one surrogate's channels, for each pair that hasn't had enough.
pub fn add_scores(edit tallies: [Tally], channels: [List<F64>], lags: Lags) {
  claim every at, tally in tallies {
    before = (old tallies)[at]
    tally.pair == before.pair
      and identical(tally.observed, before.observed)
      and tally.enough == before.enough
      and if before.has_enough() {
        identical(tally, before)
      } else {
        identical(tally.scores, before.scores + [peak_of(channels, tally.pair, lags).score])
      }
  }

  scorer = Scorer.new(channels, lags)
  for edit tally in tallies {
    if not tally.has_enough() { tally.add(scorer.peak(tally.pair).score) }
  }
}

fn Tally.add(edit self, score: F64) {
  proved require not @has_enough()

  @scores.push(score)
  if beats_or_ties(score, @observed.score) { @as_good += 1 }
}

// The margin is written out here, so that a change to the code's constant breaks the proof.
pub spec fn count_as_good(scores: [F64], observed: Peak) -> Int {
  scores.count(score => score >= observed.score - 1e-9)
}

// Before each of the scores, fewer than enough had done as well.
pub spec fn are_all_needed(scores: [F64], observed: Peak, enough: Int) -> Bool {
  every at in 0..scores.size { count_as_good(scores[..at], observed) < enough }
}

// The scores end at the first that makes enough, or else at the count.
pub spec fn stop_in_time(scores: [F64], observed: Peak, count: Int, enough: Int) -> Bool {
  scores.size <= count
    and are_all_needed(scores, observed, enough)
    and (scores.size == count or count_as_good(scores, observed) == enough)
}
