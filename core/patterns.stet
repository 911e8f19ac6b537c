// Takes a straight trend or fixed seasons out of a channel, by least squares. Channels that share
// either look related, whether or not they are.

import math
import ./scale { Scale }

// In the channel's standard deviations. A perfect fit still leaves its rounding, which has a
// pattern of its own, and would bring warnings and correlations.
const negligible_remainder = 1e-9

pub type Pattern =
  // A straight line.
  | trend
  // A level for each point in a period of this many samples.
  | seasons(Int)
  // Those levels and one slope, fitted together. Use this if there are both, since removing the
  // seasons and then the trend leaves a sawtooth, which makes channels look related.
  | trend_and_seasons(Int)

// Says why a pattern can't be removed from a series.
pub type BadRemoval = period_out_of_range | remainder_too_large(Int)

pub BadRemoval is Shown {
  fn text(self) -> Text {
    match self {
      :period_out_of_range => "a period has to be from 1 to half the series' length"
      :remainder_too_large(channel) => "what's left of channel {channel} is too large for an F64"
    }
  }
}

// A line has one level throughout, like seasons of period 1.
pub fn Pattern.period(self) -> Int {
  match self {
    :trend => 1
    :seasons(period) | :trend_and_seasons(period) => period
  }
}

// Returns the values less their fit. One that an F64 can't hold comes out infinite.
pub fn remainder(values: [F64], pattern: Pattern) -> List<F64> {
  require 1 <= pattern.period() <= values.size / 2

  claim result.size == values.size

  scale = Scale.of(values)
  samples = scale.reduced(values)
  rest = match pattern {
    :seasons(period) => without_levels(samples, period)
    :trend | :trend_and_seasons(_) => without_levels_and_slope(samples, pattern.period())
  }

  // Every fit has a level, so what's left has a mean of 0.
  deviation = (math.dot(rest, rest) / F64(rest.size)).sqrt()
  is_negligible = deviation <= negligible_remainder * scale.reduced_deviation()
  if is_negligible { List.filled(values.size, 0.0) } else { scale.unreduced(rest) }
}

// Each season is measured from its own first sample, so that a large level costs no digits.
fn without_levels(samples: [F64], period: Int) -> List<F64> {
  offsets = List.filled_by(samples.size, t => samples[t] - samples[t % period])
  levels = List.filled_by(period, season => {
    cycles = (samples.size - season).ceil_div(period)
    math.exact_sum(List.filled_by(cycles, cycle => offsets[cycle * period + season])) / F64(cycles)
  })

  List.filled_by(samples.size, t => offsets[t] - levels[t % period])
}

// Once the levels are out of both the samples and their times, the slope between what's left of
// them is the one that a joint fit has (the Frisch-Waugh theorem).
fn without_levels_and_slope(samples: [F64], period: Int) -> List<F64> {
  heights = without_levels(samples, period)
  times = without_levels(List.filled_by(samples.size, t => F64(t)), period)
  slope = math.exact_dot(times, heights) / math.exact_dot(times, times)
  List.filled_by(samples.size, t => heights[t] - slope * times[t])
}
