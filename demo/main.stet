// Asks which of three monthly records are related. They all share a trend and a yearly wave, but
// only the river follows the rain.

import math { tau }
import random { Rng }
import surrogates { Keep, Lags, Series }

const months = 240
const look_alikes = 999
const names: List<Text> = ["rain", "river", "prices"]
const pairs = [(0, 1), (0, 2), (1, 2)]

// Analysts copy these, so tests/least_shifts.tests tries them too.
pub const choices: List<(Text, Keep)> = [
  ("values alone", :seasons(1)),
  // A p-value needs every shift to be as likely, even 0.
  ("sequence", :sequence(0)),
  ("rhythms", :rhythms),
  ("values and rhythms", :values_and_rhythms(1000)),
]

fn wandering(length: Size, memory: F64, edit rng: Rng) -> List<F64> {
  var level = 0.0
  List.filled_by(length, _ => {
    level = memory * level + rng.normal()
    level
  })
}

fn with_trend_and_seasons(values: [F64]) -> List<F64> {
  List.filled_by(values.size, t => values[t] + F64(t) / 40.0 + 4.0 * (tau * F64(t) / 12.0).sin())
}

// The river is two months behind the rain.
fn records(edit rng: Rng) -> Series {
  rain = wandering(months + 2, 0.7, edit rng)
  river = rain[..months].map(x => x + rng.normal())
  prices = wandering(months, 0.7, edit rng)
  Series.new([
    with_trend_and_seasons(rain[2..]),
    with_trend_and_seasons(river),
    with_trend_and_seasons(prices),
  ])
}

fn report(title: Str, series: Series, keep: Keep, edit rng: Rng) {
  lags = Lags { lowest: -6, highest: 6 }
  findings = surrogates.test_pairs(series, pairs, lags, keep, look_alikes, edit rng)

  Console.print(title)
  for at, (first, second) in pairs {
    found = findings.relations[at]
    pair = "{names[first]} and {names[second]}".pad_end(16)
    peak = "{found.correlation.to_fixed(2).pad_start(5)} at lag {found.lag}".pad_end(15)
    Console.print(
      "  {pair}  {peak}  p = {found.p.to_fixed(3)}, adjusted {found.adjusted_p.to_fixed(3)}"
    )
  }

  mismatches = findings.qualities.map(quality => quality.worst_mismatch.to_fixed(3))
  Console.print("  worst mismatches: {mismatches.join(", ")}")
  for warning in findings.warnings { Console.print("  warning: {warning}") }
}

fn main() {
  var rng = random.new(1)
  raw = records(edit rng)
  report("As recorded, keeping rhythms", raw, :rhythms, edit rng)

  cleaned = raw.without(:trend_and_seasons(12))
  for (name, keep) in choices {
    report("Without trend and seasons, keeping {name}", cleaned, keep, edit rng)
  }
}
