// Asks whether two slowly wandering signals are related, or only look it. A correlation counts as
// evidence only if few of the first signal's look-alikes do as well.

import math
import random { Rng }
import surrogates { Keep, Series }

const days = 365
const look_alikes = 199

const choices: List<(Text, Keep)> = [
  ("values alone", :seasons(1)),
  // Small shifts do about as well as the real signal, so leaving out even 0 would make p too low.
  ("sequence", :sequence(0)),
  ("rhythms", :rhythms),
  ("values and rhythms", :values_and_rhythms(1000)),
]

fn wandering(length: Size, edit rng: Rng) -> List<F64> {
  var level = 0.0
  List.filled_by(length, _ => {
    level = 0.95 * level + rng.normal()
    level
  })
}

fn centered(values: [F64]) -> List<F64> {
  mean = math.sum(values) / F64(values.size)
  values.map(x => x - mean)
}

fn correlation(first: [F64], second: [F64]) -> F64 {
  (a, b) = (centered(first), centered(second))
  math.dot(a, b) / (math.dot(a, a) * math.dot(b, b)).sqrt()
}

// Returns the share of the look-alikes that correlate with `other` as strongly as `signal` does,
// and the worst mismatch in their rhythms. The signal counts as one of them.
fn p_value(signal: [F64], other: [F64], keep: Keep, count: Size, edit rng: Rng) -> (F64, F64) {
  batch = surrogates.make(Series.of(signal), keep, count, edit rng)
  observed = correlation(signal, other).abs()
  var as_strong = 1, worst = 0.0
  for surrogate in batch.surrogates {
    channel = surrogate.channels[0]
    if correlation(channel.values, other).abs() >= observed { as_strong += 1 }
    worst = max(worst, channel.mismatch)
  }

  (F64(as_strong) / F64(count + 1), worst)
}

fn report(title: Str, signal: [F64], other: [F64], edit rng: Rng) {
  Console.print("{title}, with a correlation of {correlation(signal, other).to_fixed(2)}")
  for (name, keep) in choices {
    (p, worst) = p_value(signal, other, keep, look_alikes, edit rng)
    Console.print(
      "  keeping {name.pad_end(18)}  p = {p.to_fixed(3)}  mismatch up to {worst.to_fixed(3)}"
    )
  }
}

fn main() {
  var rng = random.new(1)
  river = wandering(days, edit rng)
  prices = wandering(days, edit rng)
  lake = List.filled_by(days, day => river[day] + 0.7 * prices[day])

  for warning in surrogates.make(Series.of(river), :rhythms, 0, edit rng).warnings {
    Console.print("warning: {warning}")
  }

  report("Unrelated signals", river, prices, edit rng)
  report("Related signals", river, lake, edit rng)
}
