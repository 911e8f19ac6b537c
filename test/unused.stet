// Checks that with each method, in a short series or a long one, the surrogates that a test doesn't
// use cost little more than a plain loop that draws their random numbers.

import random { Rng }
import surrogates { Keep, Lags, Series }
import /tests/inputs { every_keep }
import ./usage { cpu_time }

const allowed_ratio = 3

// A machine's speed drifts, so the test and the plain loop take turns.
const turns = 3
const draws_per_turn = 50_000_000

data Case { keep: Keep, length: Size, channels: Size }
data WrongDraws { case: Case }
data TooSlow { cases: List<Case> }

// Draws the random numbers for scrambling this many channels.
fn draw_plainly(keep: Keep, length: Size, times: Int, edit rng: Rng) {
  match keep {
    :sequence(_) => for _ in 0..times { _ = rng.between(0, length - 1) }
    :cycles(boundaries) => draw_orders(boundaries.size - 1, times, edit rng)
    :seasons(period) => draw_orders(length / period, times, edit rng)
    :rhythms | :values_and_rhythms(_) => for _ in 0..times * (length / 2) { _ = rng.float() }
  }
}

fn draw_orders(cycles: Int, times: Int, edit rng: Rng) {
  for _ in 0..times {
    for choices in reverse 2..=cycles { _ = rng.below(choices) }
  }
}

fn draws_per_channel(keep: Keep, length: Size) -> Int {
  match keep {
    :sequence(_) => 1
    :cycles(boundaries) => boundaries.size - 2
    :seasons(period) => length / period - 1
    :rhythms | :values_and_rhythms(_) => length / 2
  }
}

// Constant channels always tie, so the test uses just one surrogate.
fn timed_test(case: Case, count: Int, edit rng: Rng) -> Duration {
  series = Series.new(List.filled(case.channels, List.filled(case.length, 0.0)))
  lags = Lags { lowest: 0, highest: 0 }
  start = cpu_time()
  _ = surrogates.test_pairs(series, [(0, 1)], lags, case.keep, count, edit rng, enough: 1)
  cpu_time() - start
}

fn is_quick(case: Case) -> Bool {
  count = draws_per_turn / (case.channels * draws_per_channel(case.keep, case.length))
  var single = random.new(1), testing = random.new(1), plain = random.new(1)
  var just_one = 0s, stopping = 0s, drawing = 0s
  for _ in 0..turns {
    just_one += timed_test(case, 1, edit single)
    stopping += timed_test(case, count, edit testing)

    start = cpu_time()
    draw_plainly(case.keep, case.length, count * case.channels, edit plain)
    drawing += cpu_time() - start
  }

  Console.print("{case}: {stopping}, against {just_one} for one and {drawing} for the numbers")
  if testing.next() != plain.next() { fail WrongDraws { case } }
  stopping <= (just_one + drawing) * allowed_ratio
}

fn main() {
  var cases = List<Case>()
  for keep in every_keep(min_shift: 0, boundaries: [0, 1, 3], period: 1, max_steps: 1) {
    for (length, channels) in [(4, 2), (25, 10_000), (1 << 20, 2)] {
      case = Case { keep, length, channels }
      if not is_quick(case) { cases.push(case) }
    }
  }

  if not cases.is_empty() { fail TooSlow { cases } }
}
