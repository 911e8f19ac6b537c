// Checks that a test of ten years of days costs little more than the surrogates that it uses, and
// the random numbers of the rest. Iterating even 999 would take over 50 times as long.

import random { Rng }
import surrogates { Keep, Lags, Series }
import /tests/inputs { skewed_signal }
import ./usage { cpu_time }

const days = 3653

data TooSlow { count: Int, stopping: Duration, limit: Duration }
data WrongAnswer { count: Int }

fn timed_test(series: Series, count: Int, edit rng: Rng) -> Duration {
  (lags, keep) = (Lags { lowest: -30, highest: 30 }, Keep.values_and_rhythms(1000))
  start = cpu_time()
  found = surrogates.test_pairs(series, [(0, 1)], lags, keep, count, edit rng, 10).relations[0]
  if found.surrogate_scores.size != 17 or found.p != 11.0 / 18.0 { fail WrongAnswer { count } }
  cpu_time() - start
}

fn check_time(count: Int, stopping: Duration, limit: Duration) {
  Console.print("with a count of {count}, stopping took {stopping}, and may take {limit}")
  if stopping > limit { fail TooSlow { count, stopping, limit } }
}

fn main() {
  var rng = random.new(1)
  series = Series.new([skewed_signal(days, edit rng), skewed_signal(days, edit rng)])
  var small = copy rng, usual = copy rng, huge = copy rng
  just_those = timed_test(series, 17, edit small)
  check_time(999, timed_test(series, 999, edit usual), just_those * 10)

  count = 999_999
  start = cpu_time()
  for _ in 0..count * 2 * 1826 { _ = rng.float() }
  drawing = cpu_time() - start

  stopping = timed_test(series, count, edit huge)
  if huge.next() != rng.next() { fail WrongAnswer { count } }
  check_time(count, stopping, (just_those + drawing) * 3)
}
