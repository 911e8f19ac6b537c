# Reviews

## 2027-01-08, at 80e1c96
One bug, which costs time. I found no panic, and no figure that differs from its stated formula.

### What I tried
All of it was from a separate project that added the package.
- README.md's three examples, which run as they're written.
- 2,800 random requests, through both `make` and `test_pairs`. They had every method and removal,
  links, lengths from 2 to 683, up to every lag, ties, spikes, constants, an offset of 1e12, and
  samples from 5e-324 to 1.7e308. `make` refused 171 for overflow, all with samples over 1e307. The
  rest agreed with a model of my own on remainders, warnings, lags, scores, stops, p, Holm's rule and
  qualities, and under 100 samples, on mismatch and likeness. Both calls left the same random numbers.
- An enough of (1 + count) / 20, which changed no verdict at 0.05 in 2,000 tests of three pairs.
- A million samples at every lag (also of prime length, and all ties), 100,000 channels, 179,700
  pairs, and the largest Int for `enough` and `max_steps`.

### Bug: with a large count, a test runs for minutes after its only pair has stopped
**Input.** Take the test in test/early_stop.stet: two `daily_record`s from seed 1, the pair (0, 1),
lags -30 to 30 and `enough: 10`. Change the length, the method and the count as below, and build it.

| Samples | Method | Count | Surrogates used | The test took | Drawing its numbers takes |
|-|-|-|-|-|-|
| 3,653 | `:values_and_rhythms(1000)` | 999 | 17 | 2.7 s | 0.003 s |
| 3,653 | `:values_and_rhythms(1000)` | 999,999 | 17 | **88 s** | 2.8 s |
| 1,000,000 | `:rhythms` | 99 | 12 | 5.5 s | 0.08 s |
| 1,000,000 | `:rhythms` | 9,999 | 12 | **282 s** | 9.1 s |

**The right answer** is the same result in about 6 s and 15 s. The ticket asks that a plainly
unrelated pair take seconds, and an analyst who needs a large count has most reason to stop early.
README.md warns that a huge count isn't free, because its random numbers are still drawn (rule 10).
But that explains only a thirtieth of the wait. The last column is a caller's own loop of
`rng.float()` and `rng.below(2)`, after which the next random number was the same as after the test.

**What it did.** It gave the right p, after 88 s and 282 s.

### For the owner to decide
These follow the stated rules, but could hurt an analyst. The worst is first.

1. **README.md's first example calls unrelated rain-like records related, mostly with no warning.**
   Of 1,000 unrelated pairs of 240 samples, without `:trend_and_seasons(12)`, at lags -6 to 6 with a
   count of 99, these reached p <= 0.05. About 5% should. Each x is fresh standard normal noise.

   | Samples | `:rhythms` | `:values_and_rhythms(1000)` | `:sequence(0)` | `:seasons(12)` |
   |-|-|-|-|-|
   | x | 6% | 6% | 6% | 7% |
   | exp(x) | **12%** | 5% | 5% | 5% |
   | max(x - 1.5, 0), mostly dry | **27%** | 5% | 4% | 4% |
   | 10 x in three months of each year, and else x | **27%** | **23%** | 4% | 4% |

   With `:rhythms`, 17% of the mostly dry pairs reached p <= 0.01, and 245 of their 270 false alarms
   had no warning. In the last row, `:sequence(0)` gave 22% at lag 0 alone. Should the example use
   another method, or a test warn of skew, or of a spread that changes with the season?
2. **Keeping `:seasons(12)` can be much worse than the 9% in README.md.** In the same test, records
   that keep 0.95 of their last value gave 26%, and 11% reached 0.01. The other methods gave about 7%.
3. **The gaps that README.md names are real, and two are nearly silent.** With `:rhythms`, a shared
   hump of twice the noise's standard deviation gave 24%, and two years of months gave 11%. Only 3 of
   those 352 false alarms had a warning. A rise of one deviation that wasn't removed gave 20% at lag
   0, of which a fifth had none. Four linked rain-like channels came back with a likeness of 1.00
   nine times in nine, which you've already accepted.
4. **Channels that no pair needs still cost their full time.** With 18 of those beside one pair of
   3,653 days, 20 iterated surrogates took 20 s, against about 3 s for the pair alone.

The open question in NOTES.md did no harm. Over 200 seeds near overflow, a test was refused just when
a surrogate that it used overflowed, and 140 succeeded where the whole batch was refused.
