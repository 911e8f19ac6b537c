# Reviews

## 2027-01-08, at 80e1c96
One bug, which costs time. I found no panic, and no figure that differs from its stated formula.

### What I tried
All of it was from a separate project that added the package.
- README.md's three examples, which run as they're written.
- 2,800 random requests, through both `make` and `test_pairs`. They had every method and removal,
  links, lengths from 2 to 683, up to every lag, ties, spikes, constants, an offset of 1e12, and
  samples from 5e-324 to 1.7e308. `make` refused 171 for overflow, all with samples over 1e307. The
  rest agreed with a model of my own on remainders, warnings, lags, scores, stops, p, Holm's rule and
  qualities, and under 100 samples, on mismatch and likeness. Both calls left the same random numbers.
- An enough of (1 + count) / 20, which changed no verdict at 0.05 in 2,000 tests of three pairs.
- A million samples at every lag (also of prime length, and all ties), 100,000 channels, 179,700
  pairs, and the largest Int for `enough` and `max_steps`.

### Bug: with a large count, a test runs for minutes after its only pair has stopped
**Input.** Take the test in test/early_stop.stet: two `daily_record`s from seed 1, the pair (0, 1),
lags -30 to 30 and `enough: 10`. Change the length, the method and the count as below, and build it.

| Samples | Method | Count | Surrogates used | The test took | Drawing its numbers takes |
|-|-|-|-|-|-|
| 3,653 | `:values_and_rhythms(1000)` | 999 | 17 | 2.7 s | 0.003 s |
| 3,653 | `:values_and_rhythms(1000)` | 999,999 | 17 | **88 s** | 2.8 s |
| 1,000,000 | `:rhythms` | 99 | 12 | 5.5 s | 0.08 s |
| 1,000,000 | `:rhythms` | 9,999 | 12 | **282 s** | 9.1 s |

**The right answer** is the same result in about 6 s and 15 s. The ticket asks that a plainly
unrelated pair take seconds, and an analyst who needs a large count has most reason to stop early.
README.md warns that a huge count isn't free, because its random numbers are still drawn (rule 10).
But that explains only a thirtieth of the wait. The last column is a caller's own loop of
`rng.float()` and `rng.below(2)`, after which the next random number was the same as after the test.

**What it did.** It gave the right p, after 88 s and 282 s.

### For the owner to decide
These follow the stated rules, but could hurt an analyst. The worst is first.

1. **README.md's first example calls unrelated rain-like records related, mostly with no warning.**
   Of 1,000 unrelated pairs of 240 samples, without `:trend_and_seasons(12)`, at lags -6 to 6 with a
   count of 99, these reached p <= 0.05. About 5% should. Each x is fresh standard normal noise.

   | Samples | `:rhythms` | `:values_and_rhythms(1000)` | `:sequence(0)` | `:seasons(12)` |
   |-|-|-|-|-|
   | x | 6% | 6% | 6% | 7% |
   | exp(x) | **12%** | 5% | 5% | 5% |
   | max(x - 1.5, 0), mostly dry | **27%** | 5% | 4% | 4% |
   | 10 x in three months of each year, and else x | **27%** | **23%** | 4% | 4% |

   With `:rhythms`, 17% of the mostly dry pairs reached p <= 0.01, and 245 of their 270 false alarms
   had no warning. In the last row, `:sequence(0)` gave 22% at lag 0 alone. Should the example use
   another method, or a test warn of skew, or of a spread that changes with the season?
2. **Keeping `:seasons(12)` can be much worse than the 9% in README.md.** In the same test, records
   that keep 0.95 of their last value gave 26%, and 11% reached 0.01. The other methods gave about 7%.
3. **The gaps that README.md names are real, and two are nearly silent.** With `:rhythms`, a shared
   hump of twice the noise's standard deviation gave 24%, and two years of months gave 11%. Only 3 of
   those 352 false alarms had a warning. A rise of one deviation that wasn't removed gave 20% at lag
   0, of which a fifth had none. Four linked rain-like channels came back with a likeness of 1.00
   nine times in nine, which you've already accepted.
4. **Channels that no pair needs still cost their full time.** With 18 of those beside one pair of
   3,653 days, 20 iterated surrogates took 20 s, against about 3 s for the pair alone.

The open question in NOTES.md did no harm. Over 200 seeds near overflow, a test was refused just when
a surrogate that it used overflowed, and 140 succeeded where the whole batch was refused.

## 2027-01-08, a second look, at c489e2d
I found no new bug, but three more ways for unrelated records to get a small p. The code hasn't
changed since the review above, so its bug is still open.

### What I tried
Again, it was all from a separate project that added the package.
- 3,000 random calls of `make`, with every method, up to 201 samples, ties, and links that were
  empty or out of order. A model of my own agreed on the values, shifts, cycles, mismatches and linked
  phases. A batch made in parts, or in a `--dev` build, was the same.
- Those calls on three earlier versions (fcba735, 1ef63f4 and 9f61b2e), for rule 9. Each call's last
  surrogate and the next random number were the same as today, and no warning was lost.
- 1,000 pairs with a known lag, tested at every lag. All were found. Swapping a pair negated its lag,
  and neither that nor a change of units changed its p.
- A count of 2,000,000 with no enough, a link of 19,999 channels, a million cycles, a period of a
  million, 500 lags against 501, and lengths that differ by one. None took much over 7 s.
- False alarms with a range of `min_shift`s, few or uneven cycles, yes/no records, random walks, an
  outlier of -9999, and one removal after another. Each share below is of 1,000 unrelated pairs.

### For the owner to decide
These follow the stated rules, but could hurt an analyst. The worst is first.

1. **A large `min_shift` gives up to half of unrelated pairs the smallest possible p, with no
   warning.** From `random.new(2)`, draw two channels of 730 `rng.normal()`s, one after the other.
   Go on with that `rng` to test (0, 1) at lags -30 to 30, with a count of 999 and `:sequence(365)`,
   which is "shift two years of days by at least a year". A correlation of 0.07 gets **p = 0.001**,
   where `:sequence(0)` gives 0.92. All 999 scores are the same number. Over such pairs:

   | `min_shift` | 0 | 300 | 350 | 360 | 365 |
   |-|-|-|-|-|-|
   | p <= 0.05 | 5% | 4% | **11%** | **23%** | **51%** |
   | p = 0.001 | 0.1% | 0.1% | **5%** | **16%** | **51%** |

   At lag 0 alone, which is what the earlier ticket's case has, `:sequence(365)` gave no false alarm.
   README.md does advise `:sequence(0)`, but the only harm that it names for `test_pairs` is the
   opposite one, that a larger `min_shift` "hides a real relation". I don't call this a bug, since
   rules 10 and 11 require just this p. Should a test warn or refuse here? README.md should at least
   say so.
2. **Iterating makes p too low for slow yes/no records, such as wet and dry spells.** Let x keep 0.95
   of its last value and add normal noise, and record 1 where it's above 0, and else 0. With 240
   samples, lags -6 to 6 and a count of 99, `:values_and_rhythms(1000)` gave p <= 0.05 for **17%**, and
   p <= 0.01 for 7%. Of those 173, 70 had no warning. With 2,000 samples it was still 13%. `:rhythms`
   and `:sequence(0)` gave 6% with 240.

   With 256 samples, every iteration said `:settled`, after three steps on average, but a surrogate
   switched between 0 and 1 about 48 times to its original's 26. The mismatch is truly reported, at
   about 0.4, but README.md doesn't say how much is too much. A textbook IAAFT of my own did no
   better. This bears on the first review's question about the example's method: of these three, only
   `:sequence(0)` held up both here and on mostly dry records.
3. **Removing the seasons and then the trend can make a relation.** Take 240 samples of standard
   normal noise plus 0.2 t + 4 sin(t π / 6), and test with `:rhythms`, lags -6 to 6 and a count of 99.
   After `.without(:seasons(12)).without(:trend)`, **43%** reached p <= 0.05, and nine in ten of those
   had no warning. The other order, or `:trend_and_seasons(12)`, gave 6%. README.md doesn't say that
   the order matters.
4. **Smaller things.**
   - Asking for just the warnings, with a count of 0, took 2.7 GB and 4 s for one channel of
     10,000,019 samples, which is 80 MB.
   - The warning for [1, 2, 3] reads "a bend Infinity times its usual size", and for [0.1, 0.2, 0.3],
     "10808639105689190.0 times".
   - A caller in another package can't print a `Keep` or a `Change`: `"{keep}"` doesn't compile.
