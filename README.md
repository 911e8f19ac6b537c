# surrogates
This Stet package tells you whether your time series are related, or only look it. Two records can
match merely because they share a trend or seasons, because both change slowly, or because you tried
many lags. So it removes the trend and seasons, and compares your records with *surrogates*: random
look-alikes that keep the properties you choose, and scramble everything else.

## A first test
Add the package to your project with `stet add PATH/TO/THIS/FOLDER lab/surrogates`. Put this in
src/main.stet, and run `stet run src/main.stet`.

```stet
import lab/surrogates { Lags, Series }
import random

fn main() {
  // Twenty years of made-up monthly records, which share a trend and seasons.
  // The river follows the rain by two months, and the prices follow neither.
  var rng = random.new(2027)
  usual = List.filled_by(240, t => 0.05 * F64(t) + F64(t % 12))
  weather = List.filled_by(242, _ => rng.normal())
  rain = List.filled_by(240, t => usual[t] + weather[t + 2])
  river = List.filled_by(240, t => usual[t] + weather[t] + rng.normal())
  prices = List.filled_by(240, t => usual[t] + rng.normal())

  // Each record is a channel of the series, and channels count from 0.
  series = Series.new([rain, river, prices]).without(:trend_and_seasons(12))
  pairs = [(0, 1), (0, 2)]
  lags = Lags { lowest: -6, highest: 6 }
  findings = surrogates.test_pairs(series, pairs, lags, :sequence(0), 999, edit rng)

  for warning in findings.warnings { Console.print("warning: {warning}") }
  for at, found in findings.relations {
    Console.print("{pairs[at]}: correlation {found.correlation.to_fixed(2)} at lag {found.lag}")
    Console.print("  p = {found.p}, or {found.adjusted_p} allowing for both pairs")
  }
}
```

```text
(0, 1): correlation 0.75 at lag 2
  p = 0.008, or 0.016 allowing for both pairs
(0, 2): correlation 0.15 at lag 4
  p = 0.364, or 0.364 allowing for both pairs
```

The river follows the rain by two months, and under 1% of the 999 surrogates matched as well, so
that's unlikely to be chance. Over a third matched as well as the rain and the prices did, so that
pair shows nothing.

Your own channels need the same number of finite, evenly spaced samples, and at least two.

## Choosing a method
The example's `:sequence(0)` is one of five methods, which are named for what a surrogate keeps.

| Method | What it does | Allowed range |
|-|-|-|
| `:sequence(min_shift)` | It shifts the record in a circle, by at least `min_shift` both ways. | `min_shift` is 0 in `test_pairs`, and from 0 to half the length in `make`. |
| `:cycles(boundaries)` | It shuffles the whole cycles between these positions. `[0, 30, 55, 90]` makes three. | There are at least three boundaries, which rise strictly, from 0 up to the length. |
| `:seasons(period)` | It shuffles whole periods, so each value stays in its season. | `period` is from 1 to half the length. |
| `:rhythms` | It scrambles the phases. That keeps the mean and each frequency's strength, but not the values. | Any series will do, unless a new value overflows. |
| `:values_and_rhythms(max_steps)` | It scrambles the phases, and then *iterates* (IAAFT), to keep the values exactly and the rhythms nearly. | `max_steps` is at least 1. |

A *false alarm* is an unrelated pair that reaches p <= 0.05, and a fair test gives about 5% of those.
- **Start with `:sequence(0)`,** which copes with skewed or mostly dry records. Keep the range of
  lags narrow, since a small shift only moves a real relation to another lag. Strongly related pairs
  all reached p <= 0.01 at their own lag alone, but only 53% did at lags -12 to 12.
- **`:rhythms`** found all of those, but suits only bell-shaped records of a steady spread. Records
  that were mostly zero, like rain, gave 27% false alarms.
- **`:values_and_rhythms(1000)`** copes with skew, but slow yes/no records gave about 20%.
- **Shuffling** loses what carries over from one cycle to the next, so it makes p too low for slow
  records. Even with 20 years of months, `:seasons(12)` gave 26% on records that keep 0.95 of their
  last value. `:seasons(1)` is a plain shuffle, which keeps nothing but the values.

## Removing a trend and seasons
`series.without(pattern)` takes each channel's own least-squares fit out of it. The pattern is
`:trend` for a straight line, `:seasons(period)` for a level in each season, or
`:trend_and_seasons(period)`. It fails with a `BadRemoval` if the period isn't from 1 to half the
length, or if what's left would overflow.

## What else makes p too low
- **Removing the seasons and then the trend leaves a shared sawtooth.** With a steep trend, that gave
  about 40% false alarms. So remove both together, which gave about 5%.
- **Only straight trends and fixed seasons are removed.** A curve, a step, or seasons that grow or
  move stay in, and can still make unrelated records look related.
- **A weak trend, or one in a short series, may bring no warning.** It still makes records look
  related, so remove a trend whether you're warned or not.
- **A season that varies more than the others stays in.** Where three months had ten times the
  spread, `:rhythms` and iterating gave about 25%. `:sequence(0)` gave 5% at lags -6 to 6, but 12% at
  -2 to 2, and 21% at lag 0 alone. No warning looks for this or for skew.
- **Removing seasons does harm if there are few periods,** since the surrogates aren't fitted as the
  data was. `:rhythms` gave 6% with 20 years of months, 7.5% with five, and 10% with two.
- **A `min_shift` over 0 leaves out the shifts that would do about as well as your data.** So
  `test_pairs` refuses one. In a test of your own, use `:sequence(0)` too, and count a surrogate that
  ties as doing as well. When just one of two unrelated slow signals was shifted, this many reached
  p <= 0.01 at lag 0:

  | Samples | `:sequence(0)` | `:sequence(1)` | `:sequence(30)` | `:sequence(90)` |
  |-|-|-|-|-|
  | 365 | 0.8% | 1.1% | **4.5%** | **6.8%** |
  | 20 | 0.05% | **11%** | | |

## Reading the findings
A pair's *score* is its largest absolute correlation over the lags, which can reach half the length
either way. At a positive lag, the second channel follows the first. Each surrogate picks its own best
lag. A request that can't be met fails with a `BadTest` or a `BadKeep`, which says why.

- **`relations`** has each pair's `lag`, `correlation` and `surrogate_scores`. Its `p` is (1 + the
  surrogates that beat or tie its score) / (1 + those that it used), and `adjusted_p` allows for all
  of the pairs by Holm's rule. With m pairs, that needs a count of at least 20 m - 1 to reach 0.05.
- **`warnings`** names each channel whose end doesn't lead smoothly into its start, because of a
  `:jump`, a `:bend` or a `:drift` in its mean. Shifts and phases treat the series as a loop, so that
  break gets into the surrogates. Trim the series or remove its trend.
- **`qualities`** has each channel's worst *mismatch*, which is how far a surrogate is from having the
  original's rhythms. 0 is perfect, and a plain shuffle of a slow signal gives about 1. When
  iterating, it also has how many ran out of steps, and the highest *likeness* to a shift of the
  original. If that's near 1, little was scrambled.

### Stopping early
Add `enough: 50` to the call, and each pair stops once 50 surrogates have done as well as your data.
That cut an iterated test of two unrelated ten-year daily records from two minutes to 6 s. A stopped
pair's p is only rough. An enough of at least (1 + count) / 20 never changes which pairs reach 0.05,
but a smaller one can lose a real relation.

## Making the surrogates themselves
`surrogates.make(series, method, count, edit rng)` returns the `surrogates` and the `warnings`, for a
test of your own. Each of a surrogate's `channels` has its `values`, its `mismatch` and the `change`
that made it. An iteration's change has its `likeness`, and its `ending`, which is `:settled` or
`:out_of_steps`. By chance, a surrogate can be the original again, or a shift of it. That's likely
with few cycles, or when iterating a very short, spiky or purely periodic series.

`Series.of(values)` makes a series of one channel. `Series.new(channels, linked: [[0, 1]])` *links*
channels 0 and 1, so that they keep their timing against each other.

**Iterating linked channels can lead back to a shift of the original,** even in a long series, so
read the likeness. It was 0.42 for one skewed channel, but 0.96 for eight, and 1.00 for four like
rain. Dozens of any kind can do it in a short series. If yours is well above what a `max_steps` of 1
gives, link fewer channels, or take logarithms and use `:rhythms`.

## What's proved
These rules hold for every call that doesn't panic. They don't show that a method suits your records.

**Of a series:**
- It's accepted just when it has a channel, all have the same number of finite samples and at least
  two, and its links name only channels that exist, once each.
- Two channels are linked just when one link names both.
- `without` keeps the links and the length, treats each channel alone, and refuses a period just when
  it's out of range.

**Of `make`:**
- It refuses a method that's out of range. Its only other refusal is when `:rhythms` reports an
  overflow, which is checked on every call.
- Except with `:rhythms`, each channel is an exact rearrangement of the original.
- A shift is circular, at least `min_shift` both ways, and the one that's reported.
- A shuffle has every cycle once, in one piece, in the reported order. With `:seasons`, every value
  stays in its season.
- Linked channels get the same shift, order of cycles or phase shifts.
- An iteration returns the best match that it saw in at most `max_steps`, and says truly how it ended.
- The mismatch and the likeness are measured on the values that you're given.
- A channel gets one warning just when its jump, bend or drift measures over three times the usual.

**Of `test_pairs`:**
- It needs at least one pair, each of two different channels that exist and aren't linked, a count
  and any enough of at least 1, lags in order and in range, and a method in range. It refuses anything
  else with your random numbers untouched. Its only other refusal is that overflow.
- You get a p from shifts only with `:sequence(0)`, and each is drawn from the whole circle.
- When it and `make` both succeed on the same request, it uses `make`'s surrogates in order, and
  leaves your random numbers in the same state, even if it stops early. Its warnings follow the same
  rule.
- A pair stops at just the surrogate that gives it enough, or at the count.
- Your data and the surrogates are scored in the same way, and p follows the formula above. It's never
  0, and the adjusted p lies between it and 1.
- In tests that succeed, a pair's scores and unadjusted p don't depend on the other pairs.

## What's only tested
- The arithmetic is compared with slow textbook definitions. That covers least squares, the Fourier
  transform, keeping the rhythms, an iteration's steps, the mismatch, the likeness, and measuring a
  jump, a bend or a drift.
- A test picks the right two channels of each surrogate, and gets their correlations, the best lag,
  Holm's rule and `qualities` right.
- No call panics, a refusal names the right fault, and ordinary values aren't refused for overflow.
  An overflow refuses a test only if it's in a surrogate that's used.
- Surrogates really are scrambled, with every choice as likely, and separately for channels that
  aren't linked. A seed gives the same ones each time, and as in earlier versions.
- An enough of (1 + count) / 20 doesn't change which pairs reach 0.05.
- A test's memory grows with the count only by its scores, unused surrogates cost little more than
  their random numbers, and a count of 0 takes only the memory that the warnings need.
- Unrelated records seldom look related without their trend and seasons. That's tried at lags -6 to 6,
  with the first example's method on six shapes of record, and with `:rhythms` on bell-shaped noise.
- In a test of your own, `:sequence(0)` seldom gives a false alarm, even in a short record.
- The first example prints what's shown, and the likenesses above are about right. The times and
  percentages on this page were measured once.

demo/main.stet is a longer analysis, NOTES.md has the finer rules, and AGENTS.md says where the code
and the tests are.
