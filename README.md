# surrogates
A Stet package that tells you whether your time series are related, or only look it. Two records can
match merely because they share a trend or seasons, because both change slowly, or because you tried
many lags. So it removes the trend and seasons, and compares your records with *surrogates*: random
look-alikes that keep the properties you choose, and scramble everything else.

Add it to your project with `stet add PATH/TO/THIS/FOLDER lab/surrogates`. This goes from raw
monthly records to a p-value for each pair:

```stet
import lab/surrogates { Lags, Series }
import random

fn report(rain: List<F64>, river: List<F64>, prices: List<F64>) {
  series = Series.new([rain, river, prices]).without(:trend_and_seasons(12))
  pairs = [(0, 1), (0, 2)]
  lags = Lags { lowest: -6, highest: 6 }
  var rng = random.new(2027)
  findings = surrogates.test_pairs(series, pairs, lags, :sequence(0), 999, edit rng)

  for warning in findings.warnings { Console.print("warning: {warning}") }
  for at, found in findings.relations {
    Console.print("{pairs[at]}: correlation {found.correlation.to_fixed(2)} at lag {found.lag}")
    Console.print("  p = {found.p}, or {found.adjusted_p} allowing for both pairs")
  }
}
```

`:sequence(0)` makes the surrogates by circular shifts, which cope with skewed or mostly dry records.
In choosing a method:
- Shifts miss more real relations as the lags widen.
- `:rhythms` suits only bell-shaped records of a steady spread.
- Iterating, by `:values_and_rhythms(1000)`, copes with skew, but on slow yes/no records it gave
  p <= 0.05 for about a fifth of unrelated pairs.

Samples have to be finite and evenly spaced, and any length from 2 up will do. demo/main.stet is a
whole analysis, which you can build with `stet build demo/main.stet -o tmp/demo`.

## Removing a trend and seasons
`series.without(pattern)` returns a series with the same links, in which each channel has lost its
own least-squares fit.

| Pass | To remove |
|-|-|
| `:trend` | A straight line |
| `:seasons(period)` | A level for each season |
| `:trend_and_seasons(period)` | Those levels and one slope, fitted together |

**If your records have both, remove both together,** with `:trend_and_seasons(period)`. Removed first,
the seasons' levels take in the trend's rise within a period, and removing the trend afterward leaves
the same sawtooth in every channel that had one. With a steep trend, that gave p <= 0.05 for about
two in five unrelated pairs, where removing both together gave about 5%.

The period runs from 1 to half the length, and an unfinished last one counts too. A remainder whose
standard deviation is at most a billionth of the channel's becomes exactly 0. Any other period, or a
remainder that would overflow, fails with a `BadRemoval`.

## Testing pairs
`test_pairs(series, pairs, lags, keep, count, edit rng)` scrambles the whole series `count` times,
and keeps only the scores in memory. "What to keep", below, has the choices.
- **The correlation at lag k** pairs the first channel at t with the second at t + k, so at a
  positive lag the second follows. Each is centered on its whole mean and divided by its whole
  standard deviation. The products are added without wrapping, and divided by the full length. A
  constant channel gives 0.
- **A pair's score** is its largest absolute correlation over the lags. Each surrogate's own two
  channels are scored in the same way. Figures within 1e-9 of a score tie with it.

| In `findings` | Field | What it is |
|-|-|-|
| `relations`, for each pair | `lag`, `correlation` | Where the score is, and the signed correlation there. Of lags that tie, it's the nearest to 0, and then the positive one |
| | `p` | (1 + the surrogates that beat or tie the score) / (1 + those that the pair used), which is all of them unless it stopped early |
| | `adjusted_p` | The same, allowing for all of the pairs by Holm's rule. A repeated or swapped pair counts as another |
| | `surrogate_scores` | The score of each surrogate that the pair used, in order |
| `qualities`, for each channel | `worst_mismatch` | The worst of its surrogates' mismatches (see "Reading the result") |
| | `iterations` | When iterating, the `highest_likeness`, and how many surrogates ran `out_of_steps` |
| `warnings` | | The series' warnings |

A `BadTest` says which of these it was: no pairs, a channel that doesn't exist, a channel paired
with itself or with one that's linked to it, a count below 1, an enough below 1, a lowest lag above
the highest, a lag beyond half the length, or a `:sequence` whose `min_shift` is from 1 to half the
length (`:min_shift_above_zero`). Those are refused before any random number is drawn, and so is a
choice of what to keep that's outside its limits, with a `BadKeep`.

### Stopping early
A pair that's plainly unrelated shows it within a few surrogates. To stop there, say how many
surrogates doing as well as your data is `enough`:

```stet
keep = surrogates.Keep.values_and_rhythms(1000)
findings = surrogates.test_pairs(series, pairs, lags, keep, 999, edit rng, enough: 50)
for found in findings.relations {
  Console.print("p = {found.p}, from {found.surrogate_scores.size} surrogates")
}
```

Each pair takes the surrogates in order. It stops at the one that brings those that beat or tie its
score up to enough, or else at the count, and the other pairs go on. Two unrelated records of 3,653
days took two minutes with all 999, 6 s with an enough of 50, and 2 s with 10.
- **A stopped pair's p is only rough,** since it rests on fewer surrogates. Those records got 0.70
  from 999, 0.76 from 66 and 0.61 from 17. Holm's rule adjusts every pair's p, stopped or not.
- **An enough of at least (1 + count) / 20 never changes which pairs reach 0.05,** adjusted or not.
  That's 50 for a count of 999. A smaller one can stop a pair that would have reached it.
- **`qualities` cover just the surrogates that some pair used,** and only an overflow in one of
  those refuses the test.
- **Your random numbers end in the same state as with no enough.** Once every pair has stopped, no
  more surrogates are made, but their numbers are still drawn. That takes 1 or 2 ns for each number,
  and phases take one for every two samples. With a count of 999,999 and an enough of 10, those
  records took about 5 s.

### Limits
- **Only straight trends and fixed seasons are removed.** A curve, a step, or seasons that grow or
  move stay in, and can still make unrelated records look related.
- **`:rhythms` makes p too low for skewed records, such as rain.** Of 1,000 unrelated monthly pairs
  that were mostly zero, 27% reached p <= 0.05 at lags -6 to 6. With `:values_and_rhythms(1000)` or
  `:sequence(0)`, about 5% did.
- **A season that varies more than the others stays in,** since only its level is removed. Where
  three months had ten times the spread, about a quarter of unrelated pairs reached p <= 0.05 with
  `:rhythms` or `:values_and_rhythms(1000)`. With `:sequence(0)`, 5% did at lags -6 to 6, but 12% at
  -2 to 2, and 21% at lag 0 alone. No warning looks for this or for skew.
- **Many pairs need a larger count.** With m pairs, no adjusted p is below m / (1 + count), unless
  that's over 1. So reaching 0.05 takes a count of at least 20 m - 1, which is 899 for 45 pairs.
- **A wide range of lags weakens a test by circular shifts.** A small shift only moves a real
  relation to another lag, where the surrogate finds it again. Of 1,000 strongly related pairs of
  240 samples, six apart, `:sequence(0)` gave all p <= 0.01 at lag 6 alone, but only 53% at lags -12
  to 12. `:rhythms` found them all either way.
- **With few periods, removing seasons makes p too low.** The surrogates aren't fitted as the data
  was. Of 2,000 unrelated monthly pairs without their trend and seasons, tested with `:rhythms` at
  lags -6 to 6, 6% reached p <= 0.05 with 20 years of samples, 7.5% with five, and 10% with two.
  Keeping `:seasons(12)` in place of the rhythms gave 9% even with 20 years.

On one core, 999 surrogates of a pair of 1,000 samples take about 0.1 s with `:rhythms`. With a
million samples, each takes from 0.2 to 0.5 s, depending on the lags.

## Making surrogates
`make` gives you the surrogates themselves, for a test of your own:

```stet
import lab/surrogates { Series }
import random

fn main() {
  rain: List<F64> = [0.0, 4.0, 9.0, 2.0, 0.0, 0.0, 7.0, 1.0]
  river: List<F64> = [1.0, 1.2, 2.5, 3.1, 2.0, 1.4, 1.6, 2.2]
  price: List<F64> = [10.0, 11.0, 13.0, 14.0, 14.5, 16.0, 18.0, 19.0]

  // Rain and river keep their timing against each other. Price is scrambled separately.
  series = Series.new([rain, river, price], linked: [[0, 1]])
  var rng = random.new(2027)
  batch = surrogates.make(series, :values_and_rhythms(1000), 3, edit rng)

  for warning in batch.warnings { Console.print("warning: {warning}") }
  for surrogate in batch.surrogates {
    channel = surrogate.channels[0]
    Console.print("{channel.values}, mismatch {channel.mismatch.to_fixed(3)}")
    if channel.change is :iterated(steps) {
      Console.print("  {steps.ending}, likeness {steps.likeness.to_fixed(2)}")
    }
  }
}
```

`Series.of(values)` makes a series of one channel.

## What to keep
| Pass | It keeps | By | Each channel's `change` |
|-|-|-|-|
| `:sequence(min_shift)` | The values, their sequence and the rhythms | A circular shift, of at least `min_shift` both ways | `:shifted(places)` |
| `:cycles(boundaries)` | The values, and each cycle's shape | Shuffling the cycles between those positions. `[0, 30, 55, 90]` makes three | `:reordered(order)` |
| `:seasons(period)` | The values, each in its season | Shuffling whole periods. `:seasons(1)` is a plain shuffle | `:reordered(order)` |
| `:rhythms` | The mean and each frequency's strength, but not the values | Scrambling phases | `:rephased` |
| `:values_and_rhythms(max_steps)` | The values exactly, and the rhythms nearly | Scrambling phases, then restoring values and rhythms in turn (IAAFT) | `:iterated(steps)` |

Samples outside the boundaries, or in an unfinished last period, stay in place. An iteration's
`steps.ending` is `:settled` or `:out_of_steps`, `steps.mismatches` has the mismatch after each
step, and `steps.likeness` says how like the original the result is. A series that can't be used
fails with a `BadSeries`, and a request that can't be met with a `BadKeep`.

**For a p-value from shifts, use `:sequence(0)`.** Every shift is then equally likely, including
`:shifted(0)`, which is the original. `test_pairs` refuses a larger `min_shift`, with which even
noise could get the smallest p, though `make` takes one. In a test of your own, count a
surrogate that ties with the original as doing as well. If you shift just one signal, a larger
`min_shift` leaves out the shifts that would do about as well, which makes p too low, and in a short
record even 1 does harm. Of 10,000 unrelated pairs tested in that way at lag 0, with 99 surrogates
each, these reached p <= 0.01. Each signal keeps 0.95 of its last value, and adds noise.

| Samples | `:sequence(0)` | `:sequence(1)` | `:sequence(30)` | `:sequence(90)` |
|-|-|-|-|-|
| 365 | 0.8% | 1.1% | **4.5%** | **6.8%** |
| 20 | 0.05% | **11%** | | |

A record of 20 samples has only 20 shifts, so even a real relation gets a p of about 1 in 20.

## Reading the result
- **`mismatch`** is the root mean square distance to the nearest series that has exactly the
  original's rhythms, in the original's standard deviations. 0 is perfect, and a plain shuffle of a
  slow signal gives about 1. Linked channels share one figure, which also counts their timing
  against each other. It's an average, so one of 16 channels can be up to four times further off.
- **`warnings`** names each channel whose end doesn't lead smoothly into its start: a `:jump`, a
  `:bend` or a `:drift` over three times the channel's usual one. A channel gets just the first of
  those. Shifts and phases treat the series as a loop, so that break gets into the surrogates. Trim
  the series or remove its trend. A count of 0 gets just the warnings.
- **A `:drift` means that the channel may have a trend,** under noise that hides it from a jump. In
  a channel of n samples, a stretch is √n of them in a row, rounded down. The drift is how far apart
  the means of the first and last stretches are. The usual one is the root mean square of that
  difference, over every pair of stretches that lie end to end inside the channel. A drift of at
  most a billionth of the channel's standard deviation counts as none.
- **A weak trend, or one in a short series, can still be missed.** It still makes unrelated signals
  look related, so remove a trend whether you're warned or not. Of 365 samples of white noise, 1%
  get a warning, about half do if they rise by one standard deviation, and nearly all if by three.
  With 20 samples, even a rise of three is missed about half the time.
- **A surrogate can be the original again,** or a shift of it, by chance. That's likely with only a
  few cycles, or when iterating a very short, spiky or purely periodic series.
- **Iterating linked channels can lead back to a shift of the original,** even in a long series. It
  takes only a few that are skewed, long-tailed or mostly zero, or dozens of any kind in a short
  series. So read `steps.likeness` as well as the mismatch. It's the highest correlation of any
  channel of the link with any circular shift of its original, forward or backward and either way
  up, and near 1, little was scrambled. A call with `max_steps` of 1 shows what chance alone gives.
  If yours is well above that, link fewer channels, or take the skew out with logarithms and keep
  their rhythms instead. Fewer steps help too, but raise the mismatch.

These are medians for unrelated channels of 1,024 samples, where x keeps 0.9 of its last value and
adds standard normal noise:

| Linked channels | Values | `max_steps` | Likeness | Mismatch |
|-|-|-|-|-|
| 8 | x | 1000 | 0.48 | 0.013 |
| 1 | exp(x / 3) | 1000 | 0.42 | 0.018 |
| 2 | exp(x / 3) | 1000 | 0.48 | 0.06 |
| 8 | exp(x / 3) | 1000 | **0.96** | 0.036 |
| 8 | exp(x / 3) | 10 | 0.59 | **0.32** |
| 4 | x³ | 1000 | **0.95** | 0.08 |
| 4 | max(x - 2, 0), like rain | 1000 | **1.00** | 0 |

On one core, a step of iteration takes about 0.1 ms for 1,000 samples and 0.2 s for a million, and
three to five times as long if the length has large prime factors.

## What's proved, and what's tested
The proofs show that the package follows the rules below. They don't show that a method suits your
records, so read "Limits" before you trust a small p. Two gaps apply throughout:
- The rules hold for every call that doesn't panic. That none panics is only tested.
- `without` and `:rhythms` check for overflow on every call, and refuse if they find it. That they
  don't refuse ordinary values in this way is only tested.

Proved of `Series.new` and `Series.of`:
- A series is accepted just when it has a channel, all have the same number of finite samples and at
  least two, and its links name only channels that exist, once each.
- Two channels are linked just when one link names both.

Proved of `without`:
- The links and the length stay as they were, and each channel's remainder comes from that channel
  alone. That it's what least squares leaves, and that a tiny one becomes 0, is only tested.
- A period is refused just when it's below 1 or over half the length.

Proved of `test_pairs`:
- A request with a fault listed under "Testing pairs" is refused, and the random numbers are then
  untouched. The only other refusal is for overflow, with `:rhythms`. That a refusal names the right
  fault is only tested.
- You never get a p for channels that are linked.
- You get a p from shifts only with `:sequence(0)`, and each shift is drawn from the whole circle.
  That they then come up equally often is only tested.
- When a test and `make` both succeed with the same series, choice, count and random numbers, each
  pair takes `make`'s surrogates in order, and the random numbers end in the same state. That an
  overflow refuses a test just when it's in a surrogate that's used is only tested.
- With no enough, each pair uses the whole count. With one, it stops at just the surrogate that gives
  it enough, or at the count. Drawing the unused surrogates' numbers allocates no memory. That it
  takes little more time than a plain loop is only tested (test/early_stop.stet, test/unused.stet).
- If two tests differ only in their lists of pairs, and both succeed, a pair that's in both gets the
  same scores and unadjusted p (proved.stet).
- Your data and each surrogate are scored in the same way. That the right two channels of a surrogate
  are picked, and the correlations and the best lag are right, is only tested.
- p is (1 + the scores that beat or tie the data's) / (1 + all of the pair's scores). It's never 0,
  and the adjusted p lies between it and 1. That the adjustment is Holm's is only tested.
- The warnings follow the same rule as `make`'s.

Proved of `make`:
- Except with `:rhythms`, each channel is an exact rearrangement of the original, and the call is
  refused only if the request is outside the limits in NOTES.md.
- With `:rhythms`, each channel is as long as the original, and the only refusal is for overflow.
- A shift is circular, at least `min_shift` both ways, less than the length, and the one that's
  reported. So `:shifted(0)` is the original.
- A shuffle has every cycle once, in one piece, in the reported order. With `:seasons`, every value
  stays at its point in the period.
- Linked channels get the same circular shift, order of cycles or phase shifts, and in an iteration,
  the same phase shifts at every step. The arithmetic that shifts the phases is only tested.
- An iteration takes at most `max_steps` and lists each step's own mismatch, and none of those is
  lower than the one that it returns. It says `:settled` when its last listed step was no
  improvement, and `:out_of_steps` when it used every step and each improved on the one before.
- A channel's mismatch and likeness are measured on the values that are returned, against the
  originals of just that channel and those linked to it. The two formulas are only tested.
- A channel gets one warning if its jump, bend or drift measures over three times the usual, and
  otherwise none, whatever the method, the links or the count. The warning gives the first of those,
  with that ratio. Measuring them is only tested, as is counting a tiny drift as none.

Only tested, mostly against slow textbook definitions:
- The Fourier transform, that `:rhythms` keeps the rhythms, and the formulas for the mismatch, the
  likeness, a jump, a bend and a drift.
- A test's worst mismatches, highest likenesses and counts of endings, and that its memory doesn't
  grow with the count (test/peak_memory.stet).
- That an enough of (1 + count) / 20 doesn't change which pairs reach 0.05.
- That unrelated records seldom look related without their trend and seasons. That's tested just at
  lags -6 to 6: with the first example's method on six shapes of record (test/first_example.stet), and
  with `:rhythms` on bell-shaped noise of a steady spread (test/false_alarms.stet). "Limits" has
  records for which it's false. The figures there, beside the first example and under "Stopping
  early" were measured once.
- That an iteration's steps are IAAFT's, alone or linked, with the values put back by rank.
- That surrogates really are scrambled, with every choice as likely, and that channels which aren't
  linked are scrambled separately.
- That a seed gives the same surrogates each time, and as in earlier versions. The compiler does
  check that `make` and `test_pairs` read no clock and no other random numbers.
- That a plain shuffle, scrambled phases and an iteration favor no place, even among many ties.
- How well an iteration scrambles, on a few kinds of series. test/likeness.stet checks the table
  above. Nothing limits the likeness: it's measured on every iteration, for you to read.

It's also proved that `make` builds its Fourier tables at most once, however many channels there are,
that they're for the channels' length, and that a count of 0 builds none. That it then takes only the
memory that the warnings need is only tested.
