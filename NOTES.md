# Notes

## Open questions about the spec
- **Which gives way when an iteration can't both keep the rhythms and scramble?** With a few linked
  channels that have rare, large values, the best match that it finds is nearly a circular shift of
  the original, and with four like rain it's exactly one (README.md has figures). That still serves
  to test a match with another signal, but not to ask whether the series has more to it than its
  values and rhythms. We keep what the caller chose, and report the `likeness`. Nothing is refused,
  and there's no warning, since what chance gives depends on the series. We tried holding each step
  away from shifts. On README.md's eight channels, that took the first one's best correlation with a
  shift from 0.92 to 0.41, but the mismatch from 0.05 to 0.27.
- **What are "the same shifts" when values are restored?** Linked channels get the same phase shifts
  at every step of an iteration, but each then has its own values put back, by its own ranks. So
  their timing against each other is kept only approximately, and the mismatch counts what's lost.
- **When do the ends join badly?** The spec gives no measure. We warn when the jump or the bend at
  the join is over three times the usual one inside the channel, whichever method is used. That
  misses a trend in noise. Of 365 samples of white noise that rise by three standard deviations, a
  fifth get a warning, yet 99% of unrelated pairs reach p <= 0.05 with `:rhythms`. The same test for
  a jump, on means of 19 samples, caught every one, and under 1% of plain noise. Should that be a
  third kind of flaw? It would need a rule for how many samples to average.
- **Should the least shift be the caller's to choose?** The spec only says "circular shifts". Any
  `min_shift` over 1 makes a p-value too low (README.md has figures). Even 1 leaves out the original
  itself, which adds up to 1 / length to the rate of false alarms. Allowing 0 would mend that, but
  would sometimes return the original. For now 0 is refused, and README.md advises 1.
- **When has an iteration settled?** We take it to be when one more step doesn't improve the match.
  That needn't be a good match, so the mismatch still has to be read.

## Rules that must always hold
1. A surrogate that keeps my values is an exact rearrangement of them: none is lost, repeated or
   rounded.
2. Shuffling never splits one of my cycles, and keeping seasons never moves a value to another season.
3. Channels that I declared linked receive the same shifts, and the others are scrambled separately.
4. Iteration gives me the best match that it saw, and says truly whether it settled or ran out of steps.
5. The mismatch and the likeness that I'm told are those of the surrogate that I'm given.
6. I'm warned when my series' two ends join badly.
7. The same series and the same random numbers give me the same surrogates.
8. A valid series is accepted, and so is a request within the limits below, unless a new value overflows.

## Other rules
- A request is refused if it leaves nothing to scramble. `min_shift` and `period` run from 1 to half
  the length, boundaries rise strictly from 0 up to the length and make at least two cycles, and
  `max_steps` is at least 1.
- `:rhythms` fails with `:values_too_large` if a new value would overflow an F64. No surrogates are
  returned then, and the random numbers that were drawn stay used.
- A channel may be named only once in the links. Links that overlap are refused, and not merged.
- `min_shift` is measured from a channel's own original. Two channels that aren't linked may still
  get nearly the same shift by chance.
- Every channel of a series has the same cycle boundaries. Channels with their own need their own call.
- A constant channel is returned as it is, gets no warning, and doesn't count in a linked mismatch
  or likeness. Alone, it gets 0 for both.
- A channel gets at most one warning, and a jump is reported ahead of a bend.
- An iteration breaks ties by the random phases that it began with, and draws no more numbers.
