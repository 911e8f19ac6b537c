# Notes

## Open questions about the spec
None.

## Rules that must always hold
1. A surrogate that keeps my values is an exact rearrangement of them: none is lost, repeated or
   rounded.
2. Shuffling never splits one of my cycles, and keeping seasons never moves a value to another season.
3. Channels that I declared linked receive the same shifts, and the others are scrambled separately.
4. Iteration gives me the best match that it saw, and says truly whether it settled or ran out of steps.
5. The mismatch and the likeness that I'm told are those of the surrogate that I'm given.
6. I get one warning for a channel just when its jump, bend or drift is over three times the usual,
   and it gives the first of those with its true ratio. A warning that only rounding gives may stay.
7. The same series and the same random numbers give me the same surrogates.
8. A valid series is accepted, and so is a request within the limits below and in README.md, unless
   a new value overflows.
9. A request that worked in an earlier version gives me the same answer from the same random
   numbers, leaves them in the same state, and keeps each warning that it had. The one exception is
   a test that rule 16 refuses.
10. A test uses just the surrogates that I'd get by asking for them with the same series, choice,
    count and random numbers, and leaves those numbers in the same state, even if it stops early.
11. My p counts just the surrogates that did as well as my data, scored in the same way. It's never
    0, and the adjusted p lies between it and 1.
12. I never get a p for channels that are linked. Removing a trend or seasons keeps my links.
13. A test's memory doesn't grow with the count, beyond the scores.
14. A pair stops at just the surrogate that gives it enough, or at the count, and its p counts just
    those that it used.
15. A pair's scores and its unadjusted p don't depend on which other pairs I list.
16. I never get a p from circular shifts unless every shift was as likely.
17. Surrogates that I don't use cost me little more than their random numbers.

## Other rules
- A request is refused if it leaves nothing to scramble. `min_shift` runs from 0 to half the length
  and `period` from 1 to half, boundaries rise strictly from 0 up to the length and make at least
  two cycles, and `max_steps` is at least 1.
- With `:sequence(0)`, each shift from 0 to one less than the length is equally likely. A shift of 0
  returns the original, as `:shifted(0)`.
- `:rhythms` fails with `:values_too_large` if a new value would overflow an F64. No surrogates are
  returned then, and the random numbers that were drawn stay used.
- A channel may be named only once in the links. Links that overlap are refused, and not merged.
- `min_shift` is measured from a channel's own original. Two channels that aren't linked may still
  get nearly the same shift by chance.
- Every channel of a series has the same cycle boundaries. Channels with their own need their own call.
- A constant channel is returned as it is, gets no warning, and doesn't count in a linked mismatch
  or likeness. Alone, it gets 0 for both.
- The limit for a jump, a bend or a drift is three, and exactly three gets no warning. Within
  rounding of three it can go either way, as when the samples are tenths, which an F64 can't hold.
- Warnings don't depend on the method, the links or the count. A count of 0 costs only what finding
  them does, but a request outside the limits is still refused.
- A drift compares the means of a channel's first and last stretches, whose size is the square root
  of its length, rounded down. One of at most a billionth of the channel's standard deviation counts
  as none. That deviation divides by the length, as the mismatch's does, and not by one less.
- A linked iteration keeps what the caller chose, even if it comes back as nearly a shift. It
  neither warns nor refuses. The likeness reports it.
- In an iteration, "the same shifts" means the same phase shifts at every step. Each channel gets
  its own values back by its own ranks, and a link shares one mismatch.
- An iteration has settled when one more step doesn't improve the match, which needn't be a good one.
- An iteration breaks ties by the random phases that it began with, and draws no more numbers.
- Seasons are counted from the first sample. If one channel's remainder would overflow, the whole
  removal is refused, and names the first such channel.
- Half of an odd length is rounded down, for a lag as for a period.
- A test with several faults is refused for the first that's found: in its pairs, one by one, and then
  in its count, its enough, its lags and what to keep. A least shift from 1 to half the length comes
  last of all.
- A test can fail with `:values_too_large` after drawing random numbers, as `make` does, even if the
  channel that overflows is in no pair, but only in a surrogate that some pair used. Every other
  refusal comes before any is drawn.
- Every test that succeeds draws the whole count's random numbers, even if it stops before a
  surrogate that would overflow.
- Surrogates are compared with a pair's score. If lags tie, the reported correlation can be up to 1e-9
  weaker than that score. Rounding can take either a trace past 1.
- Each p and adjusted p is a fraction that's rounded once, so an adjusted p of three times 0.05
  passes `p <= 0.15`.
- A channel's figures in a test cover every surrogate that any pair used, even after that channel's
  own pairs have stopped.
