# Notes

## Rules that must always hold
1. A surrogate that keeps my values is an exact rearrangement of them: none is lost, repeated or
   rounded.
2. Shuffling never splits one of my cycles, and keeping seasons never moves a value to another season.
3. Channels that I declared linked receive the same shifts, and the others are scrambled separately.
   Removing a trend or seasons keeps my links.
4. Iteration gives me the best match that it saw, and says truly whether it settled or ran out of steps.
5. The mismatch and the likeness that I'm told are those of the surrogate that I'm given.
6. I get one warning for a channel just when its jump, bend or drift is over three times the usual,
   whatever the method, the links or the count. It gives the first of those with its true ratio.
   A warning that only rounding gives may stay, and within rounding of three it can go either way.
7. A valid series is accepted, and so is a request within the limits in README.md, unless a new value
   overflows.
8. The same series, method, count and random numbers give me the same surrogates, whether I make them
   or a test uses them. Both leave those numbers in the same state, even if the test stops early.
9. A pair stops at just the surrogate that gives it enough, or at the count. Of those that it used,
   its p counts just the ones that did as well as my data, scored in the same way. That p is never 0,
   and the adjusted p lies between it and 1.
10. A pair's scores and its unadjusted p don't depend on which other pairs I list.
11. I never get a p for channels that are linked, or from circular shifts unless every shift was as
    likely.
12. A test's memory doesn't grow with the count, beyond the scores, and surrogates that I don't use
    cost me little more than their random numbers.

## Other rules
- A request is refused if it leaves nothing to scramble. `min_shift` runs from 0 to half the length
  and `period` from 1 to half, boundaries rise strictly from 0 up to the length and make at least
  two cycles, and `max_steps` is at least 1.
- A channel may be named only once in the links. Links that overlap are refused, and not merged.
- `min_shift` is measured from a channel's own original. Two channels that aren't linked may still
  get nearly the same shift by chance.
- Every channel of a series has the same cycle boundaries. Channels with their own need their own call.
- A constant channel is returned as it is, gets no warning, and doesn't count in a linked mismatch
  or likeness. Alone, it gets 0 for both.
- A count of 0 costs only what finding the warnings does, but a request outside the limits is still
  refused.
- A standard deviation divides by the length, and not by one less.
- Half of an odd length is rounded down.
- In an iteration, "the same shifts" means the same phase shifts at every step, and each channel gets
  its own values back by its own ranks. One that comes back as nearly a shift brings no warning or
  refusal.
- An iteration has settled when one more step doesn't improve the match, which needn't be a good one.
- An iteration breaks ties by the random phases that it began with, and draws no more numbers.
- Seasons are counted from the first sample. If one channel's remainder would overflow, the whole
  removal is refused, and names the first such channel.
- `:rhythms` fails with `:values_too_large` if a new value would overflow an F64. Nothing is returned
  then, and the random numbers that were drawn stay used. A test fails in that way even if the channel
  is in no pair, but only for a surrogate that some pair used.
- A test with several faults is refused for the first that's found: in its pairs, one by one, and then
  in its count, its enough, its lags and what to keep. A least shift from 1 to half the length comes
  last of all.
- Surrogates are compared with a pair's score. If lags tie, the reported correlation can be up to 1e-9
  weaker than that score. Rounding can take either a trace past 1.
- Each p and adjusted p is a fraction that's rounded once, so an adjusted p of three times 0.05
  passes `p <= 0.15`.
- A channel's figures in a test cover every surrogate that any pair used, even after that channel's
  own pairs have stopped.
