# Notes

## Rules that must always hold
1. A surrogate that keeps my values is an exact rearrangement of them: none is lost, repeated or
   rounded.
2. Shuffling never splits one of my cycles, and keeping seasons never moves a value to another season.
3. Channels that I declared linked receive the same shifts, and the others are scrambled separately.
   Removing a trend or seasons keeps my links.
4. Iteration gives me the best match that it saw, and says truly whether it settled or ran out of steps.
5. The mismatch and the likeness that I'm told are those of the surrogate that I'm given.
6. I get one warning for a channel just when its jump, bend or drift is over three times the usual,
   whatever the method, the links or the count. It gives the first of those with its true ratio.
   A warning that only rounding gives may stay, and within rounding of three it can go either way.
7. A valid series is accepted, and so is a request within the limits in README.md, unless a new value
   overflows.
8. The same series, method, count and random numbers give me the same surrogates, whether I make them
   or a test uses them. Both leave those numbers in the same state, even if the test stops early.
9. A pair stops at just the surrogate that gives it enough, or at the count. Of those that it used,
   its p counts just the ones that did as well as my data, scored in the same way. That p is never 0,
   and the adjusted p lies between it and 1.
10. A pair's scores and its unadjusted p don't depend on which other pairs I list.
11. I never get a p for channels that are linked, or from circular shifts unless every shift was as
    likely.
12. A test's memory doesn't grow with the count, beyond the scores, and surrogates that I don't use
    cost me little more than their random numbers.

## Other rules
### Series and removals
- Links that overlap are refused, and not merged.
- A standard deviation divides by the length, and not by one less.
- Half of an odd length is rounded down.
- Seasons are counted from the first sample, and an unfinished last period counts in a fit.
- A remainder whose standard deviation is at most a billionth of the channel's becomes exactly 0.
- If a remainder would overflow, the whole removal is refused, and names the first such channel.

### Surrogates
- `min_shift` is measured from a channel's own original. Two channels that aren't linked may still
  get nearly the same shift by chance. A shift is less than the length, so the original is
  `:shifted(0)`.
- Every channel of a series has the same cycle boundaries. Samples outside those, or in an unfinished
  last period, stay in place.
- A mismatch is the root mean square distance to the nearest series that has exactly the original's
  rhythms, in the original's standard deviations. Linked channels share an average, which also counts
  their timing against each other, so one of 16 can be up to four times further off.
- A likeness is the highest correlation of any channel of the link with any circular shift of its
  original, forward or backward and either way up.
- A constant channel is returned as it is, gets no warning, and doesn't count in a linked mismatch
  or likeness. Alone, it gets 0 for both.
- In an iteration, "the same shifts" means the same phase shifts at every step, and each channel gets
  its own values back by its own ranks. One that comes back as nearly a shift brings no warning or
  refusal.
- An iteration lists the mismatch after each step. It has settled when one more step doesn't improve
  the match, which needn't be a good one.
- An iteration breaks ties by the random phases that it began with, and draws no more numbers.
- When `:rhythms` fails with `:values_too_large`, nothing is returned, and the random numbers that
  were drawn stay used. A test fails in that way even if the channel is in no pair.
- With a count of 0, `make` gives just the warnings, but still refuses a method that's out of range.
- A drift is how far apart the means of a channel's first and last stretches are. In n samples, a
  stretch is √n in a row, rounded down. The usual drift is the root mean square of that difference,
  over every pair of stretches that lie end to end inside the channel. A drift of at most a billionth
  of the channel's standard deviation counts as none.

### Tests of pairs
- The correlation at lag k pairs the first channel at t with the second at t + k. Each is centered on
  its whole mean and divided by its whole standard deviation. The products are added without wrapping,
  and divided by the full length. A constant channel gives 0.
- Figures within 1e-9 of a score tie with it. Of lags that tie, the nearest to 0 is reported, and then
  the positive one, so the correlation can be that much weaker than the score that surrogates are
  compared with. Rounding can take either a trace past 1.
- Each p and adjusted p is a fraction that's rounded once, so an adjusted p of three times 0.05
  passes `p <= 0.15`.
- Holm's rule counts every pair, stopped or not, and a repeated or swapped pair counts as another.
- A channel's `qualities` cover just the surrogates that some pair used, even after that channel's
  own pairs have stopped.
- A test with several faults is refused for the first that's found: in its pairs, one by one, and then
  in its count, its enough, its lags and what to keep. A least shift from 1 to half the length comes
  last of all.
