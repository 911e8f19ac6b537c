# Notes

## Open questions about the spec
- **What are "the same shifts" when values are restored?** Linked channels get the same phase shifts
  at every step of an iteration, but each then has its own values put back, by its own ranks. So
  their timing against each other is kept only approximately, and the mismatch counts what's lost.
- **When do the ends join badly?** The spec gives no measure. We warn when the jump or the bend at
  the join is over three times the usual one inside the channel, whichever method is used.
- **When has an iteration settled?** We take it to be when one more step doesn't improve the match.
  That needn't be a good match, so the mismatch still has to be read.

## Rules that must always hold
1. A surrogate that keeps my values is an exact rearrangement of them: none is lost, repeated or
   rounded.
2. Shuffling never splits one of my cycles, and keeping seasons never moves a value to another season.
3. Channels that I declared linked receive the same shifts.
4. Iteration gives me the best match that it saw, and says truly whether it settled or ran out of steps.
5. The mismatch that I'm told is that of the surrogate that I'm given.
6. I'm warned when my series' two ends join badly.
7. The same series and the same random numbers give me the same surrogates.
