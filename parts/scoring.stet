// The loop of `test_pairs`, which makes surrogates one at a time and keeps only their scores.

part of surrogates

// There's a tally for each pair and a quality for each channel, from this many surrogates.
data Scored { tallies: List<Tally>, qualities: List<Quality>, made: Int }

// Makes and scores surrogates until every pair has enough, or there are `count` of them.
fn score_surrogates(
  series: Series,
  pairs: [(Int, Int)],
  lags: Lags,
  keep: Keep,
  count: Int,
  edit rng: Rng,
  enough: Int?,
) -> Scored {
  proved require can_test(series, pairs, lags, keep, count, enough)

  groups = groups_of(series)

  // No pair can have `count` surrogates do as well before it has used them all.
  var tallies = start_tallies(series.channels, pairs, lags, enough else count)

  // Each surrogate is dropped once it's scored, so only the scores grow with the count.
  var qualities = List.filled(series.channels.size, Quality {})
  var made = 0
  while made < count and not tallies.all(tally => tally.has_enough()) {
    invariant 0 <= made <= count and make_one.calls.size == made

    // The next surrogate is the one that `make` would give next.
    invariant identical(rng, rng_after(series, keep, old rng, made))

    // Each tally stays with its own pair, and has that pair's scores.
    invariant tallies.size == pairs.size and every at, tally in tallies {
      tally.pair == pairs[at]
        and identical(tally.observed, peak_of(series.channels, pairs[at], lags))
        and tally.enough == (enough else count)
        and are_scores_of(tally.scores, pairs[at], lags, series, keep, old rng)
    }

    // Some pair has used every surrogate so far, and any that hasn't has had enough.
    invariant any tally in tallies { tally.scores.size == made }
    invariant every tally in tallies {
      tally.scores.size == made or (tally.scores.size < made and tally.has_enough())
    }

    decreases count - made

    surrogate = make_one(series, groups, keep, edit rng)
    for at, channel in surrogate.channels {
      qualities[at] = quality.including(qualities[at], channel.mismatch, channel.change)
    }

    add_scores(edit tallies, surrogate.values(), lags)
    made += 1
  }

  Scored { tallies, qualities, made }
}

fn Surrogate.values(self) -> List<List<F64>> { @channels.map(channel => channel.values) }
