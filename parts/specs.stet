// The terms that the package's claims are written in. Only claims call these.

part of surrogates

// Each channel keeps what was asked, and linked channels were changed in the same way.
pub spec fn Surrogate.stands_in_for(self, series: Series, keep: Keep) -> Bool {
  @channels.size == series.channels.size
    and (every at, channel in @channels {
      is_kept(keep, series.channels[at], channel.values, channel.mismatch, channel.change)
    })
    and every a, first in @channels {
      every b, second in @channels {
        if series.are_linked(a, b) { identical(first.change, second.change) }
      }
    }
}

// Where phases were scrambled, the channels of each link got the same phase shifts.
pub spec fn Surrogate.keeps_links(self, series: Series, keep: Keep) -> Bool {
  @channels.size == series.channels.size and every members in series.groups {
    share_phase_shifts(keep, series.values_of(members), @values_of(members))
  }
}

// Each figure compares the values that are returned with the originals, for just its own group.
pub spec fn Surrogate.is_measured_against(self, series: Series) -> Bool {
  @channels.size == series.channels.size and every members in series.groups {
    every channel in members {
      is_measured(
        series.values_of(members),
        @values_of(members),
        series.length,
        @channels[channel].mismatch,
        @channels[channel].change,
      )
    }
  }
}

spec fn Surrogate.values_of(self, members: [Int]) -> [List<F64>] {
  members.map(channel => @channels[channel].values)
}

// Returns the next surrogate, or one with no channels if that fails.
fn next_surrogate(series: Series, keep: Keep, before: Rng) -> Surrogate {
  var rng = before
  {
    keep.check(series.length)
    make_one(series, groups_of(series), keep, edit rng)
  } catch _ {
    Surrogate { channels: [] }
  }
}

// The random numbers that are left once `count` surrogates have been made or skipped.
pub spec fn rng_after(series: Series, keep: Keep, start: Rng, count: Int) -> Rng {
  // Each surrogate draws on from where the one before it stopped.
  claim if count >= 1 {
    before = rng_after_scramblings(keep, series.length, start, (count - 1) * series.groups.size)
    identical(result, rng_after_scramblings(keep, series.length, before, series.groups.size))
  } by {
    groups = series.groups.size
    scramblings_add_up(keep, series.length, start, (count - 1) * groups, groups)
  }

  rng_after_scramblings(keep, series.length, start, count * series.groups.size)
}

pub spec fn nth_surrogate(series: Series, keep: Keep, start: Rng, at: Int) -> Surrogate {
  next_surrogate(series, keep, rng_after(series, keep, start, at))
}

// Each surrogate in turn has had its own two channels scored, just as the data's are.
pub spec fn are_scores_of(
  scores: [F64],
  pair: (Int, Int),
  lags: Lags,
  series: Series,
  keep: Keep,
  start: Rng,
) -> Bool {
  every at, score in scores {
    identical(score, peak_of(nth_surrogate(series, keep, start, at).values(), pair, lags).score)
  }
}

// Each pair's lag and correlation are the data's own, and its p counts the scores that did as well.
pub spec fn Findings.compares_with_data(
  self,
  series: Series,
  pairs: [(Int, Int)],
  lags: Lags,
) -> Bool {
  @relations.size == pairs.size
    and every at, found in @relations { reports(found, peak_of(series.channels, pairs[at], lags)) }
}

// Each channel that joins badly has one true warning, in order, and there are no others.
pub spec fn are_warnings_for(warnings: [BadJoin], channels: [List<F64>]) -> Bool {
  (every channel, values in channels {
    if ends.joins_badly(values) { warnings.any(warning => warning.channel == channel) }
  })
    and (every warning in warnings {
      warning.channel < channels.size and warning.describes(channels[warning.channel])
    })
    and every at in 1..warnings.size { warnings[at - 1].channel < warnings[at].channel }
}

spec fn are_groups_of(groups: [Group], series: Series) -> Bool {
  groups.size == series.groups.size and every at, members in series.groups {
    groups[at].length == series.length and identical(groups[at].channels, series.values_of(members))
  }
}
