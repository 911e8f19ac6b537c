// Makes surrogates: random look-alikes of a time series that keep chosen properties, such as its
// values, rhythms or seasons, and scramble everything else. Uses them to test whether two channels
// are related, or only look it.

pub module

import random { Rng }
import ./core/draws { rng_after_scramblings, scramblings_add_up, skip_surrogates }
import ./core/ends
import ./core/group { Group, Scrambled, is_kept, is_measured, share_phase_shifts }
import ./core/iteration
import ./core/keep as keeping
import ./core/lags as lagging { peak_of, peaks }
import ./core/pairs as pairing { can_test, check_test, relations, reports }
import ./core/patterns
import ./core/quality
import ./core/real_fourier { RealFourier }
import ./core/series as checked
import ./core/tally as tallying { Tally, add_scores, stop_in_time }

pub type Series = checked.Series
pub type Place = checked.Place
pub type BadSeries = checked.BadSeries
pub type Pattern = patterns.Pattern
pub type BadRemoval = patterns.BadRemoval
pub type Keep = keeping.Keep
pub type BadKeep = keeping.BadKeep
pub type Change = group.Change
pub type Iteration = iteration.Iteration
pub type Ending = iteration.Ending
pub type BadJoin = ends.BadJoin
pub type Flaw = ends.Flaw
pub type Lags = lagging.Lags
pub type Relation = pairing.Relation
pub type BadTest = pairing.BadTest
pub type Quality = quality.Quality
pub type Iterations = quality.Iterations

// There's a warning for each channel whose two ends join badly.
pub data Batch { surrogates: List<Surrogate>, warnings: List<BadJoin> }

// Its channels are in the same order as the series' own.
pub data Surrogate { channels: List<Channel> }

pub data Channel {
  values: List<F64>,
  // How far these values are from the nearest series that has exactly the original's rhythms, as a
  // root mean square in the original's standard deviations. 0 is a perfect match. Linked channels
  // share one figure, which also counts any change in their timing against each other.
  mismatch: F64,
  change: Change,
}

pub data Findings {
  // There's one for each pair, in the same order.
  relations: List<Relation>,
  // There's one for each channel of the series, whether or not it's in a pair. Each covers the
  // surrogates that some pair used.
  qualities: List<Quality>,
  warnings: List<BadJoin>,
}

// Makes `count` surrogates. Calls that share an Rng give the same ones as a single larger call, so
// a batch that's too big for memory can be made in parts.
pub fn make(series: Series, keep: Keep, count: Size, edit rng: Rng) -> Batch fails BadKeep
    uses nothing {
  claim if keep is not :rhythms { succeeds == keep.fits(series.length) }
  claim if keep is :rhythms { succeeds or fails :values_too_large }
  claim if succeeds {
    result.surrogates.size == count
      and every surrogate in result.surrogates { surrogate.stands_in_for(series, keep) }
  }

  claim if succeeds {
    every surrogate in result.surrogates { surrogate.is_measured_against(series) }
  }

  claim if succeeds {
    every surrogate in result.surrogates { surrogate.keeps_links(series, keep) }
  }

  claim if succeeds { are_warnings_for(result.warnings, series.channels) }

  claim if succeeds {
    identical(rng, rng_after(series, keep, old rng, count))
      and every at, surrogate in result.surrogates {
        identical(surrogate, nth_surrogate(series, keep, old rng, at))
      }
  }

  // Fourier tables can be twenty times a channel's size, so all the groups share one set.
  claim RealFourier.new.calls.size <= 1
  claim if count == 0 { RealFourier.new never called }

  keep.check(series.length)
  if count == 0 { return Batch { surrogates: [], warnings: bad_joins(series) } }

  groups = groups_of(series)
  var surrogates = List<Surrogate>()
  for made in 0..count {
    invariant surrogates.size == made
    invariant identical(rng, rng_after(series, keep, old rng, made))
    invariant every at, surrogate in surrogates {
      identical(surrogate, nth_surrogate(series, keep, old rng, at))
    }

    surrogates.push(make_one(series, groups, keep, edit rng))
    proof scramblings_add_up(keep, series.length, old rng, made * groups.size, groups.size)
  }

  Batch { surrogates, warnings: bad_joins(series) }
}

// Tests whether each pair of channels is related, at any of the lags. It uses the surrogates that
// `make` would give, and each gets to pick its own best lag, as the data does. A pair stops early
// if `enough` of them beat or tie its score, and its p is then only rough.
pub fn test_pairs(
  series: Series,
  pairs: [(Int, Int)],
  lags: Lags,
  keep: Keep,
  count: Int,
  edit rng: Rng,
  enough: Int? = none,
) -> Findings fails BadTest | BadKeep uses nothing {
  spec is_allowed = can_test(series, pairs, lags, keep, count, enough)

  claim if is_allowed {
    succeeds or (keep is :rhythms and fails BadKeep.values_too_large)
  }

  claim if not is_allowed { fails and identical(rng, old rng) }
  claim if succeeds {
    every (first, second) in pairs { not series.are_linked(first, second) }
  }

  // A p from shifts is only fair if none is left out, so each is drawn from the whole circle.
  claim if succeeds and keep is :sequence(min_shift) { min_shift == 0 }
  claim before Rng.between(_, low, high) { low == 0 and high == series.length - 1 }

  claim if succeeds {
    every found in result.relations { 0.0 < found.p <= found.adjusted_p <= 1.0 }
  }

  // `make` claims the same of its surrogates and its random numbers.
  claim if succeeds {
    identical(rng, rng_after(series, keep, old rng, count))
      and result.relations.size == pairs.size
      and every at, found in result.relations {
        are_scores_of(found.surrogate_scores, pairs[at], lags, series, keep, old rng)
      }
  }

  claim if succeeds and enough is none {
    every found in result.relations { found.surrogate_scores.size == count }
  }

  claim if succeeds {
    every at, found in result.relations {
      observed = peak_of(series.channels, pairs[at], lags)
      stop_in_time(found.surrogate_scores, observed, count, enough else count)
    }
  }

  // No surrogate is made after the last pair has stopped.
  claim if succeeds {
    any found in result.relations { found.surrogate_scores.size == make_one.calls.size }
  }

  claim if succeeds { result.compares_with_data(series, pairs, lags) }
  claim if succeeds { are_warnings_for(result.warnings, series.channels) }

  check_test(series, pairs, lags, keep, count, enough)
  Scored { tallies, qualities, made } =
    score_surrogates(series, pairs, lags, keep, count, edit rng, enough)

  // What the caller draws next mustn't depend on when her pairs stopped.
  skip_surrogates(series, keep, count - made, edit rng)
  spec groups = series.groups.size
  proof scramblings_add_up(keep, series.length, old rng, made * groups, (count - made) * groups)

  Findings { relations: relations(tallies), qualities, warnings: bad_joins(series) }
}

// There's a tally for each pair and a quality for each channel, from this many surrogates.
data Scored { tallies: List<Tally>, qualities: List<Quality>, made: Int }

// Makes and scores surrogates until every pair has enough, or there are `count` of them.
fn score_surrogates(
  series: Series,
  pairs: [(Int, Int)],
  lags: Lags,
  keep: Keep,
  count: Int,
  edit rng: Rng,
  enough: Int?,
) -> Scored {
  proved require can_test(series, pairs, lags, keep, count, enough)

  groups = groups_of(series)
  observed = peaks(series.channels, pairs, lags)

  // No pair can have `count` surrogates do as well before it has used them all.
  var tallies =
    List.filled_by(pairs.size, at => Tally.new(pairs[at], observed[at], enough else count))

  // Each surrogate is dropped once it's scored, so only the scores grow with the count.
  var qualities = List.filled(series.channels.size, Quality {})
  var made = 0
  while made < count and not tallies.all(tally => tally.has_enough()) {
    invariant 0 <= made <= count and make_one.calls.size == made

    // The next surrogate is the one that `make` would give next.
    invariant identical(rng, rng_after(series, keep, old rng, made))

    // Each tally stays with its own pair, and has that pair's scores.
    invariant tallies.size == pairs.size and every at, tally in tallies {
      tally.pair == pairs[at]
        and identical(tally.observed, observed[at])
        and tally.enough == (enough else count)
        and are_scores_of(tally.scores, pairs[at], lags, series, keep, old rng)
    }

    // Some pair has used every surrogate so far, and any that hasn't has had enough.
    invariant any tally in tallies { tally.scores.size == made }
    invariant every tally in tallies {
      tally.scores.size == made or (tally.scores.size < made and tally.has_enough())
    }

    decreases count - made

    surrogate = make_one(series, groups, keep, edit rng)
    proof scramblings_add_up(keep, series.length, old rng, made * groups.size, groups.size)
    for at, channel in surrogate.channels {
      qualities[at] = quality.including(qualities[at], channel.mismatch, channel.change)
    }

    add_scores(edit tallies, surrogate.into_values(), lags)
    made += 1
  }

  Scored { tallies, qualities, made }
}

fn groups_of(series: Series) -> List<Group> {
  claim are_groups_of(result, series)

  transform = RealFourier.new(series.length)
  series.groups.map(
    members => Group.new(members.map(channel => series.channels[channel]), transform)
  )
}

fn bad_joins(series: Series) -> List<BadJoin> {
  claim are_warnings_for(result, series.channels)

  var warnings = List<BadJoin>()
  for channel, values in series.channels {
    if ends.bad_join(channel, values) is some(warning) { warnings.push(warning) }
  }

  warnings
}

fn make_one(series: Series, groups: [Group], keep: Keep, edit rng: Rng) -> Surrogate {
  proved require keep.fits(series.length) and are_groups_of(groups, series)

  claim succeeds or (keep is :rhythms and fails BadKeep.values_too_large)
  claim if succeeds { result.stands_in_for(series, keep) }
  claim if succeeds { result.is_measured_against(series) }
  claim if succeeds { result.keeps_links(series, keep) }
  claim if succeeds {
    identical(rng, rng_after_scramblings(keep, series.length, old rng, groups.size))
  }

  claim before Rng.between(_, low, high) {
    keep is :sequence(min_shift) and if min_shift == 0 { low == 0 and high == series.length - 1 }
  }

  var parts = List<Scrambled>()
  for at, linked in groups {
    invariant parts.size == at
    invariant identical(rng, rng_after_scramblings(keep, series.length, old rng, at))
    invariant every done, part in parts {
      share_phase_shifts(keep, groups[done].channels, part.channels)
    }

    invariant every done, part in parts { part.is_made_from(groups[done].channels, keep) }
    invariant every done, part in parts {
      is_measured(groups[done].channels, part.channels, series.length, part.mismatch, part.change)
    }

    parts.push(linked.scrambled(keep, edit rng))
  }

  surrogate = Surrogate {
    channels: series.places.map(place => channel_of(parts[place.group], place.member)),
  }

  prove every at, members in series.groups {
    identical(surrogate.values_of(members), parts[at].channels)
  }

  surrogate
}

fn channel_of(part: Scrambled, member: Size) -> Channel {
  Channel { values: part.channels[member], mismatch: part.mismatch, change: part.change }
}

fn Surrogate.into_values(take self) -> List<List<F64>> {
  claim identical(result, (old self).values())

  List.filled_by(@channels.size, at => replace(edit @channels[at].values, []))
}

// Only claims call this.
fn Surrogate.values(self) -> List<List<F64>> { @channels.map(channel => channel.values) }

// Each channel keeps what was asked, and linked channels were changed in the same way.
pub spec fn Surrogate.stands_in_for(self, series: Series, keep: Keep) -> Bool {
  @channels.size == series.channels.size
    and (every at, channel in @channels {
      is_kept(keep, series.channels[at], channel.values, channel.mismatch, channel.change)
    })
    and every a, first in @channels {
      every b, second in @channels {
        if series.are_linked(a, b) { identical(first.change, second.change) }
      }
    }
}

// Where phases were scrambled, the channels of each link got the same phase shifts.
pub spec fn Surrogate.keeps_links(self, series: Series, keep: Keep) -> Bool {
  @channels.size == series.channels.size and every members in series.groups {
    share_phase_shifts(keep, series.values_of(members), @values_of(members))
  }
}

// Each figure compares the values that are returned with the originals, for just its own group.
pub spec fn Surrogate.is_measured_against(self, series: Series) -> Bool {
  @channels.size == series.channels.size and every members in series.groups {
    every channel in members {
      is_measured(
        series.values_of(members),
        @values_of(members),
        series.length,
        @channels[channel].mismatch,
        @channels[channel].change,
      )
    }
  }
}

spec fn Surrogate.values_of(self, members: [Int]) -> [List<F64>] {
  members.map(channel => @channels[channel].values)
}

// Only claims call this. It returns the next surrogate, or one with no channels if that fails.
fn next_surrogate(series: Series, keep: Keep, before: Rng) -> Surrogate {
  var rng = before
  {
    keep.check(series.length)
    make_one(series, groups_of(series), keep, edit rng)
  } catch _ {
    Surrogate { channels: [] }
  }
}

// The random numbers that are left once `count` surrogates have been made or skipped.
pub spec fn rng_after(series: Series, keep: Keep, start: Rng, count: Int) -> Rng {
  rng_after_scramblings(keep, series.length, start, count * series.groups.size)
}

pub spec fn nth_surrogate(series: Series, keep: Keep, start: Rng, at: Int) -> Surrogate {
  next_surrogate(series, keep, rng_after(series, keep, start, at))
}

// Each surrogate in turn has had its own two channels scored, just as the data's are.
pub spec fn are_scores_of(
  scores: [F64],
  pair: (Int, Int),
  lags: Lags,
  series: Series,
  keep: Keep,
  start: Rng,
) -> Bool {
  every at, score in scores {
    identical(score, peak_of(nth_surrogate(series, keep, start, at).values(), pair, lags).score)
  }
}

// Each pair's lag and correlation are the data's own, and its p counts the scores that did as well.
pub spec fn Findings.compares_with_data(
  self,
  series: Series,
  pairs: [(Int, Int)],
  lags: Lags,
) -> Bool {
  @relations.size == pairs.size
    and every at, found in @relations { reports(found, peak_of(series.channels, pairs[at], lags)) }
}

// Each channel that joins badly has one true warning, in order, and there are no others.
pub spec fn are_warnings_for(warnings: [BadJoin], channels: [List<F64>]) -> Bool {
  (every channel, values in channels {
    if ends.joins_badly(values) { warnings.any(warning => warning.channel == channel) }
  })
    and (every warning in warnings {
      warning.channel < channels.size and warning.describes(channels[warning.channel])
    })
    and every at in 1..warnings.size { warnings[at - 1].channel < warnings[at].channel }
}

spec fn are_groups_of(groups: [Group], series: Series) -> Bool {
  groups.size == series.groups.size and every at, members in series.groups {
    groups[at].length == series.length and identical(groups[at].channels, series.values_of(members))
  }
}
