// The steps that `make` and `test_pairs` share: making one surrogate, and finding the warnings.

part of surrogates

fn groups_of(series: Series) -> List<Group> {
  claim are_groups_of(result, series)

  transform = RealFourier.new(series.length)
  series.groups.map(
    members => Group.new(members.map(channel => series.channels[channel]), transform)
  )
}

fn bad_joins(series: Series) -> List<BadJoin> {
  claim are_warnings_for(result, series.channels)

  var warnings = List<BadJoin>()
  for channel, values in series.channels {
    if ends.bad_join(channel, values) is some(warning) { warnings.push(warning) }
  }

  warnings
}

fn make_one(series: Series, groups: [Group], keep: Keep, edit rng: Rng) -> Surrogate {
  proved require keep.fits(series.length) and are_groups_of(groups, series)

  claim succeeds or (keep is :rhythms and fails BadKeep.values_too_large)
  claim if succeeds { result.stands_in_for(series, keep) }
  claim if succeeds { result.is_measured_against(series) }
  claim if succeeds { result.keeps_links(series, keep) }
  claim if succeeds {
    identical(rng, rng_after_scramblings(keep, series.length, old rng, groups.size))
  }

  claim before Rng.between(_, low, high) {
    keep is :sequence(min_shift) and if min_shift == 0 { low == 0 and high == series.length - 1 }
  }

  var parts = List<Scrambled>()
  for at, linked in groups {
    invariant parts.size == at
    invariant identical(rng, rng_after_scramblings(keep, series.length, old rng, at))
    invariant every done, part in parts {
      share_phase_shifts(keep, groups[done].channels, part.channels)
    }

    invariant every done, part in parts { part.is_made_from(groups[done].channels, keep) }
    invariant every done, part in parts {
      is_measured(groups[done].channels, part.channels, series.length, part.mismatch, part.change)
    }

    parts.push(linked.scrambled(keep, edit rng))
  }

  surrogate = Surrogate {
    channels: series.places.map(place => channel_of(parts[place.group], place.member)),
  }

  prove every at, members in series.groups {
    identical(surrogate.values_of(members), parts[at].channels)
  }

  surrogate
}

fn channel_of(part: Scrambled, member: Size) -> Channel {
  Channel { values: part.channels[member], mismatch: part.mismatch, change: part.change }
}
