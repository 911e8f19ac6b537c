// A checked time series, whose channels are sorted into groups that are scrambled together.

import ./patterns { BadRemoval, Pattern, remainder }

pub type BadSeries =
  | no_channels
  | too_short
  | different_length(Int)
  | not_finite(Int, Int)
  | no_such_channel(Int)
  | linked_twice(Int)

pub BadSeries is Shown {
  fn text(self) -> Text {
    match self {
      :no_channels => "a series needs at least one channel"
      :too_short => "a series needs at least two samples"
      :different_length(channel) => "channel {channel} isn't as long as channel 0"
      :not_finite(channel, at) => "sample {at} of channel {channel} isn't a finite number"
      :no_such_channel(channel) => "a link names channel {channel}, which doesn't exist"
      :linked_twice(channel) => "channel {channel} is named twice in the links"
    }
  }
}

// Says that a channel is number `member` of the group numbered `group`.
pub data Place { group: Size, member: Size }

// Each group lists channels that are linked. A channel that isn't linked has a group of its own.
pub type Series {
  pub readonly channels: List<List<F64>>,
  pub readonly length: Size,
  pub readonly groups: List<List<Int>>,
  pub readonly places: List<Place>,
}
  claim @length >= 2 and every values in @channels { values.size == @length }
  // Each channel is in the groups at its place, and nowhere else.
  claim @places.size == @channels.size and are_places_in(@places, @groups)
  claim are_all_placed(@groups, @places)

// Makes a series of one channel.
pub fn Series.of(take values: List<F64>) -> Series fails BadSeries {
  claim succeeds == ((old values).size >= 2 and every x in old values { x.is_finite() })
  claim if succeeds {
    result.channels.size == 1 and identical(result.channels[0], old values)
  }

  Series.new([values])
}

// Makes a series of several channels, which were sampled together at even intervals. Each item of
// `linked` lists the numbers of some channels that are to receive the same shifts.
pub fn Series.new(take channels: List<List<F64>>, linked: [List<Int>] = []) -> Series
    fails BadSeries {
  claim succeeds == (are_samples(old channels) and are_links(linked, (old channels).size))
  claim if succeeds { identical(result.channels, old channels) }
  claim if succeeds {
    every link in linked {
      every a in link {
        every b in link { result.are_linked(a, b) }
      }
    }
  }

  // No others are linked.
  claim if succeeds {
    every a in 0..result.channels.size {
      every b in 0..result.channels.size {
        if a != b and result.are_linked(a, b) {
          any link in linked { link.has(a) and link.has(b) }
        }
      }
    }
  }

  length = common_length(channels)
  declared = declared_places(linked, channels.size)
  var groups = copy linked, places = List<Place>()
  for channel, place in declared {
    invariant places.size == channel and are_places_in(places, groups)

    invariant every done in 0..channel {
      if declared[done] is some(known) {
        places[done] == known
      } else {
        places[done].group >= linked.size
      }
    }

    invariant every group in linked.size..groups.size {
      groups[group].size == 1
        and 0 <= groups[group][0] < channel
        and places[groups[group][0]].group == group
    }

    if place is some(known) {
      places.push(known)
    } else {
      places.push(Place { group: groups.size, member: 0 })
      groups.push([channel])
    }
  }

  Series { channels, length, groups, places }
}

// Returns a series with the same links, in which each channel has lost its own least-squares fit.
pub fn Series.without(self, pattern: Pattern) -> Series fails BadRemoval {
  claim (fails :period_out_of_range) == (pattern.period() < 1 or 2 * pattern.period() > @length)
  claim if succeeds { result.groups == @groups and result.places == @places }
  claim if succeeds {
    result.length == @length and every channel, values in result.channels {
      identical(values, remainder(@channels[channel], pattern))
        and every x in values { x.is_finite() }
    }
  }

  if not (1 <= pattern.period() <= @length / 2) { fail :period_out_of_range }

  channels = @channels.map(values => remainder(values, pattern))
  if channels.find_where(values => values.any(x => not x.is_finite())) is some(channel) {
    fail :remainder_too_large(channel)
  }

  Series { channels, length: @length, groups: @groups, places: @places }
}

// Checks the samples, and returns how many each channel has.
fn common_length(channels: [List<F64>]) -> Size fails BadSeries {
  claim succeeds == are_samples(channels)
  claim if succeeds {
    result >= 2 and every values in channels { values.size == result }
  }

  first = channels.first() else fail :no_channels
  for channel, values in channels {
    if values.size != first.size { fail :different_length(channel) }
    if values.find_where(x => not x.is_finite()) is some(at) { fail :not_finite(channel, at) }
  }

  if first.size < 2 { fail :too_short }
  first.size
}

// Returns where each channel is in `linked`, or none for one that isn't there.
fn declared_places(linked: [List<Int>], channel_count: Size) -> List<Place?> fails BadSeries {
  claim succeeds == are_links(linked, channel_count)
  claim if succeeds { result.size == channel_count and are_sound(result, linked) }
  claim if succeeds {
    every group, link in linked { is_placed(link, group, result) }
  }

  var places = List<Place?>.filled(channel_count, none)
  for group, link in linked {
    invariant places.size == channel_count and are_sound(places, linked)

    // The places so far all come from the links that are done.
    invariant every place in places {
      if place is some(known) { known.group < group }
    }

    for member, channel in link {
      // A channel that has a place was named earlier in the links.
      invariant every place in places {
        if place is some(known) {
          known.group < group or (known.group == group and known.member < member)
        }
      }

      if not (0 <= channel < channel_count) { fail :no_such_channel(channel) }

      // A repeat would count twice when the group's rhythms are matched.
      if places[channel] is not none { fail :linked_twice(channel) }
      places[channel] = Place { group, member }
    }
  }

  places
}

pub spec fn Series.values_of(self, members: [Int]) -> [List<F64>] {
  members.map(channel => @channels[channel])
}

pub spec fn Series.are_linked(self, a: Int, b: Int) -> Bool {
  0 <= a < @places.size and 0 <= b < @places.size and @places[a].group == @places[b].group
}

// There's a channel, and all have the same number of finite samples, which is at least two.
pub spec fn are_samples(channels: [List<F64>]) -> Bool {
  channels.size >= 1 and channels[0].size >= 2 and every values in channels {
    values.size == channels[0].size and every x in values { x.is_finite() }
  }
}

// The links name only channels that exist, and none of them twice.
pub spec fn are_links(linked: [List<Int>], channel_count: Int) -> Bool {
  every group, link in linked {
    every member, channel in link {
      0 <= channel < channel_count and every other_group, other_link in linked {
        every other_member, other in other_link {
          if other == channel { other_group == group and other_member == member }
        }
      }
    }
  }
}

spec fn is_place_of(place: Place, channel: Int, groups: [List<Int>]) -> Bool {
  place.group < groups.size
    and place.member < groups[place.group].size
    and groups[place.group][place.member] == channel
}

spec fn are_places_in(places: [Place], groups: [List<Int>]) -> Bool {
  every channel, place in places { is_place_of(place, channel, groups) }
}

spec fn are_all_placed(groups: [List<Int>], places: [Place]) -> Bool {
  every group, members in groups {
    every member, channel in members {
      0 <= channel < places.size
        and places[channel].group == group
        and places[channel].member == member
    }
  }
}

spec fn are_sound(declared: [Place?], linked: [List<Int>]) -> Bool {
  every channel, place in declared {
    if place is some(known) { is_place_of(known, channel, linked) }
  }
}

spec fn is_placed(link: [Int], group: Int, declared: [Place?]) -> Bool {
  every member, channel in link {
    0 <= channel < declared.size
      and declared[channel] is some(place)
      and place.group == group
      and place.member == member
  }
}
