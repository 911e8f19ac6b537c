fn flat(channel_count: Size) -> List<List<F64>> { List.filled(channel_count, [0.0, 0.0]) }

test "a channel that isn't linked has a group of its own" {
  series = Series.new(flat(4), linked: [[3, 1]])
  expect series.groups == [[3, 1], [0], [2]]
  expect series.places.map(place => place.group) == [1, 0, 2, 0]
}

test "samples that can't be scrambled are refused" {
  expect Series.new([]) fails :no_channels
  expect Series.of([]) fails :too_short
  expect Series.of([1.0]) fails :too_short
  expect Series.new([[1.0, 2.0], [1.0, 2.0, 3.0]]) fails :different_length(1)

  bad = each(F64.nan(), F64.infinity(), -F64.infinity())
  expect Series.new([[1.0, 2.0, 3.0], [1.0, 2.0, bad]]) fails :not_finite(1, 2)
}

test "links have to name real channels, once each" {
  expect Series.new(flat(2), linked: [[0, 2]]) fails :no_such_channel(2)
  expect Series.new(flat(2), linked: [[-1]]) fails :no_such_channel(-1)
  expect Series.new(flat(3), linked: [[0, 1], [1, 2]]) fails :linked_twice(1)
  expect Series.new(flat(3), linked: [[0, 0]]) fails :linked_twice(0)
}
