// Shuffles whole cycles. Cycle c runs from boundary c up to boundary c + 1, and the samples before
// the first boundary and from the last one on stay where they are.

import random { Rng }

// Returns the boundaries of as many whole cycles of this period as fit.
pub fn even_boundaries(length: Size, period: Size) -> List<Int> {
  require period >= 1

  claim are_boundaries(result, length) and result.size == length / period + 1
  claim are_even(result, period)

  List.filled_by(length / period + 1, cycle => cycle * period)
}

pub fn random_order(cycle_count: Size, edit rng: Rng) -> List<Int> {
  claim is_permutation(result, range_list(0, cycle_count))

  var order = List.filled_by(cycle_count, cycle => cycle)
  rng.shuffle(edit order)
  order
}

pub fn reordered(values: [F64], boundaries: [Int], order: [Int]) -> List<F64> {
  proved require are_boundaries(boundaries, values.size)
  proved require is_permutation(order, range_list(0, boundaries.size - 1))

  claim is_reordered(result, values, boundaries, order) and is_permutation(result, values)

  var out = copy values[..boundaries[0]]
  for done, cycle in order {
    invariant identical(out, values[..boundaries[0]] + joined(values, boundaries, order[..done]))

    out.extend(values[boundaries[cycle]..boundaries[cycle + 1]])
  }

  out.extend(values[boundaries[boundaries.size - 1]..])
  proof cycles_tile(values, boundaries, boundaries.size - 1)
  proof order_only_rearranges(values, boundaries, order, range_list(0, boundaries.size - 1))
  out
}

pub spec fn are_boundaries(boundaries: [Int], length: Int) -> Bool {
  boundaries.size >= 1
    and (every boundary in boundaries { 0 <= boundary <= length })
    and every at in 1..boundaries.size { boundaries[at - 1] < boundaries[at] }
}

// `after` has each cycle of `before` once, in one piece, between the same two ends.
pub spec fn is_reordered(after: [F64], before: [F64], boundaries: [Int], order: [Int]) -> Bool {
  are_boundaries(boundaries, before.size)
    and is_permutation(order, range_list(0, boundaries.size - 1))
    and identical(
      after,
      before[..boundaries[0]]
        + joined(before, boundaries, order)
        + before[boundaries[boundaries.size - 1]..],
    )
}

pub spec fn are_even(boundaries: [Int], period: Int) -> Bool {
  every cycle, boundary in boundaries { boundary == cycle * period }
}

// `after` has each whole period of `before` once, and every sample at the same point in its period.
pub spec fn keeps_seasons(after: [F64], before: [F64], period: Int, order: [Int]) -> Bool {
  period >= 1
    and is_permutation(order, range_list(0, before.size / period))
    and order.size * period <= before.size
    and after.size == before.size
    and identical(after[order.size * period..], before[order.size * period..])
    and has_periods(after, before, period, order)
}

spec fn has_periods(after: [F64], before: [F64], period: Int, order: [Int]) -> Bool {
  every slot, cycle in order {
    is_copy(after, slot * period, before, cycle * period, period)
  }
}

spec fn is_copy(after: [F64], to: Int, before: [F64], from: Int, size: Int) -> Bool {
  size >= 0
    and 0 <= to <= after.size - size
    and 0 <= from <= before.size - size
    and identical(after[to..to + size], before[from..from + size])
}

spec fn joined(values: [F64], boundaries: [Int], order: [Int]) -> [F64] {
  order.flat_map(cycle => samples_of(values, boundaries, cycle))
}

spec fn samples_of(values: [F64], boundaries: [Int], cycle: Int) -> [F64] {
  if not (are_boundaries(boundaries, values.size) and 0 <= cycle < boundaries.size - 1) {
    return []
  }

  values[boundaries[cycle]..boundaries[cycle + 1]]
}

proof fn cycles_tile(values: [F64], boundaries: [Int], count: Int) {
  require are_boundaries(boundaries, values.size), 0 <= count < boundaries.size

  claim identical(
    values[..boundaries[0]] + joined(values, boundaries, range_list(0, count)),
    values[..boundaries[count]],
  )

  if count > 0 { cycles_tile(values, boundaries, count - 1) }
}

proof fn order_only_rearranges(values: [F64], boundaries: [Int], a: [Int], b: [Int]) {
  require is_permutation(a, b)

  claim is_permutation(joined(values, boundaries, a), joined(values, boundaries, b))

  decreases a.size

  last = a.last() else return
  at = b.find(last) else return
  rest = b[..at] + b[at + 1..]
  prove b == b[..at] + [last] + b[at + 1..]
  prove a == a[..a.size - 1] + [last]
  order_only_rearranges(values, boundaries, a[..a.size - 1], rest)
  flat_map_join(b[..at], b[at + 1..], cycle => samples_of(values, boundaries, cycle))
  flat_map_join(b[..at] + [last], b[at + 1..], cycle => samples_of(values, boundaries, cycle))
  flat_map_join(b[..at], [last], cycle => samples_of(values, boundaries, cycle))
  flat_map_join(a[..a.size - 1], [last], cycle => samples_of(values, boundaries, cycle))
}

pub proof fn even_cycles_keep_seasons(
  after: [F64],
  before: [F64],
  boundaries: [Int],
  period: Int,
  order: [Int],
) {
  require period >= 1, are_even(boundaries, period), boundaries.size == before.size / period + 1
  require is_reordered(after, before, boundaries, order)

  claim keeps_seasons(after, before, period, order)

  even_cycles_line_up(before, boundaries, period, order, before[boundaries[boundaries.size - 1]..])
}

proof fn even_cycles_line_up(
  values: [F64],
  boundaries: [Int],
  period: Int,
  order: [Int],
  rest: [F64],
) {
  require period >= 1, are_boundaries(boundaries, values.size), are_even(boundaries, period)
  require every cycle in order { 0 <= cycle < boundaries.size - 1 }

  claim joined(values, boundaries, order).size == order.size * period
  claim has_periods(joined(values, boundaries, order) + rest, values, period, order)

  decreases order.size

  last = order.last() else return
  earlier = order[..order.size - 1]
  piece = samples_of(values, boundaries, last)
  even_cycles_line_up(values, boundaries, period, earlier, piece + rest)
}
