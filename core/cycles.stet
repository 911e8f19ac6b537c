// Shuffles whole cycles. Cycle c runs from boundary c up to boundary c + 1, and the samples before
// the first boundary and from the last one on stay where they are.

import random { Rng }

pub fn random_order(cycle_count: Size, edit rng: Rng) -> List<Int> {
  claim is_permutation(result, range_list(0, cycle_count))

  var order = List.filled_by(cycle_count, cycle => cycle)
  rng.shuffle(edit order)
  order
}

pub fn reordered(values: [F64], boundaries: [Int], order: [Int]) -> List<F64> {
  proved require are_boundaries(boundaries, values.size)
  proved require is_permutation(order, range_list(0, boundaries.size - 1))

  claim is_reordered(result, values, boundaries, order) and is_permutation(result, values)

  var out = copy values[..boundaries[0]]
  for done, cycle in order {
    invariant identical(out, values[..boundaries[0]] + joined(values, boundaries, order[..done]))

    out.extend(values[boundaries[cycle]..boundaries[cycle + 1]])
  }

  out.extend(values[boundaries[boundaries.size - 1]..])
  proof cycles_tile(values, boundaries, boundaries.size - 1)
  proof order_only_rearranges(values, boundaries, order, range_list(0, boundaries.size - 1))
  out
}

pub spec fn are_boundaries(boundaries: [Int], length: Int) -> Bool {
  boundaries.size >= 1
    and (every boundary in boundaries { 0 <= boundary <= length })
    and every at in 1..boundaries.size { boundaries[at - 1] < boundaries[at] }
}

// `after` has each cycle of `before` once, in one piece, between the same two ends.
pub spec fn is_reordered(after: [F64], before: [F64], boundaries: [Int], order: [Int]) -> Bool {
  are_boundaries(boundaries, before.size)
    and is_permutation(order, range_list(0, boundaries.size - 1))
    and identical(
      after,
      before[..boundaries[0]]
        + joined(before, boundaries, order)
        + before[boundaries[boundaries.size - 1]..],
    )
}

spec fn joined(values: [F64], boundaries: [Int], order: [Int]) -> [F64] {
  order.flat_map(cycle => samples_of(values, boundaries, cycle))
}

spec fn samples_of(values: [F64], boundaries: [Int], cycle: Int) -> [F64] {
  if not (are_boundaries(boundaries, values.size) and 0 <= cycle < boundaries.size - 1) {
    return []
  }

  values[boundaries[cycle]..boundaries[cycle + 1]]
}

proof fn cycles_tile(values: [F64], boundaries: [Int], count: Int) {
  require are_boundaries(boundaries, values.size), 0 <= count < boundaries.size

  claim identical(
    values[..boundaries[0]] + joined(values, boundaries, range_list(0, count)),
    values[..boundaries[count]],
  )

  if count > 0 { cycles_tile(values, boundaries, count - 1) }
}

proof fn order_only_rearranges(values: [F64], boundaries: [Int], a: [Int], b: [Int]) {
  require is_permutation(a, b)

  claim is_permutation(joined(values, boundaries, a), joined(values, boundaries, b))

  decreases a.size

  last = a.last() else return
  at = b.find(last) else return
  rest = b[..at] + b[at + 1..]
  prove b == b[..at] + [last] + b[at + 1..]
  prove a == a[..a.size - 1] + [last]
  order_only_rearranges(values, boundaries, a[..a.size - 1], rest)
  flat_map_join(b[..at], b[at + 1..], cycle => samples_of(values, boundaries, cycle))
  flat_map_join(b[..at] + [last], b[at + 1..], cycle => samples_of(values, boundaries, cycle))
  flat_map_join(b[..at], [last], cycle => samples_of(values, boundaries, cycle))
  flat_map_join(a[..a.size - 1], [last], cycle => samples_of(values, boundaries, cycle))
}
