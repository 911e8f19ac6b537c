// Puts a channel's own values back, in the shape of another series.

// Returns the values arranged so that the smallest is where `shape` is lowest, and so on upward.
// They have to be sorted already.
pub fn arranged_like(ascending: [F64], shape: [F64]) -> List<F64> {
  require ascending.size == shape.size

  claim is_permutation(result, ascending)

  positions = positions_by_height(shape)
  var arranged = List.filled(shape.size, 0.0)
  for rank, position in positions {
    // No position comes twice, so a value that's been placed is never overwritten.
    invariant every done in 0..rank { identical(arranged[positions[done]], ascending[done]) }

    arranged[position] = ascending[rank]
  }

  proof scattering_rearranges(arranged, ascending, positions)
  arranged
}

fn positions_by_height(shape: [F64]) -> List<Int> {
  claim is_permutation(result, range_list(0, shape.size)) and result.all_distinct(at => at)

  var positions = List.filled_by(shape.size, at => at)
  positions.sort_by(at => shape[at])
  positions
}

proof fn scattering_rearranges(to: [F64], from: [F64], positions: [Int]) {
  require to.size == from.size, is_permutation(positions, range_list(0, to.size))
  require every rank, position in positions { identical(to[position], from[rank]) }

  claim is_permutation(to, from)

  prove identical(positions.map(at => to.get(at) else 0.0), from)
}
