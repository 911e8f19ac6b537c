test "a surrogate counts against the data if it's better, or within 1e-9" {
  expect rank_among(0.5, [0.1, 0.5 - 1.01e-9]) == Rank { place: 1, out_of: 3 }
  expect rank_among(0.5, [0.5 - 0.99e-9, 0.4, 0.5, 0.9]) == Rank { place: 4, out_of: 5 }
  expect rank_among(0.0, [0.0, 0.0]) == Rank { place: 3, out_of: 3 }
}

fn adjusted(places: [Int], count: Size) -> List<F64> {
  adjusted_p_values(places.map(place => Rank { place, out_of: 1 + count }))
}

test "Holm's rule multiplies each p, raises it to the largest so far and caps it at 1" {
  expect adjusted([4, 1, 3], 99) == [0.06, 0.03, 0.06]
  expect adjusted([100, 1, 1], 99) == [1.0, 0.03, 0.03]
  expect adjusted([70, 60, 2], 99) == [1.0, 1.0, 0.06]
  expect adjusted([7], 99) == [0.07]
}

test "an adjusted p is rounded only once" { expect adjusted([5, 5, 5], 99) == [0.15, 0.15, 0.15] }

test "with 20 m - 1 surrogates, the best of m pairs reaches exactly 0.05" {
  for m in 1..=200 {
    expect adjusted(List.filled(m, 1), 20 * m - 1) == List.filled(m, 0.05)
  }
}

fn adjusted_fractions(fractions: [(Int, Int)]) -> List<F64> {
  adjusted_p_values(fractions.map(((place, out_of)) => Rank { place, out_of }))
}

test "ranks among different numbers of surrogates go in order of p, and not of place" {
  expect adjusted_fractions([(2, 5), (10, 100)]) == [0.4, 0.2]
  expect adjusted_fractions([(4, 8), (3, 20), (4, 9)]) == [8.0 / 9.0, 0.45, 8.0 / 9.0]
  expect adjusted_fractions([(1, 20), (5, 100), (3, 60)]) == [0.15, 0.15, 0.15]
}
