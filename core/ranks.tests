expect arranged_like([1.0, 2.0, 3.0], [0.5, -7.0, -0.1]) == [3.0, 1.0, 2.0]
expect arranged_like([1.0, 1.0, 3.0], [9.0, 8.0, 7.0]) == [3.0, 1.0, 1.0]
expect arranged_like([1.0, 2.0, 3.0], [0.0, 0.0, -1.0]) == [2.0, 3.0, 1.0]

test "a higher place never gets a lower value" (pairs: List<(i8, i8)>) {
  ascending = pairs.map(pair => F64(pair.0)).sorted()
  shape = pairs.map(pair => F64(pair.1))
  arranged = arranged_like(ascending, shape)
  expect arranged.sorted() == ascending
  for a in 0..shape.size {
    for b in 0..shape.size { expect shape[a] >= shape[b] or arranged[a] <= arranged[b] }
  }
}
