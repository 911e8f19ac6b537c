fn p_among(score: F64, surrogate_scores: [F64]) -> PValue {
  var tally = Tally.new((0, 1), Peak { score, lag: 0, correlation: score }, surrogate_scores.size)
  for other in surrogate_scores { tally.add(other) }
  tally.p_value()
}

test "a surrogate counts against the data if it's better, or within 1e-9" {
  expect p_among(0.5, [0.1, 0.5 - 1.01e-9]) == PValue { numerator: 1, denominator: 3 }
  expect p_among(0.5, [0.5 - 0.99e-9, 0.4, 0.5, 0.9]) == PValue { numerator: 4, denominator: 5 }
  expect p_among(0.0, [0.0, 0.0]) == PValue { numerator: 3, denominator: 3 }
}
