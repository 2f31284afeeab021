fn span(from: Int, to: Int, uncertainty: Int) -> Span { Span { from, to, uncertainty } }

test "what isn't matched is ambiguous, right up to its ends" {
  coverage = Coverage(0, 100, [span(10, 20, 1), span(20, 30, 2), span(50, 100, 3)], (from, _) => {
    if from == 0 { :flat } else { :missing }
  })

  expect coverage.ambiguous
    == [Stretch { from: 0, to: 10, cause: :flat }, Stretch { from: 30, to: 50, cause: :missing }]
  expect coverage.uncertainty_at(each(-1, 0, 10, 30, 40, 50, 101)) is none
  expect [11, 20, 21, 51, 100].filter_map(at => coverage.uncertainty_at(at)) == [1, 1, 2, 3, 3]
  expect coverage.ambiguity_between(11, 29) is none
  expect coverage.ambiguity_between(29, 51)?.cause == :missing
}

test "a run with no match at all is one ambiguous stretch" {
  expect Coverage(5, 9, [], (_, _) => :mismatch).ambiguous
    == [Stretch { from: 5, to: 9, cause: :mismatch }]
}
