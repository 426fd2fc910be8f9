fn spans_of(pairs: [(Int, Int)]) -> Spans {
  Spans.of(pairs.map(((start, end)) => Span { start, end }))
}

test "spans that touch or overlap are joined, in any order" {
  expect spans_of([(8, 9), (3, 5), (1, 3), (2, 4), (6, 10)]) == spans_of([(1, 5), (6, 10)])
  expect spans_of([(6, 10), (1, 5)]).list.size == 2
}

test "a span has its start, and not its end" {
  spans = spans_of([(1, 3), (5, 6)])
  expect [0, 1, 2, 3, 4, 5, 6].filter(at => spans.has(at)) == [1, 2, 5]
  expect [0, 1, 2, 3, 5].map(at => spans.next_edge(at)) == [1, 3, 3, 5, 6]
  expect spans.next_edge(6) is none
}

test "no spans have nothing" {
  expect not spans_of([]).has(0) and spans_of([]).next_edge(0) is none
}
