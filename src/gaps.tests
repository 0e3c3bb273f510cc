fn span(first: Int, last: Int) -> Span { Span { first, last } }

test "lamps that share a frame leave no gap, and lamps in neighboring frames do" {
  expect gaps(span(0, 9), [span(0, 4), span(4, 9)]) == []
  expect gaps(span(0, 9), [span(0, 4), span(5, 9)]) == [span(4, 5)]
}

test "gaps at either end, around a span that has another inside it, and with no light at all" {
  expect gaps(span(0, 9), [span(1, 7), span(2, 3)]) == [span(0, 1), span(7, 9)]
  expect gaps(span(0, 9), []) == [span(0, 9)]
}
