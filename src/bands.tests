fn spans(edges: [(Int, Int)]) -> List<Span> { edges.map(((low, high)) => Span { low, high }) }

test "bands that only touch, or have a gap between them, stay apart" {
  expect merge([]) == []
  expect merge(spans([(5, 10), (20, 30), (0, 5)])) == spans([(0, 5), (5, 10), (20, 30)])
}

test "only the edges that no band straddles are kept" {
  merged = merge(spans([(0, 5), (5, 20), (20, 50), (0, 10), (10, 20), (20, 50)]))
  expect merged == spans([(0, 20), (20, 50)])
  expect position(merged, Span { low: 10, high: 20 }) == 0
  expect position(merged, Span { low: 20, high: 50 }) == 1
}

test "a band inside a wider one doesn't cut it short" {
  expect merge(spans([(0, 100), (1, 2), (50, 60)])) == spans([(0, 100)])
}
