test "the foot is the first gridline that no draft is below" {
  expect [0, 10, 11].map(steps => Plot([steps]).gridlines.map(line => line.steps))
    == [[0, 10], [0, 10], [0, 10, 20]]
  expect Plot([19, 5]).gridlines.map(line => line.top) == [0.0, 50.0, 100.0]
}

test "each draft is in the middle of its column, at its own height" {
  expect Plot([20, 5]).places == [Place { left: 25.0, top: 100.0 }, Place { left: 75.0, top: 25.0 }]
}

// The dots are at (100, 100) and (300, 0). In percent, the first pointer is nearer to the second.
test "the nearest dot goes by pixels, and a tie goes to the earlier draft" {
  (x, y, draft) = each((150.0, 0.0, 0), (250.0, 100.0, 1), (200.0, 50.0, 0))
  expect Plot([10, 0]).nearest_to(PointerEvent { x, y, width: 400.0, height: 100.0 }) == draft
}
