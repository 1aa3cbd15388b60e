// A ruler for 16 points, on a channel that turns them a quarter turn and doubles them.
const ruler = Ruler.new(:qam16, Sample { re: 0.0, im: 2.0 }, 0.25, clearance: 0.5)

// Returns a block's points as they arrive. The last is at (x, y), and the rest are at (-3, 1).
fn points_with(x: F32, y: F32) -> List<Sample> {
  List.filled(31, Sample { re: -2.0, im: -6.0 }) + [Sample { re: -2.0 * y, im: 2.0 * x }]
}

test "a block that's clear gets the labels of its cells" {
  labels = ruler.labels_if_clear(points_with(2.51, -0.51)) else panic("it's clear")
  expect [labels[0], labels[31], labels[32], labels[63]] == [0b00, 0b10, 0b11, 0b01]
}

test "one coordinate that's near a boundary, off the grid or not finite makes a block unclear" {
  bad: F32 = each(0.5, -0.5, 1.5, 2.5, 5.0, -5.0, 509.0, 1e38, F32.infinity(), F32.nan())
  expect ruler.labels_if_clear(points_with(bad, 1.0)) is none
  expect ruler.labels_if_clear(points_with(1.0, bad)) is none
}
