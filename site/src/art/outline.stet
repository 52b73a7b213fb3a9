// Turns a run of points into an SVG path that's smooth, wavy or tightly curled.

pub data Point { x: F64, y: F64 }

fn Point.plus(self, step: Point, times: F64) -> Point {
  Point { x: @x + step.x * times, y: @y + step.y * times }
}

fn Point.to(self, other: Point) -> Point { other.plus(self, -1.0) }

fn Point.length(self) -> F64 { (@x * @x + @y * @y).sqrt() }

fn Point.text(self) -> Text { "{@x.to_fixed(1)} {@y.to_fixed(1)}" }

// Picks points that are about `gap` apart along a finely drawn line, including both of its ends.
pub fn spaced(line: [Point], gap: F64) -> List<Point> {
  var lengths: List<F64> = [0.0]
  for i in 1..line.size {
    lengths.push(lengths[i - 1] + line[i - 1].to(line[i]).length())
  }

  total = lengths[line.size - 1]
  count = (total / gap).round().to_int_clamped(2, 100)
  List.filled_by(count + 1, i => {
    wanted = total * F64(i) / F64(count)
    line[min(lengths.partition_point(length => length < wanted), line.size - 1)]
  })
}

// Joins the points with curves. At a `bulge` of 0 they run smoothly into each other, and at 1 each
// is about a half circle, on the left of the way that the line travels.
pub fn scalloped(points: [Point], bulge: F64) -> Text {
  var path = "M {points[0].text()}"
  for i in 1..points.size {
    (from, to) = (points[i - 1], points[i])
    chord = from.to(to)
    outward = Point { x: chord.y, y: -chord.x }
    ease = (1.0 - bulge) / 6.0
    leaving = from.plus(points[max(i - 2, 0)].to(to), ease).plus(outward, 0.66 * bulge)
    arriving =
      to.plus(from.to(points[min(i + 1, points.size - 1)]), -ease).plus(outward, 0.66 * bulge)
    path.add(" C {leaving.text()} {arriving.text()} {to.text()}")
  }

  path
}

test "spaced points keep both ends, and are evenly spread" {
  line = List.filled_by(101, i => Point { x: F64(i), y: 0.0 })
  expect spaced(line, 24.0).map(point => point.x) == [0.0, 25.0, 50.0, 75.0, 100.0]
}

test "a line that travels right bulges upward" {
  points = [Point { x: 0.0, y: 0.0 }, Point { x: 10.0, y: 0.0 }]
  expect scalloped(points, 1.0) == "M 0.0 0.0 C 0.0 -6.6 10.0 -6.6 10.0 0.0"
}
