// Measuring what's drawn.
import ../stems { Point }

fn turn(a: Point, b: Point, c: Point) -> Int {
  ((b.x - a.x) * (c.y - a.y) - (b.y - a.y) * (c.x - a.x)).clamp(-1, 1)
}

fn distance(point: Point, from: Point, to: Point) -> F64 {
  (to_start, to_end) = (length(point, from), length(point, to))
  span = length(from, to)
  if span == 0.0 or (to_start * to_start - to_end * to_end).abs() >= span * span {
    return min(to_start, to_end)
  }

  F64(((to.x - from.x) * (point.y - from.y) - (to.y - from.y) * (point.x - from.x)).abs()) / span
}

fn length(a: Point, b: Point) -> F64 { F64(a.x - b.x).hypot(F64(a.y - b.y)) }

// How near the two come, in the pixels of a board that's 1200 wide. It's 0 if they cross.
pub fn gap_between(one: [Point], other: [Point]) -> F64 {
  var gap = 1.0e9
  for i in 1..one.size {
    for j in 1..other.size {
      (a, b, c, d) = (one[i - 1], one[i], other[j - 1], other[j])
      if turn(a, b, c) * turn(a, b, d) < 0 and turn(c, d, a) * turn(c, d, b) < 0 { return 0.0 }
      gap = min(
        gap,
        min(min(distance(a, c, d), distance(b, c, d)), min(distance(c, a, b), distance(d, a, b))),
      )
    }
  }

  gap / 1000.0
}
