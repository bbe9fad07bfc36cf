// Boards made straight from areas, and measuring the boxes and lines that are drawn.
import test_tabs { BoundingBox }
import ../board { Board, compose }
import ../coverage { Covering }
import ../material { Code }
import ../room { Meeting }
import ../stems { Point }

// Each surface has its position as its id, and a finish of its own: a paint and a blank by turns.
pub fn coverings_with(areas: [Int]) -> List<Covering> {
  List.filled_by(areas.size, id => Covering {
    surface_id: id,
    surface: "Surface {id}",
    finish: if id % 2 == 0 { :material(Code { kind: :paint, number: id }) } else { :bare(id) },
    area: areas[id],
  })
}

pub fn board_of(areas: [Int], meetings: List<Meeting> = [], seed: u32 = 0) -> Board {
  compose(coverings_with(areas), meetings, seed)
}

// Chromium lays boxes out in sixty-fourths of a pixel, so an edge can be off by two of those.
pub const slack = 2.0 / 64.0

pub fn inset(box: BoundingBox, by_pixels: F64) -> BoundingBox {
  BoundingBox {
    x: box.x + by_pixels,
    y: box.y + by_pixels,
    width: box.width - 2.0 * by_pixels,
    height: box.height - 2.0 * by_pixels,
  }
}

// How far the two overlap, across and down.
pub fn overlap(a: BoundingBox, b: BoundingBox) -> (F64, F64) {
  (
    min(a.x + a.width, b.x + b.width) - max(a.x, b.x),
    min(a.y + a.height, b.y + b.height) - max(a.y, b.y),
  )
}

pub fn is_within(inner: BoundingBox, outer: BoundingBox) -> Bool {
  (across, down) = overlap(inner, outer)
  across >= inner.width - slack and down >= inner.height - slack
}

fn turn(a: Point, b: Point, c: Point) -> Int {
  ((b.x - a.x) * (c.y - a.y) - (b.y - a.y) * (c.x - a.x)).clamp(-1, 1)
}

fn distance(point: Point, from: Point, to: Point) -> F64 {
  (to_start, to_end) = (length(point, from), length(point, to))
  span = length(from, to)
  if span == 0.0 or (to_start * to_start - to_end * to_end).abs() >= span * span {
    return min(to_start, to_end)
  }

  F64(((to.x - from.x) * (point.y - from.y) - (to.y - from.y) * (point.x - from.x)).abs()) / span
}

fn length(a: Point, b: Point) -> F64 { F64(a.x - b.x).hypot(F64(a.y - b.y)) }

// How near the two come, in the pixels of a board that's 1200 wide. It's 0 if they cross.
pub fn gap_between(one: [Point], other: [Point]) -> F64 {
  var gap = 1.0e9
  for i in 1..one.size {
    for j in 1..other.size {
      (a, b, c, d) = (one[i - 1], one[i], other[j - 1], other[j])
      if turn(a, b, c) * turn(a, b, d) < 0 and turn(c, d, a) * turn(c, d, b) < 0 { return 0.0 }
      gap = min(
        gap,
        min(min(distance(a, c, d), distance(b, c, d)), min(distance(c, a, b), distance(d, a, b))),
      )
    }
  }

  gap / 1000.0
}
