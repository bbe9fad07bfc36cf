// Cuts a rectangle into tiles whose areas follow their weights. The cuts can be any at all, so the
// search that chooses them can't get a proportion wrong.
import ./rect { Coordinate, Rect, are_clear, board_width, is_inside }

pub type Weight = Int where it > 0

// There's a cut between each tile and the next. The one with the lowest rank is made first.
pub data Cut { rank: u16, is_upright: Bool }

// Whether `area` is the share of `whole` that `weight` is of `total`. Each cut is rounded to a
// whole unit, which can move a strip one unit wide from one side of it to the other.
pub spec fn is_share(area: Int, whole: Int, weight: Int, total: Int, cuts: Int) -> Bool {
  -(cuts * board_width * total) <= area * total - whole * weight <= cuts * board_width * total
}

// Returns a tile for each weight, in the same order.
pub fn tile(space: Rect, weights: [Weight], cuts: [Cut]) -> List<Rect> {
  require weights.size == cuts.size + 1
  decreases cuts.size
  claim result.size == weights.size
  claim every at in 0..weights.size {
    is_share(result[at].area(), space.area(), weights[at], weights.sum(), cuts.size)
  }

  // The tiles fill the space, with no gap and no overlap.
  claim every it in result { is_inside(it, space) }
  claim every later in 0..result.size {
    every earlier in 0..later { are_clear(result[earlier], result[later]) }
  }

  claim result.sum(it => it.area()) == space.area()

  if cuts.is_empty() { return [space] }

  at = first_cut(cuts)
  (before, after) = (weights[..at + 1], weights[at + 1..])
  (near, far) = divide(space, before.sum(), after.sum(), cuts[at].is_upright)
  (near_tiles, far_tiles) = (tile(near, before, cuts[..at]), tile(far, after, cuts[at + 1..]))

  proof shares_nest(space, near, near_tiles, before, weights.sum(), cuts.size)
  proof shares_nest(space, far, far_tiles, after, weights.sum(), cuts.size)
  near_tiles + far_tiles
}

// A fair share of a fair share is fair, give or take the rounding of one more cut.
proof fn shares_nest(
  space: Rect,
  part: Rect,
  tiles: [Rect],
  weights: [Weight],
  total: Int,
  cuts: Int,
) {
  require 0 < weights.size <= cuts and tiles.size == weights.size and weights.sum() <= total
  require is_share(part.area(), space.area(), weights.sum(), total, 1)
  require every at in 0..weights.size {
    is_share(tiles[at].area(), part.area(), weights[at], weights.sum(), weights.size - 1)
  }

  claim every at in 0..weights.size {
    is_share(tiles[at].area(), space.area(), weights[at], total, cuts)
  } by {
    share_nests(
      tiles[at].area(),
      part.area(),
      space.area(),
      weights[at],
      weights.sum(),
      total,
      weights.size - 1,
      cuts,
    )
  }
}

proof fn share_nests(
  area: Int,
  part: Int,
  whole: Int,
  weight: Int,
  subtotal: Int,
  total: Int,
  inner: Int,
  cuts: Int,
) {
  require 0 < weight <= subtotal <= total and 0 <= inner < cuts
  require is_share(area, part, weight, subtotal, inner)
    and is_share(part, whole, subtotal, total, 1)
  claim is_share(area, whole, weight, total, cuts)

  // A tile's error is its own, plus its share of the error in the part that it was cut from.
  prove subtotal * (area * total - whole * weight)
    == total * (area * subtotal - part * weight) + weight * (part * total - whole * subtotal)
}

fn first_cut(cuts: [Cut]) -> Size {
  require not cuts.is_empty()
  claim result < cuts.size

  var first: Size = 0
  for at, cut in cuts {
    if cut.rank < cuts[first].rank { first = at }
  }

  first
}

fn divide(space: Rect, near: Weight, far: Weight, is_upright: Bool) -> (Rect, Rect) {
  claim is_share(result.0.area(), space.area(), near, near + far, 1)
  claim is_share(result.1.area(), space.area(), far, near + far, 1)
  claim is_inside(result.0, space) and is_inside(result.1, space) and are_clear(result.0, result.1)
  claim result.0.area() + result.1.area() == space.area()

  if is_upright {
    x = space.left + portion(space.width(), near, far)
    (Rect { ..space, right: x }, Rect { ..space, left: x })
  } else {
    y = space.top + portion(space.height(), near, far)
    (Rect { ..space, bottom: y }, Rect { ..space, top: y })
  }
}

fn portion(length: Coordinate, near: Weight, far: Weight) -> Coordinate {
  claim result <= length and 0 <= length * near - result * (near + far) < near + far

  Int(i128(length) * near / (i128(near) + far))
}
