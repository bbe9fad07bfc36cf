// The first stretch of each callout's line, which runs straight from a pin on the accent's tile to
// just under the board. No two cross, and they keep as clear of each other as the tiles allow.
import ./rect { Rect, board_height, board_width }

pub data Point { x: Int, y: Int }
pub data Stem { pin: Point, foot: Point }

// Lines that are this far apart are easy to tell apart.
const clearance = 14_000
const rounds = 3
const worst = 1.0e12

// Returns a stem for each tile, in the same order. All their feet are level.
pub fn stems_for(tiles: [Rect]) -> List<Stem> {
  spacing = min(clearance, board_width / (tiles.size + 1))

  // Which way a huddle of accents should fan out depends on what's around it, so this tries a few.
  [0, 1, -3].map(shift => settled(tiles, spacing, shift * spacing)).min_by(stems => {
    List
      .filled_by(stems.size, at => cost_of(stems[at], stems, at, tiles[at], spacing) else worst)
      .sum()
  }) else panic("there's always an attempt")
}

fn settled(tiles: [Rect], spacing: Int, shift: Int) -> List<Stem> {
  var stems = fanned(tiles.map(it => spot_on(it, 4, 4)), spacing, shift)
  for _ in 0..rounds {
    for at, tile in tiles { stems[at] = eased(stems, at, tile, spacing) }
  }

  stems
}

// A point that's so many eighths across the tile, and down it.
fn spot_on(tile: Rect, across: Int, down: Int) -> Point {
  Point { x: tile.left + tile.width() * across / 8, y: tile.top + tile.height() * down / 8 }
}

// From left to right, each foot takes the pin that's furthest to the left as seen from there. All
// the other pins and feet are then to the right of that stem, so no later one can cross it.
fn fanned(pins: [Point], spacing: Int, shift: Int) -> List<Stem> {
  // More lines need more depth to fan out in.
  level = board_height + 3500 * pins.size.clamp(4, 16)
  var stems = pins.map(pin => Stem { pin, foot: pin })
  var waiting = List.filled_by(pins.size, at => at)
  for x in spread(pins.map(it => max(spacing / 2, it.x + shift)).sorted(), spacing) {
    slant = waiting.map(at => (F64(pins[at].x - x) / F64(level - pins[at].y), -pins[at].y))
    next = waiting.remove(slant.find(slant.min() else break) else break)
    stems[next].foot = Point { x, y: level }
  }

  stems
}

// Moves these apart as far as they need to go, short of the board's right edge.
fn spread(take xs: List<Int>, spacing: Int) -> List<Int> {
  for at in 1..xs.size { xs[at] = max(xs[at], xs[at - 1] + spacing) }
  for at in reverse 0..xs.size {
    xs[at] = min(
      xs[at],
      if xs.get(at + 1) is some(next) { next - spacing } else { board_width - spacing / 2 },
    )
  }

  xs
}

// Tries other pins and feet for one stem. One that crosses another is never taken.
fn eased(stems: [Stem], at: Int, tile: Rect, spacing: Int) -> Stem {
  var best = stems[at], least = cost_of(best, stems, at, tile, spacing) else worst
  if least == 0.0 { return best }

  for (across, down) in spots_for(tile) {
    pin = spot_on(tile, across, down)
    for x in [pin.x]
        + [0, -1, 1, -2, 2, -4, 4, -8, 8].map(it => stems[at].foot.x + it * spacing / 2) {
      if not (spacing / 2 <= x <= board_width - spacing / 2) { continue }
      stem = Stem { pin, foot: Point { ..best.foot, x } }
      cost = cost_of(stem, stems, at, tile, spacing) else continue
      if cost < least { (best, least) = (stem, cost) }
    }
  }

  best
}

// Along the tile's length, and across it too if it's wide enough to matter.
fn spots_for(tile: Rect) -> List<(Int, Int)> {
  eighths_of(tile.width()).flat_map(across => eighths_of(tile.height()).map(down => (across, down)))
}

fn eighths_of(length: Int) -> List<Int> {
  if length < clearance {
    [4]
  } else if length < 3 * clearance {
    [4, 2, 6]
  } else {
    [4, 2, 6, 1, 7]
  }
}

// Crowding costs far more than a slant or a pin that's off center. It's none if the stem would
// cross another, or put its foot too near one.
fn cost_of(stem: Stem, stems: [Stem], at: Int, tile: Rect, spacing: Int) -> F64? {
  var cost = 0.001 * F64((stem.foot.x - stem.pin.x).abs()) / F64(spacing)
  if stem.pin != spot_on(tile, 4, 4) { cost += 0.0001 }
  for other_at, other in stems {
    if other_at == at
        or stem.left() - other.right() >= spacing
        or other.left() - stem.right() >= spacing {
      continue
    }

    if (stem.foot.x - other.foot.x).abs() < spacing or stem.crosses(other) { return none }

    gap = min(
      min(stem.distance_to(other.pin), stem.distance_to(other.foot)),
      min(other.distance_to(stem.pin), other.distance_to(stem.foot)),
    )
    cost += max(0.0, F64(spacing) / (gap + 1.0) - 1.0).pow(2.0)
  }

  cost
}

fn Stem.left(self) -> Int { min(@pin.x, @foot.x) }

fn Stem.right(self) -> Int { max(@pin.x, @foot.x) }

// The feet are level, so two cross if they're the other way round at the lower pin.
fn Stem.crosses(self, other: Stem) -> Bool {
  (high, low) = if @pin.y <= other.pin.y { (self, other) } else { (other, self) }
  side = (low.pin.x - high.pin.x) * (high.foot.y - high.pin.y)
    - (high.foot.x - high.pin.x) * (low.pin.y - high.pin.y)
  side == 0 or (side > 0) != (low.foot.x > high.foot.x)
}

fn Stem.distance_to(self, point: Point) -> F64 {
  (run, drop) = (F64(@foot.x - @pin.x), F64(@foot.y - @pin.y))
  (x, y) = (F64(point.x - @pin.x), F64(point.y - @pin.y))
  along = ((x * run + y * drop) / (run * run + drop * drop)).clamp(0.0, 1.0)
  (x - along * run).hypot(y - along * drop)
}
