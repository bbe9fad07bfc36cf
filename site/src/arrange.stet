// Looks for an order and a set of cuts that put neighbors side by side in well-shaped tiles, by
// simulated annealing. It only proposes. The board works out for itself which tiles touch.
import random { Rng }
import ./rect { Rect, board_height, board_width, whole_board }
import ./tiling { Cut, Weight, tile }

// `order` has the weights' positions, in the order that they're to be tiled.
pub data Arrangement { order: List<Size>, cuts: List<Cut> }

// Each tile leans a little to the left or the right. Without that, every seed would find a small
// room the same best board, and there would be no rearranging it.
data Puzzle { weights: List<Weight>, pairs: List<(Size, Size)>, leanings: List<F64> }

const restarts = 4
const steps_per_tile = 300
const most_steps = 3600
const first_temperature = 0.8
const last_temperature = 0.01

// The same arguments always give the same answer, so a board looks the same each time it's opened.
pub fn arrange(weights: [Weight], pairs: [(Size, Size)], seed: u32) -> Arrangement {
  require not weights.is_empty()

  var rng = random.new(seed)
  leanings = weights.map(_ => 0.1 * (rng.float() - 0.5))
  puzzle = Puzzle { weights: in_millionths(weights), pairs, leanings }
  var attempts = List<Arrangement>()
  for _ in 0..restarts { attempts.push(puzzle.anneal(edit rng)) }
  attempts.min_by(it => puzzle.cost(it)) else panic("there's always an attempt")
}

// Small numbers are quicker in a browser, and these are near enough to search with.
fn in_millionths(weights: [Weight]) -> List<Weight> {
  total = weights.sum()
  weights.map(weight => max(1, Int(i128(weight) * 1_000_000 / total)))
}

fn Puzzle.anneal(self, edit rng: Rng) -> Arrangement {
  var current = any_arrangement(@weights.size, edit rng)
  if current.cuts.is_empty() { return current }

  var cost = @cost(current), best = current, best_cost = cost
  steps = min(steps_per_tile * @weights.size, most_steps)
  for step in 0..steps {
    cooling = (last_temperature / first_temperature).pow(F64(step) / F64(steps))
    next = current.nudged(edit rng)
    next_cost = @cost(next)
    if rng.float() < ((cost - next_cost) / (first_temperature * cooling)).exp() {
      (current, cost) = (next, next_cost)
      if cost < best_cost { (best, best_cost) = (current, cost) }
    }
  }

  best
}

fn any_arrangement(size: Size, edit rng: Rng) -> Arrangement {
  var order: List<Size> = List.filled_by(size, at => at)
  rng.shuffle(edit order)
  Arrangement { order, cuts: List.filled_by(size - 1, _ => any_cut(edit rng)) }
}

fn any_cut(edit rng: Rng) -> Cut {
  Cut { rank: u16.wrap(rng.next()), is_upright: rng.chance(0.5) }
}

fn Arrangement.nudged(self, edit rng: Rng) -> Arrangement {
  var next = self
  (from, to, gap) = (rng.below(@order.size), rng.below(@order.size), rng.below(@cuts.size))
  match rng.below(5) {
    0 => next.order.swap(from, to)
    1 => next.cuts[gap].is_upright = not @cuts[gap].is_upright
    2 => next.cuts[gap] = any_cut(edit rng)
    else => {
      // A tile leaves with one of its cuts, and gets a new one where it lands.
      last_gap = @cuts.size - 1
      next.order.insert(to, next.order.remove(from))
      _ = next.cuts.remove((from - rng.below(2)).clamp(0, last_gap))
      next.cuts.insert((to - rng.below(2)).clamp(0, last_gap), any_cut(edit rng))
    }
  }

  next
}

// A pair that's apart costs more than any accent's shape, and than all but the thinnest of tiles.
fn Puzzle.cost(self, arrangement: Arrangement) -> F64 {
  tiles = tile(whole_board, arrangement.order.map(at => @weights[at]), arrangement.cuts)
  var places = List.filled(tiles.size, 0), cost = 0.0
  for place, at in arrangement.order {
    places[at] = place
    cost += awkwardness(tiles[place], is_accent(@weights[at], 1_000_000))
    cost += @leanings[at] * F64(tiles[place].left) / F64(board_width)
  }

  for (first, second) in @pairs {
    if not tiles[places[first]].touches(tiles[places[second]]) { cost += 1.5 }
  }

  cost
}

// An accent can be thin, since it has a callout. That's under the board, so lower is better, and
// so is lying flat, since the line down to the callout would hide an upright sliver.
fn awkwardness(tile: Rect, is_small: Bool) -> F64 {
  stretch = (F64(tile.width() + 1) / F64(tile.height() + 1)).ln()
  if is_small {
    min(max(0.16 * stretch, -0.24 * stretch), 1.0)
      + 0.35 * F64(board_height - tile.bottom) / F64(board_height)
  } else {
    0.14 * stretch * stretch
  }
}

// An accent has less than a hundredth of the room.
pub fn is_accent(area: Weight, total: Int) -> Bool {
  claim result == (100 * area < total)

  area <= (total - 1) / 100
}
