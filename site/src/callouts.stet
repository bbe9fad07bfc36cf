// Enlarged copies of the accents, which hang under the board. An accent keeps its true tile too.
import ./arrange { is_accent }
import ./board { Board, Tile }
import ./coverage { Finish }
import ./rect { whole_board }
import ./stems { Stem, stems_for }
import ./tiling { Weight }

pub const largest_side = 140_000

// A square that has `times` the area that the accent has on the board.
pub data Enlargement { times: Int, side: Int }

pub data Callout { tile: Tile, enlargement: Enlargement, column: Int, row: Int, stem: Stem }

// Whether the square is as large as its label says, to the nearest unit of its side.
spec fn is_truthful(it: Enlargement, area: Int, total: Int) -> Bool {
  labeled = it.times * whole_board.area() * area
  it.times >= 2 and it.side * it.side * total <= labeled < (it.side + 1) * (it.side + 1) * total
}

// Enlarges by a whole number, so that the label is exact.
fn enlarge(area: Weight, total: Weight) -> Enlargement {
  require is_accent(area, total)
  claim is_truthful(result, area, total) and result.side <= largest_side

  share = i128(whole_board.area()) * area
  times = i128(largest_side * largest_side) * total / share
  Enlargement { times: Int(times), side: Int(times * share / total).isqrt() }
}

// With many rows, there's one column fewer, to leave room for the lines between them.
pub fn columns_for(callouts: Int) -> Int {
  if callouts <= 12 { 4 } else { 3 }
}

// They're in the order of their stems' feet. Within a column, the first goes lowest, since its line
// passes to the left of the others.
pub fn callouts_of(board: Board) -> List<Callout> {
  spec room_area = board.tiles.sum(it => it.area)

  // Every accent has a callout, and nothing else does.
  claim is_permutation(
    result.map(it => it.tile),
    board.tiles.filter(it => 100 * it.area < room_area),
  )
  claim every it in result { is_truthful(it.enlargement, it.tile.area, room_area) }

  // None is hidden behind another, or off the side of the board.
  claim every it in result {
    0 <= it.column < columns_for(result.size)
      and it.row >= 0
      and it.enlargement.side <= largest_side
  }

  claim every later in 0..result.size {
    every earlier in 0..later {
      (result[earlier].column, result[earlier].row) != (result[later].column, result[later].row)
    }
  }

  total = board.total_area()
  small = board.tiles.filter(it => is_accent(it.area, total))
  stems = stems_by_finish(small)
  accents = small.sorted_by(it => stems[it.finish].foot.x)
  columns = columns_for(accents.size)
  rows = accents.size.ceil_div(columns)

  var callouts = List<Callout>(), next_column = 0
  for at, tile in accents {
    invariant callouts.map(it => it.tile) == accents[..at]
    invariant every it in callouts { 0 <= it.column < columns and it.row >= 0 }
    invariant every done, it in callouts {
      if rows > 1 {
        min(it.column * rows + rows, accents.size) - 1 - it.row == done
      } else {
        it.column < next_column
      }
    }

    // A single row has room to spare, so each can hang near its tile.
    stem = stems[tile.finish]
    nearest = stem.foot.x * columns / whole_board.width()
    column = if rows > 1 {
      at / rows
    } else {
      nearest.clamp(next_column, columns - accents.size + at)
    }

    next_column = column + 1

    row = if rows > 1 { min(column * rows + rows, accents.size) - 1 - at } else { 0 }
    callouts.push(Callout { tile, enlargement: enlarge(tile.area, total), column, row, stem })
  }

  callouts
}

fn stems_by_finish(tiles: [Tile]) -> Map<Finish, Stem> {
  stems = stems_for(tiles.map(it => it.rect))
  Map.of_pairs(List.filled_by(tiles.size, at => (tiles[at].finish, stems[at])))
}
