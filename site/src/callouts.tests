import ./helpers/geometry { board_of }

type Small = Int where 1 <= it <= 60

test "only what's under a hundredth of the room is enlarged" {
  callouts = callouts_of(board_of([9791, 100, 99, 10])).sorted_by(it => it.tile.area)
  expect callouts.map(it => (it.tile.area, it.enlargement.times)) == [(10, 20), (99, 2)]
}

test "every accent gets a place of its own" (small: List<Small>) {
  accents = small[..min(small.size, 14)]
  callouts = callouts_of(board_of([10_000] + accents.map(it => Int(it))))
  expect Set.of(callouts.map(it => it.tile.finish)).size == accents.size
  expect Set.of(callouts.map(it => (it.column, it.row))).size == accents.size
  expect callouts.all(it => 0 <= it.column < columns_for(accents.size))
}
