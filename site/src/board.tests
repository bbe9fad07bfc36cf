import ./helpers/geometry { board_of, coverings_with }
import ./helpers/projects { largest_area, smallest_area }

fn meetings_of(pairs: [(Int, Int)]) -> List<Meeting> {
  pairs.map(((first, second)) => Meeting { first, second })
}

test "an empty room has an empty board, and a room with one finish has one tile" {
  expect compose([], [], 0) == Board {}
  expect board_of([7]).tiles.map(it => it.rect) == [whole_board]
}

test "surfaces with the same material share a tile, and meeting itself isn't a pair" {
  var coverings = coverings_with([10, 20, 10])
  coverings[2].finish = coverings[0].finish
  board = compose(coverings, meetings_of([(0, 1), (0, 2), (1, 2)]), 0)
  expect board.tiles.map(it => it.rect.area()) == [480_000_000_000, 480_000_000_000]
  expect board.together.size == 1 and board.apart.is_empty()
}

test "a ring of neighbors is kept together" {
  ring = meetings_of([(0, 1), (1, 2), (2, 3), (3, 4), (4, 5), (5, 6), (6, 7), (0, 7)])
  board = board_of([40, 9, 22, 5, 14, 3, 18, 7], meetings: ring, seed: u32(each(0..5)))
  expect board.together.size == 8 and board.apart.is_empty()
}

// Four rectangles can't all touch each other, so eight of these ten pairs is the best there is.
test "of five finishes that all meet, two pairs are listed as apart" {
  all = meetings_of([
    (0, 1), (0, 2), (0, 3), (0, 4), (1, 2), (1, 3), (1, 4), (2, 3), (2, 4), (3, 4),
  ])
  board = board_of([30, 25, 20, 15, 10], meetings: all, seed: u32(each(0..5)))
  expect (board.together.size, board.apart.size) == (8, 2)
}

test "the largest surface and the smallest can share a board" {
  meetings = meetings_of([(0, 1), (1, 2)])
  board = board_of([largest_area, smallest_area, smallest_area], meetings: meetings)
  expect board.tiles.size == 3 and board.together.size + board.apart.size == 2
}

// Slivers would be squarer huddled together, and the search once preferred that to their neighbors.
test "the tiniest accents still go beside what they meet" {
  meetings = meetings_of([(0, 1), (1, 2), (0, 3), (1, 4), (2, 5)])
  board = board_of([50_000, 30_000, 20_000, 5, 4, 3], meetings: meetings, seed: u32(each(0..5)))
  expect board.apart.is_empty()
}

// Only a board's seed is saved, so a change to the search would move boards that clients have seen.
test "a saved board keeps its arrangement" {
  pairs = List.filled_by(11, at => (at, at + 1)) + List.filled_by(9, at => (at, at + 3))
  board = board_of([40, 9, 22, 5, 14, 3, 18, 7, 30, 11, 2, 26], meetings: meetings_of(pairs))
  expect board.tiles.map(it => (it.area, it.rect.left, it.rect.top)) == [
    (30, 0, 0), (14, 533951, 0), (9, 783129, 0), (26, 0, 288435), (7, 260916, 288435),
    (2, 260916, 467482), (11, 260916, 518638), (3, 461621, 288435), (18, 461621, 361515),
    (22, 672362, 288435), (5, 672362, 705265), (40, 943315, 0),
  ]
}
