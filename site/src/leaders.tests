import random
import ./board { Board }
import ./callouts { callouts_of }
import ./helpers/geometry { board_of, gap_between }
import ./helpers/projects { largest_area, smallest_area }
import ./room { Meeting }

// Checks that each line joins its tile to its square and runs into no other, and returns the least
// gap between two lines.
fn least_gap_on(board: Board) -> F64 {
  hung = hang(callouts_of(board))
  var least = 1.0e9
  for at, it in hung {
    (rect, pin, end) = (it.callout.tile.rect, it.line[0], it.line[it.line.size - 1])
    side = it.callout.enlargement.side
    expect rect.left <= pin.x <= rect.right and rect.top <= pin.y <= rect.bottom
    expect it.corner.x <= end.x <= it.corner.x + side and it.corner.y <= end.y <= it.corner.y + side
    expect it.line.all(point => 0 <= point.x <= board_width)

    (left, right, top, bottom) =
      (it.corner.x, it.corner.x + it.width, it.corner.y, it.corner.y + largest_side)
    outline = [(left, top), (right, top), (right, bottom), (left, bottom), (left, top)].map(
      ((x, y)) => Point { x, y }
    )
    for other_at, other in hung {
      if other_at != at { expect gap_between(other.line, outline) >= 2.0 }
      if other_at < at { least = min(least, gap_between(it.line, other.line)) }
    }
  }

  least
}

fn any_board(accents: Int, smallest: Int, seed: Int) -> Board {
  var rng = random.new(seed)
  areas = List.filled_by(1 + rng.below(6), _ => 1_000_000 + rng.below(3_000_000))
  small = List.filled_by(
    accents,
    _ => max(smallest, areas.sum() / 101 / (1 + rng.below(1 << rng.below(12)))),
  )
  meetings = List.filled_by(rng.below(accents + 1), at => Meeting {
    first: rng.below(areas.size + at),
    second: areas.size + at,
  })

  board_of(areas + small, meetings: meetings, seed: u32(seed))
}

// A line is 1.3 pixels wide, and a pin is 10 across.
test "six trims' lines keep well apart however the board is arranged" {
  expect least_gap_on(board_of([5000] + List.filled(6, 9), seed: u32(each(0..20)))) >= 11.9
}

test "accents of everyday sizes have lines that keep apart" {
  set_time_limit(120s)
  accents = each(2, 5, 6, 9, 12, 13, 20)
  for seed in 0..8 { expect least_gap_on(any_board(accents, 8000, seed)) >= 3.0 }
}

// These run down to specks, whose pins can be nearer together than a line is wide.
test "no two lines cross, however many accents there are and however small" {
  set_time_limit(120s)
  accents = each(5, 8, 12, 13, 40)
  for seed in 0..6 { expect least_gap_on(any_board(accents, 1, seed)) > 0.0 }
}

test "a room can be nothing but accents" {
  set_time_limit(120s)
  expect least_gap_on(board_of(List.filled(110, 1))) > 0.0
}

test "accents that are too small to have a place of their own still get lines" {
  board = board_of([largest_area] + List.filled(6, smallest_area))
  expect hang(callouts_of(board)).size == 6
}
