// Where callouts hang, and the rest of each one's line: along a track under the board, and then
// down a lane. Lines keep their order from left to right all the way, so none crosses another.
import ./callouts { Callout, columns_for, largest_side }
import ./rect { board_height, board_width }
import ./stems { Point }

// `corner` is the square's, and `width` is for the square and its words.
pub data Hung { callout: Callout, corner: Point, width: Int, line: List<Point> }

const row_height = largest_side + 16_000
const least_gap = 44_000
const margin = 16_000

// Tracks and lanes are this far apart, until there are too many for the room that they have.
const pitch = 12_000
const most_track_depth = 150_000

// The callouts must be as `callouts_of` returns them.
pub fn hang(callouts: [Callout]) -> List<Hung> {
  level = (callouts.first() else return []).stem.foot.y
  columns = columns_for(callouts.size)
  column_width = board_width / columns

  // Lanes run down the left of a column, in what its squares and their words don't need.
  lanes_needed = max(1, callouts.size.ceil_div(columns) - 1)
  lane_pitch = min(pitch, (if columns == 4 { 20_000 } else { 84_000 }) / lanes_needed)
  indent = 4000 + lanes_needed * lane_pitch
  lefts = callouts.map(it => it.column * column_width + indent)
  lanes = List.filled_by(callouts.size, at => lane_of(callouts[at], lefts[at], lane_pitch))

  tracks = tracks_for(callouts.map(it => it.stem.foot.x), lanes)
  deepest = tracks.max() else 0
  track_pitch = min(pitch, most_track_depth / max(1, deepest))
  first_top = max(board_height + least_gap, level + deepest * track_pitch + margin)

  List.filled_by(callouts.size, at => {
    (callout, lane, track) = (callouts[at], lanes[at], level + tracks[at] * track_pitch)
    corner = Point { x: lefts[at], y: first_top + callout.row * row_height }
    middle = corner.y + callout.enlargement.side / 2
    ending: List<Point> = if callout.row == 0 {
      [Point { x: lane, y: corner.y }]
    } else {
      [Point { x: lane, y: middle }, Point { x: corner.x, y: middle }]
    }

    start = [
      callout.stem.pin,
      callout.stem.foot,
      Point { x: callout.stem.foot.x, y: track },
      Point { x: lane, y: track },
    ]
    Hung { callout, corner, width: column_width - indent, line: start + ending }
  })
}

// A line comes down on to a square in the first row, and passes beside those to reach a lower one.
fn lane_of(callout: Callout, left: Int, lane_pitch: Int) -> Int {
  if callout.row > 0 { return left - callout.row * lane_pitch }

  (foot, side) = (callout.stem.foot.x, callout.enlargement.side)
  if left + margin <= foot <= left + side - margin { foot } else { left + side / 2 }
}

// A line turns one track lower than its neighbor, if it has to pass under that one's foot.
fn tracks_for(feet: [Int], lanes: [Int]) -> List<Int> {
  var tracks = List.filled(feet.size, 0)
  for at in 1..feet.size {
    if lanes[at] < feet[at] and lanes[at] < feet[at - 1] + pitch and lanes[at - 1] < feet[at - 1] {
      tracks[at] = tracks[at - 1] + 1
    }
  }

  for at in reverse 0..feet.size - 1 {
    if lanes[at] > feet[at] and lanes[at] > feet[at + 1] - pitch and lanes[at + 1] > feet[at + 1] {
      tracks[at] = tracks[at + 1] + 1
    }
  }

  tracks
}
