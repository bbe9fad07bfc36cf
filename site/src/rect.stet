// Places on the board, in whole units that are far too fine to see.

pub const board_width = 1_200_000
pub const board_height = 800_000

// An edge has to be shared for about this far before the eye takes two swatches as side by side.
const least_contact = board_height / 25

pub type Coordinate = Int where 0 <= it <= board_width

pub data Rect { left: Coordinate, top: Coordinate, right: Coordinate, bottom: Coordinate }
  where left <= right and top <= bottom

pub const whole_board = Rect { left: 0, top: 0, right: board_width, bottom: board_height }

pub fn Rect.width(self) -> Coordinate { @right - @left }

pub fn Rect.height(self) -> Coordinate { @bottom - @top }

pub fn Rect.area(self) -> Int {
  claim result == (@right - @left) * (@bottom - @top)

  @width() * @height()
}

pub spec fn is_inside(inner: Rect, outer: Rect) -> Bool {
  outer.left <= inner.left
    and inner.right <= outer.right
    and outer.top <= inner.top
    and inner.bottom <= outer.bottom
}

pub spec fn are_clear(a: Rect, b: Rect) -> Bool {
  a.right <= b.left or b.right <= a.left or a.bottom <= b.top or b.bottom <= a.top
}

// Whether the two share a good stretch of edge. For a tiny tile, half of its length is enough.
pub fn Rect.touches(self, other: Rect) -> Bool {
  // A gap or a corner never counts, and a long shared edge always does.
  spec across = min(@right, other.right) - max(@left, other.left)
  spec down = min(@bottom, other.bottom) - max(@top, other.top)
  claim if result { min(across, down) == 0 and max(across, down) > 0 }
  claim if min(across, down) == 0 and max(across, down) >= 32_000 { result }

  (wide, tall) = @overlap(other)
  enough = min(least_contact, min(@length(), other.length()) / 2)
  min(wide, tall) == 0 and max(wide, tall) >= max(enough, 1)
}

fn Rect.length(self) -> Coordinate { max(@width(), @height()) }

// How far the two overlap, across and down. A gap between them is negative.
pub fn Rect.overlap(self, other: Rect) -> (Int, Int) {
  (
    min(@right, other.right) - max(@left, other.left),
    min(@bottom, other.bottom) - max(@top, other.top),
  )
}
