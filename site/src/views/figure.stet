// Draws a board, with its callouts underneath. Everything is placed in percentages, so the same
// markup keeps its proportions on a phone, on a wide screen and on paper.
import ../arrange { is_accent }
import ../board { Board, Tile }
import ../callouts { callouts_of, largest_side }
import ../coverage { Covering }
import ../leaders { Hung, hang }
import ../rect { Rect, board_height, board_width }
import ../units { percent_text }
import ./finishes { Fill, code_text, name_of, title_of }

// Patterns are drawn for a board that's 1200 pixels wide.
fn pixels(length: Int) -> F64 { F64(length) / 1000.0 }

// As a percentage of the board's width, which is what CSS's cqw measures here.
fn across(length: Int) -> F64 { 100.0 * F64(length) / F64(board_width) }

// How much of its label a tile has room for.
type LabelSize = full | short | tiny

fn label_size(rect: Rect) -> LabelSize {
  (width, height) = (pixels(rect.width()), pixels(rect.height()))
  if (width >= 150.0 and height >= 90.0) or (width >= 300.0 and height >= 50.0) { return :full }
  if (width >= 90.0 and height >= 90.0) or (width >= 130.0 and height >= 50.0) { return :short }
  :tiny
}

// `cover` is drawn over each tile, and over each callout.
pub view Figure(
  board: Board,
  coverings: List<Covering>,
  shows_joins: Bool = false,
  is_client_copy: Bool = false,
  cover: view(Tile),
) {
  live total = board.total_area()

  // In a steady order, tiles glide to their new places, and Tab follows the list of surfaces.
  live tiles =
    board.tiles.sorted_by(tile => coverings.find_where(it => it.finish == tile.finish) else 0)
  live callouts = hang(callouts_of(board))
  live height = @callouts.map(it => it.corner.y + largest_side).max() else board_height

  <div class="figure" style.aspect-ratio="{board_width} / {@height}">
    for tile in @tiles {
      title = title_of(tile.finish, coverings)
      <Over
        tile={tile}
        class="tile"
        role="group"
        aria-label={
          if is_client_copy { title } else { "{title}, {percent_text(tile.area, @total)}" }
        }
      >
        <Fill
          finish={tile.finish}
          width={pixels(tile.rect.width())}
          height={pixels(tile.rect.height())}
        />
        cover(tile)
      </Over>
    }
    <svg class="lines" viewBox="0 0 {pixels(board_width)} {pixels(@height)}" aria-hidden="true">
      for it in @callouts key it.callout.tile.finish { <Leader hung={it}/> }
    </svg>
    for tile in @tiles {
      if is_accent(tile.area, @total) { continue }
      <Over tile={tile} class="label" aria-hidden="true">
        <span class="tag {label_size(tile.rect).name}" class.bare={tile.finish is :bare(_)}>
          <b>{code_text(tile.finish)}</b>
          <span class="name">{name_of(tile.finish, coverings)}</span>
          if not is_client_copy {
            <span class="share">{percent_text(tile.area, @total)}</span>
          }
        </span>
      </Over>
    }
    if shows_joins {
      <svg class="lines" viewBox="0 0 {pixels(board_width)} {pixels(@height)}" aria-hidden="true">
        <Joins board={board}/>
      </svg>
    }
    for it in @callouts key it.callout.tile.finish {
      <Enlarged
        hung={it}
        name={name_of(it.callout.tile.finish, coverings)}
        total={@total}
        is_client_copy={is_client_copy}
      >
        cover(it.callout.tile)
      </Enlarged>
    }
  </div>
}

// A box in the tile's place.
view Over(tile: Tile, children: view(), ...div) {
  <div
    style.left="{across(tile.rect.left)}cqw"
    style.top="{across(tile.rect.top)}cqw"
    style.width="{across(tile.rect.width())}cqw"
    style.height="{across(tile.rect.height())}cqw"
    ...
  >
    children()
  </div>
}

view Enlarged(hung: Hung, name: Str, total: Int, is_client_copy: Bool, children: view()) {
  callout = hung.callout
  side = callout.enlargement.side

  <div
    class="callout"
    style.left="{across(hung.corner.x)}cqw"
    style.top="{across(hung.corner.y)}cqw"
    style.width="{across(hung.width)}cqw"
  >
    <div class="enlarged" style.width="{across(side)}cqw" style.height="{across(side)}cqw">
      <Fill finish={callout.tile.finish} width={pixels(side)} height={pixels(side)}/>
      children()
    </div>
    <p>
      <b>{code_text(callout.tile.finish)}</b>
      <span class="name">{name}</span>
      if is_client_copy {
        // Without this word, a client would take the callout for the accent's true size.
        <em>"Enlarged"</em>
      } else {
        <span class="share">"{percent_text(callout.tile.area, total)} of room"</span>
        <em>"Enlarged ×{callout.enlargement.times.with_commas()} in area"</em>
      }
    </p>
  </div>
}

// Runs from an accent's true tile to its callout.
view Leader(hung: Hung) {
  pin = hung.callout.stem.pin
  path = "M{hung.line.map(it => "{pixels(it.x)} {pixels(it.y)}").join("L")}"

  <path class="halo" d={path}/>
  <path class="leader" d={path}/>
  <circle class="pin" cx={pixels(pin.x)} cy={pixels(pin.y)} r="4"/>
}

// A stitch across each edge where neighbors touch, and a dashed line between those that don't.
view Joins(board: Board) {
  for at, pair in board.together key at {
    (a, b) = (pair.first.rect, pair.second.rect)
    x = pixels(max(a.left, b.left) + min(a.right, b.right)) / 2.0
    y = pixels(max(a.top, b.top) + min(a.bottom, b.bottom)) / 2.0
    path = if a.overlap(b).0 == 0 { "M{x - 11.0} {y}h22" } else { "M{x} {y - 11.0}v22" }
    <path class="stitch-halo" d={path}/>
    <path class="stitch" d={path}/>
  }
  for at, pair in board.apart key at {
    path = "M{middle_of(pair.first.rect)}L{middle_of(pair.second.rect)}"
    <path class="halo" d={path}/>
    <path class="missed" d={path}/>
  }
}

fn middle_of(rect: Rect) -> Text {
  "{pixels(rect.left + rect.right) / 2.0} {pixels(rect.top + rect.bottom) / 2.0}"
}
