// What explains a printed board: its key, and the note that says what the swatches are in
// proportion to.
import ../sheet_key { KeyLine }
import ../studio
import ../units { Area, percent_text }
import ./finishes { Chip, code_text }

// The note must never have a page to itself. The key's lines and the note flow like the words of a
// paragraph, so CSS's `widows` sets how few of their rows may start a page.
// - After the key, the note may be alone in the last row, so it takes the row before with it.
// - A line that may fill a page couldn't go with it, so then it comes first, beside the board.
// - A client copy has no note.
table NotePlace | widows: Int {
  after_key     | 2
  before_key    | 1
  nowhere       | 1
}

fn place_for_note(lines: [KeyLine], is_client_copy: Bool) -> NotePlace {
  if is_client_copy { return :nowhere }
  if lines.any(may_fill_a_page) { :before_key } else { :after_key }
}

// Nothing can measure a line before it's on paper, so its height is judged by its length. With
// fewer letters than this, even the widest, it leaves room on its page for the note.
const tall_line_letters = 400

// A bare surface's line has just that one name, which a form keeps short.
fn may_fill_a_page(line: KeyLine) -> Bool {
  material = line.material else return false
  material.name.size + small_print(line).size >= tall_line_letters
}

// What goes under a line's name.
fn small_print(line: KeyLine, is_client_copy: Bool = false) -> Text {
  surfaces = line.surfaces.join(", ")
  product = line.material?.product else ""
  if is_client_copy or product.is_empty() { surfaces } else { "{surfaces} · {product}" }
}

// `total` is the area in view on the whole board.
pub view Legend(lines: List<KeyLine>, total: Area, is_client_copy: Bool) {
  place = place_for_note(lines, is_client_copy)

  <div class="legend" style.widows="{place.widows}">
    if place is :before_key { <ProportionNote total={total}/> }
    <ul class="key">
      for line in lines {
        <Line line={line} total={total} is_client_copy={is_client_copy}/>
      }
    </ul>
    if place is :after_key { <ProportionNote total={total}/> }
  </div>
}

view Line(line: KeyLine, total: Area, is_client_copy: Bool) {
  areas_differ = line.in_view != line.to_finish

  <li>
    <Chip finish={line.finish}/>
    <b>{code_text(line.finish)}</b>
    <div class="what">
      {line.material?.name else "No material yet"}
      <small>{small_print(line, is_client_copy: is_client_copy)}</small>
    </div>
    if not is_client_copy {
      <div class="amount">
        {studio.units.area_text(line.in_view)}
        if areas_differ { " in view" }
        <small>{percent_text(line.in_view, total)}</small>
        if areas_differ { "{studio.units.area_text(line.to_finish)} to finish" }
      </div>
    }
  </li>
}

view ProportionNote(total: Area) {
  <p class="proportion-note">
    "Swatches are in proportion to {studio.units.area_text(total)} in view, with doors and windows subtracted."
  </p>
}
