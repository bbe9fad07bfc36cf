// What's printed, in full or as a client copy: a sheet for each room's chosen scheme, and then the
// schedule.
import icons { Icon }
import ../board { BoardPlan }
import ../coverage { Covering, Finish, area_under, coverings_of, total_area }
import ../room { Room }
import ../schedule { Line, Usage, schedule }
import ../studio
import ../units { percent_text }
import ./figure { Figure }
import ./finishes { Chip, code_text }
import ./neighbors { Neighbors }
import ./running_head { RunningHead }
import ./schedule_table { ScheduleSheet }

// It's kept here so that it outlasts a visit to another screen, and only this screen can read it.
var is_client_copy = false

pub view Print() {
  <div class="desk">
    <div class="desk-bar">
      <p>
        "A landscape sheet for each room's chosen scheme, and then the schedule. To send it, print to PDF."
      </p>
      <ClientCopyBox/>
      <button class="primary" on.click={Window.print()}>
        <Icon name={icons.printer}/>"Print boards"
      </button>
    </div>
    for id, room in studio.project.rooms key id {
      if room.surfaces.any((it, _) => not room.chosen().left_out.has(it)) {
        <RoomSheet room={room}/>
      }
    }
    <ScheduleSheet is_sortable={false} is_client_copy={@is_client_copy}/>
  </div>
}

view ClientCopyBox() {
  // Ticking it doesn't change the project, add a step for Undo or save anything.
  claim studio.change never called
  claim never uses Storage

  <label class="client-copy">
    <input type="checkbox" checked={edit @is_client_copy}/>"Client copy"
  </label>
}

view RoomSheet(room: Room) {
  live to_finish = coverings_of(studio.library, room, room.chosen(), :to_finish)
  live plan = BoardPlan.of(studio.library, room, room.chosen())
  live board = @plan.board()

  <section class="paper sheet room-sheet" aria-label={room.name}>
    <RunningHead>
      view heading() {
        <header>
          <hgroup><h2>{room.name}</h2><p>{room.chosen().name}</p></hgroup>
          <p class="project">{studio.project.name}</p>
        </header>
      }
      <div class="spread">
        <div class="board">
          <Figure board={@board} coverings={@plan.coverings} is_client_copy={@is_client_copy}/>
          <Neighbors board={@board} coverings={@plan.coverings} is_client_copy={@is_client_copy}/>
        </div>
        <Key in_view={@plan.coverings} to_finish={@to_finish}/>
      </div>
    </RunningHead>
  </section>
}

// The room's own part of the schedule, keyed to its board.
view Key(in_view: List<Covering>, to_finish: List<Covering>) {
  live total = total_area(in_view)
  live lines = schedule(studio.library, [Usage { room: "", coverings: to_finish }])

  // The note follows the key, and takes the last line with it if it runs on. But a line that may
  // fill a page can't go with it, so then the note comes first, beside the board.
  live has_tall_line =
    @lines.any(it => it.material.name.size + note_of(it, @is_client_copy).size >= tall_line_letters)

  <div class="legend">
    if @has_tall_line { <Basis total={@total}/> }
    <ul class="key">
      for line in @lines {
        <KeyLine
          finish={:material(line.code)}
          name={line.material.name}
          note={note_of(line, @is_client_copy)}
          in_view={area_under(in_view, :material(line.code))}
          to_finish={line.area}
          total={@total}
        />
      }
      for it in to_finish {
        if it.finish is :bare(_) {
          <KeyLine
            finish={it.finish}
            name="No material yet"
            note={it.surface}
            in_view={area_under(in_view, it.finish)}
            to_finish={it.area}
            total={@total}
          />
        }
      }
    </ul>
    if not @has_tall_line { <Basis total={@total}/> }
  </div>
}

// With fewer letters than this, even the widest, a line leaves room on its page for the note.
const tall_line_letters = 400

fn note_of(line: Line, hides_product: Bool) -> Text {
  surfaces = line.places.flat_map(it => it.surfaces).join(", ")
  if hides_product or line.material.product.is_empty() {
    surfaces
  } else {
    "{surfaces} · {line.material.product}"
  }
}

view Basis(total: Int) {
  if @is_client_copy { return }

  <p class="basis">
    "Swatches are in proportion to {studio.units.area_text(total)} in view, with doors and windows subtracted."
  </p>
}

view KeyLine(finish: Finish, name: Str, note: Str, in_view: Int, to_finish: Int, total: Int) {
  <li>
    <Chip finish={finish}/>
    <b>{code_text(finish)}</b>
    <div class="what">{name}<small>{note}</small></div>
    if not @is_client_copy {
      <div class="amount">
        {studio.units.area_text(in_view)}
        if in_view != to_finish { " in view" }
        <small>{percent_text(in_view, total)}</small>
        if in_view != to_finish { "{studio.units.area_text(to_finish)} to finish" }
      </div>
    }
  </li>
}
