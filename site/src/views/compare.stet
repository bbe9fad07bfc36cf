// A room's schemes, side by side.
import fields
import extra/data_table
import ../board { BoardPlan }
import ../coverage { Finish, finish_of }
import ../room { Room, Scheme }
import ../studio
import ../tone { tone_of }
import ./figure { Figure }
import ./finishes { Chip, material_title }
import ./neighbors { Neighbors }
import ./running_head { RunningHead }
import ./schemes { Choice }

pub view Compare(room: Room, on.edit) {
  fn edit_scheme(id: Int) {
    studio.show_scheme(id)
    on.edit()
  }

  <div class="compare">
    <div class="boards">
      for id, _ in room.schemes key id {
        <Candidate room={room} id={id} on.edit={edit_scheme(id)}/>
      }
      if room.schemes.size == 1 {
        <div class="empty">
          <p>
            "This room has only one scheme. Copy it and change a material or two, and they'll be side by side here."
          </p>
          <button
            on.click={
              studio.copy_scheme()
              on.edit()
            }
          >
            "New scheme"
          </button>
        </div>
      }
    </div>
    if room.schemes.size > 1 { <Differences room={room}/> }
  </div>
}

view Candidate(room: Room, id: Int, on.edit) {
  live scheme = room.schemes[id]
  live left_out = room.surfaces.filter((it, _) => @scheme.left_out.has(it)).map((_, it) => it.name)
  live plan = BoardPlan.of(studio.library, room, @scheme)
  live board = @plan.board()

  <section class="paper" aria-label={@scheme.name}>
    <RunningHead>
      view heading() {
        <header>
          <h2>{@scheme.name}</h2>
          <button class="ghost small" aria-label="Edit {@scheme.name}" on.click={on.edit()}>
            "Edit"
          </button>
          <Choice room={room} id={id}/>
          <Whose room={room}/>
        </header>
      }
      <Figure board={@board} coverings={@plan.coverings}/>
      <footer>
        if not @left_out.is_empty() { <p class="left-out">"Left out: {@left_out.join(", ")}"</p> }
        if tone_of(studio.library, @plan.coverings) is some(tone) {
          <p class="tone">
            <span class="swatch" style.background-color="{tone.color}"></span>
            "Overall tone, reflecting about {tone.reflectance.to_fixed(0)}% of light"
          </p>
        }
        <Neighbors board={@board} coverings={@plan.coverings}/>
      </footer>
    </RunningHead>
  </section>
}

// On screen, the bars at the top say this.
view Whose(room: Room) {
  <p class="whose print-only">"{room.name} · {studio.project.name}"</p>
}

pub data SurfaceRow { id: Int, name: Text, area: Int }
pub SurfaceRow is fields.Fields

view Differences(room: Room) {
  live rows =
    room.surfaces.map((id, it) => SurfaceRow { id, name: it.name, area: it.measure.net_area() })
  live columns = [data_table.column("name", "Surface"), data_table.column("area", "Net area")]
    + room.schemes.map((id, it) => data_table.column("{id}", it.name, has_data: false))
  live table = data_table.table(@rows, row => "{row.id}", @columns, is_paged: false)

  <section class="paper differences">
    <RunningHead>
      view heading() {
        <hgroup>
          <h2>"Surface by surface"</h2>
          <p>"Bold marks what differs from {room.chosen().name}, the chosen scheme."</p>
          <Whose room={room}/>
        </hgroup>
      }
      <data_table.Table
        table={@table}
        label="Surface by surface"
        empty="This room has no surfaces yet."
      >
        view cell(row, field) {
          match field {
            "name" => "{row.name}"
            "area" => "{studio.units.area_text(row.area)}"
            else => if field.to_int() is some(id) {
              <FinishCell room={room} scheme_id={id} surface_id={row.id}/>
            }
          }
        }
      </data_table.Table>
    </RunningHead>
  </section>
}

// It's none if the scheme leaves the surface out.
fn finish_in(scheme: Scheme, surface_id: Int) -> Finish? {
  if scheme.left_out.has(surface_id) { none } else { finish_of(studio.library, scheme, surface_id) }
}

view FinishCell(room: Room, scheme_id: Int, surface_id: Int) {
  finish = finish_in(room.schemes.get(scheme_id) else return, surface_id)

  <span class="finish" class.differs={finish != finish_in(room.chosen(), surface_id)}>
    if finish is some(it) {
      <Chip finish={it}/>
      if it is :material(code) { {material_title(code)} } else { "No material" }
    } else {
      "Left out"
    }
  </span>
}
