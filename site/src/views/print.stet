// What the client is given: a sheet for each room's chosen scheme, and then the schedule.
import icons { Icon }
import ../board { compose }
import ../coverage { Covering, Finish, coverings_of, total_area }
import ../room { Room }
import ../schedule { Usage, schedule }
import ../studio
import ../units { percent_text }
import ./figure { Figure }
import ./finishes { Chip, code_text }
import ./neighbors { Neighbors }
import ./running_head { RunningHead }
import ./schedule_table { ScheduleSheet }

pub view Print() {
  <div class="desk">
    <div class="desk-bar">
      <p>
        "A landscape sheet for each room's chosen scheme, and then the schedule. To send it, print to PDF."
      </p>
      <button class="primary" on.click={Window.print()}>
        <Icon name={icons.printer}/>"Print boards"
      </button>
    </div>
    for id, room in studio.project.rooms key id {
      if not room.surfaces.is_empty() { <RoomSheet room={room}/> }
    }
    <ScheduleSheet is_sortable={false}/>
  </div>
}

view RoomSheet(room: Room) {
  live coverings = coverings_of(studio.library, room, room.chosen())
  live board = compose(@coverings, room.meetings, room.chosen().seed)

  <section class="paper sheet room-sheet" aria-label={room.name}>
    <RunningHead>
      view heading() {
        <header>
          <hgroup><h2>{room.name}</h2><p>{room.chosen().name}</p></hgroup>
          <p class="project">{studio.project.name}</p>
        </header>
      }
      <div class="spread">
        <div class="board">
          <Figure board={@board} coverings={@coverings}/>
          <Neighbors board={@board} coverings={@coverings}/>
        </div>
        <Key coverings={@coverings}/>
      </div>
    </RunningHead>
  </section>
}

// The room's own part of the schedule, keyed to its board.
view Key(coverings: List<Covering>) {
  live total = total_area(coverings)
  live lines = schedule(studio.library, [Usage { room: "", coverings }])

  <div>
    <ul class="key">
      for line in @lines {
        surfaces = line.places.flat_map(it => it.surfaces).join(", ")
        <KeyLine
          finish={:material(line.code)}
          name={line.material.name}
          note={
            if line.material.product.is_empty() {
              surfaces
            } else {
              "{surfaces} · {line.material.product}"
            }
          }
          area={line.area}
          total={@total}
        />
      }
      for it in coverings {
        if it.finish is :bare(_) {
          <KeyLine
            finish={it.finish}
            name="No material yet"
            note={it.surface}
            area={it.area}
            total={@total}
          />
        }
      }
    </ul>
    <p class="basis">
      "Swatches are in proportion to {studio.units.area_text(@total)} of surfaces, with doors and windows subtracted."
    </p>
  </div>
}

view KeyLine(finish: Finish, name: Str, note: Str, area: Int, total: Int) {
  <li>
    <Chip finish={finish}/>
    <b>{code_text(finish)}</b>
    <div class="what">{name}<small>{note}</small></div>
    <div class="amount">
      {studio.units.area_text(area)}<small>{percent_text(area, total)}</small>
    </div>
  </li>
}
