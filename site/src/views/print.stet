// What's printed, in full or as a client copy: a sheet for each room's chosen scheme, and then the
// schedule.
import icons { Icon }
import ../board { BoardPlan }
import ../coverage { coverings_of }
import ../room { Room }
import ../sheet_key { key_of }
import ../studio
import ./figure { Figure }
import ./legend { Legend }
import ./neighbors { Neighbors }
import ./running_head { RunningHead }
import ./schedule_table { ScheduleSheet }

// It's kept here so that it outlasts a visit to another screen, and only this screen can read it.
// Each sheet is given it as a parameter.
var is_client_copy = false

pub view Print() {
  <div class="desk">
    <div class="desk-bar">
      <p>
        "A landscape sheet for each room's chosen scheme, and then the schedule. To send it, print to PDF."
      </p>
      <ClientCopyBox/>
      <button class="primary" on.click={Window.print()}>
        <Icon name={icons.printer}/>"Print boards"
      </button>
    </div>
    for id, room in studio.project.rooms key id {
      if room.surfaces.any((it, _) => not room.chosen().left_out.has(it)) {
        <RoomSheet room={room} is_client_copy={@is_client_copy}/>
      }
    }
    <ScheduleSheet is_sortable={false} is_client_copy={@is_client_copy}/>
  </div>
}

view ClientCopyBox() {
  // Ticking it doesn't change the project, add a step for Undo or save anything.
  claim studio.change never called
  claim never uses Storage

  <label class="client-copy">
    <input type="checkbox" checked={edit @is_client_copy}/>"Client copy"
  </label>
}

view RoomSheet(room: Room, is_client_copy: Bool) {
  live plan = BoardPlan.of(studio.library, room, room.chosen())
  live board = @plan.board()
  live to_finish = coverings_of(studio.library, room, room.chosen(), :to_finish)
  live key_lines = key_of(studio.library, @plan.coverings, @to_finish)

  <section class="paper sheet room-sheet" aria-label={room.name}>
    <RunningHead>
      view heading() {
        <header>
          <hgroup><h2>{room.name}</h2><p>{room.chosen().name}</p></hgroup>
          <p class="project">{studio.project.name}</p>
        </header>
      }
      <div class="spread">
        <div class="board">
          <Figure board={@board} coverings={@plan.coverings} is_client_copy={is_client_copy}/>
          <Neighbors board={@board} coverings={@plan.coverings} is_client_copy={is_client_copy}/>
        </div>
        <Legend lines={@key_lines} total={@board.total_area()} is_client_copy={is_client_copy}/>
      </div>
    </RunningHead>
  </section>
}
