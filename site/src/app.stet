// A builder of presentation boards, whose swatches are sized by how much of the room they cover.
import icons { Icon }
import widgets/toasts
import ./drawing/patterns { Definitions }
import ./studio
import ./views/design { Design }
import ./views/rooms { Rooms }

view Page() {
  <div class="app light">
    <Definitions library={studio.library}/>
    <header class="top">
      <h1><span class="mark"></span>{studio.project.name}</h1>
      <div class="tools">
        <button
          class="ghost icon"
          aria-label="Undo"
          disabled={not studio.can_undo}
          on.click={studio.undo()}
        >
          <Icon name={icons.undo_2}/>
        </button>
        <button
          class="ghost icon"
          aria-label="Redo"
          disabled={not studio.can_redo}
          on.click={studio.redo()}
        >
          <Icon name={icons.redo_2}/>
        </button>
      </div>
    </header>
    <main>
      <Rooms>
        view body(id, room) {
          <Design key={id} room={room} scheme_id={studio.scheme_id}/>
        }
      </Rooms>
    </main>
    <toasts.ToastList/>
  </div>
}
