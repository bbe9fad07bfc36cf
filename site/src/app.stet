// A builder of presentation boards, whose swatches are sized by how much of the room they cover.
import icons { Icon }
import widgets/tabs
import widgets/toasts
import ./drawing/patterns { Definitions }
import ./studio
import ./views/design { Design }

view Page() {
  <div class="app light">
    <Definitions library={studio.library}/>
    <header class="top">
      <h1><span class="mark"></span>{studio.project.name}</h1>
      <div class="tools">
        <button
          class="ghost icon"
          aria-label="Undo"
          disabled={not studio.can_undo}
          on.click={studio.undo()}
        >
          <Icon name={icons.undo_2}/>
        </button>
        <button
          class="ghost icon"
          aria-label="Redo"
          disabled={not studio.can_redo}
          on.click={studio.redo()}
        >
          <Icon name={icons.redo_2}/>
        </button>
      </div>
    </header>
    <main>
      if studio.room_id is some(room_id) and studio.room is some(room) {
        <div class="rooms">
          <tabs.Tabs
            id="rooms"
            aria-label="Rooms"
            items={studio.project.rooms.keys()}
            selected={room_id}
            on.select={studio.show_room(value)}
          >
            view label(id) { {studio.project.rooms.get(id)?.name else ""} }
          </tabs.Tabs>
        </div>
        <tabs.Panel id="rooms" class="room">
          <Design key={room_id} room={room} scheme_id={studio.scheme_id}/>
        </tabs.Panel>
      }
    </main>
    <toasts.ToastList/>
  </div>
}
