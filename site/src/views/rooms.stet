// The tabs that switch between rooms, and the ways to add, rename and delete one.
import icons { Icon }
import widgets/dialog
import widgets/menus
import widgets/tabs
import ../box_room { box_room }
import ../measure_draft { Problem }
import ../room { Room }
import ../studio
import ./notices
import ./rename { Rename }
import ./tab_bar { TabBar }
import ./while_current { WhileCurrent }

// Draws the tabs, and under them `body` for the room that's in view.
pub view Rooms(body: view(Int, Room)) {
  var is_adding = false

  if studio.room_id is some(id) and studio.room is some(room) {
    <div class="rooms">
      <TabBar
        id="rooms"
        noun="rooms"
        aria-label="Rooms"
        items={studio.project.rooms.keys()}
        selected={id}
        on.select={studio.show_room(value)}
      >
        view label(other) { {studio.project.rooms.get(other)?.name else ""} }
      </TabBar>
      <div class="room-tools">
        <button class="ghost small" on.click={@is_adding = true}>
          <Icon name={icons.plus}/>"Add room"
        </button>
        <RoomMenu key={id} id={id} name={room.name}/>
      </div>
    </div>
    <tabs.Panel id="rooms" class="room">body(id, room)</tabs.Panel>
  } else {
    <div class="empty">
      <h2>"Start with a room"</h2>
      <p>
        "Give its size, and its floor, walls and ceiling appear on a board, ready for materials."
      </p>
      <button class="primary" on.click={@is_adding = true}>"Add room"</button>
    </div>
  }
  if @is_adding { <NewRoom on.close={@is_adding = false}/> }
}

fn remove_room(id: Int, name: Str) {
  studio.change(it => it.remove_room(id))
  notices.offer_undo("Deleted {name}.")
}

view RoomMenu(id: Int, name: Str) {
  var is_renaming = false

  <menus.Menu class="ghost icon small" aria-label="Room options">
    view label() { <Icon name={icons.ellipsis}/> }
    <menus.MenuItem on.click={@is_renaming = true}>"Rename room"</menus.MenuItem>
    <menus.MenuItem on.click={remove_room(id, name)}>"Delete room"</menus.MenuItem>
  </menus.Menu>
  if @is_renaming {
    <Rename
      what="room"
      topic={:room}
      initial={name}
      on.rename={studio.change_room(it => it.name = copy value)}
      on.close={@is_renaming = false}
    />
  }
}

view NewRoom(on.close) {
  var name = ""
  var length = ""
  var width = ""
  var height = ""
  var problem: Text? = none

  fn submit() {
    room = read_room(@name.trim(), [@length, @width, @height]) catch mistake {
      @problem = mistake.message
      return
    }

    studio.show_room(studio.change(it => it.add_room(room)))
    on.close()
  }

  <dialog.AlertDialog aria-label="New room" on.close={on.close()}>
    <WhileCurrent topic={:new_room} on.close={on.close()}>
      <form on.submit={submit()}>
        <h2>"New room"</h2>
        <label>
          "Name" <input autofocus maxlength="60" placeholder="Dining room" value={edit @name}/>
        </label>
        <div class="three">
          <label>"Length" <input value={edit @length}/></label>
          <label>"Width" <input value={edit @width}/></label>
          <label>"Height" <input value={edit @height}/></label>
        </div>
        <p class="hint">
          "Such as {studio.units.length_hint}. These make the floor, walls and ceiling, and you can then subtract doors and windows. Leave them blank to start with no surfaces."
        </p>
        if @problem is some(message) { <p class="alert danger" role="alert">{message}</p> }
        <footer>
          <button type="button" on.click={on.close()}>"Cancel"</button>
          <button class="primary">"Create room"</button>
        </footer>
      </form>
    </WhileCurrent>
  </dialog.AlertDialog>
}

data Mistake { message: Text }

fn read_room(name: Str, typed: [Text]) -> Room {
  if name.is_empty() { fail Mistake { message: "Give the room a name." } }
  if typed.all(it => it.is_blank()) { return Room(name) }
  if typed.any(it => it.is_blank()) { fail Mistake { message: "Enter all three sizes, or none." } }

  sizes = typed.map(it => {
    studio.units.read_length(it)
      else fail Mistake { message: Problem.bad_length(it.trim()).message(studio.units) }
  })

  box_room(name, sizes[0], sizes[1], sizes[2])
}
