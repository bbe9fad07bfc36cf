// The tabs that switch between a room's schemes, and the ways to add, choose and delete one.
import icons { Icon }
import widgets/menus
import ../room { Room }
import ../studio
import ./notices
import ./rename { Rename }
import ./tab_bar { TabBar }

fn remove_scheme(id: Int, name: Str) {
  studio.change_room(it => it.remove_scheme(id))
  notices.offer_undo("Deleted {name}.")
}

pub view Schemes(room: Room, id: Int) {
  var is_renaming = false

  live name = room.schemes[id].name

  <div class="schemes">
    <TabBar
      id="schemes"
      noun="schemes"
      class="pills"
      aria-label="Schemes"
      items={room.schemes.keys()}
      selected={id}
      on.select={studio.show_scheme(value)}
    >
      view label(other) {
        if other == room.chosen_id { <Icon name={icons.check}/> }
        {room.schemes.get(other)?.name else ""}
      }
    </TabBar>
    <button class="ghost small" on.click={studio.copy_scheme()}>
      <Icon name={icons.plus}/>"New scheme"
    </button>
    <menus.Menu class="ghost icon small" aria-label="Scheme options">
      view label() { <Icon name={icons.ellipsis}/> }
      <menus.MenuItem on.click={@is_renaming = true}>"Rename scheme"</menus.MenuItem>
      <menus.MenuItem disabled={room.schemes.size == 1} on.click={remove_scheme(id, @name)}>
        "Delete scheme"
      </menus.MenuItem>
    </menus.Menu>
    <Choice room={room} id={id}/>
  </div>
  if @is_renaming {
    <Rename
      what="scheme"
      topic={:scheme}
      initial={@name}
      on.rename={studio.change_room(it => it.rename_scheme(id, value))}
      on.close={@is_renaming = false}
    />
  }
}

// Looking at a scheme doesn't put it in the schedule. Choosing it does.
pub view Choice(room: Room, id: Int) {
  if id == room.chosen_id {
    <span class="choice chosen"><Icon name={icons.check}/>"Chosen for print"</span>
  } else {
    <button
      class="choice small primary"
      aria-label="Choose {room.schemes[id].name}"
      on.click={studio.change_room(it => it.choose(id))}
    >
      "Choose for print"
    </button>
  }
}
