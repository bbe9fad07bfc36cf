// The screen on which a room is designed, and the dialogs that open over it.
import ../coverage { coverings_of }
import ../room { Room, Surface }
import ../studio
import ./materials { Materials, Picker }
import ./notices
import ./stage { Stage }
import ./surface_editor { SurfaceEditor }
import ./surfaces { Surfaces }

type Dialog = new_surface | surface(id: Int) | picker(surface_ids: List<Int>)

pub view Design(room: Room, scheme_id: Int) {
  var open: Dialog? = none

  live coverings = coverings_of(studio.library, room, room.schemes[scheme_id])

  fn add_surface(surface: Surface, neighbors: [Int]) {
    studio.change_room(it => it.set_neighbors(it.add_surface(surface), neighbors))
    @open = none
  }

  fn revise_surface(id: Int, surface: Surface, neighbors: [Int]) {
    studio.change_room(it => {
      it.revise_surface(id, surface)
      it.set_neighbors(id, neighbors)
    })

    @open = none
  }

  fn remove_surface(id: Int, name: Str) {
    studio.change_room(it => it.remove_surface(id))
    notices.offer_undo("Deleted {name}.")
    @open = none
  }

  <div class="design">
    <Materials/>
    <Stage room={room} scheme_id={scheme_id} coverings={@coverings}/>
    <Surfaces
      room={room}
      coverings={@coverings}
      on.add={@open = :new_surface}
      on.choose={@open = :picker([value])}
      on.edit={@open = :surface(value)}
    />
  </div>
  match @open {
    none => {}
    some(:picker(ids)) => <Picker room={room} surface_ids={ids} on.close={@open = none}/>
    some(:new_surface) => <SurfaceEditor
      room={room}
      id={none}
      on.save={add_surface(value.0, value.1)}
      on.close={@open = none}
    />
    some(:surface(id)) => if room.surfaces.get(id) is some(surface) {
      <SurfaceEditor
        room={room}
        id={id}
        on.save={revise_surface(id, value.0, value.1)}
        on.remove={remove_surface(id, surface.name)}
        on.close={@open = none}
      />
    }
  }
}
