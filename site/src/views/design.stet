// The screen on which a room is designed, and the dialogs that open over it.
import ../coverage { coverings_of }
import ../room { Room, Surface }
import ../studio
import ./hand { InHand }
import ./materials { Materials, Picker }
import ./notices
import ./stage { Stage }
import ./surface_editor { SurfaceEditor }
import ./surfaces { Surfaces }

type Dialog = new_surface | surface(id: Int) | picker(surface_ids: List<Int>)

pub view Design(room: Room, scheme_id: Int) {
  var opened: Dialog? = none

  live dialog: Dialog? = if hand.waiting is none { @opened } else { :new_surface }
  live coverings = coverings_of(studio.library, room, room.schemes[scheme_id], :in_view)

  fn close() {
    @opened = none
    hand.stop_waiting()
  }

  fn add_surface(surface: Surface, neighbors: [Int]) {
    studio.add_surface(surface, neighbors, hand.waiting)
    close()
  }

  fn revise_surface(id: Int, surface: Surface, neighbors: [Int]) {
    studio.change_room(it => {
      it.revise_surface(id, surface)
      it.set_neighbors(id, neighbors)
    })

    close()
  }

  fn remove_surface(id: Int, name: Str) {
    studio.change_room(it => it.remove_surface(id))
    notices.offer_undo("Deleted {name}.")
    close()
  }

  <div class="design">
    <Materials/>
    <Stage
      room={room}
      scheme_id={scheme_id}
      coverings={@coverings}
      on.choose={@opened = :picker(value)}
    />
    <Surfaces
      room={room}
      scheme={room.schemes[scheme_id]}
      coverings={@coverings}
      on.add={@opened = :new_surface}
      on.choose={@opened = :picker([value])}
      on.edit={@opened = :surface(value)}
    />
  </div>
  <InHand/>
  match @dialog {
    none => {}
    some(:picker(ids)) => <Picker room={room} surface_ids={ids} on.close={close()}/>
    some(:new_surface) => <SurfaceEditor
      room={room}
      id={none}
      material={hand.waiting?.material_in(studio.library)?.name}
      on.save={add_surface(value.0, value.1)}
      on.close={close()}
    />
    some(:surface(id)) => if room.surfaces.get(id) is some(surface) {
      <SurfaceEditor
        room={room}
        id={id}
        on.save={revise_surface(id, value.0, value.1)}
        on.remove={remove_surface(id, surface.name)}
        on.close={close()}
      />
    }
  }
}
