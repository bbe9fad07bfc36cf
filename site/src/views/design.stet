// The screen on which a room is designed, and the dialogs that open over it.
import ../coverage { coverings_of }
import ../room { Room }
import ../studio
import ./hand { InHand }
import ./materials { Materials, Picker }
import ./stage { Stage }
import ./surface_editor { SurfaceEditor }
import ./surfaces { Surfaces }

type Dialog = new_surface | surface(id: Int) | picker(surface_ids: List<Int>)

pub view Design(room: Room, scheme_id: Int) {
  var opened: Dialog? = none

  live dialog: Dialog? = if hand.waiting is none { @opened } else { :new_surface }
  live coverings = coverings_of(studio.library, room, room.schemes[scheme_id], :in_view)

  fn close() {
    @opened = none
    hand.stop_waiting()
  }

  <div class="design">
    <Materials/>
    <Stage
      room={room}
      scheme_id={scheme_id}
      coverings={@coverings}
      on.choose={@opened = :picker(value)}
    />
    <Surfaces
      room={room}
      scheme={room.schemes[scheme_id]}
      coverings={@coverings}
      on.add={@opened = :new_surface}
      on.choose={@opened = :picker([value])}
      on.edit={@opened = :surface(value)}
    />
  </div>
  <InHand/>
  match @dialog {
    none => {}
    some(:picker(ids)) => <Picker room={room} surface_ids={ids} on.close={close()}/>
    some(:new_surface) => <SurfaceEditor
      room={room}
      id={none}
      pick={hand.waiting}
      on.close={close()}
    />
    some(:surface(id)) => if room.surfaces.has(id) {
      <SurfaceEditor room={room} id={id} on.close={close()}/>
    }
  }
}
