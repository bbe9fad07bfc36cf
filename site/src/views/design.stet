// The screen on which a room is designed, and the dialogs that open over it.
import ../board { BoardPlan }
import ../catalog { Pick }
import ../room { Room }
import ../studio
import ./hand { InHand }
import ./materials { Materials, Picker }
import ./stage { Stage }
import ./surface_editor { SurfaceEditor }
import ./surfaces { Surfaces }

type Dialog = new_surface(Pick?) | surface(id: Int) | picker(surface_ids: List<Int>)

pub view Design(room: Room, scheme_id: Int) {
  // It's kept here, and nowhere that outlasts the room, so that a form closes when its room goes.
  var opened: Dialog? = none

  live plan = BoardPlan.of(studio.library, room, room.schemes[scheme_id])
  live board = @plan.board()

  task open_for_dropped_block {
    restart on hand.dropped

    if hand.take_dropped() is some(pick) { @opened = :new_surface(pick) }
  }

  fn close() { @opened = none }

  <div class="design">
    <Materials/>
    <Stage
      room={room}
      scheme_id={scheme_id}
      plan={@plan}
      board={@board}
      on.choose={@opened = :picker(value)}
    />
    <Surfaces
      room={room}
      scheme={room.schemes[scheme_id]}
      coverings={@plan.coverings}
      on.add={@opened = :new_surface(none)}
      on.choose={@opened = :picker([value])}
      on.edit={@opened = :surface(value)}
    />
  </div>
  <InHand/>
  match @opened {
    none => {}
    some(:picker(ids)) => <Picker room={room} surface_ids={ids} on.close={close()}/>
    some(:new_surface(pick)) => <SurfaceEditor
      room={room}
      id={none}
      pick={pick}
      on.close={close()}
    />
    some(:surface(id)) => if room.surfaces.has(id) {
      <SurfaceEditor room={room} id={id} on.close={close()}/>
    }
  }
}
