// The screen on which a room is designed.
import ../coverage { coverings_of }
import ../room { Room }
import ../studio
import ./stage { Stage }

pub view Design(room: Room, scheme_id: Int) {
  live coverings = coverings_of(studio.library, room, room.schemes[scheme_id])

  <div class="design">
    <aside></aside>
    <Stage room={room} scheme_id={scheme_id} coverings={@coverings}/>
    <aside></aside>
  </div>
}
