// The list of a room's surfaces, with what each is finished in and how large it is.
import icons { Icon }
import ../coverage { Covering, total_area }
import ../room { Room }
import ../studio
import ../units { percent_text }
import ./finishes { Chip, title_of }
import ./hand

pub view Surfaces(room: Room, coverings: List<Covering>, on.edit: Int, on.choose: Int, on.add) {
  <aside class="panel surfaces" aria-label="Surfaces">
    <header>
      <h2>"Surfaces"</h2>
      <button class="small" on.click={on.add()}><Icon name={icons.plus}/>"Add surface"</button>
    </header>
    <div
      class="landing"
      class.ready={hand.held is not none}
      class.lit={hand.pointed is some([])}
      data-surfaces=""
    >
      "Drop a block here to enter a new surface for it"
    </div>
    <ul tabindex="-1">
      for covering in coverings {
        <li
          class.lit={hand.is_lit([covering.surface_id])}
          data-surfaces={hand.attribute_for([covering.surface_id])}
          on.pointerenter={hand.point_at([covering.surface_id])}
          on.pointerleave={hand.point_at(none)}
        >
          <button
            class="plain"
            aria-label="Choose a material for {covering.surface}"
            on.click={on.choose(covering.surface_id)}
          >
            <Chip finish={covering.finish}/>
          </button>
          <button
            class="plain details"
            aria-label="Edit {covering.surface}"
            on.click={on.edit(covering.surface_id)}
          >
            <Details room={room} covering={covering} coverings={coverings}/>
          </button>
        </li>
      }
    </ul>
    <p class="hint">"All of this room's schemes share these sizes, and what meets what."</p>
  </aside>
}

view Details(room: Room, covering: Covering, coverings: List<Covering>) {
  neighbors = room.neighbors_of(covering.surface_id).map(id => room.surfaces[id].name)

  <b>{covering.surface}</b>
  <span class="area">{studio.units.area_text(covering.area)}</span>
  <span class="finish">
    if covering.finish is :bare(_) {
      "No material yet"
    } else {
      {title_of(covering.finish, coverings)}
    }
  </span>
  <span class="share">{percent_text(covering.area, total_area(coverings))}</span>
  if not neighbors.is_empty() { <span class="meets">"Meets {neighbors.join(", ")}"</span> }
}
