// The list of a room's surfaces, with what each is finished in and how large it is.
import icons { Icon }
import widgets/toasts
import ../coverage { Covering, Finish, finish_of, total_area }
import ../room { Meeting, Room, Scheme }
import ../stacking { Layer }
import ../studio
import ../units { percent_text }
import ./finishes { Chip, material_title }
import ./hand

// `coverings` has what's in view.
pub view Surfaces(
  room: Room,
  scheme: Scheme,
  coverings: List<Covering>,
  on.edit: Int,
  on.choose: Int,
  on.add,
) {
  live meetings = Set.of(room.meetings_in(scheme))
  live total = total_area(coverings)

  <aside class="panel surfaces" aria-label="Surfaces">
    <header>
      <h2>"Surfaces"</h2>
      <button class="small" on.click={on.add()}><Icon name={icons.plus}/>"Add surface"</button>
    </header>
    <div
      class="landing"
      class.ready={hand.held is not none}
      class.lit={hand.pointed is some([])}
      data-surfaces=""
    >
      "Drop a block here to enter a new surface for it"
    </div>
    <ul tabindex="-1">
      for layer in room.layers(scheme) {
        id = layer.surface_id
        name = room.surfaces[id].name
        finish = finish_of(studio.library, scheme, id)
        is_left_out = scheme.left_out.has(id)
        // One that's left out takes no material, so that it comes back with the one that it had.
        <li
          class.lit={hand.is_lit([id])}
          class.out={is_left_out}
          data-surfaces={if is_left_out { none } else { hand.attribute_for([id]) }}
          on.pointerenter={hand.point_at([id])}
          on.pointerleave={hand.point_at(none)}
        >
          <button
            class="plain"
            aria-label="Choose a material for {name}"
            disabled={is_left_out}
            on.click={on.choose(id)}
          >
            <Chip finish={finish}/>
          </button>
          <button class="plain details" aria-label="Edit {name}" on.click={on.edit(id)}>
            if is_left_out {
              <b>{name}</b><span class="area">"Left out"</span><FinishName finish={finish}/>
            } else {
              <Details
                room={room}
                layer={layer}
                finish={finish}
                meetings={@meetings}
                total={@total}
              />
            }
          </button>
          <button
            class="ghost icon small"
            aria-label={if is_left_out { "Put back {name}" } else { "Leave out {name}" }}
            data-tip={
              if is_left_out { "Put back in this scheme" } else { "Leave out of this scheme" }
            }
            on.click={set_left_out(id, name, not is_left_out)}
          >
            if is_left_out { <Icon name={icons.eye_off}/> } else { <Icon name={icons.eye}/> }
          </button>
        </li>
      }
    </ul>
    <p class="hint">
      "All of this room's schemes share these sizes, what meets what, and what sits on what."
    </p>
  </aside>
}

fn set_left_out(id: Int, name: Str, is_left_out: Bool) {
  studio.set_left_out(id, is_left_out) catch refused {
    attempt = if is_left_out { "left out" } else { "put back" }
    toasts.show("{name} can't be {attempt}. {refused.message(studio.units)}", kind: :error)
  }
}

view FinishName(finish: Finish) {
  <span class="finish">
    if finish is :material(code) { {material_title(code)} } else { "No material yet" }
  </span>
}

view Details(room: Room, layer: Layer, finish: Finish, meetings: Set<Meeting>, total: Int) {
  surface = room.surfaces.get(layer.surface_id) else return
  neighbors = room.surfaces.filter_map((id, it) => {
    if meetings.has(try Meeting.between(id, layer.surface_id)) { it.name } else { none }
  })

  <b>{surface.name}</b>
  if layer.in_view == layer.to_finish {
    <span class="area">{studio.units.area_text(layer.in_view)}</span>
  }
  <FinishName finish={finish}/>
  <span class="share">{percent_text(layer.in_view, total)}</span>
  if layer.in_view != layer.to_finish {
    <span class="areas">
      <span>"{studio.units.area_text(layer.in_view)} in view"</span>
      <span>"{studio.units.area_text(layer.to_finish)} to finish"</span>
    </span>
  }
  if layer.host_id is some(id) and room.surfaces.get(id) is some(host) {
    <span class="seat">"{surface.way.label} {host.name}"</span>
  }
  if not neighbors.is_empty() { <span class="meets">"Meets {neighbors.join(", ")}"</span> }
}
