// The form for a surface: its name, its sizes, its doors and windows, and what it sits on and
// meets.
import icons { Icon }
import text_search
import widgets/combobox { MultiSelect, Option }
import widgets/dialog
import ../catalog { Pick }
import ../measure { Measure, OpeningKind, openings_area, pieces_area }
import ../measure_draft { MeasureDraft, Row, SeatDraft, usual_opening }
import ../room { Room, Surface }
import ../stacking { Way }
import ../studio
import ./notices
import ./while_current { WhileCurrent }

// `id` is none for a new surface, and `pick` is the block that was dropped to start it.
pub view SurfaceEditor(room: Room, id: Int?, pick: Pick? = none, on.close) {
  var name = surface_of(room, id)?.name else ""
  var draft = if surface_of(room, id) is some(it) {
    MeasureDraft.of(it.measure, studio.units)
  } else {
    MeasureDraft {}
  }

  var seat = if surface_of(room, id) is some(it) {
    SeatDraft.of(it, studio.units)
  } else {
    SeatDraft {}
  }

  var neighbors: List<Int> = if id is some(it) { room.neighbors_of(it) } else { [] }
  var is_only_here = false
  var was_submitted = false
  var refusal: Text? = none

  live measure: Measure? = @draft.read(studio.units) catch _ { none }
  live problem: Text? = problem_with(@name, @draft, @seat)

  fn submit() {
    @was_submitted = true
    if @problem is not none { return }

    surface = read_surface(@name, @draft, @seat)
    {
      if id is some(it) {
        revise(it, surface, @neighbors)
      } else {
        studio.add_surface(surface, @neighbors, pick, @is_only_here)
      }
    } catch refused {
      @refusal = refused.message(studio.units)
      return
    }

    on.close()
  }

  fn remove(gone: Int) {
    message = "Deleted {surface_of(room, gone)?.name else return}."
    studio.change_room(it => it.remove_surface(gone)) catch refused {
      @refusal =
        "It can't be deleted, since what sits on it would drop. {refused.message(studio.units)}"
      return
    }

    notices.offer_undo(message)
    on.close()
  }

  <dialog.AlertDialog class="editor" aria-label="Surface" on.close={on.close()}>
    <WhileCurrent
      topic={if id is some(it) { :surface(it) } else { :new_surface }}
      on.close={on.close()}
    >
      <form on.submit={submit()} on.input={@refusal = none}>
        <h2>
          if id is none { "New surface" } else { "Edit surface" }
          if pick?.material_in(studio.library) is some(it) { " in {it.name}" }
        </h2>
        <label>
          "Name"
          <input autofocus maxlength="60" placeholder="Walls, floor, sofa…" value={edit @name}/>
        </label>
        <Sizes draft={edit @draft}/>
        if @measure is some(valid) { <Sum measure={valid}/> }
        <Seat room={room} id={id} seat={edit @seat}/>
        <Meets room={room} id={id} neighbors={edit @neighbors}/>
        if id is none {
          <label><input type="checkbox" checked={edit @is_only_here}/>"Only in this scheme"</label>
        }
        if @refusal is some(message) {
          <p class="alert danger" role="alert">{message}</p>
        } else if @was_submitted and @problem is some(message) {
          <p class="alert danger" role="alert">{message}</p>
        }
        <footer>
          if id is some(it) {
            <button type="button" class="ghost danger remove" on.click={remove(it)}>
              "Delete surface"
            </button>
          }
          <button type="button" on.click={on.close()}>"Cancel"</button>
          <button class="primary">"Save"</button>
        </footer>
      </form>
    </WhileCurrent>
  </dialog.AlertDialog>
}

fn surface_of(room: Room, id: Int?) -> Surface? { room.surfaces.get(try id) }

fn read_surface(name: Str, draft: MeasureDraft, seat: SeatDraft) -> Surface {
  seat.read(name.trim(), draft.read(studio.units), studio.units)
}

fn problem_with(name: Str, draft: MeasureDraft, seat: SeatDraft) -> Text? {
  if name.is_blank() { return "Give the surface a name." }
  _ = read_surface(name, draft, seat) catch problem { return problem.message(studio.units) }
  none
}

fn revise(id: Int, surface: Surface, neighbors: [Int]) {
  studio.change_room(it => {
    it.revise_surface(id, surface)
    it.set_neighbors(id, neighbors)
  })
}

view Sizes(edit draft: MeasureDraft) {
  <fieldset>
    <legend>"Size " <small>"such as {studio.units.length_hint}"</small></legend>
    <Heads/>
    for at, _ in @draft.pieces key at {
      <SizeRow
        label="Part {at + 1}"
        row={edit @draft.pieces[at]}
        can_remove={@draft.pieces.size > 1}
        on.remove={_ = @draft.pieces.remove(at)}
      />
    }
    for at, opening in @draft.openings key at {
      number = @draft.openings[..at + 1].count(it => it.kind == opening.kind)
      <SizeRow
        label="{opening.kind.label} {number}"
        row={edit @draft.openings[at]}
        is_opening={true}
        on.remove={_ = @draft.openings.remove(at)}
      />
    }
    <div class="adders">
      <button
        type="button"
        class="small"
        aria-label="Add part"
        on.click={@draft.pieces.push(Row {})}
      >
        <Icon name={icons.plus}/>"Part"
      </button>
      <span>"Subtract a"</span>
      for kind in OpeningKind.all {
        <button
          type="button"
          class="small"
          on.click={@draft.openings.push(usual_opening(kind, studio.units))}
        >
          {kind.label}
        </button>
      }
    </div>
  </fieldset>
}

view Heads() {
  <div class="size heads" aria-hidden="true">
    <span></span><span>"Width"</span><span>"Height"</span><span>"Count"</span>
  </div>
}

view SizeRow(
  label: Str,
  edit row: Row,
  is_opening: Bool = false,
  can_remove: Bool = true,
  on.remove,
) {
  live area: Text = "{if is_opening { "−" } else { "" }}{studio.units.area_text(@row.read(studio.units).area())}" catch _ {
    ""
  }

  <div class="size" class.opening={is_opening}>
    <span>{label}</span>
    <input aria-label="{label} width" value={edit @row.width}/>
    <input aria-label="{label} height" value={edit @row.height}/>
    <input aria-label="{label} count" inputmode="numeric" value={edit @row.count}/>
    <span class="area">{@area}</span>
    <button
      type="button"
      class="ghost icon small"
      aria-label="Remove {label}"
      disabled={not can_remove}
      on.click={on.remove()}
    >
      <Icon name={icons.x}/>
    </button>
  </div>
}

view Sum(measure: Measure) {
  units = studio.units

  <p class="sum" role="status">
    if not measure.openings.is_empty() {
      "{units.area_text(pieces_area(measure.pieces))} − {units.area_text(openings_area(measure.openings))} = "
    }
    <b>{units.area_text(measure.net_area())}</b>
    " net"
  </p>
}

view Seat(room: Room, id: Int?, edit seat: SeatDraft) {
  <fieldset>
    <div class="seat">
      <label>
        "Sits on"
        <select value={edit @seat.host_id}>
          <option value="">"Nothing"</option>
          // Another tab may have deleted it, and the field would then seem to say "Nothing".
          if @seat.host_id is some(gone) and not room.surfaces.has(gone) {
            <option value="{gone}">"A deleted surface"</option>
          }
          for other, it in room.surfaces key other {
            if other != id { <option value="{other}">{it.name}</option> }
          }
        </select>
      </label>
      if @seat.host_id is not none {
        <label>
          "How"
          <select value={edit @seat.way}>
            for way in Way.all { <option value={way.name}>{way.label}</option> }
          </select>
        </label>
      }
    </div>
    if @seat.host_id is not none {
      <small class="muted">
        match @seat.way {
          :laid_over => "Like a rug: what's beneath is hidden, but still finished."
          :set_into => "Like a feature wall: what's beneath isn't finished there."
        }
        " The two meet without being noted. Leave the footprint blank to use this surface's net area."
      </small>
      <Heads/>
      <SizeRow
        label="Footprint"
        row={edit @seat.footprint}
        can_remove={@seat.footprint != Row {}}
        on.remove={@seat.footprint = Row {}}
      />
    }
  </fieldset>
}

view Meets(room: Room, id: Int?, edit neighbors: List<Int>) {
  var search = ""

  live others = room.surfaces
    .filter((other, _) => other != id)
    .map((other, it) => Option { value: "{other}", label: it.name })

  <div class="meets">
    <label for="meets">"Meets"</label>
    <MultiSelect
      id="meets"
      placeholder="Add a surface that it touches"
      no_options="No other surfaces"
      chosen={@neighbors.filter_map(other => @others.first_where(it => it.value == "{other}"))}
      options={@others.filter(it => text_search.contains(it.label, @search))}
      on.search={@search = value}
      on.change={@neighbors = value.filter_map(it => it.value.to_int())}
    />
    <small class="muted">"The board tries to put their materials side by side."</small>
  </div>
}
