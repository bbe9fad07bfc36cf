// The shelf of materials, in the side panel and in the dialog that picks one for some surfaces.
import icons { Icon }
import widgets/dialog
import ../catalog { Block, Pick, choices }
import ../drawing/patterns { Cloth, Sample, SampleGroup }
import ../material { Code, Kind, Material }
import ../room { Room }
import ../studio
import ../topic { Topic }
import ./hand
import ./material_editor { MaterialEditor, new_material }
import ./while_current { WhileCurrent, watch_topic }

live shelved = choices(studio.library)

pub view Materials() {
  var editing: (Code?, Material)? = none

  fn open(pick: Pick) {
    material = pick.material_in(studio.library) else return
    @editing = (if pick is :listed(code) { code } else { none }, material)
  }

  <aside
    class="panel materials"
    aria-label="Materials"
    on.touchmove={if hand.held is not none { event.prevent_default() }}
  >
    <header>
      <h2>"Materials"</h2>
      <button class="small" aria-label="New material" on.click={@editing = (none, new_material())}>
        <Icon name={icons.plus}/>"New"
      </button>
    </header>
    <p class="hint">
      "Drag a block onto the board, or click it to edit it. Those with a code are in this project."
    </p>
    <Shelf group={:shelf} on.pick={open(value)}/>
  </aside>
  if @editing is some((code, material)) {
    <MaterialEditor
      code={code}
      initial={material}
      topic={if code is some(it) { :material(it) } else { :project }}
      on.close={@editing = none}
    />
  }
}

pub view Picker(room: Room, surface_ids: List<Int>, on.close) {
  var is_creating = false

  live names = surface_ids.filter_map(id => room.surfaces.get(id)?.name).join(", ")
  live topic = Topic.finishes(surface_ids)

  // Turning the controls off isn't enough here. Saving a new material reads the project afresh,
  // which may put another room in view just before the material is chosen.
  live watch = watch_topic(@topic)

  fn choose(pick: Pick?) {
    if @watch.is_current { studio.finish_surfaces(surface_ids, pick) }
    on.close()
  }

  if @is_creating {
    <MaterialEditor
      code={none}
      initial={new_material()}
      topic={@topic}
      on.add={choose(:listed(value))}
      on.close={@is_creating = false}
    />
  } else {
    <dialog.Dialog class="picker" aria-label="Choose a material" on.close={on.close()}>
      <WhileCurrent topic={@topic} on.close={on.close()}>
        <header>
          <h2>"Material for {@names}"</h2>
          <button class="small" on.click={@is_creating = true}>"Make a new one"</button>
          <button class="small" on.click={choose(none)}>"Leave bare"</button>
          <button class="ghost icon small" aria-label="Close" on.click={on.close()}>
            <Icon name={icons.x}/>
          </button>
        </header>
        <Shelf group={:picker} on.pick={choose(value)}/>
      </WhileCurrent>
    </dialog.Dialog>
  }
}

view Shelf(group: SampleGroup, on.pick: Pick) {
  for kind in Kind.all {
    <h3>{kind.label}</h3>
    <div class="shelf">
      for (pick, material) in @shelved key pick {
        if material.kind() != kind { continue }
        <button
          class="plain block"
          aria-label={label_of(pick, material)}
          on.click={on.pick(pick)}
          on.pointerdown={if group is :shelf { hand.grab(pick, event) }}
        >
          <span class="face">
            match pick {
              :listed(code) => {
                <Cloth code={code} look={material.look} width={200.0} height={150.0}/>
                <b>{code.text()}</b>
              }
              :block(block) => <Sample group={group} number={Int(block)} look={material.look}/>
            }
          </span>
          <span class="name">{material.name}</span>
        </button>
      }
    </div>
  }
}

fn label_of(pick: Pick, material: Material) -> Text {
  if pick is :listed(code) { "{code.text()} {material.name}" } else { material.name }
}
