// The form that adds a material to the project, or changes one everywhere that it's used.
import widgets/dialog
import widgets/toasts
import ../catalog { Block }
import ../drawing/patterns { Sample }
import ../material { Code, Kind, Look, Material, Pattern }
import ../studio
import ../topic { Topic }
import ./notices
import ./while_current { WhileCurrent }

pub fn new_material() -> Material { Material { name: "", look: Block.sage.material().look } }

// `code` is none for a new material. One that has a code keeps its kind, which the code spells out.
pub view MaterialEditor(code: Code?, initial: Material, topic: Topic, on.add: Code, on.close) {
  var draft = initial
  var problem: Text? = none

  fn submit() {
    material = Material { ..@draft, name: @draft.name.trim(), product: @draft.product.trim() }
    if not material.has_name() {
      @problem = "Give the material a name."
    } else if studio.library.code_of(material) is some(twin) and twin != code {
      @problem = "{twin.text()} already has that name. A material has just one code, so use {twin.text()} or choose another name."
    } else {
      save(material)
      on.close()
    }
  }

  fn save(material: Material) {
    match code {
      none => on.add(studio.change(it => it.add_material(material)))
      some(kept) => studio.change(it => it.revise_material(kept, material)) catch twin {
        toasts.show("Another tab has just given that name to {twin.code.text()}.", kind: :error)
      }
    }
  }

  fn remove(doomed: Code) {
    studio.change(it => it.remove_material(doomed))
    notices.offer_undo("Deleted {doomed.text()} {initial.name}. Its surfaces are now bare.")
    on.close()
  }

  <dialog.AlertDialog class="editor" aria-label="Material" on.close={on.close()}>
    <WhileCurrent topic={topic} on.close={on.close()}>
      <form on.submit={submit()}>
        <h2>
          if code is some(it) { "Edit {it.text()}" } else { "New material" }
        </h2>
        <div class="summary">
          <div class="preview"><Sample group={:preview} number={0} look={@draft.look}/></div>
          <div class="stack">
            <label>"Name" <input autofocus maxlength="40" value={edit @draft.name}/></label>
            <label>
              "Product"
              <input
                maxlength="120"
                placeholder="Supplier, range, sheen…"
                value={edit @draft.product}
              />
            </label>
          </div>
        </div>
        <LookFields look={edit @draft.look} can_change_kind={code is none}/>
        if code is not none {
          <p class="hint">"A change here shows in every room that uses this material."</p>
        }
        if @problem is some(message) { <p class="alert danger" role="alert">{message}</p> }
        <footer>
          if code is some(it) {
            <button type="button" class="ghost danger remove" on.click={remove(it)}>
              "Delete material"
            </button>
          }
          <button type="button" on.click={on.close()}>"Cancel"</button>
          <button class="primary">
            if code is none { "Add to project" } else { "Save" }
          </button>
        </footer>
      </form>
    </WhileCurrent>
  </dialog.AlertDialog>
}

view LookFields(edit look: Look, can_change_kind: Bool) {
  fn change_kind(kind: Kind) {
    if Block.all.first_where(it => it.pattern.kind == kind) is some(block) {
      @look = block.material().look
    }
  }

  <div class="choices">
    <label>
      "Kind"
      <select
        disabled={not can_change_kind}
        value={@look.pattern.kind}
        on.change={change_kind(value)}
      >
        for kind in Kind.all { <option value={kind.name}>{kind.label}</option> }
      </select>
    </label>
    <label>
      "Color" <input type="color" value={@look.color} on.input={@look = @look.with_color(value)}/>
    </label>
    <label>"Pattern color" <input type="color" value={edit @look.detail}/></label>
  </div>
  <div class="patterns" role="group" aria-label="Pattern">
    for pattern in Pattern.all {
      if pattern.kind != @look.pattern.kind { continue }
      <button
        type="button"
        class="plain"
        aria-pressed={pattern == @look.pattern}
        on.click={@look.pattern = pattern}
      >
        <span>
          <Sample group={:editor} number={Int(pattern)} look={Look { ..@look, pattern }}/>
        </span>
        {pattern.label}
      </button>
    }
  </div>
}
