// Dragging a material from the shelf. An element takes a drop if it has a `data-surfaces`, which
// lists the ids of the surfaces that it stands for. An empty list stands for a new surface.
import browser
import extra/sortable/dragging
import ../catalog { Pick }
import ../drawing/patterns { Sample }
import ../studio

pub var held: Pick? = none

// The surfaces that are under the pointer, which the board and the list both light up.
pub var pointed: List<Int>? = none

// A material that has just been dropped in for a new surface, until the room in view takes it.
pub var dropped: Pick? = none

live drag = dragging.drag<Pick>(
  on.lift: lift(value),
  on.follow: aim(),
  on.drop: put_down(),
  on.cancel: let_go(),
)

task give_up_at_escape {
  run while @held is not none

  await Window.wait_for_key("Escape")
  @drag.stop()
  let_go()
}

pub fn grab(pick: Pick, event: PointerEvent) { @drag.begin(pick, event.handle) }

pub fn point_at(surface_ids: List<Int>?) {
  if @held is none { @pointed = surface_ids }
}

pub fn is_lit(surface_ids: [Int]) -> Bool {
  @pointed is some(ids) and ids.any(id => surface_ids.has(id))
}

pub fn take_dropped() -> Pick? { @dropped.take() }

pub fn attribute_for(surface_ids: [Int]) -> Text { surface_ids.map(id => "{id}").join(" ") }

// Without the capture, putting a block back where it came from would count as a click on it.
fn lift(pick: Pick) {
  @held = pick
  @drag.capture_in(document.body)
}

fn aim() {
  under = document.element_from_point(@drag.pointer.x, @drag.pointer.y)
  listed = under?.closest("[data-surfaces]")?.get_attribute("data-surfaces")
  @pointed = listed.map(text => text.words().list().filter_map(word => word.to_int()))
}

fn put_down() {
  aim()
  if @held is some(pick) and @pointed is some(ids) {
    if ids.is_empty() { @dropped = pick } else { studio.finish_surfaces(ids, pick) }
  }

  let_go()
}

fn let_go() { (@held, @pointed) = (none, none) }

// The block that follows the pointer.
pub view InHand() {
  if @held is some(pick) and pick.material_in(studio.library) is some(material) {
    <div class="in-hand" style.left="{@drag.pointer.x}px" style.top="{@drag.pointer.y}px">
      <Sample group={:in_hand} number={0} look={material.look}/>
    </div>
  }
}
