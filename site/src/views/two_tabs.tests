// Two tabs on one project, and what an open form does when the other tab changes that under it.
import json
import test_tabs { BrowserTab, css, open_tab }
import ../example { example_project }
import ../helpers/page {
  choose_material, delete_surface, enter_size, in_picker, material_of, open_example, open_project,
  rooms_of, store_project, use_menu,
}
import ../helpers/projects { small_flat }
import ../material { Code, Material }
import ../project { Project }
import ../room { Surface }

with test_tabs

fn try_to_click(tab: BrowserTab, target: Str) {
  if tab.count(target) > 0 and tab.is_enabled(target) { tab.click(target) }
}

test "two tabs share the project, and neither can undo the other's work" {
  first = open_project(small_flat())
  second = open_tab("/")
  first.click("Rearrange")
  first.click("Edit Floor")
  delete_surface(second, "Sofa")
  enter_size(first, "Part 1", "5", "3")
  first.click("Save")
  for tab in [first, second] {
    expect tab.texts(css(".details .area")) == ["15.00 m²", "30.00 m²", "3.00 m²", "0.10 m²"]
  }

  expect second.is_disabled("Undo")
  first.click("Undo")
  expect first.is_disabled("Undo") and first.count(css(".details")) == 4
}

test "saving the walls doesn't put back a window's area that another tab has subtracted" {
  first = open_project(small_flat())
  second = open_tab("/")
  first.click("Edit Walls")
  second.click("Edit Walls")
  second.click("Window")
  second.click("Save")
  try_to_click(first, "Save")
  expect second.texts(css(".details .area"))[1] == "28.56 m²"
}

test "a form that's left open doesn't save into another project" {
  first = open_project(small_flat())
  second = open_tab("/")
  first.click("Edit Shelves")
  open_example(second)
  try_to_click(first, "Save")
  expect second.texts(css(".details b"))[..3] == ["Floor", "Walls", "Ceiling"]
}

test "a material goes in no scheme but the one that it was being picked for" {
  first = open_project(small_flat())
  second = open_tab("/")
  second.click("New scheme")
  first.click("Choose a material for Walls")
  second.click("Choose Scheme B")
  try_to_click(first, in_picker("Ochre"))
  expect material_of(second, "Walls") == "P1 Sage"
}

test "a material doesn't go on a surface that has been left out since it was being picked for" {
  first = open_project(small_flat())
  second = open_tab("/")
  first.click("Choose a material for Walls")
  second.click("Leave out Walls")
  try_to_click(first, in_picker("Ochre"))
  expect material_of(second, "Walls") == "P1 Sage"
}

test "going back to the picker from a new material doesn't let it overwrite another tab's choice" {
  first = open_project(small_flat())
  second = open_tab("/")
  open_form(first, :make_material, row: "Walls")
  choose_material(second, "Walls", "Forest")
  first.click("Close this form")
  try_to_click(first, in_picker("Ochre"))
  expect material_of(second, "Walls") == "P3 Forest"
}

test "what's typed for a material that has been deleted isn't dropped as if it were saved" {
  first = open_project(small_flat())
  second = open_tab("/")
  for tab in [first, second] { tab.click(css(".block[aria-label^=P1]")) }
  first.type("Product", "Estate emulsion, 2%")
  second.click("Delete material")
  try_to_click(first, "Save")
  expect first.count(css("dialog .alert")) == 1 and first.value("Product") == "Estate emulsion, 2%"
}

test "sizes that were typed in meters aren't read as feet" {
  first = open_project(small_flat())
  second = open_tab("/")
  first.click("Add room")
  for field in ["Name", "Length", "Width", "Height"] { first.type(field, "3") }
  use_menu(second, "Project", "Feet and inches")
  try_to_click(first, "Create room")
  expect rooms_of(second) == ["Den", "Hall"]
}

test "a new surface waits while another scheme is in view, and its form can be closed" {
  first = open_project(small_flat())
  second = open_tab("/")
  second.click("New scheme")
  first.click("Add surface")
  second.click("Choose Scheme B")
  expect first.is_disabled("Save")
  second.click("Undo")
  expect first.is_enabled("Save") and first.count(css(".alert")) == 0
  second.click("Redo")
  first.click("Close this form")
  expect first.count(css("dialog")) == 0
}

test "a surface that a dropped block started isn't saved into the next room" {
  (first, second) = (open_tab("/"), open_tab("/"))
  for tab in [first, second] { tab.click("Kitchen") }
  first.drag("Ochre", css(".landing"))
  first.type("Name", "Pantry door")
  enter_size(first, "Part 1", "0.8", "2")
  use_menu(second, "Room options", "Delete room")
  expect first.texts(css("dialog h2")) == []
  expect rooms_of(first) == ["Living room", "Bedroom"]
  saved = first.stored(:unsent, "project") else panic("the deletion is saved")
  expect not saved.contains("Pantry door") and first.count(css(".block[aria-label=Ochre]")) == 1
}

test "a yes to replacing one project doesn't replace another" {
  first = open_project(small_flat())
  second = open_tab("/")
  use_menu(first, "Project", "Start a new project")
  open_example(second)
  first.click("Replace")
  expect second.texts(css("h1")) == ["Alder Street House"]
  expect first.is_visible("Replace “Alder Street House”?")
  is_yes = each(true, false)
  first.click(if is_yes { "Replace" } else { "Cancel" })
  expect second.texts(css("h1")) == [if is_yes { "Untitled project" } else { "Alder Street House" }]
}

// The forms, by how they're opened. An `idle_button` sends one, and would change nothing if it were
// pressed at once.
table Form       | saves_into_room: Bool | idle_button: Str? {
  edit_material  | false                 | "Save"
  rename_project | false                 | "Rename"
  rename_room    | true                  | "Rename"
  rename_scheme  | true                  | "Rename"
  edit_surface   | true                  | "Save"
  add_surface    | true                  | none
  drop_block     | true                  | none
  click_row      | true                  | "Leave bare"
  click_swatch   | true                  | none
  make_material  | true                  | none
}

const editing_forms = Form.all.filter(it => it.idle_button is not none)
const room_forms = Form.all.filter(it => it.saves_into_room)

// `row` is the surface that a material is to be picked for.
fn open_form(tab: BrowserTab, form: Form, row: Str = "Floor") {
  match form {
    :edit_material => tab.click(css(".block[aria-label^=P1]"))
    :rename_project => use_menu(tab, "Project", "Rename project")
    :rename_room => use_menu(tab, "Room options", "Rename room")
    :rename_scheme => use_menu(tab, "Scheme options", "Rename scheme")
    :edit_surface => tab.click("Edit Floor")
    :add_surface => tab.click("Add surface")
    :drop_block => tab.drag("Ochre", css(".landing"))
    :click_row => tab.click("Choose a material for {row}")
    :click_swatch => tab.click("Change W1 Oak parquet")
    :make_material => {
      open_form(tab, :click_row, row: row)
      tab.click("Make a new one")
    }
  }
}

const den = 0
const hall = 1
const floor = 1
const walls = 2
const sofa = 4
const scheme_a = 0
const scheme_b = 6
const sage = Code { kind: :paint, number: 1 }

// The den's sofa is bare in Scheme A, and not in Scheme B.
fn flat_with_two_schemes() -> Project {
  var project = small_flat()
  project.change_room(den, it => it.set_finish(scheme_a, sofa, none))
  project.change_room(den, it => it.set_finish(it.copy_scheme(scheme_a), sofa, sage))
  project
}

type Change =
  | edit_material
  | delete_material
  | resize_surface
  | add_neighbor
  | remove_neighbor
  | delete_surface
  | seat_surface
  | leave_out
  | set_finish
  | rename_scheme
  | choose_scheme
  | delete_scheme
  | rename_room
  | delete_room
  | rename_project
  | open_another
  | rearrange
  | work_on_the_hall

fn make(change: Change, edit project: Project) {
  match change {
    :edit_material => {
      before = project.library.get(sage) else panic("the flat has it")
      project.revise_material(sage, Material { ..before, product: "Eggshell" })
    }
    :delete_material => project.remove_material(sage)
    :resize_surface => project.change_room(den, it => {
      it.revise_surface(floor, Surface { name: "Floor", measure: it.surfaces[sofa].measure })
    })
    :add_neighbor => project.change_room(den, it => it.set_neighbors(floor, it.surfaces.keys()))
    :remove_neighbor => project.change_room(den, it => it.set_neighbors(floor, [walls]))
    :delete_surface => project.change_room(den, it => it.remove_surface(floor))
    :seat_surface => project.change_room(den, it => it.revise_surface(floor, Surface {
      ..it.surfaces[floor],
      host_id: walls,
    }))
    :leave_out => project.change_room(den, it => {
      for id in [floor, sofa] { it.set_left_out(scheme_a, id, true) }
    })
    :set_finish => project.finish_surfaces(den, scheme_a, [sofa], :block(:moss))
    :rename_scheme => project.change_room(den, it => it.rename_scheme(scheme_a, "Quiet"))
    :choose_scheme => project.change_room(den, it => it.choose(scheme_b))
    :delete_scheme => project.change_room(den, it => it.remove_scheme(scheme_a))
    :rename_room => project.change_room(den, it => it.name = "Snug")
    :delete_room => project.remove_room(den)
    :rename_project => project.name = "Flat 2"
    :open_another => project = example_project()
    :rearrange => project.change_room(den, it => it.set_seed(scheme_a, 1))
    :work_on_the_hall => project.finish_surfaces(hall, scheme_a, [walls], :block(:ochre))
  }
}

test "no form takes back any change of another tab's, and none is held up by work elsewhere" {
  set_time_limit(120s)
  form = editing_forms[each(0..editing_forms.size)]
  button = form.idle_button else panic("it edits something")
  tab = open_project(flat_with_two_schemes())
  for change in Change.all {
    open_form(tab, form, row: "Sofa")
    var theirs = flat_with_two_schemes()
    make(change, edit theirs)
    store_project(tab, theirs)
    if change is :rearrange | :work_on_the_hall { expect tab.is_enabled(button) }
    try_to_click(tab, button)
    saved = json.try_decode<Project>(tab.stored(:unsent, "project") else "")
    expect (form, change, saved == theirs) == (form, change, true)

    store_project(tab, flat_with_two_schemes())
    if tab.count(css("dialog")) > 0 { tab.press("escape") }
  }
}

fn flat_without(room_ids: [Int]) -> Project {
  var project = small_flat()
  for id in room_ids { project.remove_room(id) }
  project
}

// The first room is in view. It's deleted, or they all are, or Undo puts another in front of it.
test "a form closes for good when its room leaves the screen, however it was opened" {
  set_time_limit(120s)
  form = room_forms[each(0..room_forms.size)]
  tab = open_project(small_flat())
  for (before, after) in [
    (small_flat(), flat_without([den])),
    (small_flat(), flat_without([den, hall])),
    (flat_without([den]), small_flat()),
  ] {
    store_project(tab, before)
    open_form(tab, form)
    expect tab.count(css("dialog")) == 1
    for theirs in [after, before] {
      store_project(tab, theirs)
      expect (form, tab.count(css("dialog"))) == (form, 0)
      expect tab.stored(:unsent, "project") == json.encode(theirs)
    }
  }
}

fn fill_in_and_send(tab: BrowserTab, form: Form) {
  if form is :click_row | :click_swatch { return tab.click(in_picker("Ochre")) }

  tab.type("Name", "Pantry door")
  if form is :add_surface | :drop_block { enter_size(tab, "Part 1", "0.8", "2") }
  tab.click(css("dialog .primary"))
}

test "a form saves into no other room, even if it hasn't yet heard that its own was deleted" {
  set_time_limit(120s)
  form = room_forms[each(0..room_forms.size)]
  tab = open_project(small_flat())
  open_form(tab, form)
  store_project(tab, flat_without([den]), is_heard: false)
  fill_in_and_send(tab, form)
  saved = json.decode<Project>(tab.stored(:unsent, "project") else "")
  expect (form, saved.rooms == flat_without([den]).rooms) == (form, true)
}
