import json
import test_tabs { css, open_tab }
import ../catalog { Block }
import ../example { example_project }
import ../helpers/page {
  add_room, choose_material, download_project, material_of, offer_file, open_example, open_project,
  open_project_file, start_new_project, tiles_of, use_menu,
}
import ../helpers/projects { layered_den, small_flat }

with test_tabs

test "a project that's saved to a file opens as it was" {
  tab = open_project(small_flat())
  use_menu(tab, "Project", "Rename project")
  tab.type("Name", "Flat 2")
  tab.click("Rename")
  use_menu(tab, "Project", "Save to a file")
  [file] = tab.downloads() else panic("one file is downloaded")
  expect file.name == "Flat 2.json"

  start_new_project(tab)
  expect tab.is_visible("Start with a room")
  open_project_file(tab, file.body)
  expect tab.texts(css("h1")) == ["Flat 2"] and tiles_of(tab).has("P1 Sage, 60.0%")
}

test "going back to a file doesn't give a later code to another material" {
  tab = open_tab("/")
  file = download_project(tab)
  choose_material(tab, "Ceiling", "Ochre")
  expect material_of(tab, "Ceiling") == "P6 Ochre"
  open_project_file(tab, file.body)
  expect material_of(tab, "Ceiling") == "P2 Chalk"
    and tab.count(css(".block[aria-label^=P]:has(b)")) == 5
  if each(false, true) { tab.reload() }
  choose_material(tab, "Ceiling", "Red clay")
  expect material_of(tab, "Ceiling") == "P7 Red clay"
}

test "a code that's issued after going back to a file stays reserved when that's undone" {
  tab = open_tab("/")
  file = download_project(tab)
  choose_material(tab, "Ceiling", "Ochre")
  expect material_of(tab, "Ceiling") == "P6 Ochre"
  open_project_file(tab, file.body)
  choose_material(tab, "Ceiling", "Red clay")
  expect material_of(tab, "Ceiling") == "P7 Red clay"
  for _ in 0..2 { tab.click("Undo") }
  expect material_of(tab, "Ceiling") == "P6 Ochre"
  choose_material(tab, "Ceiling", "Ink blue")
  expect material_of(tab, "Ceiling") == "P8 Ink blue"
}

test "a later file's codes stay reserved when opening it is undone" {
  var later = example_project()
  _ = later.add_material(Block.ochre.material())
  tab = open_tab("/")
  open_project_file(tab, json.encode(later))
  tab.click("Undo")
  choose_material(tab, "Ceiling", "Red clay")
  expect material_of(tab, "Ceiling") == "P7 Red clay"
}

test "a file takes no numbers from a project with another name, however alike" {
  tab = open_tab("/")
  file = download_project(tab)
  use_menu(tab, "Project", "Rename project")
  tab.type("Name", each("Other job", "Alder Street house"))
  tab.click("Rename")
  choose_material(tab, "Ceiling", "Ochre")
  expect material_of(tab, "Ceiling") == "P6 Ochre"
  open_project_file(tab, file.body)
  choose_material(tab, "Ceiling", "Red clay")
  expect material_of(tab, "Ceiling") == "P6 Red clay"
}

test "the example and a new project take no numbers, even from a project with their name" {
  tab = open_tab("/")
  choose_material(tab, "Ceiling", "Ochre")
  expect material_of(tab, "Ceiling") == "P6 Ochre"
  open_example(tab)
  choose_material(tab, "Ceiling", "Red clay")
  expect material_of(tab, "Ceiling") == "P6 Red clay"
  for name in ["Ochre", "Sage"] {
    start_new_project(tab)
    add_room(tab, "3", sizes: ["3", "3", "3"])
    choose_material(tab, "Ceiling", name)
    expect material_of(tab, "Ceiling") == "P1 {name}"
  }
}

test "a code that a file never issued doesn't come to life when a material is given it" {
  walls_in = `[2,{"kind":"paint","number":`
  tab = open_project(small_flat())
  open_project_file(tab, json.encode(example_project()).replace("{walls_in}1\}", "{walls_in}6\}"))
  expect tab.texts(css(".details .finish"))[1..3] == ["No material yet", "P2 Chalk"]
  choose_material(tab, "Ceiling", "Ochre")
  expect tab.texts(css(".details .finish"))[1..3] == ["No material yet", "P6 Ochre"]
}

test "a refusal, or a file that isn't a project, leaves the project alone" {
  tab = open_project(small_flat())
  use_menu(tab, "Project", "Open the example")
  tab.click("Cancel")
  offer_file(tab, `{"name": "Shopping"}`)
  expect tab.is_visible("That isn't a project file from this page, or it's damaged.")
  expect tab.texts(css("h1")) == ["Small flat"] and tab.is_disabled("Undo")
}

test "a file that covers too much of a surface, or has one sit on itself, is refused" {
  tab = open_project(small_flat())
  (good, bad) = each(
    (`"footprint":{"width":20000`, `"footprint":{"width":60001`),
    (`"host_id":1`, `"host_id":5`),
  )
  offer_file(tab, json.encode(layered_den()).replace(good, bad))
  expect tab.is_visible("That isn't a project file from this page, or it's damaged.")
  expect tab.texts(css("h1")) == ["Small flat"] and tab.is_disabled("Undo")
}
