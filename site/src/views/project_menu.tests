import json
import test_tabs { BrowserTab, css, open_tab }
import ../catalog { Block }
import ../example { example_project }
import ../helpers/page { open_project, tiles_of }
import ../helpers/projects { layered_den, small_flat }

with test_tabs

fn choose(tab: BrowserTab, item: Str) {
  tab.click("Project")
  tab.click(item)
}

fn upload(tab: BrowserTab, name: Str, contents: [u8]) {
  tab.add_file(name, "application/json", contents)
  tab.type("Open a project file", name)
}

fn save(tab: BrowserTab) -> Text {
  choose(tab, "Save to a file")
  tab.downloads().last()?.text() else panic("a file is downloaded")
}

fn open(tab: BrowserTab, file: Str) {
  upload(tab, "job.json", file)
  tab.click("Replace")
}

fn ceiling(tab: BrowserTab) -> Text { tab.texts(css(".details .finish"))[2] }

fn paint_ceiling(tab: BrowserTab, name: Str) -> Text {
  tab.click("Choose a material for Ceiling")
  tab.click(css(".picker [aria-label='{name}']"))
  ceiling(tab)
}

test "a project that's saved to a file opens as it was" {
  tab = open_project(small_flat())
  choose(tab, "Rename project")
  tab.type("Name", "Flat 2")
  tab.click("Rename")
  choose(tab, "Save to a file")
  [file] = tab.downloads() else panic("one file is downloaded")
  expect file.name == "Flat 2.json"

  choose(tab, "Start a new project")
  tab.click("Replace")
  expect tab.is_visible("Start with a room")
  upload(tab, file.name, file.body)
  tab.click("Replace")
  expect tab.texts(css("h1")) == ["Flat 2"] and tiles_of(tab).has("P1 Sage, 60.0%")
}

test "going back to a file doesn't give a later code to another material" {
  tab = open_tab("/")
  file = save(tab)
  expect paint_ceiling(tab, "Ochre") == "P6 Ochre"
  open(tab, file)
  expect ceiling(tab) == "P2 Chalk" and tab.count(css(".block[aria-label^=P]:has(b)")) == 5
  if each(false, true) { tab.reload() }
  expect paint_ceiling(tab, "Red clay") == "P7 Red clay"
}

test "a code that's issued after going back to a file stays reserved when that's undone" {
  tab = open_tab("/")
  file = save(tab)
  expect paint_ceiling(tab, "Ochre") == "P6 Ochre"
  open(tab, file)
  expect paint_ceiling(tab, "Red clay") == "P7 Red clay"
  for _ in 0..2 { tab.click("Undo") }
  expect ceiling(tab) == "P6 Ochre"
  expect paint_ceiling(tab, "Ink blue") == "P8 Ink blue"
}

test "a later file's codes stay reserved when opening it is undone" {
  var later = example_project()
  _ = later.add_material(Block.ochre.material())
  tab = open_tab("/")
  open(tab, json.encode(later))
  tab.click("Undo")
  expect paint_ceiling(tab, "Red clay") == "P7 Red clay"
}

test "a file takes no numbers from a project with another name, however alike" {
  tab = open_tab("/")
  file = save(tab)
  choose(tab, "Rename project")
  tab.type("Name", each("Other job", "Alder Street house"))
  tab.click("Rename")
  expect paint_ceiling(tab, "Ochre") == "P6 Ochre"
  open(tab, file)
  expect paint_ceiling(tab, "Red clay") == "P6 Red clay"
}

test "the example and a new project take no numbers, even from a project with their name" {
  tab = open_tab("/")
  expect paint_ceiling(tab, "Ochre") == "P6 Ochre"
  choose(tab, "Open the example")
  tab.click("Replace")
  expect paint_ceiling(tab, "Red clay") == "P6 Red clay"
  for name in ["Ochre", "Sage"] {
    choose(tab, "Start a new project")
    tab.click("Replace")
    tab.click("Add room")
    for field in ["Name", "Length", "Width", "Height"] { tab.type(field, "3") }
    tab.click("Create room")
    expect paint_ceiling(tab, name) == "P1 {name}"
  }
}

test "a code that a file never issued doesn't come to life when a material is given it" {
  walls_in = `[2,{"kind":"paint","number":`
  tab = open_project(small_flat())
  upload(
    tab,
    "house.json",
    json.encode(example_project()).replace("{walls_in}1\}", "{walls_in}6\}"),
  )
  tab.click("Replace")
  expect tab.texts(css(".details .finish"))[1..3] == ["No material yet", "P2 Chalk"]
  tab.click("Choose a material for Ceiling")
  tab.click(css(".picker [aria-label=Ochre]"))
  expect tab.texts(css(".details .finish"))[1..3] == ["No material yet", "P6 Ochre"]
}

test "a refusal, or a file that isn't a project, leaves the project alone" {
  tab = open_project(small_flat())
  choose(tab, "Open the example")
  tab.click("Cancel")
  upload(tab, "notes.json", `{"name": "Shopping"}`)
  expect tab.is_visible("That isn't a project file from this page, or it's damaged.")
  expect tab.texts(css("h1")) == ["Small flat"] and tab.is_disabled("Undo")
}

test "a file that covers too much of a surface, or has one sit on itself, is refused" {
  tab = open_project(small_flat())
  (good, bad) = each(
    (`"footprint":{"width":20000`, `"footprint":{"width":60001`),
    (`"host_id":1`, `"host_id":5`),
  )
  upload(tab, "den.json", json.encode(layered_den()).replace(good, bad))
  expect tab.is_visible("That isn't a project file from this page, or it's damaged.")
  expect tab.texts(css("h1")) == ["Small flat"] and tab.is_disabled("Undo")
}

test "feet change how sizes are written, and not what they are" {
  tab = open_project(small_flat())
  choose(tab, "Feet and inches")
  expect tab.texts(css(".details .area"))[..2] == ["129.17 ft²", "322.92 ft²"]
  tab.click("Edit Walls")
  tab.click("Save")

  // Saving changed nothing, so the one step to undo is the change of units.
  tab.click("Undo")
  expect tab.is_disabled("Undo")

  tab.click("Redo")
  tab.click("Edit Floor")
  tab.type("Part 1 width", `12' 6"`)
  tab.type("Part 1 height", "10")
  tab.click("Save")
  expect tab.texts(css(".details .area"))[0] == "125.00 ft²"
}
