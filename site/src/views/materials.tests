import test_tabs { BrowserTab, css, open_tab }
import ../helpers/page { choose_material, leave_bare, open_project, tiles_of }
import ../helpers/projects { small_flat }

with test_tabs

fn codes(tab: BrowserTab) -> List<Text> { tab.texts(css(".materials .face b")) }

test "a block gets its code when it's first used, and has the same one in another room" {
  tab = open_project(small_flat())
  choose_material(tab, "Shelves", "Walnut")
  expect tiles_of(tab)[3..] == ["W1 Oak parquet, 24.0%", "W2 Walnut, 6.0%"]
  expect tab.count(css(".materials [aria-label$=Walnut]")) == 1

  tab.click("Hall")
  choose_material(tab, "Floor", "W2 Walnut")
  expect tiles_of(tab) == ["P2 Chalk, 75.0%", "W2 Walnut, 25.0%"]
  expect codes(tab) == ["P1", "P2", "W1", "W2", "F1", "M1"]
}

test "a surface can be left bare, and then given a material that's made on the spot" {
  tab = open_project(small_flat())
  leave_bare(tab, "Sofa")
  expect tiles_of(tab).has("Sofa (no material), 9.8%")

  tab.click("Choose a material for Sofa")
  tab.click("Make a new one")
  tab.type("Name", " Tartan ")
  tab.type("Kind", "Fabric")
  tab.click("Check")
  tab.type("Color", "#204060")
  tab.click("Add to project")
  expect tiles_of(tab).has("F2 Tartan, 9.8%") and tab.count(css("dialog")) == 0
  expect (tab.attribute(css(".tile[aria-label^=F2] svg"), "style") else "").contains(
    "rgb(32, 64, 96)"
  )
  expect tab.attribute(css(".tile[aria-label^=F2] rect"), "fill") == "url(#material-2-2)"
  expect tab.attribute(css("#material-2-2"), "width") == "72"
}

test "a renamed material keeps its code in every room" {
  tab = open_project(small_flat())
  tab.click(css(".block[aria-label^=W1]"))
  expect tab.is_disabled("Kind")
  tab.type("Name", "Old oak")
  tab.click("Save")
  expect tiles_of(tab).has("W1 Old oak, 30.0%")
  tab.click("Hall")
  expect tiles_of(tab).has("W1 Old oak, 25.0%")
}

test "a material needs a name that no other of its kind has" {
  tab = open_project(small_flat())
  tab.click("New material")
  tab.click("Add to project")
  expect tab.is_visible("Give the material a name.")
  tab.type("Name", "CHALK")
  tab.click("Add to project")
  expect tab.has_text(css(".alert"), "P2 already has that name.")
  tab.click("Cancel")
  expect codes(tab) == ["P1", "P2", "W1", "F1", "M1"]
}

test "a name isn't made new by more spaces, or made a name by what isn't drawn" {
  tab = open_tab("/")
  tab.click("New material")
  tab.type("Name", "plaster  pink")
  tab.click("Add to project")
  expect tab.has_text(css(".alert"), "P1 already has that name.")
  tab.type("Name", "\u{a0}\u{200b}")
  tab.click("Add to project")
  expect tab.is_visible("Give the material a name.")
  tab.click("Cancel")
  expect tab.is_disabled("Undo")
}

test "a name that's pasted with a curly apostrophe is the name that was typed with a straight one" {
  tab = open_project(small_flat())
  for name in ["Elephant's Breath", "Elephant’s Breath"] {
    tab.click("New material")
    tab.type("Name", name)
    tab.click("Add to project")
  }

  expect codes(tab) == ["P1", "P2", "P3", "W1", "F1", "M1"]
  expect tab.has_text(css(".alert"), "P3 already has that name.")
}

test "deleting a material leaves its surfaces bare, and its code unused" {
  tab = open_project(small_flat())
  tab.click(css(".block[aria-label^=W1]"))
  tab.click("Delete material")
  expect tiles_of(tab).filter(it => it.contains("no material"))
    == ["Floor (no material), 24.0%", "Shelves (no material), 6.0%"]
  choose_material(tab, "Floor", "Pale ash")
  expect tiles_of(tab).has("W2 Pale ash, 24.0%")
    and tiles_of(tab).has("Shelves (no material), 6.0%")
}

test "brush marks follow a new color, and a stripe keeps its own" {
  tab = open_project(small_flat())
  tab.click("Red clay")
  tab.type("Color", "#808080")
  expect tab.value("Pattern color") == "#585858"
  tab.click("Cancel")
  tab.click("Blue ticking")
  tab.type("Color", "#808080")
  expect tab.value("Pattern color") == "#4d6683"
}

test "two tabs that name materials at once never share a code, or give one name two" {
  first = open_project(small_flat())
  second = open_tab("/")
  for (one, other) in [("Dusk", "Dawn"), ("Sea mist", "sea  mist")] {
    for (tab, name) in [(first, one), (second, other)] {
      tab.click("New material")
      tab.type("Name", name)
    }

    for tab in [first, second] { tab.click("Add to project") }
  }

  expect second.has_text(css(".alert"), "P5 already has that name.")
  second.click("Cancel")
  for tab in [first, second] {
    expect tab.texts(css(".materials .block:has(b)"))[..6]
      == ["P1 Sage", "P2 Chalk", "P3 Dusk", "P4 Dawn", "P5 Sea mist", "W1 Oak parquet"]
  }
}
