// Sitting one surface on another, and leaving surfaces out, as a designer does it.
import test_tabs { BrowserTab, css, open_tab, role }
import ../helpers/page {
  areas_of, begin_surface, choose_material, delete_surface, download_project, enter_size, in_picker,
  leave_bare, open_project, open_project_file, tiles_of,
}
import ../helpers/projects { add_surface, lay, layered_den }
import ../room { Room }

with test_tabs

const first_tiles: List<Text> = [
  "F1 Berber wool, 6.5%",
  "F2 Moss velvet, 5.6%",
  "F3 Rust velvet, 0.81%",
  "P1 Chalk, 64.5%",
  "W1 Oak parquet, 22.6%",
]

fn joined(pairs: Int) -> Text {
  "Materials that meet in the room are side by side: {pairs} of {pairs} pairs."
}

// Each code with its area to finish, and then any note about what's bare.
fn scheduled(tab: BrowserTab) -> List<Text> {
  tab.click("Schedule")
  (codes, amounts) = (tab.texts(css("tbody b")), tab.texts(css("tbody td:nth-child(6)")))
  bare = tab.texts(css(".unfinished"))
  tab.click("Design")
  List.filled_by(codes.size, at => "{codes[at]} {amounts[at].cut(' ').0}") + bare
}

fn keyed(tab: BrowserTab) -> List<Text> {
  tab.click("Print")
  (codes, amounts) = (tab.texts(css(".key b")), tab.texts(css(".amount")))
  tab.click("Design")
  List.filled_by(codes.size, at => "{codes[at]} {amounts[at]}")
}

// What's saved must be just as it was, and so must Undo.
fn expect_refused(tab: BrowserTab, button: Str, surface: Str, scheme: Str, excess: Str) {
  before = (tab.stored(:unsent, "project"), tab.is_disabled("Undo"))
  tab.click(button)
  expect tab.has_text(
    css("body"),
    "That would cover {excess} m² more of {surface} than there is, in {scheme}.",
  )
  expect (tab.stored(:unsent, "project"), tab.is_disabled("Undo")) == before
}

test "the board goes by what's in view, and the list labels both areas where they differ" {
  tab = open_project(layered_den())
  expect tab.is_visible("Scheme A · 62.00 m² in view, shown in proportion")
  expect tiles_of(tab) == first_tiles
  expect tab.texts(css(".callout b")) == ["F3"]
  expect tab.is_visible(joined(4))
  expect areas_of(tab) == [
    "14.00 m² in view 20.00 m² to finish", "40.00 m²", "4.00 m² in view 6.00 m² to finish",
    "3.50 m² in view 4.00 m² to finish", "0.50 m²",
  ]
  expect tab.texts(css(".details .share")) == ["22.6%", "64.5%", "6.5%", "5.6%", "0.81%"]
  expect tab.texts(css(".details .seat")) == ["Laid over Floor", "Laid over Rug", "Laid over Sofa"]
  expect tab.texts(css(".details .meets"))
    == ["Meets Walls, Rug", "Meets Floor", "Meets Floor, Sofa", "Meets Rug, Cushions", "Meets Sofa"]
}

test "a stack is entered in the form, and each change is one step for Undo" {
  set_time_limit(120s)
  tab = open_project(layered_den())
  for name in ["Cushions", "Sofa", "Rug"] { delete_surface(tab, name) }

  begin_surface(tab, "Rug", "3", "2", on: "Floor")
  tab.click("Save")
  begin_surface(tab, "Sofa", "2", "2", on: "Rug")
  enter_size(tab, "Footprint", "1", "1")
  tab.type("Footprint count", "2")
  tab.click("Save")
  begin_surface(tab, "Cushions", "0.5", "0.5", on: "Sofa")
  tab.type("Part 1 count", "2")
  tab.click("Save")
  for (surface, material) in [
    ("Rug", "F1 Berber wool"), ("Sofa", "F2 Moss velvet"), ("Cushions", "F3 Rust velvet"),
  ] {
    choose_material(tab, surface, material)
  }

  expect tiles_of(tab) == first_tiles and tab.is_visible(joined(4))

  // Saving a form as it was opened changes nothing.
  tab.click("Edit Sofa")
  expect (tab.value("Footprint width"), tab.value("Footprint count")) == ("1 m", "2")
  tab.click("Save")
  for _ in 0..9 { tab.click("Undo") }
  expect tiles_of(tab) == first_tiles and tab.is_disabled("Undo")
}

test "what sat on a deleted surface drops for good, and one Undo brings it all back" {
  tab = open_project(layered_den())
  first = areas_of(tab)
  delete_surface(tab, "Rug")
  expect tab.texts(css(".seat")) == ["Laid over Floor", "Laid over Sofa"]
  expect areas_of(tab)[0] == "18.00 m² in view 20.00 m² to finish"
  tab.click("Undo")
  expect tiles_of(tab) == first_tiles and areas_of(tab) == first and tab.is_disabled("Undo")
}

test "a surface that drops to nothing keeps its footprint for when it sits on something again" {
  tab = open_project(layered_den())
  for name in ["Rug", "Floor"] { delete_surface(tab, name) }

  expect tab.texts(css(".seat")) == ["Laid over Sofa"]
  tab.click("Edit Sofa")
  tab.type("Sits on", "Walls")
  tab.click("Save")
  expect areas_of(tab)[0] == "38.00 m² in view 40.00 m² to finish"
}

test "a floor that's wholly covered has no swatch, and is finished only if the rug is laid over it" {
  set_time_limit(120s)
  tab = open_project(layered_den())
  tab.click("Edit Rug")
  enter_size(tab, "Part 1", "5", "4")
  tab.click("Save")
  expect tiles_of(tab) == ["F1 Berber wool, 29.0%"] + first_tiles[1..4]
  expect tab.texts(css(".callout b")) == ["F3"] and tab.is_visible(joined(2))
  expect keyed(tab)[1] == "W1 0.00 m² in view 0.0% 20.00 m² to finish"
  expect scheduled(tab) == ["P1 40.00", "W1 20.00", "F1 20.00", "F2 4.00", "F3 0.50"]

  tab.click("Edit Rug")
  tab.type("Part 1 width", "5.1")
  expect_refused(tab, "Save", "Floor", "Scheme A", "0.40")
  tab.click("Cancel")
  tab.click("Edit Floor")
  tab.click("Cut-out")
  enter_size(tab, "Cut-out 1", "1", "1")
  expect_refused(tab, "Save", "Floor", "Scheme A", "1.00")
  tab.click("Cancel")

  // A bare floor that's hidden still wants a material, but doesn't hold up the tone.
  is_bare = each(false, true)
  if is_bare {
    leave_bare(tab, "Floor")
    expect scheduled(tab).last() == "Still without a material. Den: Floor."
    expect keyed(tab).last() == "? 0.00 m² in view 0.0% 20.00 m² to finish"
    tab.click("Compare")
    expect tab.count(css(".tone")) == 1
    tab.click("Design")
  }

  tab.click("Edit Rug")
  tab.type("How", "Set into")
  tab.click("Save")
  expect keyed(tab).map(it => Text(it.cut(' ').0)) == ["P1", "F1", "F2", "F3"]
  expect scheduled(tab) == ["P1 40.00", "F1 20.00", "F2 4.00", "F3 0.50"]
}

test "a surface can't be made to sit on what sits on it, or on one that has gone" {
  tab = open_project(layered_den())
  tab.click("Edit Floor")
  expect tab.texts(css("select option")) == ["Nothing", "Walls", "Rug", "Sofa", "Cushions"]
  tab.type("Sits on", "Cushions")
  tab.click("Save")
  expect tab.is_visible("Nothing can sit on itself, even by way of other surfaces.")
  expect tiles_of(tab) == first_tiles and tab.is_disabled("Undo")

  other = open_tab("/")
  delete_surface(other, "Cushions")
  tab.click("Save")
  expect tab.has_text(role(:alert), "The surface that this was to sit on has gone.")
  tab.type("Sits on", "Nothing")
  tab.click("Save")
  expect tab.count(css("dialog")) == 0 and tab.is_disabled("Undo")
}

test "two tabs can't cover a surface twice between them" {
  first = open_project(layered_den())
  second = open_tab("/")
  for tab in [first, second] { begin_surface(tab, "Carpet", "4", "2", on: "Floor") }
  second.click("Save")
  expect_refused(first, "Save", "Floor", "Scheme A", "2.00")
}

// Scheme B leaves out the rug, and is chosen and in view.
fn den_without_rug() -> BrowserTab {
  tab = open_project(layered_den())
  tab.click("New scheme")
  tab.click("Leave out Rug")
  tab.click("Choose Scheme B")
  tab
}

fn expect_without_rug(tab: BrowserTab) {
  expect tab.has_text(css(".stage hgroup"), "· 62.00 m² in view")
  expect tiles_of(tab) == first_tiles[1..4] + ["W1 Oak parquet, 29.0%"]
  expect areas_of(tab)[..3] == ["18.00 m² in view 20.00 m² to finish", "40.00 m²", "Left out"]
  expect tab.texts(css(".details .meets"))
    == ["Meets Walls, Sofa", "Meets Floor", "Meets Floor, Cushions", "Meets Sofa"]
  expect tab.is_visible(joined(3))
  expect scheduled(tab) == ["P1 40.00", "W1 20.00", "F2 4.00", "F3 0.50"]
}

test "a scheme leaves out the rug by itself, through a reload, a file and a copy, and gets it back" {
  set_time_limit(120s)
  tab = den_without_rug()
  match each("at once", "reload", "file") {
    "reload" => tab.reload()
    "file" => {
      file = download_project(tab)
      tab.click("Put back Rug")
      open_project_file(tab, file.body)
    }
    else => {}
  }

  expect_without_rug(tab)
  tab.click("Scheme A")
  expect tiles_of(tab) == first_tiles and tab.is_visible(joined(4))
  tab.click("Scheme B")
  tab.click("New scheme")
  expect_without_rug(tab)

  tab.click("Scheme B")
  expect tab.is_disabled("Choose a material for Rug") and tab.count(css("li[data-surfaces]")) == 4
  tab.click("Put back Rug")
  expect tiles_of(tab) == first_tiles and tab.is_visible(joined(4))
  tab.click("Undo")
  expect_without_rug(tab)
}

test "changing a swatch leaves alone a left-out surface that had its material" {
  tab = open_project(layered_den())
  choose_material(tab, "Rug", "W1 Oak parquet")
  tab.click("Leave out Rug")
  tab.click("Change W1 Oak parquet")
  tab.click(in_picker("Walnut"))
  tab.click("Put back Rug")
  expect tab.texts(css(".details .finish"))[..3] == ["W2 Walnut", "P1 Chalk", "W1 Oak parquet"]
}

test "a feature wall can be in one scheme only" {
  set_time_limit(120s)
  tab = den_without_rug()
  begin_surface(tab, "Feature wall", "4", "2.5", on: "Walls")
  tab.click("Window")
  enter_size(tab, "Window 1", "1.5", "2")
  tab.type("How", "Set into")
  tab.click("Only in this scheme")
  tab.click("Save")
  choose_material(tab, "Feature wall", "Forest")
  tiles = tiles_of(tab)
  expect tiles[2..4] == ["P1 Chalk, 53.2%", "P2 Forest, 11.3%"] and tab.is_visible(joined(4))
  expect areas_of(tab)[1] == "33.00 m²" and areas_of(tab).last() == "7.00 m²"
  expect scheduled(tab)[..2] == ["P1 33.00", "P2 7.00"]

  tab.click("Compare")
  expect tab.texts(css(".left-out")) == ["Left out: Feature wall", "Left out: Rug"]
  expect tab.texts(css("tbody td"))[20..] == ["Feature wall", "7.00 m²", "Left out", "P2 Forest"]
  expect tab.texts(css(".differs")) == ["F1 Berber wool", "Left out"]
  tab.click("Edit Scheme A")
  expect tiles_of(tab) == first_tiles and areas_of(tab)[1] == "40.00 m²"

  tab.click("Scheme B")
  tab.click("Edit Feature wall")
  tab.type("How", "Laid over")
  tab.click("Save")
  expect tiles_of(tab) == tiles and scheduled(tab)[..2] == ["P1 40.00", "P2 7.00"]
}

test "a change is refused for whichever scheme it would overfill, and the form keeps what's typed" {
  set_time_limit(120s)
  tab = den_without_rug()
  begin_surface(tab, "Carpet", "4", "4", on: "Floor")
  expect_refused(tab, "Save", "Floor", "Scheme A", "2.00")
  expect (tab.value("Name"), tab.value("Part 1 width"), tab.value("Sits on"))
    == ("Carpet", "4", "1")
  tab.click("Only in this scheme")
  tab.click("Save")
  expect tiles_of(tab).has("W1 Oak parquet, 3.2%")
    and areas_of(tab)[0].starts_with("2.00 m² in view")

  expect_refused(tab, "Put back Rug", "Floor", "Scheme B", "2.00")
  tab.click("Edit Rug")
  enter_size(tab, "Part 1", "1", "1.5")
  expect_refused(tab, "Save", "Rug", "Scheme A", "0.50")
  tab.click("Cancel")

  // The last step is still the carpet's.
  tab.click("Undo")
  expect_without_rug(tab)
}

test "a surface can't go if what's on it wouldn't fit below, and a room with none left isn't printed" {
  set_time_limit(120s)
  var project = layered_den(), room = Room("Landing")
  floor = add_surface(edit project, edit room, "Floor", (200, 200), :oak)
  screen = add_surface(edit project, edit room, "Screen", (300, 200), :rattan)
  hanging = add_surface(edit project, edit room, "Hanging", (250, 200), :fern)
  lay(edit room, screen, floor, footprint: (200, 50))
  lay(edit room, hanging, screen)
  _ = project.add_room(room)
  tab = open_project(project)
  tab.click("Landing")
  expect areas_of(tab).map(it => Text(it.cut(' ').0)) == ["3.00", "1.00", "5.00"]

  tab.click("Edit Screen")
  expect_refused(tab, "Delete surface", "Floor", "Scheme A", "1.00")
  tab.click("Cancel")
  expect not tab.has_text(css("body"), "That would cover")
  expect_refused(tab, "Leave out Screen", "Floor", "Scheme A", "1.00")

  tab.click("Leave out Hanging")
  tab.click("Leave out Screen")
  expect tiles_of(tab) == ["W1 Oak parquet, 100.0%"] and areas_of(tab)[0] == "4.00 m²"
  tab.click("Print")
  expect tab.texts(css(".room-sheet h2")) == ["Den", "Landing"]

  tab.click("Design")
  tab.click("Leave out Floor")
  expect tab.has_text(css(".stage"), "This scheme leaves out every surface.")
  tab.click("Compare")
  expect tab.is_visible("Left out: Floor, Screen, Hanging")
  tab.click("Print")
  expect tab.texts(css(".room-sheet h2")) == ["Den"]
}
