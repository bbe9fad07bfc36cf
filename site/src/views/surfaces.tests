import test_tabs { BrowserTab, css, open_tab }
import ../helpers/page { areas_of, begin_surface, delete_surface, enter_size, open_project, tiles_of }
import ../helpers/projects { layered_den, small_flat }

with test_tabs

test "each surface is listed with its material, its net area and its neighbors" {
  tab = open_project(small_flat())
  expect tab.texts(css(".details b")) == ["Floor", "Walls", "Shelves", "Sofa", "Lamp"]
  expect tab.texts(css(".details .area"))
    == ["12.00 m²", "30.00 m²", "3.00 m²", "4.90 m²", "0.10 m²"]
  expect tab.texts(css(".details .share")) == ["24.0%", "60.0%", "6.0%", "9.8%", "0.20%"]
  expect tab.texts(css(".details .finish"))[..3] == ["W1 Oak parquet", "P1 Sage", "W1 Oak parquet"]
  expect tab.texts(css(".details .meets"))[..2] == ["Meets Walls, Sofa", "Meets Floor, Shelves"]
}

test "two windows come off the walls, on the board and after a reload" {
  tab = open_project(small_flat())
  tab.click("Edit Walls")
  tab.click("Window")
  enter_size(tab, "Window 1", "250cm", "2")
  tab.type("Window 1 count", "2")
  expect tab.texts(css(".size .area")) == ["32.00 m²", "−2.00 m²", "−10.00 m²"]
  expect tab.texts(css(".sum")) == ["32.00 m² − 12.00 m² = 20.00 m² net"]
  tab.click("Save")
  tab.reload()
  expect tiles_of(tab).has("P1 Sage, 50.0%") and tiles_of(tab).has("W1 Oak parquet, 37.5%")
}

test "a new surface takes its share as a blank, beside what it meets" {
  tab = open_project(small_flat())
  begin_surface(tab, "Ceiling", "4", "3")
  tab.click("Add part")
  enter_size(tab, "Part 2", "1", "0.5")
  tab.click("Add part")
  tab.type("Meets", "wal")
  tab.click(css("[role=option]", text: "Walls"))
  tab.click("Save")
  expect tiles_of(tab).has("Ceiling (no material), 20.0%")
  expect tab.is_visible("Meets Floor, Shelves, Ceiling")
  expect tab.is_visible("Materials that meet in the room are side by side: 4 of 4 pairs.")
}

test "what a surface meets can be changed, and the other surfaces follow" {
  tab = open_project(small_flat())
  tab.click("Edit Lamp")
  tab.click(css(".chip-remove"))
  tab.type("Meets", "sof")
  tab.click(css("[role=option]", text: "Sofa"))
  tab.click("Save")
  expect tab.texts(css(".details .meets"))[2..]
    == ["Meets Walls", "Meets Floor, Lamp", "Meets Sofa"]
}

test "a form with a mistake says what it is, and saves nothing" {
  tab = open_project(small_flat())
  tab.click("Add surface")
  tab.click("Save")
  expect tab.is_visible("Give the surface a name.")
  tab.type("Name", "Panel")
  expect tab.is_visible("Enter a width and a height.")
  enter_size(tab, "Part 1", "1", "")
  expect tab.is_visible("Each row needs both a width and a height.")
  enter_size(tab, "Part 1", "1", "2400")
  expect tab.is_visible(
    "“2400” isn't a length from 1 mm to 200 m. Try 2.4 (meters), 85 cm or 12 mm."
  )
  enter_size(tab, "Part 1", "1", "1")
  tab.type("Part 1 count", "0")
  expect tab.is_visible("A count has to be a whole number from 1 to 99.")
  tab.type("Part 1 count", "1")
  tab.click("Door")
  tab.click("Save")
  expect tab.is_visible("The openings would leave nothing of this surface.")
  tab.click("Cancel")
  expect tab.count(css(".details")) == 5 and tab.is_disabled("Undo")
}

test "removing a row keeps what's typed in the others" {
  tab = open_project(small_flat())
  tab.click("Edit Walls")
  tab.click("Door")
  tab.click("Remove Door 1")
  expect (tab.value("Door 1 width"), tab.count(css(".opening"))) == ("0.8 m", 1)
}

test "a deleted surface can be brought back with its neighbors, but not over a later change" {
  tab = open_project(small_flat())
  for is_changed_after in [false, true] {
    delete_surface(tab, "Sofa")
    expect tab.texts(css(".details .meets"))[0] == "Meets Walls"
    if is_changed_after { tab.click("Rearrange") }
    tab.click("Bring back")
    expect tab.is_visible("Meets Walls, Sofa") != is_changed_after
  }
}

test "two tabs share the project, and neither can undo the other's work" {
  first = open_project(small_flat())
  second = open_tab("/")
  first.click("Rearrange")
  first.click("Edit Floor")
  delete_surface(second, "Sofa")
  enter_size(first, "Part 1", "5", "3")
  first.click("Save")
  for tab in [first, second] {
    expect tab.texts(css(".details .area")) == ["15.00 m²", "30.00 m²", "3.00 m²", "0.10 m²"]
  }

  expect second.is_disabled("Undo")
  first.click("Undo")
  expect first.is_disabled("Undo") and first.count(css(".details")) == 4
}

test "the board goes by what's in view, and the list labels both areas where they differ" {
  tab = open_project(layered_den())
  expect tab.is_visible("Scheme A · 62.00 m² in view, shown in proportion")
  expect tiles_of(tab) == [
    "F1 Berber wool, 6.5%",
    "F2 Moss velvet, 5.6%",
    "F3 Rust velvet, 0.81%",
    "P1 Chalk, 64.5%",
    "W1 Oak parquet, 22.6%",
  ]
  expect tab.texts(css(".callout b")) == ["F3"]
  expect tab.is_visible("Materials that meet in the room are side by side: 4 of 4 pairs.")
  expect areas_of(tab) == [
    "14.00 m² in view 20.00 m² to finish", "40.00 m²", "4.00 m² in view 6.00 m² to finish",
    "3.50 m² in view 4.00 m² to finish", "0.50 m²",
  ]
  expect tab.texts(css(".details .share")) == ["22.6%", "64.5%", "6.5%", "5.6%", "0.81%"]
  expect tab.texts(css(".details .seat")) == ["Laid over Floor", "Laid over Rug", "Laid over Sofa"]
  expect tab.texts(css(".details .meets"))
    == ["Meets Walls, Rug", "Meets Floor", "Meets Floor, Sofa", "Meets Rug, Cushions", "Meets Sofa"]
}
