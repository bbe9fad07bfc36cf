// The form for a surface: its sizes, what it meets, and the mistakes that it points out.
import test_tabs { css }
import ../helpers/page { areas_of, begin_surface, enter_size, open_project, tiles_of }
import ../helpers/projects { layered_den, small_flat }

with test_tabs

test "two windows come off the walls, on the board and after a reload" {
  tab = open_project(small_flat())
  tab.click("Edit Walls")
  tab.click("Window")
  enter_size(tab, "Window 1", "250cm", "2")
  tab.type("Window 1 count", "2")
  expect tab.texts(css(".size .area")) == ["32.00 m²", "−2.00 m²", "−10.00 m²"]
  expect tab.texts(css(".sum")) == ["32.00 m² − 12.00 m² = 20.00 m² net"]
  tab.click("Save")
  tab.reload()
  expect tiles_of(tab).has("P1 Sage, 50.0%") and tiles_of(tab).has("W1 Oak parquet, 37.5%")
}

test "a new surface takes its share as a blank, beside what it meets" {
  tab = open_project(small_flat())
  begin_surface(tab, "Ceiling", "4", "3")
  tab.click("Add part")
  enter_size(tab, "Part 2", "1", "0.5")
  tab.click("Add part")
  tab.type("Meets", "wal")
  tab.click(css("[role=option]", text: "Walls"))
  tab.click("Save")
  expect tiles_of(tab).has("Ceiling (no material), 20.0%")
  expect tab.is_visible("Meets Floor, Shelves, Ceiling")
  expect tab.is_visible("Materials that meet in the room are side by side: 4 of 4 pairs.")
}

test "what a surface meets can be changed, and the other surfaces follow" {
  tab = open_project(small_flat())
  tab.click("Edit Lamp")
  tab.click(css(".chip-remove"))
  tab.type("Meets", "sof")
  tab.click(css("[role=option]", text: "Sofa"))
  tab.click("Save")
  expect tab.texts(css(".details .meets"))[2..]
    == ["Meets Walls", "Meets Floor, Lamp", "Meets Sofa"]
}

test "a form with a mistake says what it is, and saves nothing" {
  tab = open_project(small_flat())
  tab.click("Add surface")
  tab.click("Save")
  expect tab.is_visible("Give the surface a name.")
  tab.type("Name", "Panel")
  expect tab.is_visible("Enter a width and a height.")
  enter_size(tab, "Part 1", "1", "")
  expect tab.is_visible("Each row needs both a width and a height.")
  enter_size(tab, "Part 1", "1", "2400")
  expect tab.is_visible(
    "“2400” isn't a length from 1 mm to 200 m. Try 2.4 (meters), 85 cm or 12 mm."
  )
  enter_size(tab, "Part 1", "1", "1")
  tab.type("Part 1 count", "0")
  expect tab.is_visible("A count has to be a whole number from 1 to 99.")
  tab.type("Part 1 count", "1")
  tab.click("Door")
  tab.click("Save")
  expect tab.is_visible("The openings would leave nothing of this surface.")
  tab.click("Cancel")
  expect tab.count(css(".details")) == 5 and tab.is_disabled("Undo")
}

test "a length runs from 1 mm to 200 m, and a count up to 99" {
  tab = open_project(small_flat())
  begin_surface(tab, "Cord", "1 mm", "200")
  tab.type("Part 1 count", "100")
  tab.click("Save")
  expect tab.texts(css(".alert")) == ["A count has to be a whole number from 1 to 99."]

  tab.type("Part 1 count", "99")
  for (width, height, wrong) in [("0.9 mm", "200", "0.9 mm"), ("1 mm", "200.001", "200.001")] {
    enter_size(tab, "Part 1", width, height)
    tab.click("Save")
    expect tab.has_text(css(".alert"), "“{wrong}” isn't a length from 1 mm to 200 m.")
  }

  enter_size(tab, "Part 1", "1 mm", "200")
  tab.click("Save")
  expect areas_of(tab)[5..] == ["19.80 m²"]
}

test "removing a row keeps what's typed in the others" {
  tab = open_project(small_flat())
  tab.click("Edit Walls")
  tab.click("Door")
  tab.click("Remove Door 1")
  expect (tab.value("Door 1 width"), tab.count(css(".opening"))) == ("0.8 m", 1)
}

test "a half-filled footprint is a mistake only while it's shown" {
  tab = open_project(layered_den())
  begin_surface(tab, "Stool", "1", "1", on: "Floor")
  tab.type("Footprint width", "0.4")
  tab.click("Save")
  expect tab.is_visible("Each row needs both a width and a height.")
  tab.type("Sits on", "Nothing")
  tab.click("Save")
  expect areas_of(tab).last() == "1.00 m²" and tab.count(css(".details .seat")) == 3
}
