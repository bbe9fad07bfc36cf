import test_tabs { css }
import ../helpers/page { add_room, open_project, rooms_of, tiles_of, use_menu }
import ../helpers/projects { small_flat }

with test_tabs

test "a new room's size gives it a floor, four walls and a ceiling" {
  tab = open_project(small_flat())
  tab.click("Add room")
  tab.click("Create room")
  expect tab.is_visible("Give the room a name.")
  tab.type("Name", "Study")
  tab.type("Length", "5")
  tab.type("Width", "3")
  tab.click("Create room")
  expect tab.is_visible("Enter all three sizes, or none.")
  tab.type("Height", "tall")
  tab.click("Create room")
  expect tab.has_text(css(".alert"), "“tall” isn't a length")
  tab.type("Height", "250 cm")
  tab.click("Create room")
  expect rooms_of(tab) == ["Den", "Hall", "Study"]
  expect tab.texts(css(".details .area")) == ["15.00 m²", "40.00 m²", "15.00 m²"]
  expect tab.texts(css(".details .meets")) == ["Meets Walls", "Meets Floor, Ceiling", "Meets Walls"]

  tab.click("Undo")
  expect rooms_of(tab) == ["Den", "Hall"] and tiles_of(tab).size == 4
}

test "with every room deleted the page asks for one, which can start with no surfaces" {
  tab = open_project(small_flat())
  for _ in 0..2 { use_menu(tab, "Room options", "Delete room") }
  expect tab.is_visible("Start with a room")
  add_room(tab, "Porch")
  expect tab.is_visible("This room has no surfaces yet. Add one, and it will fill the board.")
}

test "a room can be renamed, but not to nothing" {
  tab = open_project(small_flat())
  use_menu(tab, "Room options", "Rename room")
  tab.type("Name", " ")
  expect tab.is_disabled("Rename")
  tab.type("Name", "Snug")
  tab.press("enter")
  expect rooms_of(tab) == ["Snug", "Hall"]
}
