// What an open form does when another tab changes the project under it.
import test_tabs { BrowserTab, css, open_tab }
import ../helpers { open_project, small_flat }

with test_tabs

fn choose(tab: BrowserTab, menu: Str, item: Str) {
  tab.click(menu)
  tab.click(item)
}

fn try_to_click(tab: BrowserTab, target: Str) {
  if tab.count(target) > 0 and tab.is_enabled(target) { tab.click(target) }
}

test "saving the walls doesn't put back a window's area that another tab has subtracted" {
  first = open_project(small_flat())
  second = open_tab("/")
  first.click("Edit Walls")
  second.click("Edit Walls")
  second.click("Window")
  second.click("Save")
  try_to_click(first, "Save")
  expect second.texts(css(".details .area"))[1] == "28.56 m²"
}

test "a form that's left open doesn't save into another project" {
  first = open_project(small_flat())
  second = open_tab("/")
  first.click("Edit Shelves")
  choose(second, "Project", "Open the example")
  second.click("Replace")
  try_to_click(first, "Save")
  expect second.texts(css(".details b"))[..3] == ["Floor", "Walls", "Ceiling"]
}

test "a material goes in no scheme but the one that it was being picked for" {
  first = open_project(small_flat())
  second = open_tab("/")
  second.click("New scheme")
  first.click("Choose a material for Walls")
  second.click("Choose Scheme B")
  try_to_click(first, css(".picker [aria-label=Ochre]"))
  expect second.texts(css(".details .finish"))[1] == "P1 Sage"
}

test "what's typed for a material that has been deleted isn't dropped as if it were saved" {
  first = open_project(small_flat())
  second = open_tab("/")
  for tab in [first, second] { tab.click(css(".block[aria-label^=P1]")) }
  first.type("Product", "Estate emulsion, 2%")
  second.click("Delete material")
  try_to_click(first, "Save")
  expect first.count(css("dialog .alert")) == 1 and first.value("Product") == "Estate emulsion, 2%"
}

test "sizes that were typed in meters aren't read as feet" {
  first = open_project(small_flat())
  second = open_tab("/")
  first.click("Add room")
  for field in ["Name", "Length", "Width", "Height"] { first.type(field, "3") }
  choose(second, "Project", "Feet and inches")
  try_to_click(first, "Create room")
  expect second.texts(css("[aria-label=Rooms] [role=tab]")) == ["Den", "Hall"]
}

test "a yes to replacing one project doesn't replace another" {
  first = open_project(small_flat())
  second = open_tab("/")
  choose(first, "Project", "Start a new project")
  choose(second, "Project", "Open the example")
  second.click("Replace")
  first.click("Replace")
  expect second.texts(css("h1")) == ["Alder Street House"]
  expect first.is_visible("Replace “Alder Street House”?")
  first.click("Replace")
  expect second.texts(css("h1")) == ["Untitled project"]
}
