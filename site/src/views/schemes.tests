import test_tabs
import ../helpers/page { in_picker, open_project, tiles_of, use_menu }
import ../helpers/projects { small_flat }

with test_tabs

test "a new scheme starts as a copy, and changes without touching the first" {
  tab = open_project(small_flat())
  tab.click("New scheme")
  tab.click("Change P1 Sage")
  tab.click(in_picker("Ochre"))
  use_menu(tab, "Scheme options", "Rename scheme")
  tab.type("Name", "Sunny")
  tab.click("Rename")
  expect tiles_of(tab)[2..] == ["P3 Ochre, 60.0%", "W1 Oak parquet, 30.0%"]
  tab.click("Choose Sunny")

  tab.click("Scheme A")
  expect tiles_of(tab).has("P1 Sage, 60.0%") and not tab.is_visible("Chosen for print")

  tab.reload()
  expect tiles_of(tab).has("P3 Ochre, 60.0%") and tab.is_visible("Chosen for print")
  use_menu(tab, "Scheme options", "Delete scheme")
  expect tiles_of(tab).has("P1 Sage, 60.0%") and tab.is_visible("Chosen for print")
}
