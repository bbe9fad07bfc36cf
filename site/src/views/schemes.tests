import test_tabs { css }
import ../helpers/page { in_picker, open_project, tiles_of, use_menu }
import ../helpers/projects { small_flat }

with test_tabs

test "a new scheme starts as a copy, and changes without touching the first" {
  tab = open_project(small_flat())
  tab.click("New scheme")
  tab.click("Change P1 Sage")
  tab.click(in_picker("Ochre"))
  use_menu(tab, "Scheme options", "Rename scheme")
  tab.type("Name", "Sunny")
  tab.click("Rename")
  expect tiles_of(tab)[2..] == ["P3 Ochre, 60.0%", "W1 Oak parquet, 30.0%"]
  tab.click("Choose Sunny")

  tab.click("Scheme A")
  expect tiles_of(tab).has("P1 Sage, 60.0%") and not tab.is_visible("Chosen for print")

  tab.reload()
  expect tiles_of(tab).has("P3 Ochre, 60.0%") and tab.is_visible("Chosen for print")
  use_menu(tab, "Scheme options", "Delete scheme")
  expect tiles_of(tab).has("P1 Sage, 60.0%") and tab.is_visible("Chosen for print")
}

test "a new scheme takes the first free letter, goes last, and is in view but isn't chosen" {
  tab = open_project(small_flat())
  for _ in 0..2 { tab.click("New scheme") }
  tab.click("Scheme B")
  use_menu(tab, "Scheme options", "Delete scheme")
  tab.click("New scheme")
  expect tab.texts(css("[aria-label=Schemes] [role=tab]")) == ["Scheme A", "Scheme C", "Scheme B"]
  expect tab.texts(css("[aria-label=Schemes] [aria-selected=true]")) == ["Scheme B"]
  expect tab.is_visible("Choose Scheme B")
  tab.click("Scheme A")
  expect tab.is_visible("Chosen for print")
}
