import test_tabs { css }
import ../helpers/page { arrangement_of, choose_material, leave_bare, open_project, tiles_of }
import ../helpers/projects { small_flat }

with test_tabs

test "two schemes are shown side by side, with what differs between them" {
  tab = open_project(small_flat())
  tab.click("Compare")
  tab.click("New scheme")
  choose_material(tab, "Shelves", "P2 Chalk")
  tab.click("Compare")
  expect tab.texts(css("[aria-label='Scheme A'] .tag .share")).sorted()
    == ["30.0%", "60.0%", "9.8%"]
  expect tab.texts(css("[aria-label='Scheme B'] .tag .share")).sorted()
    == ["24.0%", "6.0%", "60.0%", "9.8%"]
  expect tab.texts(css("tbody td"))[8..12] == ["Shelves", "3.00 m²", "W1 Oak parquet", "P2 Chalk"]
  expect tab.texts(css(".differs")) == ["P2 Chalk"]

  tab.click("Choose Scheme B")
  expect tab.texts(css(".differs")) == ["W1 Oak parquet"]
  tab.click("Edit Scheme A")
  expect tiles_of(tab).has("W1 Oak parquet, 30.0%")
}

test "the overall tone follows the areas, and waits until nothing is bare" {
  tab = open_project(small_flat())
  tab.click("Hall")
  tab.click("Compare")

  // Chalk reflects 86.5% and has three quarters of the hall. The oak reflects 38.6%.
  expect tab.texts(css(".tone")) == ["Overall tone, reflecting about 75% of light"]

  tab.click("Design")
  leave_bare(tab, "Floor")
  tab.click("Compare")
  expect tab.count(css(".tone")) == 0
}

test "a scheme is compared as it was arranged" {
  tab = open_project(small_flat())
  tab.click("New scheme")
  tab.click("Rearrange")
  arranged = arrangement_of(tab)
  tab.click("Compare")
  expect arrangement_of(tab) == arranged
}
