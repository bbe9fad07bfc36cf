import colors
import test_tabs { css }
import ../helpers/page { arrangement_of, choose_material, leave_bare, open_project, tiles_of }
import ../helpers/projects { den_in_numbered_paints, lay, small_flat }
import ../material { Look, Material }

with test_tabs

test "two schemes are shown side by side, with what differs between them" {
  tab = open_project(small_flat())
  tab.click("Compare")
  tab.click("New scheme")
  choose_material(tab, "Shelves", "P2 Chalk")
  tab.click("Compare")
  expect tab.texts(css("[aria-label='Scheme A'] .tag .share")).sorted()
    == ["30.0%", "60.0%", "9.8%"]
  expect tab.texts(css("[aria-label='Scheme B'] .tag .share")).sorted()
    == ["24.0%", "6.0%", "60.0%", "9.8%"]
  expect tab.texts(css("tbody td"))[8..12] == ["Shelves", "3.00 m²", "W1 Oak parquet", "P2 Chalk"]
  expect tab.texts(css(".differs")) == ["P2 Chalk"]

  tab.click("Choose Scheme B")
  expect tab.texts(css(".differs")) == ["W1 Oak parquet"]
  tab.click("Edit Scheme A")
  expect tiles_of(tab).has("W1 Oak parquet, 30.0%")
}

test "the overall tone follows the areas, and waits until nothing is bare" {
  tab = open_project(small_flat())
  tab.click("Hall")
  tab.click("Compare")

  // Chalk reflects 86.5% and has three quarters of the hall. The oak reflects 38.6%.
  expect tab.texts(css(".tone")) == ["Overall tone, reflecting about 75% of light"]

  tab.click("Design")
  leave_bare(tab, "Floor")
  tab.click("Compare")
  expect tab.count(css(".tone")) == 0
}

test "the overall tone is of what's in view, in each scheme" {
  var project = den_in_numbered_paints([("Floor", 500, 400), ("Rug", 250, 200)])
  (floor, rug) = (1, 2)
  for at, color in [colors.rgb(255, 255, 255), colors.rgb(0, 0, 0)] {
    paint = copy project.library.entries[at]
    look = Look { ..paint.material.look, color }
    project.revise_material(paint.code, Material { ..paint.material, look })
  }

  project.change_room(0, den => {
    lay(edit den, rug, floor)
    den.set_left_out(den.copy_scheme(den.chosen_id), rug, true)
  })

  tab = open_project(project)
  tab.click("Compare")
  for (scheme, percent) in [("Scheme A", 75), ("Scheme B", 100)] {
    expect tab.texts(css("[aria-label='{scheme}'] .tone"))
      == ["Overall tone, reflecting about {percent}% of light"]
  }
}

test "a scheme is compared as it was arranged" {
  tab = open_project(small_flat())
  tab.click("New scheme")
  tab.click("Rearrange")
  arranged = arrangement_of(tab)
  tab.click("Compare")
  expect arrangement_of(tab) == arranged
}
