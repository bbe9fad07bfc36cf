// Follows README.md's example, so that its steps and figures stay true.
import test_tabs { css, open_tab }
import ./helpers/page { add_room, begin_surface, choose_material, start_new_project }

with test_tabs

test "the study goes from a new project to a printed board as README.md says" {
  set_time_limit(120s)
  tab = open_tab("/")
  start_new_project(tab)
  add_room(tab, "Study", sizes: ["4", "3", "2.5"])
  expect tab.count(css(".tile .blank")) == 3

  tab.click("Edit Walls")
  for opening in ["Door", "Window"] { tab.click(opening) }
  expect tab.texts(css(".sum")) == ["35.00 m² − 3.04 m² = 31.96 m² net"]
  tab.click("Save")

  begin_surface(tab, "Rug", "2", "1.5", on: "Floor")
  tab.click("Save")
  begin_surface(tab, "Lamp", "0.5", "0.4")
  tab.type("Meets", "Walls")
  tab.click(css("[role=option]", text: "Walls"))
  tab.click("Save")
  for (surface, material) in [
    ("Floor", "Oak parquet"), ("Walls", "Sage"), ("Ceiling", "Chalk"), ("Rug", "Berber wool"),
    ("Lamp", "Aged brass"),
  ] {
    choose_material(tab, surface, material)
  }

  tab.click("Print")
  tab.click("Print boards")
  expect tab.texts(css(".sheet h2")) == ["Study", "Schedule of finishes"]
  expect tab.has_text(css(".proportion-note"), " 56.16 m² in view")
  expect tab.texts(css(".key li")) == [
    "P1 Sage Walls · Limewash, two coats 31.96 m² 56.9%",
    "P2 Chalk Ceiling · Flat emulsion 12.00 m² 21.4%",
    "W1 Oak parquet Floor · Oiled, 70 × 350 mm 9.00 m² in view 16.0% 12.00 m² to finish",
    "F1 Berber wool Rug · Hand-knotted 3.00 m² 5.3%",
    "M1 Aged brass Lamp · Unlacquered 0.20 m² 0.36%",
  ]
  expect tab.texts(css("tbody td:last-child"))
    == ["31.96 m²", "12.00 m²", "12.00 m²", "3.00 m²", "0.20 m²"]
  expect tab.texts(css(".callout em")) == ["Enlarged ×5 in area"]
}
