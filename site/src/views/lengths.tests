// Lengths in feet and inches, from what's typed to the figures that come of it.
import test_tabs { BrowserTab, css }
import ../helpers/page {
  add_room, areas_of, begin_surface, choose_material, download_csv, download_project, open_project,
  open_project_file, rooms_of, start_new_project, tiles_of, use_menu,
}
import ../helpers/projects { small_flat }
import ../project { Project }
import ../room { Room }

with test_tabs

fn open_empty_den() -> BrowserTab {
  var project = Project("Job", :imperial)
  _ = project.add_room(Room("Den"))
  open_project(project)
}

test "a room isn't added with a full stop between its feet and inches" {
  tab = open_empty_den()
  add_room(tab, "Study", sizes: ["12ft.6in", "10ft.6in", "8"])
  expect rooms_of(tab) == ["Den"]
  expect tab.has_text(css(".alert"), "“12ft.6in” isn't a length")

  tab.type("Length", "12ft 6in")
  tab.type("Width", "10ft6in")
  tab.click("Create room")
  expect areas_of(tab) == ["131.25 ft²", "368.00 ft²", "131.25 ft²"]
}

test "inches that follow feet can't begin with a full stop or a comma, but can have one" {
  tab = open_empty_den()
  tab.click("Add surface")
  tab.type("Name", "Wall")
  tab.type("Part 1 height", "8")
  for typed in ["12 ft.6 in", `12'.6"`, `12',6"`, `12' .5"`, `12'-.5"`] {
    tab.type("Part 1 width", typed)
    tab.click("Save")
    expect areas_of(tab) == [] and tab.has_text(css(".alert"), "“{typed}” isn't a length")
  }

  for (typed, area) in [
    (`12' 6"`, "100.00"), (`12'-6"`, "100.00"), ("12.5", "100.00"), ("12,5", "100.00"),
    (`12' 0.5"`, "96.33"), (`12' 6,5"`, "100.33"), (".5", "4.00"),
  ] {
    tab.type("Part 1 width", typed)
    expect tab.texts(css(".sum")) == ["{area} ft² net"]
  }
}

test "a new project stays in feet, and so do its usual openings and its spreadsheet" {
  tab = open_project(small_flat())
  use_menu(tab, "Project", "Feet and inches")
  start_new_project(tab)
  add_room(tab, "Study", sizes: ["12", "10", "8"])
  tab.click("Edit Walls")
  for opening in ["Door", "Window"] { tab.click(opening) }
  expect (tab.value("Door 1 width"), tab.value("Door 1 height")) == (`2' 8"`, `6' 8"`)
  expect (tab.value("Window 1 width"), tab.value("Window 1 height")) == ("3'", "4'")
  expect tab.texts(css(".sum")) == ["352.00 ft² − 29.78 ft² = 322.22 ft² net"]
  tab.click("Save")

  tab.click("Schedule")
  expect tab.is_visible("No surface has a material yet.") and tab.is_disabled("Download CSV")
  expect tab.is_visible("Still without a material. Study: Floor, Walls, Ceiling.")
  tab.click("Design")
  choose_material(tab, "Walls", "Sage")
  tab.click("Schedule")
  [heads, line] = download_csv(tab) else panic("there's one line")
  expect heads.ends_with(",Area to finish (ft²)")
  expect line == "P1,Sage,Paint,Limewash, two coats,Study: Walls,322.2222"
}

test "feet change how sizes are written, and not what they are" {
  tab = open_project(small_flat())
  use_menu(tab, "Project", "Feet and inches")
  expect tab.texts(css(".details .area"))[..2] == ["129.17 ft²", "322.92 ft²"]
  tab.click("Edit Walls")
  tab.click("Save")

  // Saving changed nothing, so the one step to undo is the change of units.
  tab.click("Undo")
  expect tab.is_disabled("Undo")

  tab.click("Redo")
  tab.click("Edit Floor")
  tab.type("Part 1 width", `12' 6"`)
  tab.type("Part 1 height", "10")
  tab.click("Save")
  expect tab.texts(css(".details .area"))[0] == "125.00 ft²"
}

const paints: List<Text> = ["Chalk", "Sage", "Ochre", "Forest", "Putty"]

// It's 12' wide, and takes the next paint.
fn add_strip(tab: BrowserTab, name: Str, height: Str, how: Str? = none) {
  paint = paints[areas_of(tab).size]
  begin_surface(tab, name, "12'", height)
  if how is some(way) {
    tab.type("Sits on", "Wall")
    tab.type("How", way)
  }

  tab.click("Save")
  expect tab.texts(css("dialog .alert")) == []
  choose_material(tab, name, paint)
}

fn open_wall() -> BrowserTab {
  tab = open_empty_den()
  add_strip(tab, "Wall", "8'")
  tab
}

// Each code in the spreadsheet, with its area to finish.
fn csv_areas(tab: BrowserTab) -> List<Text> {
  tab.click("Schedule")
  lines = download_csv(tab)
  expect tab.texts(css("tbody b")) == lines[1..].map(it => Text(it.cut(',').0))
  tab.click("Design")
  lines[1..].map(it => "{it.cut(',').0} {it.cut_last(',').1 else ""}")
}

test "a wainscot and a paper fill their wall exactly, and a sixteenth more or less counts" {
  set_time_limit(120s)
  tab = open_wall()
  add_strip(tab, "Wainscot", `32 1/4"`, how: "Set into")
  add_strip(tab, "Paper", `63 3/4"`, how: "Set into")
  expect tiles_of(tab) == ["P2 Sage, 33.6%", "P3 Ochre, 66.4%"]
  expect csv_areas(tab) == ["P2 32.2500", "P3 63.7500"]

  tab.click("Edit Paper")
  tab.type("Part 1 height", `63 13/16"`)
  tab.click("Save")
  expect tab.has_text(css(".alert"), "That would cover 0.063 ft² more of Wall than there is")
  tab.type("Part 1 height", `63 11/16"`)
  tab.click("Save")
  expect tiles_of(tab)[0] == "P1 Chalk, 0.07%" and tab.texts(css(".callout b")) == ["P1"]
  expect csv_areas(tab) == ["P1 0.0625", "P2 32.2500", "P3 63.6875"]
}

const strips: List<List<Text>> = [
  [`5 3/8"`, `30 3/8"`, `2 3/8"`, `57 7/8"`],
  [`32 1/16"`, `63 15/16"`],
]

fn shows_wall(tab: BrowserTab) -> Bool {
  tiles_of(tab).any(it => it.starts_with("P1")) or tab.texts(css(".callout b")).has("P1")
}

test "strips that fill a wall leave none of it, through their forms, a reload and a file" {
  set_time_limit(120s)
  tab = open_wall()
  heights = strips[each(0, 1)]
  for at, height in heights { add_strip(tab, "Strip {at}", height, how: "Set into") }
  lines = csv_areas(tab)
  expect not shows_wall(tab) and lines.size == heights.size and lines[0].starts_with("P2")

  for at, _ in heights {
    tab.click("Edit Strip {at}")
    tab.click("Save")
  }

  expect not shows_wall(tab) and csv_areas(tab) == lines
  tab.reload()
  expect not shows_wall(tab) and csv_areas(tab) == lines

  file = download_project(tab)
  tab.click("Leave out Strip 0")
  expect shows_wall(tab)
  open_project_file(tab, file.body)
  expect not shows_wall(tab) and csv_areas(tab) == lines
}

test "strips that are laid over all of a wall hide it, and it's still finished" {
  set_time_limit(120s)
  tab = open_wall()
  for at, height in strips[each(0, 1)] { add_strip(tab, "Strip {at}", height, how: "Laid over") }
  expect not shows_wall(tab) and csv_areas(tab)[0] == "P1 96.0000"
}
