// Lengths in feet and inches, from what's typed to the figures that come of it.
import test_tabs { BrowserTab, css }
import ../helpers { open_project }
import ../project { Project }
import ../room { Room }

with test_tabs

fn open_empty_den() -> BrowserTab {
  var project = Project("Job", :imperial)
  _ = project.add_room(Room("Den"))
  open_project(project)
}

fn areas(tab: BrowserTab) -> List<Text> { tab.texts(css(".details :is(.area, .areas)")) }

test "a room isn't added with a full stop between its feet and inches" {
  tab = open_empty_den()
  tab.click("Add room")
  tab.type("Name", "Study")
  tab.type("Length", "12ft.6in")
  tab.type("Width", "10ft.6in")
  tab.type("Height", "8")
  tab.click("Create room")
  expect tab.texts(css("[aria-label=Rooms] [role=tab]")) == ["Den"]
  expect tab.has_text(css(".alert"), "“12ft.6in” isn't a length")

  tab.type("Length", "12ft 6in")
  tab.type("Width", "10ft6in")
  tab.click("Create room")
  expect areas(tab) == ["131.25 ft²", "368.00 ft²", "131.25 ft²"]
}

test "inches that follow feet can't begin with a full stop or a comma, but can have one" {
  tab = open_empty_den()
  tab.click("Add surface")
  tab.type("Name", "Wall")
  tab.type("Part 1 height", "8")
  for typed in ["12 ft.6 in", `12'.6"`, `12',6"`, `12' .5"`, `12'-.5"`] {
    tab.type("Part 1 width", typed)
    tab.click("Save")
    expect areas(tab) == [] and tab.has_text(css(".alert"), "“{typed}” isn't a length")
  }

  for (typed, area) in [
    (`12' 6"`, "100.00"), (`12'-6"`, "100.00"), ("12.5", "100.00"), ("12,5", "100.00"),
    (`12' 0.5"`, "96.33"), (`12' 6,5"`, "100.33"), (".5", "4.00"),
  ] {
    tab.type("Part 1 width", typed)
    expect tab.texts(css(".sum")) == ["{area} ft² net"]
  }
}
