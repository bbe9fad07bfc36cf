// The bars of rooms and of schemes, when they have more tabs than fit.
import test_tabs { BoundingBox, BrowserTab, css, open_tab, role }
import ../helpers { open_project }
import ../project { Project }
import ../room { Room }

with test_tabs

fn is_within(inner: BoundingBox, outer: BoundingBox) -> Bool {
  inner.x >= outer.x - 0.5
    and inner.y >= outer.y - 0.5
    and inner.x + inner.width <= outer.x + outer.width + 0.5
    and inner.y + inner.height <= outer.y + outer.height + 0.5
}

fn window_of(width: Int) -> BoundingBox {
  BoundingBox { x: 0.0, y: 0.0, width: F64(width), height: 800.0 }
}

// The pointer can't be put on either end of the tab if something else is over it.
fn expect_in_sight(tab: BrowserTab, bar: Str, name: Str, width: Int) {
  selected = css("[aria-label={bar}] [role=tab][aria-selected=true]")
  expect tab.texts(selected) == [name]
  box = tab.bounding_box(selected)
  expect is_within(box, tab.bounding_box(css("[aria-label={bar}]")))
  expect is_within(box, window_of(width))
  for x in [3.0, box.width - 3.0] { tab.point_at(selected, x, box.height / 2.0) }
}

fn expect_whole_board(tab: BrowserTab) {
  expect not tab.overflows_horizontally(css("html, .stage"))
  (paper, column) = (tab.bounding_box(css(".stage .paper")), tab.bounding_box(css(".stage")))
  expect paper.x >= column.x and paper.x + paper.width <= column.x + column.width
}

const house: List<Text> = [
  "Entrance hall", "Living room", "Dining room", "Kitchen", "Utility room", "Cloakroom", "Study",
  "Main bedroom", "Dressing room", "Main bathroom", "Guest bedroom", "Guest bathroom", "Nursery",
  "Landing",
]

test "the fifteenth room's tab is in sight, on Design and on Compare" {
  set_time_limit(120s)
  var project = Project("Job", :metric)
  for name in house { _ = project.add_room(Room(name)) }
  tab = open_project(project)
  width = each(1280, 390)
  tab.resize(width, 800)
  tab.click("Add room")
  tab.type("Name", "Loft")
  tab.click("Create room")
  expect_in_sight(tab, "Rooms", "Loft", width)
  tab.click("Compare")
  expect_in_sight(tab, "Rooms", "Loft", width)
}

test "each new scheme's tab is in sight, and so is the board's whole width" {
  set_time_limit(120s)
  tab = open_tab("/")
  width = each(1280, 390)
  tab.resize(width, 800)
  for letter in "ABCDEF".chars {
    tab.click("New scheme")
    expect_in_sight(tab, "Schemes", "Scheme {letter}", width)
    expect_whole_board(tab)
  }
}
