// The bars of rooms and of schemes, when they have more tabs than fit.
import random { Rng }
import test_tabs { BoundingBox, BrowserTab, css, open_tab, role }
import ../box_room { box_room }
import ../helpers/geometry { is_within }
import ../helpers/page { add_room, open_project, store_project }
import ../project { Project }
import ../room { Room }
import ../units { meter }

with test_tabs

fn window_of(width: Int) -> BoundingBox {
  BoundingBox { x: 0.0, y: 0.0, width: F64(width), height: 800.0 }
}

// The pointer can't be put on either end of the tab if something else is over it.
fn expect_in_sight(tab: BrowserTab, bar: Str, name: Str, width: Int) {
  selected = css("[aria-label={bar}] [role=tab][aria-selected=true]")
  expect tab.texts(selected) == [name]
  box = tab.bounding_box(selected)
  expect is_within(box, tab.bounding_box(css("[aria-label={bar}]")))
  expect is_within(box, window_of(width))
  for x in [3.0, box.width - 3.0] { tab.point_at(selected, x, box.height / 2.0) }
}

fn expect_whole_board(tab: BrowserTab) {
  expect not tab.overflows_horizontally(css("html, .stage"))
  (paper, column) = (tab.bounding_box(css(".stage .paper")), tab.bounding_box(css(".stage")))
  expect paper.x >= column.x and paper.x + paper.width <= column.x + column.width
}

const house: List<Text> = [
  "Entrance hall", "Living room", "Dining room", "Kitchen", "Utility room", "Cloakroom", "Study",
  "Main bedroom", "Dressing room", "Main bathroom", "Guest bedroom", "Guest bathroom", "Nursery",
  "Landing",
]

test "the fifteenth room's tab is in sight, on Design and on Compare, and clicks reach the others" {
  set_time_limit(120s)
  var project = Project("Job", :metric)
  for name in house { _ = project.add_room(Room(name)) }
  tab = open_project(project)
  width = each(1280, 390)
  tab.resize(width, 800)
  add_room(tab, "Loft")
  expect_in_sight(tab, "Rooms", "Loft", width)
  tab.click("Compare")
  expect_in_sight(tab, "Rooms", "Loft", width)

  for name in ["Entrance hall", "Landing"] {
    tab.click("All 15 rooms")
    expect tab.texts(role(:menuitemradio)) == house + ["Loft"]
    tab.click(role(:menuitemradio, name))
    expect_in_sight(tab, "Rooms", name, width)
  }
}

test "each new scheme's tab is in sight, and so is the board's whole width" {
  set_time_limit(120s)
  tab = open_tab("/")
  width = each(1280, 390)
  tab.resize(width, 800)
  for letter in "ABCDEF".chars {
    tab.click("New scheme")
    expect_in_sight(tab, "Schemes", "Scheme {letter}", width)
    expect_whole_board(tab)
  }

  tab.tap("All 9 schemes")
  tab.tap(role(:menuitemradio, "Coastal"))
  expect_in_sight(tab, "Schemes", "Coastal", width)
}

// Forms allow 60 letters, and W is the widest.
fn draw_names(edit rng: Rng, count: Int) -> List<Text> {
  endings = ["", " hall", " by the garden door", " by the garden door".repeat(3), "W".repeat(57)]
  List.filled_by(count, at => "{at}{endings[rng.below(endings.size)]}")
}

// The room that's kept in view has all the schemes, and the one that's chosen is in view.
fn job_with(rooms: [Text], schemes: [Text], in_view: Int, chosen: Int) -> Project {
  var project = Project("Job", :metric)
  for at, name in rooms {
    var room = box_room(name, 3 * meter, 3 * meter, 3 * meter)
    if at == in_view {
      for _ in schemes[1..] { _ = room.copy_scheme(0) }
      ids = room.schemes.keys()
      for place, id in ids { room.rename_scheme(id, schemes[place]) }
      room.choose(ids[chosen])
    }

    _ = project.add_room(room)
  }

  project
}

test "however many tabs there are, those in view stay in sight and the board stays whole" {
  set_time_limit(120s)
  count = each(1, 5, 7, 60)
  var rng = random.new(count)
  (rooms, in_view) = (draw_names(edit rng, count), count / 2)
  tab = open_project(job_with(rooms, ["First"], in_view, 0))
  tab.press_in(role(:tab, rooms[0]), "home")
  for _ in 0..in_view { tab.press("right") }

  for width in [1280, 360, 1000, 700, 1920] {
    // Another tab renames everything, and chooses another scheme.
    (renamed, schemes) = (draw_names(edit rng, count), draw_names(edit rng, count))
    chosen = rng.below(count)
    store_project(tab, job_with(renamed, schemes, in_view, chosen))
    tab.resize(width, 800)
    for turn in [0.0, 50_000.0, -50_000.0] {
      for bar in ["Rooms", "Schemes"] { tab.scroll_by(css("[aria-label={bar}]"), turn, 0.0) }
      expect_in_sight(tab, "Rooms", renamed[in_view], width)
      expect_in_sight(tab, "Schemes", schemes[chosen], width)
    }

    expect_whole_board(tab)
    for (bar, noun) in [("Rooms", "rooms"), ("Schemes", "schemes")] {
      if tab.overflows_horizontally(css("[aria-label={bar}]")) {
        expect is_within(tab.bounding_box("All {count} {noun}"), window_of(width))
      }
    }
  }
}
