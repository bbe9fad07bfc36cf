// What the page tests share.
import json
import test_tabs { BrowserTab, css, open_blank_tab }
import ./catalog { Block }
import ./measure { Measure, Opening, Piece }
import ./project { Project }
import ./room { Room, Surface }
import ./stems { Point }
import ./units { millimeter }

pub fn centimeters(width: Int, height: Int) -> Piece {
  Piece { width: width * 10 * millimeter, height: height * 10 * millimeter }
}

pub fn add_surface(
  edit project: Project,
  edit room: Room,
  name: Str,
  size: (Int, Int),
  block: Block,
  openings: List<Opening> = [],
) -> Int {
  measure = Measure.of([centimeters(size.0, size.1)], openings) else panic("the openings fit")
  id = room.add_surface(Surface { name, measure }) catch _ { panic("it sits on nothing") }
  room.set_finish(room.chosen_id, id, project.add_material(block.material()))
  id
}

// The den has 50 m² in all, so a square meter is 2% of it.
//   Floor 12 m² and Shelves 3 m², in W1 Oak parquet
//   Walls 32 m² less a 2 m² door, in P1 Sage
//   Sofa 4.9 m², in F1 Rust velvet
//   Lamp 0.1 m², in M1 Aged brass
// The hall has a Floor of 6 m² in W1, and Walls of 18 m² in P2 Chalk.
pub fn small_flat() -> Project {
  var project = Project("Small flat", :metric), den = Room("Den"), hall = Room("Hall")
  door = Opening { kind: :door, size: centimeters(100, 200) }
  floor = add_surface(edit project, edit den, "Floor", (400, 300), :oak)
  walls = add_surface(edit project, edit den, "Walls", (1280, 250), :sage, openings: [door])
  shelves = add_surface(edit project, edit den, "Shelves", (150, 200), :oak)
  sofa = add_surface(edit project, edit den, "Sofa", (245, 200), :rust)
  lamp = add_surface(edit project, edit den, "Lamp", (50, 20), :brass)
  den.set_neighbors(floor, [walls, sofa])
  den.set_neighbors(shelves, [walls, lamp])
  _ = add_surface(edit project, edit hall, "Floor", (400, 150), :oak)
  _ = add_surface(edit project, edit hall, "Walls", (720, 250), :chalk)
  _ = project.add_room(den)
  _ = project.add_room(hall)
  project
}

// Lays one surface over another, with a footprint in centimeters.
pub fn lay(edit room: Room, id: Int, host_id: Int, footprint: (Int, Int)? = none) {
  laid = Surface {
    ..room.surfaces[id],
    host_id,
    footprint: footprint.map(it => centimeters(it.0, it.1)),
  }

  room.revise_surface(id, laid) catch _ { panic("it fits") }
}

// The surfaces have the ids 1 to 5, and only the first two are noted as meeting.
//   Floor 20 m², in W1
//   Walls 45 m² less 5 m² of openings, in P1
//   Rug 6 m², in F1, laid over Floor
//   Sofa 4 m², in F2, laid over 2 m² of Rug
//   Cushions 0.5 m², in F3, laid over Sofa
pub fn layered_den() -> Project {
  var project = Project("Layers", :metric), den = Room("Den")
  openings: List<Opening> = [
    Opening { kind: :door, size: centimeters(100, 200) },
    Opening { kind: :window, size: centimeters(150, 200) },
  ]

  floor = add_surface(edit project, edit den, "Floor", (500, 400), :oak)
  walls = add_surface(edit project, edit den, "Walls", (1800, 250), :chalk, openings: openings)
  rug = add_surface(edit project, edit den, "Rug", (300, 200), :berber)
  sofa = add_surface(edit project, edit den, "Sofa", (200, 200), :moss)
  cushions = add_surface(edit project, edit den, "Cushions", (100, 50), :rust)
  den.set_neighbors(floor, [walls])
  lay(edit den, rug, floor)
  lay(edit den, sofa, rug, footprint: (200, 100))
  lay(edit den, cushions, sofa)
  _ = project.add_room(den)
  project
}

pub fn open_project(project: Project, has_touch: Bool = false) -> BrowserTab {
  tab = open_blank_tab()
  if has_touch { tab.add_touch_screen() }
  tab.visit("/")
  tab.resize(1440, 900)
  tab.store(:unsent, "project", json.encode(project))
  tab.reload()
  tab
}

// What each tile says to a screen reader, in alphabetical order.
pub fn tiles_of(tab: BrowserTab) -> List<Text> {
  List
    .filled_by(tab.count(css(".tile")), at => tab.name_of(css(".tile:nth-child({at + 1})")))
    .sorted()
}

// Where the den's four tiles are, on the first board that shows.
pub fn arrangement_of(tab: BrowserTab) -> List<List<Text>> {
  List.filled_by(4, at => {
    tile = css(":is(.stage, [aria-label=Den], [aria-label='Scheme B']) .tile:nth-child({at + 1})")
    style = tab.attribute(tile, "style") else panic("a tile has a place")
    style.split(';').list().map(it => Text(it.trim())).sorted()
  })
}

// Four materials that all meet, which is one pair more than a board can join.
pub fn knot() -> Project {
  var project = Project("Knot", :metric), room = Room("Knot")
  for block in [Block.sage, :oak, :rust, :brass] {
    id = add_surface(edit project, edit room, block.label, (200, 200), block)
    room.set_neighbors(id, room.surfaces.keys())
  }

  _ = project.add_room(room)
  project
}

// A room at the far end of what's likely: 22 materials, 9 of them accents, and many that meet.
pub fn crowded_flat() -> Project {
  var project = Project("The old customs house on Wherry Lane, first floor", :metric)
  var room = Room("Drawing room and library")
  for at in 0..22 {
    size = if at < 13 { (900 / (at + 1), 400) } else { (4 * at - 45, 60) }
    block = Block.all[at * 2]
    id = add_surface(edit project, edit room, "{block.label} work", size, block)
    room.set_neighbors(id, [1, id - 1, id - 3])
  }

  _ = project.add_room(room)
  project
}

fn turn(a: Point, b: Point, c: Point) -> Int {
  ((b.x - a.x) * (c.y - a.y) - (b.y - a.y) * (c.x - a.x)).clamp(-1, 1)
}

fn distance(point: Point, from: Point, to: Point) -> F64 {
  (to_start, to_end) = (length(point, from), length(point, to))
  span = length(from, to)
  if span == 0.0 or (to_start * to_start - to_end * to_end).abs() >= span * span {
    return min(to_start, to_end)
  }

  F64(((to.x - from.x) * (point.y - from.y) - (to.y - from.y) * (point.x - from.x)).abs()) / span
}

fn length(a: Point, b: Point) -> F64 { F64(a.x - b.x).hypot(F64(a.y - b.y)) }

// How near the two come, in the pixels of a board that's 1200 wide. It's 0 if they cross.
pub fn gap_between(one: [Point], other: [Point]) -> F64 {
  var gap = 1.0e9
  for i in 1..one.size {
    for j in 1..other.size {
      (a, b, c, d) = (one[i - 1], one[i], other[j - 1], other[j])
      if turn(a, b, c) * turn(a, b, d) < 0 and turn(c, d, a) * turn(c, d, b) < 0 { return 0.0 }
      gap = min(
        gap,
        min(min(distance(a, c, d), distance(b, c, d)), min(distance(c, a, b), distance(d, a, b))),
      )
    }
  }

  gap / 1000.0
}
