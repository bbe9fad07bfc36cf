// The sample projects that tests start from, and the means to build others.
import ../catalog { Block }
import ../material { Material }
import ../measure { Measure, Opening, Piece }
import ../project { Project }
import ../room { Room, Surface }
import ../units { meter, millimeter }

pub const square_meter = meter * meter

// The least and the most that one row of a surface's form can come to.
pub const smallest_area = millimeter * millimeter
pub const largest_area = 99 * (200 * meter) * (200 * meter)

pub fn centimeters(width: Int, height: Int) -> Piece {
  Piece { width: width * 10 * millimeter, height: height * 10 * millimeter }
}

// In centimeters.
pub fn sized(width: Int, height: Int, openings: List<Opening> = []) -> Measure {
  Measure.of([centimeters(width, height)], openings) else panic("the openings fit")
}

pub fn add_surface(
  edit project: Project,
  edit room: Room,
  name: Str,
  size: (Int, Int),
  block: Block,
  openings: List<Opening> = [],
) -> Int {
  measure = sized(size.0, size.1, openings: openings)
  id = room.add_surface(Surface { name, measure }) catch _ { panic("it sits on nothing") }
  room.set_finish(room.chosen_id, id, project.add_material(block.material()))
  id
}

// The den has 50 m² in all, so a square meter is 2% of it.
//   Floor 12 m² and Shelves 3 m², in W1 Oak parquet
//   Walls 32 m² less a 2 m² door, in P1 Sage
//   Sofa 4.9 m², in F1 Rust velvet
//   Lamp 0.1 m², in M1 Aged brass
// The hall has a Floor of 6 m² in W1, and Walls of 18 m² in P2 Chalk.
pub fn small_flat() -> Project {
  var project = Project("Small flat", :metric), den = Room("Den"), hall = Room("Hall")
  door = Opening { kind: :door, size: centimeters(100, 200) }
  floor = add_surface(edit project, edit den, "Floor", (400, 300), :oak)
  walls = add_surface(edit project, edit den, "Walls", (1280, 250), :sage, openings: [door])
  shelves = add_surface(edit project, edit den, "Shelves", (150, 200), :oak)
  sofa = add_surface(edit project, edit den, "Sofa", (245, 200), :rust)
  lamp = add_surface(edit project, edit den, "Lamp", (50, 20), :brass)
  den.set_neighbors(floor, [walls, sofa])
  den.set_neighbors(shelves, [walls, lamp])
  _ = add_surface(edit project, edit hall, "Floor", (400, 150), :oak)
  _ = add_surface(edit project, edit hall, "Walls", (720, 250), :chalk)
  _ = project.add_room(den)
  _ = project.add_room(hall)
  project
}

// Lays one surface over another, with a footprint in centimeters.
pub fn lay(edit room: Room, id: Int, host_id: Int, footprint: (Int, Int)? = none) {
  laid = Surface {
    ..room.surfaces[id],
    host_id,
    footprint: footprint.map(it => centimeters(it.0, it.1)),
  }

  room.revise_surface(id, laid) catch _ { panic("it fits") }
}

// It has 60 m² in view. The surfaces have the ids 1 to 3, and the first two are noted as meeting.
//   Floor 20 m², in W1 Oak parquet
//   Walls 45 m² less 5 m² of openings, in P1 Chalk
//   Rug 6 m², in F1 Berber wool, laid over Floor
pub fn den_with_rug(edit project: Project, rug_size: (Int, Int) = (300, 200)) -> Room {
  var den = Room("Den")
  openings: List<Opening> = [
    Opening { kind: :door, size: centimeters(100, 200) },
    Opening { kind: :window, size: centimeters(150, 200) },
  ]

  floor = add_surface(edit project, edit den, "Floor", (500, 400), :oak)
  walls = add_surface(edit project, edit den, "Walls", (1800, 250), :chalk, openings: openings)
  rug = add_surface(edit project, edit den, "Rug", rug_size, :berber)
  den.set_neighbors(floor, [walls])
  lay(edit den, rug, floor)
  den
}

// The den with a rug, and two more surfaces, which have the ids 4 and 5.
//   Sofa 4 m², in F2 Moss velvet, laid over 2 m² of Rug
//   Cushions 0.5 m², in F3 Rust velvet, laid over Sofa
pub fn layered_den() -> Project {
  var project = Project("Layers", :metric)
  var den = den_with_rug(edit project)
  rug = 3
  sofa = add_surface(edit project, edit den, "Sofa", (200, 200), :moss)
  cushions = add_surface(edit project, edit den, "Cushions", (100, 50), :rust)
  lay(edit den, sofa, rug, footprint: (200, 100))
  lay(edit den, cushions, sofa)
  _ = project.add_room(den)
  project
}

// Each surface has a name, a size in centimeters and a paint of its own. Those are Paint 1, Paint 2
// and so on, and have no product.
pub fn den_in_numbered_paints(surfaces: [(Text, Int, Int)]) -> Project {
  var project = Project("Job", :metric), room = Room("Den")
  for at, (name, width, height) in surfaces {
    id = room.add_surface(Surface { name, measure: sized(width, height) }) catch _ {
      panic("it sits on nothing")
    }

    paint = Material { name: "Paint {at + 1}", look: Block.sage.material().look }
    room.set_finish(room.chosen_id, id, project.add_material(paint))
  }

  _ = project.add_room(room)
  project
}

// Four materials that all meet, which is one pair more than a board can join.
pub fn knot() -> Project {
  var project = Project("Knot", :metric), room = Room("Knot")
  for block in [Block.sage, :oak, :rust, :brass] {
    id = add_surface(edit project, edit room, block.label, (200, 200), block)
    room.set_neighbors(id, room.surfaces.keys())
  }

  _ = project.add_room(room)
  project
}

// A room at the far end of what's likely: 22 materials, 9 of them accents, and many that meet.
pub fn crowded_flat() -> Project {
  var project = Project("The old customs house on Wherry Lane, first floor", :metric)
  var room = Room("Drawing room and library")
  for at in 0..22 {
    size = if at < 13 { (900 / (at + 1), 400) } else { (4 * at - 45, 60) }
    block = Block.all[at * 2]
    id = add_surface(edit project, edit room, "{block.label} work", size, block)
    room.set_neighbors(id, [1, id - 1, id - 3])
  }

  _ = project.add_room(room)
  project
}
