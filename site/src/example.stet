// The project that a first visit opens, so that there's a board to look at straight away.
import ./catalog { Block }
import ./measure { Count, Measure, Opening, OpeningKind, Piece }
import ./project { Project }
import ./room { Room, Surface }
import ./units { millimeter }

// `blocks` has the surface's material under each scheme, and `meets` and `laid_over` name earlier
// surfaces.
data Part {
  name: Text,
  pieces: List<Piece>,
  openings: List<Opening> = [],
  meets: List<Text> = [],
  laid_over: Text? = none,
  footprint: Piece? = none,
  blocks: List<Block>,
}

pub fn example_project() -> Project {
  var project = Project("Alder Street House", :metric)
  furnish(edit project, "Living room", ["Warm plaster", "Library green", "Coastal"], living_room())
  furnish(edit project, "Kitchen", ["Sea glass", "Farmhouse"], kitchen())
  furnish(edit project, "Bedroom", ["Garden"], bedroom())
  project
}

fn living_room() -> List<Part> {
  [
    Part { name: "Floor", pieces: [mm(5200, 4200)], blocks: [:oak, :smoked, :ash] },
    Part {
      name: "Walls",
      pieces: [mm(5200, 2700, count: 2), mm(4200, 2700, count: 2)],
      openings: [
        hole(:door, 900, 2100),
        hole(:window, 1400, 1700, count: 2),
        hole(:other, 2400, 2700),
      ],
      meets: ["Floor"],
      blocks: [:plaster, :forest, :chalk],
    },
    Part {
      name: "Ceiling",
      pieces: [mm(5200, 4200)],
      meets: ["Walls"],
      blocks: [:chalk, :chalk, :chalk],
    },
    Part {
      name: "Bookcases",
      pieces: [mm(1200, 2700, count: 2)],
      meets: ["Walls", "Floor"],
      blocks: [:walnut, :walnut, :putty],
    },
    Part {
      name: "Rug",
      pieces: [mm(3000, 2400)],
      laid_over: "Floor",
      blocks: [:berber, :linen, :berber],
    },
    Part {
      name: "Curtains",
      pieces: [mm(700, 2600, count: 4)],
      meets: ["Walls"],
      blocks: [:linen, :plaid, :ticking],
    },
    Part {
      name: "Sofa",
      pieces: [mm(2300, 1900)],
      meets: ["Rug"],
      blocks: [:moss, :rust, :indigo],
    },
    Part {
      name: "Cushions",
      pieces: [mm(500, 500, count: 3)],
      meets: ["Sofa"],
      blocks: [:rust, :fern, :plaid],
    },
    Part {
      name: "Hearth",
      pieces: [mm(1500, 500)],
      meets: ["Floor"],
      blocks: [:nero, :nero, :carrara],
    },
    Part {
      name: "Picture lights",
      pieces: [mm(600, 150, count: 2)],
      meets: ["Bookcases"],
      blocks: [:brass, :brass, :steel],
    },
  ]
}

fn kitchen() -> List<Part> {
  [
    Part { name: "Floor", pieces: [mm(4000, 3400)], blocks: [:oak, :terracotta] },
    Part {
      name: "Walls",
      pieces: [mm(4000, 2700, count: 2), mm(3400, 2700, count: 2)],
      openings: [
        hole(:door, 900, 2100, count: 2),
        hole(:window, 1800, 1200),
        hole(:other, 6000, 1500),
      ],
      meets: ["Floor"],
      blocks: [:chalk, :chalk],
    },
    Part { name: "Ceiling", pieces: [mm(4000, 3400)], meets: ["Walls"], blocks: [:chalk, :chalk] },
    Part {
      name: "Cabinets",
      pieces: [mm(6000, 900), mm(1200, 2200)],
      meets: ["Floor"],
      blocks: [:walnut, :putty],
    },
    Part {
      name: "Worktop",
      pieces: [mm(6000, 620)],
      meets: ["Cabinets"],
      blocks: [:carrara, :cherry],
    },
    Part {
      name: "Backsplash",
      pieces: [mm(6000, 600)],
      meets: ["Worktop", "Walls"],
      blocks: [:zellige, :terrazzo],
    },
    Part {
      name: "Handles",
      pieces: [mm(200, 30, count: 18)],
      meets: ["Cabinets"],
      blocks: [:brass, :copper],
    },
  ]
}

fn bedroom() -> List<Part> {
  [
    Part { name: "Floor", pieces: [mm(4000, 3600)], blocks: [:oak] },
    Part {
      name: "Walls",
      pieces: [mm(4000, 2500, count: 2), mm(3600, 2500, count: 2)],
      openings: [hole(:door, 800, 2000), hole(:window, 1500, 1400), hole(:other, 2000, 2200)],
      meets: ["Floor"],
      blocks: [:sage],
    },
    Part { name: "Ceiling", pieces: [mm(4000, 3600)], meets: ["Walls"], blocks: [:chalk] },
    Part {
      name: "Wardrobe",
      pieces: [mm(2000, 2200)],
      meets: ["Walls", "Floor"],
      blocks: [:rattan],
    },
    Part { name: "Curtains", pieces: [mm(800, 2400, count: 2)], meets: ["Walls"], blocks: [:fern] },
    Part {
      name: "Bedspread",
      pieces: [mm(2400, 2200)],
      laid_over: "Floor",
      footprint: mm(1600, 2000),
      blocks: [:linen],
    },
    Part {
      name: "Headboard",
      pieces: [mm(1600, 900)],
      meets: ["Walls", "Bedspread"],
      blocks: [:rust],
    },
    Part { name: "Sconces", pieces: [mm(250, 200, count: 2)], meets: ["Walls"], blocks: [:brass] },
  ]
}

fn furnish(edit project: Project, name: Str, schemes: [Str], parts: [Part]) {
  var room = Room(name)
  for part in parts {
    measure = Measure.of(part.pieces, part.openings) else panic("the example's openings fit")
    host_id = room.surfaces.filter((_, it) => it.name == part.laid_over).keys().first()
    surface = Surface { name: part.name, measure, host_id, footprint: part.footprint }
    id = room.add_surface(surface) catch _ { panic("the example's footprints fit") }

    room.set_neighbors(id, room.surfaces.filter((_, it) => part.meets.has(it.name)).keys())
  }

  for at, scheme in schemes {
    id = if at == 0 { room.chosen_id } else { room.copy_scheme(room.chosen_id) }
    room.rename_scheme(id, scheme)
    for position, surface_id in room.surfaces.keys() {
      room.set_finish(id, surface_id, project.add_material(parts[position].blocks[at].material()))
    }
  }

  _ = project.add_room(room)
}

fn mm(width: Int, height: Int, count: Count = 1) -> Piece {
  Piece { width: width * millimeter, height: height * millimeter, count }
}

fn hole(kind: OpeningKind, width: Int, height: Int, count: Count = 1) -> Opening {
  Opening { kind, size: mm(width, height, count: count) }
}
