// The schedule of finishes: each material that's used, once, with how much of it goes where.
import ./coverage { Covering, Finish, area_of, coverings_of }
import ./library { Library }
import ./material { Code, Material }
import ./project { Project }
import ./units { Area }

pub data Usage { room: Text, coverings: List<Covering> }
pub data Place { room: Text, surfaces: List<Text> }
pub data Line { key code: Code, material: Material, area: Area, places: List<Place> }

// Each room under its chosen scheme.
pub fn usages_of(project: Project) -> List<Usage> {
  project.rooms.map((_, room) => {
    Usage { room: room.name, coverings: coverings_of(project.library, room, room.chosen()) }
  })
}

pub fn schedule(library: Library, usages: [Usage]) -> List<Line> {
  claim every line in result {
    line.area == area_used(usages, line.code)
      and line.area > 0
      and library.entries.any(it => it.code == line.code and it.material == line.material)
  }

  claim every entry in library.entries {
    result.count(line => line.code == entry.code)
      == if area_used(usages, entry.code) > 0 { 1 } else { 0 }
  }

  var lines = List<Line>()
  for entry in library.entries {
    area = area_used(usages, entry.code)
    if area == 0 { continue }
    places = places_where(usages, it => it == :material(entry.code))
    lines.push(Line { code: entry.code, material: entry.material, area, places })
  }

  lines.sort_by(line => line.code.order())
  lines
}

fn area_used(usages: [Usage], code: Code) -> Area {
  claim result == usages.sum(usage => area_of(usage.coverings, :material(code)))

  usages.sum(usage => usage.coverings.sum(it => if it.finish == :material(code) {
    it.area
  } else {
    0
  }))
}

// The surfaces that the schedule leaves out, because they have no material yet.
pub fn unfinished(usages: [Usage]) -> List<Place> { places_where(usages, it => it is :bare(_)) }

fn places_where(usages: [Usage], is_wanted: fn(Finish) -> Bool) -> List<Place> {
  usages.filter_map(usage => {
    surfaces = usage.coverings.filter(it => is_wanted(it.finish)).map(it => it.surface)
    if surfaces.is_empty() { none } else { Place { room: usage.room, surfaces } }
  })
}
