// The schedule of finishes: each material that's used, once, with how much of it goes where.
import ./coverage {
  Covering, are_coverings_of, area_given, area_of, area_under, coverings_add_up, coverings_of,
}
import ./library { Library }
import ./material { Code, Material }
import ./project { Project }
import ./units { Area }

pub data Usage { room: Text, coverings: List<Covering> }
pub data Place { room: Text, surfaces: List<Text> }
pub data Line { key code: Code, material: Material, area: Area, places: List<Place> }

// What there is to finish in each room, under its chosen scheme.
pub fn usages_of(project: Project) -> List<Usage> {
  claim result.size == project.rooms.size
  claim every at, it in result {
    room = project.rooms.value_at(at)
    it.room == room.name
      and are_coverings_of(
        it.coverings,
        project.library,
        room,
        room.schemes[room.chosen_id],
        :to_finish,
      )
  }

  project.rooms.map((_, room) => {
    Usage {
      room: room.name,
      coverings: coverings_of(project.library, room, room.chosen(), :to_finish),
    }
  })
}

// The whole project's schedule.
pub fn schedule_of(project: Project) -> List<Line> {
  claim every line in result {
    project.library.get(line.code) == line.material
      and line.area == area_chosen(project, line.code)
      and are_places_of(line.code, line.places, usages_of(project))
  }

  claim every it in project.library.entries {
    result.count(line => line.code == it.code)
      == if area_chosen(project, it.code) > 0 { 1 } else { 0 }
  }

  usages = usages_of(project)
  spec rooms = project.rooms.values()
  prove every it in project.library.entries {
    area_in(usages, it.code) == area_chosen(project, it.code)
  } by {
    prove every at, room in rooms {
      area_of(usages[at].coverings, :material(it.code))
        == area_given(room, room.schemes[room.chosen_id], it.code, :to_finish)
    } by {
      coverings_add_up(
        usages[at].coverings,
        project.library,
        room,
        room.schemes[room.chosen_id],
        :to_finish,
      )
    }
  }

  schedule(project.library, usages)
}

// The area to finish that every room's chosen scheme gives this code, from the saved project.
spec fn area_chosen(project: Project, code: Code) -> Int {
  project.rooms.values()
    .sum(room => area_given(room, room.schemes[room.chosen_id], code, :to_finish))
}

fn schedule(library: Library, usages: [Usage]) -> List<Line> {
  claim every line in result {
    line.area == area_in(usages, line.code)
      and line.area > 0
      and library.entries.any(it => it.code == line.code and it.material == line.material)
  }

  claim every line in result { are_places_of(line.code, line.places, usages) }
  claim every entry in library.entries {
    result.count(line => line.code == entry.code)
      == if area_in(usages, entry.code) > 0 { 1 } else { 0 }
  }

  var lines = List<Line>()
  for entry in library.entries {
    area = area_used(usages, entry.code)
    if area == 0 { continue }
    places = places_of(entry.code, usages)
    lines.push(Line { code: entry.code, material: entry.material, area, places })
  }

  lines.sort_by(line => line.code.order())
  lines
}

spec fn area_in(usages: [Usage], code: Code) -> Int {
  usages.sum(usage => area_of(usage.coverings, :material(code)))
}

fn area_used(usages: [Usage], code: Code) -> Area {
  claim result == area_in(usages, code)

  usages.sum(usage => area_under(usage.coverings, :material(code)))
}

// The surfaces that the schedule leaves out, because they have no material yet.
pub fn unfinished(usages: [Usage]) -> List<Place> {
  claim are_places_of(none, result, usages)

  places_of(none, usages)
}

// Whether these are just the rooms that have this code, in order, each with just its surfaces that
// have it. With no code, it's about the bare ones.
spec fn are_places_of(code: Code?, places: [Place], usages: [Usage]) -> Bool {
  rooms = usages.filter(usage => usage.coverings.any(it => it.finish.code() == code))
  places.size == rooms.size and every at, place in places {
    place.room == rooms[at].room
      and place.surfaces
        == rooms[at].coverings.filter(it => it.finish.code() == code).map(it => it.surface)
  }
}

fn places_of(code: Code?, usages: [Usage]) -> List<Place> {
  claim are_places_of(code, result, usages)

  usages.filter_map(usage => {
    surfaces = usage.coverings.filter(it => it.finish.code() == code).map(it => it.surface)
    if surfaces.is_empty() { none } else { Place { room: usage.room, surfaces } }
  })
}
