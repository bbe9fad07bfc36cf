// Everything that's saved: the rooms of one job, and the materials that they share.
import json { Json }
import ./catalog { Pick }
import ./library { Library }
import ./material { Code, Material }
import ./room { Room, Surface }
import ./units { Units }

pub type Project {
  pub name: Text,
  pub units: Units,
  pub readonly library: Library,
  pub readonly rooms: Map<Int, Room>,
  next_id: Int,
}
  claim @rooms.all((id, _) => id < @next_id)
  // Otherwise the next material to be added could turn up on a surface that nobody gave it to.
  claim every _, room in @rooms { room.has_only_codes_from(@library) }

pub fn Project.new(name: Str, units: Units) -> Project {
  Project { name, units, library: Library(), rooms: Map(), next_id: 0 }
}

pub fn Project.add_material(edit self, material: Material) -> Code {
  claim @is_code_for(result, material, old @library) and @library.has_issued(result)
  claim identical(self, Project { ..old self, library: @library }) and @keeps_materials_of(old self)

  // Every surface is still in the material that it was in, or still bare.
  claim every _, room in @rooms {
    every _, scheme in room.schemes {
      every _, code in scheme.finishes { @library.get(code) == (old @library).get(code) }
    }
  }

  @library.add(material)
}

pub fn Project.revise_material(edit self, code: Code, material: Material) {
  require code.kind == material.kind()
  claim fails
    == any it in old @library.entries { it.code != code and it.material.is_same_as(material) }
  claim if succeeds and (old @library).get(code) is not none { @library.get(code) == material }
  claim every other: Code {
    other == code or @library.get(other) == (old @library).get(other)
  }

  claim identical(self, Project { ..old self, library: @library })

  @library.revise(code, material)
}

pub fn Project.remove_material(edit self, code: Code) {
  claim @library.entries == (old @library).entries.filter(it => it.code != code)
  claim identical(self, Project { ..old self, library: @library })

  @library.remove(code)
}

// Undo or an older file takes a material away, but not a board that was printed with its code.
pub fn Project.reserve_codes_of(edit self, other: Project) {
  claim every code: Code {
    if other.library.has_issued(code) { @library.has_issued(code) }
  }

  claim @library.entries == (old @library).entries
  claim identical(self, Project { ..old self, library: @library })

  @library.reserve_codes_of(other.library)
}

// Where a project that's being opened comes from. The example and a new project are built in.
pub type Origin = file | built_in

// Returns whether it's taken to be the same job. A file can't say for certain, so its name decides.
pub fn Project.replace_with(edit self, next: Project, origin: Origin) -> Bool {
  claim result == (origin == :file and next.name == old @name)
  claim identical(self, Project { ..next, library: @library })
  claim @library.entries == next.library.entries
  claim every code: Code {
    @library.has_issued(code)
      == (next.library.has_issued(code) or (result and (old @library).has_issued(code)))
  }

  is_same_job = origin == :file and next.name == @name
  var opened = next
  if is_same_job { opened.reserve_codes_of(self) }
  self = opened
  is_same_job
}

// A sheet that was printed from either version of a job never has a new material's code on it.
pub proof fn opening_frees_no_code(open: Project, file: Project, material: Material) {
  require file.name == open.name and file.library.code_of(material) is none
  claim if code_after_opening(open, file, material) returns code {
    not open.library.has_issued(code) and not file.library.has_issued(code)
  }
}

fn code_after_opening(open: Project, file: Project, material: Material) -> Code {
  var project = open
  _ = project.replace_with(file, :file)
  project.add_material(material)
}

pub fn Project.add_room(edit self, take room: Room) -> Int {
  claim not (old @rooms).has(result) and @rooms.has(result)
  claim @rooms[result].is_same_but_for_unissued(room, @library)
  claim @keeps_all_but_room(result, old self)

  var added = room
  added.forget_unissued(@library)
  id = @next_id
  @next_id += 1
  @rooms[id] = added
  id
}

// A change that's refused partway is refused whole.
pub fn Project.change_room<E>(edit self, id: Int, change: fn(edit Room) fails E) fails E {
  claim @rooms.keys() == (old @rooms).keys() and @keeps_all_but_room(id, old self)
  claim if fails { identical(self, old self) }

  var room = copy @rooms.get(id) else return
  change(edit room)
  room.forget_unissued(@library)
  @rooms[id] = room
}

pub fn Project.remove_room(edit self, id: Int) {
  claim not @rooms.has(id) and @keeps_all_but_room(id, old self)

  @rooms.retain((other, _) => other != id)
}

spec fn Project.keeps_other_rooms(self, id: Int, before: Project) -> Bool {
  every other: Int {
    other == id or identical(@rooms.get(other), before.rooms.get(other))
  }
}

// Whether every code that had been issued still stands for what it did, or still for nothing.
spec fn Project.keeps_materials_of(self, before: Project) -> Bool {
  every code: Code {
    if before.library.has_issued(code) { @library.get(code) == before.library.get(code) }
  }
}

spec fn Project.keeps_all_but_room(self, id: Int, before: Project) -> Bool {
  @name == before.name
    and @units == before.units
    and identical(@library, before.library)
    and @keeps_other_rooms(id, before)
}

// Puts a material on these surfaces, or with none, leaves them bare. A block joins the library when
// it's first used. A listed material that has gone, as it may have during a drag, changes nothing.
pub fn Project.finish_surfaces(
  edit self,
  room_id: Int,
  scheme_id: Int,
  surface_ids: [Int],
  pick: Pick?,
) {
  claim @rooms.keys() == (old @rooms).keys() and @keeps_other_rooms(room_id, old self)
  claim @keeps_materials_of(old self)
  claim if pick is some(:listed(it)) and (old @library).get(it) is none {
    identical(self, old self)
  } else if (old @rooms).get(room_id) is some(before) {
    any code: Code? {
      @is_picked(code, pick, old @library)
        and @rooms[room_id].is_refinished(before, scheme_id, surface_ids, code)
    }
  }

  code: Code? = match pick {
    none => none
    some(:block(block)) => @add_material(block.material())
    some(:listed(listed)) => if @library.get(listed) is none { return } else { listed }
  }

  edit room = @rooms.get(room_id) else return
  room.set_finishes(scheme_id, surface_ids, code)
}

spec fn Project.is_picked(self, code: Code?, pick: Pick?, before: Library) -> Bool {
  match pick {
    none => code is none
    some(:listed(listed)) => code == listed
    some(:block(block)) => code is some(it) and @is_code_for(it, block.material(), before)
  }
}

// Whether it's the code that the material already had, or else one that now stands for it.
spec fn Project.is_code_for(self, code: Code, material: Material, before: Library) -> Bool {
  if before.code_of(material) is some(had) { code == had } else { @library.get(code) == material }
}

// The surface is bare in every scheme but this one.
pub fn Project.add_surface(
  edit self,
  room_id: Int,
  scheme_id: Int,
  surface: Surface,
  neighbors: [Int],
  pick: Pick?,
  is_only_here: Bool = false,
) {
  claim @keeps_other_rooms(room_id, old self) and @keeps_materials_of(old self)
  claim if fails { identical(self, old self) }
  claim if succeeds and (old @rooms).get(room_id) is some(before) {
    after = @rooms[room_id]
    (any id, it in after.surfaces { not before.surfaces.has(id) and it == surface })
      and every id, it in before.surfaces {
        after.surfaces.get(id) == it
          and every scheme: Int { after.code_on(scheme, id) == before.code_on(scheme, id) }
      }
  }

  edit room = @rooms.get(room_id) else return
  id = room.add_surface(surface, only_in: if is_only_here { scheme_id } else { none })
  room.set_neighbors(id, neighbors)
  @finish_surfaces(room_id, scheme_id, [id], pick)
}

pub data SavedProject {
  name: Text,
  units: Units,
  library: Library,
  rooms: Map<Int, Room>,
  next_id: Int,
}

pub SavedProject is Json

pub Project is Json

// An earlier version could save a code that was never issued, if its material was undone in the
// middle of a drag. Refusing that would lose the project, so the surface loads as it looked: bare.
pub Project is StandIn {
  fn stand_in(self) -> SavedProject {
    SavedProject { name: @name, units: @units, library: @library, rooms: @rooms, next_id: @next_id }
  }

  fn from_stand_in(take saved: SavedProject) -> Project? {
    claim (result is none) == (old saved).rooms.any((id, _) => id >= (old saved).next_id)
    claim if result is some(project) {
      identical(project.library, (old saved).library)
        and project.rooms.keys() == (old saved).rooms.keys()
        and every id, room in (old saved).rooms {
          project.rooms[id].is_same_but_for_unissued(room, project.library)
        }
    }

    SavedProject { name, units, library, rooms, next_id } = take saved
    if rooms.any((id, _) => id >= next_id) { return none }

    var mended = rooms
    for _, edit room in mended { room.forget_unissued(library) }
    Project { name, units, library, rooms: mended, next_id }
  }
}
