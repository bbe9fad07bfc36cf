// A room's surfaces, which of them meet, and the schemes that finish them. Sizes, meetings and what
// sits on what are facts about the room, so all its schemes share them.
import json { Json }
import ./library { Library }
import ./material { Code }
import ./measure { Measure, Piece }
import ./stacking { Basis, Layer, Way, area_left, check, host_of, is_sound, layers_of }
import ./units { Length }

// `host_id` is the surface that it sits on. With no `footprint`, it covers its own net area of
// that.
pub data Surface {
  name: Text,
  measure: Measure,
  host_id: Int? = none,
  way: Way = :laid_over,
  footprint: Piece? = none,
}

pub Surface is Json { omits_defaults = true }

// `finishes` goes by surface. `seed` picks one of the many ways to arrange the scheme's board.
// A surface that's left out keeps its finish, for when it's put back.
pub data Scheme {
  name: Text,
  finishes: Map<Int, Code> = Map(),
  seed: u32 = 0,
  left_out: Set<Int> = Set(),
}

// Two surfaces that touch, with the lower id first.
pub data Meeting { first: Int, second: Int } where first < second

// The chosen scheme is the one that's printed and scheduled.
pub type Room {
  pub name: Text,
  pub readonly surfaces: Map<Int, Surface>,
  pub readonly meetings: List<Meeting>,
  pub readonly schemes: Map<Int, Scheme>,
  pub readonly chosen_id: Int,
  next_id: Int,
}
  claim @schemes.has(@chosen_id)
  claim @surfaces.all((id, _) => id < @next_id) and @schemes.all((id, _) => id < @next_id)
  claim every meeting in @meetings {
    @surfaces.has(meeting.first) and @surfaces.has(meeting.second)
  }
  // Otherwise a new surface could turn up with a material that nobody gave it, or left out.
  claim every _, scheme in @schemes {
    every id, _ in scheme.finishes { @surfaces.has(id) }
  }
  claim every _, scheme in @schemes {
    every id in scheme.left_out { @surfaces.has(id) }
  }
  // Nothing sits on itself, and no scheme covers more of a surface than there is.
  claim is_sound(@surfaces, @schemes)

pub data SavedRoom {
  name: Text,
  surfaces: Map<Int, Surface>,
  meetings: List<Meeting>,
  schemes: Map<Int, Scheme>,
  chosen_id: Int,
  next_id: Int,
}

pub SavedRoom is Json

pub Room is Json

// A reader can't follow a stack down by itself, so this checks the room's claims for it.
pub Room is StandIn {
  fn stand_in(self) -> SavedRoom {
    SavedRoom {
      name: @name,
      surfaces: @surfaces,
      meetings: @meetings,
      schemes: @schemes,
      chosen_id: @chosen_id,
      next_id: @next_id,
    }
  }

  fn from_stand_in(take saved: SavedRoom) -> Room? {
    SavedRoom { name, surfaces, meetings, schemes, chosen_id, next_id } = take saved
    are_ids_right = schemes.has(chosen_id)
      and surfaces.all((id, _) => id < next_id)
      and schemes.all((id, _) => id < next_id)
      and meetings.all(it => surfaces.has(it.first) and surfaces.has(it.second))
      and schemes.all((_, it) => it.finishes.all((id, _) => surfaces.has(id)))
      and schemes.all((_, it) => it.left_out.all(id => surfaces.has(id)))
    if not are_ids_right { return none }

    check(surfaces, schemes) catch _ { return none }
    Room { name, surfaces, meetings, schemes, chosen_id, next_id }
  }
}

// Whether these two surfaces are noted as meeting, whichever is named first.
pub spec fn Room.meets(self, one: Int, other: Int) -> Bool {
  one != other and @meetings.has(Meeting { first: min(one, other), second: max(one, other) })
}

// The code that a scheme gives a surface. It's none if there's no such scheme or surface.
pub spec fn Room.code_on(self, scheme_id: Int, surface_id: Int) -> Code? {
  (try @schemes.get(scheme_id)).finishes.get(surface_id)
}

// Whether two surfaces that the scheme has are noted as meeting, or one sits on the other there.
pub spec fn Room.meets_in(self, scheme: Scheme, one: Int, other: Int) -> Bool {
  (@meets(one, other) and not scheme.left_out.has(one) and not scheme.left_out.has(other))
    or (one != other and host_of(@surfaces, scheme.left_out, one) == other)
    or (one != other and host_of(@surfaces, scheme.left_out, other) == one)
}

pub spec fn Room.area(self, scheme: Scheme, surface_id: Int, basis: Basis) -> Int {
  area_left(@surfaces, scheme.left_out, surface_id, basis)
}

pub spec fn Room.has_scheme(self, scheme: Scheme) -> Bool {
  any _, it in @schemes { identical(it, scheme) }
}

pub spec fn Room.leaves_out(self, scheme_id: Int, surface_id: Int) -> Bool {
  @schemes.get(scheme_id) is some(it) and it.left_out.has(surface_id)
}

// Whether the two rooms are alike in everything but what their schemes put on the surfaces.
pub spec fn Room.differs_only_in_finishes(self, other: Room) -> Bool {
  identical(self, Room { ..other, schemes: @schemes }) and @has_schemes_of(other)
}

// Whether the two rooms have the same schemes, leaving aside what those put on the surfaces.
spec fn Room.has_schemes_of(self, other: Room) -> Bool {
  @schemes.keys() == other.schemes.keys() and every id, it in other.schemes {
    @schemes[id].name == it.name
      and @schemes[id].seed == it.seed
      and identical(@schemes[id].left_out, it.left_out)
  }
}

pub spec fn Room.has_only_codes_from(self, library: Library) -> Bool {
  every _, scheme in @schemes {
    every _, code in scheme.finishes { library.has_issued(code) }
  }
}

// Whether this is the other room, with just the codes that were never issued taken off it.
pub spec fn Room.is_same_but_for_unissued(self, other: Room, library: Library) -> Bool {
  @differs_only_in_finishes(other) and every scheme: Int {
    every surface: Int {
      @code_on(scheme, surface)
        == if other.code_on(scheme, surface) is some(it) and library.has_issued(it) {
          it
        } else {
          none
        }
    }
  }
}

pub fn Room.new(name: Str) -> Room {
  claim result.name == name and result.surfaces.is_empty() and result.schemes.size == 1

  var schemes = Map<Int, Scheme>()
  schemes[0] = Scheme { name: "Scheme A" }
  Room { name, surfaces: Map(), meetings: [], schemes, chosen_id: 0, next_id: 1 }
}

// A plain rectangular room, whose walls meet its floor and its ceiling.
pub fn Room.box(name: Str, length: Length, width: Length, height: Length) -> Room {
  plan = [Piece { width: length, height: width }]
  sides = [Piece { width: length, height, count: 2 }, Piece { width, height, count: 2 }]
  var room = Room(name)
  floor = room.add_unbroken("Floor", plan)
  walls = room.add_unbroken("Walls", sides)
  ceiling = room.add_unbroken("Ceiling", plan)
  room.set_neighbors(walls, [floor, ceiling])
  room
}

fn Room.add_unbroken(edit self, name: Str, pieces: [Piece]) -> Int {
  measure = Measure.of(pieces) else panic("there are no openings to subtract")
  @add_surface(Surface { name, measure }) catch _ { panic("it sits on nothing") }
}

fn Room.new_id(edit self) -> Int {
  @next_id += 1
  @next_id - 1
}

pub fn Room.chosen(self) -> read Scheme {
  claim identical(result, @schemes[@chosen_id])

  @schemes[@chosen_id]
}

// It starts bare in every scheme, and noted as meeting nothing. With `only_in`, every scheme but
// that one leaves it out.
pub fn Room.add_surface(edit self, take surface: Surface, only_in: Int? = none) -> Int {
  claim if fails { identical(self, old self) }
  claim if succeeds {
    not (old @surfaces).has(result) and @surfaces.get(result) == surface
  }

  claim if succeeds {
    every other: Int {
      other == result or @surfaces.get(other) == (old @surfaces).get(other)
    }
  }

  claim if succeeds {
    every other: Int {
      @code_on(other, result) is none and not @meets(result, other)
    }
  }

  claim if succeeds {
    every scheme_id, it in old @schemes {
      identical(@schemes[scheme_id], Scheme { ..it, left_out: @schemes[scheme_id].left_out })
        and every other: Int {
          @schemes[scheme_id].left_out.has(other)
            == if other == result {
              only_in is not none and only_in != scheme_id
            } else {
              it.left_out.has(other)
            }
        }
    }
  }

  claim every scheme: Int {
    every other: Int { @code_on(scheme, other) == (old self).code_on(scheme, other) }
  }

  claim @schemes.keys() == (old @schemes).keys()
  claim identical(self, Room {
    ..old self,
    surfaces: @surfaces,
    schemes: @schemes,
    next_id: @next_id,
  })

  id = @next_id
  var surfaces = @surfaces, schemes = @schemes
  surfaces[id] = surface
  for scheme_id, edit scheme in schemes {
    if only_in is some(kept) and kept != scheme_id { scheme.left_out.add(id) }
  }

  check(surfaces, schemes)
  self = Room { ..self, surfaces, schemes, next_id: id + 1 }
  id
}

// This and the changes below do nothing to what has gone, as it may have in another tab.
pub fn Room.revise_surface(edit self, id: Int, take surface: Surface) {
  claim if fails { identical(self, old self) }
  claim @surfaces.keys() == (old @surfaces).keys()
  claim if succeeds {
    every other, it in old @surfaces {
      @surfaces[other] == if other == id { surface } else { it }
    }
  }

  claim identical(self, Room { ..old self, surfaces: @surfaces })

  if not @surfaces.has(id) { return }

  var surfaces = @surfaces
  surfaces[id] = surface
  check(surfaces, @schemes)
  @surfaces = surfaces
}

// Its meetings and its finishes go with it, and all the others stay. What sat on it now sits on
// what it sat on.
pub fn Room.remove_surface(edit self, id: Int) {
  claim if fails { identical(self, old self) }
  claim if succeeds {
    every other: Int {
      @surfaces.has(other) == (other != id and (old @surfaces).has(other))
    }
  }

  claim if succeeds {
    every other, it in @surfaces {
      it == dropped((old @surfaces)[other], id, (old @surfaces).get(id)?.host_id)
    }
  }

  claim if succeeds {
    every a: Int {
      every b: Int {
        @meets(a, b) == (a != id and b != id and (old self).meets(a, b))
      }
    }
  }

  claim every scheme_id: Int {
    every other: Int {
      other == id
        or (@code_on(scheme_id, other) == (old self).code_on(scheme_id, other)
          and @leaves_out(scheme_id, other) == (old self).leaves_out(scheme_id, other))
    }
  }

  claim @name == old @name and @chosen_id == old @chosen_id
  claim @schemes.keys() == (old @schemes).keys()
  claim every other, it in old @schemes {
    @schemes[other].name == it.name and @schemes[other].seed == it.seed
  }

  if not @surfaces.has(id) { return }

  surfaces = without_surface(@surfaces, id)
  var schemes = @schemes
  for _, edit scheme in schemes {
    scheme.finishes.swap_remove(id)
    scheme.left_out.swap_remove(id)
  }

  check(surfaces, schemes)
  meetings = @meetings.filter(meeting => meeting.first != id and meeting.second != id)
  self = Room { ..self, surfaces, meetings, schemes }
}

fn without_surface(take surfaces: Map<Int, Surface>, id: Int) -> Map<Int, Surface> {
  require surfaces.has(id)
  claim every other: Int {
    result.has(other) == (other != id and (old surfaces).has(other))
  }

  claim every other, it in result {
    it == dropped((old surfaces)[other], id, (old surfaces)[id].host_id)
  }

  below = surfaces[id].host_id
  for _, edit surface in surfaces {
    if surface.host_id == id { surface.host_id = below }
  }

  surfaces.retain((other, _) => other != id)
  surfaces
}

spec fn dropped(surface: Surface, from: Int, to: Int?) -> Surface {
  if surface.host_id == from { Surface { ..surface, host_id: to } } else { surface }
}

// Leaves a surface out of a scheme, or puts it back.
pub fn Room.set_left_out(edit self, scheme_id: Int, surface_id: Int, is_left_out: Bool) {
  claim if fails { identical(self, old self) }
  claim if succeeds and @schemes.has(scheme_id) and @surfaces.has(surface_id) {
    @leaves_out(scheme_id, surface_id) == is_left_out
  }

  claim every other: Int {
    other == surface_id or @leaves_out(scheme_id, other) == (old self).leaves_out(scheme_id, other)
  }

  // No other scheme changes at all, and this one keeps its materials.
  claim @schemes.keys() == (old @schemes).keys()
  claim every other, it in old @schemes {
    identical(
      @schemes[other],
      if other == scheme_id { Scheme { ..it, left_out: @schemes[other].left_out } } else { it },
    )
  }

  claim identical(self, Room { ..old self, schemes: @schemes })

  if not @surfaces.has(surface_id) { return }

  var schemes = @schemes
  edit scheme = schemes.get(scheme_id) else return
  if is_left_out {
    scheme.left_out.add(surface_id)
  } else {
    scheme.left_out.swap_remove(surface_id)
  }

  check(@surfaces, schemes)
  @schemes = schemes
}

pub fn Room.neighbors_of(self, id: Int) -> List<Int> {
  claim every other: Int { result.has(other) == @meets(id, other) }

  @surfaces.keys().filter(other => {
    other != id and @meetings.has(Meeting { first: min(id, other), second: max(id, other) })
  })
}

pub fn Room.layers(self, scheme: Scheme) -> List<Layer> { layers_of(@surfaces, scheme.left_out) }

// A pair can be here twice, if it's noted and one also sits on the other.
pub fn Room.meetings_in(self, scheme: Scheme) -> List<Meeting> {
  claim every it: Meeting { result.has(it) == @meets_in(scheme, it.first, it.second) }

  noted =
    @meetings.filter(it => not scheme.left_out.has(it.first) and not scheme.left_out.has(it.second))
  noted + @layers(scheme).filter_map(it => between(it.surface_id, try it.host_id))
}

pub fn between(one: Int, other: Int) -> Meeting? {
  if one == other { none } else { Meeting { first: min(one, other), second: max(one, other) } }
}

// Meeting goes both ways, so this changes what the others meet too.
pub fn Room.set_neighbors(edit self, id: Int, neighbors: [Int]) {
  claim every other: Int {
    @meets(id, other)
      == (neighbors.has(other) and other != id and @surfaces.has(id) and @surfaces.has(other))
  }

  claim every a: Int {
    every b: Int { a == id or b == id or @meets(a, b) == (old self).meets(a, b) }
  }

  claim identical(self, Room { ..old self, meetings: @meetings })

  if not @surfaces.has(id) { return }

  var meetings = @meetings.filter(meeting => meeting.first != id and meeting.second != id)
  for other, _ in @surfaces {
    invariant every it: Meeting {
      meetings.has(it)
        == if it.first == id or it.second == id {
          far = if it.first == id { it.second } else { it.first }
          neighbors.has(far) and @surfaces.has(far) and not _rest.has(far)
        } else {
          @meetings.has(it)
        }
    }

    if other != id and neighbors.has(other) {
      meetings.push(Meeting { first: min(id, other), second: max(id, other) })
    }
  }

  // A fixed order means that saving the same neighbors again isn't a change.
  meetings.sort_by(meeting => (meeting.first, meeting.second))
  @meetings = meetings
}

pub fn Room.set_finish(edit self, scheme_id: Int, surface_id: Int, code: Code?) {
  claim if @schemes.has(scheme_id) and @surfaces.has(surface_id) {
    @code_on(scheme_id, surface_id) == code
  }

  // No other surface changes, and nor does this one in any other scheme.
  claim every scheme: Int {
    every surface: Int {
      (scheme == scheme_id and surface == surface_id)
        or @code_on(scheme, surface) == (old self).code_on(scheme, surface)
    }
  }

  claim @differs_only_in_finishes(old self)

  if not @surfaces.has(surface_id) { return }
  edit scheme = @schemes.get(scheme_id) else return
  match code {
    some(chosen) => scheme.finishes[surface_id] = chosen
    none => _ = scheme.finishes.swap_remove(surface_id)
  }
}

pub fn Room.set_finishes(edit self, scheme_id: Int, surface_ids: [Int], code: Code?) {
  claim @is_refinished(old self, scheme_id, surface_ids, code)

  for done, id in surface_ids {
    invariant @is_refinished(old self, scheme_id, surface_ids[..done], code)

    @set_finish(scheme_id, id, code)
  }
}

// Whether these surfaces have this code in this scheme, and all else is as it was before.
pub spec fn Room.is_refinished(
  self,
  before: Room,
  scheme_id: Int,
  surface_ids: [Int],
  code: Code?,
) -> Bool {
  @differs_only_in_finishes(before) and every scheme: Int {
    every surface: Int {
      is_named = scheme == scheme_id and surface_ids.has(surface)
      is_there = before.schemes.has(scheme) and before.surfaces.has(surface)
      @code_on(scheme, surface)
        == if is_named and is_there { code } else { before.code_on(scheme, surface) }
    }
  }
}

pub fn Room.forget_unissued(edit self, library: Library) {
  claim @has_only_codes_from(library) and @is_same_but_for_unissued(old self, library)

  for _, edit scheme in @schemes {
    scheme.finishes.retain((_, code) => library.has_issued(code))
  }
}

// Starts a scheme as a copy of another, and returns its id.
pub fn Room.copy_scheme(edit self, original_id: Int) -> Int {
  claim not (old @schemes).has(result) and @schemes.keys() == (old @schemes).keys() + [result]
  claim if (old @schemes).get(original_id) is some(original) {
    identical(@schemes[result].finishes, original.finishes)
      and @schemes[result].seed == original.seed
      and identical(@schemes[result].left_out, original.left_out)
  }

  claim every id, it in old @schemes { identical(@schemes[id], it) }
  claim identical(self, Room { ..old self, schemes: @schemes, next_id: @next_id })

  scheme = Scheme { ..(@schemes.get(original_id) else @chosen()), name: @unused_scheme_name() }
  id = @new_id()
  @schemes[id] = scheme
  id
}

fn Room.unused_scheme_name(self) -> Text {
  for letter in "ABCDEFGHIJKLMNOPQRSTUVWXYZ".chars {
    name = "Scheme {letter}"
    if not @schemes.any((_, scheme) => scheme.name == name) { return name }
  }

  "Scheme {@next_id}"
}

pub fn Room.rename_scheme(edit self, id: Int, name: Str) {
  claim @schemes.keys() == (old @schemes).keys()
  claim every other, it in old @schemes {
    identical(@schemes[other], if other == id { Scheme { ..it, name } } else { it })
  }

  claim identical(self, Room { ..old self, schemes: @schemes })

  if edit @schemes.get(id) is some(scheme) { scheme.name = name }
}

pub fn Room.set_seed(edit self, id: Int, seed: u32) {
  claim @schemes.keys() == (old @schemes).keys()
  claim every other, it in old @schemes {
    identical(@schemes[other], if other == id { Scheme { ..it, seed } } else { it })
  }

  claim identical(self, Room { ..old self, schemes: @schemes })

  if edit @schemes.get(id) is some(scheme) { scheme.seed = seed }
}

pub fn Room.choose(edit self, id: Int) {
  claim @chosen_id == if @schemes.has(id) { id } else { old @chosen_id }
  claim identical(self, Room { ..old self, chosen_id: @chosen_id })

  if @schemes.has(id) { @chosen_id = id }
}

// A room's last scheme stays.
pub fn Room.remove_scheme(edit self, id: Int) {
  claim every other: Int {
    @schemes.has(other) == ((old @schemes).has(other) and (other != id or (old @schemes).size == 1))
  }

  claim every other, it in @schemes { identical(it, (old @schemes)[other]) }
  claim id == old @chosen_id or @chosen_id == old @chosen_id
  claim identical(self, Room { ..old self, schemes: @schemes, chosen_id: @chosen_id })

  if id == @chosen_id {
    @chosen_id = @schemes.keys().first_where(other => other != id) else return
  }

  @schemes.retain((other, _) => other != id)
}
