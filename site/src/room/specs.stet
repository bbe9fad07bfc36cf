// The words in which claims speak of a room. They never run, and they're kept apart from the code
// that they judge, so that one slip can't change both.
part of room

// Whether these two surfaces are noted as meeting, whichever is named first.
pub spec fn Room.meets(self, one: Int, other: Int) -> Bool {
  one != other and @meetings.has(Meeting { first: min(one, other), second: max(one, other) })
}

// Whether two surfaces that the scheme has are noted as meeting, or one sits on the other there.
pub spec fn Room.meets_in(self, scheme: Scheme, one: Int, other: Int) -> Bool {
  (@meets(one, other) and not scheme.left_out.has(one) and not scheme.left_out.has(other))
    or (one != other and host_of(@surfaces, scheme.left_out, one) == other)
    or (one != other and host_of(@surfaces, scheme.left_out, other) == one)
}

// The code that a scheme gives a surface. It's none if there's no such scheme or surface.
pub spec fn Room.code_on(self, scheme_id: Int, surface_id: Int) -> Code? {
  (try @schemes.get(scheme_id)).finishes.get(surface_id)
}

pub spec fn Room.area(self, scheme: Scheme, surface_id: Int, basis: Basis) -> Int {
  area_left(@surfaces, scheme.left_out, surface_id, basis)
}

pub spec fn Room.has_scheme(self, scheme: Scheme) -> Bool {
  any _, it in @schemes { identical(it, scheme) }
}

pub spec fn Room.leaves_out(self, scheme_id: Int, surface_id: Int) -> Bool {
  @schemes.get(scheme_id) is some(it) and it.left_out.has(surface_id)
}

spec fn dropped(surface: Surface, from: Int, to: Int?) -> Surface {
  if surface.host_id == from { Surface { ..surface, host_id: to } } else { surface }
}

// Whether the two rooms are alike in everything but what their schemes put on the surfaces.
pub spec fn Room.differs_only_in_finishes(self, other: Room) -> Bool {
  identical(self, Room { ..other, schemes: @schemes }) and @has_schemes_of(other)
}

// Whether the two rooms have the same schemes, leaving aside what those put on the surfaces.
spec fn Room.has_schemes_of(self, other: Room) -> Bool {
  @schemes.keys() == other.schemes.keys() and every id, it in other.schemes {
    @schemes[id].name == it.name
      and @schemes[id].seed == it.seed
      and identical(@schemes[id].left_out, it.left_out)
  }
}

// Whether these surfaces have this code in this scheme, and all else is as it was before.
pub spec fn Room.is_refinished(
  self,
  before: Room,
  scheme_id: Int,
  surface_ids: [Int],
  code: Code?,
) -> Bool {
  @differs_only_in_finishes(before) and every scheme: Int {
    every surface: Int {
      is_named = scheme == scheme_id and surface_ids.has(surface)
      is_there = before.schemes.has(scheme) and before.surfaces.has(surface)
      @code_on(scheme, surface)
        == if is_named and is_there { code } else { before.code_on(scheme, surface) }
    }
  }
}

pub spec fn Room.has_only_codes_from(self, library: Library) -> Bool {
  every _, scheme in @schemes {
    every _, code in scheme.finishes { library.has_issued(code) }
  }
}

// Whether this is the other room, with just the codes that were never issued taken off it.
pub spec fn Room.is_same_but_for_unissued(self, other: Room, library: Library) -> Bool {
  @differs_only_in_finishes(other) and every scheme: Int {
    every surface: Int {
      @code_on(scheme, surface)
        == if other.code_on(scheme, surface) is some(it) and library.has_issued(it) {
          it
        } else {
          none
        }
    }
  }
}
