// Adding, changing and deleting a room's surfaces.
part of room

// It starts bare in every scheme, and noted as meeting nothing. With `only_in`, every scheme but
// that one leaves it out.
pub fn Room.add_surface(edit self, take surface: Surface, only_in: Int? = none) -> Int {
  claim if fails { identical(self, old self) }
  claim if succeeds {
    not (old @surfaces).has(result) and @surfaces.get(result) == surface
  }

  claim if succeeds {
    every other: Int {
      other == result or @surfaces.get(other) == (old @surfaces).get(other)
    }
  }

  claim if succeeds {
    every other: Int {
      @code_on(other, result) is none and not @meets(result, other)
    }
  }

  claim if succeeds {
    every scheme_id, it in old @schemes {
      identical(@schemes[scheme_id], Scheme { ..it, left_out: @schemes[scheme_id].left_out })
        and every other: Int {
          @schemes[scheme_id].left_out.has(other)
            == if other == result {
              only_in is not none and only_in != scheme_id
            } else {
              it.left_out.has(other)
            }
        }
    }
  }

  claim every scheme: Int {
    every other: Int { @code_on(scheme, other) == (old self).code_on(scheme, other) }
  }

  claim @schemes.keys() == (old @schemes).keys()
  claim identical(self, Room {
    ..old self,
    surfaces: @surfaces,
    schemes: @schemes,
    next_id: @next_id,
  })

  id = @next_id
  var surfaces = @surfaces, schemes = @schemes
  surfaces[id] = surface
  for scheme_id, edit scheme in schemes {
    if only_in is some(kept) and kept != scheme_id { scheme.left_out.add(id) }
  }

  check(surfaces, schemes)
  self = Room { ..self, surfaces, schemes, next_id: id + 1 }
  id
}

pub fn Room.revise_surface(edit self, id: Int, take surface: Surface) {
  claim if fails { identical(self, old self) }
  claim @surfaces.keys() == (old @surfaces).keys()
  claim if succeeds {
    every other, it in old @surfaces {
      @surfaces[other] == if other == id { surface } else { it }
    }
  }

  claim identical(self, Room { ..old self, surfaces: @surfaces })

  if not @surfaces.has(id) { return }

  var surfaces = @surfaces
  surfaces[id] = surface
  check(surfaces, @schemes)
  @surfaces = surfaces
}

// Its meetings and its finishes go with it, and all the others stay. What sat on it now sits on
// what it sat on.
pub fn Room.remove_surface(edit self, id: Int) {
  claim if fails { identical(self, old self) }
  claim if succeeds {
    every other: Int {
      @surfaces.has(other) == (other != id and (old @surfaces).has(other))
    }
  }

  claim if succeeds {
    every other, it in @surfaces {
      it == dropped((old @surfaces)[other], id, (old @surfaces).get(id)?.host_id)
    }
  }

  claim if succeeds {
    every a: Int {
      every b: Int {
        @meets(a, b) == (a != id and b != id and (old self).meets(a, b))
      }
    }
  }

  claim every scheme_id: Int {
    every other: Int {
      other == id
        or (@code_on(scheme_id, other) == (old self).code_on(scheme_id, other)
          and @leaves_out(scheme_id, other) == (old self).leaves_out(scheme_id, other))
    }
  }

  claim @name == old @name and @chosen_id == old @chosen_id
  claim @schemes.keys() == (old @schemes).keys()
  claim every other, it in old @schemes {
    @schemes[other].name == it.name and @schemes[other].seed == it.seed
  }

  if not @surfaces.has(id) { return }

  surfaces = without_surface(@surfaces, id)
  var schemes = @schemes
  for _, edit scheme in schemes {
    scheme.finishes.swap_remove(id)
    scheme.left_out.swap_remove(id)
  }

  check(surfaces, schemes)
  meetings = @meetings_without(id)
  self = Room { ..self, surfaces, meetings, schemes }
}

fn without_surface(take surfaces: Map<Int, Surface>, id: Int) -> Map<Int, Surface> {
  require surfaces.has(id)
  claim every other: Int {
    result.has(other) == (other != id and (old surfaces).has(other))
  }

  claim every other, it in result {
    it == dropped((old surfaces)[other], id, (old surfaces)[id].host_id)
  }

  below = surfaces[id].host_id
  for _, edit surface in surfaces {
    if surface.host_id == id { surface.host_id = below }
  }

  surfaces.retain((other, _) => other != id)
  surfaces
}
