// A room's schemes: what each puts on the surfaces and leaves out, and which is chosen.
part of room

pub fn Room.chosen(self) -> read Scheme {
  claim identical(result, @schemes[@chosen_id])

  @schemes[@chosen_id]
}

pub fn Room.layers(self, scheme: Scheme) -> List<Layer> { layers_of(@surfaces, scheme.left_out) }

// Leaves a surface out of a scheme, or puts it back.
pub fn Room.set_left_out(edit self, scheme_id: Int, surface_id: Int, is_left_out: Bool) {
  claim if fails { identical(self, old self) }
  claim if succeeds and @schemes.has(scheme_id) and @surfaces.has(surface_id) {
    @leaves_out(scheme_id, surface_id) == is_left_out
  }

  claim every other: Int {
    other == surface_id or @leaves_out(scheme_id, other) == (old self).leaves_out(scheme_id, other)
  }

  // No other scheme changes at all, and this one keeps its materials.
  claim @schemes.keys() == (old @schemes).keys()
  claim every other, it in old @schemes {
    identical(
      @schemes[other],
      if other == scheme_id { Scheme { ..it, left_out: @schemes[other].left_out } } else { it },
    )
  }

  claim identical(self, Room { ..old self, schemes: @schemes })

  if not @surfaces.has(surface_id) { return }

  var schemes = @schemes
  edit scheme = schemes.get(scheme_id) else return
  if is_left_out {
    scheme.left_out.add(surface_id)
  } else {
    scheme.left_out.swap_remove(surface_id)
  }

  check(@surfaces, schemes)
  @schemes = schemes
}

pub fn Room.set_finish(edit self, scheme_id: Int, surface_id: Int, code: Code?) {
  claim if @schemes.has(scheme_id) and @surfaces.has(surface_id) {
    @code_on(scheme_id, surface_id) == code
  }

  // No other surface changes, and nor does this one in any other scheme.
  claim every scheme: Int {
    every surface: Int {
      (scheme == scheme_id and surface == surface_id)
        or @code_on(scheme, surface) == (old self).code_on(scheme, surface)
    }
  }

  claim @differs_only_in_finishes(old self)

  if not @surfaces.has(surface_id) { return }
  edit scheme = @schemes.get(scheme_id) else return
  match code {
    some(chosen) => scheme.finishes[surface_id] = chosen
    none => _ = scheme.finishes.swap_remove(surface_id)
  }
}

pub fn Room.set_finishes(edit self, scheme_id: Int, surface_ids: [Int], code: Code?) {
  claim @is_refinished(old self, scheme_id, surface_ids, code)

  for done, id in surface_ids {
    invariant @is_refinished(old self, scheme_id, surface_ids[..done], code)

    @set_finish(scheme_id, id, code)
  }
}

pub fn Room.forget_unissued(edit self, library: Library) {
  claim @has_only_codes_from(library) and @is_same_but_for_unissued(old self, library)

  for _, edit scheme in @schemes {
    scheme.finishes.retain((_, code) => library.has_issued(code))
  }
}

// Starts a scheme as a copy of another, and returns its id.
pub fn Room.copy_scheme(edit self, original_id: Int) -> Int {
  claim not (old @schemes).has(result) and @schemes.keys() == (old @schemes).keys() + [result]
  claim if (old @schemes).get(original_id) is some(original) {
    identical(@schemes[result].finishes, original.finishes)
      and @schemes[result].seed == original.seed
      and identical(@schemes[result].left_out, original.left_out)
  }

  claim every id, it in old @schemes { identical(@schemes[id], it) }
  claim identical(self, Room { ..old self, schemes: @schemes, next_id: @next_id })

  scheme = Scheme { ..(@schemes.get(original_id) else @chosen()), name: @unused_scheme_name() }
  id = @new_id()
  @schemes[id] = scheme
  id
}

fn Room.new_id(edit self) -> Int {
  @next_id += 1
  @next_id - 1
}

fn Room.unused_scheme_name(self) -> Text {
  for letter in "ABCDEFGHIJKLMNOPQRSTUVWXYZ".chars {
    name = "Scheme {letter}"
    if not @schemes.any((_, scheme) => scheme.name == name) { return name }
  }

  "Scheme {@next_id}"
}

pub fn Room.rename_scheme(edit self, id: Int, name: Str) {
  claim @schemes.keys() == (old @schemes).keys()
  claim every other, it in old @schemes {
    identical(@schemes[other], if other == id { Scheme { ..it, name } } else { it })
  }

  claim identical(self, Room { ..old self, schemes: @schemes })

  if edit @schemes.get(id) is some(scheme) { scheme.name = name }
}

pub fn Room.set_seed(edit self, id: Int, seed: u32) {
  claim @schemes.keys() == (old @schemes).keys()
  claim every other, it in old @schemes {
    identical(@schemes[other], if other == id { Scheme { ..it, seed } } else { it })
  }

  claim identical(self, Room { ..old self, schemes: @schemes })

  if edit @schemes.get(id) is some(scheme) { scheme.seed = seed }
}

pub fn Room.choose(edit self, id: Int) {
  claim @chosen_id == if @schemes.has(id) { id } else { old @chosen_id }
  claim identical(self, Room { ..old self, chosen_id: @chosen_id })

  if @schemes.has(id) { @chosen_id = id }
}

// A room's last scheme stays.
pub fn Room.remove_scheme(edit self, id: Int) {
  claim every other: Int {
    @schemes.has(other) == ((old @schemes).has(other) and (other != id or (old @schemes).size == 1))
  }

  claim every other, it in @schemes { identical(it, (old @schemes)[other]) }
  claim id == old @chosen_id or @chosen_id == old @chosen_id
  claim identical(self, Room { ..old self, schemes: @schemes, chosen_id: @chosen_id })

  if id == @chosen_id {
    @chosen_id = @schemes.keys().first_where(other => other != id) else return
  }

  @schemes.retain((other, _) => other != id)
}
