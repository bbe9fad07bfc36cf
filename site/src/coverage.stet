// What covers each surface under a scheme, and how much there is of each finish.
import ./library { Library }
import ./material { Code }
import ./room { Room, Scheme }
import ./stacking { Basis }
import ./stacking_rules { no_scheme_covers_too_much }
import ./tiling { Weight }
import ./units { Area }

// A surface that has no material yet keeps its share of the board, as a blank of its own.
pub type Finish = material(Code) | bare(surface_id: Int)

// `area` is either the area in view or the area to finish, as `coverings_of` was asked.
pub data Covering { key surface_id: Int, surface: Text, finish: Finish, area: Weight }

// All of one finish.
pub data Swatch { finish: Finish, area: Weight }

// It's none for a blank.
pub fn Finish.code(self) -> Code? {
  claim every code: Code { (result == code) == (self == :material(code)) }

  if self is :material(code) { code } else { none }
}

// The code that the scheme gives this surface, if the library still has that material.
pub spec fn material_on(library: Library, scheme: Scheme, surface_id: Int) -> Code? {
  code = try scheme.finishes.get(surface_id)
  if any it in library.entries { it.code == code } { code } else { none }
}

// Removing a material from the library leaves its surfaces bare.
pub fn finish_of(library: Library, scheme: Scheme, surface_id: Int) -> Finish {
  // Whatever is on a board is in the library, and so can be scheduled.
  claim if result is :material(code) { library.entries.any(it => it.code == code) }
  claim if result is :bare(id) { id == surface_id }
  claim result.code() == material_on(library, scheme, surface_id)

  if scheme.finishes.get(surface_id) is some(code) and library.get(code) is not none {
    :material(code)
  } else {
    :bare(surface_id)
  }
}

// Whether these are just the surfaces that have some of this area, in order, each with that and its
// finish.
pub spec fn are_coverings_of(
  coverings: [Covering],
  library: Library,
  room: Room,
  scheme: Scheme,
  basis: Basis,
) -> Bool {
  are_coverings_among(room.surfaces.keys(), coverings, library, room, scheme, basis)
}

spec fn are_coverings_among(
  surface_ids: [Int],
  coverings: [Covering],
  library: Library,
  room: Room,
  scheme: Scheme,
  basis: Basis,
) -> Bool {
  ids = surface_ids.filter(id => room.area(scheme, id, basis) > 0)
  coverings.size == ids.size and every at, it in coverings {
    it.surface_id == ids[at]
      and it.surface == room.surfaces[ids[at]].name
      and it.area == room.area(scheme, ids[at], basis)
      and it.finish == finish_of(library, scheme, it.surface_id)
  }
}

pub fn coverings_of(library: Library, room: Room, scheme: Scheme, basis: Basis) -> List<Covering> {
  claim are_coverings_of(result, library, room, scheme, basis)

  var coverings = List<Covering>()
  for done, layer in room.layers(scheme) {
    invariant are_coverings_among(
      room.surfaces.keys()[..done],
      coverings,
      library,
      room,
      scheme,
      basis,
    )

    (id, area) = (layer.surface_id, layer.area(basis))
    if area > 0 {
      coverings.push(Covering {
        surface_id: id,
        surface: room.surfaces[id].name,
        finish: finish_of(library, scheme, id),
        area,
      })
    }
  }

  coverings
}

pub fn total_area(coverings: [Covering]) -> Area { coverings.sum(it => it.area) }

pub spec fn area_of(coverings: [Covering], finish: Finish) -> Int {
  coverings.sum(it => if it.finish == finish { it.area } else { 0 })
}

pub fn area_under(coverings: [Covering], finish: Finish) -> Area {
  claim result == area_of(coverings, finish)

  coverings.sum(it => if it.finish == finish { it.area } else { 0 })
}

// This area of the surfaces that the scheme gives this code, from the room as it's saved.
pub spec fn area_given(room: Room, scheme: Scheme, code: Code, basis: Basis) -> Int {
  room.surfaces.keys()
    .sum(id => if scheme.finishes.get(id) == code { room.area(scheme, id, basis) } else { 0 })
}

pub spec fn whole_area(room: Room, scheme: Scheme, basis: Basis) -> Int {
  room.surfaces.keys().sum(id => room.area(scheme, id, basis))
}

pub proof fn coverings_add_up(
  coverings: [Covering],
  library: Library,
  room: Room,
  scheme: Scheme,
  basis: Basis,
) {
  require room.has_scheme(scheme)
  require are_coverings_of(coverings, library, room, scheme, basis)
  claim every it in library.entries {
    area_of(coverings, :material(it.code)) == area_given(room, scheme, it.code, basis)
  }

  claim coverings.sum(it => it.area) == whole_area(room, scheme, basis)

  // The surfaces that were skipped have none of this area, and not less than none.
  prove every id in room.surfaces.keys() { room.area(scheme, id, basis) >= 0 } by {
    no_scheme_covers_too_much(room, scheme, id)
  }

  spec ids = room.surfaces.keys().filter(id => room.area(scheme, id, basis) > 0)
  prove coverings.sum(it => it.area) == ids.sum(id => room.area(scheme, id, basis))
  prove every it in library.entries {
    area_of(coverings, :material(it.code)) == ids.sum(id => if scheme.finishes.get(id) == it.code {
      room.area(scheme, id, basis)
    } else {
      0
    })
  }
}

// Whether each finish has just one swatch, with the area of all its surfaces.
pub spec fn is_tally(swatches: [Swatch], coverings: [Covering]) -> Bool {
  (every it in swatches { it.area == area_of(coverings, it.finish) })
    and (every covering in coverings {
      any it in swatches { it.finish == covering.finish }
    })
    and (every later in 0..swatches.size {
      every earlier in 0..later { swatches[earlier].finish != swatches[later].finish }
    })
    and swatches.sum(it => it.area) == coverings.sum(it => it.area)
}

// Swatches are in the order of their first surfaces. So two schemes that differ only in which
// materials they use get the same arrangement, and are easy to compare.
pub fn tally(coverings: [Covering]) -> List<Swatch> {
  claim is_tally(result, coverings)

  var swatches = List<Swatch>()
  for done, covering in coverings {
    invariant is_tally(swatches, coverings[..done])

    match swatches.find_where(it => it.finish == covering.finish) {
      some(at) => swatches[at].area += covering.area
      none => swatches.push(Swatch { finish: covering.finish, area: covering.area })
    }
  }

  swatches
}
