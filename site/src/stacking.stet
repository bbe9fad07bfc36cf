// Surfaces that sit on one another, and what that leaves of each once a scheme has left some out.
import ./measure { Measure }
import ./room { Scheme, Surface }
import ./units { Area, Units }

// What's beneath is hidden either way, but it's still finished if the other is only laid over it.
pub table Way | label: Str {
  laid_over   | "Laid over"
  set_into    | "Set into"
}

// Which of a surface's two areas is meant.
pub type Basis = in_view | to_finish

// A surface in one scheme, with what it sits on there. One that's left out has nothing of either.
pub data Layer { key surface_id: Int, host_id: Int?, in_view: Int, to_finish: Int }

pub type Refusal = no_such_host | sits_on_itself | covers_too_much(Excess)
pub data Excess { surface: Text, scheme: Text, area: Area }

pub fn Refusal.message(self, units: Units) -> Text {
  match self {
    :no_such_host => "The surface that this was to sit on has gone. Choose another, or nothing."
    :sits_on_itself => "Nothing can sit on itself, even by way of other surfaces."
    :covers_too_much(it) => "That would cover {units.area_text(it.area)} more of {it.surface} than there is, in {it.scheme}."
  }
}

pub fn Layer.area(self, basis: Basis) -> Int {
  match basis {
    :in_view => @in_view
    :to_finish => @to_finish
  }
}

// Whether going down from here passes only real surfaces, and no more than this many.
pub spec fn reaches_ground(surfaces: Map<Int, Surface>, from: Int?, steps: Int) -> Bool {
  decreases max(steps, 0)

  id = from else return true
  steps > 0 and surfaces.has(id) and reaches_ground(surfaces, surfaces[id].host_id, steps - 1)
}

// The first surface that isn't left out, going down from here.
pub spec fn first_there(
  surfaces: Map<Int, Surface>,
  left_out: Set<Int>,
  from: Int?,
  steps: Int,
) -> Int? {
  decreases max(steps, 0)

  id = try from
  if steps <= 0 or not surfaces.has(id) { return none }
  if left_out.has(id) {
    first_there(surfaces, left_out, surfaces[id].host_id, steps - 1)
  } else {
    id
  }
}

// What a surface sits directly on in a scheme.
pub spec fn host_of(surfaces: Map<Int, Surface>, left_out: Set<Int>, id: Int) -> Int? {
  if left_out.has(id) { return none }
  first_there(surfaces, left_out, (try surfaces.get(id)).host_id, surfaces.size)
}

pub spec fn net(measure: Measure) -> Int {
  measure.pieces.sum(it => it.width * it.height * it.count)
    - measure.openings.sum(it => it.size.width * it.size.height * it.size.count)
}

pub spec fn footprint_of(surface: Surface) -> Int {
  if surface.footprint is some(it) { it.width * it.height * it.count } else { net(surface.measure) }
}

// The footprints directly on a surface that count against this area of it.
pub spec fn footprints_on(
  surfaces: Map<Int, Surface>,
  left_out: Set<Int>,
  id: Int,
  basis: Basis,
) -> Int {
  surfaces.entry_list().sum(it => {
    counts = basis == :in_view or it.value.way == :set_into
    if counts and host_of(surfaces, left_out, it.key) == id { footprint_of(it.value) } else { 0 }
  })
}

// A surface's area in view or to finish, from the room as it's saved.
pub spec fn area_left(
  surfaces: Map<Int, Surface>,
  left_out: Set<Int>,
  id: Int,
  basis: Basis,
) -> Int {
  if left_out.has(id) or not surfaces.has(id) { return 0 }
  net(surfaces[id].measure) - footprints_on(surfaces, left_out, id, basis)
}

// No stack can be taller than the room has surfaces, unless it goes round in a ring.
pub spec fn is_grounded(surfaces: Map<Int, Surface>) -> Bool {
  every id, _ in surfaces { reaches_ground(surfaces, id, surfaces.size) }
}

pub spec fn all_fit(surfaces: Map<Int, Surface>, left_out: Set<Int>) -> Bool {
  every id, _ in surfaces { area_left(surfaces, left_out, id, :in_view) >= 0 }
}

pub spec fn is_sound(surfaces: Map<Int, Surface>, schemes: Map<Int, Scheme>) -> Bool {
  is_grounded(surfaces) and every _, scheme in schemes { all_fit(surfaces, scheme.left_out) }
}

// Fails if a room can't have these surfaces and schemes.
pub fn check(surfaces: Map<Int, Surface>, schemes: Map<Int, Scheme>) {
  claim succeeds == is_sound(surfaces, schemes)

  for id, _ in surfaces { check_ground(surfaces, id) }
  for _, scheme in schemes {
    if layers_of(surfaces, scheme.left_out).first_where(it => it.in_view < 0) is some(layer) {
      surface = surfaces[layer.surface_id].name
      fail Refusal.covers_too_much(Excess { surface, scheme: scheme.name, area: -layer.in_view })
    }
  }
}

fn check_ground(surfaces: Map<Int, Surface>, top: Int) {
  claim succeeds == reaches_ground(surfaces, top, surfaces.size)

  var at: Int? = top
  for done in 0..surfaces.size {
    invariant reaches_ground(surfaces, at, surfaces.size - done)
      == reaches_ground(surfaces, top, surfaces.size)

    id = at else return
    at = (surfaces.get(id) else fail Refusal.no_such_host).host_id
  }

  if at is some(id) {
    fail if surfaces.has(id) { Refusal.sits_on_itself } else { Refusal.no_such_host }
  }
}

data Footing { host_id: Int?, way: Way, area: Area }

pub fn layers_of(surfaces: Map<Int, Surface>, left_out: Set<Int>) -> List<Layer> {
  claim result.size == surfaces.size
  claim every at, it in result {
    it.surface_id == surfaces.key_at(at)
      and it.host_id == host_of(surfaces, left_out, it.surface_id)
      and it.in_view == area_left(surfaces, left_out, it.surface_id, :in_view)
      and it.to_finish == area_left(surfaces, left_out, it.surface_id, :to_finish)
  }

  footings = surfaces.map((id, it) => Footing {
    host_id: find_host(surfaces, left_out, id),
    way: it.way,
    area: it.footprint?.area() else it.measure.net_area(),
  })

  List.filled_by(surfaces.size, at => {
    id = surfaces.key_at(at)
    if left_out.has(id) {
      return Layer { surface_id: id, host_id: none, in_view: 0, to_finish: 0 }
    }

    area = surfaces.value_at(at).measure.net_area()
    hidden = footings.sum(it => if it.host_id == id { it.area } else { 0 })
    replaced =
      footings.sum(it => if it.host_id == id and it.way == :set_into { it.area } else { 0 })
    Layer {
      surface_id: id,
      host_id: footings[at].host_id,
      in_view: area - hidden,
      to_finish: area - replaced,
    }
  })
}

fn find_host(surfaces: Map<Int, Surface>, left_out: Set<Int>, top: Int) -> Int? {
  claim result == host_of(surfaces, left_out, top)

  if left_out.has(top) { return none }

  var at = (try surfaces.get(top)).host_id
  for done in 0..surfaces.size {
    invariant first_there(surfaces, left_out, at, surfaces.size - done)
      == host_of(surfaces, left_out, top)

    id = try at
    below = try surfaces.get(id)
    if not left_out.has(id) { return id }
    at = below.host_id
  }

  none
}
