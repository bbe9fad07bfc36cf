// What must never happen to a room's areas, stated from the room as it's saved.
import ./room { Room, Scheme, Surface }
import ./stacking {
  Basis, all_fit, footprint_of, first_there, footprints_on, host_of, net, reaches_ground,
}

// What's this many surfaces down from here, whatever any scheme leaves out.
spec fn below(surfaces: Map<Int, Surface>, from: Int?, depth: Int) -> Int? {
  decreases max(depth, 0)

  if depth <= 0 {
    from
  } else {
    below(surfaces, (try surfaces.get(try from)).host_id, depth - 1)
  }
}

pub proof fn nothing_sits_on_itself(room: Room, id: Int, depth: Int) {
  require room.surfaces.has(id) and depth > 0
  claim below(room.surfaces, id, depth) != id

  no_way_back(room.surfaces, id, depth, room.surfaces.size)
}

// Each time round a ring would leave fewer steps to the ground.
proof fn no_way_back(surfaces: Map<Int, Surface>, id: Int, depth: Int, steps: Int) {
  require depth > 0 and reaches_ground(surfaces, id, steps)
  decreases max(steps, 0)
  claim below(surfaces, id, depth) != id

  if below(surfaces, id, depth) == id {
    gets_nearer(surfaces, id, depth, steps)
    no_way_back(surfaces, id, depth, steps - depth)
  }
}

proof fn gets_nearer(surfaces: Map<Int, Surface>, from: Int?, depth: Int, steps: Int) {
  require depth >= 0 and reaches_ground(surfaces, from, steps)
  decreases depth
  claim reaches_ground(surfaces, below(surfaces, from, depth), steps - depth)

  if depth > 0 and from is some(id) {
    gets_nearer(surfaces, surfaces[id].host_id, depth - 1, steps - 1)
  }
}

// However deep the stack, a surface is on the first one down that the scheme has.
pub proof fn drops_to_the_next_there(room: Room, scheme: Scheme, id: Int, depth: Int) {
  require room.surfaces.has(id) and not scheme.left_out.has(id) and depth >= 0

  spec first = room.surfaces[id].host_id

  require every passed in 0..depth {
    below(room.surfaces, first, passed) is some(it) and scheme.left_out.has(it)
  }

  require not (below(room.surfaces, first, depth) is some(it) and scheme.left_out.has(it))

  claim host_of(room.surfaces, scheme.left_out, id) == below(room.surfaces, first, depth)

  lands(room.surfaces, scheme.left_out, first, depth, room.surfaces.size - 1)
}

proof fn lands(
  surfaces: Map<Int, Surface>,
  left_out: Set<Int>,
  from: Int?,
  depth: Int,
  steps: Int,
) {
  require depth >= 0 and reaches_ground(surfaces, from, steps)
  require every passed in 0..depth {
    below(surfaces, from, passed) is some(it) and left_out.has(it)
  }

  require not (below(surfaces, from, depth) is some(it) and left_out.has(it))
  decreases depth
  claim first_there(surfaces, left_out, from, steps + 1) == below(surfaces, from, depth)

  if depth > 0 and from is some(id) {
    prove below(surfaces, from, 0) == from

    lands(surfaces, left_out, surfaces[id].host_id, depth - 1, steps - 1)
  }
}

// So whatever is on a board is in the schedule too, with at least that much.
pub proof fn no_scheme_covers_too_much(room: Room, scheme: Scheme, id: Int) {
  require room.has_scheme(scheme) and room.surfaces.has(id)
  claim 0
    <= room.area(scheme, id, :in_view)
    <= room.area(scheme, id, :to_finish)
    <= net(room.surfaces[id].measure)

  prove every it in room.surfaces.entry_list() { footprint_of(it.value) > 0 }
}

pub proof fn laying_over_takes_nothing_off(room: Room, scheme: Scheme, id: Int) {
  require room.surfaces.has(id) and not scheme.left_out.has(id)
  require every other, it in room.surfaces {
    host_of(room.surfaces, scheme.left_out, other) != id or it.way == :laid_over
  }

  claim room.area(scheme, id, :to_finish) == net(room.surfaces[id].measure)
}

pub proof fn leaving_out_changes_no_other_scheme(
  room: Room,
  scheme_id: Int,
  surface_id: Int,
  other_id: Int,
) {
  require other_id != scheme_id and room.schemes.has(other_id)
  claim if without(room, scheme_id, surface_id) returns after {
    (was, now) = (room.schemes[other_id], after.schemes[other_id])
    identical(was, now) and every id: Int {
      (every basis: Basis { after.area(now, id, basis) == room.area(was, id, basis) })
        and every other: Int {
          after.meets_in(now, id, other) == room.meets_in(was, id, other)
        }
    }
  }
}

fn without(room: Room, scheme_id: Int, surface_id: Int) -> Room {
  var after = room
  after.set_left_out(scheme_id, surface_id, true) catch _ {}
  after
}
