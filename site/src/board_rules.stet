// The board's rules again, stated from a room as it's saved. So they hold all the way through
// `coverings_of` and `compose`, and don't depend on what those two hand each other.
import ./board { Board, Pair, compose, is_between, meet }
import ./coverage {
  Covering, Finish, are_coverings_of, area_given, area_of, coverings_add_up, coverings_of,
  finish_of, whole_area,
}
import ./library { Library }
import ./rect { whole_board }
import ./room { Meeting, Room, Scheme }

pub proof fn swatches_follow_the_room(
  library: Library,
  room: Room,
  scheme: Scheme,
  meetings: [Meeting],
) {
  require room.has_scheme(scheme)
  claim if coverings_of(library, room, scheme, :in_view) returns coverings {
    if compose(coverings, meetings, scheme.seed) returns board {
      total = whole_area(room, scheme, :in_view)
      every entry in library.entries {
        has_share(
          board,
          :material(entry.code),
          area_given(room, scheme, entry.code, :in_view),
          total,
        )
      }
    }
  }

  if coverings_of(library, room, scheme, :in_view) returns coverings {
    coverings_add_up(coverings, library, room, scheme, :in_view)
    prove every entry in library.entries {
      (area_given(room, scheme, entry.code, :in_view) > 0)
        == any it in coverings { it.finish == :material(entry.code) }
    } by {
      area_is_covered(coverings, :material(entry.code))
    }
  }
}

proof fn area_is_covered(coverings: [Covering], finish: Finish) {
  claim area_of(coverings, finish) >= 0
  claim (area_of(coverings, finish) > 0) == any it in coverings { it.finish == finish }

  if coverings.size > 0 { area_is_covered(coverings[..coverings.size - 1], finish) }
}

// Whether the finish has a tile just if it covers something, and that has its share of the board,
// to within 1/800,000 of the board for each other tile.
spec fn has_share(board: Board, finish: Finish, area: Int, total: Int) -> Bool {
  (area > 0) == (any it in board.tiles { it.finish == finish }) and every it in board.tiles {
    error = it.rect.area() * total - whole_board.area() * area
    if it.finish == finish {
      it.area == area
        and 800_000 * error.abs() <= (board.tiles.size - 1) * whole_board.area() * total
    }
  }
}

// Two surfaces in view that meet, in different finishes, are never left apart without a word.
pub proof fn no_meeting_is_lost(
  library: Library,
  room: Room,
  scheme: Scheme,
  one: Int,
  other: Int,
) {
  require room.meets_in(scheme, one, other)
  require room.area(scheme, one, :in_view) > 0 and room.area(scheme, other, :in_view) > 0
  require finish_of(library, scheme, one) != finish_of(library, scheme, other)
  claim if coverings_of(library, room, scheme, :in_view) returns coverings {
    if room.meetings_in(scheme) returns meetings {
      if compose(coverings, meetings, scheme.seed) returns board {
        is_joined_or_listed(
          board,
          finish_of(library, scheme, one),
          finish_of(library, scheme, other),
        )
      }
    }
  }

  if coverings_of(library, room, scheme, :in_view) returns coverings {
    if room.meetings_in(scheme) returns meetings {
      (a, b) = (finish_of(library, scheme, one), finish_of(library, scheme, other))
      is_covering(coverings, library, room, scheme, one)
      is_covering(coverings, library, room, scheme, other)
      prove meetings.has(Meeting { first: min(one, other), second: max(one, other) })
      prove meet(a, b, coverings, meetings) and meet(b, a, coverings, meetings)
    }
  }
}

proof fn is_covering(coverings: [Covering], library: Library, room: Room, scheme: Scheme, id: Int) {
  require are_coverings_of(coverings, library, room, scheme, :in_view)
  require room.area(scheme, id, :in_view) > 0
  claim any it in coverings {
    it.surface_id == id and it.finish == finish_of(library, scheme, id)
  }

  spec ids = room.surfaces.keys().filter(it => room.area(scheme, it, :in_view) > 0)
  prove ids.has(id)
}

spec fn is_joined_or_listed(board: Board, one: Finish, other: Finish) -> Bool {
  every later, second in board.tiles {
    every first in board.tiles[..later] {
      pair = Pair { first, second }
      if is_between(pair, one, other) { first.rect.touches(second.rect) or board.apart.has(pair) }
    }
  }
}
