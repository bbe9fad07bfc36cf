// The board's rules again, stated from a room as it's saved. So they hold all the way through
// `coverings_of` and `compose`, and don't depend on what those two hand each other.
import ./board { Board, Pair, compose, is_between, meet }
import ./coverage {
  Covering, Finish, area_given, area_of, coverings_add_up, coverings_of, finish_of,
}
import ./library { Library }
import ./rect { whole_board }
import ./room { Room, Scheme }

pub proof fn swatches_follow_the_room(library: Library, room: Room, scheme: Scheme) {
  claim if coverings_of(library, room, scheme) returns coverings {
    if compose(coverings, room.meetings, scheme.seed) returns board {
      total = room.surfaces.values().sum(it => it.measure.net_area())
      every entry in library.entries {
        has_share(board, :material(entry.code), area_given(room, scheme, entry.code), total)
      }
    }
  }

  if coverings_of(library, room, scheme) returns coverings {
    coverings_add_up(coverings, library, room, scheme)
    prove every entry in library.entries {
      (area_given(room, scheme, entry.code) > 0)
        == any it in coverings { it.finish == :material(entry.code) }
    } by {
      area_is_covered(coverings, :material(entry.code))
    }
  }
}

proof fn area_is_covered(coverings: [Covering], finish: Finish) {
  claim area_of(coverings, finish) >= 0
  claim (area_of(coverings, finish) > 0) == any it in coverings { it.finish == finish }

  if coverings.size > 0 { area_is_covered(coverings[..coverings.size - 1], finish) }
}

// Whether the finish has a tile just if it covers something, and that has its share of the board,
// to within 1/800,000 of the board for each other tile.
spec fn has_share(board: Board, finish: Finish, area: Int, total: Int) -> Bool {
  (area > 0) == (any it in board.tiles { it.finish == finish }) and every it in board.tiles {
    error = it.rect.area() * total - whole_board.area() * area
    if it.finish == finish {
      it.area == area
        and 800_000 * error.abs() <= (board.tiles.size - 1) * whole_board.area() * total
    }
  }
}

// Two surfaces that meet, in different finishes, are never left apart without a word.
pub proof fn no_meeting_is_lost(
  library: Library,
  room: Room,
  scheme: Scheme,
  one: Int,
  other: Int,
) {
  require room.meets(one, other)
  require finish_of(library, scheme, one) != finish_of(library, scheme, other)
  claim if coverings_of(library, room, scheme) returns coverings {
    if compose(coverings, room.meetings, scheme.seed) returns board {
      is_joined_or_listed(board, finish_of(library, scheme, one), finish_of(library, scheme, other))
    }
  }

  if coverings_of(library, room, scheme) returns coverings {
    a = coverings[room.surfaces.position(one) else 0]
    b = coverings[room.surfaces.position(other) else 0]
    prove a.surface_id == one and a.finish == finish_of(library, scheme, one)
    prove b.surface_id == other and b.finish == finish_of(library, scheme, other)
    prove meet(a.finish, b.finish, coverings, room.meetings)
      and meet(b.finish, a.finish, coverings, room.meetings)
  }
}

spec fn is_joined_or_listed(board: Board, one: Finish, other: Finish) -> Bool {
  every later, second in board.tiles {
    every first in board.tiles[..later] {
      pair = Pair { first, second }
      if is_between(pair, one, other) { first.rect.touches(second.rect) or board.apart.has(pair) }
    }
  }
}
