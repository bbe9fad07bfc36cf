// A scheme's board: a tile for each finish, and what became of the finishes that meet.
import ./arrange { arrange }
import ./coverage {
  Covering, Finish, Swatch, are_coverings_of, area_of, coverings_of, is_tally, tally,
}
import ./library { Library }
import ./rect { Rect, are_clear, is_inside, whole_board }
import ./room { Meeting, Room, Scheme }
import ./tiling { Cut, Weight, is_share, tile }

pub data Tile { key finish: Finish, area: Weight, rect: Rect }
pub data Pair { first: Tile, second: Tile }
pub data Board { tiles: List<Tile> = [], together: List<Pair> = [], apart: List<Pair> = [] }

pub fn Pair.touches(self) -> Bool { @first.rect.touches(@second.rect) }

pub fn Board.total_area(self) -> Int { @tiles.sum(it => it.area) }

// What a scheme's board is made from. The search for an arrangement is slow, so a view keeps the
// plan in one live value and its board in another. The search then runs only if the plan changes.
// Keep both in the same view, since a live value that reads only parameters is worked out again
// each time that the view is drawn.
pub data BoardPlan { coverings: List<Covering>, meetings: List<Meeting>, seed: u32 }

pub fn BoardPlan.of(library: Library, room: Room, scheme: Scheme) -> BoardPlan {
  claim are_coverings_of(result.coverings, library, room, scheme, :in_view)
  claim every it: Meeting {
    result.meetings.has(it) == room.meets_in(scheme, it.first, it.second)
  }

  claim result.seed == scheme.seed

  BoardPlan {
    coverings: coverings_of(library, room, scheme, :in_view),
    meetings: room.meetings_in(scheme),
    seed: scheme.seed,
  }
}

pub fn BoardPlan.board(self) -> Board { compose(@coverings, @meetings, @seed) }

pub fn compose(coverings: [Covering], meetings: [Meeting], seed: u32) -> Board {
  claim is_proportional(result.tiles, coverings)
  claim coverings.is_empty() or fills_board(result.tiles)

  // Finishes that meet in the room either touch on the board or are listed, and no others are.
  claim every pair: Pair {
    result.apart.has(pair)
      == (must_meet(pair, result.tiles, coverings, meetings)
        and not pair.first.rect.touches(pair.second.rect))
  }

  claim every pair: Pair {
    result.together.has(pair)
      == (must_meet(pair, result.tiles, coverings, meetings)
        and pair.first.rect.touches(pair.second.rect))
  }

  claim has_no_repeats(result.apart) and has_no_repeats(result.together)

  tiles = place(coverings, meetings, seed)
  pairs = neighbors(tiles, coverings, meetings)
  Board {
    tiles,
    together: pairs.filter(pair => pair.touches()),
    apart: pairs.filter(pair => not pair.touches()),
  }
}

// Two seeds often lead to the same board, so this looks a little further for one that doesn't.
pub fn Board.another_seed(self, plan: BoardPlan) -> u32 {
  var next = plan.seed +% 1
  for _ in 0..8 {
    if place(plan.coverings, plan.meetings, next).any(it => not @tiles.has(it)) { break }
    next = next +% 1
  }

  next
}

// Each finish has one tile, whose share of the board is its surfaces' share of the room.
spec fn is_proportional(tiles: [Tile], coverings: [Covering]) -> Bool {
  total = coverings.sum(it => it.area)
  (every covering in coverings {
    any it in tiles { it.finish == covering.finish }
  })
    and tiles.sum(it => it.area) == total
    and have_own_finishes(tiles)
    and (every it in tiles {
      it.area == area_of(coverings, it.finish)
        and is_share(it.rect.area(), whole_board.area(), it.area, total, tiles.size - 1)
    })
}

// There's no gap and no overlap.
spec fn fills_board(tiles: [Tile]) -> Bool {
  (every it in tiles { is_inside(it.rect, whole_board) })
    and (every later in 0..tiles.size {
      every earlier in 0..later { are_clear(tiles[earlier].rect, tiles[later].rect) }
    })
    and tiles.sum(it => it.rect.area()) == whole_board.area()
}

// Whether these are two of the tiles, with the earlier one first, and their finishes meet.
spec fn must_meet(pair: Pair, tiles: [Tile], coverings: [Covering], meetings: [Meeting]) -> Bool {
  meet(pair.first.finish, pair.second.finish, coverings, meetings) and any later in 0..tiles.size {
    tiles[later] == pair.second and tiles[..later].has(pair.first)
  }
}

pub spec fn is_between(pair: Pair, one: Finish, other: Finish) -> Bool {
  (pair.first.finish == one and pair.second.finish == other)
    or (pair.first.finish == other and pair.second.finish == one)
}

// No two finishes are paired twice, either way round.
spec fn has_no_repeats(pairs: [Pair]) -> Bool {
  every later in 0..pairs.size {
    every earlier in 0..later {
      not is_between(pairs[earlier], pairs[later].first.finish, pairs[later].second.finish)
    }
  }
}

spec fn have_own_finishes(tiles: [Tile]) -> Bool {
  every later in 0..tiles.size {
    every earlier in 0..later { tiles[earlier].finish != tiles[later].finish }
  }
}

fn place(coverings: [Covering], meetings: [Meeting], seed: u32) -> List<Tile> {
  claim is_proportional(result, coverings)
  claim coverings.is_empty() or fills_board(result)

  swatches = tally(coverings)
  if swatches.is_empty() { return [] }

  (order, cuts) = propose(swatches, coverings, meetings, seed)
  lay_out(swatches.sorted_by(it => order.find(it.finish) else 0), cuts, coverings)
}

// Nothing is proved about the search, so its order is used only to sort the swatches by.
fn propose(
  swatches: [Swatch],
  coverings: [Covering],
  meetings: [Meeting],
  seed: u32,
) -> (List<Finish>, List<Cut>) {
  var pairs = List<(Size, Size)>()
  for later, second in swatches {
    for earlier, first in swatches[..later] {
      if meet(first.finish, second.finish, coverings, meetings) { pairs.push((earlier, later)) }
    }
  }

  arrangement = arrange(swatches.map(it => it.area), pairs, seed)
  (arrangement.order.map(at => swatches[at].finish), arrangement.cuts)
}

fn lay_out(swatches: [Swatch], cuts: [Cut], coverings: [Covering]) -> List<Tile> {
  proved require is_tally(swatches, coverings)
  claim is_proportional(result, coverings) and fills_board(result)

  weights = swatches.map(it => it.area)
  rects = tile(whole_board, weights, cuts)
  var tiles = List<Tile>()
  for at, swatch in swatches {
    tiles.push(Tile { finish: swatch.finish, area: swatch.area, rect: rects[at] })
  }

  tiles
}

fn neighbors(tiles: [Tile], coverings: [Covering], meetings: [Meeting]) -> List<Pair> {
  proved require have_own_finishes(tiles)
  claim has_no_repeats(result)
  claim every pair: Pair {
    result.has(pair) == must_meet(pair, tiles, coverings, meetings)
  }

  var pairs = List<Pair>()
  for later, second in tiles {
    invariant has_no_repeats(pairs)
    invariant every pair: Pair {
      pairs.has(pair) == must_meet(pair, tiles[..later], coverings, meetings)
    }

    met = tiles[..later].filter(first => meet(first.finish, second.finish, coverings, meetings))
    pairs.extend(met.map(first => Pair { first, second }))
  }

  pairs
}

// Two finishes meet if any surface of one meets any surface of the other.
pub fn meet(one: Finish, other: Finish, coverings: [Covering], meetings: [Meeting]) -> Bool {
  claim result == any a in coverings {
    any b in coverings {
      a.finish == one and b.finish == other and any it in meetings {
        it.first == min(a.surface_id, b.surface_id) and it.second == max(a.surface_id, b.surface_id)
      }
    }
  }

  (ones, others) = (surfaces_in(one, coverings), surfaces_in(other, coverings))
  meetings.any(it => {
    (ones.has(it.first) and others.has(it.second)) or (others.has(it.first) and ones.has(it.second))
  })
}

fn surfaces_in(finish: Finish, coverings: [Covering]) -> List<Int> {
  claim every id: Int {
    result.has(id) == any it in coverings { it.surface_id == id and it.finish == finish }
  }

  coverings.filter(it => it.finish == finish).map(it => it.surface_id)
}
