// How much of a surface there is to finish, once its doors and windows are taken out.
import json { Json }
import ./units { Area, Length, millimeter }

pub type Count = Int where 1 <= it <= 99

// One or more rectangles of the same size.
pub data Piece { width: Length, height: Length, count: Count = 1 }

// A side is saved as whole tenths of a millimeter, and any eighths of a tenth that are left over.
// Only a fraction of an inch has those, and earlier versions saved none.
pub data SavedPiece {
  width: Tenths,
  height: Tenths,
  count: Count = 1,
  width_eighths: Eighths? = none,
  height_eighths: Eighths? = none,
}

pub type Tenths = Int where 10 <= it <= 2_000_000
pub type Eighths = Int where 1 <= it <= 7

pub SavedPiece is Json

pub Piece is Json

pub Piece is StandIn {
  fn stand_in(self) -> SavedPiece {
    SavedPiece {
      width: @width / 8,
      height: @height / 8,
      count: @count,
      width_eighths: Eighths.of(@width % 8),
      height_eighths: Eighths.of(@height % 8),
    }
  }

  fn from_stand_in(take saved: SavedPiece) -> Piece? {
    Piece {
      width: try Length.of(8 * saved.width + (saved.width_eighths else 0)),
      height: try Length.of(8 * saved.height + (saved.height_eighths else 0)),
      count: saved.count,
    }
  }
}

pub proof fn sizes_open_as_they_were_saved(piece: Piece) {
  claim Piece.from_stand_in(piece.stand_in()) == piece
}

pub proof fn older_sizes_open_unchanged(width: Tenths, height: Tenths, count: Count) {
  claim Piece.from_stand_in(SavedPiece { width, height, count }) is some(it)
    and 10 * it.width == width * millimeter
    and 10 * it.height == height * millimeter
    and it.count == count
}

pub table OpeningKind | label: Str {
  door                | "Door"
  window              | "Window"
  other               | "Cut-out"
}

pub data Opening { kind: OpeningKind, size: Piece }

// Every surface has something left to finish, so none can have a swatch of no size or less.
pub type Measure { pub readonly pieces: List<Piece>, pub readonly openings: List<Opening> }
  claim @openings.sum(it => it.size.width * it.size.height * it.size.count)
    < @pieces.sum(it => it.width * it.height * it.count)

pub Measure is Json

pub fn Piece.area(self) -> Area { Int(@width) * @height * @count }

pub fn pieces_area(pieces: [Piece]) -> Area { pieces.sum(piece => piece.area()) }

pub fn openings_area(openings: [Opening]) -> Area { openings.sum(opening => opening.size.area()) }

// It's none if the openings would leave nothing of the surface.
pub fn Measure.of(take pieces: List<Piece>, take openings: List<Opening> = []) -> Measure? {
  claim (result is none) == (openings_area(openings) >= pieces_area(pieces))
  claim if result is some(measure) { measure.pieces == pieces and measure.openings == openings }

  if openings_area(openings) >= pieces_area(pieces) { return none }
  Measure { pieces, openings }
}

pub fn Measure.net_area(self) -> Area {
  claim result > 0
  claim result
    == @pieces.sum(it => it.width * it.height * it.count)
      - @openings.sum(it => it.size.width * it.size.height * it.size.count)

  pieces_area(@pieces) - openings_area(@openings)
}
