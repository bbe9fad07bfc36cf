// How much of a surface there is to finish, once its doors and windows are taken out.
import json { Json }
import ./units { Area, Length, longest_length, millimeter, shortest_length, tenth_mm }

part measure/saving

pub type Count = Int where 1 <= it <= 99

// One or more rectangles of the same size.
pub data Piece { width: Length, height: Length, count: Count = 1 }

pub table OpeningKind | label: Str {
  door                | "Door"
  window              | "Window"
  other               | "Cut-out"
}

pub data Opening { kind: OpeningKind, size: Piece }

// Every surface has something left to finish, so none can have a swatch of no size or less.
pub type Measure { pub readonly pieces: List<Piece>, pub readonly openings: List<Opening> }
  claim @openings.sum(it => it.size.width * it.size.height * it.size.count)
    < @pieces.sum(it => it.width * it.height * it.count)

pub Measure is Json

pub fn Piece.area(self) -> Area { Int(@width) * @height * @count }

pub fn pieces_area(pieces: [Piece]) -> Area { pieces.sum(piece => piece.area()) }

pub fn openings_area(openings: [Opening]) -> Area { openings.sum(opening => opening.size.area()) }

// It's none if the openings would leave nothing of the surface.
pub fn Measure.of(take pieces: List<Piece>, take openings: List<Opening> = []) -> Measure? {
  claim (result is none) == (openings_area(openings) >= pieces_area(pieces))
  claim if result is some(measure) { measure.pieces == pieces and measure.openings == openings }

  if openings_area(openings) >= pieces_area(pieces) { return none }
  Measure { pieces, openings }
}

pub fn Measure.net_area(self) -> Area {
  claim result > 0
  claim result
    == @pieces.sum(it => it.width * it.height * it.count)
      - @openings.sum(it => it.size.width * it.size.height * it.size.count)

  pieces_area(@pieces) - openings_area(@openings)
}
