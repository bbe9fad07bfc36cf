// The form in which a size is saved. It's older than the unit that a Length counts, so a side is
// saved as whole tenths of a millimeter, and whatever remains.
part of measure

pub type TenthsOfMm = Int where shortest_length / tenth_mm <= it <= longest_length / tenth_mm

// Less than a tenth of a millimeter, in a Length's own unit. Only a fraction of an inch leaves one,
// and earlier versions saved none.
pub type Remainder = Int where 1 <= it < tenth_mm

pub data SavedPiece {
  width: TenthsOfMm,
  height: TenthsOfMm,
  count: Count = 1,
  width_remainder: Remainder? = none,
  height_remainder: Remainder? = none,
}

// Files already have these names. Their eighths are of a tenth of a millimeter, and not of an inch.
pub SavedPiece is Json {
  width_remainder as "width_eighths"
  height_remainder as "height_eighths"
}

pub Piece is Json

pub Piece is StandIn {
  fn stand_in(self) -> SavedPiece {
    SavedPiece {
      width: @width / tenth_mm,
      height: @height / tenth_mm,
      count: @count,
      width_remainder: Remainder.of(@width % tenth_mm),
      height_remainder: Remainder.of(@height % tenth_mm),
    }
  }

  fn from_stand_in(take saved: SavedPiece) -> Piece? {
    Piece {
      width: try Length.of(saved.width * tenth_mm + (saved.width_remainder else 0)),
      height: try Length.of(saved.height * tenth_mm + (saved.height_remainder else 0)),
      count: saved.count,
    }
  }
}

pub proof fn sizes_open_as_they_were_saved(piece: Piece) {
  claim Piece.from_stand_in(piece.stand_in()) == piece
}

// There are 10 tenths in a millimeter. That's written out, so that this also checks `tenth_mm`.
pub proof fn older_sizes_open_unchanged(width: TenthsOfMm, height: TenthsOfMm, count: Count) {
  claim Piece.from_stand_in(SavedPiece { width, height, count }) is some(it)
    and 10 * it.width == width * millimeter
    and 10 * it.height == height * millimeter
    and it.count == count
}
