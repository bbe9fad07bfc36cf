// A surface's sizes as they're being typed, and what they come to.
import ./measure { Count, Measure, Opening, OpeningKind, Piece }
import ./room { Surface }
import ./stacking { Way }
import ./units { Units }

// `kind` only matters for an opening.
pub data Row { width: Text = "", height: Text = "", count: Text = "1", kind: OpeningKind = :other }
pub data MeasureDraft { pieces: List<Row> = [Row {}], openings: List<Row> = [] }

// What the surface sits on, and how.
pub data SeatDraft { host_id: Int? = none, way: Way = :laid_over, footprint: Row = Row {} }

pub type Problem = no_size | half_filled | bad_length(typed: Text) | bad_count | nothing_left

pub fn Problem.message(self, units: Units) -> Text {
  match self {
    :no_size => "Enter a width and a height."
    :half_filled => "Each row needs both a width and a height."
    :bad_length(typed) => "“{typed}” isn't a length from 1 mm to 200 m. Try {units.length_hint}."
    :bad_count => "A count has to be a whole number from 1 to 99."
    :nothing_left => "The openings would leave nothing of this surface."
  }
}

pub fn MeasureDraft.of(measure: Measure, units: Units) -> MeasureDraft {
  MeasureDraft {
    pieces: measure.pieces.map(piece => row_of(piece, units)),
    openings: measure.openings.map(it => Row { ..row_of(it.size, units), kind: it.kind }),
  }
}

pub fn SeatDraft.of(surface: Surface, units: Units) -> SeatDraft {
  footprint = if surface.footprint is some(it) { row_of(it, units) } else { Row {} }
  SeatDraft { host_id: surface.host_id, way: surface.way, footprint }
}

fn row_of(piece: Piece, units: Units) -> Row {
  Row {
    width: units.length_text(piece.width),
    height: units.length_text(piece.height),
    count: "{piece.count}",
  }
}

// An opening starts at a common size, which is quicker to correct than to type.
pub fn usual_opening(kind: OpeningKind, units: Units) -> Row {
  (width, height) = match (kind, units) {
    (:door, :metric) => ("0.8 m", "2 m")
    (:door, :imperial) => (`2' 8"`, `6' 8"`)
    (:window, :metric) => ("1.2 m", "1.2 m")
    (:window, :imperial) => ("3'", "4'")
    (:other, _) => ("", "")
  }

  Row { width, height, kind }
}

fn Row.is_blank(self) -> Bool { @width.is_blank() and @height.is_blank() }

pub fn Row.read(self, units: Units) -> Piece {
  if @width.is_blank() or @height.is_blank() { fail Problem.half_filled }

  Piece {
    width: units.read_length(@width) else fail Problem.bad_length(@width.trim()),
    height: units.read_length(@height) else fail Problem.bad_length(@height.trim()),
    count: Count.of(@count.trim().to_int() else 0) else fail Problem.bad_count,
  }
}

// A blank row is skipped, but a half-filled one is refused, since skipping it would change the
// area.
pub fn MeasureDraft.read(self, units: Units) -> Measure {
  pieces = @pieces.filter(row => not row.is_blank()).map(row => row.read(units))
  if pieces.is_empty() { fail Problem.no_size }

  openings = @openings
    .filter(row => not row.is_blank())
    .map(row => Opening { kind: row.kind, size: row.read(units) })
  Measure.of(pieces, openings) else fail Problem.nothing_left
}

// The footprint isn't shown while the surface sits on nothing, so a mistake in it can't count then.
pub fn SeatDraft.read(self, name: Str, take measure: Measure, units: Units) -> Surface {
  footprint: Piece? = if @footprint.is_blank() {
    none
  } else {
    @footprint.read(units) catch problem {
      if @host_id is none { none } else { fail problem }
    }
  }

  Surface { name, measure, host_id: @host_id, way: @way, footprint }
}

test "a seat that isn't touched reads back as it was" (
  piece: Piece,
  host_id: Int?,
  way: Way,
  footprint: Piece?,
  units: Units,
) {
  measure = Measure.of([piece]) else panic("it has no openings")
  surface = Surface { name: "Sofa", measure, host_id, way, footprint }
  expect SeatDraft.of(surface, units).read("Sofa", measure, units) == surface
}

test "a draft that isn't touched reads back as the same measure" (
  pieces: List<Piece>,
  openings: List<Opening>,
  units: Units,
) {
  measure = Measure.of(pieces, openings) else return
  expect MeasureDraft.of(measure, units).read(units) == measure
}
