import json
import ./room { Room }
import ./stacking { Refusal }

// In sixteenths of an inch.
type Sixteenths = Int where 2 <= it <= 8000
type Slip = Int where -1 <= it <= 1
type Notation = fraction | decimal | drawing

data Strip { height: Sixteenths, notation: Notation, way: Way, has_footprint: Bool }

fn typed(sixteenths: Int, notation: Notation) -> Text {
  var top = sixteenths % 16, bottom = 16
  while top % 2 == 0 and bottom > 2 { (top, bottom) = (top / 2, bottom / 2) }

  inches = sixteenths / 16
  match notation {
    :fraction => "{inches} {top}/{bottom}\""
    :decimal => "{inches}.{(sixteenths % 16 * 625).zero_pad(4)} in"
    :drawing => "{inches / 12}'-{inches % 12}-{top}/{bottom}\""
  }
}

fn row(width: Int, height: Int, notation: Notation) -> Row {
  Row { width: typed(width, notation), height: typed(height, notation) }
}

// Opens every surface's form in these units and saves it untouched, and then reloads the room.
fn reopened(room: Room, units: Units) -> Room {
  var after = room
  for id, it in room.surfaces {
    measure = MeasureDraft.of(it.measure, units).read(units)
    after.revise_surface(id, SeatDraft.of(it, units).read(it.name, measure, units))
  }

  json.decode<Room>(json.encode(after))
}

// The wall is as high as its strips and a cut-out together, and `slip` sixteenths more.
test "what's left of a wall is just what the sixteenths that were typed leave" (
  width: Sixteenths,
  cut_out: Sixteenths,
  first: Strip,
  others: List<Strip>,
  slip: Slip,
  units: Units,
) {
  strips = [first] + others[..min(others.size, 8)]
  height = strips.sum(it => Int(it.height)) + cut_out + slip
  wall = MeasureDraft {
    pieces: [row(width, height, :drawing)],
    openings: [row(width, cut_out, :fraction)],
  }

  var room = Room("Den")
  host_id = room.add_surface(Surface { name: "Wall", measure: wall.read(units) })
  for at, strip in strips {
    size = row(width, strip.height, strip.notation)
    measure = MeasureDraft { pieces: [size] }.read(units)
    footprint = if strip.has_footprint { size } else { Row {} }
    surface = SeatDraft { host_id, way: strip.way, footprint }.read("Strip", measure, units)
    if slip < 0 and at == strips.size - 1 {
      expect room.add_surface(surface) fails Refusal.covers_too_much(_)
      return
    }

    _ = room.add_surface(surface)
  }

  square_inch = Row { width: `1"`, height: `1"` }.read(units).area()
  laid_over = strips.sum(it => if it.way is :laid_over { it.height } else { 0 })
  left = room.layers(room.chosen())[0]
  expect 16 * 16 * left.in_view == width * slip * square_inch
  expect 16 * 16 * left.to_finish == width * (slip + laid_over) * square_inch
  expect reopened(room, units) == room
}
