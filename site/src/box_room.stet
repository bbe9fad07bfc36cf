// The room that the New room form makes from three sizes.
import ./measure { Measure, Piece }
import ./room { Room, Surface }
import ./units { Length }

// A plain rectangular room, whose walls meet its floor and its ceiling.
pub fn box_room(name: Str, length: Length, width: Length, height: Length) -> Room {
  plan = [Piece { width: length, height: width }]
  sides = [Piece { width: length, height, count: 2 }, Piece { width, height, count: 2 }]
  var room = Room(name)
  floor = add_without_openings(edit room, "Floor", plan)
  walls = add_without_openings(edit room, "Walls", sides)
  ceiling = add_without_openings(edit room, "Ceiling", plan)
  room.set_neighbors(walls, [floor, ceiling])
  room
}

fn add_without_openings(edit room: Room, name: Str, pieces: [Piece]) -> Int {
  measure = Measure.of(pieces) else panic("there are no openings to subtract")
  room.add_surface(Surface { name, measure }) catch _ { panic("it sits on nothing") }
}
