import json
import ./helpers/projects { sized }

const oak = Code { kind: :wood, number: 1 }
const ash = Code { kind: :wood, number: 2 }

fn add(edit room: Room, name: Str) -> Int {
  room.add_surface(Surface { name, measure: sized(100, 100) })
}

test "meeting goes both ways, and ends when a surface is removed" {
  var room = Room("Hall")
  (floor, walls, door) = (add(edit room, "Floor"), add(edit room, "Walls"), add(edit room, "Door"))
  room.set_neighbors(walls, [door, floor, walls, floor, 99])
  expect room.neighbors_of(walls) == [floor, door] and room.neighbors_of(floor) == [walls]

  room.set_neighbors(floor, [door])
  expect room.neighbors_of(walls) == [door]

  room.remove_surface(door)
  expect room.meetings.is_empty()
}

test "a copied scheme changes by itself" {
  var room = Room("Hall")
  floor = add(edit room, "Floor")
  room.set_finish(room.chosen_id, floor, oak)
  second = room.copy_scheme(room.chosen_id)
  expect room.schemes[second].name == "Scheme B" and room.schemes[second].finishes[floor] == oak

  room.set_finish(second, floor, ash)
  expect room.chosen().finishes[floor] == oak
}

test "removing the chosen scheme chooses another, and the last one stays" {
  var room = Room("Hall")
  second = room.copy_scheme(room.chosen_id)
  room.remove_scheme(room.chosen_id)
  expect room.chosen_id == second
  room.remove_scheme(second)
  expect room.schemes.keys() == [second]
}

// The next surface to be added would get that id, and the material with it.
test "a saved room whose scheme finishes a surface that isn't there isn't loaded" {
  var room = Room("Hall")
  room.set_finish(room.chosen_id, add(edit room, "Floor"), oak)
  saved = json.encode(room)
  expect json.try_decode<Room>(saved) == room
  expect json.try_decode<Room>(saved.replace(`"finishes":[[1,`, `"finishes":[[2,`)) is none
}
