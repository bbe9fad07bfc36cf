import json
import ./catalog { Block }
import ./coverage { coverings_of }
import ./example { example_project }
import ./helpers { small_flat }

// The code on each surface of a room's chosen scheme.
fn codes_in(project: Project, room_id: Int) -> List<Text> {
  room = project.rooms[room_id]
  coverings_of(project.library, room, room.chosen()).map(it => {
    if it.finish is :material(code) { code.text() } else { "bare" }
  })
}

// The first release wrote this file. Don't write it again.
const first_release: [u8] = embed "golden/small_flat.json"

test "a file from the first release opens as it was, and is saved in the same form" {
  saved = first_release.utf8_lossy()
  expect json.try_decode<Project>(saved) == small_flat()
  expect json.encode(small_flat()) == saved.trim()
}

test "a file whose next room would replace one that it has isn't loaded" {
  expect json.try_decode<Project>(json.encode(small_flat()).replace(`"next_id":2`, `"next_id":1`))
    is none
}

test "a surface whose code was never issued stays bare once that code is" {
  walls_in = `[2,{"kind":"paint","number":`
  saved = json.encode(example_project()).replace("{walls_in}1\}", "{walls_in}6\}")
  var project = json.decode<Project>(saved)
  expect codes_in(project, 0)[..3] == ["W1", "bare", "P2"]

  project.finish_surfaces(0, 0, [3], :block(:ochre))
  expect codes_in(project, 0)[..3] == ["W1", "bare", "P6"]
}

test "a room can't be given a code that was never issued" {
  next_paint = Code { kind: :paint, number: 3 }
  var project = small_flat(), annex = project.rooms[1]
  annex.set_finish(0, 1, next_paint)
  id = project.add_room(annex)
  project.change_room(1, hall => hall.set_finish(0, 2, next_paint))
  expect project.add_material(Block.ochre.material()) == next_paint
  expect codes_in(project, id) == ["bare", "P2"] and codes_in(project, 1) == ["W1", "bare"]
}

test "a material that has gone changes no surface" {
  oak = Code { kind: :wood, number: 1 }
  var project = small_flat()
  project.remove_material(oak)
  project.finish_surfaces(1, 0, [2], :listed(oak))
  expect codes_in(project, 1) == ["bare", "P2"]
}
