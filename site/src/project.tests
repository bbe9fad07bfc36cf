import json
import ./board { Board, BoardPlan }
import ./catalog { Block }
import ./coverage { coverings_of }
import ./example { example_project }
import ./helpers/projects { add_surface, small_flat }
import ./schedule { schedule_of }
import ./units { meter }

// The code on each surface of a room's chosen scheme.
fn codes_in(project: Project, room_id: Int) -> List<Text> {
  room = project.rooms[room_id]
  coverings_of(project.library, room, room.chosen(), :in_view).map(it => {
    if it.finish is :material(code) { code.text() } else { "bare" }
  })
}

// The first release wrote this file. Don't write it again.
const first_release: [u8] = embed "golden/small_flat.json"

test "a file from the first release opens as it was, and is saved in the same form but for what's left out" {
  saved = first_release.utf8_lossy()
  expect json.try_decode<Project>(saved) == small_flat()
  expect json.encode(small_flat()) == saved.trim().replace(`"seed":0`, `"seed":0,"left_out":[]`)
}

// The example as it was saved when its rug and its bed were cut out of the floors. Don't write it
// again.
const cut_out_example: [u8] = embed "golden/cut_out_example.json"

fn boards_of(project: Project) -> List<Board> {
  project.rooms.values().flat_map(room => {
    room.schemes.map((_, scheme) => BoardPlan.of(project.library, room, scheme).board())
  })
}

// In square meters.
fn scheduled(project: Project) -> Map<Text, Text> {
  Map.of(schedule_of(project), it => (it.code.text(), Units.metric.squares(it.area).to_fixed(2)))
}

test "an older file keeps its cut-outs, its areas and its arrangements" {
  older = json.decode<Project>(cut_out_example)
  expect older.rooms.map((_, it) => it.surfaces[1].measure.openings.size) == [1, 0, 1]
  expect scheduled(older)["W1"] == "39.44"

  // The release that saved the file put each board's tiles at these places.
  corners = boards_of(older).map(board => board.tiles.map(it => (it.rect.left, it.rect.top)))
  expect corners == [
    [
      (0, 0), (357885, 0), (974518, 0), (974518, 306517), (0, 579351), (0, 767678),
      (220293, 579351), (530082, 579351), (1159985, 579351), (1159985, 622057),
    ],
    [
      (0, 0), (357885, 0), (974518, 0), (974518, 306517), (0, 579351), (0, 767678),
      (220293, 579351), (530082, 579351), (1159985, 579351), (1159985, 622057),
    ],
    [
      (0, 0), (0, 139831), (256760, 139831), (256760, 147026), (0, 406050), (0, 699331),
      (70729, 699331), (141459, 406050), (494264, 0),
    ],
    [(0, 0), (684670, 0), (684670, 167441), (989599, 0), (989599, 250758), (989599, 792719)],
    [(0, 0), (684670, 0), (684670, 167441), (989599, 0), (989599, 250758), (989599, 792719)],
    [
      (0, 0), (0, 411764), (185034, 411764), (185034, 694117), (370068, 0), (564307, 0),
      (370068, 308196), (370068, 798360),
    ],
  ]
}

test "the example has the boards that it had, and now schedules all of its floors" {
  older = json.decode<Project>(cut_out_example)
  expect boards_of(example_project()) == boards_of(older)

  var areas = scheduled(older)
  areas["W1"] = "49.84"
  expect scheduled(example_project()) == areas
}

test "a file whose next room would replace one that it has isn't loaded" {
  expect json.try_decode<Project>(json.encode(small_flat()).replace(`"next_id":2`, `"next_id":1`))
    is none
}

test "a surface whose code was never issued stays bare once that code is" {
  walls_in = `[2,{"kind":"paint","number":`
  saved = json.encode(example_project()).replace("{walls_in}1\}", "{walls_in}6\}")
  var project = json.decode<Project>(saved)
  expect codes_in(project, 0)[..3] == ["W1", "bare", "P2"]

  project.finish_surfaces(0, 0, [3], :block(:ochre))
  expect codes_in(project, 0)[..3] == ["W1", "bare", "P6"]
}

test "a room can't be given a code that was never issued" {
  next_paint = Code { kind: :paint, number: 3 }
  var project = small_flat(), annex = project.rooms[1]
  annex.set_finish(0, 1, next_paint)
  id = project.add_room(annex)
  project.change_room(1, hall => hall.set_finish(0, 2, next_paint))
  expect project.add_material(Block.ochre.material()) == next_paint
  expect codes_in(project, id) == ["bare", "P2"] and codes_in(project, 1) == ["W1", "bare"]
}

test "a material that has gone changes no surface" {
  oak = Code { kind: :wood, number: 1 }
  var project = small_flat()
  project.remove_material(oak)
  project.finish_surfaces(1, 0, [2], :listed(oak))
  expect codes_in(project, 1) == ["bare", "P2"]
}

// With so few of each, steps often name the same thing, or one that has gone.
type Few = Int where 0 <= it <= 7
type Paint = sage | chalk | ochre

type Step =
  | finish(surface: Few, paint: Paint?)
  | add_surface(like: Few, paint: Paint?)
  | remove_surface(Few)
  | delete(Paint)
  | present_copy
  | remove_chosen

fn block_of(paint: Paint) -> Block {
  match paint {
    :sage => :sage
    :chalk => :chalk
    :ochre => :ochre
  }
}

// A scheme in the model has the name of the material on each surface that has one.
test "the hall agrees with a plain model, and reloads as it is, after any changes" (
  steps: List<Step>,
) {
  var project = small_flat()
  project.remove_room(0)
  var areas = Map.of_pairs([(1, 6 * meter * meter), (2, 18 * meter * meter)])
  var schemes: List<Map<Int, Text>> = [Map.of_pairs([(1, Text("Oak parquet")), (2, Text("Chalk"))])]
  var chosen = 0
  for step in steps[..min(steps.size, 30)] {
    hall = copy project.rooms[1]
    match step {
      :finish(id, paint) => {
        project.finish_surfaces(1, hall.chosen_id, [id], paint.map(it => Pick.block(block_of(it))))
        schemes[chosen].swap_remove(id)
        if paint is some(it) and areas.has(id) { schemes[chosen][id] = block_of(it).label }
      }
      :add_surface(like, paint) => if hall.surfaces.get(like) is some(surface) {
        project.add_surface(
          1,
          hall.chosen_id,
          surface,
          [like],
          paint.map(it => Pick.block(block_of(it))),
        )
        id = project.rooms[1].surfaces.keys().last() else panic("one was added")
        expect project.rooms[1].neighbors_of(id) == [like]
        areas[id] = areas[like]
        if paint is some(it) { schemes[chosen][id] = block_of(it).label }
      }
      :remove_surface(id) => {
        project.change_room(1, it => it.remove_surface(id))
        areas.swap_remove(id)
      }
      :delete(paint) => if project.library.code_of(block_of(paint).material()) is some(code) {
        project.remove_material(code)
        for edit scheme in schemes { scheme.retain((_, name) => name != block_of(paint).label) }
      }
      :present_copy => {
        project.change_room(1, it => it.choose(it.copy_scheme(hall.chosen_id)))
        schemes.push(schemes[chosen])
        chosen = schemes.size - 1
      }
      :remove_chosen => {
        project.change_room(1, it => it.remove_scheme(hall.chosen_id))
        if schemes.size > 1 { _ = schemes.remove(chosen) }
        chosen = 0
      }
    }

    var totals = Map<Text, Int>()
    for id, area in areas {
      if schemes[chosen].get(id) is some(name) { totals.get_or_insert(name, 0) += area }
    }

    expect Map.of(schedule_of(project), it => (it.material.name, Int(it.area))) == totals
    expect json.try_decode<Project>(json.encode(project)) == project
  }
}
