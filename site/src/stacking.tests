import json
import ./helpers/projects { centimeters, layered_den, sized, square_meter }
import ./measure { Piece }
import ./room { Room, SavedRoom }
import ./units { meter, millimeter }

const floor = 1
const rug = 3
const sofa = 4
const cushions = 5

fn den() -> Room { layered_den().rooms[0] }

// Each surface's area, in square meters.
fn areas(room: Room, basis: Basis) -> List<F64> {
  layers_of(room.surfaces, room.chosen().left_out).map(it => Units.metric.squares(it.area(basis)))
}

test "only what's directly on a surface hides it, and only what's set into it goes unfinished" {
  var room = den()
  expect areas(room, :in_view) == [14.0, 40.0, 4.0, 3.5, 0.5]
  expect areas(room, :to_finish) == [20.0, 40.0, 6.0, 4.0, 0.5]

  room.revise_surface(sofa, Surface { ..room.surfaces[sofa], way: :set_into })
  expect areas(room, :in_view) == [14.0, 40.0, 4.0, 3.5, 0.5]
  expect areas(room, :to_finish) == [20.0, 40.0, 4.0, 4.0, 0.5]

  room.set_left_out(0, rug, true)
  expect areas(room, :to_finish) == [18.0, 40.0, 0.0, 4.0, 0.5]
}

test "footprints may cover a surface exactly, and not by a tenth of a millimeter more" {
  var room = den()
  whole = centimeters(500, 400)
  room.revise_surface(rug, Surface { ..room.surfaces[rug], footprint: whole })
  expect areas(room, :in_view)[0] == 0.0

  wider = Surface {
    ..room.surfaces[rug],
    footprint: Piece { ..whole, width: whole.width + millimeter / 10 },
  }

  expect room.revise_surface(rug, wider) fails Refusal.covers_too_much(Excess {
    surface: "Floor",
    scheme: "Scheme A",
    area: 4 * meter * millimeter / 10,
  })
}

test "nothing sits on itself, even by way of surfaces that every scheme leaves out" {
  var room = den()
  if each(false, true) {
    for id in [cushions, sofa, rug, floor] { room.set_left_out(0, id, true) }
  }

  looped = Surface { ..room.surfaces[floor], host_id: each(floor, rug, cushions) }
  expect room.revise_surface(floor, looped) fails Refusal.sits_on_itself
  expect room.revise_surface(floor, Surface { ..looped, host_id: 99 }) fails Refusal.no_such_host
}

test "a saved room that breaks a rule of stacking isn't loaded" {
  var room = den()
  room.set_left_out(room.copy_scheme(0), rug, true)
  saved = json.encode(room)
  expect json.try_decode<Room>(saved) == room

  for (good, bad) in [
    (`"name":"Floor"`, `"name":"Floor","host_id":5`),
    (`"name":"Walls"`, `"name":"Walls","host_id":2`),
    (`"host_id":1`, `"host_id":6`),
    (`"footprint":{"width":20000`, `"footprint":{"width":60001`),
    (`"left_out":[3]`, `"left_out":[3,7]`),
  ] {
    expect saved.contains(good) and json.try_decode<Room>(saved.replace(good, bad)) is none
  }
}

// The sofa is too large for the floor, which matters only once the rug is from under it.
test "a saved room is refused for a scheme that isn't the chosen one" {
  var room = den()
  room.revise_surface(rug, Surface {
    ..room.surfaces[rug],
    measure: sized(900, 900),
    footprint: centimeters(100, 100),
  })

  room.revise_surface(sofa, Surface { ..room.surfaces[sofa], footprint: centimeters(500, 500) })
  room.set_left_out(room.copy_scheme(0), sofa, true)
  saved = json.encode(room)
  expect json.try_decode<Room>(saved.replace(`"left_out":[4]`, `"left_out":[5]`)) is not none
  expect json.try_decode<Room>(saved.replace(`"left_out":[4]`, `"left_out":[3]`)) is none
}

test "a tall stack drops all the way down" {
  var room = Room("Library"), top: Int? = none
  for _ in 0..60 {
    top = room.add_surface(Surface { name: "Book", measure: sized(100, 100), host_id: top })
  }

  for id in 2..60 { room.set_left_out(0, id, true) }
  expect layers_of(room.surfaces, room.chosen().left_out).last()?.host_id == 1
  expect areas(room, :in_view).sum() == 1.0 and areas(room, :to_finish).sum() == 2.0
}

// A plain model of README.md's rules for stacking. Its areas are in square meters, and it leaves a
// surface out by deleting it from a copy.
type Few = Int where 0 <= it <= 5
type Small = Int where 1 <= it <= 6

data Slab { area: Small, on: Few?, is_set_in: Bool, footprint: Small? }
data Model { slabs: Map<Int, Slab> = Map(), left_out: List<List<Int>> = [[]] }

type Step =
  | add(Slab, only_in: Few?)
  | revise(Few, Slab)
  | delete(Few)
  | toggle(scheme: Few, surface: Few)
  | copy_scheme(Few)

fn Model.delete(edit self, id: Int) {
  gone = @slabs.swap_remove(id) else return
  for _, edit slab in @slabs {
    if slab.on == id { slab.on = gone.on }
  }
}

// What each surface that's in the scheme has in view and to finish, and what it's on.
fn Model.figures(self, scheme: Int) -> Map<Int, (Int, Int, Int?)> {
  var rest = self
  for id in @left_out[scheme] { rest.delete(id) }
  var figures = Map<Int, (Int, Int, Int?)>()
  for id, slab in rest.slabs {
    figures[id] = (slab.area, slab.area, slab.on.map(it => Int(it)))
  }

  for _, slab in rest.slabs {
    edit host = figures[slab.on else continue]
    host.0 -= slab.footprint else slab.area
    if slab.is_set_in { host.1 -= slab.footprint else slab.area }
  }

  figures
}

fn Model.is_allowed(self) -> Bool {
  for id, _ in @slabs {
    var seen = Set.of([id]), at = id
    while @slabs[at].on is some(next) {
      if not @slabs.has(next) or not seen.add(next) { return false }
      at = next
    }
  }

  List.filled_by(@left_out.size, at => @figures(at)).all(it => it.all((_, areas) => areas.0 >= 0))
}

fn Slab.surface(self, id: Int) -> Surface {
  Surface {
    name: "{id}",
    measure: sized(100 * @area, 100),
    host_id: @on.map(it => Int(it)),
    way: if @is_set_in { :set_into } else { :laid_over },
    footprint: @footprint.map(it => Piece { ..centimeters(100, 100), count: it }),
  }
}

// Takes the step in the model first, so that it's there even if the room refuses it.
fn take_step(step: Step, edit model: Model, edit room: Room) {
  (schemes, count) = (room.schemes.keys(), room.schemes.size)
  match step {
    :add(slab, only_in) => {
      id = json.decode<SavedRoom>(json.encode(room)).next_id catch _ { panic("a room reads back") }
      model.slabs[id] = slab
      for at, edit left_out in model.left_out {
        if only_in is some(kept) and kept % count != at { left_out.push(id) }
      }

      _ = room.add_surface(slab.surface(id), only_in: only_in.map(it => schemes[it % count]))
    }
    :revise(id, slab) => {
      if model.slabs.has(id) { model.slabs[id] = slab }
      room.revise_surface(id, slab.surface(id))
    }
    :delete(id) => {
      model.delete(id)
      room.remove_surface(id)
    }
    :toggle(scheme, id) => {
      edit left_out = model.left_out[scheme % count]
      was_out = left_out.has(id)
      left_out.retain(it => it != id)
      if not was_out and model.slabs.has(id) { left_out.push(id) }
      room.set_left_out(schemes[scheme % count], id, not was_out)
    }
    :copy_scheme(scheme) => {
      model.left_out.push(model.left_out[scheme % count])
      _ = room.copy_scheme(schemes[scheme % count])
    }
  }
}

// Leaving out the second surface would drop too much on the first.
const first_steps: List<Step> = [
  :add(Slab { area: 4, on: none, is_set_in: false, footprint: none }, none),
  :add(Slab { area: 6, on: 1, is_set_in: false, footprint: 1 }, none),
  :add(Slab { area: 5, on: 2, is_set_in: true, footprint: none }, none),
  :add(Slab { area: 2, on: 3, is_set_in: false, footprint: none }, none),
]

test "a room refuses just what a plain model does, has its areas, and reloads as it is" (
  steps: List<Step>,
) {
  var model = Model {}, room = Room("Hall")
  for step in first_steps + steps[..min(steps.size, 30)] {
    var wanted = model
    before = copy room
    refusal: Refusal? = {
      take_step(step, edit wanted, edit room)
      none
    } catch it {
      it
    }

    expect (refusal is none) == wanted.is_allowed()
    if refusal is none { model = wanted } else { expect room == before }
    if refusal is some(:covers_too_much(excess)) {
      scheme =
        room.schemes.values().find_where(it => it.name == excess.scheme) else panic("it's named")
      id = excess.surface.to_int() else panic("a surface is named by its id")
      expect wanted.figures(scheme)[id].0 * square_meter == -Int(excess.area)
    }

    for at, scheme in room.schemes.values() {
      figures = model.figures(at)
      expect layers_of(room.surfaces, scheme.left_out) == model.slabs.keys().sorted().map(id => {
        (in_view, to_finish, host_id) = figures.get(id) else (0, 0, none)
        Layer {
          surface_id: id,
          host_id,
          in_view: in_view * square_meter,
          to_finish: to_finish * square_meter,
        }
      })
    }

    expect json.try_decode<Room>(json.encode(room)) == room
  }
}
