import colors
import ./helpers/projects { square_meter }
import ./material { Look, Pattern }
import ./measure { Measure, Piece }
import ./room { Room, Surface }
import ./units { meter }

fn add_material(edit project: Project, name: Str, pattern: Pattern) -> Code {
  gray = colors.rgb(128, 128, 128)
  project.add_material(Material { name, look: Look { pattern, color: gray, detail: gray } })
}

// Each surface has a name, an area in square meters and perhaps a material.
fn room_with(name: Str, surfaces: [(Str, Int, Code?)]) -> Room {
  var room = Room(name)
  for (surface, area, code) in surfaces {
    measure = Measure.of([Piece { width: meter, height: meter, count: area }]) else panic("empty")
    id = room.add_surface(Surface { name: surface, measure })
    room.set_finish(room.chosen_id, id, code)
  }

  room
}

fn summary(project: Project) -> List<Text> {
  schedule_of(project).map(line => {
    places = line.places.map(it => "{it.room}: {it.surfaces.join("+")}")
    "{line.code.text()} {line.area / square_meter} {places.join(", ")}"
  })
}

test "a material that's in several rooms has one line, and an unused one has none" {
  var project = Project("Flat", :metric)
  oak = add_material(edit project, "Oak", :planks)
  _ = add_material(edit project, "Ash", :planks)
  chalk = add_material(edit project, "Chalk", :matte)
  _ = project.add_room(room_with("Hall", [
    ("Floor", 6, oak),
    ("Walls", 20, chalk),
    ("Door", 2, oak),
  ]))
  _ = project.add_room(room_with("Den", [("Floor", 11, oak), ("Walls", 30, none)]))
  expect summary(project) == ["P1 20 Hall: Walls", "W1 19 Hall: Floor+Door, Den: Floor"]
  expect unfinished(usages_of(project)) == [Place { room: "Den", surfaces: ["Walls"] }]

  project.remove_material(chalk)
  expect unfinished(usages_of(project)).map(it => it.room) == ["Hall", "Den"]
}

test "only the chosen scheme is scheduled" {
  var project = Project("Flat", :metric)
  (oak, ash) =
    (add_material(edit project, "Oak", :planks), add_material(edit project, "Ash", :planks))
  var hall = room_with("Hall", [("Floor", 6, oak)])
  other = hall.copy_scheme(hall.chosen_id)
  hall.set_finish(other, hall.surfaces.key_at(0), ash)
  id = project.add_room(hall)
  expect summary(project) == ["W1 6 Hall: Floor"]

  project.change_room(id, room => room.choose(other))
  expect summary(project) == ["W2 6 Hall: Floor"]
}

test "rooms and surfaces that share a name are each listed, and a project with none has no lines" {
  var project = Project("Flat", :metric)
  oak = add_material(edit project, "Oak", :planks)
  _ = project.add_room(room_with("Porch", []))
  expect summary(project) == [] and unfinished(usages_of(project)) == []

  for _ in 0..2 {
    _ = project.add_room(room_with("Bedroom", [
      ("Door", 2, oak),
      ("Door", 2, oak),
      ("Sill", 1, none),
    ]))
  }

  expect summary(project) == ["W1 8 Bedroom: Door+Door, Bedroom: Door+Door"]
  expect unfinished(usages_of(project)).map(it => it.surfaces) == [["Sill"], ["Sill"]]
}
