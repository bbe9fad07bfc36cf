// A room's surfaces, which of them meet, and the schemes that finish them. Sizes and meetings are
// facts about the room, so all its schemes share them.
import json { Json }
import ./material { Code }
import ./measure { Measure, Piece }
import ./units { Length }

pub data Surface { name: Text, measure: Measure }

// `finishes` goes by surface. `seed` picks one of the many ways to arrange the scheme's board.
pub data Scheme { name: Text, finishes: Map<Int, Code> = Map(), seed: u32 = 0 }

// Two surfaces that touch, with the lower id first.
pub data Meeting { first: Int, second: Int } where first < second

// The chosen scheme is the one that's printed and scheduled.
pub type Room {
  pub name: Text,
  pub readonly surfaces: Map<Int, Surface>,
  pub readonly meetings: List<Meeting>,
  pub readonly schemes: Map<Int, Scheme>,
  pub readonly chosen_id: Int,
  next_id: Int,
}
  claim @schemes.has(@chosen_id)
  claim @surfaces.all((id, _) => id < @next_id) and @schemes.all((id, _) => id < @next_id)
  claim every meeting in @meetings {
    @surfaces.has(meeting.first) and @surfaces.has(meeting.second)
  }

pub Room is Json

pub fn Room.new(name: Str) -> Room {
  var schemes = Map<Int, Scheme>()
  schemes[0] = Scheme { name: "Scheme A" }
  Room { name, surfaces: Map(), meetings: [], schemes, chosen_id: 0, next_id: 1 }
}

// A plain rectangular room, whose walls meet its floor and its ceiling.
pub fn Room.box(name: Str, length: Length, width: Length, height: Length) -> Room {
  plan = [Piece { width: length, height: width }]
  sides = [Piece { width: length, height, count: 2 }, Piece { width, height, count: 2 }]
  var room = Room(name)
  floor = room.add_surface(unbroken("Floor", plan))
  walls = room.add_surface(unbroken("Walls", sides))
  ceiling = room.add_surface(unbroken("Ceiling", plan))
  room.set_neighbors(walls, [floor, ceiling])
  room
}

fn unbroken(name: Str, pieces: [Piece]) -> Surface {
  Surface { name, measure: Measure.of(pieces) else panic("there are no openings to subtract") }
}

fn Room.new_id(edit self) -> Int {
  @next_id += 1
  @next_id - 1
}

pub fn Room.chosen(self) -> read Scheme { @schemes[@chosen_id] }

pub fn Room.add_surface(edit self, take surface: Surface) -> Int {
  id = @new_id()
  @surfaces[id] = surface
  id
}

// This and the changes below do nothing to what has gone, as it may have in another tab.
pub fn Room.revise_surface(edit self, id: Int, take surface: Surface) {
  if @surfaces.has(id) { @surfaces[id] = surface }
}

pub fn Room.remove_surface(edit self, id: Int) {
  @meetings.retain(meeting => meeting.first != id and meeting.second != id)
  @surfaces.retain((other, _) => other != id)
  for _, edit scheme in @schemes { scheme.finishes.swap_remove(id) }
}

pub fn Room.neighbors_of(self, id: Int) -> List<Int> {
  @surfaces.keys().filter(other => {
    other != id and @meetings.has(Meeting { first: min(id, other), second: max(id, other) })
  })
}

// Meeting goes both ways, so this changes what the others meet too.
pub fn Room.set_neighbors(edit self, id: Int, neighbors: [Int]) {
  if not @surfaces.has(id) { return }

  var meetings = @meetings.filter(meeting => meeting.first != id and meeting.second != id)
  for other, _ in @surfaces {
    if other != id and neighbors.has(other) {
      meetings.push(Meeting { first: min(id, other), second: max(id, other) })
    }
  }

  // A fixed order means that saving the same neighbors again isn't a change.
  meetings.sort_by(meeting => (meeting.first, meeting.second))
  @meetings = meetings
}

pub fn Room.set_finish(edit self, scheme_id: Int, surface_id: Int, code: Code?) {
  if not @surfaces.has(surface_id) { return }
  edit scheme = @schemes.get(scheme_id) else return
  match code {
    some(chosen) => scheme.finishes[surface_id] = chosen
    none => _ = scheme.finishes.swap_remove(surface_id)
  }
}

// Starts a scheme as a copy of another, and returns its id.
pub fn Room.copy_scheme(edit self, original_id: Int) -> Int {
  scheme = Scheme { ..(@schemes.get(original_id) else @chosen()), name: @unused_scheme_name() }
  id = @new_id()
  @schemes[id] = scheme
  id
}

fn Room.unused_scheme_name(self) -> Text {
  for letter in "ABCDEFGHIJKLMNOPQRSTUVWXYZ".chars {
    name = "Scheme {letter}"
    if not @schemes.any((_, scheme) => scheme.name == name) { return name }
  }

  "Scheme {@next_id}"
}

pub fn Room.rename_scheme(edit self, id: Int, name: Str) {
  if edit @schemes.get(id) is some(scheme) { scheme.name = name }
}

pub fn Room.set_seed(edit self, id: Int, seed: u32) {
  if edit @schemes.get(id) is some(scheme) { scheme.seed = seed }
}

pub fn Room.choose(edit self, id: Int) {
  if @schemes.has(id) { @chosen_id = id }
}

// A room's last scheme stays.
pub fn Room.remove_scheme(edit self, id: Int) {
  if id == @chosen_id {
    @chosen_id = @schemes.keys().first_where(other => other != id) else return
  }

  @schemes.retain((other, _) => other != id)
}
