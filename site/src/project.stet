// Everything that's saved: the rooms of one job, and the materials that they share.
import json { Json }
import ./library { Library }
import ./room { Room }
import ./units { Units }

pub type Project {
  pub name: Text,
  pub units: Units,
  pub library: Library,
  pub readonly rooms: Map<Int, Room>,
  next_id: Int,
}
  claim @rooms.all((id, _) => id < @next_id)

pub Project is Json

pub fn Project.new(name: Str, units: Units) -> Project {
  Project { name, units, library: Library(), rooms: Map(), next_id: 0 }
}

pub fn Project.add_room(edit self, take room: Room) -> Int {
  id = @next_id
  @next_id += 1
  @rooms[id] = room
  id
}

pub fn Project.change_room(edit self, id: Int, change: fn(edit Room)) {
  if edit @rooms.get(id) is some(room) { change(edit room) }
}

pub fn Project.remove_room(edit self, id: Int) { @rooms.retain((other, _) => other != id) }
