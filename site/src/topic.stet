// Whether an open form is still about what it was opened on. Another tab can change that, or put
// something else under the same id, and saving the form would then overwrite what it never showed.
import ./material { Code }
import ./project { Project }
import ./room { Room }

// What a form reads or would change. Rooms, schemes and surfaces are those in view.
pub type Topic =
  | project
  | material(Code)
  | new_room
  | room
  | scheme
  | new_surface
  | surface(id: Int)
  | finishes(surface_ids: List<Int>)

// A project, and which of its rooms and schemes is in view.
pub data Sight { project: Project, room_id: Int?, scheme_id: Int }

// Ids start over in each project, so names have to match too. Typed sizes depend on the units.
pub fn Sight.agrees_with(self, now: Sight, topic: Topic) -> Bool {
  if @project.name != now.project.name { return false }

  has_same_units = @project.units == now.project.units
  match topic {
    :project => true
    :material(code) => @project.library.get(code) == now.project.library.get(code)
    :new_room => has_same_units
    :room => @has_same_room(now)
    :scheme => @has_same_scheme(now)
    :new_surface => has_same_units and @has_same_scheme(now)
    :surface(id) => has_same_units and @has_same_room(now) and @has_same_surface(now, id)
    :finishes(ids) => @has_same_scheme(now) and ids.all(id => @finish(id) == now.finish(id))
  }
}

fn Sight.room(self) -> read Room? { @project.rooms.get(try @room_id) }

fn Sight.has_same_room(self, now: Sight) -> Bool {
  @room_id == now.room_id and @room()?.name == now.room()?.name
}

fn Sight.scheme_name(self) -> Text? { (try @room()).schemes.get(@scheme_id)?.name }

fn Sight.has_same_scheme(self, now: Sight) -> Bool {
  @has_same_room(now) and @scheme_id == now.scheme_id and @scheme_name() == now.scheme_name()
}

// A neighbor that has been deleted doesn't count, since saving can't bring it back.
fn Sight.has_same_surface(self, now: Sight, id: Int) -> Bool {
  (before, after) = (@room() else return false, now.room() else return false)
  before.surfaces.get(id) == after.surfaces.get(id)
    and before.neighbors_of(id).filter(it => after.surfaces.has(it)) == after.neighbors_of(id)
}

// A surface's name, its code in the scheme that's in view, and whether that leaves it out.
fn Sight.finish(self, surface_id: Int) -> (Text, Code?, Bool)? {
  room = try @room()
  scheme = try room.schemes.get(@scheme_id)
  (
    (try room.surfaces.get(surface_id)).name,
    scheme.finishes.get(surface_id),
    scheme.left_out.has(surface_id),
  )
}
