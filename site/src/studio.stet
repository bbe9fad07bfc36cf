// The open project, which is saved in the browser, and which of its rooms and schemes is in view.
import storage
import extra/undo { History }
import ./catalog { Pick }
import ./example { example_project }
import ./project { Origin, Project }
import ./room { Room, Surface }
import ./topic { Sight }

// `last_step` numbers the change that made this version, since two versions can be equal. `opening`
// goes up when another job is opened, since each job has its own run of codes.
data Version { project: Project, last_step: Int, opening: Int }

pub const project_key = "project"

var history = History<Version>.new(max_steps: 200)
var steps_taken = 0
pub var last_step = 0
var opening = 0
var wanted_room: Int? = none
var wanted_scheme: Int? = none

// Undo would erase another tab's work, so its changes end the history.
live store =
  storage.slot(project_key, example_project(), area: :unsent, on.outside_change: @history.clear())

pub live project = @store.value
pub live library = @project.library
pub live units = @project.units
pub live is_unreadable = @store.is_unreadable
pub live is_example_standing_in = @is_unreadable and @store.found is none
pub live can_undo = @history.can_undo()
pub live can_redo = @history.can_redo()

// If what was in view has gone, these fall back on the first room and on its chosen scheme.
pub live room_id = if @wanted_room is some(id) and @project.rooms.has(id) {
  id
} else {
  @project.rooms.keys().first()
}

pub live room: Room? = if @room_id is some(id) { @project.rooms[id] } else { none }

pub live scheme_id = if @wanted_scheme is some(id)
    and @room is some(room)
    and room.schemes.has(id) {
  id
} else {
  @room?.chosen_id else 0
}

pub live sight = Sight { project: @project, room_id: @room_id, scheme_id: @scheme_id }

pub fn show_room(id: Int) { (@wanted_room, @wanted_scheme) = (id, none) }

pub fn show_scheme(id: Int) { @wanted_scheme = id }

// Every change goes through here, and is one step for Undo.
pub fn change<R: Owned, E>(make_change: pure fn(edit Project) -> R fails E) -> R fails E {
  (before, answer) = @store.change(project => {
    before = copy project
    (before, make_change(edit project))
  })

  if before != @store.value {
    @history.record(version_of(before))
    @steps_taken += 1
    @last_step = @steps_taken
  }

  answer
}

pub fn change_room<E>(make_change: pure fn(edit Room) fails E) fails E {
  id = @room_id else return
  change(project => project.change_room(id, make_change))
}

// Puts a material on these surfaces in the scheme that's in view, or with none, leaves them bare.
pub fn finish_surfaces(surface_ids: [Int], pick: Pick?) {
  (in_room, in_scheme) = (@room_id else return, @scheme_id)
  change(it => it.finish_surfaces(in_room, in_scheme, surface_ids, pick))
}

pub fn add_surface(surface: Surface, neighbors: [Int], pick: Pick?, is_only_here: Bool) {
  (in_room, in_scheme) = (@room_id else return, @scheme_id)
  change(
    it => it.add_surface(in_room, in_scheme, surface, neighbors, pick, is_only_here: is_only_here)
  )
}

pub fn set_left_out(surface_id: Int, is_left_out: Bool) {
  in_scheme = @scheme_id
  change_room(it => it.set_left_out(in_scheme, surface_id, is_left_out))
}

// The copy is put in view, ready to be changed.
pub fn copy_scheme() {
  original = @scheme_id
  change_room(it => _ = it.copy_scheme(original))
  @wanted_scheme = @room?.schemes.keys().last()
}

pub fn replace_project(next: Project, origin: Origin) {
  differs = next != @project
  is_same_job = change(it => it.replace_with(next, origin))
  if differs and not is_same_job { @opening += 1 }
  (@wanted_room, @wanted_scheme) = (none, none)
}

// Removes the slot's unreadable text. Unless the example is only standing in, the open project
// isn't saved anywhere, so it takes the text's place.
pub fn empty_slot() {
  (unsaved, steps) = (copy @store.found, copy @history)
  _ = Storage.set(:unsent, project_key, none)
  if unsaved is some(project) { @store.set(project) }

  // The slot takes the removal for another tab's change.
  @history = steps
}

pub fn undo() {
  var version = version_of(@project)
  if @history.undo(edit version) { go_to(version) }
}

pub fn redo() {
  var version = version_of(@project)
  if @history.redo(edit version) { go_to(version) }
}

fn version_of(take project: Project) -> Version {
  Version { project, last_step: @last_step, opening: @opening }
}

fn go_to(version: Version) {
  var next = version.project
  if version.opening == @opening { next.reserve_codes_of(@project) }
  (@last_step, @opening) = (version.last_step, version.opening)
  @store.set(next)
}
