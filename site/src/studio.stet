// The open project, which is saved in the browser, and which of its rooms and schemes is in view.
import storage
import ./example { example_project }

live store = storage.slot("project", example_project(), area: :unsent)

pub live project = @store.value
pub live library = @project.library
pub live units = @project.units

pub live room = @project.rooms.values().first()
