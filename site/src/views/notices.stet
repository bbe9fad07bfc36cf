// Deleting part of a project asks no questions. It says what went, and offers to bring it back.
import widgets/toasts
import ../studio

pub action offer_undo(message: Text) {
  restart if running

  deletion = studio.last_step
  if not await toasts.show_with_button(message, "Bring back") { return }

  // Otherwise the button would undo some later change, and not the one that it names.
  if studio.last_step == deletion and studio.can_undo {
    studio.undo()
  } else {
    toasts.show("The project has changed since then. Use Undo to step back through the changes.")
  }
}
