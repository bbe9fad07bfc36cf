import widgets/dialog
import ../topic { Topic }
import ./while_current { WhileCurrent }

// Asks for a new name for the project, a room or a scheme.
pub view Rename(what: Str, topic: Topic, initial: Str, on.rename: Text, on.close) {
  var name: Text = initial

  fn submit() {
    on.rename(@name.trim())
    on.close()
  }

  <dialog.Dialog aria-label="Rename {what}" on.close={on.close()}>
    <WhileCurrent topic={topic} on.close={on.close()}>
      <form on.submit={submit()}>
        <h2>"Rename {what}"</h2>
        <label>"Name" <input autofocus maxlength="60" value={edit @name}/></label>
        <footer>
          <button type="button" on.click={on.close()}>"Cancel"</button>
          <button class="primary" disabled={@name.is_blank()}>"Rename"</button>
        </footer>
      </form>
    </WhileCurrent>
  </dialog.Dialog>
}
