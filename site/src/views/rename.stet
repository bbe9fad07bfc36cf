import widgets/dialog

// Asks for a new name for the project, a room or a scheme.
pub view Rename(what: Str, initial: Str, on.rename: Text, on.close) {
  var name: Text = initial

  fn submit() {
    on.rename(@name.trim())
    on.close()
  }

  <dialog.Dialog aria-label="Rename {what}" on.close={on.close()}>
    <form on.submit={submit()}>
      <h2>"Rename {what}"</h2>
      <label>"Name" <input autofocus maxlength="60" value={edit @name}/></label>
      <footer>
        <button type="button" on.click={on.close()}>"Cancel"</button>
        <button class="primary" disabled={@name.is_blank()}>"Rename"</button>
      </footer>
    </form>
  </dialog.Dialog>
}
