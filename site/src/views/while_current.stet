// Every dialog that changes the project has its controls in this.
import ../studio
import ../topic { Topic }

// Turns the controls off while the topic isn't as it was when they appeared. What's typed stays.
pub view WhileCurrent(topic: Topic, children: view(), on.close) {
  var at_first = studio.sight

  live is_stale = not @at_first.agrees_with(studio.sight, topic)

  if @is_stale {
    <div class="alert warning" role="alert">
      <p>
        "The project has changed under this form, perhaps in another tab, so it can't be saved. Close it and open it again."
      </p>
      <button type="button" autofocus on.click={on.close()}>"Close this form"</button>
    </div>
  }
  <fieldset disabled={@is_stale}>children()</fieldset>
}
