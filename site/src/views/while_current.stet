// Every dialog that changes the project has its controls in this.
import ../studio
import ../topic { Topic }

// Tells whether the topic is still as it was when the view that uses this appeared.
pub helper watch_topic(topic: Topic) {
  var at_first = studio.sight

  pub live is_current = @at_first.agrees_with(studio.sight, topic)
}

// Turns the controls off while the topic isn't as it was when they appeared. What's typed stays.
pub view WhileCurrent(topic: Topic, children: view(), on.close) {
  live watch = watch_topic(topic)

  if not @watch.is_current {
    <div class="alert warning" role="alert">
      <p>
        "The project has changed under this form, perhaps in another tab, so it can't be saved. Close it and open it again."
      </p>
      <button type="button" autofocus on.click={on.close()}>"Close this form"</button>
    </div>
  }
  <fieldset disabled={not @watch.is_current}>children()</fieldset>
}
