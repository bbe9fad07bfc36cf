// On paper, the heading is repeated on every page that the rest runs on to, so that a loose page
// says what it belongs to. On screen, this adds nothing to the layout.
pub view RunningHead(heading: view(), children: view()) {
  <div class="run">
    <div class="head"><div>heading()</div></div>
    <div class="rest">children()</div>
  </div>
}
