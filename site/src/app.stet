// A builder of presentation boards, whose swatches are sized by how much of the room they cover.
import icons { Icon }
import widgets/tabs
import widgets/toasts
import ./drawing/patterns { Definitions }
import ./studio
import ./views/compare { Compare }
import ./views/design { Design }
import ./views/print { Print }
import ./views/rooms { Rooms }
import ./views/schedule_table { Schedule }

table Screen | label: Str {
  design     | "Design"
  compare    | "Compare"
  schedule   | "Schedule"
  print      | "Print"
}

var screen = Screen.design

view Page() {
  <div class="app light">
    <Definitions library={studio.library}/>
    <header class="top">
      <h1><span class="mark"></span>{studio.project.name}</h1>
      <tabs.Tabs
        id="screens"
        class="pills"
        aria-label="Screens"
        items={Screen.all}
        selected={@screen}
        on.select={@screen = value}
      >
        view label(it) { {it.label} }
      </tabs.Tabs>
      <div class="tools">
        <button
          class="ghost icon"
          aria-label="Undo"
          disabled={not studio.can_undo}
          on.click={studio.undo()}
        >
          <Icon name={icons.undo_2}/>
        </button>
        <button
          class="ghost icon"
          aria-label="Redo"
          disabled={not studio.can_redo}
          on.click={studio.redo()}
        >
          <Icon name={icons.redo_2}/>
        </button>
      </div>
    </header>
    <main>
      <tabs.Panel id="screens" class="screen">
        match @screen {
          :design => <Rooms>
            view body(id, room) {
              <Design key={id} room={room} scheme_id={studio.scheme_id}/>
            }
          </Rooms>
          :compare => <Rooms>
            view body(id, room) {
              <Compare key={id} room={room} on.edit={@screen = :design}/>
            }
          </Rooms>
          :schedule => <Schedule/>
          :print => <Print/>
        }
      </tabs.Panel>
    </main>
    <toasts.ToastList/>
  </div>
}
