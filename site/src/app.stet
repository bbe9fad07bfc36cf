// A builder of presentation boards, whose swatches are sized by how much of the room they cover.
import icons { Icon }
import widgets/dialog
import widgets/shortcuts { Command, Listener }
import widgets/tabs
import widgets/toasts
import widgets/tooltips
import ./drawing/patterns { Definitions }
import ./set_aside
import ./studio
import ./views/compare { Compare }
import ./views/design { Design }
import ./views/print { Print }
import ./views/project_menu { ProjectMenu }
import ./views/rooms { Rooms }
import ./views/schedule_table { Schedule }
import ./views/unreadable { UnreadableNotice }

// Only the menu that asks first can put another project in place of the open one.
claim before studio.replace_project(_, _) { dialog.confirm returned true }

// Nothing that the page couldn't read is discarded without a yes.
claim before set_aside.discard(_) { dialog.confirm returned true }
claim before studio.empty_slot() { dialog.confirm returned true }

table Screen | label: Str {
  design     | "Design"
  compare    | "Compare"
  schedule   | "Schedule"
  print      | "Print"
}

type Shortcut = undo | redo | print

const commands: List<Command<Shortcut>> = [
  Command { id: :undo, label: "Undo", keys: "mod+z" },
  Command { id: :redo, label: "Redo", keys: "mod+shift+z" },
  Command { id: :redo, label: "Redo", keys: "mod+y" },
  Command { id: :print, label: "Print boards", keys: "mod+p" },
]

var screen = Screen.design
var listener = Listener()

fn run(shortcut: Shortcut) {
  match shortcut {
    :undo => studio.undo()
    :redo => studio.redo()
    :print => print_boards()
  }
}

action print_boards() {
  skip if running

  @screen = :print
  await next_draw()
  Window.print()
}

view Page() {
  <div class="app light" on.keydown={if @listener.press(event, commands) is some(it) { run(it) }}>
    <Definitions library={studio.library}/>
    <TopBar/>
    <main>
      <tabs.Panel id="screens" class="screen">
        <UnreadableNotice/>
        <CurrentScreen/>
      </tabs.Panel>
    </main>
    <dialog.ConfirmDialog/>
    <toasts.ToastList/>
    <tooltips.Tooltips/>
  </div>
}

view TopBar() {
  <header class="top">
    <h1><span class="mark"></span><span class="title">{studio.project.name}</span></h1>
    <tabs.Tabs
      id="screens"
      class="pills"
      aria-label="Screens"
      items={Screen.all}
      selected={@screen}
      on.select={@screen = value}
    >
      view label(it) { {it.label} }
    </tabs.Tabs>
    <div class="tools">
      <button
        class="ghost icon"
        aria-label="Undo"
        data-tip="Undo"
        disabled={not studio.can_undo}
        on.click={studio.undo()}
      >
        <Icon name={icons.undo_2}/>
      </button>
      <button
        class="ghost icon"
        aria-label="Redo"
        data-tip="Redo"
        disabled={not studio.can_redo}
        on.click={studio.redo()}
      >
        <Icon name={icons.redo_2}/>
      </button>
      <ProjectMenu/>
    </div>
  </header>
}

view CurrentScreen() {
  match @screen {
    :design => <Rooms>
      view body(id, room) {
        <Design key={id} room={room} scheme_id={studio.scheme_id}/>
      }
    </Rooms>
    :compare => <Rooms>
      view body(id, room) {
        <Compare key={id} room={room} on.edit={@screen = :design}/>
      }
    </Rooms>
    :schedule => <Schedule/>
    :print => <Print/>
  }
}
