// The project as a whole: its name and units, and saving it to a file or opening another.
import browser
import icons { Icon }
import json
import uploads
import widgets/dialog
import widgets/menus
import widgets/toasts
import ../example { example_project }
import ../project { Origin, Project }
import ../studio
import ../units { Units }
import ./rename { Rename }

pub view ProjectMenu() {
  var is_renaming = false

  <uploads.FileButton
    class="ghost icon"
    aria-label="Open a project file"
    data-tip="Open a project file"
    accept=".json"
    multiple={false}
    on.files={for file in value { open_file(file) }}
  >
    <Icon name={icons.folder_open}/>
  </uploads.FileButton>
  <menus.Menu class="ghost" aria-label="Project">
    view label() {
      <span class="wide-only">"Project"</span><Icon name={icons.chevron_down}/>
    }
    <menus.MenuItem on.click={@is_renaming = true}>"Rename project"</menus.MenuItem>
    <menus.MenuItem on.click={save_file()}>"Save to a file"</menus.MenuItem>
    <hr/>
    for units in Units.all {
      <menus.RadioItem
        checked={units == studio.units}
        on.click={studio.change(it => it.units = units)}
      >
        {units.label}
      </menus.RadioItem>
    }
    <hr/>
    <menus.MenuItem
      on.click={await switch_to(Project("Untitled project", studio.units), :built_in)}
    >
      "Start a new project"
    </menus.MenuItem>
    <menus.MenuItem on.click={await switch_to(example_project(), :built_in)}>
      "Open the example"
    </menus.MenuItem>
  </menus.Menu>
  if @is_renaming {
    <Rename
      what="project"
      topic={:project}
      initial={studio.project.name}
      on.rename={studio.change(it => it.name = copy value)}
      on.close={@is_renaming = false}
    />
  }
}

fn save_file() {
  Files.download(File([json.encode(studio.project)], "{studio.project.name}.json"))
}

action open_file(file: File) {
  queue if running

  text = await Files.read_text(file) else ""
  match json.try_decode<Project>(text) {
    some(project) => await switch_to(project, :file)
    none => toasts.show("That isn't a project file from this page, or it's damaged.", kind: :error)
  }
}

// The browser keeps only one project, and Undo doesn't outlast a reload, so this does ask first.
// If another tab has opened a different project meanwhile, it asks about that one.
fn switch_to(project: Project, origin: Origin) {
  loop {
    name = copy studio.project.name
    if not await confirm_replacing(name) { return }
    if studio.project.name == name { break }
  }

  studio.replace_project(project, origin)
}

fn confirm_replacing(name: Str) -> Bool {
  detail = "This browser keeps one project at a time. To keep “{name}”, cancel and save it to a file first."
  await dialog.confirm("Replace “{name}”?", detail: detail, accept: "Replace", is_destructive: true)
}
