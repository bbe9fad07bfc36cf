// Working the page as a designer does, and reading back what it shows.
import json
import test_tabs { BrowserTab, TestFile, css, open_blank_tab }
import ../project { Project }

pub fn open_project(project: Project, has_touch: Bool = false) -> BrowserTab {
  tab = open_blank_tab()
  if has_touch { tab.add_touch_screen() }
  tab.visit("/")
  tab.resize(1440, 900)
  store_project(tab, project)
  tab.reload()
  tab
}

// The page takes this for another tab's change.
pub fn store_project(tab: BrowserTab, project: Project, is_heard: Bool = true) {
  tab.store(:unsent, "project", json.encode(project), is_heard: is_heard)
}

pub fn use_menu(tab: BrowserTab, menu: Str, item: Str) {
  tab.click(menu)
  tab.click(item)
}

pub fn start_new_project(tab: BrowserTab) {
  use_menu(tab, "Project", "Start a new project")
  tab.click("Replace")
}

pub fn open_example(tab: BrowserTab) {
  use_menu(tab, "Project", "Open the example")
  tab.click("Replace")
}

pub fn download_project(tab: BrowserTab) -> TestFile {
  use_menu(tab, "Project", "Save to a file")
  tab.downloads().last() else panic("a file is downloaded")
}

// Hands the page a file, and leaves it to ask about that or to refuse it.
pub fn offer_file(tab: BrowserTab, contents: [u8]) {
  tab.add_file("job.json", "application/json", contents)
  tab.type("Open a project file", "job.json")
}

pub fn open_project_file(tab: BrowserTab, contents: [u8]) {
  offer_file(tab, contents)
  tab.click("Replace")
}

// The lines of the spreadsheet, from the Schedule screen, without their quotes.
pub fn download_csv(tab: BrowserTab) -> List<Text> {
  tab.click("Download CSV")
  file = tab.downloads().last() else panic("a file is downloaded")
  file.text().replace("\"", "").lines().map(it => Text(it))
}

// With no sizes, the room has no surfaces.
pub fn add_room(tab: BrowserTab, name: Str, sizes: List<Text> = []) {
  tab.click("Add room")
  tab.type("Name", name)
  for at, size in sizes { tab.type(["Length", "Width", "Height"][at], size) }
  tab.click("Create room")
}

// Opens the form for a new surface and fills it in, but doesn't save it.
pub fn begin_surface(tab: BrowserTab, name: Str, width: Str, height: Str, on: Str? = none) {
  tab.click("Add surface")
  tab.type("Name", name)
  enter_size(tab, "Part 1", width, height)
  if on is some(host) { tab.type("Sits on", host) }
}

pub fn enter_size(tab: BrowserTab, row: Str, width: Str, height: Str) {
  tab.type("{row} width", width)
  tab.type("{row} height", height)
}

pub fn delete_surface(tab: BrowserTab, surface: Str) {
  tab.click("Edit {surface}")
  tab.click("Delete surface")
}

// `label` is a material's whole label, such as "Ochre", or "P3 Ochre" once it has a code.
pub fn in_picker(label: Str) -> Text { css(".picker [aria-label='{label}']") }

pub fn choose_material(tab: BrowserTab, surface: Str, label: Str) {
  tab.click("Choose a material for {surface}")
  tab.click(in_picker(label))
}

pub fn leave_bare(tab: BrowserTab, surface: Str) {
  tab.click("Choose a material for {surface}")
  tab.click("Leave bare")
}

pub fn rooms_of(tab: BrowserTab) -> List<Text> { tab.texts(css("[aria-label=Rooms] [role=tab]")) }

// What the list of surfaces says that this one is finished in.
pub fn material_of(tab: BrowserTab, surface: Str) -> Text {
  [material] =
    tab.texts(css("[aria-label='Edit {surface}'] .finish")) else panic("it's listed once")
  material
}

// What the list gives for each surface: one area, or both where they differ.
pub fn areas_of(tab: BrowserTab) -> List<Text> { tab.texts(css(".details :is(.area, .areas)")) }

// What each tile says to a screen reader, in alphabetical order.
pub fn tiles_of(tab: BrowserTab) -> List<Text> {
  List
    .filled_by(tab.count(css(".tile")), at => tab.name_of(css(".tile:nth-child({at + 1})")))
    .sorted()
}

// Where the den's four tiles are, on the first board that shows.
pub fn arrangement_of(tab: BrowserTab) -> List<List<Text>> {
  List.filled_by(4, at => {
    tile = css(":is(.stage, [aria-label=Den], [aria-label='Scheme B']) .tile:nth-child({at + 1})")
    style = tab.attribute(tile, "style") else panic("a tile has a place")
    style.split(';').list().map(it => Text(it.trim())).sorted()
  })
}
