// Working the page as a designer does, and reading back what it shows.
import json
import test_tabs { BrowserTab, css, open_blank_tab }
import ../project { Project }

pub fn open_project(project: Project, has_touch: Bool = false) -> BrowserTab {
  tab = open_blank_tab()
  if has_touch { tab.add_touch_screen() }
  tab.visit("/")
  tab.resize(1440, 900)
  tab.store(:unsent, "project", json.encode(project))
  tab.reload()
  tab
}

// What each tile says to a screen reader, in alphabetical order.
pub fn tiles_of(tab: BrowserTab) -> List<Text> {
  List
    .filled_by(tab.count(css(".tile")), at => tab.name_of(css(".tile:nth-child({at + 1})")))
    .sorted()
}

// Where the den's four tiles are, on the first board that shows.
pub fn arrangement_of(tab: BrowserTab) -> List<List<Text>> {
  List.filled_by(4, at => {
    tile = css(":is(.stage, [aria-label=Den], [aria-label='Scheme B']) .tile:nth-child({at + 1})")
    style = tab.attribute(tile, "style") else panic("a tile has a place")
    style.split(';').list().map(it => Text(it.trim())).sorted()
  })
}
