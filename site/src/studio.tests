import test_tabs { BrowserTab, css }
import ./helpers { open_project, small_flat }

with test_tabs

fn paint_walls(tab: BrowserTab, name: Str) {
  tab.click("Choose a material for Walls")
  tab.click(css(".picker [aria-label$='{name}']"))
}

fn walls(tab: BrowserTab) -> Text { tab.texts(css(".details .finish"))[1] }

test "a code that may have been printed isn't given to another material after Undo" {
  tab = open_project(small_flat())
  paint_walls(tab, "Ochre")
  expect walls(tab) == "P3 Ochre"
  tab.click("Undo")
  tab.reload()
  paint_walls(tab, "Forest")
  expect walls(tab) == "P4 Forest"
}
