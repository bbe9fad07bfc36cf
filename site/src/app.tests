import test_tabs { css, open_tab }
import ./helpers/page { leave_bare, open_project, tiles_of }
import ./helpers/projects { crowded_flat, small_flat }

with test_tabs

test "the first visit shows the example, with all its neighbors together" {
  tab = open_tab("/")
  expect tab.count(css(".tile")) == 10

  // The walls are 50.76 m², less 13.13 m² of openings, in a room of 101.12 m².
  expect tiles_of(tab).has("P1 Plaster pink, 37.2%")
  expect tiles_of(tab).has("W1 Oak parquet, 14.5%")
  expect tab.texts(css(".areas")) == ["14.64 m² in view 21.84 m² to finish"]
  expect tab.is_visible("Warm plaster · 101.12 m² in view, shown in proportion")
  expect tab.is_visible("Materials that meet in the room are side by side: 10 of 10 pairs.")
}

test "the keys undo, redo and print" {
  tab = open_project(small_flat())
  leave_bare(tab, "Sofa")
  tab.press("ctrl+z")
  expect tiles_of(tab).has("F1 Rust velvet, 9.8%")
  tab.press("ctrl+shift+z")
  expect tiles_of(tab).has("Sofa (no material), 9.8%")
  tab.press("ctrl+p")
  expect tab.count(css(".room-sheet")) == 2
}

test "every screen fits a phone, and still says what's enlarged" {
  tab = open_project(crowded_flat())
  tab.resize(360, 740)
  for name in ["Schedule", "Compare", "Print", "Design"] {
    tab.click(name)
    expect not tab.overflows_horizontally(css("html"))
  }

  expect tab.texts(css(".callout em")).count(it => it.starts_with("Enlarged ×")) == 9
}

test "random use never breaks the page" {
  set_time_limit(120s)
  tab = open_project(small_flat())
  tab.run_random_steps(120)
}
