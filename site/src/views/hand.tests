import test_tabs { BrowserTab, css, wait }
import ../helpers/page { enter_size, in_picker, open_project, tiles_of }
import ../helpers/projects { small_flat }

with test_tabs

fn hold_over(tab: BrowserTab, block: Str, target: Str) {
  tab.point_at(block, 20.0, 20.0)
  tab.pointer_down()
  tab.point_at(block, 35.0, 35.0)
  tab.point_at(target, 20.0, 20.0)
}

test "a drop on a tile changes all its surfaces, and a drop on a row changes one" {
  tab = open_project(small_flat())
  tab.drag("Ochre", "Change W1 Oak parquet")
  expect tab.texts(css(".details .finish"))[..3] == ["P3 Ochre", "P1 Sage", "P3 Ochre"]
  tab.drag("Forest", "Edit Shelves")
  expect tab.texts(css(".details .finish"))[..3] == ["P3 Ochre", "P1 Sage", "P4 Forest"]
  tab.drag("Putty", css(".enlarged"))
  expect tiles_of(tab).has("P5 Putty, 0.20%") and tab.count(css("dialog")) == 0
}

test "a drop on the landing asks for a surface, and adds nothing if that's canceled" {
  tab = open_project(small_flat())
  for _ in 0..2 {
    tab.drag("Ochre", css(".landing"))
    expect tab.is_visible("New surface in Ochre")
    tab.click("Cancel")
  }

  expect tab.is_disabled("Undo")

  tab.drag("Forest", css(".landing"))
  tab.type("Name", "Dado")
  enter_size(tab, "Part 1", "12.5", "1")
  tab.click("Save")
  expect tiles_of(tab).has("P3 Forest, 20.0%")
}

test "a drag lights up what it would change, and changes nothing if it's given up" {
  tab = open_project(small_flat())
  hold_over(tab, "Ochre", "Change W1 Oak parquet")
  expect tab.texts(css("li.lit b")) == ["Floor", "Shelves"] and tab.count(css(".in-hand")) == 1
  tab.press("escape")
  tab.pointer_up()

  hold_over(tab, "Ochre", "Ochre")
  tab.pointer_up()
  expect tab.is_disabled("Undo") and tab.count(css(".in-hand, dialog")) == 0
}

test "a material that's undone in the middle of its drag changes nothing, then or later" {
  tab = open_project(small_flat())
  tab.drag("Ochre", "Edit Shelves")
  hold_over(tab, css(".block[aria-label^=P3]"), "Edit Walls")
  tab.press("ctrl+z")
  tab.pointer_up()
  expect tab.texts(css(".details .finish"))[..3] == ["W1 Oak parquet", "P1 Sage", "W1 Oak parquet"]
  tab.drag("Forest", "Edit Floor")
  expect tab.texts(css(".details .finish"))[..3] == ["P4 Forest", "P1 Sage", "W1 Oak parquet"]
}

test "a click on a tile does the same as a drop, for those who can't drag" {
  tab = open_project(small_flat())
  tab.click("Change W1 Oak parquet")
  expect tab.is_visible("Material for Floor, Shelves")
  tab.click(in_picker("Cherry"))
  expect tiles_of(tab).has("W2 Cherry, 30.0%")
}

test "a finger that rests on a block can drag it, unless the browser takes the touch away" {
  tab = open_project(small_flat(), has_touch: true)
  for is_interrupted in [true, false] {
    tab.finger_down("Ochre", 20.0, 20.0)
    wait(1s)
    tab.finger_move("Change P1 Sage", 60.0, 60.0)
    if is_interrupted { tab.cancel_touch() } else { tab.finger_up() }
    expect tiles_of(tab).has("P3 Ochre, 60.0%") != is_interrupted
    expect tab.count(css(".in-hand, dialog")) == 0
  }
}
