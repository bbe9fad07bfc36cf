import test_tabs { BoundingBox, css }
import ../helpers/geometry { inset }
import ../helpers/page { arrangement_of, open_project, tiles_of }
import ../helpers/projects { knot, small_flat }

with test_tabs

fn area(box: BoundingBox) -> F64 { box.width * box.height }

test "the board has a tile for each material, with the door left out of the walls" {
  tab = open_project(small_flat())
  expect tiles_of(tab)
    == ["F1 Rust velvet, 9.8%", "M1 Aged brass, 0.20%", "P1 Sage, 60.0%", "W1 Oak parquet, 30.0%"]
  expect tab.is_visible("Scheme A · 50.00 m² in view, shown in proportion")
  expect tab.texts(css(".tag b")).sorted() == ["F1", "P1", "W1"]
  expect tab.texts(css(".tag .share")).sorted() == ["30.0%", "60.0%", "9.8%"]

  tab.click("Hall")
  expect tiles_of(tab) == ["P2 Chalk, 75.0%", "W1 Oak parquet, 25.0%"]
  expect tab.is_visible("No two of these materials are noted as meeting.")
}

test "the tiles and the callout measure on screen what their labels say" {
  tab = open_project(small_flat())
  width = tab.bounding_box(css(".figure")).width
  board = width * width * 2.0 / 3.0
  for (code, share) in [("P1", 0.6), ("W1", 0.3), ("F1", 0.098), ("M1", 0.002)] {
    expect (area(tab.bounding_box(css(".tile[aria-label^={code}]"))) / board / share - 1.0).abs()
      < 0.01
  }

  expect tab.texts(css(".callout p > *"))
    == ["M1", "Aged brass", "0.20% of room", "Enlarged ×10 in area"]
  expect (area(tab.bounding_box(css(".enlarged"))) / board / 0.02 - 1.0).abs() < 0.01
  expect tab.attribute(css(".enlarged rect"), "fill") == "url(#material-4-1)"
  expect tab.bounding_box(css(".pin")).overlaps(tab.bounding_box(css(".tile[aria-label^=M1]")))
}

test "a board stays as it is until it's rearranged, and that can be undone" {
  tab = open_project(small_flat())
  first = arrangement_of(tab)
  tab.reload()
  expect arrangement_of(tab) == first
  tab.click("Rearrange")
  expect arrangement_of(tab) != first
  expect tab.is_visible("Materials that meet in the room are side by side: 3 of 3 pairs.")
  tab.click("Undo")
  expect arrangement_of(tab) == first and tab.is_disabled("Undo")
}

test "of four materials that all meet, the two that are drawn apart are the two that are listed" {
  tab = open_project(knot())
  expect tab.is_visible("5 of 6 pairs side by side. These meet in the room, but not on the board:")
  [listed] = tab.texts(css(".neighbors li")) else panic("one pair is listed")
  boxes = listed.split_text(" and ")
    .list()
    .map(it => tab.bounding_box(css(".tile[aria-label^={it[..2]}]")))
  expect not inset(boxes[0], -2.0).overlaps(boxes[1])

  tab.click("Show joins")
  expect (tab.count(css(".stitch")), tab.count(css(".missed"))) == (5, 1)

  // Each stitch lies across the edge between two tiles.
  tiles = tab.bounding_boxes(css(".tile"))
  for stitch in tab.bounding_boxes(css(".stitch")) {
    inked = BoundingBox { ..stitch, width: max(stitch.width, 1.0), height: max(stitch.height, 1.0) }
    expect tiles.count(it => it.overlaps(inked)) == 2
  }
}
