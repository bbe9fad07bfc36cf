// Measures boards as the browser lays them out, wherever they're shown.
import test_tabs { BoundingBox, BrowserTab, css }
import ../catalog { Block }
import ../helpers/geometry { gap_between, inset, is_within, overlap, slack }
import ../helpers/page { open_project }
import ../helpers/projects { add_surface }
import ../project { Project }
import ../room { Room }
import ../stems { Point }

with test_tabs

// `times` is what its callout should say, if it should have one.
data Expected { code: Text, percent: F64, times: Text? = none }

// The salon has 100 m², so a square meter is 1% of it. Its nine accents need three rows, and run
// from just under 1% down to a square centimeter. Scheme B paints the floor and the trim as the
// walls.
fn salon() -> Project {
  var project = Project("Salon", :metric), room = Room("Salon")
  surfaces: List<(Block, Int, Int)> = [
    (:sage, 2000, 300), (:oak, 600, 400), (:rust, 600, 200), (:chalk, 100, 100),
    (:walnut, 99, 100), (:moss, 80, 100), (:carrara, 50, 100), (:brass, 40, 100),
    (:ochre, 20, 100), (:fern, 10, 80), (:copper, 10, 29), (:nero, 9, 1), (:steel, 1, 1),
  ]

  for (block, width, height) in surfaces {
    id = add_surface(edit project, edit room, block.label, (width, height), block)
    room.set_neighbors(id, [1, id - 1])
  }

  room.set_finishes(room.copy_scheme(room.chosen_id), [2, 5], room.chosen().finishes[1])
  _ = project.add_room(room)
  project
}

// A callout can fill 2.04% of the board, so each is enlarged by as many whole times as fit in that.
const scheme_a: List<Expected> = [
  Expected { code: "P1", percent: 60.0 },
  Expected { code: "W1", percent: 24.0 },
  Expected { code: "F1", percent: 12.0 },
  Expected { code: "P2", percent: 1.0 },
  Expected { code: "W2", percent: 0.99, times: "2" },
  Expected { code: "F2", percent: 0.8, times: "2" },
  Expected { code: "S1", percent: 0.5, times: "4" },
  Expected { code: "M1", percent: 0.4, times: "5" },
  Expected { code: "P3", percent: 0.2, times: "10" },
  Expected { code: "F3", percent: 0.08, times: "25" },
  Expected { code: "M2", percent: 0.029, times: "70" },
  Expected { code: "S2", percent: 0.0009, times: "2,268" },
  Expected { code: "M3", percent: 0.0001, times: "20,416" },
]

const scheme_b: List<Expected> =
  [Expected { code: "P1", percent: 84.99 }] + scheme_a[2..4] + scheme_a[5..]

fn expect_area(box: BoundingBox, wanted: F64) {
  expect (box.width * box.height - wanted).abs() <= slack * (box.width + box.height)
}

fn expect_clear(boxes: [BoundingBox]) {
  for later, box in boxes {
    for other in boxes[..later] {
      (across, down) = overlap(box, other)
      expect min(across, down) <= slack
    }
  }
}

// `place` is a selector for the board's paper. `swatches` are in the order of their surfaces.
fn expect_to_scale(tab: BrowserTab, place: Str, swatches: [Expected]) {
  figure = tab.bounding_box(css("{place} .figure"))
  board = BoundingBox { ..figure, height: figure.width * 2.0 / 3.0 }
  one_percent = board.width * board.height / 100.0
  paper = tab.bounding_box(css(place))
  expect is_within(figure, paper)

  // It's the cloth that's measured, since that's what a client sees.
  tiles = swatches.map(it => {
    tab.bounding_box(css("{place} .tile[aria-label^='{it.code} '] .cloth{drawn_in(it.code)}"))
  })

  expect tab.count(css("{place} .tile")) == swatches.size
  expect_clear(tiles)
  for at, it in swatches {
    expect is_within(tiles[at], board)
    expect_area(tiles[at], it.percent * one_percent)
  }

  // Each code is written on its own swatch.
  labeled = tab.texts(css("{place} .tag b"))
  expect labeled == swatches.filter(it => it.times is none).map(it => it.code)
  for at, tag in tab.bounding_boxes(css("{place} .tag")) {
    middle = BoundingBox {
      x: tag.x + tag.width / 2.0,
      y: tag.y + tag.height / 2.0,
      width: 0.0,
      height: 0.0,
    }

    expect is_within(middle, tiles[position_of(labeled[at], swatches)])
  }

  codes = tab.texts(css("{place} .callout b"))
  expect codes.sorted() == swatches.filter(it => it.times is not none).map(it => it.code).sorted()
  said = tab.texts(css("{place} .callout em"))
  squares = tab.bounding_boxes(css("{place} .enlarged .cloth"))
  labels = tab.bounding_boxes(css("{place} .callout em"))
  pins = tab.bounding_boxes(css("{place} .pin"))
  leaders = tab.bounding_boxes(css("{place} .leader"))
  for at, code in codes {
    position = position_of(code, swatches)
    times = swatches[position].times else panic("it has a callout")
    expect tab.texts(css("{place} .callout{drawn_in(code)} b")) == [code]
    expect said[at] == "Enlarged ×{times} in area"
    factor = times.replace(",", "").to_float() else panic("it's a number")
    expect_area(squares[at], factor * swatches[position].percent * one_percent)
    expect is_within(squares[at], figure) and is_within(labels[at], paper)
    expect is_within(inset(pins[at], pins[at].width / 2.0), inset(tiles[position], -slack))
    expect inset(leaders[at], -1.0).overlaps(squares[at])
  }

  // Nothing covers a callout, or the words that say how much it's enlarged.
  others =
    tab.bounding_boxes(css("{place} :is(.callout b, .neighbors, .key li, .proportion-note, .tone)"))
  expect_clear([board] + squares + labels + others)
  expect not tab.overflows_horizontally(css("{place} .callout p"))
}

// A selector for what has this material's pattern in it.
fn drawn_in(code: Str) -> Text {
  kind = "PWFSM".find(code[0]) else panic("{code} isn't a code")
  ":has([fill='url(#material-{kind}-{code[1..]})'])"
}

fn position_of(code: Str, swatches: [Expected]) -> Int {
  swatches.find_where(it => it.code == code) else panic("{code} isn't in this scheme")
}

test "three rows of callouts are to scale on the Design screen" {
  set_time_limit(120s)
  tab = open_project(salon())
  expect Set.of(tab.bounding_boxes(css(".enlarged")).map(it => it.y.to_fixed(0))).size == 3
  expect_to_scale(tab, ".stage .paper", scheme_a)
}

test "each scheme in Compare is to its own scale" {
  set_time_limit(120s)
  tab = open_project(salon())
  tab.click("Compare")
  expect_to_scale(tab, "section[aria-label='Scheme A']", scheme_a)
  expect_to_scale(tab, "section[aria-label='Scheme B']", scheme_b)
}

// The widths are those of A4 and of US Letter, in landscape and less their margins.
test "the chosen scheme is to scale under the print styles" {
  set_time_limit(120s)
  tab = open_project(salon())
  tab.click("Print")
  tab.resize(each(1039, 973), 720)
  tab.set_printing(true)
  expect_to_scale(tab, ".room-sheet", scheme_a)

  tab.set_printing(false)
  tab.click("Compare")
  tab.click("Choose Scheme B")
  tab.click("Print")
  tab.set_printing(true)
  expect_to_scale(tab, ".room-sheet", scheme_b)
}

test "a board is to scale on a small phone" {
  set_time_limit(120s)
  tab = open_project(salon())
  tab.resize(320, 740)
  tab.reload()
  expect_to_scale(tab, ".stage .paper", scheme_a)
}

fn points_of(path: Str) -> List<Point> {
  path[1..].split('L').list().map(pair => {
    numbers = pair.words().list().filter_map(it => (1000.0 * try it.to_float()).round().to_int())
    Point { x: numbers[0], y: numbers[1] }
  })
}

test "no two of six trims' lines cross or touch as they're drawn" {
  var project = Project("Trims", :metric), room = Room("Hall")
  _ = add_surface(edit project, edit room, "Walls", (1000, 500), :chalk)
  for block in [Block.sage, :ochre, :forest, :putty, :plaster, :butter] {
    _ = add_surface(edit project, edit room, "{block.label} trim", (30, 30), block)
  }

  _ = project.add_room(room)
  tab = open_project(project)
  expect tab.count(css(".leader")) == 6
  lines = List.filled_by(6, at => {
    points_of(
      tab.attribute(css("path:nth-of-type({2 * at + 2}).leader"), "d") else panic("it has a path")
    )
  })

  for later, line in lines {
    for other in lines[..later] { expect gap_between(line, other) >= 10.0 }
  }
}
