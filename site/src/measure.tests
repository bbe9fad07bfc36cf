import json
import ./helpers/projects { centimeters }
import ./units { Units, meter }

const wall = centimeters(400, 250)

test "doors and windows are subtracted, each as many times as it occurs" {
  door = Opening { kind: :door, size: centimeters(80, 200) }
  windows = Opening { kind: :window, size: Piece { ..centimeters(100, 120), count: 2 } }
  walls = Measure.of([Piece { ..wall, count: 2 }], [door, windows]) else panic("the openings fit")

  // 2 × 10 m², less 1.6 m² and 2 × 1.2 m², is 16 m².
  expect walls.net_area() == 16 * meter * meter
}

test "a surface with nothing left is refused" {
  expect Measure.of([]) is none
  expect Measure.of([wall], [Opening { kind: :window, size: wall }]) is none
}

test "a saved surface with nothing left isn't loaded" {
  piece = `{"width": 100, "height": 100}`
  saved = `{"pieces": [PIECE], "openings": [{"kind": "door", "size": {"width": 50, "height": 100}}]}`.replace(
    "PIECE",
    piece,
  )
  expect json.try_decode<Measure>(saved) is not none
  expect json.try_decode<Measure>(saved.replace("50", "100")) is none
}

// An earlier version saved this for 12' by 32 1/4".
test "a length that was saved rounded stays as it was, and its form shows that" {
  saved = `{"width":36576,"height":8192,"count":1}`
  piece = json.decode<Piece>(saved)
  expect Units.imperial.squares(piece.area()).to_fixed(4) == "32.2520"
  expect Units.imperial.length_text(piece.height) == `2' 8.252"`
  expect json.encode(piece) == saved
}

test "a size with fractions of an inch is saved in this form" {
  [width, height] = [`32 1/16"`, `63 3/4"`].filter_map(it => Units.imperial.read_length(it))
    else panic("they're lengths")
  saved = `{"width":8143,"height":16192,"count":2,"width_eighths":7,"height_eighths":4}`
  expect json.encode(Piece { width, height, count: 2 }) == saved
  expect json.decode<Piece>(saved) == Piece { width, height, count: 2 }
}

test "a saved side is loaded only if it's a length that could have been typed" {
  for (width, is_loaded) in [
    ("9", false), ("10", true), ("2000000", true), ("2000001", false),
    (`15,"width_eighths":7`, true), (`15,"width_eighths":6`, false),
    (`15,"width_eighths":0`, false), (`15,"width_eighths":8`, false),
  ] {
    piece = json.try_decode<Piece>(`{"height":10,"width":` + width + `}`)
    expect (width, piece is not none) == (width, is_loaded)
  }
}
