import json

const wall = Piece { width: 40_000, height: 25_000 }

test "doors and windows are subtracted, each as many times as it occurs" {
  door = Opening { kind: :door, size: Piece { width: 8000, height: 20_000 } }
  windows = Opening { kind: :window, size: Piece { width: 10_000, height: 12_000, count: 2 } }
  walls = Measure.of([Piece { ..wall, count: 2 }], [door, windows]) else panic("the openings fit")

  // 2 × 10 m², less 1.6 m² and 2 × 1.2 m², is 16 m².
  expect walls.net_area() == 16 * 10_000 * 10_000
}

test "a surface with nothing left is refused" {
  expect Measure.of([]) is none
  expect Measure.of([wall], [Opening { kind: :window, size: wall }]) is none
}

test "a saved surface with nothing left isn't loaded" {
  piece = `{"width": 100, "height": 100}`
  saved = `{"pieces": [PIECE], "openings": [{"kind": "door", "size": {"width": 50, "height": 100}}]}`.replace(
    "PIECE",
    piece,
  )
  expect json.try_decode<Measure>(saved) is not none
  expect json.try_decode<Measure>(saved.replace("50", "100")) is none
}
