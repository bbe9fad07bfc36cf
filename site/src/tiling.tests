const space = Rect { left: 0, top: 0, right: 120, bottom: 80 }

test "the cut with the lowest rank goes right across" {
  cuts = [Cut { rank: 9, is_upright: false }, Cut { rank: 2, is_upright: true }]
  expect tile(space, [1, 3, 8], cuts) == [
    Rect { left: 0, top: 0, right: 40, bottom: 20 },
    Rect { left: 0, top: 20, right: 40, bottom: 80 },
    Rect { left: 40, top: 0, right: 120, bottom: 80 },
  ]
}

test "tiles that share an edge touch, and those that share a corner don't" {
  across = Cut { rank: 1, is_upright: false }
  tiles = tile(space, [1, 1, 1, 1], [across, Cut { rank: 0, is_upright: true }, across])
  expect tiles.map(other => tiles[0].touches(other)) == [false, true, true, false]
}

test "large tiles that barely share an edge don't touch, and a sliver's tip doesn't either" {
  left = Rect { left: 0, top: 0, right: 500_000, bottom: 400_000 }
  expect not left.touches(Rect { left: 500_000, top: 399_000, right: 900_000, bottom: 800_000 })
  expect not left.touches(Rect { left: 500_000, top: 399_000, right: 900_000, bottom: 400_000 })
  expect left.touches(Rect { left: 500_000, top: 0, right: 501_000, bottom: 400_000 })
  expect left.touches(Rect { left: 500_000, top: 0, right: 501_000, bottom: 1000 })
}
