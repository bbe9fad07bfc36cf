// The patterns of paint, wood, stone and metal.
import math { tau }
import random { Rng }
import ./sketch { Ink, Sketch, between, box, point, ring }

pub fn matte(edit rng: Rng) -> Sketch {
  var it = Sketch { width: 110.0, height: 110.0 }
  it.stroke(:detail, 0.2, 1.0, it.scatter(edit rng, 170, 2.0, _ => "h.4"))
  it
}

// Many faint, broad strokes that cross, as a limewash brush leaves them.
pub fn limewash(edit rng: Rng) -> Sketch {
  var it = Sketch { width: 520.0, height: 460.0 }
  for coat in 0..22 {
    strokes = it.scatter(edit rng, 9, 170.0, dice => {
      (across, down) = (between(edit dice, 40.0, 120.0), between(edit dice, -90.0, 90.0))
      "q{point(across * 0.7, down * 0.1)} {point(across, down)}"
    })

    (ink, opacity) = if coat % 2 == 0 { (Ink.detail, 0.06) } else { (Ink.light, 0.02) }
    it.stroke(ink, opacity, 22.0 + 2.5 * F64(coat), strokes)
  }

  it
}

pub fn paneled() -> Sketch {
  var it = Sketch { width: 54.0, height: 40.0 }
  it.stroke(:detail, 0.9, 2.4, "M26 -2v44")
  it.stroke(:light, 0.16, 1.4, "M28.2 -2v44")
  it
}

data Plank { x: F64, y: F64, width: F64, height: F64 }

// A move along the plank and across it, whichever way it lies.
fn Plank.step(self, along: F64, across: F64) -> Text {
  if @width > @height { point(along, across) } else { point(across, along) }
}

pub fn planks(edit rng: Rng) -> Sketch {
  var boards = List<Plank>()
  for row, start in [0.0, 190.0, 70.0, 250.0, 120.0, 20.0] {
    for x in [start, start + 300.0] {
      boards.push(Plank { x, y: 46.0 * F64(row), width: 300.0, height: 46.0 })
    }
  }

  lay_floor(Sketch { width: 600.0, height: 276.0 }, boards, edit rng)
}

pub fn herringbone(edit rng: Rng) -> Sketch {
  var boards = List<Plank>()
  for step in 0..10 {
    at = 26.0 * F64(step)
    boards.push(Plank { x: at, y: at, width: 130.0, height: 26.0 })
    boards.push(Plank { x: at, y: at + 26.0, width: 26.0, height: 130.0 })
  }

  lay_floor(Sketch { width: 260.0, height: 260.0, degrees: 45 }, boards, edit rng)
}

fn lay_floor(take floor: Sketch, boards: [Plank], edit rng: Rng) -> Sketch {
  outlines = boards.map(it => floor.stamp(it.x, it.y, 300.0, box(it.width, it.height)))
  grain = boards.map(it => floor.stamp(it.x, it.y, 300.0, plank_grain(it, edit rng)))
  vary_tones(edit floor, outlines, edit rng)
  floor.stroke(:detail, 0.3, 0.8, grain.join(""))
  floor.stroke(:detail, 0.8, 1.2, outlines.join(""))
  floor
}

// Lines that wander along a plank. Each goes back to the plank's corner, where the next begins.
fn plank_grain(plank: Plank, edit rng: Rng) -> Text {
  (length, breadth) = (max(plank.width, plank.height), min(plank.width, plank.height))
  var path = ""
  for _ in 0..7 {
    (start, offset) = (between(edit rng, 0.0, length * 0.4), between(edit rng, 2.0, breadth - 2.0))
    (run, bow) = (between(edit rng, 0.5, 1.0) * (length - start), between(edit rng, -4.0, 4.0))
    path.add("m{plank.step(start, offset)}q{plank.step(run / 2.0, bow)} {plank.step(run, 0.0)}")
    path.add("m{plank.step(-start - run, -offset)}")
  }

  path
}

// Makes some of the shapes a little lighter, and some a little darker.
fn vary_tones(edit sketch: Sketch, shapes: [Text], edit rng: Rng) {
  for _ in 0..2 {
    sketch.fill(:light, 0.07, shapes.filter(_ => rng.chance(0.35)).join(""))
    sketch.fill(:shade, 0.05, shapes.filter(_ => rng.chance(0.35)).join(""))
  }
}

pub fn grain(edit rng: Rng) -> Sketch {
  var it = Sketch { width: 440.0, height: 200.0 }
  for (opacity, line, count) in [(0.14, 7.0, 9), (0.3, 1.6, 14), (0.5, 0.7, 30)] {
    lines = List.filled_by(count, _ => {
      y = rng.float() * it.height
      it.stamp(0.0, y, 30.0, wave(it.width, 11.0 * (tau * y / it.height).sin(), 2.5))
    })

    it.stroke(:detail, opacity, line, lines.join(""))
  }

  it
}

// A line that swells and ripples, and ends at the height that it started from.
fn wave(length: F64, swell: F64, ripple: F64) -> Text {
  heights = List.filled_by(33, step => {
    turn = tau * F64(step) / 32.0
    swell * turn.cos() + ripple * (2.0 * turn + swell / 6.0).sin()
  })

  steps = List.filled_by(32, at => "l{length / 32.0} {(heights[at + 1] - heights[at]).to_fixed(2)}")
  "m{point(0.0, heights[0])}{steps.join("")}"
}

pub fn cane() -> Sketch {
  var it = Sketch { width: 20.0, height: 20.0 }
  it.stroke(:detail, 0.4, 0.7, "M0 2h20M0 18h20M2 0v20M18 0v20")
  it.stroke(:light, 0.35, 1.6, "M0 10L10 0 20 10 10 20z")
  it.fill(:detail, 0.9, "M8 5.5h4l2.5 2.5v4l-2.5 2.5h-4l-2.5-2.5v-4z")
  it
}

pub fn marble(edit rng: Rng) -> Sketch {
  var it = Sketch { width: 460.0, height: 420.0 }
  for (strength, count, steps) in [(1.0, 5, 26), (0.55, 14, 10)] {
    veins = it.scatter(edit rng, count, 420.0, dice => {
      List
        .filled_by(
          steps,
          _ => "l{point(between(edit dice, 2.0, 16.0), between(edit dice, -5.0, 15.0))}",
        )
        .join("")
    })

    for (opacity, line) in [(0.05, 30.0), (0.07, 14.0), (0.14, 5.0), (0.55, 1.3)] {
      it.stroke(:detail, opacity * strength, line * strength, veins)
    }
  }

  it
}

pub fn terrazzo(edit rng: Rng) -> Sketch {
  var it = Sketch { width: 230.0, height: 230.0 }
  it.fill(:shade, 0.25, it.scatter(edit rng, 110, 6.0, dice => chip(edit dice, 2.2)))
  it.fill(:light, 0.7, it.scatter(edit rng, 26, 16.0, dice => chip(edit dice, 8.0)))
  it.fill(:detail, 0.4, it.scatter(edit rng, 24, 16.0, dice => chip(edit dice, 7.0)))
  it.fill(:detail, 0.95, it.scatter(edit rng, 16, 22.0, dice => chip(edit dice, 10.0)))
  it
}

fn chip(edit rng: Rng, size: F64) -> Text {
  start = rng.float() * tau
  sides = List.filled_by(4, side => {
    (angle, length) = (start + F64(side) * tau / 5.0, size * between(edit rng, 0.4, 1.5))
    "l{point(length * angle.cos(), length * angle.sin())}"
  })

  "{sides.join("")}z"
}

pub fn zellige(edit rng: Rng) -> Sketch {
  var it = Sketch { width: 280.0, height: 280.0 }
  tiles = List.filled_by(49, at => "M{at % 7 * 40} {at / 7 * 40}{box(40.0, 40.0)}")
  for _ in 0..2 { vary_tones(edit it, tiles, edit rng) }
  it.stroke(:light, 0.14, 3.0, it.scatter(edit rng, 40, 14.0, _ => "q4 -5 10 -6"))
  it.stroke(:detail, 0.85, 1.8, tiles.join(""))
  it
}

pub fn brushed(edit rng: Rng) -> Sketch {
  var it = Sketch { width: 240.0, height: 120.0 }
  for band in 1..=10 { it.stroke(:light, 0.028, 15.0 * F64(band), "M120 -1v122") }
  it.stroke(:detail, 0.35, 0.6, it.scatter(edit rng, 90, 90.0, _ => "h90"))
  it.stroke(:light, 0.25, 0.6, it.scatter(edit rng, 70, 70.0, _ => "h70"))
  it
}

pub fn hammered(edit rng: Rng) -> Sketch {
  var it = Sketch { width: 130.0, height: 130.0 }
  for _ in 0..2 {
    it.fill(:detail, 0.22, it.scatter(edit rng, 34, 9.0, _ => ring(8.0)))
    it.fill(:light, 0.12, it.scatter(edit rng, 34, 8.0, _ => ring(7.0)))
  }

  it.stroke(:light, 0.35, 1.2, it.scatter(edit rng, 50, 12.0, _ => "q5 4 10 -2"))
  it
}
