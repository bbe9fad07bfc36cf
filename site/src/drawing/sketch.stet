// One repeat of a pattern, as layers of SVG paths. It has no colors of its own, so it suits any.
import random { Rng }

// `detail` is the material's second color. `light` and `shade` are white and black.
pub type Ink = detail | light | shade

// A layer with no `line` width is filled.
pub data Layer { ink: Ink, opacity: F64, line: F64?, path: Text }

// Sizes are in pixels of a board that's 1200 wide.
pub data Sketch { width: F64, height: F64, degrees: Int = 0, layers: List<Layer> = [] }

pub fn Sketch.fill(edit self, ink: Ink, opacity: F64, path: Str) {
  @layers.push(Layer { ink, opacity, line: none, path })
}

pub fn Sketch.stroke(edit self, ink: Ink, opacity: F64, line: F64, path: Str) {
  @layers.push(Layer { ink, opacity, line, path })
}

// Puts a shape, in relative commands, at a point. If it might reach over an edge, it's drawn at the
// opposite edge too, so that the repeats join up.
pub fn Sketch.stamp(self, x: F64, y: F64, reach: F64, shape: Str) -> Text {
  var path = ""
  for across in [x - @width, x, x + @width] {
    for down in [y - @height, y, y + @height] {
      if -reach <= across <= @width + reach and -reach <= down <= @height + reach {
        path.add("M{point(across, down)}{shape}")
      }
    }
  }

  path
}

pub fn Sketch.scatter(
  self,
  edit rng: Rng,
  count: Int,
  reach: F64,
  shape: fn(edit Rng) -> Text,
) -> Text {
  var path = ""
  for _ in 0..count {
    (x, y) = (rng.float() * @width, rng.float() * @height)
    path.add(@stamp(x, y, reach, shape(edit rng)))
  }

  path
}

pub fn between(edit rng: Rng, low: F64, high: F64) -> F64 { low + rng.float() * (high - low) }

pub fn point(x: F64, y: F64) -> Text { "{x.to_fixed(1)} {y.to_fixed(1)}" }

pub fn box(width: F64, height: F64) -> Text { "h{width}v{height}h{-width}z" }

// A circle round the current point.
pub fn ring(radius: F64) -> Text {
  arc = "a{point(radius, radius)} 0 1 0"
  "m{point(-radius, 0.0)}{arc} {point(2.0 * radius, 0.0)}{arc} {point(-2.0 * radius, 0.0)}"
}

test "a shape in a corner is drawn in all four" {
  sketch = Sketch { width: 100.0, height: 50.0 }
  expect sketch.stamp(40.0, 20.0, 5.0, "h1") == "M40.0 20.0h1"
  expect sketch.stamp(1.0, 49.0, 5.0, "h1") == "M1.0 -1.0h1M1.0 49.0h1M101.0 -1.0h1M101.0 49.0h1"
}
