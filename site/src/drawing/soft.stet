// The patterns of fabric.
import random { Rng }
import ./sketch { Sketch, between, box, point, ring }

pub fn weave(edit rng: Rng) -> Sketch {
  var it = Sketch { width: 120.0, height: 120.0 }
  it.stroke(:detail, 0.35, 0.9, threads(it, edit rng, 130))
  it.stroke(:light, 0.18, 0.9, threads(it, edit rng, 110))
  it
}

fn threads(cloth: Sketch, edit rng: Rng, count: Int) -> Text {
  cloth.scatter(edit rng, count, 36.0, dice => {
    "{if dice.chance(0.5) { "h" } else { "v" }}{dice.between(8, 36)}"
  })
}

// Soft folds, each built up from lines that get narrower.
pub fn velvet(edit rng: Rng) -> Sketch {
  var it = Sketch { width: 300.0, height: 200.0, degrees: 18 }
  for band in 1..=14 {
    it.stroke(:detail, 0.045, 6.5 * F64(band), "M50 -1v202M205 -1v202")
    it.stroke(:light, 0.009, 5.0 * F64(band), "M125 -1v202M264 -1v202")
  }

  it.stroke(:light, 0.08, 0.8, it.scatter(edit rng, 400, 3.0, _ => "v2"))
  it
}

pub fn boucle(edit rng: Rng) -> Sketch {
  var it = Sketch { width: 90.0, height: 90.0 }
  it.stroke(
    :detail,
    0.5,
    1.3,
    it.scatter(edit rng, 150, 4.0, dice => ring(between(edit dice, 1.2, 2.8))),
  )
  it.stroke(
    :light,
    0.4,
    1.5,
    it.scatter(edit rng, 150, 4.0, dice => ring(between(edit dice, 1.2, 2.6))),
  )
  it
}

// A ticking stripe, which has a thin line on each side of a broad one.
pub fn stripe(edit rng: Rng) -> Sketch {
  var it = Sketch { width: 96.0, height: 96.0 }
  for x in [10, 42, 74] {
    it.fill(
      :detail,
      0.9,
      "M{x} 0{box(7.0, 96.0)}M{x - 4} 0{box(1.5, 96.0)}M{x + 9}.5 0{box(1.5, 96.0)}",
    )
  }

  it.stroke(:light, 0.18, 0.8, threads(it, edit rng, 90))
  it
}

pub fn check(edit rng: Rng) -> Sketch {
  var it = Sketch { width: 72.0, height: 72.0 }
  it.fill(:detail, 0.45, "M0 6{box(72.0, 28.0)}")
  it.fill(:detail, 0.45, "M6 0{box(28.0, 72.0)}")
  it.stroke(:light, 0.45, 1.6, "M0 56h72M56 0v72")
  it.stroke(:shade, 0.08, 0.8, threads(it, edit rng, 60))
  it
}

// The lattice of a knotted wool rug.
pub fn diamond(edit rng: Rng) -> Sketch {
  var it = Sketch { width: 84.0, height: 120.0 }
  it.stroke(:detail, 0.8, 2.6, "M0 0L84 120M84 0L0 120")
  it.fill(:detail, 0.8, "M0 53l5 7-5 7zM84 53l-5 7 5 7z")
  it.stroke(:shade, 0.07, 1.4, it.scatter(edit rng, 200, 4.0, _ => "l1 3"))
  it.stroke(:light, 0.3, 1.4, it.scatter(edit rng, 260, 4.0, _ => "l-1 3"))
  it
}

pub fn sprig(edit rng: Rng) -> Sketch {
  var it = Sketch { width: 84.0, height: 96.0 }
  it.stroke(:shade, 0.06, 0.8, threads(it, edit rng, 70))
  for (x, y, lean) in [(21.0, 42.0, 1.0), (63.0, 90.0, -1.0)] {
    it.stroke(:detail, 0.9, 1.2, "M{x} {y}q{point(-2.0 * lean, -15.0)} {point(3.0 * lean, -28.0)}")
    leaves = [(7.0, -1.0), (12.0, 1.0), (17.0, -1.0), (22.0, 1.0), (26.0, -0.3)].map(
      ((up, side)) => { "M{x} {y - up}{leaf(12.0 * side * lean, -9.0)}" }
    )
    it.fill(:detail, 0.85, leaves.join(""))
  }

  it
}

// A pointed leaf, from the current point to its tip.
fn leaf(x: F64, y: F64) -> Text {
  out = "q{point(x / 2.0 + y / 2.5, y / 2.0 - x / 2.5)} {point(x, y)}"
  back = "q{point(-x / 2.0 - y / 2.5, -y / 2.0 + x / 2.5)} {point(-x, -y)}"
  out + back
}
