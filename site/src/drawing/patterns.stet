// Draws materials, as SVG patterns.
import random
import ../library { Library }
import ../material { Code, Look, Pattern }
import ./hard
import ./sketch { Ink, Sketch }
import ./soft

live sketches = Pattern.all.map(sketch_of)

fn sketch_of(pattern: Pattern) -> Sketch {
  var rng = random.new(Int(pattern))
  match pattern {
    :matte => hard.matte(edit rng)
    :limewash => hard.limewash(edit rng)
    :paneled => hard.paneled()
    :planks => hard.planks(edit rng)
    :herringbone => hard.herringbone(edit rng)
    :grain => hard.grain(edit rng)
    :cane => hard.cane()
    :weave => soft.weave(edit rng)
    :velvet => soft.velvet(edit rng)
    :boucle => soft.boucle(edit rng)
    :stripe => soft.stripe(edit rng)
    :check => soft.check(edit rng)
    :diamond => soft.diamond(edit rng)
    :sprig => soft.sprig(edit rng)
    :marble => hard.marble(edit rng)
    :terrazzo => hard.terrazzo(edit rng)
    :zellige => hard.zellige(edit rng)
    :brushed => hard.brushed(edit rng)
    :hammered => hard.hammered(edit rng)
  }
}

view Definition(id: HtmlName, look: Look) {
  live sketch = @sketches[Int(look.pattern)]

  <pattern
    id={id}
    patternUnits="userSpaceOnUse"
    patternTransform="rotate({@sketch.degrees})"
    width={@sketch.width}
    height={@sketch.height}
    style.stroke-linecap="round"
    style.stroke-linejoin="round"
    style.color="{look.detail}"
  >
    for at, layer in @sketch.layers key at {
      if layer.line is some(line) {
        <path
          d={layer.path}
          fill="none"
          stroke={paint(layer.ink)}
          stroke-width={line}
          stroke-opacity={layer.opacity}
        />
      } else {
        <path d={layer.path} fill={paint(layer.ink)} fill-opacity={layer.opacity}/>
      }
    }
  </pattern>
}

table paint(ink: Ink) -> Literal {
  :detail => "currentColor"
  :light  => "white"
  :shade  => "black"
}

pub type SampleGroup = shelf | picker | editor | preview | in_hand

// A piece of a material that isn't in the library, so that it has to define its own pattern. No two
// on the page may have the same group and number.
pub view Sample(group: SampleGroup, number: Int, look: Look) {
  <svg class="cloth" viewBox="0 0 200 150" preserveAspectRatio="xMidYMid slice" aria-hidden="true">
    <Definition id="sample-{Int(group)}-{number}" look={look}/>
    <rect width="200" height="150" style.fill="{look.color}"/>
    <rect width="200" height="150" fill="url(#sample-{Int(group)}-{number})"/>
  </svg>
}

// The patterns of the library's materials. They're drawn once, for every Cloth on the page to use.
pub view Definitions(library: Library) {
  <svg width="0" height="0" style.position="absolute" aria-hidden="true">
    for entry in library.entries {
      <Definition
        id="material-{Int(entry.code.kind)}-{entry.code.number}"
        look={entry.material.look}
      />
    }
  </svg>
}

// A piece of one of the library's materials, which shows this much of its pattern.
pub view Cloth(code: Code, look: Look, width: F64 = 120.0, height: F64 = 120.0) {
  <svg
    class="cloth"
    viewBox="0 0 {width} {height}"
    preserveAspectRatio="xMinYMin slice"
    aria-hidden="true"
    style.background-color="{look.color}"
  >
    <rect width={width} height={height} fill="url(#material-{Int(code.kind)}-{code.number})"/>
  </svg>
}
