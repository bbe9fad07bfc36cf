// What a material is, and how it's known on a board.
import colors { Color }
import json { Json }
import unicode

pub table Kind | label: Str       | letter: Str {
  paint        | "Paint"          | "P"
  wood         | "Wood"           | "W"
  fabric       | "Fabric"         | "F"
  stone        | "Stone and tile" | "S"
  metal        | "Metal"          | "M"
}

// A tonal pattern is drawn in a shade of its own ground, and not in a second color.
pub table Pattern | label: Str    | kind: Kind | is_tonal: Bool {
  matte           | "Matte"       | :paint     | true
  limewash        | "Limewash"    | :paint     | true
  paneled         | "Paneled"     | :paint     | true
  planks          | "Planks"      | :wood      | true
  herringbone     | "Herringbone" | :wood      | true
  grain           | "Grain"       | :wood      | true
  cane            | "Cane"        | :wood      | true
  weave           | "Weave"       | :fabric    | true
  velvet          | "Velvet"      | :fabric    | true
  boucle          | "Bouclé"      | :fabric    | true
  stripe          | "Stripe"      | :fabric    | false
  check           | "Check"       | :fabric    | false
  diamond         | "Diamond"     | :fabric    | false
  sprig           | "Sprig"       | :fabric    | false
  marble          | "Marble"      | :stone     | false
  terrazzo        | "Terrazzo"    | :stone     | false
  zellige         | "Zellige"     | :stone     | false
  brushed         | "Brushed"     | :metal     | true
  hammered        | "Hammered"    | :metal     | true
}

// A pattern is drawn in `detail` on a ground of `color`.
pub data Look { pattern: Pattern, color: Color, detail: Color }

// A tonal pattern follows its ground, so that a wall that's made blue doesn't keep pink brush
// marks.
pub fn Look.with_color(self, color: Color) -> Look {
  if not @pattern.is_tonal { return Look { ..self, color } }

  (lightness, a, b) = color.to_oklab()
  shade = if lightness < 0.35 { lightness + 0.1 } else { lightness - 0.14 }
  Look { ..self, color, detail: colors.oklab(shade, a, b) }
}

// `product` is whatever a supplier needs to know, such as a range and a sheen.
pub data Material { name: Text, look: Look, product: Text = "" }

pub Material is Json

pub fn Material.kind(self) -> Kind { @look.pattern.kind }

// Names are compared as a reader would, so "Old oak" is "old  oak ". A paint and a wood can share a
// name.
pub fn Material.is_same_as(self, other: Material) -> Bool {
  claim if @kind() != other.kind() { not result } else if @name == other.name { result }

  @kind() == other.kind() and @name_as_read() == other.name_as_read()
}

pub fn Material.has_name(self) -> Bool { not @name_as_read().is_empty() }

// A page draws any run of spaces as one, and doesn't draw a character such as a soft hyphen at all.
pub fn Material.name_as_read(self) -> Text {
  var drawn = ""
  for it in @name.chars {
    if not unicode.is_default_ignorable(it) { drawn.push_char(as_typed(it)) }
  }

  unicode.name_key(unicode.words(drawn).join(" "))
}

const dashes = unicode.property_ranges("Dash") else panic("Unicode has that property")

// A phone or a supplier's page puts typographer's marks where a keyboard has plain ones.
fn as_typed(mark: Char) -> Char {
  match mark {
    '\u{2018}'..='\u{201b}' | '\u{2032}' | '\u{2bc}' => '\''
    '\u{201c}'..='\u{201f}' | '\u{2033}' => '"'
    else => if dashes.chunks(2).any(range => range[0] <= Int(mark) <= range[1]) {
      '-'
    } else {
      mark
    }
  }
}

// Such as P1 or W3.
pub data Code { kind: Kind, number: Int }

pub fn Code.text(self) -> Text { "{@kind.letter}{@number}" }

// Schedules go by kind, and then by number.
pub fn Code.order(self) -> (Int, Int) { (Int(@kind), @number) }

// Different codes are never printed alike.
pub proof fn codes_read_differently(a: Code, b: Code) { claim (a.text() == b.text()) == (a == b) }
