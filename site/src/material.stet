// What a material is, and how it's known on a board.
import colors { Color }
import json { Json }
import unicode

pub table Kind | label: Str       | letter: Str {
  paint        | "Paint"          | "P"
  wood         | "Wood"           | "W"
  fabric       | "Fabric"         | "F"
  stone        | "Stone and tile" | "S"
  metal        | "Metal"          | "M"
}

pub table Pattern | label: Str    | kind: Kind {
  matte           | "Matte"       | :paint
  limewash        | "Limewash"    | :paint
  paneled         | "Paneled"     | :paint
  planks          | "Planks"      | :wood
  herringbone     | "Herringbone" | :wood
  grain           | "Grain"       | :wood
  cane            | "Cane"        | :wood
  weave           | "Weave"       | :fabric
  velvet          | "Velvet"      | :fabric
  boucle          | "Bouclé"      | :fabric
  stripe          | "Stripe"      | :fabric
  check           | "Check"       | :fabric
  diamond         | "Diamond"     | :fabric
  sprig           | "Sprig"       | :fabric
  marble          | "Marble"      | :stone
  terrazzo        | "Terrazzo"    | :stone
  zellige         | "Zellige"     | :stone
  brushed         | "Brushed"     | :metal
  hammered        | "Hammered"    | :metal
}

// A pattern is drawn in `detail` on a ground of `color`.
pub data Look { pattern: Pattern, color: Color, detail: Color }

// `product` is whatever a supplier needs to know, such as a range and a sheen.
pub data Material { name: Text, look: Look, product: Text = "" }

pub Material is Json

pub fn Material.kind(self) -> Kind { @look.pattern.kind }

// Names are compared as a reader would, so "Oak" is "oak ". A paint and a wood can share a name.
pub fn Material.is_same_as(self, other: Material) -> Bool {
  @kind() == other.kind() and unicode.name_key(@name) == unicode.name_key(other.name)
}

// Such as P1 or W3.
pub data Code { kind: Kind, number: Int }

pub fn Code.text(self) -> Text { "{@kind.letter}{@number}" }

// Schedules go by kind, and then by number.
pub fn Code.order(self) -> (Int, Int) { (Int(@kind), @number) }

// Different codes are never printed alike.
pub proof fn codes_read_differently(a: Code, b: Code) { claim (a.text() == b.text()) == (a == b) }
