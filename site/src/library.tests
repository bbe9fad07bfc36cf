import colors
import json
import unicode
import ./material { Look, Pattern }

fn named(name: Str, pattern: Pattern) -> Material {
  gray = colors.rgb(128, 128, 128)
  Material { name, look: Look { pattern, color: gray, detail: gray } }
}

test "each kind is numbered separately, and a material that's added again keeps its code" {
  var library = Library()
  expect library.add(named("Oak", :planks)).text() == "W1"
  expect library.add(named("Oak", :matte)).text() == "P1"
  expect library.add(named("Ash", :grain)).text() == "W2"
  expect library.add(named(" oak", :herringbone)).text() == "W1"
  expect library.in_order().map(it => it.code.text()) == ["P1", "W1", "W2"]
}

test "a removed material's code isn't used again, even after saving" {
  var library = Library()
  library.remove(library.add(named("Oak", :planks)))
  var loaded = json.decode<Library>(json.encode(library))
  expect loaded.add(named("Ash", :planks)).text() == "W2"
}

test "a material can be renamed, but not to another's name" {
  var library = Library()
  oak = library.add(named("Oak", :planks))
  ash = library.add(named("Ash", :planks))
  expect library.revise(ash, named("OAK", :grain)) fails AlreadyListed { code: oak }
  library.revise(ash, named("Elm", :grain))
  expect library.get(ash) == named("Elm", :grain)
}

test "a material can be revised without being renamed" {
  var library = Library()
  oak = library.add(named("Oak", :planks))
  library.revise(oak, named("Oak", :grain))
  expect library.get(oak) == named("Oak", :grain)
}

test "a file that gives one code to two materials, or two codes to one, isn't loaded" {
  var library = Library()
  _ = library.add(named("Oak", :planks))
  _ = library.add(named("Ash", :planks))
  saved = json.encode(library)
  expect json.try_decode<Library>(saved) == library
  expect json.try_decode<Library>(saved.replace(`"number":2`, `"number":1`)) is none
  expect json.try_decode<Library>(saved.replace("Ash", "oak")) is none
}

test "names that read alike have one code" {
  name = each(
    "plaster  pink",
    "Plaster\tpink",
    "Plaster\u{a0}pink",
    " Plaster \u{2009}pink\u{a0}",
    "Plas\u{ad}ter pink",
    "Plaster \u{200b} pink\u{200e}",
  )

  var library = Library()
  (pink, chalk) = (library.add(named("Plaster pink", :matte)), library.add(named("Chalk", :matte)))
  expect library.add(named(name, :limewash)) == pink
  expect library.revise(chalk, named(name, :matte)) fails AlreadyListed { code: pink }
}

test "Greek, Cyrillic and full-width letters make different names, however alike they look" {
  var library = Library()
  for at, name in ["Oak", "\u{39f}ak", "\u{41e}ak", "\u{ff2f}ak"] {
    expect library.add(named(name, :planks)).number == at + 1
  }

  expect json.try_decode<Library>(json.encode(library)) == library
}

test "names that read differently have a code each" {
  var library = Library()
  names = [
    "Rose pink", "Rosepink", "Rosé pink", "Rose pink 2", "Rose-pink", "Pink rose", "玫瑰", "粉",
  ]
  for at, name in names { expect library.add(named(name, :matte)).number == at + 1 }
}

fn characters_with(property: Str) -> List<Char> {
  var found = List<Char>()
  for range in (unicode.property_ranges(property) else panic("Unicode has it")).chunks(2) {
    for code in range[0]..=range[1] { found.push(Char.of(code) else panic("it's a character")) }
  }

  found
}

fn are_same(one: Str, other: Str) -> Bool { named(one, :matte).is_same_as(named(other, :matte)) }

// A mark for feet still isn't a mark for inches. Those from U+2018 to U+201F are the curly ones.
test "no dash and no curl of a quote makes a new material of an old one" {
  for dash in characters_with("Dash") { expect are_same("Off-white", "Off{dash}white") }
  for quote in characters_with("Quotation_Mark").filter(it => it is '\u{2018}'..='\u{201f}') {
    expect are_same("Oak 6{quote}", "Oak 6'") != are_same("Oak 6{quote}", "Oak 6\"")
  }

  expect are_same("Oak 6′ 8\u{2033}", "Oak 6' 8\"") and not are_same("Oak 6’", "Oak 6”")
}

test "no spacing makes a new material of an old one" (first: Text, second: Text) {
  expect named("{first} {second}", :matte).is_same_as(named(" {first}   {second} ", :matte))
}

test "names that an earlier version let read alike are told apart, and keep their codes" {
  var library = Library()
  for name in ["Old oak", "Second", "Old oak (W2)"] { _ = library.add(named(name, :planks)) }
  loaded = json.decode<Library>(json.encode(library).replace("Second", "old  oak"))
  expect loaded.entries.map(it => "{it.code.text()} {it.material.name}")
    == ["W1 Old oak", "W2 old  oak (W2)", "W3 Old oak (W2) (W3)"]
}

test "an earlier version's two spellings of an apostrophe both load, and keep their codes" {
  var library = Library()
  for name in ["Mole's Breath", "Second"] { _ = library.add(named(name, :matte)) }
  loaded = json.decode<Library>(json.encode(library).replace("Second", "Mole’s Breath"))
  expect loaded.entries.map(it => "{it.code.text()} {it.material.name}")
    == ["P1 Mole's Breath", "P2 Mole’s Breath (P2)"]
}

// These have the same `name_key`, but read differently once the joiner is left out.
test "a library loads with any two names that it accepted" {
  var library = Library()
  _ = library.add(named("\u{1fb3}\u{200d}\u{301}", :matte))
  _ = library.add(named("\u{3b1}\u{3b9}\u{200d}\u{301}", :matte))
  expect json.try_decode<Library>(json.encode(library)) == library
}

test "a library loads as it was saved" (materials: List<(Text, Pattern)>) {
  var library = Library()
  for (name, pattern) in materials { _ = library.add(named(name, pattern)) }
  expect json.try_decode<Library>(json.encode(library)) == library
}
