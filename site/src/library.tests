import colors
import json
import ./material { Look, Pattern }

fn named(name: Str, pattern: Pattern) -> Material {
  gray = colors.rgb(128, 128, 128)
  Material { name, look: Look { pattern, color: gray, detail: gray } }
}

test "each kind is numbered separately, and a material that's added again keeps its code" {
  var library = Library()
  expect library.add(named("Oak", :planks)).text() == "W1"
  expect library.add(named("Oak", :matte)).text() == "P1"
  expect library.add(named("Ash", :grain)).text() == "W2"
  expect library.add(named(" oak", :herringbone)).text() == "W1"
  expect library.in_order().map(it => it.code.text()) == ["P1", "W1", "W2"]
}

test "a removed material's code isn't used again, even after saving" {
  var library = Library()
  library.remove(library.add(named("Oak", :planks)))
  var loaded = json.decode<Library>(json.encode(library))
  expect loaded.add(named("Ash", :planks)).text() == "W2"
}

test "a material can be renamed, but not to another's name" {
  var library = Library()
  oak = library.add(named("Oak", :planks))
  ash = library.add(named("Ash", :planks))
  expect library.revise(ash, named("OAK", :grain)) fails AlreadyListed { code: oak }
  library.revise(ash, named("Elm", :grain))
  expect library.get(ash) == named("Elm", :grain)
}

test "a material can be revised without being renamed" {
  var library = Library()
  oak = library.add(named("Oak", :planks))
  library.revise(oak, named("Oak", :grain))
  expect library.get(oak) == named("Oak", :grain)
}

test "a file that gives one code to two materials, or two codes to one, isn't loaded" {
  var library = Library()
  _ = library.add(named("Oak", :planks))
  _ = library.add(named("Ash", :planks))
  saved = json.encode(library)
  expect json.try_decode<Library>(saved) == library
  expect json.try_decode<Library>(saved.replace(`"number":2`, `"number":1`)) is none
  expect json.try_decode<Library>(saved.replace("Ash", "oak")) is none
}
