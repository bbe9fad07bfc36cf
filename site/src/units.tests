test "a bare number is in the project's units" {
  expect Units.metric.read_length("2.4") == 24_000
  expect Units.metric.read_length(" 2,4 ") == 24_000
  expect Units.imperial.read_length("8") == 24_384
}

test "a sign overrides the project's units" (units: Units) {
  expect units.read_length("85cm") == 8500
  expect units.read_length("12 MM") == 120
  expect units.read_length("2 1/2 in") == 635
  for door in [`6'8"`, `6' 8`, "6 ft 8 in", "6’ 8”", "80in"] {
    expect units.read_length(door) == 20_320
  }
}

test "what isn't clearly a length is refused" (units: Units) {
  for typed in [
    "", "0", "-2", "two", "2 3", "1/0", "1e3", "3 m 4", "6' 8 cm", "1,200 mm", "201 m",
  ] {
    expect units.read_length(typed) is none
  }
}

test "hyphens are read as on US drawings" (units: Units) {
  for typed in [`14'-6"`, `14' - 6"`, "14’-6”", "14 ft-6 in", `14'-6`] {
    expect units.read_length(typed) == 44_196
  }

  for typed in [`14'-6 1/2"`, `14'-6-1/2"`, `14' 6-1/2"`] {
    expect units.read_length(typed) == 44_323
  }

  expect units.read_length(`2-1/2"`) == 635 and units.read_length("2-1/2 in") == 635
  expect units.read_length(`14'-0"`) == 42_672 and units.read_length(`0'-1/2"`) == 127
}

test "a hyphen is never a minus or a range" (units: Units) {
  for typed in [
    "2-3", `-6"`, `2-3"`, `-1/2"`, `-14'-6"`, `14'-`, `14'--6"`, `14'-6-3"`, `14'- -6"`, `2--1/2"`,
    `2-1/-2"`, `2 -1/2"`, `2.5-1/2"`, `2-1/2-1/2"`, "2-", "2-m", "3 m-4", `6"-2`, `2'-3'`,
  ] {
    expect (typed, units.read_length(typed)) == (typed, none)
  }
}

table Mark | text: Str {
  space    | " "
  hyphen   | "-"
  stop     | "."
  comma    | ","
  slash    | "/"
  colon    | ":"
  plus     | "+"
}

type Feet = Int where 1 <= it <= 600
type Inches = Int where 0 <= it <= 11

test "whatever is typed between feet and inches, they're read in full or refused" (
  units: Units,
  feet: Feet,
  inches: Inches,
  marks: List<Mark>,
) {
  between = marks[..min(marks.size, 3)].map(it => it.text).join("")
  for foot_sign in ["'", "’", "ft", " FT"] {
    for (ending, halves) in [("", 0), (`"`, 0), (" in", 0), (`.5"`, 1), (",5in", 1), (` 1/2"`, 1)] {
      typed = "{feet}{foot_sign}{between}{inches}{ending}"
      meant = feet * foot + inches * inch + halves * inch / 2
      is_clear = between.trim() is "" | "-"
      expect (typed, units.read_length(typed).map(it => Int(it)))
        == (typed, if is_clear { meant } else { none })
    }
  }
}

test "no text makes the reader panic" (units: Units, typed: Text) { _ = units.read_length(typed) }

test "a length reads back as it was written" (units: Units, length: Length) {
  expect units.read_length(units.length_text(length)) == length
}

// Rounding once took the longest length over the limit.
expect Units.imperial.read_length(Units.imperial.length_text(2_000_000)) == 2_000_000

expect Units.metric.length_text(100_000) == "10 m"
expect Units.imperial.length_text(20_320) == `6' 8"`
expect Units.imperial.length_text(635) == `2.5"`

expect Units.metric.area_text(24_000 * 35_000) == "8.40 m²"
expect Units.metric.area_text(1500 * 1000) == "0.015 m²"
expect Units.metric.area_text(100 * 100) == "<0.001 m²"
expect Units.imperial.area_text(30_480 * 24_384) == "80.00 ft²"

expect percent_text(1, 3) == "33.3%"
expect percent_text(1, 400) == "0.25%"
expect percent_text(1, 40_000) == "<0.01%"
