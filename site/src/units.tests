test "a bare number is in the project's units" {
  expect Units.metric.read_length("2.4") == 2400 * millimeter
  expect Units.metric.read_length(" 2,4 ") == 2400 * millimeter
  expect Units.imperial.read_length("8") == 96 * inch
}

test "a sign overrides the project's units" (units: Units) {
  expect units.read_length("85cm") == 850 * millimeter
  expect units.read_length("12 MM") == 12 * millimeter
  expect units.read_length("2 1/2 in") == 5 * inch / 2
  for door in [`6'8"`, `6' 8`, "6 ft 8 in", "6’ 8”", "80in"] {
    expect units.read_length(door) == 80 * inch
  }
}

test "what isn't clearly a length is refused" (units: Units) {
  for typed in [
    "", "0", "-2", "two", "2 3", "1/0", "1e3", "3 m 4", "6' 8 cm", "1,200 mm", "201 m",
  ] {
    expect units.read_length(typed) is none
  }
}

test "hyphens are read as on US drawings" (units: Units) {
  for typed in [`14'-6"`, `14' - 6"`, "14’-6”", "14 ft-6 in", `14'-6`] {
    expect units.read_length(typed) == 174 * inch
  }

  for typed in [`14'-6 1/2"`, `14'-6-1/2"`, `14' 6-1/2"`] {
    expect units.read_length(typed) == 174 * inch + inch / 2
  }

  expect units.read_length(`2-1/2"`) == 5 * inch / 2
    and units.read_length("2-1/2 in") == 5 * inch / 2
  expect units.read_length(`14'-0"`) == 14 * foot and units.read_length(`0'-1/2"`) == inch / 2
}

test "a hyphen is never a minus or a range" (units: Units) {
  for typed in [
    "2-3", `-6"`, `2-3"`, `-1/2"`, `-14'-6"`, `14'-`, `14'--6"`, `14'-6-3"`, `14'- -6"`, `2--1/2"`,
    `2-1/-2"`, `2 -1/2"`, `2.5-1/2"`, `2-1/2-1/2"`, "2-", "2-m", "3 m-4", `6"-2`, `2'-3'`,
  ] {
    expect (typed, units.read_length(typed)) == (typed, none)
  }
}

table Mark | text: Str {
  space    | " "
  hyphen   | "-"
  stop     | "."
  comma    | ","
  slash    | "/"
  colon    | ":"
  plus     | "+"
}

type Feet = Int where 1 <= it <= 600
type Inches = Int where 0 <= it <= 11

test "whatever is typed between feet and inches, they're read in full or refused" (
  units: Units,
  feet: Feet,
  inches: Inches,
  marks: List<Mark>,
) {
  between = marks[..min(marks.size, 3)].map(it => it.text).join("")
  for foot_sign in ["'", "’", "ft", " FT"] {
    for (ending, halves) in [("", 0), (`"`, 0), (" in", 0), (`.5"`, 1), (",5in", 1), (` 1/2"`, 1)] {
      typed = "{feet}{foot_sign}{between}{inches}{ending}"
      meant = feet * foot + inches * inch + halves * inch / 2
      is_clear = between.trim() is "" | "-"
      expect (typed, units.read_length(typed).map(it => Int(it)))
        == (typed, if is_clear { meant } else { none })
    }
  }
}

test "a length that isn't whole sixteenths of an inch is rounded to a tenth of a millimeter" {
  for (typed, millimeters) in [
    (`32 1/16"`, "814.3875"), ("814.3875 mm", "814.3875"), (`1 1/32"`, "26.2000"),
    (`1 1/3"`, "33.9000"), (`0.6"`, "15.2000"), ("814.38 mm", "814.4000"), ("0.96 mm", "1.0000"),
    ("8'", "2438.4000"), ("200.00004 m", "200000.0000"),
  ] {
    length = Units.metric.read_length(typed) else panic("it's a length")
    expect (F64(length) / F64(millimeter)).to_fixed(4) == millimeters
  }
}

test "no text makes the reader panic" (units: Units, typed: Text) { _ = units.read_length(typed) }

test "a length reads back as it was written" (units: Units, length: Length) {
  expect units.read_length(units.length_text(length)) == length
}

test "every sixteenth of an inch is read exactly, and reads back as it was written" {
  units = each(Units.metric, :imperial)
  for count in 1..=200 * meter / sixteenth {
    length = units.read_length("{count / 16} {count % 16}/16 in") else panic("it's a length")
    expect 16 * length == count * inch and units.read_length(units.length_text(length)) == length
  }
}

// Rounding once took the longest length over the limit.
expect Units.imperial.read_length(Units.imperial.length_text(200 * meter)) == 200 * meter

expect Units.metric.length_text(10 * meter) == "10 m"
expect Units.imperial.length_text(80 * inch) == `6' 8"`
expect Units.imperial.length_text(152 * tenth_mm) == `0.6"`
expect Units.imperial.length_text(5 * inch / 2) == `2.5"`
expect Units.imperial.length_text(32 * inch + sixteenth) == `2' 8.0625"`
expect Units.metric.length_text(32 * inch + sixteenth) == "0.8143875 m"

expect Units.metric.area_text(2400 * 3500 * millimeter * millimeter) == "8.40 m²"
expect Units.metric.area_text(150 * 100 * millimeter * millimeter) == "0.015 m²"
expect Units.metric.area_text(10 * 10 * millimeter * millimeter) == "<0.001 m²"
expect Units.imperial.area_text(10 * 8 * foot * foot) == "80.00 ft²"

expect percent_text(1, 3) == "33.3%"
expect percent_text(1, 400) == "0.25%"
expect percent_text(1, 40_000) == "<0.01%"
