// Lengths and areas, as people type them and read them.
import json { Json }

// Lengths count eightieths of a millimeter, the largest unit in which both of these are whole.
pub const tenth_mm = 8
const sixteenth = 127

pub const millimeter = 10 * tenth_mm
pub const meter = 1000 * millimeter
const inch = 16 * sixteenth
const foot = 12 * inch

pub const shortest_length = millimeter
pub const longest_length = 200 * meter

// It's in whole tenths of a millimeter, or whole sixteenths of an inch.
pub type Length = Int
  where shortest_length <= it <= longest_length and (it % tenth_mm == 0 or it % sixteenth == 0)

// A Length times a Length.
pub type Area = Int where it >= 0

pub table Units | label: Str        | area_sign: Str | length_hint: Str               | base: Int {
  metric        | "Meters"          | "m²"           | "2.4 (meters), 85 cm or 12 mm" | meter
  imperial      | "Feet and inches" | "ft²"          | "8 (feet), 6' 8\" or 2 1/2 in" | foot
}

pub Units is Json

table size_of(sign: Str) -> Int? {
  "mm"                                      => millimeter
  "cm"                                      => 10 * millimeter
  "m"                                       => meter
  "in" or "\"" or "”" or "\u{2033}" or "''" => inch
  "ft" or "'" or "’" or "′"                 => foot
  else                                      => none
}

const number_bytes = ascii_set("0123456789.,/- ")

// Reads a length such as "2.4", "85 cm", `6' 8"` or `14'-6-1/2"`. A bare number is in meters or in
// feet.
pub fn Units.read_length(self, typed: Str) -> Length? {
  (number, sign, rest) = next_term(typed.trim())
  size = if sign.is_empty() { @base } else { try size_of(sign.lower_ascii()) }
  var total = try read_number(number) * F64(size)
  if not rest.is_empty() {
    if size != foot { return none }
    total += try read_inches(rest) * F64(inch)
  }

  nearest_length(total)
}

// Whole sixteenths of an inch are kept exactly, so that they add up. The leeway is only for the
// error in a float. Anything else is rounded to a tenth of a millimeter.
fn nearest_length(size: F64) -> Length? {
  sixteenths = size / F64(sixteenth)
  step = F64(if (sixteenths - sixteenths.round()).abs() < 1.0e-9 { sixteenth } else { tenth_mm })
  Length.of(try ((size / step).round() * step).to_int())
}

// Splits text into its first number, the sign after that, and whatever is left.
fn next_term(text: Str) -> (Str, Str, Str) {
  sign_start = text.skip(0, number_bytes)
  sign_end = sign_start + text[sign_start..].find_in_or_end(number_bytes)
  (text[..sign_start], text[sign_start..sign_end], text[sign_end..].trim())
}

// The inches that follow some feet, with or without their sign. US drawings put a hyphen first.
fn read_inches(text: Str) -> F64? {
  (number, sign, rest) = next_term(text.strip_prefix("-") else text)

  // The stop in 12ft.6in may end "ft." or begin ".6", and nobody can tell which.
  if number.trim().bytes.first() is some('.' | ',') { return none }

  is_inches = sign.is_empty() or size_of(sign.lower_ascii()) == inch
  if is_inches and rest.is_empty() { read_number(number) } else { none }
}

// A hyphen only ever joins a whole number to its fraction, and is never a minus.
fn read_number(text: Str) -> F64? {
  if text.trim().cut('-') is (whole, some(fraction)) { return read_mixed(whole, fraction) }

  match text.words().list() {
    [fraction] if fraction.has('/') => read_fraction(fraction)
    [decimal] => read_decimal(decimal)
    [whole, fraction] => read_mixed(whole, fraction)
    else => none
  }
}

fn read_mixed(whole: Str, fraction: Str) -> F64? {
  if fraction.has('-') { return none }
  F64(try whole.to_int()) + try read_fraction(fraction)
}

// A comma can be the decimal mark, except where it might be marking thousands, as in 1,200.
fn read_decimal(text: Str) -> F64? {
  if text.cut(',').1 is some(places) and places.size == 3 { return none }
  text.replace(",", ".").to_float()
}

fn read_fraction(text: Str) -> F64? {
  (top, some(bottom)) = text.cut('/') else return none
  divisor = try bottom.to_int()
  if divisor == 0 { none } else { F64(try top.to_int()) / F64(divisor) }
}

// A sixteenth of an inch is 0.0015875 m or 0.0625", and no length needs more decimal places.
const meter_places = 7
const most_inch_places = 4

// Fewer would give nothing shorter, since zeros are trimmed from the end.
const fewest_inch_places = 2

// It has enough places to read back exactly, so opening a form and saving it never moves a length.
pub fn Units.length_text(self, length: Length) -> Text {
  if self is :metric { return "{trimmed(F64(length) / F64(meter), meter_places)} m" }

  // What was typed as 0.6" is kept as 15.2 mm, and should come back as 0.6", not 0.5984".
  for places in fewest_inch_places..most_inch_places {
    rounded = feet_and_inches(length, places)
    if @read_length(rounded) == length { return rounded }
  }

  feet_and_inches(length, most_inch_places)
}

fn feet_and_inches(length: Length, places: Int) -> Text {
  (feet, inches) = (length / foot, trimmed(F64(length % foot) / F64(inch), places))
  if feet == 0 { "{inches}\"" } else if inches == "0" { "{feet}'" } else { "{feet}' {inches}\"" }
}

fn trimmed(number: F64, places: Int) -> Text {
  text = number.to_fixed(places)
  var end = text.size
  while text[end - 1] == '0' { end -= 1 }
  if text[end - 1] == '.' { text[..end - 1] } else { text[..end] }
}

// In square meters or square feet.
pub fn Units.squares(self, area: Area) -> F64 { F64(area) / F64(@base * @base) }

// A small area gets more places, so that an accent never reads as nothing.
pub fn Units.area_text(self, area: Area) -> Text {
  squares = @squares(area)
  number = if area == 0 or squares >= 0.1 {
    squares.to_fixed(2)
  } else if squares >= 0.001 {
    squares.to_fixed(3)
  } else {
    "<0.001"
  }

  "{number} {@area_sign}"
}

pub fn percent_text(part: Area, whole: Area) -> Text {
  require whole > 0

  percent = 100.0 * F64(part) / F64(whole)
  if part == 0 or percent >= 1.0 {
    "{percent.to_fixed(1)}%"
  } else if percent >= 0.01 {
    "{percent.to_fixed(2)}%"
  } else {
    "<0.01%"
  }
}
