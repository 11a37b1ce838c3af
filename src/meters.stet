// People write lengths in meters, and the program works in whole millimeters.

pub type Meters = Decimal(3)
type Hundredths = Decimal(2)

pub data Reading { millimeters: Int, is_rounded: Bool }

// Reads a number of meters, to the nearest millimeter.
pub fn read(text: Str) -> Reading? {
  if read_usual(text) is some(millimeters) { return Reading { millimeters, is_rounded: false } }
  if Meters.read(text) is some(exact) {
    return Reading { millimeters: exact.units, is_rounded: false }
  }

  number = try text.to_float()
  Reading { millimeters: try (number * 1000.0).round().to_int(), is_rounded: true }
}

// Quickly reads the usual form, which is digits, a point and up to three more digits.
inline fn read_usual(text: Str) -> Int? {
  if not 1 <= text.size <= 15 { return none }

  var number = 0, places: Int? = none
  for at, byte in text.bytes {
    if byte.is_digit() {
      number = 10 * number + (byte - '0')
    } else if byte == '.' and places is none {
      places = text.size - at - 1
    } else {
      return none
    }
  }

  match try places {
    1 => 100 * number
    2 => 10 * number
    3 => number
    else => none
  }
}

pub fn text(millimeters: Int) -> Text { Meters.units(millimeters).text() }

// Writes a whole number of centimeters as meters, with two decimals.
pub fn centimeter_text(millimeters: Int) -> Text {
  require millimeters % 10 == 0

  Hundredths.units(millimeters / 10).text()
}
