// People write lengths in meters, and the program works in whole millimeters.

pub type Meters = Decimal(3)

pub data Reading { millimeters: Int, is_rounded: Bool }

// Reads a number of meters, to the nearest millimeter.
pub fn read(text: Str) -> Reading? {
  if Meters.read(text) is some(exact) {
    return Reading { millimeters: exact.units, is_rounded: false }
  }

  number = try text.to_float()
  Reading { millimeters: try (number * 1000.0).round().to_int(), is_rounded: true }
}

pub fn text(millimeters: Int) -> Text { Meters.units(millimeters).text() }
