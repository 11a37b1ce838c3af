expect read("12.345") == Reading { millimeters: 12_345, is_rounded: false }
expect read("-7") == Reading { millimeters: -7000, is_rounded: false }
expect read("1.500000") == Reading { millimeters: 1500, is_rounded: false }
expect read("6123456.7896") == Reading { millimeters: 6_123_456_790, is_rounded: true }
expect read("-0.0004") == Reading { millimeters: 0, is_rounded: true }
expect read("1.5e2")?.millimeters == 150_000
expect read(each("", "nan", "inf", "1e300", "1,5", "3 m")) is none
expect text(-50) == "-0.050"
expect [-50, 0, 5000].map(length => centimeter_text(length)) == ["-0.05", "0.00", "5.00"]

test "what's printed reads back exactly" (millimeters: Int) {
  expect read(text(millimeters)) == Reading { millimeters, is_rounded: false }
}

type Symbol = Int where 0 <= it < 12

test "the quick reading is the general one" (symbols: List<Symbol>) {
  bytes = symbols.map(symbol => "0123456789..".bytes[symbol])
  text = bytes.utf8() else panic("it's all ASCII")
  if read_usual(text) is some(millimeters) { expect Meters.read(text)?.units == millimeters }
}

test "so it is for each number of places" {
  text = each("0.5", ".25", "007.125", "99999999999.999", "9999999999999.9")
  expect read_usual(text) == Meters.read(text)?.units
}
