expect read("12.345") == Reading { millimeters: 12_345, is_rounded: false }
expect read("-7") == Reading { millimeters: -7000, is_rounded: false }
expect read("1.500000") == Reading { millimeters: 1500, is_rounded: false }
expect read("6123456.7896") == Reading { millimeters: 6_123_456_790, is_rounded: true }
expect read("-0.0004") == Reading { millimeters: 0, is_rounded: true }
expect read("1.5e2")?.millimeters == 150_000
expect read(each("", "nan", "inf", "1e300", "1,5", "3 m")) is none
expect text(-50) == "-0.050"

test "what's printed reads back exactly" (millimeters: Int) {
  expect read(text(millimeters)) == Reading { millimeters, is_rounded: false }
}
