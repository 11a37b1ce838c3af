import ./helpers { at, zero }

const five_meters = Circle { center: zero, radius: 5000 }

test "the rim includes both of its edges, and not a millimeter more" {
  expect five_meters.has_on_rim(at(3000, 4000), 0)
  expect five_meters.has_on_rim(at(5150, 0), 150)
  expect five_meters.has_on_rim(at(0, -4850), 150)
  expect not five_meters.has_on_rim(at(5150, 1), 150)
  expect not five_meters.has_on_rim(at(0, -4849), 150)
  expect not five_meters.has_on_rim(at(0, 0), 150)
}

test "a point at the far end of the map isn't on the rim" {
  expect not five_meters.has_on_rim(at(1_000_000_000_000, -1_000_000_000_000), 150)
}
