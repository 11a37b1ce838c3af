test "a band includes both of its ends" {
  kind = Kind { least: 300 }
  expect [299, 300, 400, 401].map(number => kind.fits(Traits { number: Number(number) }, 100))
    == [false, true, true, false]
  expect kind.fits(Traits { number: 1_000_000_000_000 }, Int.max_value())
}

test "an unrecorded cell fits every house" (kind: Kind, spread: Spread) {
  expect kind.fits(Traits {}, spread)
}

test "a hole has to fit in both columns" {
  kind = Kind { text: 1, least: 300 }
  expect kind.fits(each(Traits { text: 1, number: 350 }, Traits { text: 1 }), 100)
  expect not kind.fits(each(Traits { text: 0, number: 350 }, Traits { text: 1, number: 0 }), 100)
}

test "a house with nothing recorded in a column takes only unrecorded cells there" {
  expect not Kind { least: 0 }.fits(Traits { text: 0 }, 100)
  expect not Kind { text: 0 }.fits(Traits { number: 0 }, 100)
}

test "a band starts at the least number that fits, and then takes in more" {
  rim = [Traits { number: 290 }, Traits { text: 1, number: 310 }, Traits { number: 350 }]
  sought = Kind { text: 0, least: 300 }
  expect sought.settled_on(rim, 100) == Kind { least: 350 }
  expect sought.settled_on(rim + [Traits { text: 0, number: 450 }], 100)
    == Kind { text: 0, least: 350 }
  expect sought.settled_on([Traits { text: 0 }, Traits { number: 401 }], 100) == Kind { text: 0 }
}

test "widening slides a band to the most holes, and keeps its old start inside it" {
  rim = [100, 110, 120, 130, 250, 300, 340, 350, 400].map(n => Traits { number: Number(n) })
  expect Kind { least: 340 }.widened_on(rim, 100) == Kind { least: 250 }
  expect Kind { least: 300 }.widened_on(rim, 100) is none
  expect Kind {}.widened_on(rim, 100) == Kind { least: 100 }
}

test "widening fills in a missing text, and never changes one" {
  rim = [0, 1, 1].map(text => Traits { text: Size(text) })
  expect Kind {}.widened_on(rim, 0) == Kind { text: 1 }
  expect Kind { text: 0 }.widened_on(rim, 0) is none
}
