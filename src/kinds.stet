// Which holes could have stood together, going by the columns that --same and --alike name.

// A number from the --alike column, in thousandths.
pub type Number = Int where -1_000_000_000_000 <= it <= 1_000_000_000_000

// How far apart a house's numbers may be, in thousandths.
pub type Spread = Int where it >= 0

// The place of a --same text in the site's list of them.
pub type TextId = Size

// A hole's cells in the two columns. Either is none if it's unrecorded, or has no column.
pub data Traits { text: TextId? = none, number: Number? = none }

// A house's text, and the start of its band. Where either is none, only unrecorded cells fit.
pub data Kind { text: TextId? = none, least: Number? = none }

// The rule itself.
pub spec fn is_of_kind(hole: Traits, kind: Kind, spread: Int) -> Bool {
  (if hole.text is some(text) { kind.text is some(its_text) and its_text == text } else { true })
    and if hole.number is some(number) {
      kind.least is some(least) and least <= number <= least + spread
    } else {
      true
    }
}

pub fn Kind.fits(self, hole: Traits, spread: Spread) -> Bool {
  claim result == is_of_kind(hole, self, spread)

  @fits_text(hole) and @fits_number(hole, spread)
}

pub fn Kind.fits_text(self, hole: Traits) -> Bool { hole.text is none or hole.text == @text }

pub fn Kind.may_share_text(self, other: Kind) -> Bool {
  @text is none or other.text is none or @text == other.text
}

pub fn Kind.fits_number(self, hole: Traits, spread: Spread) -> Bool {
  number = hole.number else return true
  @least is some(least) and 0 <= number - least <= spread
}

// Returns the kind of the house that has those of a rim's holes that fit. Its band starts at the
// least of their numbers, which may let in more of them.
pub fn Kind.settled_on(self, rim: [Traits], spread: Spread) -> Kind {
  claim result.text is none or any hole in rim {
    is_of_kind(hole, result, spread) and hole.text == result.text
  }

  claim result.least is none or any hole in rim {
    is_of_kind(hole, result, spread) and hole.number == result.least
  }

  // No hole is lost.
  claim every hole in rim {
    is_of_kind(hole, result, spread) or not is_of_kind(hole, self, spread)
  }

  least = rim.filter(hole => @fits(hole, spread)).filter_map(hole => hole.number).min()
  banded = Kind { text: @text, least }
  has_text = rim.any(hole => banded.fits(hole, spread) and hole.text is not none)
  if has_text { banded } else { Kind { least } }
}

// Looks for a kind that more of a rim's holes fit. It fills in a missing text with the commonest,
// and then slides the band to where it has the most holes, but never off its old start.
pub fn Kind.widened_on(self, rim: [Traits], spread: Spread) -> Kind? {
  wider = Kind { text: @text else commonest_text(rim) }
  numbers = rim.filter(hole => wider.fits_text(hole)).filter_map(hole => hole.number).sorted()
  starts = numbers.filter(least => Kind { least }.fits_number(Traits { number: @least }, spread))
  least = starts.max_by(start => {
    numbers.partition_point(n => n - start <= spread) - numbers.partition_point(n => n < start)
  })

  fullest = Kind { ..wider, least }
  if fullest.count_in(rim, spread) > @count_in(rim, spread) { fullest } else { none }
}

pub fn Kind.count_in(self, holes: [Traits], spread: Spread) -> Int {
  holes.count(hole => @fits(hole, spread))
}

fn commonest_text(holes: [Traits]) -> TextId? {
  var counts = Map<TextId, Int>()
  for text in holes.filter_map(hole => hole.text) { counts.increment(text) }
  counts.entry_list().max_by(entry => entry.value)?.key
}
