// Which holes could have stood together, going by the columns that --same and --alike name.

// A number from the --alike column, in thousandths.
pub type Number = Int where -1_000_000_000_000 <= it <= 1_000_000_000_000

// How far apart a house's numbers may be, in thousandths.
pub type Spread = Int where it >= 0

// The place of a --same text in the site's list of them.
pub type TextId = Size

// A hole's cells in the two columns. Either is none if it's unrecorded, or has no column.
pub data Traits { text: TextId? = none, number: Number? = none }

// A house's text, and the start of its band. Where either is none, only unrecorded cells fit.
pub data Kind { text: TextId? = none, least: Number? = none }

// The rule itself.
pub spec fn is_of_kind(hole: Traits, kind: Kind, spread: Int) -> Bool {
  (if hole.text is some(text) { kind.text is some(its_text) and its_text == text } else { true })
    and if hole.number is some(number) {
      kind.least is some(least) and least <= number <= least + spread
    } else {
      true
    }
}

pub fn Kind.fits(self, hole: Traits, spread: Spread) -> Bool {
  claim result == is_of_kind(hole, self, spread)

  @fits_text(hole) and @fits_number(hole, spread)
}

pub fn Kind.fits_text(self, hole: Traits) -> Bool { hole.text is none or hole.text == @text }

pub fn Kind.fits_number(self, hole: Traits, spread: Spread) -> Bool {
  number = hole.number else return true
  @least is some(least) and 0 <= number - least <= spread
}
