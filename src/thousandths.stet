// The numbers of --alike and --spread, which may be in any unit. They're kept in whole thousandths.
import ./meters

type Thousandths = Decimal(3)
type Billionths = Decimal(9)

// Reads any number to the nearest thousandth, with halves going away from zero. In floats they go
// either way, which would put 0.5005 and 0.6005 over 0.1 apart. So only a number that has too many
// decimals for this is rounded as a position is.
pub fn read(text: Str) -> Int? {
  exact = Billionths.read(text) else return meters.read(text)?.millimeters
  Thousandths.from_decimal(exact, :half_up)?.units
}

pub fn text(number: Int) -> Text { Thousandths.units(number).text() }
