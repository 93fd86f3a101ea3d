// Reads the value of --min-saving.
import ./plan { Micros }

type Ms = Decimal(3)

pub data Minimum { micros: Micros = 0 }

Minimum is Shown {
  fn text(self) -> Text { Ms.units(@micros).text() }
}

pub Minimum is FromText {
  misfit = "has to be a number of milliseconds, 0 or more, with at most three decimals"

  fn read(text: Str) -> Minimum? {
    // A Decimal may also have a sign, an exponent or more zeros.
    if not text.bytes.all(byte => byte.is_digit() or byte == '.') { return none }
    if text.cut('.').1 is some(decimals) and decimals.size > Ms.places { return none }
    Minimum { micros: try Micros.of((try Ms.read(text)).units) }
  }
}

test "a minimum is exact to the microsecond" {
  (text, micros) = each(("0", 0), ("5", 5000), ("0.25", 250), (".5", 500), ("1.005", 1005))
  expect Minimum.read(text)?.micros == micros
}

test "a minimum is a plain number with at most three decimals" {
  text = each("", ".", "5ms", " 5", "-1", "-0", "+5", "1e3", "nan", "0.0001", "5.0000", "1.2.3")
  expect Minimum.read(text) is none
}
