// A percentage with two decimals.

pub type Hundredths = Int where 0 <= it <= 10_000
pub data Percent { hundredths: Hundredths }

pub Percent is Shown {
  fn text(self) -> Text { "{@hundredths / 100}.{(@hundredths % 100).zero_pad(2)}" }
}

pub Percent is FromText {
  misfit = "must be from 0 to 100, with at most two decimals"

  // A Decimal would also take `+99`, `1e1` and `99.500`.
  fn read(text: Str) -> Percent? {
    (digits, after_point) = text.cut('.')
    whole = try digits.parse_digits(10)
    decimals = after_point else "0"
    if whole > 100 or not 1 <= decimals.size <= 2 { return none }
    fraction = try decimals.pad_end(2, '0').parse_digits(10)
    Percent { hundredths: try Hundredths.of(whole * 100 + fraction) }
  }
}

// Rounds down, so that a share is never overstated.
pub fn Percent.of_whole(part: Int, whole: Int) -> Percent {
  require 0 <= part <= whole, whole > 0
  claim result.hundredths * whole <= part * 10_000 < (result.hundredths + 1) * whole
  claim (result.hundredths == 10_000) == (part == whole)

  Percent { hundredths: part * 10_000 / whole }
}
