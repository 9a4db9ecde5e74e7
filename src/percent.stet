// A percentage with two decimals.

pub type Hundredths = Int where 0 <= it <= 10_000
pub data Percent { hundredths: Hundredths }

pub Percent is Shown {
  fn text(self) -> Text { "{@hundredths / 100}.{(@hundredths % 100).zero_pad(2)}" }
}

// Rounds down, so that a share is never overstated.
pub fn Percent.of_whole(part: Int, whole: Int) -> Percent {
  require 0 <= part <= whole, whole > 0
  claim result.hundredths * whole <= part * 10_000 < (result.hundredths + 1) * whole
  claim (result.hundredths == 10_000) == (part == whole)

  Percent { hundredths: part * 10_000 / whole }
}
