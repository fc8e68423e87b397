// The limits that a user sets. They're compared in integers, so that no rounding moves a count
// across one.

pub type Points = Decimal(8)

// A hundred percent, in the units of Points.
const whole = 10_000_000_000

pub type Percent { units: Int where 0 <= it <= whole }

pub fn Percent.of(points: Points) -> Percent { Percent { units: points.units } }

pub fn Percent.is_met_by(self, part: u32, total: u32) -> Bool {
  claim result == (part * whole >= @units * total)

  i128(part) * whole >= i128(@units) * total
}

pub Percent is Shown, FromText {
  misfit = "has to be from 0% to 100%, with at most 8 decimals"

  fn text(self) -> Text { "{Points.units(@units).text().without_trailing_zeros()}%" }

  fn read(text: Str) -> Percent? {
    points = try Points.read(try text.strip_suffix("%"))
    if 0 <= points.units <= whole { Percent.of(points) } else { none }
  }
}

pub type Positive = Int where it >= 1

// How many receipts a combination has to be on to be frequent.
pub type Support = receipts(Positive) | share(Percent)

pub Support is Shown, FromText {
  misfit = "has to be a number of receipts, such as 500, or a share, such as 0.1%"

  fn text(self) -> Text {
    match self {
      :receipts(count) => "{count}"
      :share(percent) => "{percent}"
    }
  }

  fn read(text: Str) -> Support? {
    if text.parse_digits(10) is some(count) and count >= 1 { return :receipts(count) }
    :share(try Percent.read(text))
  }
}

pub fn Support.min_count(self, total: u32) -> Int {
  // Something that nobody bought is never frequent.
  claim result >= 1

  // Any other count reaches the result just when it meets what the user asked for.
  claim every count: u32 {
    if count >= 1 {
      (count >= result) == match self {
        :receipts(least) => count >= least
        :share(percent) => count * whole >= percent.units * total
      }
    }
  }

  match self {
    :receipts(count) => count
    :share(percent) => max(Int((i128(percent.units) * total + whole - 1) / whole), 1)
  }
}

// The least count for the section of a product that's on `sold` receipts.
pub fn section_min_count(support: Support?, sold: u32) -> Positive {
  claim if support is some(asked) { result == asked.min_count(sold) }
  claim if support is none {
    every count: u32 { (count >= result) == (count >= 10 and 20 * count >= sold) }
  }

  support?.min_count(sold) else max(Support.share(Percent.of(5)).min_count(sold), 10)
}
